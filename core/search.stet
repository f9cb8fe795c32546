// Searches for the values that some laws say exist: an identity, and a partner for each value, such
// as its inverse. A candidate has to give an answer from both sides, or an operation with a small
// enough domain would make anything an identity.

import ./laws { Operation }
import ./meaning { is_neutral, yields }

pub fn is_identity<T: Owned + Copy>(
  candidate: T,
  operation: Operation,
  values: [T],
  equal: pure fn(T, T) -> Bool,
  apply: pure fn(Operation, T, T) -> T?,
) -> Bool {
  claim result == is_neutral(candidate, operation, values, equal, apply)

  values.all(value => both_give(operation, candidate, value, value, equal, apply))
}

// Whether a ∘ b and b ∘ a both equal `expected`.
pub fn both_give<T: Owned + Copy>(
  operation: Operation,
  a: T,
  b: T,
  expected: T,
  equal: pure fn(T, T) -> Bool,
  apply: pure fn(Operation, T, T) -> T?,
) -> Bool {
  claim result == yields(operation, a, b, expected, equal, apply)

  apply(operation, a, b) is some(forward)
    and equal(forward, expected)
    and apply(operation, b, a) is some(backward)
    and equal(backward, expected)
}

// Looks among the values, and then among the results of every pair of them.
pub fn search<T: Owned + Copy>(
  values: [T],
  operations: [Operation],
  apply: pure fn(Operation, T, T) -> T?,
  is_wanted: pure fn(T) -> Bool,
) -> T? {
  claim if result is some(found) { is_wanted(found) }
  claim if result is none {
    every value in values { not is_wanted(value) }
  }

  for value in values {
    if is_wanted(value) { return some(value) }
  }

  for a in values {
    for b in values {
      for operation in operations {
        if apply(operation, a, b) is some(value) and is_wanted(value) { return some(value) }
      }
    }
  }

  none
}

// Returns a partner for each of `needy`, in order, and stops at the first that has none. What's
// proposed for a value comes ahead of the search, but has to pass the same test as any candidate.
pub fn find_partners<T: Owned + Copy>(
  needy: [T],
  values: [T],
  operations: [Operation],
  apply: pure fn(Operation, T, T) -> T?,
  propose: pure fn(T) -> T?,
  are_partners: pure fn(T, T) -> Bool,
) -> List<T> {
  claim result.size <= needy.size
  claim every at, partner in result { are_partners(needy[at], partner) }
  claim if result.size < needy.size {
    every value in values { not are_partners(needy[result.size], value) }
  }

  // A proposal that works is always used.
  claim every at, value in needy {
    if at <= result.size and propose(value) is some(proposed) and are_partners(value, proposed) {
      at < result.size and identical(result[at], proposed)
    }
  }

  // The partners so far are searched too. The inverse of a built value is usually made of its
  // operands' inverses, and may be out of reach of the values alone.
  var pool = copy values, partners = List<T>()
  for value in needy {
    partner = if propose(value) is some(proposed) and are_partners(value, proposed) {
      proposed
    } else {
      search(pool, operations, apply, other => are_partners(value, other)) else break
    }

    pool.push(partner)
    partners.push(partner)
  }

  partners
}
