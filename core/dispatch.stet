// Hands the caller's functions to the laws. A joint law uses both operations, so the laws take one
// `apply` and one `invert`, which are told which operation is meant. This is the only code that has
// her functions in both shapes.

import ./laws { Operation }
import ./meaning { identity_in }
import ./promises {
  begins_with, covers, heeds_inverse, identity_follows, inverse_is_checked, inverse_is_used,
  keeps_promises, promises_follow, stands_for, tells_of_wrong_inverse, uses_inverse,
}
import ./report { Report, test_laws }
import ./values { Options }

// It has closures of its own, since choosing an operation at each step would slow the laws down.
pub fn test_one<T: Owned + Copy>(
  samples: [T],
  options: Options,
  equal: pure fn(T, T) -> Bool,
  operation: pure fn(T, T) -> T?,
  inverse: pure fn(T) -> T?,
) -> Report<T> {
  test_with_promises(
    samples,
    [:first],
    options,
    equal,
    (_, a, b) => operation(a, b),
    (_, a) => inverse(a),
    first: operation,
    second: operation,
  )
}

pub fn test_pair<T: Owned + Copy>(
  samples: [T],
  options: Options,
  equal: pure fn(T, T) -> Bool,
  first: pure fn(T, T) -> T?,
  second: pure fn(T, T) -> T?,
  first_inverse: pure fn(T) -> T?,
  second_inverse: pure fn(T) -> T?,
) -> Report<T> {
  test_with_promises(
    samples,
    [:first, :second],
    options,
    equal,
    (op, a, b) => if op == :first { first(a, b) } else { second(a, b) },
    (op, a) => if op == :first { first_inverse(a) } else { second_inverse(a) },
    first,
    second,
  )
}

// Only calls test_laws. `first` and `second` are for the proof, which can relate `apply` to them
// only in a function that has a name for all three. To it, a closure that's written out a second
// time is another function.
fn test_with_promises<T: Owned + Copy>(
  samples: [T],
  operations: [Operation],
  options: Options,
  equal: pure fn(T, T) -> Bool,
  apply: pure fn(Operation, T, T) -> T?,
  invert: pure fn(Operation, T) -> T?,
  first: pure fn(T, T) -> T?,
  second: pure fn(T, T) -> T?,
) -> Report<T> {
  claim identical(result, test_laws(samples, operations, options, equal, apply, invert))
  claim begins_with(result, samples) and covers(result, operations)
  claim if stands_for(apply, :first, first) and stands_for(apply, :second, second) {
    keeps_promises(result, samples, equal, first, second)
  } by {
    promises_follow(result, samples, equal, first, second, apply)
  }

  claim if stands_for(apply, :first, first) {
    uses_inverse(result, :first, equal, first, a => invert(:first, a))
      and tells_of_wrong_inverse(result, :first, equal, first, a => invert(:first, a))
      and heeds_inverse(result, :first, equal, first, a => invert(:first, a))
  } by {
    inverse_is_used(result, :first, samples, equal, first, apply, invert)
    inverse_is_checked(result, :first, samples, equal, first, apply, invert)
  }

  claim if stands_for(apply, :second, second) {
    uses_inverse(result, :second, equal, second, a => invert(:second, a))
      and tells_of_wrong_inverse(result, :second, equal, second, a => invert(:second, a))
      and heeds_inverse(result, :second, equal, second, a => invert(:second, a))
  } by {
    inverse_is_used(result, :second, samples, equal, second, apply, invert)
    inverse_is_checked(result, :second, samples, equal, second, apply, invert)
  }

  claim every op in operations {
    identical(result.identity(op), identity_in(op, result.values, equal, apply))
  } by {
    identity_follows(result, op, samples, equal, apply)
  }

  test_laws(samples, operations, options, equal, apply, invert)
}
