// What each law means, for the claims. None of this is compiled, and it shares nothing with the
// code that it judges.

import ./laws { Counterexample, Finding, Law, Operation }

spec fn combine<T: Owned + Copy>(
  op: Operation,
  a: T?,
  b: T?,
  apply: pure fn(Operation, T, T) -> T?,
) -> T? {
  if a is some(x) and b is some(y) { apply(op, x, y) } else { none }
}

// The two sides of an equation, each of which is none if any step of it is outside the domain.
pub spec fn sides<T: Owned + Copy>(
  law: Law,
  op: Operation,
  a: T,
  b: T,
  c: T,
  apply: pure fn(Operation, T, T) -> T?,
) -> (T?, T?) {
  other: Operation = if op == :first { :second } else { :first }
  ab = apply(op, a, b)
  ac = apply(op, a, c)
  bc = apply(op, b, c)
  match law {
    :associativity => (combine(op, ab, some(c), apply), combine(op, some(a), bc, apply))
    :commutativity => (ab, apply(op, b, a))
    :idempotence => (apply(op, a, a), some(a))
    :later_swap => (combine(op, ab, some(c), apply), combine(op, ac, some(b), apply))
    :adjacent_repeat => (combine(op, ab, some(b), apply), ab)
    :late_repeat => (combine(op, ab, some(a), apply), ab)
    :left_distribution =>
      (combine(op, some(a), apply(other, b, c), apply), combine(other, ab, ac, apply))
    :right_distribution =>
      (combine(op, apply(other, a, b), some(c), apply), combine(other, ac, bc, apply))
    :absorption => (combine(op, some(a), apply(other, a, b), apply), some(a))
    :left_annihilation => (apply(op, b, a), some(b))
    :right_annihilation => (ab, some(b))
    :identity | :inverses | :nonzero_inverses | :complements => (none, none)
  }
}

// Whether both sides have an answer.
pub spec fn is_inside<T: Owned + Copy>(both: (T?, T?)) -> Bool {
  both.0 is not none and both.1 is not none
}

// Whether the sides have equal answers, or neither has one.
pub spec fn agree<T: Owned + Copy>(both: (T?, T?), equal: pure fn(T, T) -> Bool) -> Bool {
  if both.0 is some(left) and both.1 is some(right) {
    equal(left, right)
  } else {
    both.0 is none and both.1 is none
  }
}

pub spec fn always_agree<T: Owned + Copy>(
  law: Law,
  op: Operation,
  firsts: [T],
  seconds: [T],
  thirds: [T],
  equal: pure fn(T, T) -> Bool,
  apply: pure fn(Operation, T, T) -> T?,
) -> Bool {
  every a in firsts {
    every b in seconds {
      every c in thirds { agree(sides(law, op, a, b, c, apply), equal) }
    }
  }
}

pub spec fn never_inside<T: Owned + Copy>(
  law: Law,
  op: Operation,
  firsts: [T],
  seconds: [T],
  thirds: [T],
  apply: pure fn(Operation, T, T) -> T?,
) -> Bool {
  every a in firsts {
    every b in seconds {
      every c in thirds { not is_inside(sides(law, op, a, b, c, apply)) }
    }
  }
}

// Whether a counterexample's operands give its two results, and those are unequal.
pub spec fn replays<T: Owned + Copy>(
  found: Counterexample<T>,
  law: Law,
  op: Operation,
  equal: pure fn(T, T) -> Bool,
  apply: pure fn(Operation, T, T) -> T?,
) -> Bool {
  a = found.operands.first() else return false
  both = sides(law, op, a, found.operands.get(1) else a, found.operands.get(2) else a, apply)
  identical(both, (some(found.left), some(found.right))) and not equal(found.left, found.right)
}

// Whether a and b give the expected answer in both orders.
pub spec fn yields<T: Owned + Copy>(
  op: Operation,
  a: T,
  b: T,
  expected: T,
  equal: pure fn(T, T) -> Bool,
  apply: pure fn(Operation, T, T) -> T?,
) -> Bool {
  agree((apply(op, a, b), some(expected)), equal)
    and agree((apply(op, b, a), some(expected)), equal)
}

pub spec fn is_neutral<T: Owned + Copy>(
  e: T,
  op: Operation,
  values: [T],
  equal: pure fn(T, T) -> Bool,
  apply: pure fn(Operation, T, T) -> T?,
) -> Bool {
  every a in values { yields(op, e, a, a, equal, apply) }
}

// Whether a finding is true of the values.
pub spec fn is_true<T: Owned + Copy>(
  finding: Finding<T>,
  values: [T],
  equal: pure fn(T, T) -> Bool,
  apply: pure fn(Operation, T, T) -> T?,
) -> Bool {
  law = finding.law
  op = finding.operation
  other: Operation = if op == :first { :second } else { :first }
  has_passed = finding.verdict is :passed
  pairs = finding.witnesses
  if finding.verdict is :refuted(found) and not replays(found, law, op, equal, apply) {
    return false
  }

  if not has_passed and pairs.size > 0 { return false }

  match law {
    :identity => {
      has_passed == (any e in values { is_neutral(e, op, values, equal, apply) })
        and has_passed == (pairs.size > 0)
        and every pair in pairs { is_neutral(pair.1, op, values, equal, apply) }
    }
    :inverses => not has_passed or any e in values {
      is_neutral(e, op, values, equal, apply)
        and pairs.size == values.size
        and every at, pair in pairs {
          identical(pair.0, values[at]) and yields(op, pair.0, pair.1, e, equal, apply)
        }
    }
    :nonzero_inverses => not has_passed or any e in values {
      any z in values {
        is_neutral(e, op, values, equal, apply)
          and is_neutral(z, other, values, equal, apply)
          and pairs.size > 0
          and identical(pairs.map(pair => pair.0), values.filter(a => not equal(a, z)))
          and every pair in pairs { yields(op, pair.0, pair.1, e, equal, apply) }
      }
    }
    :complements => not has_passed or any e in values {
      any z in values {
        is_neutral(e, op, values, equal, apply)
          and is_neutral(z, other, values, equal, apply)
          and pairs.size == values.size
          and every at, pair in pairs {
            identical(pair.0, values[at])
              and yields(op, pair.0, pair.1, z, equal, apply)
              and yields(other, pair.0, pair.1, e, equal, apply)
          }
      }
    }
    :left_annihilation | :right_annihilation => not has_passed or any z in values {
      is_neutral(z, other, values, equal, apply)
        and every a in values { agree(sides(law, op, a, z, z, apply), equal) }
    }
    else => {
      is_vacuous = never_inside(law, op, values, values, values, apply)
      has_passed == (always_agree(law, op, values, values, values, equal, apply) and not is_vacuous)
        and (finding.verdict is :untested) == is_vacuous
    }
  }
}
