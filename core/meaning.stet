// What each law means, for the claims. None of this is compiled, and it shares nothing with the
// code that it judges.

import ./laws { Counterexample, Law, Operation }

spec fn combine<T: Owned + Copy>(
  op: Operation,
  a: T?,
  b: T?,
  apply: pure fn(Operation, T, T) -> T?,
) -> T? {
  if a is some(x) and b is some(y) { apply(op, x, y) } else { none }
}

// The two sides of an equation, each of which is none if any step of it is outside the domain.
pub spec fn sides<T: Owned + Copy>(
  law: Law,
  op: Operation,
  a: T,
  b: T,
  c: T,
  apply: pure fn(Operation, T, T) -> T?,
) -> (T?, T?) {
  other: Operation = if op == :first { :second } else { :first }
  ab = apply(op, a, b)
  ac = apply(op, a, c)
  bc = apply(op, b, c)
  match law {
    :associativity => (combine(op, ab, some(c), apply), combine(op, some(a), bc, apply))
    :commutativity => (ab, apply(op, b, a))
    :idempotence => (apply(op, a, a), some(a))
    :later_swap => (combine(op, ab, some(c), apply), combine(op, ac, some(b), apply))
    :adjacent_repeat => (combine(op, ab, some(b), apply), ab)
    :late_repeat => (combine(op, ab, some(a), apply), ab)
    :left_distribution =>
      (combine(op, some(a), apply(other, b, c), apply), combine(other, ab, ac, apply))
    :right_distribution =>
      (combine(op, apply(other, a, b), some(c), apply), combine(other, ac, bc, apply))
    :absorption => (combine(op, some(a), apply(other, a, b), apply), some(a))
    :left_annihilation => (apply(op, b, a), some(b))
    :right_annihilation => (ab, some(b))
    :identity | :inverses | :nonzero_inverses | :complements => (none, none)
  }
}

// Whether both sides have an answer.
pub spec fn is_inside<T: Owned + Copy>(both: (T?, T?)) -> Bool {
  both.0 is not none and both.1 is not none
}

// Whether the sides have equal answers, or neither has one.
pub spec fn agree<T: Owned + Copy>(both: (T?, T?), equal: pure fn(T, T) -> Bool) -> Bool {
  if both.0 is some(left) and both.1 is some(right) {
    equal(left, right)
  } else {
    both.0 is none and both.1 is none
  }
}

pub spec fn always_agree<T: Owned + Copy>(
  law: Law,
  op: Operation,
  firsts: [T],
  seconds: [T],
  thirds: [T],
  equal: pure fn(T, T) -> Bool,
  apply: pure fn(Operation, T, T) -> T?,
) -> Bool {
  every a in firsts {
    every b in seconds {
      every c in thirds { agree(sides(law, op, a, b, c, apply), equal) }
    }
  }
}

pub spec fn never_inside<T: Owned + Copy>(
  law: Law,
  op: Operation,
  firsts: [T],
  seconds: [T],
  thirds: [T],
  apply: pure fn(Operation, T, T) -> T?,
) -> Bool {
  every a in firsts {
    every b in seconds {
      every c in thirds { not is_inside(sides(law, op, a, b, c, apply)) }
    }
  }
}

// Whether a counterexample's operands give its two results, and those are unequal.
pub spec fn replays<T: Owned + Copy>(
  found: Counterexample<T>,
  law: Law,
  op: Operation,
  equal: pure fn(T, T) -> Bool,
  apply: pure fn(Operation, T, T) -> T?,
) -> Bool {
  a = found.operands.first() else return false
  both = sides(law, op, a, found.operands.get(1) else a, found.operands.get(2) else a, apply)
  identical(both, (some(found.left), some(found.right))) and not equal(found.left, found.right)
}
