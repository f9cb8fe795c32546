// What each law and each move means, for the claims. None of this is compiled, and it shares
// nothing with the code that it judges.

import ./inverses { WrongInverse }
import ./laws { Counterexample, Finding, Gap, Law, Operation }
import ./mishaps { Mishap, Move }
import ./shortcuts { Shortcut }

spec fn combine<T: Owned + Copy>(
  op: Operation,
  a: T?,
  b: T?,
  apply: pure fn(Operation, T, T) -> T?,
) -> T? {
  if a is some(x) and b is some(y) { apply(op, x, y) } else { none }
}

// The two sides of an equation, each of which is none if any step of it is outside the domain.
pub spec fn sides<T: Owned + Copy>(
  law: Law,
  op: Operation,
  a: T,
  b: T,
  c: T,
  apply: pure fn(Operation, T, T) -> T?,
) -> (T?, T?) {
  other: Operation = if op == :first { :second } else { :first }
  ab = apply(op, a, b)
  ac = apply(op, a, c)
  bc = apply(op, b, c)
  match law {
    :associativity => (combine(op, ab, some(c), apply), combine(op, some(a), bc, apply))
    :commutativity => (ab, apply(op, b, a))
    :idempotence => (apply(op, a, a), some(a))
    :later_swap => (combine(op, ab, some(c), apply), combine(op, ac, some(b), apply))
    :early_swap => (combine(op, ab, some(c), apply), combine(op, apply(op, b, a), some(c), apply))
    :rotation => (combine(op, ab, some(c), apply), combine(op, bc, some(a), apply))
    :reversal => (combine(op, ab, some(c), apply), combine(op, apply(op, c, b), some(a), apply))
    :adjacent_repeat => (combine(op, ab, some(b), apply), ab)
    :early_repeat => (combine(op, apply(op, a, a), some(b), apply), ab)
    :late_repeat => (combine(op, ab, some(a), apply), ab)
    :left_distribution =>
      (combine(op, some(a), apply(other, b, c), apply), combine(other, ab, ac, apply))
    :right_distribution =>
      (combine(op, apply(other, a, b), some(c), apply), combine(other, ac, bc, apply))
    :absorption => (combine(op, some(a), apply(other, a, b), apply), some(a))
    :left_annihilation => (apply(op, b, a), some(b))
    :right_annihilation => (ab, some(b))
    :identity | :inverses | :nonzero_inverses | :complements => (none, none)
  }
}

// Whether a law is about an identity or a partner, and not just about its operands.
pub spec fn needs_search(law: Law) -> Bool {
  law is :identity | :inverses | :nonzero_inverses | :complements | :left_annihilation
    | :right_annihilation
}

// Whether both sides have an answer.
pub spec fn is_inside<T: Owned + Copy>(both: (T?, T?)) -> Bool {
  both.0 is not none and both.1 is not none
}

// Whether the sides have equal answers, or neither has one.
pub spec fn agree<T: Owned + Copy>(both: (T?, T?), equal: pure fn(T, T) -> Bool) -> Bool {
  if both.0 is some(left) and both.1 is some(right) {
    equal(left, right)
  } else {
    both.0 is none and both.1 is none
  }
}

// Whether both sides have an answer, and those are unequal.
pub spec fn differ<T: Owned + Copy>(both: (T?, T?), equal: pure fn(T, T) -> Bool) -> Bool {
  is_inside(both) and not agree(both, equal)
}

pub spec fn always_agree<T: Owned + Copy>(
  law: Law,
  op: Operation,
  firsts: [T],
  seconds: [T],
  thirds: [T],
  equal: pure fn(T, T) -> Bool,
  apply: pure fn(Operation, T, T) -> T?,
) -> Bool {
  every a in firsts {
    every b in seconds {
      every c in thirds { agree(sides(law, op, a, b, c, apply), equal) }
    }
  }
}

pub spec fn never_differ<T: Owned + Copy>(
  law: Law,
  op: Operation,
  firsts: [T],
  seconds: [T],
  thirds: [T],
  equal: pure fn(T, T) -> Bool,
  apply: pure fn(Operation, T, T) -> T?,
) -> Bool {
  every a in firsts {
    every b in seconds {
      every c in thirds { not differ(sides(law, op, a, b, c, apply), equal) }
    }
  }
}

pub spec fn never_inside<T: Owned + Copy>(
  law: Law,
  op: Operation,
  firsts: [T],
  seconds: [T],
  thirds: [T],
  apply: pure fn(Operation, T, T) -> T?,
) -> Bool {
  every a in firsts {
    every b in seconds {
      every c in thirds { not is_inside(sides(law, op, a, b, c, apply)) }
    }
  }
}

// Whether a counterexample's operands give its two results, and those are unequal.
pub spec fn replays<T: Owned + Copy>(
  found: Counterexample<T>,
  law: Law,
  op: Operation,
  equal: pure fn(T, T) -> Bool,
  apply: pure fn(Operation, T, T) -> T?,
) -> Bool {
  a = found.operands.first() else return false
  both = sides(law, op, a, found.operands.get(1) else a, found.operands.get(2) else a, apply)
  identical(both, (some(found.left), some(found.right))) and not equal(found.left, found.right)
}

// Whether a gap's operands give its two sides, and just one of those has an answer.
pub spec fn gap_replays<T: Owned + Copy>(
  found: Gap<T>,
  law: Law,
  op: Operation,
  apply: pure fn(Operation, T, T) -> T?,
) -> Bool {
  a = found.operands.first() else return false
  both = sides(law, op, a, found.operands.get(1) else a, found.operands.get(2) else a, apply)
  identical(both, (found.left, found.right)) and (found.left is none) != (found.right is none)
}

// Whether a and b give the expected answer in both orders.
pub spec fn yields<T: Owned + Copy>(
  op: Operation,
  a: T,
  b: T,
  expected: T,
  equal: pure fn(T, T) -> Bool,
  apply: pure fn(Operation, T, T) -> T?,
) -> Bool {
  agree((apply(op, a, b), some(expected)), equal)
    and agree((apply(op, b, a), some(expected)), equal)
}

pub spec fn is_neutral<T: Owned + Copy>(
  e: T,
  op: Operation,
  values: [T],
  equal: pure fn(T, T) -> Bool,
  apply: pure fn(Operation, T, T) -> T?,
) -> Bool {
  every a in values { yields(op, e, a, a, equal, apply) }
}

// A loose equality may let several values be neutral. The identity is the first of them.
pub spec fn identity_in<T: Owned + Copy>(
  op: Operation,
  values: [T],
  equal: pure fn(T, T) -> Bool,
  apply: pure fn(Operation, T, T) -> T?,
) -> T? {
  at = try values.find_where(e => is_neutral(e, op, values, equal, apply))
  some(values[at])
}

pub spec fn never_answers<T: Owned + Copy>(
  op: Operation,
  values: [T],
  apply: pure fn(Operation, T, T) -> T?,
) -> Bool {
  every a in values {
    every b in values { apply(op, a, b) is none }
  }
}

// Whether a finding about an equation is true of the cases that the three lists make.
pub spec fn settles_equation<T: Owned + Copy>(
  finding: Finding<T>,
  firsts: [T],
  seconds: [T],
  thirds: [T],
  equal: pure fn(T, T) -> Bool,
  apply: pure fn(Operation, T, T) -> T?,
) -> Bool {
  law = finding.law
  op = finding.operation
  holds = always_agree(law, op, firsts, seconds, thirds, equal, apply)
  is_vacuous = never_inside(law, op, firsts, seconds, thirds, apply)
  (finding.verdict is :passed) == (holds and not is_vacuous)
    and (finding.verdict is :untested) == is_vacuous
    and (finding.verdict is :refuted(_))
      == not never_differ(law, op, firsts, seconds, thirds, equal, apply)
    and finding.verdict is not :no_identity | :no_partner(_)
}

// Whether a finding is true, if its law says that each of `needy` has a partner.
pub spec fn settles_partners<T: Owned + Copy>(
  finding: Finding<T>,
  needy: [T],
  values: [T],
  are_partners: pure fn(T, T) -> Bool,
) -> Bool {
  match finding.verdict {
    :passed => {
      needy.size > 0
        and finding.witnesses.size == needy.size
        and every at, pair in finding.witnesses {
          identical(pair.0, needy[at]) and are_partners(pair.0, pair.1)
        }
    }
    :no_partner(lonely) => {
      (any a in needy { identical(a, lonely) })
        and every b in values { not are_partners(lonely, b) }
    }
    :untested => needy.size == 0
    :refuted(_) | :one_sided(_) | :no_identity => false
  }
}

// Whether a finding is true of the values.
pub spec fn is_true<T: Owned + Copy>(
  finding: Finding<T>,
  values: [T],
  equal: pure fn(T, T) -> Bool,
  apply: pure fn(Operation, T, T) -> T?,
) -> Bool {
  opaque

  law = finding.law
  op = finding.operation
  other: Operation = if op == :first { :second } else { :first }
  pairs = finding.witnesses
  if finding.verdict is :refuted(found) and not replays(found, law, op, equal, apply) {
    return false
  }

  if finding.verdict is :one_sided(gap) and not gap_replays(gap, law, op, apply) { return false }
  if finding.verdict is not :passed and pairs.size > 0 { return false }

  // If a law needs an identity that isn't there, its cases are the pairs that the search tried.
  one = identity_in(op, values, equal, apply)
  zero = identity_in(other, values, equal, apply)
  is_vacuous =
    never_answers(op, values, apply) or (law.is_joint and never_answers(other, values, apply))
  says_missing = if is_vacuous {
    finding.verdict is :untested
  } else {
    finding.verdict is :no_identity
  }

  match law {
    :identity => {
      e = one else return says_missing
      finding.verdict is :passed
        and pairs.size == values.size
        and every at, pair in pairs { identical(pair.0, values[at]) and identical(pair.1, e) }
    }
    :inverses => {
      e = one else return says_missing
      settles_partners(finding, values, values, (a, b) => yields(op, a, b, e, equal, apply))
    }
    :nonzero_inverses => {
      e = one else return says_missing
      z = zero else return says_missing
      nonzero = values.filter(a => not equal(a, z))
      settles_partners(finding, nonzero, values, (a, b) => yields(op, a, b, e, equal, apply))
    }
    :complements => {
      e = one else return says_missing
      z = zero else return says_missing
      settles_partners(finding, values, values, (a, b) => {
        yields(op, a, b, z, equal, apply) and yields(other, a, b, e, equal, apply)
      })
    }
    :left_annihilation | :right_annihilation => {
      z = zero else return says_missing
      settles_equation(finding, values, [z], [z], equal, apply)
    }
    else => settles_equation(finding, values, values, values, equal, apply)
  }
}

// Whether a finding uses each of the caller's answers that works, and never says that such a value
// has no partner.
pub spec fn prefers<T: Owned + Copy>(
  finding: Finding<T>,
  answer: pure fn(T) -> T?,
  works: pure fn(T, T) -> Bool,
) -> Bool {
  if finding.verdict is :no_partner(a) and answer(a) is some(b) and works(a, b) { return false }

  every pair in finding.witnesses {
    if answer(pair.0) is some(b) and works(pair.0, b) { identical(pair.1, b) } else { true }
  }
}

// Whether a law about inverses prefers the caller's inverse for its own operation.
pub spec fn is_served<T: Owned + Copy>(
  finding: Finding<T>,
  values: [T],
  equal: pure fn(T, T) -> Bool,
  apply: pure fn(Operation, T, T) -> T?,
  invert: pure fn(Operation, T) -> T?,
) -> Bool {
  op = finding.operation
  if finding.law is not :inverses | :nonzero_inverses { return true }

  e = identity_in(op, values, equal, apply) else return true
  prefers(finding, a => invert(op, a), (a, b) => yields(op, a, b, e, equal, apply))
}

// Whether the list has each of the caller's wrong answers for `op`, and makes none up.
pub spec fn lists_wrong_inverses<T: Owned + Copy>(
  list: [WrongInverse<T>],
  op: Operation,
  values: [T],
  identity: T?,
  zero: T?,
  equal: pure fn(T, T) -> Bool,
  apply: pure fn(Operation, T, T) -> T?,
  invert: pure fn(Operation, T) -> T?,
) -> Bool {
  e = identity else return every wrong in list { wrong.operation != op }
  (every wrong in list {
    is_so = (any a in values { identical(a, wrong.value) })
      and identical(invert(op, wrong.value), some(wrong.answer))
      and not yields(op, wrong.value, wrong.answer, e, equal, apply)
      and wrong.is_zero == (zero is some(z) and equal(wrong.value, z))

    wrong.operation != op or is_so
  })
    and every a in values {
      if invert(op, a) is some(b) and not yields(op, a, b, e, equal, apply) {
        any wrong in list { wrong.operation == op and identical(wrong.value, a) }
      } else {
        true
      }
    }
}

// Whether a wrong answer rules out a shortcut whose operation or addition is `op`.
pub spec fn inverse_rules_out<T: Owned + Copy>(
  wrong: WrongInverse<T>,
  shortcut: Shortcut,
  op: Operation,
) -> Bool {
  (shortcut == :undo and wrong.operation == op)
    or (shortcut == :divide and wrong.operation != op and not wrong.is_zero)
}

// A move's two sides: the answer that it gives, and the one that it should. `found` is a's inverse,
// or the identity.
pub spec fn move_sides<T: Owned + Copy>(
  move: Move,
  plus: Operation,
  a: T,
  b: T,
  found: T,
  apply: pure fn(Operation, T, T) -> T?,
) -> (T?, T?) {
  times: Operation = if plus == :first { :second } else { :first }
  op = if move is :divide_first | :divide_last { times } else { plus }
  ab = apply(op, a, b)
  ba = apply(op, b, a)
  started = combine(op, apply(op, found, a), some(b), apply)
  match move {
    :undo_first | :divide_first =>
      (combine(op, some(found), ab, apply), if ab is none { none } else { some(b) })
    :undo_last | :divide_last =>
      (combine(op, ba, some(found), apply), if ba is none { none } else { some(b) })
    :start => (started, ab)
    :start_both => (combine(op, apply(op, found, a), apply(op, found, b), apply), ab)
    :first_run_empty => (combine(op, some(found), started, apply), ab)
    :last_run_empty => (combine(op, started, some(found), apply), ab)
    :first_left_zero => (combine(op, apply(times, found, a), some(b), apply), some(b))
    :first_right_zero => (combine(op, apply(times, a, found), some(b), apply), some(b))
    :last_left_zero => (combine(op, some(b), apply(times, found, a), apply), some(b))
    :last_right_zero => (combine(op, some(b), apply(times, a, found), apply), some(b))
  }
}

pub spec fn always_works<T: Owned + Copy>(
  move: Move,
  op: Operation,
  witnesses: [(T, T)],
  values: [T],
  equal: pure fn(T, T) -> Bool,
  apply: pure fn(Operation, T, T) -> T?,
) -> Bool {
  every pair in witnesses {
    every b in values { agree(move_sides(move, op, pair.0, b, pair.1, apply), equal) }
  }
}

// Whether a mishap is one of those cases, and its operands give its two sides, which disagree.
pub spec fn is_real<T: Owned + Copy>(
  mishap: Mishap<T>,
  witnesses: [(T, T)],
  values: [T],
  equal: pure fn(T, T) -> Bool,
  apply: pure fn(Operation, T, T) -> T?,
) -> Bool {
  both = move_sides(mishap.move, mishap.operation, mishap.a, mishap.b, mishap.found, apply)
  identical(both, (mishap.left, mishap.right))
    and not agree(both, equal)
    and (any pair in witnesses { identical(pair, (mishap.a, mishap.found)) })
    and any b in values { identical(b, mishap.b) }
}
