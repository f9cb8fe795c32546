// What a report tells its caller about her own samples and her own operations, for the claims on
// the public calls.

part promise_proofs

import ./laws { Finding, Law, Operation }
import ./meaning {
  agree, always_agree, always_works, identity_in, is_neutral, is_served, is_true, move_sides,
  needs_search, never_answers, prefers, replays, sides, yields,
}
import ./mishaps { Move }
import ./report { Report }
import ./shortcuts { Shortcut }

pub spec fn begins_with<T: Owned + Copy>(report: Report<T>, samples: [T]) -> Bool {
  report.sample_count == samples.size
    and report.values.size >= samples.size
    and identical(report.values[..samples.size], samples)
}

// There's a finding for just those laws that need no other operation than these.
pub spec fn covers<T: Owned + Copy>(report: Report<T>, operations: [Operation]) -> Bool {
  every op: Operation {
    every law: Law {
      (report.finding(law, op) is not none)
        == (operations.has(op) and (not law.is_joint or operations.has(op.other())))
    }
  }
}

// What's said of :first is true of `first`, and what's said of :second is true of `second`.
pub spec fn keeps_promises<T: Owned + Copy>(
  report: Report<T>,
  samples: [T],
  equal: pure fn(T, T) -> Bool,
  first: pure fn(T, T) -> T?,
  second: pure fn(T, T) -> T?,
) -> Bool {
  (every op: Operation {
    every law: Law { is_fair_to(report, law, op, samples, equal, first, second) }
  })
    and finds_work(report, :first, samples, equal, first)
    and finds_work(report, :second, samples, equal, second)
    and every shortcut: Shortcut {
      does_no_harm(report, shortcut, :first, samples, equal, first, second)
        and does_no_harm(report, shortcut, :second, samples, equal, second, first)
    }
}

spec fn is_fair_to<T: Owned + Copy>(
  report: Report<T>,
  law: Law,
  op: Operation,
  samples: [T],
  equal: pure fn(T, T) -> Bool,
  first: pure fn(T, T) -> T?,
  second: pure fn(T, T) -> T?,
) -> Bool {
  is_fair(report, law, op, samples, equal, (each, a, b) => if each == :first {
    first(a, b)
  } else {
    second(a, b)
  })
}

// A refuted law's example can be run. A law about an operation that never had an answer is
// untested. The samples obey an equation that passed.
spec fn is_fair<T: Owned + Copy>(
  report: Report<T>,
  law: Law,
  op: Operation,
  samples: [T],
  equal: pure fn(T, T) -> Bool,
  apply: pure fn(Operation, T, T) -> T?,
) -> Bool {
  verdict = report.verdict(law, op)
  if verdict is :refuted(found) and not replays(found, law, op, equal, apply) { return false }

  // Absorption applies the operation only to the other's results, which needn't be tested values.
  if law != :absorption and never_answers(op, report.values, apply) { return verdict is :untested }

  verdict is not :passed
    or needs_search(law)
    or always_agree(law, op, samples, samples, samples, equal, apply)
}

// The identity works on the samples, and each inverse gives that identity, from both sides.
pub spec fn finds_work<T: Owned + Copy>(
  report: Report<T>,
  op: Operation,
  samples: [T],
  equal: pure fn(T, T) -> Bool,
  plus: pure fn(T, T) -> T?,
) -> Bool {
  e = report.identity(op) else return report.inverses(op).is_empty()
  (every a in samples {
    is_same(plus(e, a), some(a), equal) and is_same(plus(a, e), some(a), equal)
  }) and every pair in report.inverses(op) { cancels(pair.0, pair.1, e, equal, plus) }
}

// Where her own inverse gives the reported identity from both sides, both laws about inverses use
// it.
pub spec fn uses_inverse<T: Owned + Copy>(
  report: Report<T>,
  op: Operation,
  equal: pure fn(T, T) -> Bool,
  plus: pure fn(T, T) -> T?,
  inverse: pure fn(T) -> T?,
) -> Bool {
  e = report.identity(op) else return true
  every finding in report.findings {
    finding.operation != op
      or finding.law is not :inverses | :nonzero_inverses
      or prefers(finding, inverse, (a, b) => cancels(a, b, e, equal, plus))
  }
}

// She's told of a wrong answer exactly when her inverse has one for a tested value.
pub spec fn tells_of_wrong_inverse<T: Owned + Copy>(
  report: Report<T>,
  op: Operation,
  equal: pure fn(T, T) -> Bool,
  f: pure fn(T, T) -> T?,
  inverse: pure fn(T) -> T?,
) -> Bool {
  e = report.identity(op) else return report.wrong_inverse(op) is none
  if report.wrong_inverse(op) is some(wrong) {
    (any a in report.values { identical(a, wrong.value) })
      and identical(inverse(wrong.value), some(wrong.answer))
      and not cancels(wrong.value, wrong.answer, e, equal, f)
  } else {
    every a in report.values {
      if inverse(a) is some(b) { cancels(a, b, e, equal, f) } else { true }
    }
  }
}

// Whether a and b give the identity e from both sides.
spec fn cancels<T: Owned + Copy>(
  a: T,
  b: T,
  e: T,
  equal: pure fn(T, T) -> Bool,
  f: pure fn(T, T) -> T?,
) -> Bool {
  is_same(f(a, b), some(e), equal) and is_same(f(b, a), some(e), equal)
}

// If she may undo `op`, or divide by it, her own inverse works wherever it has an answer for a
// tested value. Nobody divides by zero.
pub spec fn heeds_inverse<T: Owned + Copy>(
  report: Report<T>,
  op: Operation,
  equal: pure fn(T, T) -> Bool,
  f: pure fn(T, T) -> T?,
  inverse: pure fn(T) -> T?,
) -> Bool {
  every a in report.values {
    is_zero = report.identity(op.other()) is some(zero) and equal(a, zero)
    is_used = report.is_safe(:undo, op) or (report.is_safe(:divide, op.other()) and not is_zero)
    if is_used and inverse(a) is some(b) {
      report.identity(op) is some(e) and cancels(a, b, e, equal, f)
    } else {
      true
    }
  }
}

// A shortcut that's called safe changes and loses no answer, when it's taken on her samples with
// the identity and the inverses that she was given.
pub spec fn does_no_harm<T: Owned + Copy>(
  report: Report<T>,
  shortcut: Shortcut,
  op: Operation,
  samples: [T],
  equal: pure fn(T, T) -> Bool,
  plus: pure fn(T, T) -> T?,
  times: pure fn(T, T) -> T?,
) -> Bool {
  not report.is_safe(shortcut, op) or every a in samples {
    every b in samples {
      every c in samples {
        keeps_answer(report, shortcut, op, a, b, c, equal, plus, times)
      }
    }
  }
}

spec fn keeps_answer<T: Owned + Copy>(
  report: Report<T>,
  shortcut: Shortcut,
  op: Operation,
  a: T,
  b: T,
  c: T,
  equal: pure fn(T, T) -> Bool,
  plus: pure fn(T, T) -> T?,
  times: pure fn(T, T) -> T?,
) -> Bool {
  ab = plus(a, b)
  abc = at(plus, ab, some(c))
  ignores_echo = is_same(plus(a, a), some(a), equal)
    and is_same(at(plus, plus(a, a), some(b)), ab, equal)
    and is_same(at(plus, ab, some(b)), ab, equal)

  match shortcut {
    :split_work => is_same(abc, at(plus, some(a), plus(b, c)), equal)
    :any_order => {
      is_same(ab, plus(b, a), equal)
        and is_same(abc, at(plus, plus(a, c), some(b)), equal)
        and is_same(abc, at(plus, plus(b, a), some(c)), equal)
        and is_same(abc, at(plus, plus(b, c), some(a)), equal)
        and is_same(at(plus, plus(c, a), some(b)), abc, equal)
        and is_same(abc, at(plus, plus(c, b), some(a)), equal)
    }
    :skip_adjacent_repeats => ignores_echo
    :ignore_duplicates => ignores_echo and is_same(at(plus, ab, some(a)), ab, equal)
    :start_from_identity => {
      e = report.identity(op) else return false

      // There's one worker, or there are two, and the first gets none, one or both of the operands.
      alone = at(plus, plus(e, a), some(b))
      is_same(alone, ab, equal)
        and is_same(at(plus, some(e), alone), ab, equal)
        and is_same(at(plus, plus(e, a), plus(e, b)), ab, equal)
        and is_same(at(plus, alone, some(e)), ab, equal)
    }
    :undo => can_undo(a, b, report.inverses(op), equal, plus)
    :factor_out => {
      is_same(at(times, some(a), plus(b, c)), at(plus, times(a, b), times(a, c)), equal)
        and is_same(at(times, ab, some(c)), at(plus, times(a, c), times(b, c)), equal)
    }
    :skip_zeros => {
      zero = report.identity(op) else return false
      adds_nothing(times(zero, a), b, equal, plus) and adds_nothing(times(a, zero), b, equal, plus)
    }
    :drop_absorbed => is_same(at(plus, some(a), times(a, b)), some(a), equal)
    :divide => {
      zero = report.identity(op) else return false
      finding = report.finding(:nonzero_inverses, op.other()) else return false
      equal(a, zero) or can_undo(a, b, finding.witnesses, equal, times)
    }
  }
}

// An inverse is given for a, and it takes a off either end of any result that it has with b.
spec fn can_undo<T: Owned + Copy>(
  a: T,
  b: T,
  inverses: [(T, T)],
  equal: pure fn(T, T) -> Bool,
  f: pure fn(T, T) -> T?,
) -> Bool {
  (any pair in inverses { identical(pair.0, a) }) and every pair in inverses {
    (f(pair.0, b) is none or is_same(at(f, some(pair.1), f(pair.0, b)), some(b), equal))
      and (f(b, pair.0) is none or is_same(at(f, f(b, pair.0), some(pair.1)), some(b), equal))
  }
}

spec fn adds_nothing<T: Owned + Copy>(
  term: T?,
  b: T,
  equal: pure fn(T, T) -> Bool,
  plus: pure fn(T, T) -> T?,
) -> Bool {
  is_same(at(plus, term, some(b)), some(b), equal)
    and is_same(at(plus, some(b), term), some(b), equal)
}

spec fn at<T: Owned + Copy>(f: pure fn(T, T) -> T?, a: T?, b: T?) -> T? {
  if a is some(x) and b is some(y) { f(x, y) } else { none }
}

// No answer was changed or lost.
spec fn is_same<T: Owned + Copy>(left: T?, right: T?, equal: pure fn(T, T) -> Bool) -> Bool {
  if left is some(x) and right is some(y) { equal(x, y) } else { left is none and right is none }
}
