// What a report tells its caller about her own samples and her own operations, for the claims on
// the public calls.

part promise_proofs

import ./laws { Finding, Law, Operation }
import ./meaning {
  always_agree, identity_in, is_neutral, is_true, needs_search, never_answers, replays, sides,
  yields,
}
import ./report { Report, test_laws }
import ./values { Options }

// Only calls test_laws. The rest of the package knows the two operations as the one closure
// `apply`, and a proof can relate it to them only in a function that has a name for all three.
pub fn test_operations<T: Owned + Copy>(
  samples: [T],
  operations: [Operation],
  options: Options,
  equal: pure fn(T, T) -> Bool,
  first: pure fn(T, T) -> T?,
  second: pure fn(T, T) -> T?,
  apply: pure fn(Operation, T, T) -> T?,
) -> Report<T> {
  claim begins_with(result, samples) and covers(result, operations)
  claim if stands_for(apply, :first, first) and stands_for(apply, :second, second) {
    keeps_promises(result, samples, equal, first, second)
  }

  report = test_laws(samples, operations, options, equal, apply)
  prove if stands_for(apply, :first, first) and stands_for(apply, :second, second) {
    keeps_promises(report, samples, equal, first, second)
  } by {
    promises_follow(report, samples, equal, first, second, apply)
  }

  report
}

pub spec fn begins_with<T: Owned + Copy>(report: Report<T>, samples: [T]) -> Bool {
  report.sample_count == samples.size
    and report.values.size >= samples.size
    and identical(report.values[..samples.size], samples)
}

// There's a finding for just those laws that need no other operation than these.
pub spec fn covers<T: Owned + Copy>(report: Report<T>, operations: [Operation]) -> Bool {
  every op: Operation {
    every law: Law {
      (report.finding(law, op) is not none)
        == (operations.has(op) and (not law.is_joint or operations.has(op.other())))
    }
  }
}

// What's said of :first is true of `first`, and what's said of :second is true of `second`.
pub spec fn keeps_promises<T: Owned + Copy>(
  report: Report<T>,
  samples: [T],
  equal: pure fn(T, T) -> Bool,
  first: pure fn(T, T) -> T?,
  second: pure fn(T, T) -> T?,
) -> Bool {
  (every op: Operation {
    every law: Law { is_fair_to(report, law, op, samples, equal, first, second) }
  })
    and finds_work(report, :first, samples, equal, first)
    and finds_work(report, :second, samples, equal, second)
}

spec fn is_fair_to<T: Owned + Copy>(
  report: Report<T>,
  law: Law,
  op: Operation,
  samples: [T],
  equal: pure fn(T, T) -> Bool,
  first: pure fn(T, T) -> T?,
  second: pure fn(T, T) -> T?,
) -> Bool {
  is_fair(report, law, op, samples, equal, (each, a, b) => if each == :first {
    first(a, b)
  } else {
    second(a, b)
  })
}

// A refuted law's example can be run. A law about an operation that never had an answer is
// untested. The samples obey an equation that passed.
spec fn is_fair<T: Owned + Copy>(
  report: Report<T>,
  law: Law,
  op: Operation,
  samples: [T],
  equal: pure fn(T, T) -> Bool,
  apply: pure fn(Operation, T, T) -> T?,
) -> Bool {
  verdict = report.verdict(law, op)
  if verdict is :refuted(found) and not replays(found, law, op, equal, apply) { return false }

  // Absorption applies the operation only to the other's results, which needn't be tested values.
  if law != :absorption and never_answers(op, report.values, apply) { return verdict is :untested }

  verdict is not :passed
    or needs_search(law)
    or always_agree(law, op, samples, samples, samples, equal, apply)
}

// The identity works on the samples, and each inverse gives that identity, from both sides.
spec fn finds_work<T: Owned + Copy>(
  report: Report<T>,
  op: Operation,
  samples: [T],
  equal: pure fn(T, T) -> Bool,
  plus: pure fn(T, T) -> T?,
) -> Bool {
  e = report.identity(op) else return report.inverses(op).is_empty()
  (every a in samples {
    is_same(plus(e, a), some(a), equal) and is_same(plus(a, e), some(a), equal)
  })
    and every pair in report.inverses(op) {
      is_same(plus(pair.0, pair.1), some(e), equal)
        and is_same(plus(pair.1, pair.0), some(e), equal)
    }
}

// No answer was changed or lost.
spec fn is_same<T: Owned + Copy>(left: T?, right: T?, equal: pure fn(T, T) -> Bool) -> Bool {
  if left is some(x) and right is some(y) { equal(x, y) } else { left is none and right is none }
}
