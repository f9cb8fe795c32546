// Steps of the proof that a report keeps its promises.

part of promises

pub spec fn stands_for<T: Owned + Copy>(
  apply: pure fn(Operation, T, T) -> T?,
  op: Operation,
  operation: pure fn(T, T) -> T?,
) -> Bool {
  every a: T {
    every b: T { identical(apply(op, a, b), operation(a, b)) }
  }
}

// What test_laws claims of the findings.
spec fn is_truthful<T: Owned + Copy>(
  report: Report<T>,
  samples: [T],
  equal: pure fn(T, T) -> Bool,
  apply: pure fn(Operation, T, T) -> T?,
) -> Bool {
  begins_with(report, samples) and every finding in report.findings {
    is_true(finding, report.values, equal, apply)
      and report.finding(:identity, finding.operation) is not none
  }
}

proof fn promises_follow<T: Owned + Copy>(
  report: Report<T>,
  samples: [T],
  equal: pure fn(T, T) -> Bool,
  first: pure fn(T, T) -> T?,
  second: pure fn(T, T) -> T?,
  apply: pure fn(Operation, T, T) -> T?,
) {
  require is_truthful(report, samples, equal, apply)
  require stands_for(apply, :first, first), stands_for(apply, :second, second)
  claim keeps_promises(report, samples, equal, first, second)

  prove every op: Operation {
    every law: Law { is_fair_to(report, law, op, samples, equal, first, second) }
  } by {
    verdict_is_fair(report, law, op, samples, equal, apply)
    fairness_carries_over(
      report,
      law,
      op,
      samples,
      equal,
      apply,
      (each, a, b) => if each == :first { first(a, b) } else { second(a, b) },
    )
  }

  finds_follow(report, :first, samples, equal, first, apply)
  finds_follow(report, :second, samples, equal, second, apply)
}

proof fn verdict_is_fair<T: Owned + Copy>(
  report: Report<T>,
  law: Law,
  op: Operation,
  samples: [T],
  equal: pure fn(T, T) -> Bool,
  apply: pure fn(Operation, T, T) -> T?,
) {
  require is_truthful(report, samples, equal, apply)
  claim is_fair(report, law, op, samples, equal, apply)

  if report.finding(law, op) is some(finding) {
    prove is_true(finding, report.values, equal, apply)
    if never_answers(op, report.values, apply) {
      prove identity_in(op, report.values, equal, apply) is none
    }
  }
}

proof fn fairness_carries_over<T: Owned + Copy>(
  report: Report<T>,
  law: Law,
  op: Operation,
  samples: [T],
  equal: pure fn(T, T) -> Bool,
  apply: pure fn(Operation, T, T) -> T?,
  alike: pure fn(Operation, T, T) -> T?,
) {
  require every each: Operation {
    every a: T {
      every b: T { identical(apply(each, a, b), alike(each, a, b)) }
    }
  }

  require is_fair(report, law, op, samples, equal, apply)
  claim is_fair(report, law, op, samples, equal, alike)

  prove every a: T {
    every b: T {
      every c: T {
        identical(sides(law, op, a, b, c, apply), sides(law, op, a, b, c, alike))
      }
    }
  } by {
    cases law
  }
}

proof fn finds_follow<T: Owned + Copy>(
  report: Report<T>,
  op: Operation,
  samples: [T],
  equal: pure fn(T, T) -> Bool,
  plus: pure fn(T, T) -> T?,
  apply: pure fn(Operation, T, T) -> T?,
) {
  require is_truthful(report, samples, equal, apply), stands_for(apply, op, plus)
  claim finds_work(report, op, samples, equal, plus)

  identity_follows(report, op, samples, equal, apply)
  inverses_follow(report, op, samples, equal, apply)
}

proof fn identity_follows<T: Owned + Copy>(
  report: Report<T>,
  op: Operation,
  samples: [T],
  equal: pure fn(T, T) -> Bool,
  apply: pure fn(Operation, T, T) -> T?,
) {
  require is_truthful(report, samples, equal, apply)
  claim if report.finding(:identity, op) is not none {
    identical(report.identity(op), identity_in(op, report.values, equal, apply))
  }

  claim if report.identity(op) is some(e) { is_neutral(e, op, samples, equal, apply) }

  if report.finding(:identity, op) is some(finding) {
    prove is_true(finding, report.values, equal, apply)
  }
}

proof fn inverses_follow<T: Owned + Copy>(
  report: Report<T>,
  op: Operation,
  samples: [T],
  equal: pure fn(T, T) -> Bool,
  apply: pure fn(Operation, T, T) -> T?,
) {
  require is_truthful(report, samples, equal, apply)
  claim if report.identity(op) is some(e) {
    every pair in report.inverses(op) { yields(op, pair.0, pair.1, e, equal, apply) }
  } else {
    report.inverses(op).is_empty()
  }

  if report.finding(:inverses, op) is some(finding) {
    prove is_true(finding, report.values, equal, apply)
    prove report.finding(:identity, op) is not none
    identity_follows(report, op, samples, equal, apply)
  }
}
