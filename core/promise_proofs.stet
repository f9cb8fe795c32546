// Steps of the proof that a report keeps its promises.

part of promises

pub spec fn stands_for<T: Owned + Copy>(
  apply: pure fn(Operation, T, T) -> T?,
  op: Operation,
  operation: pure fn(T, T) -> T?,
) -> Bool {
  every a: T {
    every b: T { identical(apply(op, a, b), operation(a, b)) }
  }
}

// What test_laws claims of the findings.
spec fn is_truthful<T: Owned + Copy>(
  report: Report<T>,
  samples: [T],
  equal: pure fn(T, T) -> Bool,
  apply: pure fn(Operation, T, T) -> T?,
) -> Bool {
  begins_with(report, samples) and every finding in report.findings {
    is_true(finding, report.values, equal, apply)
      and report.finding(:identity, finding.operation) is not none
  }
}

// What it claims of a move.
spec fn works_if_safe<T: Owned + Copy>(
  report: Report<T>,
  move: Move,
  op: Operation,
  equal: pure fn(T, T) -> Bool,
  apply: pure fn(Operation, T, T) -> T?,
) -> Bool {
  not report.is_safe(move.shortcut, op)
    or always_works(move, op, report.found_for(move, op), report.values, equal, apply)
}

pub proof fn promises_follow<T: Owned + Copy>(
  report: Report<T>,
  samples: [T],
  equal: pure fn(T, T) -> Bool,
  first: pure fn(T, T) -> T?,
  second: pure fn(T, T) -> T?,
  apply: pure fn(Operation, T, T) -> T?,
) {
  require is_truthful(report, samples, equal, apply)
  require stands_for(apply, :first, first), stands_for(apply, :second, second)
  require every move: Move {
    every op: Operation { works_if_safe(report, move, op, equal, apply) }
  }

  claim keeps_promises(report, samples, equal, first, second)

  prove every op: Operation {
    every law: Law { is_fair_to(report, law, op, samples, equal, first, second) }
  } by {
    verdict_is_fair(report, law, op, samples, equal, apply)
    fairness_carries_over(
      report,
      law,
      op,
      samples,
      equal,
      apply,
      (each, a, b) => if each == :first { first(a, b) } else { second(a, b) },
    )
  }

  finds_follow(report, :first, samples, equal, first, apply)
  finds_follow(report, :second, samples, equal, second, apply)
  prove every shortcut: Shortcut {
    does_no_harm(report, shortcut, :first, samples, equal, first, second)
      and does_no_harm(report, shortcut, :second, samples, equal, second, first)
  } by {
    shortcut_is_harmless(report, shortcut, :first, samples, equal, first, second, apply)
    shortcut_is_harmless(report, shortcut, :second, samples, equal, second, first, apply)
  }
}

proof fn verdict_is_fair<T: Owned + Copy>(
  report: Report<T>,
  law: Law,
  op: Operation,
  samples: [T],
  equal: pure fn(T, T) -> Bool,
  apply: pure fn(Operation, T, T) -> T?,
) {
  require is_truthful(report, samples, equal, apply)
  claim is_fair(report, law, op, samples, equal, apply)

  if report.finding(law, op) is some(finding) {
    prove is_true(finding, report.values, equal, apply)
    if never_answers(op, report.values, apply) {
      prove identity_in(op, report.values, equal, apply) is none
    }
  }
}

proof fn fairness_carries_over<T: Owned + Copy>(
  report: Report<T>,
  law: Law,
  op: Operation,
  samples: [T],
  equal: pure fn(T, T) -> Bool,
  apply: pure fn(Operation, T, T) -> T?,
  alike: pure fn(Operation, T, T) -> T?,
) {
  require every each: Operation {
    every a: T {
      every b: T { identical(apply(each, a, b), alike(each, a, b)) }
    }
  }

  require is_fair(report, law, op, samples, equal, apply)
  claim is_fair(report, law, op, samples, equal, alike)

  prove every a: T {
    every b: T {
      every c: T {
        identical(sides(law, op, a, b, c, apply), sides(law, op, a, b, c, alike))
      }
    }
  } by {
    cases law
  }
}

proof fn finds_follow<T: Owned + Copy>(
  report: Report<T>,
  op: Operation,
  samples: [T],
  equal: pure fn(T, T) -> Bool,
  plus: pure fn(T, T) -> T?,
  apply: pure fn(Operation, T, T) -> T?,
) {
  require is_truthful(report, samples, equal, apply), stands_for(apply, op, plus)
  claim finds_work(report, op, samples, equal, plus)

  identity_follows(report, op, samples, equal, apply)
  inverses_follow(report, op, samples, equal, apply)
}

pub proof fn identity_follows<T: Owned + Copy>(
  report: Report<T>,
  op: Operation,
  samples: [T],
  equal: pure fn(T, T) -> Bool,
  apply: pure fn(Operation, T, T) -> T?,
) {
  require is_truthful(report, samples, equal, apply)
  claim if report.finding(:identity, op) is not none {
    identical(report.identity(op), identity_in(op, report.values, equal, apply))
  }

  claim if report.identity(op) is some(e) { is_neutral(e, op, samples, equal, apply) }
}

proof fn inverses_follow<T: Owned + Copy>(
  report: Report<T>,
  op: Operation,
  samples: [T],
  equal: pure fn(T, T) -> Bool,
  apply: pure fn(Operation, T, T) -> T?,
) {
  require is_truthful(report, samples, equal, apply)
  claim if report.identity(op) is some(e) {
    every pair in report.inverses(op) { yields(op, pair.0, pair.1, e, equal, apply) }
  } else {
    report.inverses(op).is_empty()
  }
}

pub proof fn inverse_is_used<T: Owned + Copy>(
  report: Report<T>,
  op: Operation,
  samples: [T],
  equal: pure fn(T, T) -> Bool,
  plus: pure fn(T, T) -> T?,
  apply: pure fn(Operation, T, T) -> T?,
  invert: pure fn(Operation, T) -> T?,
) {
  require is_truthful(report, samples, equal, apply)
  require every finding in report.findings {
    is_served(finding, report.values, equal, apply, invert)
  }

  claim if stands_for(apply, op, plus) { uses_inverse(report, op, equal, plus, a => invert(op, a)) }
}

pub proof fn inverse_is_checked<T: Owned + Copy>(
  report: Report<T>,
  op: Operation,
  samples: [T],
  equal: pure fn(T, T) -> Bool,
  f: pure fn(T, T) -> T?,
  apply: pure fn(Operation, T, T) -> T?,
  invert: pure fn(Operation, T) -> T?,
) {
  require is_truthful(report, samples, equal, apply)
  require report.knows_wrong_inverses(op, equal, apply, invert)
  claim if stands_for(apply, op, f) {
    tells_of_wrong_inverse(report, op, equal, f, a => invert(op, a))
  }

  claim if stands_for(apply, op, f) { heeds_inverse(report, op, equal, f, a => invert(op, a)) }

  prove if report.is_safe(:undo, op) or report.is_safe(:divide, op.other()) {
    report.identity(op) is not none
  } by {
    if report.finding(:identity, op) is some(finding) {
      unfold is_true(finding, report.values, equal, apply)
    }
  }
}

proof fn shortcut_is_harmless<T: Owned + Copy>(
  report: Report<T>,
  shortcut: Shortcut,
  op: Operation,
  samples: [T],
  equal: pure fn(T, T) -> Bool,
  plus: pure fn(T, T) -> T?,
  times: pure fn(T, T) -> T?,
  apply: pure fn(Operation, T, T) -> T?,
) {
  require is_truthful(report, samples, equal, apply)
  require stands_for(apply, op, plus), stands_for(apply, op.other(), times)
  require every move: Move { works_if_safe(report, move, op, equal, apply) }
  claim does_no_harm(report, shortcut, op, samples, equal, plus, times)

  if report.is_safe(shortcut, op) {
    prove every a in samples {
      every b in samples {
        every c in samples {
          keeps_answer(report, shortcut, op, a, b, c, equal, plus, times)
        }
      }
    } by {
      if shortcut is :start_from_identity | :skip_zeros | :undo | :divide {
        prove every move: Move {
          move.shortcut != shortcut or works_on(report, move, op, a, b, equal, apply)
        } by {
          if move.shortcut == shortcut { move_works(report, move, op, a, b, samples, equal, apply) }
        }

        moves_keep_answer(report, shortcut, op, a, b, c, equal, plus, times, apply)
      } else {
        prove every law: Law {
          holds_on(report, law, op, a, b, c, equal, apply)
            and holds_on(report, law, op, c, a, b, equal, apply)
            and holds_on(report, law, op.other(), a, b, c, equal, apply)
        } by {
          verdict_is_fair(report, law, op, samples, equal, apply)
          verdict_is_fair(report, law, op.other(), samples, equal, apply)
        }

        laws_keep_answer(report, shortcut, op, a, b, c, equal, plus, times, apply)
      }
    }
  }
}

spec fn is_among<T: Owned + Copy>(value: T, values: [T]) -> Bool {
  any each in values { identical(each, value) }
}

// If a law passed, it holds for these operands.
spec fn holds_on<T: Owned + Copy>(
  report: Report<T>,
  law: Law,
  op: Operation,
  a: T,
  b: T,
  c: T,
  equal: pure fn(T, T) -> Bool,
  apply: pure fn(Operation, T, T) -> T?,
) -> Bool {
  not report.has_passed(law, op)
    or needs_search(law)
    or agree(sides(law, op, a, b, c, apply), equal)
}

proof fn laws_keep_answer<T: Owned + Copy>(
  report: Report<T>,
  shortcut: Shortcut,
  op: Operation,
  a: T,
  b: T,
  c: T,
  equal: pure fn(T, T) -> Bool,
  plus: pure fn(T, T) -> T?,
  times: pure fn(T, T) -> T?,
  apply: pure fn(Operation, T, T) -> T?,
) {
  require report.is_safe(shortcut, op),
    shortcut is not :start_from_identity | :skip_zeros | :undo | :divide
  require stands_for(apply, op, plus), stands_for(apply, op.other(), times)
  require every law: Law {
    holds_on(report, law, op, a, b, c, equal, apply)
      and holds_on(report, law, op, c, a, b, equal, apply)
      and holds_on(report, law, op.other(), a, b, c, equal, apply)
  }

  claim keeps_answer(report, shortcut, op, a, b, c, equal, plus, times) by { cases shortcut }

  prove holds_on(report, :associativity, op, a, b, c, equal, apply)
  prove holds_on(report, :commutativity, op, a, b, c, equal, apply)
  prove holds_on(report, :later_swap, op, a, b, c, equal, apply)
  prove holds_on(report, :early_swap, op, a, b, c, equal, apply)
  prove holds_on(report, :rotation, op, a, b, c, equal, apply)
  prove holds_on(report, :rotation, op, c, a, b, equal, apply)
  prove holds_on(report, :reversal, op, a, b, c, equal, apply)
  prove holds_on(report, :early_repeat, op, a, b, c, equal, apply)
  prove holds_on(report, :idempotence, op, a, b, c, equal, apply)
  prove holds_on(report, :adjacent_repeat, op, a, b, c, equal, apply)
  prove holds_on(report, :late_repeat, op, a, b, c, equal, apply)
  prove holds_on(report, :absorption, op, a, b, c, equal, apply)
  prove holds_on(report, :left_distribution, op.other(), a, b, c, equal, apply)
  prove holds_on(report, :right_distribution, op.other(), a, b, c, equal, apply)
}

// What the move needs was found for a, and the move works with b.
spec fn works_on<T: Owned + Copy>(
  report: Report<T>,
  move: Move,
  op: Operation,
  a: T,
  b: T,
  equal: pure fn(T, T) -> Bool,
  apply: pure fn(Operation, T, T) -> T?,
) -> Bool {
  e = report.identity(op) else return false
  if move.law == :identity { return agree(move_sides(move, op, a, b, e, apply), equal) }

  pairs = report.found_for(move, op)
  ((move.law == :nonzero_inverses and equal(a, e)) or any pair in pairs { identical(pair.0, a) })
    and every pair in pairs { agree(move_sides(move, op, pair.0, b, pair.1, apply), equal) }
}

proof fn move_works<T: Owned + Copy>(
  report: Report<T>,
  move: Move,
  op: Operation,
  a: T,
  b: T,
  samples: [T],
  equal: pure fn(T, T) -> Bool,
  apply: pure fn(Operation, T, T) -> T?,
) {
  require is_truthful(report, samples, equal, apply), is_among(a, samples), is_among(b, samples)
  require report.is_safe(move.shortcut, op), works_if_safe(report, move, op, equal, apply)
  claim works_on(report, move, op, a, b, equal, apply)

  prove report.has_passed(:identity, op) and report.has_passed(move.law, move.subject(op))

  if report.finding(move.law, move.subject(op)) is some(finding) {
    witness_exists(finding, a, report.values, equal, apply)
  }
}

proof fn witness_exists<T: Owned + Copy>(
  finding: Finding<T>,
  a: T,
  values: [T],
  equal: pure fn(T, T) -> Bool,
  apply: pure fn(Operation, T, T) -> T?,
) {
  require is_true(finding, values, equal, apply), finding.verdict is :passed, is_among(a, values)
  claim if finding.law == :identity {
    identity_in(finding.operation, values, equal, apply) is some(e)
      and any pair in finding.witnesses { identical(pair.0, a) and identical(pair.1, e) }
  }

  claim if finding.law == :inverses {
    any pair in finding.witnesses { identical(pair.0, a) }
  }

  claim if finding.law == :nonzero_inverses {
    identity_in(finding.operation.other(), values, equal, apply) is some(zero)
      and (equal(a, zero) or any pair in finding.witnesses { identical(pair.0, a) })
  }

  unfold is_true(finding, values, equal, apply)
}

proof fn moves_keep_answer<T: Owned + Copy>(
  report: Report<T>,
  shortcut: Shortcut,
  op: Operation,
  a: T,
  b: T,
  c: T,
  equal: pure fn(T, T) -> Bool,
  plus: pure fn(T, T) -> T?,
  times: pure fn(T, T) -> T?,
  apply: pure fn(Operation, T, T) -> T?,
) {
  require report.is_safe(shortcut, op),
    shortcut is :start_from_identity | :skip_zeros | :undo | :divide
  require stands_for(apply, op, plus), stands_for(apply, op.other(), times)
  require every move: Move {
    move.shortcut != shortcut or works_on(report, move, op, a, b, equal, apply)
  }

  claim keeps_answer(report, shortcut, op, a, b, c, equal, plus, times)

  if shortcut == :start_from_identity {
    prove works_on(report, :start, op, a, b, equal, apply)
    prove works_on(report, :start_both, op, a, b, equal, apply)
    prove works_on(report, :first_run_empty, op, a, b, equal, apply)
    prove works_on(report, :last_run_empty, op, a, b, equal, apply)
  } else if shortcut == :skip_zeros {
    prove works_on(report, :first_left_zero, op, a, b, equal, apply)
    prove works_on(report, :first_right_zero, op, a, b, equal, apply)
    prove works_on(report, :last_left_zero, op, a, b, equal, apply)
    prove works_on(report, :last_right_zero, op, a, b, equal, apply)
  } else if shortcut == :undo {
    prove works_on(report, :undo_first, op, a, b, equal, apply)
    prove works_on(report, :undo_last, op, a, b, equal, apply)
  } else {
    prove works_on(report, :divide_first, op, a, b, equal, apply)
    prove works_on(report, :divide_last, op, a, b, equal, apply)
  }
}
