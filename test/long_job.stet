// A job of 10,000 checked integers with 16 workers takes a few seconds at most.

import algebra { Job, Plan, Trial }

fn check(holds: Bool, what: Str) {
  if not holds { panic("expected {what}") }
}

fn main() {
  empty = Job<Int> { operands: [] }
  long = Job<Int> { operands: List.filled_by(10_000, at => at + 1), workers: 16, start: 0 }
  started = Clock.monotonic()
  report = algebra.examine(
    [0, 1, -1],
    (a, b) => a == b,
    (a, b) => a.checked_add(b),
    jobs: [empty, long],
    inverse: a => a.checked_mul(-1),
  )
  text = report.describe("+")
  took = Clock.monotonic() - started
  Console.print("{took}")
  check(took <= 5s, "a few seconds at most, and not {took}")

  check(Trial.all.all(trial => report.outcome(0, trial) is :untested), "an untested empty job")
  for trial in [Trial.regrouping, :reordering, :identity, :starting_value, :undoing] {
    check(report.outcome(1, trial) is :unchanged, "{trial} to be unchanged")
  }

  for (trial, plan) in [
    (Trial.adjacent_repeats, Plan<Int>.taken_twice(0)),
    (Trial.late_repeats, Plan<Int>.taken_again(0)),
  ] {
    :changed(found) = report.outcome(1, trial) else panic("expected {trial} to be changed")
    check(found.plan == plan, "{trial} to fail at the first operand")
    check(found.answer == 50_005_001 and found.expected == 50_005_000, "one too many")
  }

  check(not report.is_partial(), "a total sum")
  check(
    report.safe_shortcuts() == [:split_work, :any_order, :start_from_identity, :undo],
    "a group's shortcuts",
  )
  check(not text.contains("9999"), "words that don't list the operands")
}
