// A job's trial of undoing, which takes operands off with the caller's own inverse.

import algebra { Comparison, Job, Outcome, Plan, Report, examine, examine_pair }
import ./helpers { same }

fn negation(a: i8) -> i8? { a.checked_mul(-1) }

// The first job's comparison.
fn undone<T: Owned + Copy>(plan: Plan<T>, answer: T?, expected: T?) -> Comparison<T> {
  Comparison { job: 0, trial: :undoing, plan, answer, expected }
}

test "an operand may not be taken off a sum that has saturated" {
  job = Job<i8> { operands: [100, 100, 100] }
  report =
    examine<i8>([0, 1, -1], same, (a, b) => a.saturating_add(b), jobs: [job], inverse: negation)
  expect report.supports(:abelian_group)
  expect report.safe_shortcuts() == [:split_work, :any_order, :start_from_identity]

  failure = undone<i8>(:off_front(1), 27, 127)
  expect report.outcome(0, :undoing) == :changed(failure) and report.ruled_out_by(:undo) == failure

  text = report.describe("+")
  words =
    "in job 1, taking 1 operand off the front gives 27 but the plain answer for the rest is 127"
  expect text.contains("as in a sliding window: {words}.\n")
  expect text.contains("  undoing             changed: {words}\n")

  alone = examine<i8>([0, 1, -1], same, (a, b) => a.saturating_add(b), jobs: [job])
  expect alone.outcome(0, :undoing) == :untested and alone.is_safe(:undo)
}

fn float_sum(jobs: [Job<F64>]) -> Report<F64> {
  examine([0.0, 1.0, -1.0], same, (a, b) => a + b, jobs: jobs, inverse: a => -a)
}

test "a large float swallows what's left, from the front or from the end" {
  (operands, plan, words) = each<(List<F64>, Plan<F64>, Text)>(
    ([1.0, 1e17, 2.0], :off_front(2), "taking 2 operands off the front gives 0 "),
    ([2.0, 1e17], :off_end(1), "taking 1 operand off the end gives 0 "),
  )

  report = float_sum([Job { operands }])
  expect report.outcome(0, :undoing) == :changed(undone<F64>(plan, 0.0, 2.0))
  expect report.describe().contains(words)
  expect float_sum([]).safe_shortcuts() == report.safe_shortcuts() + [algebra.Shortcut.undo]
}

fn checked_sum(jobs: [Job<i8>], inverse: pure fn(i8) -> i8?) -> Report<i8> {
  examine<i8>([0, 1, -1], same, (a, b) => a.checked_add(b), jobs: jobs, inverse: inverse)
}

test "undoing is untested with no plans, or no plain answer" {
  jobs: List<Job<i8>> = [
    Job { operands: [7, 100, -1] },
    Job { operands: [7] },
    Job { operands: [] },
    Job { operands: [100, 90, 80] },
  ]

  report = checked_sum(jobs, negation)
  expect report.outcome(0, :undoing) == :unchanged and report.is_safe(:undo)
  expect report.outcome(each(1..4), :undoing) == :untested
}

test "a plan is left out if my inverse lacks an answer that it needs" {
  jobs = [Job<i8> { operands: [7, 100, -1] }]
  neither = checked_sum(jobs, a => if a == 7 or a == -1 { none } else { negation(a) })
  expect neither.outcome(0, :undoing) == :untested

  lacking: i8 = each(7, 100, -1)
  report = checked_sum(jobs, a => if a == lacking { none } else { negation(a) })
  expect report.outcome(0, :undoing) == :unchanged
}

test "a missing answer of my inverse doesn't make the operation partial, but a lost plan does" {
  jobs = [Job<i8> { operands: [7, 8] }]
  expect not checked_sum(jobs, _ => none).is_partial()

  report = checked_sum(jobs, a => if a == 7 { 127 } else { none })
  expect report.outcome(0, :undoing) == :lost(undone<i8>(:off_front(1), none, 8))
  expect report.is_partial()
}

test "undoing loses an answer if the operands that are left have none" {
  report = checked_sum([Job { operands: [-100, 100, 100, -100] }], negation)
  expect report.outcome(0, :undoing) == :lost(undone<i8>(:off_front(1), 100, none))
  expect report.describe().contains("gives 100 but there's no plain answer for the rest")
}

test "a product that can't be undone rules out dividing, and leaves the sum alone" {
  report = examine_pair(
    [0, 1, 2, 3, 4],
    same,
    (a, b) => (a + b) % 5,
    (a, b) => a * b % 5,
    jobs: [Job { operands: [7, 3], operation: :second }],
    second_inverse: a => if a == 7 { 7 } else { a * a * a % 5 },
  )

  expect report.supports(:field) and report.is_safe(:undo) and not report.is_safe(:divide)
  expect report.ruled_out_by(:divide) == undone<Int>(:off_front(1), 2, 3)
  expect report.wrong_inverse(:second)?.value == 0 and report.ruled_out_by_inverse(:divide) is none
}
