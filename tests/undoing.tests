// A job's trial of undoing, which takes operands off with the caller's own inverse.

import algebra { Job, Plan, Report, examine }
import ./helpers { Shuffle, byte_negation, byte_sum, composed, cube, failure, modulo_five, same }

test "an operand may not be taken off a sum that has saturated" {
  job = Job<i8> { operands: [100, 100, 100] }
  report = examine<i8>(
    [0, 1, -1],
    same,
    (a, b) => a.saturating_add(b),
    jobs: [job],
    inverse: byte_negation,
  )
  expect report.supports(:abelian_group)
  expect report.safe_shortcuts() == [:split_work, :any_order, :start_from_identity]

  saturated = failure<i8>(:undoing, :off_front(1), 27, 127)
  expect report.outcome(0, :undoing) == :changed(saturated)
    and report.ruled_out_by(:undo) == saturated

  text = report.describe("+")
  words =
    "in job 1, taking 1 operand off the front gives 27 but the plain answer for the rest is 127"
  expect text.contains("as in a sliding window: {words}.\n")
  expect text.contains("  undoing             changed: {words}\n")

  alone = examine<i8>([0, 1, -1], same, (a, b) => a.saturating_add(b), jobs: [job])
  expect alone.outcome(0, :undoing) == :untested and alone.is_safe(:undo)
}

fn examine_floats(jobs: [Job<F64>]) -> Report<F64> {
  examine([0.0, 1.0, -1.0], same, (a, b) => a + b, jobs: jobs, inverse: a => -a)
}

test "a large float swallows what's left, from the front or from the end" {
  (operands, plan, words) = each<(List<F64>, Plan<F64>, Text)>(
    ([1.0, 1e17, 2.0], :off_front(2), "taking 2 operands off the front gives 0 "),
    ([2.0, 1e17], :off_end(1), "taking 1 operand off the end gives 0 "),
  )

  report = examine_floats([Job { operands }])
  expect report.outcome(0, :undoing) == :changed(failure<F64>(:undoing, plan, 0.0, 2.0))
  expect report.describe().contains(words)
  expect examine_floats([]).safe_shortcuts() == report.safe_shortcuts() + [algebra.Shortcut.undo]
}

fn examine_bytes(jobs: [Job<i8>], inverse: pure fn(i8) -> i8?) -> Report<i8> {
  examine<i8>([0, 1, -1], same, byte_sum, jobs: jobs, inverse: inverse)
}

test "undoing is untested with no plans, or no plain answer" {
  jobs: List<Job<i8>> = [
    Job { operands: [7, 100, -1] },
    Job { operands: [7] },
    Job { operands: [] },
    Job { operands: [100, 90, 80] },
  ]

  report = examine_bytes(jobs, byte_negation)
  expect report.outcome(0, :undoing) == :unchanged and report.is_safe(:undo)
  expect report.outcome(each(1..4), :undoing) == :untested
}

test "a plan is left out if my inverse lacks an answer that it needs" {
  jobs = [Job<i8> { operands: [7, 100, -1] }]
  neither = examine_bytes(jobs, a => if a == 7 or a == -1 { none } else { byte_negation(a) })
  expect neither.outcome(0, :undoing) == :untested

  lacking: i8 = each(7, 100, -1)
  report = examine_bytes(jobs, a => if a == lacking { none } else { byte_negation(a) })
  expect report.outcome(0, :undoing) == :unchanged
}

test "a missing answer of my inverse doesn't make the operation partial, but a lost plan does" {
  jobs = [Job<i8> { operands: [7, 8] }]
  expect not examine_bytes(jobs, _ => none).is_partial()

  report = examine_bytes(jobs, a => if a == 7 { 127 } else { none })
  expect report.outcome(0, :undoing) == :lost(failure<i8>(:undoing, :off_front(1), none, 8))
  expect report.is_partial()
}

test "undoing loses an answer if the operands that are left have none" {
  report = examine_bytes([Job { operands: [-100, 100, 100, -100] }], byte_negation)
  expect report.outcome(0, :undoing) == :lost(failure<i8>(:undoing, :off_front(1), 100, none))
  expect report.describe().contains("gives 100 but there's no plain answer for the rest")
}

test "a product that can't be undone rules out dividing, and leaves the sum alone" {
  job = Job { operands: [7, 3], operation: :second }
  report = modulo_five(a => if a == 7 { 7 } else { cube(a) }, [job])
  expect report.supports(:field) and report.is_safe(:undo) and not report.is_safe(:divide)
  expect report.ruled_out_by(:divide) == failure<Int>(:undoing, :off_front(1), 2, 3)
  expect report.wrong_inverse(:second)?.value == 0 and report.ruled_out_by_inverse(:divide) is none
}

test "a product's zero is taken off a job if my inverse answers for it" {
  jobs = [Job { operands: [0, 3], operation: :second }]
  report = modulo_five(cube, jobs)
  expect report.supports(:field) and not report.is_safe(:divide)
  expect report.ruled_out_by(:divide) == failure<Int>(:undoing, :off_front(1), 0, 3)

  careful = modulo_five(a => if a == 0 { none } else { cube(a) }, jobs)
  expect careful.outcome(0, :undoing) == :unchanged
  expect careful.wrong_inverse(:second) is none and careful.is_safe(:divide)
}

fn unshuffle(shuffle: Shuffle) -> Shuffle {
  var inverse = shuffle
  for at, place in shuffle { inverse[place] = at }
  inverse
}

test "shuffles may be undone from either end, though their order matters" {
  samples: List<Shuffle> = [[1, 0, 2], [1, 2, 0]]
  job = Job<Shuffle> { operands: [[1, 0, 2], [1, 2, 0], [0, 2, 1]] }
  report = examine(samples, same, composed, jobs: [job], inverse: unshuffle)
  expect report.outcome(0, :undoing) == :unchanged and report.is_safe(:undo)
  expect report.outcome(0, :reordering)
    == :changed(failure<Shuffle>(:reordering, :moved_to_end(1), [2, 0, 1], [0, 1, 2]))
}
