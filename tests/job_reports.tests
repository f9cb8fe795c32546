// How a job's failures count in the rest of the report.

import algebra { Comparison, Job, Report, Shortcut, Trial, examine, examine_pair }
import ./helpers { byte_sum, failure, is_close, same }

const group_shortcuts: List<Shortcut> = [:split_work, :any_order, :start_from_identity, :undo]

fn unchanged_trials<T: Owned + Copy>(report: Report<T>) -> List<Trial> {
  Trial.all.filter(trial => report.outcome(0, trial) is :unchanged)
}

test "a saturating sum passes on its samples, and fails on a longer job" {
  job = Job<i8> { operands: [20, 20, 20, 20, 20, 20, 20, -7, -7, -7] }
  report = examine<i8>([5, -7, 20], same, (a, b) => a.saturating_add(b), jobs: [job])
  cut = failure<i8>(:regrouping, :cut(1), 119, 106)
  moved = failure<i8>(:reordering, :moved_to_end(0), 119, 106)
  expect report.outcome(0, :regrouping) == :changed(cut)
  expect report.outcome(0, :reordering) == :changed(moved)
  expect report.outcome(0, :adjacent_repeats)
    == :changed(failure<i8>(:adjacent_repeats, :taken_twice(7), 99, 106))
  expect report.outcome(0, :identity) == :untested and report.identity() is none

  expect report.supports(:commutative_semigroup) and report.safe_shortcuts() == []
  expect report.effect(:regrouping) == :changed_job(cut)
  expect report.effect(:reordering) == :changed_job(moved)
  expect report.ruled_out_by(:any_order) == cut
}

test "a checked sum loses a job's answer when it's regrouped" {
  report = examine<i8>([0, 1, -1], same, byte_sum, jobs: [Job { operands: [-100, 100, 100] }])
  cut = failure<i8>(:regrouping, :cut(1), none, 100)
  expect report.outcome(0, :regrouping) == :lost(cut)
  expect report.outcome(0, :adjacent_repeats)
    == :changed(failure<i8>(:adjacent_repeats, :without_adjacent_repeats, 0, 100))

  expect report.effect(:regrouping) == :lost_job_answer(cut)
  expect report.supports(:abelian_group) and report.is_partial() and report.safe_shortcuts() == []
}

test "a job that never has an answer makes the sum partial, and rules nothing out" {
  alone = examine<i8>([0, 1, -1], same, byte_sum)
  expect not alone.is_partial() and alone.safe_shortcuts() == group_shortcuts

  report = examine<i8>([0, 1, -1], same, byte_sum, jobs: [Job { operands: [100, 90, 80] }])
  expect Trial.all.all(trial => report.outcome(0, trial) == :untested)
  expect report.is_partial() and report.safe_shortcuts() == group_shortcuts
  expect report.effect(:regrouping) == :unchanged
}

test "the samples' identity needn't be a job's" {
  job = Job<Int> { operands: [500, 400, 450], start: 1000 }
  report = examine([120, 75, 300], same, min, jobs: [job])
  expect report.outcome(0, :identity)
    == :changed(failure<Int>(:identity, :shares_from(300, 1), 300, 400))
  expect unchanged_trials(report) == Trial.all.filter(trial => trial is not :identity | :undoing)
  expect report.identity() == 300
  expect report.safe_shortcuts()
    == [:split_work, :any_order, :skip_adjacent_repeats, :ignore_duplicates]
}

test "a bad starting value rules nothing out" {
  report = examine([-2, 3, 5], same, max, jobs: [Job { operands: [3, 5], start: 0 }])
  expect report.outcome(0, :starting_value)
    == :changed(failure<Int>(:starting_value, :start_before(0, -2), 0, -2))
  expect unchanged_trials(report)
    == Trial.all.filter(trial => trial is not :starting_value | :undoing)
  expect report.identity() == -2 and report.safe_shortcuts().size == 5
  expect report.safe_shortcuts() == examine([-2, 3, 5], same, max).safe_shortcuts()
}

fn with_workers(workers: algebra.Workers) -> Report<F64> {
  job = Job { operands: [1.0, 2.0], workers }
  examine([0.0004, 1.0, 2.0], is_close, (a, b) => a + b, jobs: [job])
}

test "an identity that's close enough for two workers may not start three" {
  two = with_workers(2)
  expect two.identity() == 0.0004 and two.outcome(0, :identity) == :unchanged
  expect two.is_safe(:start_from_identity)

  three = with_workers(3)
  answer = (0.0004 + 1.0) + (0.0004 + 2.0) + 0.0004
  expect three.outcome(0, :identity)
    == :changed(failure<F64>(:identity, :shares_from(0.0004, 3), answer, 3.0))
  expect three.safe_shortcuts() == [:split_work, :any_order]
}

type Hand = rock | paper | scissors

fn winner(a: Hand, b: Hand) -> Hand {
  if Int(b) == (Int(a) + 1) % 3 { b } else { a }
}

test "a late repeat changes a run of rock, paper and scissors" {
  alone = examine(Hand.all, same, winner)
  expect alone.effect(:repeating) == :unchanged

  report = examine(Hand.all, same, winner, jobs: [Job { operands: [:rock, :paper, :scissors] }])
  again = failure<Hand>(:late_repeats, :taken_again(0), :rock, :scissors)
  expect report.outcome(0, :adjacent_repeats) == :unchanged
  expect report.outcome(0, :late_repeats) == :changed(again)
  expect report.effect(:repeating) == :changed_job(again)

  expect report.outcome(0, :regrouping) is :changed(_)
  expect report.effect(:regrouping) is :changed(:associativity, _)
  expect report.effect(:regrouping) == alone.effect(:regrouping)
}

test "a product that can't be regrouped rules out the shortcuts that use it with the sum" {
  alone = examine_pair<i8>([0, 1, -1], same, byte_sum, (a, b) => a.checked_mul(b))
  expect alone.safe_shortcuts() == group_shortcuts + [Shortcut.factor_out, :skip_zeros]

  job = Job<i8> { operands: [0, 100, 100], operation: :second }
  report = examine_pair<i8>([0, 1, -1], same, byte_sum, (a, b) => a.checked_mul(b), jobs: [job])
  expect report.outcome(0, :regrouping) == :lost(failure<i8>(:regrouping, :cut(1), none, 0))
  expect report.supports(:commutative_ring)
  expect report.is_partial(:second) and not report.is_partial(:first)
  expect report.safe_shortcuts(:second) == [] and report.safe_shortcuts(:first) == group_shortcuts
}

test "a job's change outranks a law's lost answer, which outranks a job's" {
  losing = Job<i8> { operands: [-100, 100, 100] }
  changing = Job<i8> { operands: [50, 3, 4] }
  jobs = each([losing, losing, losing], [losing, changing, changing])
  report =
    examine<i8>([127, 1, -1], same, (a, b) => if a == 50 { 0 } else { byte_sum(a, b) }, jobs: jobs)
  expect report.verdict(:associativity) is :one_sided(_)
    and report.outcome(0, :regrouping) is :lost(_)
  if jobs[1] == changing {
    expect report.effect(:regrouping) is :changed_job(Comparison { job: 1, .. })
  } else {
    expect report.effect(:regrouping) is :lost_answer(:associativity, _)
  }
}

test "zeros may not be skipped with an identity that a job refuted" {
  report = examine_pair([10, 100, 1000], same, max, min, jobs: [Job { operands: [1, 2] }])
  expect report.ruled_out_by(:skip_zeros, :first)
    == failure<Int>(:identity, :shares_from(10, 1), 10, 2)
  expect not report.is_safe(:skip_zeros, :first) and report.is_safe(:skip_zeros, :second)
  expect report.is_safe(each(:factor_out, :drop_absorbed), each(:first, :second))
  expect report.describe("max", "min").contains(
    "It isn't safe to skip a term a min b when a or b is the identity of max, as in a sparse matrix: "
      + "in job 1, starting 1 worker from 10 gives 10 but the plain answer is 2.\n"
  )
}

test "a shortcut is ruled out by the first job whose failure bears on it" {
  jobs: List<Job<i8>> = [
    Job { operands: [7] },
    Job { operands: [-100, 100, 100] },
    Job { operands: [-90, 90, 90] },
  ]

  report = examine<i8>([0, 1, -1], same, byte_sum, jobs: jobs)
  expect report.ruled_out_by(:split_work)
    == Comparison<i8> { job: 1, trial: :regrouping, plan: :cut(1), answer: none, expected: 100 }
  expect report.ruled_out_by(:ignore_duplicates)
    == failure<i8>(:adjacent_repeats, :taken_twice(0), 14, 7)

  // The laws don't allow it anyway, so there's no advice about it.
  expect not report.describe().contains(Shortcut.ignore_duplicates.advice())
}

test "an empty job's starting value can make the sum partial, and rules nothing out" {
  alone = examine<i8>([0, 1], same, byte_sum)
  expect not alone.is_partial()
  expect alone.safe_shortcuts() == [:split_work, :any_order, :start_from_identity]

  report = examine<i8>([0, 1], same, byte_sum, jobs: [Job { operands: [], start: 127 }])
  expect report.is_partial() and report.safe_shortcuts() == alone.safe_shortcuts()
  expect report.outcome(0, :starting_value)
    == :changed(failure<i8>(:starting_value, :start_before(127, 0), 127, 0))
  expect Trial.all.all(trial => trial == :starting_value or report.outcome(0, trial) == :untested)
}

data Write { value: Text, time: Int }

fn same_value(a: Write, b: Write) -> Bool { a.value == b.value }

fn later(a: Write, b: Write) -> Write {
  if b.time > a.time { b } else { a }
}

test "only a job skips a repeat that's equal without being the very same value" {
  writes: List<Write> = [
    Write { value: "red", time: 1 },
    Write { value: "red", time: 3 },
    Write { value: "blue", time: 2 },
  ]

  alone = examine(writes, same_value, later)
  expect alone.is_safe(:skip_adjacent_repeats) and alone.is_safe(:ignore_duplicates)
  expect alone.is_safe(:split_work) and alone.is_safe(:any_order)

  report = examine(writes, same_value, later, jobs: [Job { operands: writes }])
  for shortcut in [Shortcut.skip_adjacent_repeats, :ignore_duplicates] {
    expect not report.is_safe(shortcut)
    expect report.ruled_out_by(shortcut)
      == failure<Write>(:adjacent_repeats, :without_adjacent_repeats, writes[2], writes[1])
  }

  expect report.is_safe(:split_work) and report.is_safe(:any_order)
}
