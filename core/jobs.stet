// Tries the shortcuts on the caller's real jobs, which are longer than any law.

import ./laws { Operation }
import ./plans { Plan, Workers, carry_out, running_totals }

// Its plain answer combines the operands from left to right.
pub data Job<T> { operands: List<T>, operation: Operation = :first, workers: Workers = 4 }

pub type Trial = regrouping | reordering | adjacent_repeats | late_repeats

// What a plan gave, and the plain answer that it should have. `job` is an index into the jobs.
pub data Comparison<T> { job: Size, trial: Trial, plan: Plan, answer: T?, expected: T? }

// Changed and lost are failures, and have the first comparison of their kind.
pub type Outcome<T> =
  | unchanged
  | changed(Comparison<T>)
  // No answer changed, but in this comparison just one side had an answer.
  | lost(Comparison<T>)
  // No comparison had an answer, or there was nothing to compare.
  | untested

// What became of one trial of one job.
pub data Tried<T> {
  job: Size,
  trial: Trial,
  operation: Operation,
  outcome: Outcome<T> = :untested,
  // Whether the operation had no answer in some comparison.
  is_partial: Bool = false,
}

pub fn run_trial<T: Owned + Copy>(
  index: Size,
  job: Job<T>,
  trial: Trial,
  equal: pure fn(T, T) -> Bool,
  apply: pure fn(T, T) -> T?,
) -> Tried<T> {
  totals = running_totals(job.operands, apply)

  // Plans after a failure are carried out too, since one of them may have no answer.
  comparisons = plans_of(job, trial).map(plan => {
    answer = carry_out(plan, job.operands, totals, equal, apply)
    Comparison { job: index, trial, plan, answer, expected: totals[totals.size - 1] }
  })

  is_partial = comparisons.any(each => each.answer is none or each.expected is none)
  outcome = judge(comparisons, equal)
  Tried { job: index, trial, operation: job.operation, outcome, is_partial }
}

fn plans_of<T: Owned + Copy>(job: Job<T>, trial: Trial) -> List<Plan> {
  size = job.operands.size
  if size == 0 { return [] }

  match trial {
    :regrouping => {
      List.filled_by(size - 1, at => Plan.cut(at + 1))
        + List.filled_by(job.workers - 1, at => Plan.shares(at + 2))
        + [Plan.pairs]
    }
    :reordering => List.filled_by(size, at => Plan.moved_to_end(at)) + [Plan.reversed]
    :adjacent_repeats =>
      List.filled_by(size, at => Plan.taken_twice(at)) + [Plan.without_adjacent_repeats]
    :late_repeats => List.filled_by(size, at => Plan.taken_again(at)) + [Plan.without_repeats]
  }
}

fn judge<T: Owned + Copy>(
  comparisons: [Comparison<T>],
  equal: pure fn(T, T) -> Bool,
) -> Outcome<T> {
  change = comparisons.first_where(each => {
    each.answer is some(answer) and each.expected is some(expected) and not equal(answer, expected)
  })

  if change is some(first) { return :changed(first) }

  loss = comparisons.first_where(each => (each.answer is none) != (each.expected is none))
  if loss is some(first) { return :lost(first) }
  if comparisons.any(each => each.answer is not none) { :unchanged } else { :untested }
}
