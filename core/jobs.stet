// Tries the shortcuts on the caller's real jobs, which are longer than any law.

import ./job_meaning { is_judged, is_planned, results }
import ./laws { Operation }
import ./plans { Plan, Workers, carry_out, expected_of, running_totals }
import ./shortcuts { Rearrangement, Shortcut }

// Its plain answer combines the operands from left to right.
pub data Job<T> {
  operands: List<T>,
  operation: Operation = :first,
  workers: Workers = 4,
  // The value that the caller's workers start from.
  start: T? = none,
}

pub table Trial    | rearrangement: Rearrangement? {
  regrouping       | :regrouping
  reordering       | :reordering
  adjacent_repeats | :repeating
  late_repeats     | :repeating
  identity         | none
  starting_value   | none
}

// What a plan gave, and what it should have, which is the plain answer or a tested value. `job` is
// an index into the jobs.
pub data Comparison<T> { job: Size, trial: Trial, plan: Plan<T>, answer: T?, expected: T? }

// Changed and lost are failures, and have the first comparison of their kind.
pub type Outcome<T> =
  | unchanged
  | changed(Comparison<T>)
  // No answer changed, but in this comparison just one side had an answer.
  | lost(Comparison<T>)
  // No comparison had an answer, or there was nothing to compare.
  | untested

// What became of one trial of one job.
pub data Tried<T> {
  job: Size,
  trial: Trial,
  operation: Operation,
  outcome: Outcome<T> = :untested,
  // Whether the operation had no answer in some comparison.
  is_partial: Bool = false,
}

pub fn Tried.failure(self) -> read Comparison<T>? {
  match @outcome {
    :changed(failure) | :lost(failure) => failure
    :unchanged | :untested => none
  }
}

// Whether a failure of this trial would make the shortcut unsafe.
pub fn Tried.bears_on(self, shortcut: Shortcut, operation: Operation) -> Bool {
  is_own = @operation == operation
  match @trial {
    :regrouping => is_own or shortcut.is_joint()
    :reordering => is_own and shortcut == :any_order
    :adjacent_repeats => is_own and shortcut is :skip_adjacent_repeats | :ignore_duplicates
    :late_repeats => is_own and shortcut == :ignore_duplicates
    :identity => is_own and shortcut == :start_from_identity
    :starting_value => false
  }
}

// `values` are the tested values, and `identity` is the one that's reported.
pub fn run_trial<T: Owned + Copy>(
  index: Size,
  job: Job<T>,
  trial: Trial,
  values: [T],
  identity: T?,
  equal: pure fn(T, T) -> Bool,
  apply: pure fn(T, T) -> T?,
) -> Tried<T> {
  claim result.job == index and result.trial == trial and result.operation == job.operation
  claim is_judged(result, job, values, identity, equal, apply)

  totals = running_totals(job.operands, apply)

  // Plans after a failure are carried out too, since one of them may have no answer.
  plans = plans_of(job, trial, values, identity)
  comparisons = plans.map(plan => {
    answer = carry_out(plan, job.operands, totals, equal, apply)
    Comparison { job: index, trial, plan, answer, expected: expected_of(plan, totals) }
  })

  prove every at, each in comparisons {
    each.job == index
      and each.trial == trial
      and identical(each.plan, plans[at])
      and identical(results(plans[at], job, equal, apply), (each.answer, each.expected))
  } by {
    unfold results(plans[at], job, equal, apply)
  }

  is_partial = comparisons.any(each => each.answer is none or each.expected is none)
  outcome = judge(comparisons, equal)
  Tried { job: index, trial, operation: job.operation, outcome, is_partial }
}

fn plans_of<T: Owned + Copy>(
  job: Job<T>,
  trial: Trial,
  values: [T],
  identity: T?,
) -> List<Plan<T>> {
  claim every plan in result { is_planned(plan, job, trial, values, identity) }
  claim every plan: Plan<T> {
    not is_planned(plan, job, trial, values, identity)
      or any each in result { identical(each, plan) }
  }

  var plans = List<Plan<T>>()
  if trial == :starting_value and job.start is some(start) {
    for value in values {
      plans.push(:start_before(start, value))
      plans.push(:start_after(start, value))
    }
  }

  size = job.operands.size
  if size == 0 { return plans }

  match trial {
    :regrouping => {
      for at in 1..size { plans.push(:cut(at)) }
      for workers in 2..=job.workers { plans.push(:shares(workers)) }
      plans.push(:pairs)
    }
    :reordering => {
      for at in 0..size { plans.push(:moved_to_end(at)) }
      plans.push(:reversed)
    }
    :adjacent_repeats => {
      for at in 0..size { plans.push(:taken_twice(at)) }
      plans.push(:without_adjacent_repeats)
    }
    :late_repeats => {
      for at in 0..size { plans.push(:taken_again(at)) }
      plans.push(:without_repeats)
    }
    :identity | :starting_value => {
      start = (if trial == :identity { identity } else { job.start }) else return plans
      for workers in 1..=job.workers { plans.push(:shares_from(start, workers)) }
    }
  }

  plans
}

fn judge<T: Owned + Copy>(
  comparisons: [Comparison<T>],
  equal: pure fn(T, T) -> Bool,
) -> Outcome<T> {
  change = comparisons.first_where(each => {
    each.answer is some(answer) and each.expected is some(expected) and not equal(answer, expected)
  })

  if change is some(first) { return :changed(first) }

  loss = comparisons.first_where(each => (each.answer is none) != (each.expected is none))
  if loss is some(first) { return :lost(first) }
  if comparisons.any(each => each.answer is not none) { :unchanged } else { :untested }
}
