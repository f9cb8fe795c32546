// What a job's trials mean, for the claims. None of this is compiled, and it shares nothing with
// the code that it judges.

import ./jobs { Job, Outcome, Trial, TriedJob }
import ./laws { Operation }
import ./meaning { agree, differ, is_inside }
import ./plan_meaning { answer_to, expected_of, fits, lacks_inverse, plain }
import ./plans { Plan }
import ./shortcuts { Rearrangement, Shortcut }

// Whether the plan is one of the trial's.
pub spec fn is_planned<T: Owned + Copy>(
  plan: Plan<T>,
  job: Job<T>,
  trial: Trial,
  values: [T],
  identity: T?,
  f: pure fn(T, T) -> T?,
  invert: pure fn(T) -> T?,
) -> Bool {
  all = job.operands
  fits(plan, all) and not lacks_inverse(plan, all, invert) and match plan {
    :cut(_) | :pairs => trial == :regrouping
    :shares(workers) => trial == :regrouping and 2 <= workers <= job.workers
    :moved_to_end(_) | :reversed => trial == :reordering
    :taken_twice(_) | :without_adjacent_repeats => trial == :adjacent_repeats
    :taken_again(_) | :without_repeats => trial == :late_repeats
    :shares_from(start, workers) => {
      workers <= job.workers
        and ((trial == :identity and identical(some(start), identity))
          or (trial == :starting_value and identical(some(start), job.start)))
    }
    :start_before(start, value) | :start_after(start, value) => {
      trial == :starting_value
        and identical(some(start), job.start)
        and any each in values { identical(each, value) }
    }
    :off_front(_) | :off_end(_) => trial == :undoing and plain(all, f) is not none
  }
}

// What a plan gives, and what it should.
pub spec fn results<T: Owned + Copy>(
  plan: Plan<T>,
  job: Job<T>,
  equal: pure fn(T, T) -> Bool,
  f: pure fn(T, T) -> T?,
  invert: pure fn(T) -> T?,
) -> (T?, T?) {
  opaque

  (answer_to(plan, job.operands, equal, f, invert), expected_of(plan, job.operands, f))
}

pub spec fn outcome_of<T: Owned + Copy>(tried: TriedJob<T>, trial: Trial) -> Outcome<T> {
  tried.trials[Int(trial)].outcome
}

// Whether each trial of the job with this index has the outcome that its plans call for.
pub spec fn judges_job<T: Owned + Copy>(
  tried: TriedJob<T>,
  index: Int,
  job: Job<T>,
  values: [T],
  identity: T?,
  equal: pure fn(T, T) -> Bool,
  f: pure fn(T, T) -> T?,
  invert: pure fn(T) -> T?,
) -> Bool {
  tried.operation == job.operation and every trial: Trial {
    is_judged(outcome_of(tried, trial), index, trial, job, values, identity, equal, f, invert)
  }
}

// Whether the outcome is the one that the trial's plans call for, and a failure can be carried out.
pub spec fn is_judged<T: Owned + Copy>(
  outcome: Outcome<T>,
  index: Int,
  trial: Trial,
  job: Job<T>,
  values: [T],
  identity: T?,
  equal: pure fn(T, T) -> Bool,
  f: pure fn(T, T) -> T?,
  invert: pure fn(T) -> T?,
) -> Bool {
  is_founded(outcome, index, trial, job, values, identity, equal, f, invert)
    and every plan: Plan<T> {
      not is_planned(plan, job, trial, values, identity, f, invert)
        or permits(outcome, results(plan, job, equal, f, invert), equal)
    }
}

// Whether one of the trial's plans shows the outcome, unless that's untested.
pub spec fn is_founded<T: Owned + Copy>(
  outcome: Outcome<T>,
  index: Int,
  trial: Trial,
  job: Job<T>,
  values: [T],
  identity: T?,
  equal: pure fn(T, T) -> Bool,
  f: pure fn(T, T) -> T?,
  invert: pure fn(T) -> T?,
) -> Bool {
  if outcome is :changed(found) | :lost(found) {
    both = results(found.plan, job, equal, f, invert)
    is_real = found.job == index
      and found.trial == trial
      and is_planned(found.plan, job, trial, values, identity, f, invert)
      and identical(both, (found.answer, found.expected))
      and not agree(both, equal)
      and differ(both, equal) == (outcome is :changed(_))

    if not is_real { return false }
  }

  outcome is not :unchanged or any plan: Plan<T> {
    is_planned(plan, job, trial, values, identity, f, invert)
      and is_inside(results(plan, job, equal, f, invert))
  }
}

// Whether a trial can have this outcome if one of its comparisons had these results.
pub spec fn permits<T: Owned + Copy>(
  outcome: Outcome<T>,
  both: (T?, T?),
  equal: pure fn(T, T) -> Bool,
) -> Bool {
  match outcome {
    :changed(_) => true
    :lost(_) => not differ(both, equal)
    :unchanged => agree(both, equal)
    :untested => both.0 is none and both.1 is none
  }
}

pub spec fn has_failed<T: Owned + Copy>(tried: TriedJob<T>, trial: Trial) -> Bool {
  outcome_of(tried, trial) is :changed(_) | :lost(_)
}

// Whether the trial failed, and that rules out a shortcut whose operation or addition is `op`.
pub spec fn rules_out<T: Owned + Copy>(
  tried: TriedJob<T>,
  trial: Trial,
  shortcut: Shortcut,
  op: Operation,
) -> Bool {
  is_own = tried.operation == op
  has_failed(tried, trial) and match shortcut {
    :split_work => is_own and trial == :regrouping
    :undo => is_own and trial is :regrouping | :undoing
    :any_order => is_own and trial is :regrouping | :reordering
    :skip_adjacent_repeats => is_own and trial is :regrouping | :adjacent_repeats
    :ignore_duplicates => is_own and trial is :regrouping | :adjacent_repeats | :late_repeats
    :start_from_identity => is_own and trial is :regrouping | :identity
    :factor_out | :drop_absorbed => trial == :regrouping
    :skip_zeros => trial == :regrouping or (is_own and trial == :identity)
    :divide => trial == :regrouping or (not is_own and trial == :undoing)
  }
}

// Whether the trial takes this rearrangement of this operation.
pub spec fn is_about<T: Owned + Copy>(
  tried: TriedJob<T>,
  trial: Trial,
  rearrangement: Rearrangement,
  op: Operation,
) -> Bool {
  tried.operation == op and match rearrangement {
    :regrouping => trial == :regrouping
    :reordering => trial == :reordering
    :repeating => trial is :adjacent_repeats | :late_repeats
  }
}
