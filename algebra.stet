// Tests one or two operations for the standard laws of algebra, on sample values and on values
// built from them. The report names the strongest structures that survive, and the shortcuts that
// those make safe, such as splitting a sum across workers.

pub module

import ./core/dispatch { test_one, test_pair }
import ./core/inverses
import ./core/job_promises { heeds_jobs, jobs_are_heeded, judges_jobs, skips_jobs }
import ./core/jobs
import ./core/laws
import ./core/mishaps
import ./core/plans
import ./core/promises {
  begins_with, covers, heeds_inverse, keeps_promises, tells_of_wrong_inverse, uses_inverse,
}
import ./core/report { list_jobs, try_jobs }
import ./core/shortcuts
import ./core/structures
import ./core/values

pub type Options = values.Options
pub type Report<T: Owned + Copy> = report.Report<T>
pub type Operation = laws.Operation
pub type Law = laws.Law
pub type Finding<T> = laws.Finding<T>
pub type Verdict<T> = laws.Verdict<T>
pub type Counterexample<T> = laws.Counterexample<T>
pub type Gap<T> = laws.Gap<T>
pub type Structure = structures.Structure
pub type Named = structures.Named
pub type Requirement = structures.Requirement
pub type Rearrangement = shortcuts.Rearrangement
pub type Effect<T> = shortcuts.Effect<T>
pub type Shortcut = shortcuts.Shortcut
pub type Move = mishaps.Move
pub type Mishap<T> = mishaps.Mishap<T>
pub type WrongInverse<T> = inverses.WrongInverse<T>
pub type Job<T> = jobs.Job<T>
pub type Trial = jobs.Trial
pub type Outcome<T> = jobs.Outcome<T>
pub type Comparison<T> = jobs.Comparison<T>
pub type Plan<T> = plans.Plan<T>
pub type Workers = plans.Workers

// Examines one operation. A partial operation returns none for operands outside its domain. The
// shortcuts are also tried on each of the jobs. `inverse` gives a value's inverse, which is
// searched for if there's no answer, or if the answer doesn't work from both sides. Such a wrong
// answer is reported, and rules out undoing. The jobs are undone with `inverse` alone.
pub fn examine<T: Owned + Copy>(
  samples: [T],
  equal: pure fn(T, T) -> Bool,
  operation: pure fn(T, T) -> T?,
  options: Options = Options {},
  jobs: [Job<T>] = [],
  inverse: pure fn(T) -> T? = no_inverse,
) -> Report<T> {
  claim begins_with(result, samples) and covers(result, [:first])
  claim keeps_promises(result, samples, equal, operation, operation)
  claim uses_inverse(result, :first, equal, operation, inverse)
  claim tells_of_wrong_inverse(result, :first, equal, operation, inverse)
  claim heeds_inverse(result, :first, equal, operation, inverse)
  claim judges_jobs(result, jobs, :first, equal, operation, inverse)
  claim skips_jobs(result, jobs, :second)
  claim heeds_jobs(result, jobs, :first, equal, operation, inverse)

  var report = test_one(samples, options, equal, operation, inverse)
  list_jobs(edit report, jobs)
  try_jobs(edit report, jobs, :first, equal, operation, inverse)

  proof jobs_are_heeded(report, jobs, :first, equal, operation, inverse)
  report
}

// Examines two operations, each by itself and then together. Either may be the addition, and each
// may have its own inverse.
pub fn examine_pair<T: Owned + Copy>(
  samples: [T],
  equal: pure fn(T, T) -> Bool,
  first: pure fn(T, T) -> T?,
  second: pure fn(T, T) -> T?,
  options: Options = Options {},
  jobs: [Job<T>] = [],
  first_inverse: pure fn(T) -> T? = no_inverse,
  second_inverse: pure fn(T) -> T? = no_inverse,
) -> Report<T> {
  claim begins_with(result, samples) and covers(result, [:first, :second])
  claim keeps_promises(result, samples, equal, first, second)
  claim uses_inverse(result, :first, equal, first, first_inverse)
  claim uses_inverse(result, :second, equal, second, second_inverse)
  claim tells_of_wrong_inverse(result, :first, equal, first, first_inverse)
  claim tells_of_wrong_inverse(result, :second, equal, second, second_inverse)
  claim heeds_inverse(result, :first, equal, first, first_inverse)
  claim heeds_inverse(result, :second, equal, second, second_inverse)
  claim judges_jobs(result, jobs, :first, equal, first, first_inverse)
  claim judges_jobs(result, jobs, :second, equal, second, second_inverse)
  claim heeds_jobs(result, jobs, :first, equal, first, first_inverse)
  claim heeds_jobs(result, jobs, :second, equal, second, second_inverse)

  var report = test_pair(samples, options, equal, first, second, first_inverse, second_inverse)
  list_jobs(edit report, jobs)
  try_jobs(edit report, jobs, :first, equal, first, first_inverse)
  try_jobs(edit report, jobs, :second, equal, second, second_inverse)

  proof jobs_are_heeded(report, jobs, :first, equal, first, first_inverse)
  proof jobs_are_heeded(report, jobs, :second, equal, second, second_inverse)
  report
}

// Stands for an inverse that was left out, so every inverse is searched for.
pub fn no_inverse<T: Owned + Copy>(_value: T) -> T? { none }
