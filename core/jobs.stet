// Tries the shortcuts on the caller's real jobs, which are longer than any law.

import ./job_meaning { is_founded, is_planned, judges_job, permits, results }
import ./laws { Operation }
import ./plan_meaning { fits, plain, taken_off }
import ./plans { Plan, RunningTotal, Workers, carry_out, combine, fold }
import ./shortcuts { Rearrangement, Shortcut }

// Its plain answer combines the operands from left to right.
pub data Job<T> {
  operands: List<T>,
  operation: Operation = :first,
  workers: Workers = 4,
  // The value that the caller's workers start from.
  start: T? = none,
}

pub table Trial    | rearrangement: Rearrangement? {
  regrouping       | :regrouping
  reordering       | :reordering
  adjacent_repeats | :repeating
  late_repeats     | :repeating
  identity         | none
  starting_value   | none
  undoing          | none
}

// What a plan gave, and what it should have. That's the job's plain answer, except that a starting
// value should give the tested value, and undoing should give the plain answer of the operands that
// are left. `job` is an index into the jobs.
pub data Comparison<T> { job: Size, trial: Trial, plan: Plan<T>, answer: T?, expected: T? }

// Changed and lost are failures, and have the first comparison of their kind.
pub type Outcome<T> =
  | unchanged
  | changed(Comparison<T>)
  // No answer changed, but in this comparison just one side had an answer.
  | lost(Comparison<T>)
  // No comparison had an answer, or there was nothing to compare.
  | untested

// What became of one trial of one job.
pub data Tried<T> {
  outcome: Outcome<T> = :untested,
  // Whether the operation had no answer in some comparison.
  is_partial: Bool = false,
}

pub fn Tried.failure(self) -> read Comparison<T>? {
  match @outcome {
    :changed(failure) | :lost(failure) => failure
    :unchanged | :untested => none
  }
}

const trial_count = Trial.all.size

// What became of each of a job's trials.
pub data TriedJob<T: Owned + Copy> {
  operation: Operation,
  trials: [Tried<T>; trial_count] = [Tried<T> {}; trial_count],
}

pub fn TriedJob.tried(self, trial: Trial) -> read Tried<T> { @trials[Int(trial)] }

// Whether a failure of this trial would make the shortcut unsafe.
pub fn TriedJob.bears_on(self, trial: Trial, shortcut: Shortcut, operation: Operation) -> Bool {
  is_own = @operation == operation
  match trial {
    :regrouping => is_own or shortcut.is_joint()
    :reordering => is_own and shortcut == :any_order
    :adjacent_repeats => is_own and shortcut is :skip_adjacent_repeats | :ignore_duplicates
    :late_repeats => is_own and shortcut == :ignore_duplicates
    :identity => is_own and shortcut is :start_from_identity | :skip_zeros
    :starting_value => false
    :undoing => if is_own { shortcut == :undo } else { shortcut == :divide }
  }
}

// `values` are the tested values, and `identity` is the one that's reported. `invert` is the
// caller's own inverse.
pub fn try_job<T: Owned + Copy>(
  index: Size,
  job: Job<T>,
  values: [T],
  identity: T?,
  equal: pure fn(T, T) -> Bool,
  apply: pure fn(T, T) -> T?,
  invert: pure fn(T) -> T?,
) -> TriedJob<T> {
  claim judges_job(result, index, job, values, identity, equal, apply, invert)

  var tried = TriedJob<T> { operation: job.operation }
  for trial in Trial.all {
    var run = Run { index, trial, whole: fold(job.operands, apply) }
    run.try_plans(job, values, identity, equal, apply, invert)
    tried.trials[Int(trial)] = take run.tried
  }

  tried
}

// A trial that's under way. Each plan is judged as soon as it's made, since keeping the plans or
// their results would take room for an answer each.
type Run<T: Owned + Copy> {
  // The job's index.
  index: Size,
  trial: Trial,
  tried: Tried<T> = Tried {},
  // The job's plain answer.
  whole: T?,
  running: RunningTotal<T> = RunningTotal {},
}

// Plans after a failure are carried out too, since one of them may have no answer.
fn Run.try_plans(
  edit self,
  job: Job<T>,
  values: [T],
  identity: T?,
  equal: pure fn(T, T) -> Bool,
  apply: pure fn(T, T) -> T?,
  invert: pure fn(T) -> T?,
) {
  proved require @is_ready(job, apply),
    is_founded(@tried.outcome, @index, @trial, job, values, identity, equal, apply, invert)
  claim @follows(old self) and @is_ready(job, apply)
  claim is_founded(@tried.outcome, @index, @trial, job, values, identity, equal, apply, invert)
  claim every plan: Plan<T> {
    not is_planned(plan, job, @trial, values, identity, apply, invert)
      or @covers(plan, job, equal, apply, invert)
  }

  trial = @trial
  if trial == :starting_value and job.start is some(start) {
    for at, value in values {
      invariant every done in values[..at] {
        @covers(:start_before(start, done), job, equal, apply, invert)
          and @covers(:start_after(start, done), job, equal, apply, invert)
      }

      @try_plan(:start_before(start, value), job, equal, apply, invert)
      @try_plan(:start_after(start, value), job, equal, apply, invert)
    }
  }

  size = job.operands.size
  if size == 0 { return }

  match trial {
    :regrouping => {
      for at in 1..size {
        invariant every done in 1..at { @covers(:cut(done), job, equal, apply, invert) }

        @try_plan(:cut(at), job, equal, apply, invert)
      }

      for workers in 2..job.workers + 1 {
        invariant every done in 1..size { @covers(:cut(done), job, equal, apply, invert) }
        invariant every done in 2..workers { @covers(:shares(done), job, equal, apply, invert) }

        @try_plan(:shares(workers), job, equal, apply, invert)
      }

      @try_plan(:pairs, job, equal, apply, invert)
    }
    :reordering => {
      for at in 0..size {
        invariant every done in 0..at { @covers(:moved_to_end(done), job, equal, apply, invert) }

        @try_plan(:moved_to_end(at), job, equal, apply, invert)
      }

      @try_plan(:reversed, job, equal, apply, invert)
    }
    :adjacent_repeats => {
      for at in 0..size {
        invariant every done in 0..at { @covers(:taken_twice(done), job, equal, apply, invert) }

        @try_plan(:taken_twice(at), job, equal, apply, invert)
      }

      @try_plan(:without_adjacent_repeats, job, equal, apply, invert)
    }
    :late_repeats => {
      for at in 0..size {
        invariant every done in 0..at { @covers(:taken_again(done), job, equal, apply, invert) }

        @try_plan(:taken_again(at), job, equal, apply, invert)
      }

      @try_plan(:without_repeats, job, equal, apply, invert)
    }
    :identity | :starting_value => {
      start = (if trial == :identity { identity } else { job.start }) else return
      spec checked = self
      for workers in 1..job.workers + 1 {
        invariant @follows(checked)
        invariant every done in 1..workers {
          @covers(:shares_from(start, done), job, equal, apply, invert)
        }

        @try_plan(:shares_from(start, workers), job, equal, apply, invert)
      }
    }
    :undoing => @try_undoing(job, values, identity, equal, apply, invert)
  }
}

fn Run.try_plan(
  edit self,
  plan: Plan<T>,
  job: Job<T>,
  equal: pure fn(T, T) -> Bool,
  apply: pure fn(T, T) -> T?,
  invert: pure fn(T) -> T?,
) {
  proved require @is_ready(job, apply), fits(plan, job.operands)
  claim @is_ready(job, apply)

  answer = carry_out(plan, job.operands, edit @running, equal, apply)
  proof unfold results(plan, job, equal, apply, invert)
  if plan is :start_before(_, value) | :start_after(_, value) {
    @tried.compare(@index, @trial, plan, answer, some(value), equal)
  } else {
    @tried.compare(@index, @trial, plan, answer, @whole, equal)
  }
}

// Each plan goes on from the answer of the one before, until the caller's inverse has no answer.
fn Run.try_undoing(
  edit self,
  job: Job<T>,
  values: [T],
  identity: T?,
  equal: pure fn(T, T) -> Bool,
  apply: pure fn(T, T) -> T?,
  invert: pure fn(T) -> T?,
) {
  proved require @is_ready(job, apply), @trial == :undoing
  proved require is_founded(
    @tried.outcome, @index, @trial, job, values, identity, equal, apply, invert,
  )
  claim @follows(old self) and @is_ready(job, apply)
  claim is_founded(@tried.outcome, @index, @trial, job, values, identity, equal, apply, invert)
  claim every plan: Plan<T> {
    not is_planned(plan, job, :undoing, values, identity, apply, invert)
      or @covers(plan, job, equal, apply, invert)
  }

  if @whole is none { return }

  operands = job.operands
  size = operands.size
  var answer = @whole
  for count in 1..size {
    invariant identical(answer, taken_off(count - 1, true, operands, apply, invert))
    invariant every done in 1..count { @covers(:off_front(done), job, equal, apply, invert) }
    invariant every at in 0..count - 1 { invert(operands[at]) is not none }

    inverse = invert(operands[count - 1]) else break
    answer = combine(some(inverse), answer, apply)
    proof unfold results(:off_front(count), job, equal, apply, invert)
    @tried.compare(@index, @trial, :off_front(count), answer, fold(operands[count..], apply), equal)
  }

  spec front_done = self
  answer = @whole
  for count in 1..size {
    invariant @follows(front_done)
    invariant identical(answer, taken_off(count - 1, false, operands, apply, invert))
    invariant every done in 1..count { @covers(:off_end(done), job, equal, apply, invert) }
    invariant every at in size - count + 1..size { invert(operands[at]) is not none }

    inverse = invert(operands[size - count]) else break
    answer = combine(answer, some(inverse), apply)
    proof unfold results(:off_end(count), job, equal, apply, invert)
    @tried.compare(
      @index,
      @trial,
      :off_end(count),
      answer,
      fold(operands[..size - count], apply),
      equal,
    )
  }
}

// Takes a comparison into account. Its results are kept only if it's the failure to report.
fn Tried.compare<T: Owned + Copy>(
  edit self,
  job: Size,
  trial: Trial,
  plan: Plan<T>,
  answer: T?,
  expected: T?,
  equal: pure fn(T, T) -> Bool,
) {
  if answer is none or expected is none { @is_partial = true }
  if @outcome is :changed(_) { return }

  if answer is some(left) and expected is some(right) {
    if not equal(left, right) {
      @outcome = :changed(Comparison { job, trial, plan, answer, expected })
    } else if @outcome is :untested {
      @outcome = :unchanged
    }
  } else if (answer is none) != (expected is none) and @outcome is not :lost(_) {
    @outcome = :lost(Comparison { job, trial, plan, answer, expected })
  }
}

// The rest is for the proofs.

spec fn Run.is_ready(self, job: Job<T>, f: pure fn(T, T) -> T?) -> Bool {
  identical(@whole, plain(job.operands, f)) and @running.is_of(job.operands, f)
}

// Whether it's the same trial as `earlier`, and has forgotten nothing since.
spec fn Run.follows(self, earlier: Run<T>) -> Bool {
  @index == earlier.index
    and @trial == earlier.trial
    and gravity(@tried.outcome) >= gravity(earlier.tried.outcome)
}

spec fn gravity<T: Owned + Copy>(outcome: Outcome<T>) -> Int {
  match outcome {
    :untested => 0
    :unchanged => 1
    :lost(_) => 2
    :changed(_) => 3
  }
}

// Whether the outcome takes a plan into account.
spec fn Run.covers(
  self,
  plan: Plan<T>,
  job: Job<T>,
  equal: pure fn(T, T) -> Bool,
  f: pure fn(T, T) -> T?,
  invert: pure fn(T) -> T?,
) -> Bool {
  permits(@tried.outcome, results(plan, job, equal, f, invert), equal)
}
