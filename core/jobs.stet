// Tries the shortcuts on the caller's real jobs, which are longer than any law.

import ./job_meaning { is_founded, is_planned, judges_job, permits, results }
import ./laws { Operation }
import ./plan_meaning { fits, lacks_inverse, plain }
import ./plans { NoInverse, Plan, Progress, Workers, carry_out, fold }
import ./shortcuts { Rearrangement, Shortcut }

// Its plain answer combines the operands from left to right.
pub data Job<T> {
  operands: List<T>,
  operation: Operation = :first,
  workers: Workers = 4,
  // The value that the caller's workers start from.
  start: T? = none,
}

pub table Trial    | rearrangement: Rearrangement? {
  regrouping       | :regrouping
  reordering       | :reordering
  adjacent_repeats | :repeating
  late_repeats     | :repeating
  identity         | none
  starting_value   | none
  undoing          | none
}

// What a plan gave, and what it should have. That's the job's plain answer, except that a starting
// value should give the tested value, and undoing should give the plain answer of the operands that
// are left. `job` is an index into the jobs.
pub data Comparison<T> { job: Size, trial: Trial, plan: Plan<T>, answer: T?, expected: T? }

// Changed and lost are failures, and have the first comparison of their kind.
pub type Outcome<T> =
  | unchanged
  | changed(Comparison<T>)
  // No answer changed, but in this comparison just one side had an answer.
  | lost(Comparison<T>)
  // No comparison had an answer, or there was nothing to compare.
  | untested

// What became of one trial of one job.
pub data Tried<T> {
  outcome: Outcome<T> = :untested,
  // Whether the operation had no answer in some comparison.
  is_partial: Bool = false,
}

pub fn Tried.failure(self) -> read Comparison<T>? {
  match @outcome {
    :changed(failure) | :lost(failure) => failure
    :unchanged | :untested => none
  }
}

const trial_count = Trial.all.size

// What became of each of a job's trials.
pub data TriedJob<T: Owned + Copy> {
  operation: Operation,
  trials: [Tried<T>; trial_count] = [Tried<T> {}; trial_count],
}

pub fn TriedJob.tried(self, trial: Trial) -> read Tried<T> { @trials[Int(trial)] }

// Whether a failure of this trial would make the shortcut unsafe.
pub fn TriedJob.bears_on(self, trial: Trial, shortcut: Shortcut, operation: Operation) -> Bool {
  is_own = @operation == operation
  match trial {
    :regrouping => is_own or shortcut.is_joint()
    :reordering => is_own and shortcut == :any_order
    :adjacent_repeats => is_own and shortcut is :skip_adjacent_repeats | :ignore_duplicates
    :late_repeats => is_own and shortcut == :ignore_duplicates
    :identity => is_own and shortcut is :start_from_identity | :skip_zeros
    :starting_value => false
    :undoing => if is_own { shortcut == :undo } else { shortcut == :divide }
  }
}

// `values` are the tested values, and `identity` is the one that's reported. `invert` is the
// caller's own inverse.
pub fn try_job<T: Owned + Copy>(
  index: Size,
  job: Job<T>,
  values: [T],
  identity: T?,
  equal: pure fn(T, T) -> Bool,
  apply: pure fn(T, T) -> T?,
  invert: pure fn(T) -> T?,
) -> TriedJob<T> {
  claim judges_job(result, index, job, values, identity, equal, apply, invert)

  setting = Setting { index, job, plain_answer: fold(job.operands, apply), values, identity }
  var tried = TriedJob<T> { operation: job.operation }
  for trial in Trial.all {
    var open = OpenTrial<T> { trial }
    open.try_plans(setting, equal, apply, invert)
    tried.trials[Int(trial)] = take open.tried
  }

  tried
}

// A job, and all that its trials need apart from the caller's functions.
type Setting<T: Owned + Copy> {
  index: Size,
  job: read Job<T>,
  plain_answer: T?,
  values: [T],
  identity: read T?,
}

// A trial that's under way. Each plan is judged as soon as it's made, since keeping the plans or
// their results would take room for an answer each.
type OpenTrial<T: Owned + Copy> {
  trial: Trial,
  tried: Tried<T> = Tried {},
  progress: Progress<T> = Progress.new(),
}

// Plans after a failure are carried out too, since one of them may have no answer.
fn OpenTrial.try_plans(
  edit self,
  setting: Setting<T>,
  equal: pure fn(T, T) -> Bool,
  apply: pure fn(T, T) -> T?,
  invert: pure fn(T) -> T?,
) {
  proved require @is_sound(setting, equal, apply, invert)
  claim @follows(old self) and @is_sound(setting, equal, apply, invert)
  claim every plan: Plan<T> {
    not @has_plan(plan, setting, apply, invert) or @covers(plan, setting, equal, apply, invert)
  }

  job = setting.job
  if @trial == :starting_value and job.start is some(start) {
    @try_on_values(start, setting, equal, apply, invert)
  }

  size = job.operands.size
  if size == 0 { return }

  match @trial {
    :regrouping => {
      @try_each(1, size, at => :cut(at), setting, equal, apply, invert)
      @try_each(2, job.workers + 1, workers => :shares(workers), setting, equal, apply, invert)
      @try_plan(:pairs, setting, equal, apply, invert)
    }
    :reordering => {
      @try_each(0, size, at => :moved_to_end(at), setting, equal, apply, invert)
      @try_plan(:reversed, setting, equal, apply, invert)
    }
    :adjacent_repeats => {
      @try_each(0, size, at => :taken_twice(at), setting, equal, apply, invert)
      @try_plan(:without_adjacent_repeats, setting, equal, apply, invert)
    }
    :late_repeats => {
      @try_each(0, size, at => :taken_again(at), setting, equal, apply, invert)
      @try_plan(:without_repeats, setting, equal, apply, invert)
    }
    :identity | :starting_value => {
      given: read T? = if @trial == :identity { setting.identity } else { job.start }
      start = given else return
      @try_each(1, job.workers + 1, n => :shares_from(start, n), setting, equal, apply, invert)
    }
    :undoing => if setting.plain_answer is not none {
      @try_each(1, size, count => :off_front(count), setting, equal, apply, invert)
      @try_each(1, size, count => :off_end(count), setting, equal, apply, invert)
    }
  }
}

// Tries the starting value on both sides of each tested value.
fn OpenTrial.try_on_values(
  edit self,
  start: T,
  setting: Setting<T>,
  equal: pure fn(T, T) -> Bool,
  apply: pure fn(T, T) -> T?,
  invert: pure fn(T) -> T?,
) {
  proved require @is_sound(setting, equal, apply, invert)
  proved require @trial == :starting_value, identical(setting.job.start, some(start))
  claim @follows(old self) and @is_sound(setting, equal, apply, invert)
  claim every value in setting.values {
    @covers(:start_before(start, value), setting, equal, apply, invert)
      and @covers(:start_after(start, value), setting, equal, apply, invert)
  }

  for at, value in setting.values {
    invariant @follows(old self) and @is_sound(setting, equal, apply, invert)
    invariant every done in setting.values[..at] {
      @covers(:start_before(start, done), setting, equal, apply, invert)
        and @covers(:start_after(start, done), setting, equal, apply, invert)
    }

    @try_plan(:start_before(start, value), setting, equal, apply, invert)
    @try_plan(:start_after(start, value), setting, equal, apply, invert)
  }
}

// Tries the plan for each number in from..to. Once one is left out, so are the rest, since they go
// on from its answer.
fn OpenTrial.try_each(
  edit self,
  from: Int,
  to: Int,
  plan_for: pure fn(Int) -> Plan<T>,
  setting: Setting<T>,
  equal: pure fn(T, T) -> Bool,
  apply: pure fn(T, T) -> T?,
  invert: pure fn(T) -> T?,
) {
  spec operands = setting.job.operands

  proved require @is_sound(setting, equal, apply, invert)
  proved require every n in from..to { @may_try(plan_for(n), setting, apply, invert) }
  proved require every n in from..to {
    every later in n..to {
      not lacks_inverse(plan_for(n), operands, invert)
        or lacks_inverse(plan_for(later), operands, invert)
    }
  }

  claim @follows(old self) and @is_sound(setting, equal, apply, invert)
  claim every n in from..to {
    lacks_inverse(plan_for(n), operands, invert)
      or @covers(plan_for(n), setting, equal, apply, invert)
  }

  for n in from..to {
    invariant @follows(old self) and @is_sound(setting, equal, apply, invert)
    invariant every done in from..n { @covers(plan_for(done), setting, equal, apply, invert) }

    if not @try_plan(plan_for(n), setting, equal, apply, invert) { break }
  }
}

// Returns false if the plan is left out, because it needs an answer that the caller's inverse
// lacks. It's inlined, as is carry_out, so that each loop keeps just the code for its own kind of
// plan.
inline fn OpenTrial.try_plan(
  edit self,
  plan: Plan<T>,
  setting: Setting<T>,
  equal: pure fn(T, T) -> Bool,
  apply: pure fn(T, T) -> T?,
  invert: pure fn(T) -> T?,
) -> ignorable Bool {
  proved require @is_sound(setting, equal, apply, invert), @may_try(plan, setting, apply, invert)
  claim @follows(old self) and @is_sound(setting, equal, apply, invert)
  claim result == not lacks_inverse(plan, setting.job.operands, invert)
  claim if result { @covers(plan, setting, equal, apply, invert) }

  // This comes before the answer, which would take up room while it's worked out.
  operands = setting.job.operands
  expected = match plan {
    :start_before(_, value) | :start_after(_, value) => some(value)
    :off_front(count) => fold(operands[count..], apply)
    :off_end(count) => fold(operands[..operands.size - count], apply)
    else => setting.plain_answer
  }

  answer = carry_out(
    plan,
    operands,
    setting.plain_answer,
    edit @progress,
    equal,
    apply,
    invert,
  ) catch NoInverse {
    return false
  }

  proof unfold results(plan, setting.job, equal, apply, invert)
  @tried.compare(setting.index, @trial, plan, answer, expected, equal)
  true
}

// Takes a comparison into account. Its results are kept only if it's the failure to report.
fn Tried.compare<T: Owned + Copy>(
  edit self,
  job: Size,
  trial: Trial,
  plan: Plan<T>,
  answer: T?,
  expected: T?,
  equal: pure fn(T, T) -> Bool,
) {
  if answer is none or expected is none { @is_partial = true }
  if @outcome is :changed(_) { return }

  if answer is some(left) and expected is some(right) {
    if not equal(left, right) {
      @outcome = :changed(Comparison { job, trial, plan, answer, expected })
    } else if @outcome is :untested {
      @outcome = :unchanged
    }
  } else if (answer is none) != (expected is none) and @outcome is not :lost(_) {
    @outcome = :lost(Comparison { job, trial, plan, answer, expected })
  }
}

// The rest is for the proofs.

// Whether it has made nothing up, and its totals are right.
spec fn OpenTrial.is_sound(
  self,
  setting: Setting<T>,
  equal: pure fn(T, T) -> Bool,
  f: pure fn(T, T) -> T?,
  invert: pure fn(T) -> T?,
) -> Bool {
  job = setting.job
  identical(setting.plain_answer, plain(job.operands, f))
    and @progress.is_of(job.operands, f, invert)
    and is_founded(
      @tried.outcome, setting.index, @trial, job, setting.values, setting.identity, equal, f,
      invert,
    )
}

spec fn OpenTrial.has_plan(
  self,
  plan: Plan<T>,
  setting: Setting<T>,
  f: pure fn(T, T) -> T?,
  invert: pure fn(T) -> T?,
) -> Bool {
  is_planned(plan, setting.job, @trial, setting.values, setting.identity, f, invert)
}

// Whether the plan is one of the trial's, or else one that's left out.
spec fn OpenTrial.may_try(
  self,
  plan: Plan<T>,
  setting: Setting<T>,
  f: pure fn(T, T) -> T?,
  invert: pure fn(T) -> T?,
) -> Bool {
  operands = setting.job.operands
  @has_plan(plan, setting, f, invert)
    or (fits(plan, operands) and lacks_inverse(plan, operands, invert))
}

// Whether it's the same trial as `earlier`, and has forgotten nothing since.
spec fn OpenTrial.follows(self, earlier: OpenTrial<T>) -> Bool {
  @trial == earlier.trial and gravity(@tried.outcome) >= gravity(earlier.tried.outcome)
}

spec fn gravity<T: Owned + Copy>(outcome: Outcome<T>) -> Int {
  match outcome {
    :untested => 0
    :unchanged => 1
    :lost(_) => 2
    :changed(_) => 3
  }
}

// Whether the outcome takes a plan into account.
spec fn OpenTrial.covers(
  self,
  plan: Plan<T>,
  setting: Setting<T>,
  equal: pure fn(T, T) -> Bool,
  f: pure fn(T, T) -> T?,
  invert: pure fn(T) -> T?,
) -> Bool {
  permits(@tried.outcome, results(plan, setting.job, equal, f, invert), equal)
}
