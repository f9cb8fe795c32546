// Compares what's said of jobs with a slow model, on drawn tables. It builds each plan's runs in
// full, and shares nothing with core/.

import algebra { Comparison, Effect, Job, Operation, Outcome, Plan, Rearrangement, Shortcut, Trial }
import random
import ./drawn_jobs { drawn_job, drawn_operands, drawn_samples, drawn_world, one_round }
import ./tables { Table, World }

fn Table.fold_runs(self, runs: [List<Int>]) -> Int? {
  results = runs.filter_map(run => @fold(run))
  if results.size == runs.size { @fold(results) } else { none }
}

fn Table.pair_up(self, run: [Int]) -> Int? {
  if run.size == 1 { return run[0] }

  var next = List<Int>()
  for pair in run.chunks(2) { next.push(try @fold(pair)) }
  @pair_up(next)
}

// The sizes come from dealing the operands out like cards.
fn shares(operands: [Int], workers: Int) -> List<List<Int>> {
  var sizes = List.filled(workers, 0)
  for at in 0..operands.size { sizes[at % workers] += 1 }
  List.filled_by(workers, at => copy operands[sizes[..at].sum()..sizes[..at + 1].sum()])
}

// Each plan, with its answer and the one that it should have.
type Case = (Plan<Int>, Int?, Int?)

fn World.cases(self, job: Job<Int>, trial: Trial, values: [Int], identity: Int?) -> List<Case> {
  f = @tables[Int(job.operation)]
  var cases = List<Case>()
  if trial == :starting_value and job.start is some(start) {
    for value in values {
      cases.push((:start_before(start, value), f.apply(start, value), value))
      cases.push((:start_after(start, value), f.apply(value, start), value))
    }
  }

  if job.operands.is_empty() { return cases }
  if trial == :undoing { return @undoings(job.operation, job.operands) }
  for (plan, answer) in @answers(
    job,
    trial,
    if trial == :identity { identity } else { job.start },
  ) {
    cases.push((plan, answer, f.fold(job.operands)))
  }

  cases
}

fn World.undoings(self, op: Operation, all: [Int]) -> List<Case> {
  f = @tables[Int(op)]
  whole = f.fold(all) else return []
  var fronts = List<Case>(), ends = List<Case>()
  for count in 1..all.size {
    left = all.size - count
    firsts = all[..count].filter_map(operand => @invert(op, operand))
    if firsts.size == count {
      var answer = some(whole)
      for inverse in firsts { answer = f.apply(inverse, answer) }
      fronts.push((:off_front(count), answer, f.fold(all[count..])))
    }

    lasts = all[left..].reversed().filter_map(operand => @invert(op, operand))
    if lasts.size == count {
      ends.push((:off_end(count), f.fold(List.filled(1, whole) + lasts), f.fold(all[..left])))
    }
  }

  fronts + ends
}

fn World.answers(self, job: Job<Int>, trial: Trial, start: Int?) -> List<(Plan<Int>, Int?)> {
  f = @tables[Int(job.operation)]
  all = job.operands
  var answers = List<(Plan<Int>, Int?)>(), kept = List<Int>()
  match trial {
    :regrouping => {
      for at in 1..all.size {
        answers.push((:cut(at), f.fold_runs([copy all[..at], copy all[at..]])))
      }

      for workers in 2..=job.workers {
        answers.push(
          (:shares(workers), f.fold_runs(shares(all, workers).filter(run => run.size > 0)))
        )
      }

      answers.push((:pairs, f.pair_up(all)))
    }
    :reordering => {
      for at in 0..all.size {
        answers.push((:moved_to_end(at), f.fold(all[..at] + all[at + 1..] + all[at..at + 1])))
      }

      answers.push((:reversed, f.fold(all.reversed())))
    }
    :adjacent_repeats => {
      for at, operand in all {
        answers.push((:taken_twice(at), f.fold(all[..at + 1] + all[at..])))
        if at == 0 or not @equal(operand, all[at - 1]) { kept.push(operand) }
      }

      answers.push((:without_adjacent_repeats, f.fold(kept)))
    }
    :late_repeats => {
      for at, operand in all {
        answers.push((:taken_again(at), f.fold(all + all[at..at + 1])))
        if all[..at].all(earlier => not @equal(operand, earlier)) { kept.push(operand) }
      }

      answers.push((:without_repeats, f.fold(kept)))
    }
    :identity | :starting_value => if start is some(value) {
      first: List<Int> = [value]
      for workers in 1..=job.workers {
        runs = shares(all, workers).map(run => first + run)
        answers.push((:shares_from(value, workers), f.fold_runs(runs)))
      }
    }
    :undoing => panic("its plans aren't compared with the job's plain answer")
  }

  answers
}

fn World.outcome(self, job: Size, trial: Trial, cases: [Case]) -> Outcome<Int> {
  var outcome: Outcome<Int> = :untested
  for (plan, answer, expected) in cases {
    comparison = Comparison { job, trial, plan, answer, expected }
    if answer is some(a) and expected is some(b) {
      if not @equal(a, b) { return :changed(comparison) }
      if outcome is :untested { outcome = :unchanged }
    } else if answer != expected and outcome is not :lost(_) {
      outcome = :lost(comparison)
    }
  }

  outcome
}

fn ruled_out(trial: Trial, is_own: Bool) -> List<Shortcut> {
  if not is_own {
    return match trial {
      :regrouping => [:factor_out, :skip_zeros, :drop_absorbed, :divide]
      :undoing => [:divide]
      else => []
    }
  }

  match trial {
    :regrouping => copy Shortcut.all
    :reordering => [:any_order]
    :adjacent_repeats => [:skip_adjacent_repeats, :ignore_duplicates]
    :late_repeats => [:ignore_duplicates]
    :identity => [:start_from_identity, :skip_zeros]
    :starting_value => []
    :undoing => [:undo]
  }
}

fn trials_of(rearrangement: Rearrangement) -> List<Trial> {
  match rearrangement {
    :regrouping => [:regrouping]
    :reordering => [:reordering]
    :repeating => [:adjacent_repeats, :late_repeats]
  }
}

fn rank(effect: Effect<Int>) -> Int {
  match effect {
    :changed(_, _) | :changed_job(_) => 2
    :lost_answer(_, _) | :lost_job_answer(_) => 1
    :unchanged | :untested => 0
  }
}

fn expect_as_modeled(samples: [Int], world: World, jobs: [Job<Int>], op: Operation) {
  alone = world.examined(samples, one_round, [])
  report = world.examined(samples, one_round, jobs)
  expect report.values == alone.values and report.findings == alone.findings
  expect Shortcut.all.all(shortcut => report.mishap(shortcut, op) == alone.mishap(shortcut, op))

  var safe = alone.safe_shortcuts(op), is_partial = alone.is_partial(op)
  var effects = Rearrangement.all.map(rearrangement => alone.effect(rearrangement, op))
  for index, job in jobs {
    for trial in Trial.all {
      cases = world.cases(job, trial, alone.values, alone.identity(job.operation))
      outcome = world.outcome(index, trial, cases)
      expect report.outcome(index, trial) == outcome

      is_own = job.operation == op
      if is_own and cases.any(((_, a, b)) => a is none or b is none) { is_partial = true }
      effect: Effect<Int> = match outcome {
        :changed(failure) => :changed_job(failure)
        :lost(failure) => :lost_job_answer(failure)
        :unchanged | :untested => continue
      }

      safe.retain(shortcut => not ruled_out(trial, is_own).has(shortcut))
      for at, rearrangement in Rearrangement.all {
        counts = is_own and trials_of(rearrangement).has(trial)
        if counts and rank(effect) > rank(effects[at]) { effects[at] = effect }
      }
    }
  }

  expect report.safe_shortcuts(op) == safe and report.is_partial(op) == is_partial
  expect Rearrangement.all.map(rearrangement => report.effect(rearrangement, op)) == effects
}

test "a report with jobs is the one without them, and what the model adds" (seed: u64) {
  var rng = random.new(seed)
  for _ in 0..50 {
    world = drawn_world(edit rng)
    samples = drawn_samples(edit rng)
    jobs = List.filled_by(1 + rng.below(3), _ => drawn_job(edit rng))
    for op in Operation.all { expect_as_modeled(samples, world, jobs, op) }
  }
}

// Shrinks a window from one end, as a caller would, for as long as her inverse has an answer.
fn World.expect_window_to_shrink(self, job: Job<Int>, is_from_front: Bool) {
  f = @tables[Int(job.operation)]
  var window = copy job.operands, total = f.fold(window)
  while window.size > 1 and total is not none {
    operand = window.remove(if is_from_front { 0 } else { window.size - 1 })
    inverse = @invert(job.operation, operand) else return
    total = if is_from_front { f.apply(inverse, total) } else { f.apply(total, inverse) }
    expected = f.fold(window)
    expect if total is some(a) and expected is some(b) { @equal(a, b) } else { total == expected }
  }
}

test "if I may undo or divide, my inverse takes operands off either end of my job" (seed: u64) {
  var rng = random.new(seed)
  for _ in 0..50 {
    world = drawn_world(edit rng)
    job = Job { ..drawn_job(edit rng), operands: drawn_operands(1 + rng.below(4), edit rng) }

    report = world.examined([0, 1, 2], one_round, [job])
    if report.is_safe(:undo, job.operation) or report.is_safe(:divide, job.operation.other()) {
      for is_from_front in [true, false] { world.expect_window_to_shrink(job, is_from_front) }
    }
  }
}
