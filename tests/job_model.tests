// Compares what's said of jobs with a slow model, on drawn tables. It builds each plan's runs in
// full, and shares nothing with core/.

import algebra {
  Comparison, Effect, Job, Operation, Options, Outcome, Plan, Rearrangement, Report, Shortcut,
  Trial, examine_pair,
}
import random
import ./helpers { shown_alike }

// The tables are for 0..size. Samples are below 3, so only a job or a result brings in the rest.
const size = 5

// An operation, where a cell of `size` is outside the domain, its inverse, and any relation as its
// equality.
data World { cells: List<Int>, inverses: List<Int?>, equals: List<Bool> }

fn World.apply(self, a: Int?, b: Int?) -> Int? {
  cell = @cells[(try a) * size + (try b)]
  if cell < size { cell } else { none }
}

fn World.equal(self, a: Int, b: Int) -> Bool { @equals[a * size + b] }

fn World.fold(self, run: [Int]) -> Int? {
  if run.size == 1 { run[0] } else { @apply(@fold(run[..run.size - 1]), run[run.size - 1]) }
}

fn World.fold_runs(self, runs: [List<Int>]) -> Int? {
  results = runs.filter_map(run => @fold(run))
  if results.size == runs.size { @fold(results) } else { none }
}

fn World.pair_up(self, run: [Int]) -> Int? {
  if run.size == 1 { return run[0] }

  var next = List<Int>()
  for pair in run.chunks(2) { next.push(try @fold(pair)) }
  @pair_up(next)
}

// The sizes come from dealing the operands out like cards.
fn shares(operands: [Int], workers: Int) -> List<List<Int>> {
  var sizes = List.filled(workers, 0)
  for at in 0..operands.size { sizes[at % workers] += 1 }
  List.filled_by(workers, at => copy operands[sizes[..at].sum()..sizes[..at + 1].sum()])
}

// Each plan, with its answer and the one that it should have.
type Case = (Plan<Int>, Int?, Int?)

fn World.cases(self, job: Job<Int>, trial: Trial, values: [Int], identity: Int?) -> List<Case> {
  var cases = List<Case>()
  if trial == :starting_value and job.start is some(start) {
    for value in values {
      cases.push((:start_before(start, value), @apply(start, value), value))
      cases.push((:start_after(start, value), @apply(value, start), value))
    }
  }

  if job.operands.is_empty() { return cases }
  if trial == :undoing { return @undoings(job.operands) }
  for (plan, answer) in @answers(
    job,
    trial,
    if trial == :identity { identity } else { job.start },
  ) {
    cases.push((plan, answer, @fold(job.operands)))
  }

  cases
}

fn World.undoings(self, all: [Int]) -> List<Case> {
  whole = @fold(all) else return []
  var fronts = List<Case>(), ends = List<Case>()
  for count in 1..all.size {
    left = all.size - count
    firsts = all[..count].filter_map(operand => @inverses[operand])
    if firsts.size == count {
      var answer = some(whole)
      for inverse in firsts { answer = @apply(inverse, answer) }
      fronts.push((:off_front(count), answer, @fold(all[count..])))
    }

    lasts = all[left..].reversed().filter_map(operand => @inverses[operand])
    if lasts.size == count {
      ends.push((:off_end(count), @fold(List.filled(1, whole) + lasts), @fold(all[..left])))
    }
  }

  fronts + ends
}

fn World.answers(self, job: Job<Int>, trial: Trial, start: Int?) -> List<(Plan<Int>, Int?)> {
  all = job.operands
  var answers = List<(Plan<Int>, Int?)>(), kept = List<Int>()
  match trial {
    :regrouping => {
      for at in 1..all.size {
        answers.push((:cut(at), @fold_runs([copy all[..at], copy all[at..]])))
      }

      for workers in 2..=job.workers {
        answers.push(
          (:shares(workers), @fold_runs(shares(all, workers).filter(run => run.size > 0)))
        )
      }

      answers.push((:pairs, @pair_up(all)))
    }
    :reordering => {
      for at in 0..all.size {
        answers.push((:moved_to_end(at), @fold(all[..at] + all[at + 1..] + all[at..at + 1])))
      }

      answers.push((:reversed, @fold(all.reversed())))
    }
    :adjacent_repeats => {
      for at, operand in all {
        answers.push((:taken_twice(at), @fold(all[..at + 1] + all[at..])))
        if at == 0 or not @equal(operand, all[at - 1]) { kept.push(operand) }
      }

      answers.push((:without_adjacent_repeats, @fold(kept)))
    }
    :late_repeats => {
      for at, operand in all {
        answers.push((:taken_again(at), @fold(all + all[at..at + 1])))
        if all[..at].all(earlier => not @equal(operand, earlier)) { kept.push(operand) }
      }

      answers.push((:without_repeats, @fold(kept)))
    }
    :identity | :starting_value => if start is some(value) {
      first: List<Int> = [value]
      for workers in 1..=job.workers {
        runs = shares(all, workers).map(run => first + run)
        answers.push((:shares_from(value, workers), @fold_runs(runs)))
      }
    }
    :undoing => panic("its plans aren't compared with the job's plain answer")
  }

  answers
}

fn World.outcome(self, job: Size, trial: Trial, cases: [Case]) -> Outcome<Int> {
  var outcome: Outcome<Int> = :untested
  for (plan, answer, expected) in cases {
    comparison = Comparison { job, trial, plan, answer, expected }
    if answer is some(a) and expected is some(b) {
      if not @equal(a, b) { return :changed(comparison) }
      if outcome is :untested { outcome = :unchanged }
    } else if answer != expected and outcome is not :lost(_) {
      outcome = :lost(comparison)
    }
  }

  outcome
}

fn ruled_out(trial: Trial, is_own: Bool) -> List<Shortcut> {
  if not is_own {
    return match trial {
      :regrouping => [:factor_out, :skip_zeros, :drop_absorbed, :divide]
      :undoing => [:divide]
      else => []
    }
  }

  match trial {
    :regrouping => copy Shortcut.all
    :reordering => [:any_order]
    :adjacent_repeats => [:skip_adjacent_repeats, :ignore_duplicates]
    :late_repeats => [:ignore_duplicates]
    :identity => [:start_from_identity, :skip_zeros]
    :starting_value => []
    :undoing => [:undo]
  }
}

fn trials_of(rearrangement: Rearrangement) -> List<Trial> {
  match rearrangement {
    :regrouping => [:regrouping]
    :reordering => [:reordering]
    :repeating => [:adjacent_repeats, :late_repeats]
  }
}

fn rank(effect: Effect<Int>) -> Int {
  match effect {
    :changed(_, _) | :changed_job(_) => 2
    :lost_answer(_, _) | :lost_job_answer(_) => 1
    :unchanged | :untested => 0
  }
}

// Random tables obey no laws, so each is a lawful one with a few cells spoiled.
fn drawn_cells(edit rng: random.Rng) -> List<Int> {
  kind = rng.below(7)
  var cells = List.filled_by(size * size, at => {
    (a, b) = (at / size, at % size)
    [max(a, b), min(a, b), (a + b) % 3, a * b % 3, (a + b) % size, a, b][kind]
  })

  for _ in 0..rng.below(4) {
    cells[rng.below(size * size)] = min(rng.below(2 * size), size)
  }

  cells
}

// Most answers are right, where the operation has a right one.
fn drawn_inverses(edit rng: random.Rng, cells: [Int]) -> List<Int?> {
  unit = if cells[1] == 1 { 0 } else { 1 }
  List.filled_by(size, a => {
    right: Int? = cells[a * size..(a + 1) * size].find(unit)
    match rng.below(8) {
      0 => none
      1 => rng.below(size)
      else => right
    }
  })
}

fn drawn_worlds(edit rng: random.Rng) -> List<World> {
  // A flipped cell makes the equality lopsided, intransitive or irreflexive.
  var equals = List.filled_by(size * size, at => at / size == at % size)
  for _ in 0..rng.below(3) {
    at = rng.below(size * size)
    equals[at] = not equals[at]
  }

  List.filled_by(2, _ => {
    cells = drawn_cells(edit rng)
    World { cells, inverses: drawn_inverses(edit rng, cells), equals }
  })
}

fn drawn_job(edit rng: random.Rng) -> Job<Int> {
  Job {
    operands: List.filled_by(rng.below(9), _ => rng.below(size)),
    operation: Operation.all[rng.below(2)],
    workers: 1 + rng.below(6),
    start: if rng.below(3) == 0 { none } else { rng.below(size) },
  }
}

fn examined(samples: [Int], worlds: [World], jobs: [Job<Int>]) -> Report<Int> {
  examine_pair(
    samples,
    (a, b) => worlds[0].equal(a, b),
    (a, b) => worlds[0].apply(a, b),
    (a, b) => worlds[1].apply(a, b),
    Options { rounds: 1 },
    jobs,
    a => worlds[0].inverses[a],
    a => worlds[1].inverses[a],
  )
}

fn expect_as_modeled(samples: [Int], worlds: [World], jobs: [Job<Int>], op: Operation) {
  alone = examined(samples, worlds, [])
  report = examined(samples, worlds, jobs)
  expect report.values == alone.values and report.findings == alone.findings
  expect Shortcut.all.all(shortcut => report.mishap(shortcut, op) == alone.mishap(shortcut, op))

  var safe = alone.safe_shortcuts(op), is_partial = alone.is_partial(op)
  var effects = Rearrangement.all.map(rearrangement => alone.effect(rearrangement, op))
  for index, job in jobs {
    world = worlds[Int(job.operation)]
    for trial in Trial.all {
      cases = world.cases(job, trial, alone.values, alone.identity(job.operation))
      outcome = world.outcome(index, trial, cases)
      expect report.outcome(index, trial) == outcome

      is_own = job.operation == op
      if is_own and cases.any(((_, a, b)) => a is none or b is none) { is_partial = true }
      effect: Effect<Int> = match outcome {
        :changed(failure) => :changed_job(failure)
        :lost(failure) => :lost_job_answer(failure)
        :unchanged | :untested => continue
      }

      safe.retain(shortcut => not ruled_out(trial, is_own).has(shortcut))
      for at, rearrangement in Rearrangement.all {
        counts = is_own and trials_of(rearrangement).has(trial)
        if counts and rank(effect) > rank(effects[at]) { effects[at] = effect }
      }
    }
  }

  expect report.safe_shortcuts(op) == safe and report.is_partial(op) == is_partial
  expect Rearrangement.all.map(rearrangement => report.effect(rearrangement, op)) == effects
}

test "a report with jobs is the one without them, and what the model adds" (seed: u64) {
  var rng = random.new(seed)
  for _ in 0..50 {
    worlds = drawn_worlds(edit rng)
    samples = List.filled_by(rng.below(4), value => value)
    jobs = List.filled_by(1 + rng.below(3), _ => drawn_job(edit rng))
    for op in Operation.all { expect_as_modeled(samples, worlds, jobs, op) }
  }
}

// Shrinks a window from one end, as a caller would, for as long as her inverse has an answer.
fn World.expect_window_to_shrink(self, operands: [Int], is_from_front: Bool) {
  var window = copy operands, total = @fold(operands)
  while window.size > 1 and total is not none {
    inverse = @inverses[window.remove(if is_from_front { 0 } else { window.size - 1 })] else return
    total = if is_from_front { @apply(inverse, total) } else { @apply(total, inverse) }
    expected = @fold(window)
    expect if total is some(a) and expected is some(b) { @equal(a, b) } else { total == expected }
  }
}

test "if I may undo or divide, my inverse takes operands off either end of my job" (seed: u64) {
  var rng = random.new(seed)
  for _ in 0..50 {
    worlds = drawn_worlds(edit rng)
    job = Job {
      ..drawn_job(edit rng),
      operands: List.filled_by(1 + rng.below(4), _ => rng.below(size)),
    }

    report = examined([0, 1, 2], worlds, [job])
    if report.is_safe(:undo, job.operation) or report.is_safe(:divide, job.operation.other()) {
      for is_from_front in [true, false] {
        worlds[Int(job.operation)].expect_window_to_shrink(job.operands, is_from_front)
      }
    }
  }
}

// Whether the line sets two results against each other, and they read the same.
fn reads_alike(line: Str) -> Bool {
  (left, after) = line.cut_text(" but ")
  right = after else return false
  ["<even>", "<odd>"].any(word => left.ends_with(word) and right.contains(word))
}

test "any line says that its results are shown alike just when they are" (seed: u64) {
  var rng = random.new(seed)
  for _ in 0..20 {
    report = examined(List.filled_by(rng.below(4), value => value), drawn_worlds(edit rng), [
      drawn_job(edit rng),
    ])
    for line in report
        .describe_with(value => if value % 2 == 0 { "<even>" } else { "<odd>" })
        .lines() {
      expect line.contains(shown_alike) == reads_alike(line)
    }
  }
}
