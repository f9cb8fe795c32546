// Compares what becomes of the caller's inverses with a slow model, on drawn tables. It shares
// nothing with core/.

import algebra { Job, Law, Operation, Options, Report, Trial, Verdict, WrongInverse, examine_pair }
import random

const size = 11
const options = Options { rounds: 1, values_per_round: 1 }

// Two operations on 0..size, an inverse for each, and any relation as the equality.
data World { cells: List<List<Int?>>, inverses: List<List<Int?>>, equals: List<Bool> }

fn World.apply(self, op: Operation, a: Int, b: Int) -> Int? { @cells[Int(op)][a * size + b] }
fn World.invert(self, op: Operation, a: Int) -> Int? { @inverses[Int(op)][a] }
fn World.equal(self, a: Int, b: Int) -> Bool { @equals[a * size + b] }

// Arithmetic modulo `size`, with a few cells spoiled, and answers that are right, wrong or missing.
fn drawn_world(edit rng: random.Rng) -> World {
  var world = World {
    cells: [],
    inverses: [],
    equals: List.filled_by(size * size, at => at / size == at % size),
  }

  for _ in 0..rng.below(12) {
    at = rng.below(size * size)
    world.equals[at] = not world.equals[at]
  }

  for _ in Operation.all {
    unit = rng.below(2)
    var cells = List.filled_by(size * size, at => {
      (a, b) = (at / size, at % size)
      some([a + b, a * b][unit] % size)
    })

    world.inverses.push(List.filled_by(size, a => {
      right: Int? = cells[a * size..(a + 1) * size].find_where(cell => cell == unit)
      if rng.below(2) == 0 { right } else { drawn_answer(edit rng) }
    }))

    for _ in 0..rng.below(6) { cells[rng.below(size * size)] = drawn_answer(edit rng) }
    world.cells.push(cells)
  }

  world
}

fn drawn_answer(edit rng: random.Rng) -> Int? {
  if rng.below(2) == 0 { none } else { rng.below(size) }
}

fn drawn_values(edit rng: random.Rng) -> List<Int> {
  var values = List.filled_by(rng.below(5), at => if at < 2 { at } else { rng.below(size) })
  rng.shuffle(edit values)
  values
}

fn World.examined(self, samples: [Int], jobs: [Job<Int>]) -> Report<Int> {
  examine_pair(
    samples,
    (a, b) => @equal(a, b),
    (a, b) => @apply(:first, a, b),
    (a, b) => @apply(:second, a, b),
    options,
    jobs,
    a => @invert(:first, a),
    a => @invert(:second, a),
  )
}

// The verdict on whether each of `needy` has an inverse, and the inverses that are reported.
fn World.settle(
  self,
  op: Operation,
  needy: [Int],
  values: [Int],
  unit: Int,
) -> (Verdict<Int>, List<(Int, Int)>) {
  var used = List<(Int, Int)>()
  for value in needy {
    known = values + used.map(pair => pair.1)
    results =
      known.flat_map(a => known.flat_map(b => Operation.all.filter_map(f => @apply(f, a, b))))
    mine: List<Int> = if @invert(op, value) is some(answer) { [answer] } else { [] }
    working = (mine + known + results).filter(other => {
      [@apply(op, value, other), @apply(op, other, value)].all(
        side => side is some(answer) and @equal(answer, unit)
      )
    })

    if working.is_empty() { return (:no_partner(value), []) }
    used.push((value, working[0]))
  }

  (if needy.is_empty() { :untested } else { :passed }, used)
}

test "the two laws about inverses get the model's verdicts and inverses" (seed: u64) {
  var rng = random.new(seed)
  for _ in 0..20 {
    world = drawn_world(edit rng)
    report = world.examined(drawn_values(edit rng), [])
    for finding in report.findings.filter(found => found.law is :inverses | :nonzero_inverses) {
      op = finding.operation
      unit = report.identity(op) else continue
      var needy = copy report.values
      if finding.law == :nonzero_inverses {
        zero = report.identity(op.other()) else continue
        needy.retain(value => not world.equal(value, zero))
      }

      expect (finding.verdict, finding.witnesses) == world.settle(op, needy, report.values, unit)
    }
  }
}

fn World.wrong_answers(self, report: Report<Int>, op: Operation) -> List<WrongInverse<Int>> {
  unit = report.identity(op) else return []
  report.values.filter_map(value => {
    answer = try @invert(op, value)
    sides = [@apply(op, value, answer), @apply(op, answer, value)]
    if sides.all(side => side is some(got) and @equal(got, unit)) { return none }

    is_zero = report.identity(op.other()) is some(zero) and @equal(value, zero)
    WrongInverse { operation: op, value, answer, is_zero }
  })
}

test "I'm told of the model's first wrong answers, and of what they rule out" (seed: u64) {
  var rng = random.new(seed)
  for _ in 0..20 {
    world = drawn_world(edit rng)
    report = world.examined(drawn_values(edit rng), [])
    for op in Operation.all {
      wrong = world.wrong_answers(report, op)
      expect report.wrong_inverse(op) == wrong.first()
      expect report.ruled_out_by_inverse(:undo, op) == wrong.first()
      expect report.ruled_out_by_inverse(:divide, op.other())
        == wrong.first_where(each => not each.is_zero)
    }
  }
}

test "an inverse changes nothing but its own operation's laws about inverses and undoing" (
  seed: u64,
) {
  var rng = random.new(seed)
  for _ in 0..20 {
    var world = drawn_world(edit rng)
    samples = drawn_values(edit rng)
    job = Job { operands: drawn_values(edit rng), operation: Operation.all[rng.below(2)], start: 0 }
    report = world.examined(samples, [job])

    op = Operation.all[rng.below(2)]
    world.inverses[Int(op)] = List.filled(size, none)
    alone = world.examined(samples, [job])

    expect report.values == alone.values
    for trial in Trial.all {
      is_served = trial == :undoing and job.operation == op
      expect is_served or report.outcome(0, trial) == alone.outcome(0, trial)
    }

    for law in Law.all {
      expect report.finding(law, op.other()) == alone.finding(law, op.other())
      is_served =
        law is :inverses | :nonzero_inverses and alone.verdict(law, op) is :passed | :no_partner(_)
      expect is_served or report.finding(law, op) == alone.finding(law, op)
    }
  }
}
