// Compares what becomes of the caller's inverses with a slow model, on drawn tables. It shares
// nothing with core/.

import algebra { Job, Law, Operation, Options, Report, Trial, Verdict, WrongInverse }
import random
import ./tables { Table, World, drawn_equality }

const size = 11
const options = Options { rounds: 1, values_per_round: 1 }

// Arithmetic modulo `size`, with a few cells spoiled, and answers that are right, wrong or missing.
fn drawn_arithmetic(edit rng: random.Rng) -> World {
  flips = rng.below(12)
  var world = World { tables: [], inverses: [], equals: drawn_equality(size, flips, edit rng) }
  for _ in Operation.all {
    unit = rng.below(2)
    var table = Table.of(size, (a, b) => [a + b, a * b][unit] % size)
    world.inverses.push(List.filled_by(size, a => {
      if rng.below(2) == 0 { table.right_inverse(a, unit) } else { drawn_answer(edit rng) }
    }))

    for _ in 0..rng.below(6) { table.cells[rng.below(size * size)] = drawn_answer(edit rng) }
    world.tables.push(table)
  }

  world
}

fn drawn_answer(edit rng: random.Rng) -> Int? {
  if rng.below(2) == 0 { none } else { rng.below(size) }
}

fn drawn_values(edit rng: random.Rng) -> List<Int> {
  var values = List.filled_by(rng.below(5), at => if at < 2 { at } else { rng.below(size) })
  rng.shuffle(edit values)
  values
}

// The verdict on whether each of `needy` has an inverse, and the inverses that are reported.
fn World.settle(
  self,
  op: Operation,
  needy: [Int],
  values: [Int],
  unit: Int,
) -> (Verdict<Int>, List<(Int, Int)>) {
  var used = List<(Int, Int)>()
  for value in needy {
    known = values + used.map(pair => pair.1)
    results =
      known.flat_map(a => known.flat_map(b => Operation.all.filter_map(f => @apply(f, a, b))))
    mine: List<Int> = if @invert(op, value) is some(answer) { [answer] } else { [] }
    working = (mine + known + results).filter(other => {
      [@apply(op, value, other), @apply(op, other, value)].all(
        side => side is some(answer) and @equal(answer, unit)
      )
    })

    if working.is_empty() { return (:no_partner(value), []) }
    used.push((value, working[0]))
  }

  (if needy.is_empty() { :untested } else { :passed }, used)
}

test "the two laws about inverses get the model's verdicts and inverses" (seed: u64) {
  var rng = random.new(seed)
  for _ in 0..20 {
    world = drawn_arithmetic(edit rng)
    report = world.examined(drawn_values(edit rng), options, [])
    for finding in report.findings.filter(found => found.law is :inverses | :nonzero_inverses) {
      op = finding.operation
      unit = report.identity(op) else continue
      var needy = copy report.values
      if finding.law == :nonzero_inverses {
        zero = report.identity(op.other()) else continue
        needy.retain(value => not world.equal(value, zero))
      }

      expect (finding.verdict, finding.witnesses) == world.settle(op, needy, report.values, unit)
    }
  }
}

fn World.wrong_answers(self, report: Report<Int>, op: Operation) -> List<WrongInverse<Int>> {
  unit = report.identity(op) else return []
  report.values.filter_map(value => {
    answer = try @invert(op, value)
    sides = [@apply(op, value, answer), @apply(op, answer, value)]
    if sides.all(side => side is some(got) and @equal(got, unit)) { return none }

    is_zero = report.identity(op.other()) is some(zero) and @equal(value, zero)
    WrongInverse { operation: op, value, answer, is_zero }
  })
}

test "I'm told of the model's first wrong answers, and of what they rule out" (seed: u64) {
  var rng = random.new(seed)
  for _ in 0..20 {
    world = drawn_arithmetic(edit rng)
    report = world.examined(drawn_values(edit rng), options, [])
    for op in Operation.all {
      wrong = world.wrong_answers(report, op)
      expect report.wrong_inverse(op) == wrong.first()
      expect report.ruled_out_by_inverse(:undo, op) == wrong.first()
      expect report.ruled_out_by_inverse(:divide, op.other())
        == wrong.first_where(each => not each.is_zero)
    }
  }
}

test "an inverse changes nothing but its own operation's laws about inverses and undoing" (
  seed: u64,
) {
  var rng = random.new(seed)
  for _ in 0..20 {
    var world = drawn_arithmetic(edit rng)
    samples = drawn_values(edit rng)
    job = Job { operands: drawn_values(edit rng), operation: Operation.all[rng.below(2)], start: 0 }
    report = world.examined(samples, options, [job])

    op = Operation.all[rng.below(2)]
    world.inverses[Int(op)] = List.filled(size, none)
    alone = world.examined(samples, options, [job])

    expect report.values == alone.values
    for trial in Trial.all {
      is_served = trial == :undoing and job.operation == op
      expect is_served or report.outcome(0, trial) == alone.outcome(0, trial)
    }

    for law in Law.all {
      expect report.finding(law, op.other()) == alone.finding(law, op.other())
      is_served =
        law is :inverses | :nonzero_inverses and alone.verdict(law, op) is :passed | :no_partner(_)
      expect is_served or report.finding(law, op) == alone.finding(law, op)
    }
  }
}
