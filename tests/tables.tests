// Operations that are given as tables, for the slow models. This shares nothing with core/.

import algebra { Job, Operation, Options, Report, examine_pair }
import random

// An operation on 0..size, row by row. A cell of none is a hole in its domain.
pub data Table { size: Int, cells: List<Int?> }

pub fn Table.of(size: Int, operation: fn(Int, Int) -> Int?) -> Table {
  Table { size, cells: List.filled_by(size * size, at => operation(at / size, at % size)) }
}

pub fn Table.apply(self, a: Int?, b: Int?) -> Int? { @cells[(try a) * @size + (try b)] }

pub fn Table.fold(self, operands: [Int]) -> Int? {
  var total: Int? = operands[0]
  for operand in operands[1..] { total = @apply(total, operand) }
  total
}

// The first value that gives `unit` on the right of a.
pub fn Table.right_inverse(self, a: Int, unit: Int) -> Int? {
  @cells[a * @size..(a + 1) * @size].find_where(cell => cell == unit)
}

// Turns a number into a cell. One that's too large to be a value makes a hole.
pub fn cell_from(number: Int, size: Int) -> Int? {
  if number < size { number } else { none }
}

// All that a caller passes: two operations, an inverse for each, and any relation as the equality.
pub data World { tables: List<Table>, inverses: List<List<Int?>>, equals: List<Bool> }

pub fn World.apply(self, op: Operation, a: Int?, b: Int?) -> Int? { @tables[Int(op)].apply(a, b) }
pub fn World.invert(self, op: Operation, a: Int) -> Int? { @inverses[Int(op)][a] }
pub fn World.equal(self, a: Int, b: Int) -> Bool { @equals[a * @tables[0].size + b] }

pub fn World.examined(self, samples: [Int], options: Options, jobs: [Job<Int>]) -> Report<Int> {
  examine_pair(
    samples,
    (a, b) => @equal(a, b),
    (a, b) => @apply(:first, a, b),
    (a, b) => @apply(:second, a, b),
    options,
    jobs,
    a => @invert(:first, a),
    a => @invert(:second, a),
  )
}

// A flipped cell makes the equality lopsided, intransitive or irreflexive.
pub fn drawn_equality(size: Int, flips: Int, edit rng: random.Rng) -> List<Bool> {
  var equals = List.filled_by(size * size, at => at / size == at % size)
  for _ in 0..flips {
    at = rng.below(size * size)
    equals[at] = not equals[at]
  }

  equals
}
