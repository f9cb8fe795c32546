// Draws jobs, and the small worlds in which they're tried.

import algebra { Job, Operation, Options }
import random
import ./tables { Table, World, cell_from, drawn_equality }

// The tables are for 0..size. Samples are below 3, so only a job or a result brings in the rest.
const size = 5

pub const one_round = Options { rounds: 1 }

pub fn drawn_samples(edit rng: random.Rng) -> List<Int> {
  List.filled_by(rng.below(4), value => value)
}

pub fn drawn_operands(count: Int, edit rng: random.Rng) -> List<Int> {
  List.filled_by(count, _ => rng.below(size))
}

pub fn drawn_job(edit rng: random.Rng) -> Job<Int> {
  count = rng.below(9)
  Job {
    operands: drawn_operands(count, edit rng),
    operation: Operation.all[rng.below(2)],
    workers: 1 + rng.below(6),
    start: if rng.below(3) == 0 { none } else { rng.below(size) },
  }
}

pub fn drawn_world(edit rng: random.Rng) -> World {
  flips = rng.below(3)
  var world = World { tables: [], inverses: [], equals: drawn_equality(size, flips, edit rng) }
  for _ in Operation.all {
    table = drawn_lawful_table(edit rng)
    world.inverses.push(drawn_inverse(table, edit rng))
    world.tables.push(table)
  }

  world
}

// Random tables obey no laws, so each is a lawful one with a few cells spoiled.
fn drawn_lawful_table(edit rng: random.Rng) -> Table {
  kind = rng.below(7)
  var table = Table.of(size, (a, b) => {
    [max(a, b), min(a, b), (a + b) % 3, a * b % 3, (a + b) % size, a, b][kind]
  })

  for _ in 0..rng.below(4) {
    table.cells[rng.below(size * size)] = cell_from(rng.below(2 * size), size)
  }

  table
}

// Most answers are right, where the operation has a right one.
fn drawn_inverse(table: Table, edit rng: random.Rng) -> List<Int?> {
  unit = if table.apply(0, 1) == 1 { 0 } else { 1 }
  List.filled_by(size, a => match rng.below(8) {
    0 => none
    1 => rng.below(size)
    else => table.right_inverse(a, unit)
  })
}
