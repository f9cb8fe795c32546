// Compares the package with textbook definitions, on operations that are given as small tables.

import algebra {
  Law, Named, Operation, Options, Report, Shortcut, Structure, examine, examine_pair,
}
import random
import ./helpers { just_samples, same }
import ./tables { Table, cell_from }

fn Table.values(self) -> List<Int> { List.filled_by(@size, value => value) }

// Every table of a size, with this many choices for each cell. One more than its size allows holes.
fn all_tables(size: Int, choices: Int) -> List<Table> {
  List.filled_by(choices.pow(size * size), code => {
    Table.of(size, (a, b) => cell_from(code / choices.pow(a * size + b) % choices, size))
  })
}

// Every value is a sample, so there's nothing to build.
fn examined(f: Table) -> Report<Int> {
  examine(f.values(), same, (a, b) => f.apply(a, b), just_samples)
}

fn examined_pair(f: Table, g: Table) -> Report<Int> {
  examine_pair(f.values(), same, (a, b) => f.apply(a, b), (a, b) => g.apply(a, b), just_samples)
}

fn Table.always(self, holds: fn(Int, Int, Int) -> Bool) -> Bool {
  for a in 0..@size {
    for b in 0..@size {
      for c in 0..@size {
        if not holds(a, b, c) { return false }
      }
    }
  }

  true
}

fn Table.unit(self) -> Int? {
  @values().find_where(e => @values().all(a => @apply(a, e) == a and @apply(e, a) == a))
}

fn Table.inverts(self, a: Int) -> Bool {
  @unit() is some(e) and @values().any(b => @apply(a, b) == e and @apply(b, a) == e)
}

fn Table.associates(self) -> Bool {
  @always((a, b, c) => @apply(@apply(a, b), c) == @apply(a, @apply(b, c)))
}

fn Table.commutes(self) -> Bool { @always((a, b, _) => @apply(a, b) == @apply(b, a)) }
fn Table.is_idempotent(self) -> Bool { @always((a, _, _) => @apply(a, a) == a) }

fn Table.distributes_over(self, g: Table) -> Bool {
  @always((a, b, c) => {
    @apply(a, g.apply(b, c)) == g.apply(@apply(a, b), @apply(a, c))
      and @apply(g.apply(b, c), a) == g.apply(@apply(b, a), @apply(c, a))
  })
}

// The shortest usual definitions, for total operations. f is the addition or the join.
fn forms(structure: Structure, f: Table, g: Table) -> Bool {
  match structure {
    :commutative_magma => f.commutes()
    :semigroup => f.associates()
    :commutative_semigroup => f.associates() and f.commutes()
    :band => f.associates() and f.is_idempotent()
    :semilattice => forms(:band, f, g) and f.commutes()
    :monoid => f.associates() and f.unit() is not none
    :commutative_monoid => forms(:monoid, f, g) and f.commutes()
    :idempotent_monoid => forms(:monoid, f, g) and f.is_idempotent()
    :bounded_semilattice => forms(:semilattice, f, g) and f.unit() is not none
    :group => f.associates() and f.values().all(a => f.inverts(a))
    :abelian_group => forms(:group, f, g) and f.commutes()
    :semiring => {
      forms(:commutative_monoid, f, g)
        and forms(:monoid, g, f)
        and g.distributes_over(f)
        and f.values()
          .all(a => g.apply(a, f.unit()) == f.unit() and g.apply(f.unit(), a) == f.unit())
    }
    :commutative_semiring => forms(:semiring, f, g) and g.commutes()
    :idempotent_semiring => forms(:semiring, f, g) and f.is_idempotent()
    :rng => forms(:abelian_group, f, g) and g.associates() and g.distributes_over(f)
    :commutative_rng => forms(:rng, f, g) and g.commutes()
    :ring => forms(:rng, f, g) and g.unit() is not none
    :commutative_ring => forms(:ring, f, g) and g.commutes()
    :boolean_ring => forms(:ring, f, g) and g.is_idempotent()
    :division_ring => {
      forms(:ring, f, g)
        and f.unit() != g.unit()
        and f.values().all(a => f.unit() == a or g.inverts(a))
    }
    :field => forms(:division_ring, f, g) and g.commutes()
    :lattice => {
      forms(:commutative_semigroup, f, g)
        and forms(:commutative_semigroup, g, f)
        and f.always((a, b, _) => f.apply(a, g.apply(a, b)) == a and g.apply(a, f.apply(a, b)) == a)
    }
    :bounded_lattice => forms(:lattice, f, g) and f.unit() is not none and g.unit() is not none
    :distributive_lattice => forms(:lattice, f, g) and g.distributes_over(f)
    :bounded_distributive_lattice => forms(:bounded_lattice, f, g) and g.distributes_over(f)
    :boolean_algebra => {
      forms(:bounded_distributive_lattice, f, g) and f.values().all(a => {
        f.values().any(b => f.apply(a, b) == g.unit() and g.apply(a, b) == f.unit())
      })
    }
  }
}

fn expect_textbook_names(f: Table, g: Table) {
  report = examined_pair(f, g)
  for structure in Structure.all {
    expect report.supports(structure, :first) == forms(structure, f, g)
    expect report.supports(structure, :second) == forms(structure, g, f)
  }

  strongest = report.strongest()
  for named in strongest {
    expect strongest.count(other => is_part_of(named, other)) == 1
  }

  for structure in Structure.all.filter(structure => forms(structure, f, g)) {
    expect strongest.any(named => is_part_of(Named { structure }, named))
  }
}

fn is_part_of(weak: Named, strong: Named) -> Bool {
  more = strong.requirements()
  weak.structure.is_joint() == strong.structure.is_joint()
    and weak.requirements().all(requirement => more.has(requirement))
}

// The counts are of labeled structures, as in the OEIS (A023814 has the semigroups).
test "the 19,683 operations on three values hold the known number of each structure" {
  set_time_limit(120s)
  var counts = Map<Structure, Int>()
  for table in all_tables(3, 3) {
    report = examined(table)
    for structure in Structure.all {
      if report.supports(structure) { counts.increment(structure) }
    }
  }

  expect counts[:commutative_magma] == 729
  expect counts[:semigroup] == 113 and counts[:commutative_semigroup] == 63
  expect counts[:band] == 35 and counts[:semilattice] == 9
  expect counts[:monoid] == 33 and counts[:commutative_monoid] == 27
  expect counts[:group] == 3 and counts[:abelian_group] == 3
}

test "every pair of operations on two values gets its textbook names" {
  for f in all_tables(2, 2) {
    for g in all_tables(2, 2) { expect_textbook_names(f, g) }
  }
}

// Random tables almost never form a structure, so these are chosen to come close.
test "every pair of semigroups on three values, of which one commutes, gets its textbook names" {
  set_time_limit(120s)
  semigroups = all_tables(3, 3).filter(table => table.associates())
  for f in semigroups.filter(table => table.commutes()) {
    for g in semigroups { expect_textbook_names(f, g) }
  }
}

fn sequences(size: Int, length: Int) -> List<List<Int>> {
  List.filled_by(size.pow(length), code => List.filled_by(length, at => code / size.pow(at) % size))
}

// Takes each shortcut that's called safe, on every five operands, which is more than any law has.
fn expect_shortcuts_to_work(f: Table) {
  report = examined(f)
  shortcuts = report.safe_shortcuts()
  if shortcuts.is_empty() { return }

  for operands in sequences(f.size, 5) {
    answer = f.fold(operands)
    for shortcut in shortcuts {
      match shortcut {
        :split_work => for at in 1..5 {
          expect f.apply(f.fold(operands[..at]), f.fold(operands[at..])) == answer
        }
        :any_order => expect f.fold(operands.sorted()) == answer
        :skip_adjacent_repeats => {
          var shorter = copy operands
          shorter.dedup()
          expect f.fold(shorter) == answer
        }
        :ignore_duplicates => expect f.fold(Set.of(operands).keys()) == answer
        :start_from_identity => expect f.apply(report.identity(), answer) == answer
        :undo => {
          inverse = Map.of_pairs(report.inverses())
          if answer is not none {
            expect f.apply(inverse[operands[0]], answer) == f.fold(operands[1..])
            expect f.apply(answer, inverse[operands[4]]) == f.fold(operands[..4])
          }
        }
        :factor_out | :skip_zeros | :drop_absorbed | :divide =>
          panic("{shortcut} needs two operations")
      }
    }
  }
}

test "a safe shortcut never changes or loses an answer, for any operation on two values" {
  for table in all_tables(2, 3) { expect_shortcuts_to_work(table) }
}

test "nor for any semigroup on three values, with or without a hole in its domain" {
  set_time_limit(120s)
  for table in all_tables(3, 3).filter(table => table.associates()) {
    expect_shortcuts_to_work(table)

    // Leaving out a value's whole row and column, or just one cell, makes it partial.
    expect_shortcuts_to_work(Table.of(2, (a, b) => cell_from(try table.apply(a, b), 2)))
    for at in 0..9 {
      var holed = copy table
      holed.cells[at] = none
      expect_shortcuts_to_work(holed)
    }
  }
}

// Works out a side of a law from the formula that a reader of the report is shown.
fn evaluate(formula: Str, names: Map<Text, Int>, f: Table, g: Table) -> Int? {
  var depth = 0
  for at, byte in formula.bytes {
    if byte == '(' { depth += 1 }
    if byte == ')' { depth -= 1 }
    if byte == ' ' and depth == 0 {
      (symbol, right) = formula[at + 1..].cut(' ')
      table = if symbol == "∘" { f } else { g }
      return table.apply(evaluate(formula[..at], names, f, g), evaluate(try right, names, f, g))
    }
  }

  if formula.size == 1 {
    names[formula]
  } else {
    evaluate(formula[1..formula.size - 1], names, f, g)
  }
}

fn sides(law: Law, operands: [Int], f: Table, g: Table) -> (Int?, Int?) {
  var names = Map<Text, Int>()
  for at, operand in operands { names[["a", "b", "c"][at]] = operand }
  if operands.size == 2 { names["z"] = operands[1] }
  (evaluate(law.left, names, f, g), evaluate(law.right, names, f, g))
}

type Cell = Int where 0 <= it <= 3

test "each verdict is what the law's printed formula gives" (first: [Cell; 9], second: [Cell; 9]) {
  both: List<Table> =
    [first, second].map(cells => Table { size: 3, cells: cells.map(cell => cell_from(cell, 3)) })
  report = examined_pair(both[0], both[1])
  for operation in Operation.all {
    f = both[Int(operation)]
    g = both[1 - Int(operation)]
    for law in Law.all.filter(law => law.arity > 0) {
      var cases = sequences(3, law.arity)
      if law.left.contains("z") {
        zero = g.unit() else continue
        cases.retain(operands => operands[1] == zero)
      }

      answers = cases.map(operands => sides(law, operands, f, g))
      inside = answers.filter(((left, right)) => left is not none and right is not none)
      agree = inside.all(((left, right)) => left == right)
      match report.verdict(law, operation) {
        :passed => expect not inside.is_empty() and answers.all(((left, right)) => left == right)
        :untested => expect inside.is_empty()
        :refuted(found) => {
          expect sides(law, found.operands, f, g) == (some(found.left), some(found.right))
          expect found.left != found.right
        }
        :one_sided(gap) => {
          expect sides(law, gap.operands, f, g) == (gap.left, gap.right)
          expect agree and not inside.is_empty() and gap.left != gap.right
        }
        :no_identity | :no_partner(_) => panic("{law} needs no search")
      }
    }
  }
}

fn expect_joint_shortcuts_to_work(f: Table, g: Table) {
  report = examined_pair(f, g)
  zero = report.identity(:first)
  if report.is_safe(:factor_out) { expect g.distributes_over(f) }
  if report.is_safe(:drop_absorbed) { expect f.always((a, b, _) => f.apply(a, g.apply(a, b)) == a) }
  if report.is_safe(:skip_zeros) {
    expect f.always(
      (a, b, _) => f.apply(a, g.apply(b, zero)) == a and f.apply(a, g.apply(zero, b)) == a
    )
  }

  if report.is_safe(:divide) {
    finding = report.finding(:nonzero_inverses, :second) else panic("it passed")
    inverse = Map.of_pairs(finding.witnesses)
    expect f.always((a, b, _) => zero == b or g.apply(g.apply(a, b), inverse[b]) == a)
  }
}

test "a safe shortcut with two operations never changes or loses an answer" {
  set_time_limit(120s)
  for some_tables in [all_tables(2, 3), all_tables(3, 3).filter(table => table.associates())] {
    for f in some_tables {
      for g in some_tables { expect_joint_shortcuts_to_work(f, g) }
    }
  }
}

fn Table.never_answers(self) -> Bool { @cells.all(cell => cell is none) }

test "a law that needs a search is untested just when it has no case inside the domain" {
  for f in all_tables(2, 3) {
    for g in all_tables(2, 3) {
      report = examined_pair(f, g)
      for law in [Law.identity, :inverses] {
        expect (report.verdict(law) is :untested) == f.never_answers()
      }

      is_vacuous = f.never_answers() or g.never_answers()
      for law in [Law.nonzero_inverses, :complements] {
        expect (report.verdict(law) is :untested) == is_vacuous
      }

      // Once there's a zero, only its own row or column has cases.
      zero = g.unit()
      is_row_empty = zero is not none and f.values().all(a => f.apply(zero, a) is none)
      is_column_empty = zero is not none and f.values().all(a => f.apply(a, zero) is none)
      expect (report.verdict(:left_annihilation) is :untested) == (is_vacuous or is_row_empty)
      expect (report.verdict(:right_annihilation) is :untested) == (is_vacuous or is_column_empty)
    }
  }
}

// Most cells repeat an operand, so that some values come close to being an identity.
fn drawn_table(size: Int, edit rng: random.Rng) -> Table {
  Table.of(size, (a, b) => [a, b, rng.below(size)][rng.below(3)])
}

test "an identity that's the result of two tested values is found" (seed: u64) {
  var rng = random.new(seed)
  for _ in 0..300 {
    both: List<Table> = [drawn_table(4, edit rng), drawn_table(4, edit rng)]

    // Values of the same kind are equal, though the operations may tell them apart.
    kinds = List.filled_by(4, _ => rng.below(4))
    report = examine_pair(
      List.filled_by(1 + rng.below(2), value => value),
      (a, b) => kinds[a] == kinds[b],
      (a, b) => both[0].apply(a, b),
      (a, b) => both[1].apply(a, b),
      Options { values_per_round: 0 },
    )

    values = report.values
    results = both.flat_map(f => values.flat_map(a => values.filter_map(b => f.apply(a, b))))
    for operation in Operation.all {
      f = both[Int(operation)]
      has_identity = (values + results).any(e => (values + [e]).all(a => {
        [f.apply(e, a), f.apply(a, e)].all(side => side is some(got) and kinds[got] == kinds[a])
      }))

      expect (report.identity(operation) is not none) == has_identity
    }
  }
}

test "an operation is partial just when a law meets its one hole" (seed: u64) {
  var rng = random.new(seed)
  for _ in 0..300 {
    var both = List.filled_by(2, _ => Table.of(8, (_, _) => rng.below(8)))
    holed = Operation.all[rng.below(2)]
    both[Int(holed)].cells[rng.below(64)] = none
    report = examine_pair(
      [0, 1],
      same,
      (a, b) => both[0].apply(a, b),
      (a, b) => both[1].apply(a, b),
      just_samples,
    )

    is_met = Law.all.filter(law => law.arity > 0).any(law => {
      sequences(2, law.arity).any(operands => [0, 1].any(at => {
        (left, right) = sides(law, operands, both[at], both[1 - at])
        left is none or right is none
      }))
    })

    expect not report.is_partial(holed.other())

    // A mishap may meet a hole that no law does, as in mishaps.tests.
    has_mishap =
      Shortcut.all.any(each => Operation.all.any(op => report.mishap(each, op) is not none))
    expect report.is_partial(holed) == is_met or (has_mishap and not is_met)
  }
}
