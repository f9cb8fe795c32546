import algebra { Counterexample, examine, examine_pair }
import ./helpers { same }

test "multiplication distributes over addition, and not the other way" {
  report = examine_pair([0, 1, -1, 2], same, (a, b) => a + b, (a, b) => a * b)
  expect report.verdict(:left_distribution, :second) == :passed
  expect report.verdict(:right_distribution, :second) == :passed
  expect report.verdict(:left_distribution, :first)
    == :refuted(Counterexample { operands: [1, 0, 1], left: 1, right: 2 })
}

test "an operation may distribute from just one side" {
  report = examine_pair([8, 1, 2], same, (a, b) => a - b, min)
  expect report.verdict(:right_distribution) == :passed
  expect report.verdict(:left_distribution) is :refuted(_)
}

test "max and min absorb each other, and addition absorbs neither" {
  report = examine_pair([1, 2, 3], same, max, min)
  expect report.verdict(:absorption, :first) == :passed
  expect report.verdict(:absorption, :second) == :passed
  expect examine_pair([1, 2], same, (a, b) => a + b, min).verdict(:absorption)
    == :refuted(Counterexample { operands: [1, 1], left: 2, right: 1 })
}

test "zero annihilates, until a float is infinite" {
  finite = examine_pair([0.0, 2.0], same, (a, b) => a + b, (a, b) => a * b)
  expect finite.verdict(:left_annihilation, :second) == :passed
  expect finite.verdict(:right_annihilation, :second) == :passed

  infinite = examine_pair(
    [0.0, F64.infinity()],
    (a, b) => a.bits() == b.bits() or (a.is_nan() and b.is_nan()),
    (a, b) => a + b,
    (a, b) => a * b,
  )
  :refuted(found) = infinite.verdict(:left_annihilation, :second) else panic("0 * inf is NaN")
  expect found.operands == [F64.infinity(), 0.0] and found.left.is_nan() and found.right == 0.0
}

test "every nonzero value has an inverse modulo 7, but not modulo 6" {
  prime = examine_pair([1, 3], same, (a, b) => (a + b) % 7, (a, b) => a * b % 7)
  expect prime.verdict(:nonzero_inverses, :second) == :passed
  composite = examine_pair([1, 3], same, (a, b) => (a + b) % 6, (a, b) => a * b % 6)
  expect composite.verdict(:nonzero_inverses, :second) == :no_partner(3)
}

test "sets have complements, and the middle of a chain has none" {
  sets = examine_pair([1, 2, 4], same, (a, b) => a | b, (a, b) => a & b)
  finding = sets.finding(:complements) else panic("missing")
  expect finding.witnesses == sets.values.map(set => (set, 7 - set))
  expect examine_pair([1, 2, 3], same, max, min).verdict(:complements) == :no_partner(2)
}

test "a joint law is untested if either operation never answers, or wasn't given" {
  has_identity = each(true, false)
  report =
    examine_pair([1, 2], same, (a, b) => if has_identity { max(a, b) } else { a }, (_, _) => none)
  expect report.findings.all(found => not found.law.is_joint or found.verdict is :untested)
  expect examine([1, 2], same, max).verdict(:absorption) == :untested
}
