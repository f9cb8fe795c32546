// What becomes of the caller's own inverse.

import algebra { Comparison, Job, Named, Plan, Trial, examine, examine_pair }
import ./helpers { is_close, joint_names, just_samples, negation, same, sum }

fn product(a: Int, b: Int) -> Int? { a.checked_mul(b) }
fn same_hour(a: Int, b: Int) -> Bool { (a - b) % 12 == 0 }

test "negation makes a sum a group, on the same tested values" {
  alone = examine([0, 1, -1, 7, 100], same, sum)
  expect alone.strongest() == [Named { structure: :commutative_monoid }]
  expect alone.verdict(:inverses) == :no_partner(7)
  expect alone.safe_shortcuts() == [:split_work, :any_order, :start_from_identity]

  report = examine([0, 1, -1, 7, 100], same, sum, inverse: a => -a)
  expect report.strongest() == [Named { structure: :abelian_group }]
  expect report.values == alone.values and report.values.size == 30
  expect report.inverses() == report.values.map(a => (a, -a)) and report.inverses().has((100, -100))
  expect report.safe_shortcuts() == [:split_work, :any_order, :start_from_identity, :undo]
}

data Fraction { top: Int, bottom: Int }

// Puts it in lowest terms.
fn fraction(top: Int, bottom: Int = 1) -> Fraction {
  divisor = top.gcd(bottom) * bottom.sign()
  Fraction { top: top / divisor, bottom: bottom / divisor }
}

fn plus(a: Fraction, b: Fraction) -> Fraction {
  fraction(a.top * b.bottom + b.top * a.bottom, a.bottom * b.bottom)
}

fn times(a: Fraction, b: Fraction) -> Fraction { fraction(a.top * b.top, a.bottom * b.bottom) }
fn opposite(a: Fraction) -> Fraction { fraction(-a.top, a.bottom) }

fn reciprocal(a: Fraction) -> Fraction? {
  if a.top == 0 { none } else { fraction(a.bottom, a.top) }
}

test "fractions are a ring with negation, and a field with the reciprocal too" {
  samples = [fraction(0), fraction(1), fraction(5)]
  semiring = examine_pair(samples, same, plus, times)
  expect joint_names(semiring) == [Named { structure: :commutative_semiring }]

  ring = examine_pair(samples, same, plus, times, first_inverse: opposite)
  expect joint_names(ring) == [Named { structure: :commutative_ring }]

  field =
    examine_pair(samples, same, plus, times, first_inverse: opposite, second_inverse: reciprocal)
  expect joint_names(field) == [Named { structure: :field }] and field.is_safe(:divide)

  finding = field.finding(:nonzero_inverses, :second) else panic("it passed")
  expect finding.witnesses.has((fraction(5), fraction(1, 5)))
  expect field.strongest().has(Named { structure: :commutative_monoid, operation: :second })
  expect field.verdict(:inverses, :second) == :no_partner(fraction(0))
  expect not field.is_partial(:first) and not field.is_partial(:second)
}

test "where my inverse has no answer, its earlier answers help the search" {
  report =
    examine([0, 1, 2, 3], same, sum, just_samples, inverse: a => if a == 1 { -1 } else { none })
  expect report.strongest() == [Named { structure: :abelian_group }] and not report.is_partial()
  expect report.inverses() == [(0, 0), (1, -1), (2, -2), (3, -3)]
}

test "an inverse that never has an answer is as good as none" {
  report = examine([0, 1, 2, 3], same, sum, just_samples, inverse: _ => none)
  expect report.strongest() == [Named { structure: :commutative_monoid }]
  expect report.verdict(:inverses) == :no_partner(1)
  expect report.describe() == examine([0, 1, 2, 3], same, sum, just_samples).describe()
}

test "my inverse comes ahead of one that the search would find" {
  alone = examine([0, 1, 11], same_hour, sum)
  expect alone.strongest() == [Named { structure: :abelian_group }]
  expect alone.inverses()[1..3] == [(1, 11), (11, 1)]

  report = examine([0, 1, 11], same_hour, sum, inverse: negation)
  expect report.strongest() == [Named { structure: :abelian_group }]
  expect report.inverses()[1..3] == [(1, -1), (11, -11)]
}

test "my inverse doesn't bring in an identity" {
  report = examine([1, 2, 3], same, sum, inverse: negation)
  expect report.identity() is none and report.verdict(:inverses) == :no_identity
  expect report.inverses() == []
  expect report.strongest() == [Named { structure: :commutative_semigroup }]
}

test "an inverse for the second operation leaves the first as it was" {
  report = examine_pair([0, 1, 2], same, product, sum, second_inverse: negation)
  expect report.strongest().has(Named { structure: :abelian_group, operation: :second })
  expect joint_names(report) == [Named { structure: :commutative_ring, operation: :second }]
  expect report.verdict(:inverses, :first) == :no_partner(0)
  expect report.verdict(:nonzero_inverses, :first) == :no_partner(2)
}

test "my inverse changes no trial of a job but undoing" {
  job = Job<Int> { operands: [7, 100, -1] }
  report = examine([0, 1, -1, 7, 100], same, sum, jobs: [job], inverse: negation)
  for trial in [Trial.regrouping, :reordering, :identity] {
    expect report.outcome(0, trial) == :unchanged
  }

  for (trial, plan) in [
    (Trial.adjacent_repeats, Plan<Int>.taken_twice(0)),
    (Trial.late_repeats, Plan<Int>.taken_again(0)),
  ] {
    expect report.outcome(0, trial)
      == :changed(Comparison { job: 0, trial, plan, answer: 113, expected: 106 })
  }

  expect report.outcome(0, :starting_value) == :untested and report.is_safe(:undo)

  alone = examine([0, 1, -1, 7, 100], same, sum, jobs: [job])
  expect Trial.all.filter(trial => report.outcome(0, trial) != alone.outcome(0, trial))
    == [:undoing]
}

test "a wrong inverse doesn't make a group, or hide one" {
  monoid = examine([0, 1, 2], same, sum, just_samples, inverse: a => a)
  expect monoid.verdict(:inverses) == :no_partner(1) and not monoid.is_safe(:undo)

  group = examine([0, 1, -1], same, sum, just_samples, inverse: a => a)
  expect group.inverses() == [(0, 0), (1, -1), (-1, 1)] and not group.is_safe(:undo)
}

test "my inverse has to work from both sides, and trying it doesn't make the operation partial" {
  cell = each((1, -1), (-1, 1))
  wrong: Int? = each(none, 5)
  report = examine(
    [0, 1],
    same,
    (a, b) => if (a, b) == cell { wrong } else { a + b },
    just_samples,
    inverse: negation,
  )

  expect report.verdict(:inverses) == :no_partner(1) and not report.is_partial()
}

test "neither a wrong answer nor a later value's helps the search" {
  // -1 would give -2, as it does when 1 comes before 2.
  report = examine([0, 2, 1], same, sum, just_samples, inverse: _ => -1)
  expect report.verdict(:inverses) == :no_partner(2)
}

test "my inverse doesn't serve complements" {
  samples: List<u8> = [0, 255, 1]
  report = examine_pair<u8>(
    samples,
    same,
    (a, b) => a | b,
    (a, b) => a & b,
    first_inverse: a => ~a,
    second_inverse: a => ~a,
  )

  expect report.verdict(:complements, each(:first, :second)) == :no_partner(1)
}

test "undoing and dividing are taken with my inverse, even if the search's would do better" {
  samples = [0.0, 1.0, -1.0, 10.0, -10.0, 0.1, -0.1]
  expect examine(samples[1..], is_close, (a, b) => a * b, just_samples).is_safe(:undo)
  expect examine_pair(samples, is_close, (a, b) => a + b, (a, b) => a * b, just_samples)
    .is_safe(:divide)

  group = examine(samples[1..], is_close, (a, b) => a * b, just_samples, inverse: a => 1.0005 / a)
  expect group.supports(:group) and not group.is_safe(:undo)
  expect group.mishap(:undo)?.found == 1.0005

  field = examine_pair(
    samples,
    is_close,
    (a, b) => a + b,
    (a, b) => a * b,
    just_samples,
    second_inverse: a => 1.0005 / a,
  )
  expect field.supports(:field) and not field.is_safe(:divide)
  expect field.mishap(:divide)?.found == 1.0005
}

test "an answer of none isn't a missing answer, if the values are optionals" {
  // Here none stands for -1.
  samples: List<Int?> = [0, 1]
  report = examine<Int?>(
    samples,
    same,
    (a, b) => some(some((a else -1) + (b else -1))),
    just_samples,
    inverse: _ => some(none),
  )

  expect report.supports(:group) and report.inverses()[1].1 is none

  alone =
    examine<Int?>(samples, same, (a, b) => some(some((a else -1) + (b else -1))), just_samples)
  expect not alone.supports(:group)
}
