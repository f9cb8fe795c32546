import algebra { Named, Report, Requirement, Structure, examine, examine_pair }
import ./helpers { Shuffle, composed, joint_names, just_samples, same }

fn structures<T: Owned + Copy>(report: Report<T>) -> List<Structure> {
  report.strongest().map(named => named.structure)
}

fn joint_structures<T: Owned + Copy>(report: Report<T>) -> List<Structure> {
  joint_names(report).map(named => named.structure)
}

type Matrix = [Int; 4]

fn matrix_sum(a: Matrix, b: Matrix) -> Matrix {
  [a[0] + b[0], a[1] + b[1], a[2] + b[2], a[3] + b[3]]
}

fn matrix_product(a: Matrix, b: Matrix) -> Matrix {
  [
    a[0] * b[0] + a[1] * b[2],
    a[0] * b[1] + a[1] * b[3],
    a[2] * b[0] + a[3] * b[2],
    a[2] * b[1] + a[3] * b[3],
  ]
}

test "familiar operations get their textbook names" {
  words: List<Text> = ["a", "b"]
  expect structures(examine([1, 2], same, (a, b) => a - b)) == []
  expect structures(examine([0, 8], same, (a, b) => (a + b) / 2)) == [:commutative_magma]
  expect structures(examine(words, same, (a, b) => a + b)) == [:semigroup]
  expect structures(examine(words + [""], same, (a, b) => a + b)) == [:monoid]
  expect structures(examine([1, 2], same, (a, b) => a + b)) == [:commutative_semigroup]
  expect structures(examine([0, 1], same, (a, b) => a + b)) == [:commutative_monoid]
  expect structures(examine([1, -1], same, (a, b) => a + b)) == [:abelian_group]
  expect structures(examine([1, 2], same, (_, b) => b)) == [:band]
  expect structures(examine([0, 1, 2], same, (a, b) => if b == 0 { a } else { b }))
    == [:idempotent_monoid]
  expect structures(examine([1, 2], same, (a, b) => a | b)) == [:semilattice]
  expect structures(examine([0, 1, 2], same, (a, b) => a | b)) == [:bounded_semilattice]
}

test "shuffles form a group that isn't abelian" {
  shuffles: List<Shuffle> = [[1, 0, 2], [1, 2, 0]]
  expect structures(examine(shuffles, same, composed)) == [:group]
}

test "numbers form the rings that they should" {
  expect joint_structures(examine_pair([0, 1], same, (a, b) => a + b, (a, b) => a * b))
    == [:commutative_semiring]
  expect joint_structures(examine_pair([2, -2], same, (a, b) => a + b, (a, b) => a * b))
    == [:commutative_rng]
  expect joint_structures(examine_pair([1, 3], same, (a, b) => (a + b) % 7, (a, b) => a * b % 7))
    == [:field]
  expect joint_structures(examine_pair([1, 2, 3], same, (a, b) => a ^ b, (a, b) => a & b))
    == [:boolean_ring]
}

test "the integers aren't a field, though each nonzero sample has an inverse" {
  report = examine_pair([-1, 0, 1], same, (a, b) => a + b, (a, b) => a * b)
  expect structures(report) == [:commutative_monoid, :abelian_group, :commutative_ring]
  expect report.supports(:ring) and report.supports(:semiring) and not report.supports(:field)
}

test "zero alone isn't a field" {
  report = examine_pair([0], same, (a, b) => a + b, (a, b) => a * b)
  expect report.supports(:ring) and not report.supports(:field)
}

test "matrices form a ring that isn't commutative" {
  samples: List<Matrix> = [[1, 0, 0, 1], [-1, 0, 0, -1], [0, 1, 0, 0], [0, 0, 1, 0]]
  expect joint_structures(examine_pair(samples, same, matrix_sum, matrix_product)) == [:ring]
}

test "the operations may come in either order" {
  expect joint_names(examine_pair([-1, 1], same, (a, b) => a * b, (a, b) => a + b))
    == [Named { structure: :commutative_ring, operation: :second }]
}

test "shortest paths get both of the names that neither includes" {
  far = 1_000_000
  report = examine_pair([0, 2, far], same, min, (a, b) => min(a + b, far))
  expect joint_structures(report) == [:commutative_semiring, :idempotent_semiring]
}

test "a lattice is named once, and hides the semirings that it is" {
  expect joint_names(examine_pair([1, 2, 3], same, max, min))
    == [Named { structure: :bounded_distributive_lattice }]
  expect joint_structures(examine_pair([1, 2, 4], same, (a, b) => a | b, (a, b) => a & b))
    == [:boolean_algebra]
}

test "the diamond is a lattice that isn't distributive" {
  report = examine_pair(
    [1, 2, 4],
    same,
    (a, b) => if a == 0 or b == 0 or a == b { a | b } else { 7 },
    (a, b) => a & b,
  )
  expect joint_structures(report) == [:bounded_lattice]
}

test "a law that's untested or one-sided supports no structure" {
  expect structures(examine<Int>([], same, max)) == []
  expect structures(examine<u8>([100, 110], same, (a, b) => a.checked_add(b)))
    == [:commutative_magma]
  expect structures(examine<u8>([0, 1, 2], same, (a, b) => a.checked_sub(b))) == []
}

test "a partial operation forms a partial structure" {
  report = examine([0, 1, 2], same, (a, b) => if (a & b) == 0 { a | b } else { none })
  expect structures(report) == [:commutative_monoid] and report.is_partial()
  expect not examine([0, 1, 2], same, (a, b) => a | b).is_partial()
}

test "a structure lists the laws that it requires" {
  expect Named { structure: :monoid, operation: :second }.requirements() == [
    Requirement { law: :associativity, operation: :second },
    Requirement { law: :identity, operation: :second },
  ]
}

test "one operation may be partial while the other isn't" {
  report = examine_pair<u8>([0, 200], same, max, (a, b) => a.checked_add(b))
  expect not report.is_partial(:first) and report.is_partial(:second)
}

test "an operation is partial though it only lacks an answer for the other's results" {
  // No three samples overflow a sum, but 12 × 12 + 12 × 12 does.
  report =
    examine_pair<u8>([0, 1, 12], same, (a, b) => a.checked_add(b), (a, b) => a *% b, just_samples)

  expect report.verdict(:left_distribution, :second) is :one_sided(_)
  expect report.is_partial(:first) and not report.is_partial(:second)
  expect report.describe("+", "×").contains("+ forms a partial commutative monoid\n")
}
