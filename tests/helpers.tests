// The equalities, operations and questions that several test files use.

import algebra { Comparison, Job, Named, Options, Plan, Report, Trial, examine_pair }

pub const just_samples = Options { rounds: 0 }

// What the words say beside two results that read the same.
pub const shown_alike: Str = " (unequal by your equality, though shown alike)"

pub fn same<T: Equal>(a: T, b: T) -> Bool { a == b }
pub fn is_close(a: F64, b: F64) -> Bool { (a - b).abs() <= 0.001 }

// These have no answer if they overflow, which signed bytes soon do.
pub fn sum(a: Int, b: Int) -> Int? { a.checked_add(b) }
pub fn negation(a: Int) -> Int? { a.checked_mul(-1) }
pub fn byte_sum(a: i8, b: i8) -> i8? { a.checked_add(b) }
pub fn byte_negation(a: i8) -> i8? { i8.of(try negation(a)) }

// The field of integers modulo 5, with the caller's own inverse for its product.
pub fn modulo_five(reciprocal: pure fn(Int) -> Int?, jobs: [Job<Int>] = []) -> Report<Int> {
  examine_pair(
    [0, 1, 2, 3, 4],
    same,
    (a, b) => (a + b) % 5,
    (a, b) => a * b % 5,
    jobs: jobs,
    second_inverse: reciprocal,
  )
}

// Modulo 5, this is the reciprocal of every value but zero.
pub fn cube(a: Int) -> Int { a * a * a % 5 }

// An order of three places.
pub type Shuffle = [Int; 3]

pub fn composed(a: Shuffle, b: Shuffle) -> Shuffle { [a[b[0]], a[b[1]], a[b[2]]] }

// The strongest structures that the two operations form together.
pub fn joint_names<T: Owned + Copy>(report: Report<T>) -> List<Named> {
  report.strongest().filter(named => named.structure.is_joint())
}

// A comparison in the first job.
pub fn failure<T: Owned + Copy>(
  trial: Trial,
  plan: Plan<T>,
  answer: T?,
  expected: T?,
) -> Comparison<T> {
  Comparison { job: 0, trial, plan, answer, expected }
}
