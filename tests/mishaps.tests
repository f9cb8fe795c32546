// Shortcuts that go wrong when they're taken, though their structures' laws all passed.

import algebra { Mishap, Move, WrongInverse, examine, examine_pair }
import ./helpers { is_close, just_samples, same, shown_alike }

test "an inverse that's only close may not be used to undo" {
  report = examine([1.0, 0.001, 1000.0, 1000.9], is_close, (a, b) => a * b, just_samples)
  expect report.supports(:abelian_group) and report.inverses().has((1000.9, 0.001))
  expect not report.is_safe(:undo) and not report.is_partial()

  mishap = report.mishap(:undo) else panic("it isn't safe")
  expect (mishap.a, mishap.b, mishap.found) == (1000.9, 1000.0, 0.001)
  expect mishap.left == 0.001 * (1000.9 * 1000.0) and mishap.right == 1000.0
}

// Adds modulo 3, but has no answer for 2 + 2.
fn add_with_hole(a: Int, b: Int) -> Int? {
  if a == 2 and b == 2 { none } else { (a + b) % 3 }
}

test "an operand may not be undone if that loses the answer" {
  report = examine([0, 1], same, add_with_hole, just_samples)
  expect report.supports(:abelian_group) and report.inverses() == [(0, 0), (1, 2)]
  expect not report.is_safe(:undo) and report.is_partial()
  expect report.mishap(:undo)
    == Mishap { move: :undo_first, operation: :first, a: 1, b: 1, found: 2, left: none, right: 1 }
  expect report.describe("+").contains(
    "It isn't safe to take an operand off either end with its inverse, as in a sliding window: "
      + "with a = 1, b = 1, a' = 2, a' + (a + b) has no answer but b is 1.\n"
  )
}

test "a mishap is given as the reason, ahead of a wrong answer of my inverse" {
  report = examine([0, 1], same, add_with_hole, just_samples, inverse: a => a)
  wrong = WrongInverse { operation: :first, value: 1, answer: 1 }
  expect report.wrong_inverse() == wrong and report.ruled_out_by_inverse(:undo) == wrong

  text = report.describe("+")
  expect text.contains("  Your inverse's first wrong answer is 1, for the value 1. ")
  expect text.contains(
    "It isn't safe to take an operand off either end with its inverse, as in a sliding window: "
      + "with a = 1, b = 1, a' = 2, a' + (a + b) has no answer but b is 1.\n"
  )
}

test "an operand is taken off the last end too, whichever operation it's about" {
  report = examine_pair(
    [0, 1, 6, 3],
    same,
    max,
    (a, b) => if a == 2 and b == 4 { 0 } else { (a + b) % 7 },
    just_samples,
  )

  expect report.supports(:group, :second) and not report.is_safe(:undo, :second)
  expect report.mishap(:undo, :first) is none
  expect report.describe("∨", "+")
    .contains("with a = 3, b = 6, a' = 4, (b + a) + a' is 0 but b is 6.")
  expect report
    .describe_with(_ => "?", "∨", "+")
    .contains("(b + a) + a' is ? but b is ?{shown_alike}.")
}

test "a pair that has no result leaves nothing to undo" {
  holes = [(1, 1), (1, 3), (3, 1)]
  report = examine(
    [0, 1, 2],
    same,
    (a, b) => if holes.has((a, b)) { none } else { (a + b) % 5 },
    just_samples,
  )
  expect report.is_partial() and report.is_safe(:undo)
}

test "one wrong cell, which no law reaches, spoils dividing from either end" {
  // Modulo 11, the inverse of 2 is 6, and 2 × 10 is 9.
  (cell, move, formula) =
    each(((6, 9), Move.divide_first, "a' × (a × b)"), ((9, 6), Move.divide_last, "(b × a) × a'"))

  wrong: Int? = each(none, 3)
  report = examine_pair(
    [0, 1, 10, 2, 3],
    same,
    (a, b) => (a + b) % 11,
    (a, b) => if (a, b) == cell { wrong } else { a * b % 11 },
    just_samples,
  )

  expect report.supports(:field) and report.is_safe(:undo) and not report.is_safe(:divide)
  expect report.mishap(:divide)
    == Mishap { move, operation: :first, a: 2, b: 10, found: 6, left: wrong, right: 10 }
  expect not report.is_partial(:first) and report.is_partial(:second) == (wrong is none)
  expect report.describe("+", "×").contains("It isn't safe to undo × by any value except")
  expect report.describe("+", "×").contains("with a = 2, b = 10, a' = 6, {formula} ")
}

test "a worker may not start from an identity that's only close" {
  report = examine([1.0005, 1.9], is_close, (a, b) => a * b, just_samples)
  expect report.supports(:commutative_monoid) and report.identity() == 1.0005
  expect report.safe_shortcuts() == [:split_work, :any_order]
  expect report.describe("×").contains("with a = 1.9, b = 1.9, e = 1.0005, (e × a) × b is 3.611")
}

test "an identity that's close enough for one worker may not start two" {
  report = examine([0.0006, 1.0, 2.0], is_close, (a, b) => a + b, just_samples)
  expect report.supports(:commutative_monoid) and report.identity() == 0.0006
  expect not is_close((0.0006 + 1.0) + (0.0006 + 2.0), 1.0 + 2.0)
  expect not report.is_safe(:start_from_identity)
}

test "a zero that's only close may not be skipped" {
  report =
    examine_pair([0.0006, 1.0, 2.0], is_close, (a, b) => a + b, (a, b) => a * b, just_samples)
  expect report.supports(:semiring) and report.identity() == 0.0006
  expect report.is_safe(:factor_out) and not report.is_safe(:skip_zeros)
}

test "a zero's product is tried on both sides of the sum, with the zero on both sides of it" {
  (product, sum, move, formula) = each(
    ((0, 2), (10, 1), Move.first_left_zero, "(e × a) + b"),
    ((2, 0), (10, 1), Move.first_right_zero, "(a × e) + b"),
    ((0, 2), (1, 10), Move.last_left_zero, "b + (e × a)"),
    ((2, 0), (1, 10), Move.last_right_zero, "b + (a × e)"),
  )

  // Only the last digit counts, so 10 is as good as 0, until it's added to 1.
  wrong: Int? = each(none, 7)
  report = examine_pair(
    [0, 1, 2],
    (a, b) => a % 10 == b % 10,
    (a, b) => if (a, b) == sum { wrong } else { a + b },
    (a, b) => if (a, b) == product { 10 } else { a * b },
    just_samples,
  )

  expect report.supports(:semiring) and not report.is_safe(:skip_zeros)
  expect report.mishap(:skip_zeros)
    == Mishap { move, operation: :first, a: 2, b: 1, found: 0, left: wrong, right: 1 }
  expect report.is_partial(:first) == (wrong is none) and not report.is_partial(:second)
  expect report.describe("+", "×").contains("with a = 2, b = 1, e = 0, {formula} ")
}
