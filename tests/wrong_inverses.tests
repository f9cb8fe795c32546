// What the caller is told when her own inverse gives a wrong answer.

import algebra { Job, Named, WrongInverse, examine }
import ./helpers { cube, modulo_five, same, sum }

test "I may not undo with an inverse that's wrong, though the search finds a group" {
  report = examine([0, 1, -1], same, sum, inverse: a => -1 - a)
  expect report.supports(:abelian_group) and report.inverses().has((1, -1))
  expect report.safe_shortcuts() == [:split_work, :any_order, :start_from_identity]
  expect report.findings == examine([0, 1, -1], same, sum).findings

  wrong = WrongInverse { operation: :first, value: 0, answer: -1 }
  expect report.wrong_inverse() == wrong and report.ruled_out_by_inverse(:undo) == wrong

  text = report.describe("+")
  expect text.contains("  Your inverse's first wrong answer is -1, for the value 0. ")
  expect text.contains(
    "sliding window: your inverse for + gives the wrong answer -1 for the value 0.\n"
  )
}

test "I'm told of a wrong answer even if no group is named, and of none if there's none" {
  samples = [0, 1, -1, 7, 100]
  monoid = examine(samples, same, sum, inverse: a => a)
  expect monoid.strongest() == [Named { structure: :commutative_monoid }]
  expect monoid.wrong_inverse() == WrongInverse { operation: :first, value: 1, answer: 1 }
  expect monoid.describe().contains("first wrong answer is 1, for the value 1. ")

  group = examine(samples, same, sum, inverse: a => -a)
  expect group.wrong_inverse() is none and group.is_safe(:undo)
  expect not group.describe().contains("wrong")
}

test "a wrong answer is found for a built value, and after the value at which the search stops" {
  report = examine([0, 1], same, sum, inverse: a => if a == 3 { 3 } else { none })
  expect report.verdict(:inverses) == :no_partner(1) and report.wrong_inverse()?.value == 3
}

test "no answer is wrong if there's no identity for it to give" {
  expect examine([1, 2, 3], same, sum, inverse: a => a).wrong_inverse() is none
  expect examine([0, 1], same, sum, inverse: a => a).wrong_inverse(:second) is none
}

test "a wrong answer is given as the reason, ahead of the job that it spoils" {
  report = examine([0, 1, -1], same, sum, jobs: [Job { operands: [1, 2] }], inverse: a => a)
  expect report.ruled_out_by(:undo) is not none
  expect report.describe("+").contains("sliding window: your inverse for + gives the wrong answer")
}

const wrong_for_zero = WrongInverse<Int> { operation: :second, value: 0, answer: 0, is_zero: true }

test "I'm told of a wrong answer for zero, and may still divide" {
  report = modulo_five(cube)
  expect report.supports(:field) and report.is_safe(:divide) and report.is_safe(:undo)
  expect report.wrong_inverse(:second) == wrong_for_zero and report.wrong_inverse(:first) is none
}

test "a wrong answer for another value rules out dividing, though zero's came first" {
  report = modulo_five(a => a)
  expect report.supports(:field) and not report.is_safe(:divide) and report.is_safe(:undo)
  expect report.wrong_inverse(:second) == wrong_for_zero
  expect report.ruled_out_by_inverse(:divide)
    == WrongInverse { operation: :second, value: 2, answer: 2 }

  text = report.describe("+", "×")
  expect text.contains("first wrong answer is 0, for the value 0. ")
  expect text.contains(
    "identity of +: your inverse for × gives the wrong answer 2 for the value 2.\n"
  )
}
