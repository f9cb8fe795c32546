// What the caller is told when her own inverse gives a wrong answer.

import algebra { examine }
import ./helpers { same }

fn sum(a: Int, b: Int) -> Int? { a.checked_add(b) }

test "I may not undo with an inverse that's wrong, though the search finds a group" {
  report = examine([0, 1, -1], same, sum, inverse: a => -1 - a)
  expect report.supports(:abelian_group) and report.inverses().has((1, -1))
  expect report.safe_shortcuts() == [:split_work, :any_order, :start_from_identity]
}
