// A job's trial of undoing, which takes operands off with the caller's own inverse.

import algebra { Job, examine }
import ./helpers { same }

fn saturating_sum(a: i8, b: i8) -> i8 { a.saturating_add(b) }
fn negation(a: i8) -> i8? { a.checked_mul(-1) }

test "an operand may not be taken off a sum that has saturated" {
  job = Job<i8> { operands: [100, 100, 100] }
  report =
    examine<i8>([0, 1, -1], same, (a, b) => saturating_sum(a, b), jobs: [job], inverse: negation)
  expect report.supports(:abelian_group)
  expect report.safe_shortcuts() == [:split_work, :any_order, :start_from_identity]
}
