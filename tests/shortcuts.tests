import algebra { Counterexample, Gap, Rearrangement, examine, examine_pair }
import ./helpers { same }

test "a sum may be split and reordered, but not repeated" {
  report = examine([-1, 1, 5], same, (a, b) => a + b)
  expect report.effect(:regrouping) == :unchanged and report.effect(:reordering) == :unchanged
  expect report.effect(:repeating) is :changed(:idempotence, _)
  expect report.safe_shortcuts() == [:split_work, :any_order, :start_from_identity, :undo]
}

test "a union may be merged in any order, any number of times" {
  report = examine([1, 2, 4], same, (a, b) => a | b)
  expect Rearrangement.all.all(rearrangement => report.effect(rearrangement) == :unchanged)
  expect report.safe_shortcuts()
    == [:split_work, :any_order, :skip_adjacent_repeats, :ignore_duplicates]
}

test "floats commute, but reordering a longer sum changes it" {
  report = examine([0.1, 0.2, 0.3], same, (a, b) => a + b)
  expect report.verdict(:commutativity) == :passed
  expect report.effect(:reordering) is :changed(:later_swap, _)
  expect report.safe_shortcuts() == []
}

test "when the last write wins, a late repeat changes the answer" {
  report = examine([1, 2], same, (_, b) => b)
  expect report.effect(:repeating)
    == :changed(:late_repeat, Counterexample { operands: [1, 2], left: 1, right: 2 })
  expect report.safe_shortcuts() == [:split_work, :skip_adjacent_repeats]
}

test "when the first write wins, duplicates are harmless but order matters" {
  report = examine([1, 2], same, (a, _) => a)
  expect report.effect(:reordering) is :changed(:commutativity, _)
  expect report.safe_shortcuts() == [:split_work, :skip_adjacent_repeats, :ignore_duplicates]
}

test "a sum that overflows in one grouping may not be split" {
  report = examine<i8>([127, 1, -1], same, (a, b) => a.checked_add(b))
  expect report.effect(:regrouping)
    == :lost_answer(:associativity, Gap { operands: [127, 1, -1], left: none, right: 127 })
  expect report.safe_shortcuts() == []
}

test "a rearrangement that never had answers is untested" {
  report = examine<u8>([100, 110], same, (a, b) => a.checked_add(b))
  expect report.effect(:regrouping) == :untested and report.effect(:reordering) == :untested
  expect report.safe_shortcuts() == []
}

test "two operations allow shortcuts together" {
  field = examine_pair([1, 3], same, (a, b) => (a + b) % 7, (a, b) => a * b % 7)
  expect field.safe_shortcuts(:first)
    == [:split_work, :any_order, :start_from_identity, :undo, :factor_out, :skip_zeros, :divide]
  expect field.safe_shortcuts(:second) == [:split_work, :any_order, :start_from_identity]
  expect examine_pair([1, 2, 3], same, max, min).is_safe(:drop_absorbed)
}
