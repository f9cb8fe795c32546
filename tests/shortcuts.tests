import algebra { Counterexample, Gap, Rearrangement, Report, Shortcut, examine, examine_pair }
import ./helpers { byte_sum, just_samples, same }

test "a sum may be split and reordered, but not repeated" {
  report = examine([-1, 1, 5], same, (a, b) => a + b)
  expect report.effect(:regrouping) == :unchanged and report.effect(:reordering) == :unchanged
  expect report.effect(:repeating) is :changed(:idempotence, _)
  expect report.safe_shortcuts() == [:split_work, :any_order, :start_from_identity, :undo]
}

test "a union may be merged in any order, any number of times" {
  report = examine([1, 2, 4], same, (a, b) => a | b)
  expect Rearrangement.all.all(rearrangement => report.effect(rearrangement) == :unchanged)
  expect report.safe_shortcuts()
    == [:split_work, :any_order, :skip_adjacent_repeats, :ignore_duplicates]
}

test "floats commute, but reordering a longer sum changes it" {
  report = examine([0.1, 0.2, 0.3], same, (a, b) => a + b)
  expect report.verdict(:commutativity) == :passed
  expect report.effect(:reordering) is :changed(:later_swap, _)
  expect report.safe_shortcuts() == []
}

test "when the last write wins, a late repeat changes the answer" {
  report = examine([1, 2], same, (_, b) => b)
  expect report.effect(:repeating)
    == :changed(:late_repeat, Counterexample { operands: [1, 2], left: 1, right: 2 })
  expect report.safe_shortcuts() == [:split_work, :skip_adjacent_repeats]
}

test "when the first write wins, duplicates are harmless but order matters" {
  report = examine([1, 2], same, (a, _) => a)
  expect report.effect(:reordering) is :changed(:commutativity, _)
  expect report.safe_shortcuts() == [:split_work, :skip_adjacent_repeats, :ignore_duplicates]
}

test "a sum that overflows in one grouping may not be split" {
  report = examine<i8>([127, 1, -1], same, byte_sum)
  expect report.effect(:regrouping)
    == :lost_answer(:associativity, Gap { operands: [127, 1, -1], left: none, right: 127 })
  expect report.safe_shortcuts() == []
}

test "a rearrangement that never had answers is untested" {
  report = examine<u8>([100, 110], same, (a, b) => a.checked_add(b))
  expect report.effect(:regrouping) == :untested and report.effect(:reordering) == :untested
  expect report.safe_shortcuts() == []
}

test "a lost answer is reported, though longer forms were never inside the domain" {
  report = examine([1, 2], same, (a, b) => if a == 1 { 10 + b } else { none }, just_samples)
  expect report.verdict(:later_swap) == :untested
  expect report.effect(:reordering)
    == :lost_answer(:commutativity, Gap { operands: [1, 2], left: 12, right: none })
}

test "two operations allow shortcuts together" {
  field = examine_pair([1, 3], same, (a, b) => (a + b) % 7, (a, b) => a * b % 7)
  expect field.safe_shortcuts(:first)
    == [:split_work, :any_order, :start_from_identity, :undo, :factor_out, :skip_zeros, :divide]
  expect field.safe_shortcuts(:second) == [:split_work, :any_order, :start_from_identity]
  expect examine_pair([1, 2, 3], same, max, min).is_safe(:drop_absorbed)
}

fn joint_shortcuts<T: Owned + Copy>(report: Report<T>) -> List<Shortcut> {
  report.safe_shortcuts()
    .filter(shortcut => shortcut is :factor_out | :skip_zeros | :drop_absorbed | :divide)
}

test "a semiring needs no negatives, and a rng no one, to factor and to skip zeros" {
  naturals = examine_pair([0, 1], same, (a, b) => a + b, (a, b) => a * b)
  expect not naturals.supports(:rng) and joint_shortcuts(naturals) == [:factor_out, :skip_zeros]
  evens = examine_pair([2, -2], same, (a, b) => a + b, (a, b) => a * b)
  expect not evens.supports(:semiring) and joint_shortcuts(evens) == [:factor_out, :skip_zeros]
}

test "a lattice that isn't distributive may not be factored" {
  diamond = examine_pair(
    [1, 2, 4],
    same,
    (a, b) => if a == 0 or b == 0 or a == b { a | b } else { 7 },
    (a, b) => a & b,
  )
  expect joint_shortcuts(diamond) == [:skip_zeros, :drop_absorbed]
}

test "a lattice that lacks a bound may be factored, but its zeros may not be skipped" {
  samples = each([1, 2, 4], [0, 1, 2], [1, 2, 3])
  report = examine_pair(samples, same, (a, b) => a | b, (a, b) => a & b, just_samples)
  expect joint_shortcuts(report) == [:factor_out, :drop_absorbed]
}

type Quaternion = [Int; 4]

fn quaternion_sum(a: Quaternion, b: Quaternion) -> Quaternion {
  [a[0] + b[0], a[1] + b[1], a[2] + b[2], a[3] + b[3]]
}

fn quaternion_product(a: Quaternion, b: Quaternion) -> Quaternion {
  [
    a[0] * b[0] - a[1] * b[1] - a[2] * b[2] - a[3] * b[3],
    a[0] * b[1] + a[1] * b[0] + a[2] * b[3] - a[3] * b[2],
    a[0] * b[2] - a[1] * b[3] + a[2] * b[0] + a[3] * b[1],
    a[0] * b[3] + a[1] * b[2] - a[2] * b[1] + a[3] * b[0],
  ]
}

test "quaternions may be divided, though they don't commute" {
  samples: List<Quaternion> = [
    [0, 0, 0, 0],
    [1, 0, 0, 0],
    [-1, 0, 0, 0],
    [0, 1, 0, 0],
    [0, 0, 1, 0],
  ]
  report = examine_pair(samples, same, quaternion_sum, quaternion_product, just_samples)
  expect not report.supports(:field)
  expect joint_shortcuts(report) == [:factor_out, :skip_zeros, :divide]
}

test "a ring whose values don't all have inverses may not be divided" {
  clock = examine_pair([1, 5], same, (a, b) => (a + b) % 12, (a, b) => a * b % 12)
  expect joint_shortcuts(clock) == [:factor_out, :skip_zeros]
}

// Each sample is close to its own double, but a repeat tips a total over to the next hundred.
test "a band isn't enough to skip repeats, if the equality is loose" {
  report = examine([30, 45], (a, b) => a / 100 == b / 100, (a, b) => a + b, just_samples)
  expect report.supports(:band) and report.verdict(:adjacent_repeat) is :refuted(_)
  expect not report.is_safe(:skip_adjacent_repeats) and not report.is_safe(:ignore_duplicates)
}

// Multiplies a price by a rate, and then adds a fee.
data Adjustment { rate: F64, fee: F64 }

fn followed_by(a: Adjustment, b: Adjustment) -> Adjustment {
  Adjustment { rate: a.rate * b.rate, fee: a.fee * b.rate + b.fee }
}

fn is_within_a_cent(a: Adjustment, b: Adjustment) -> Bool {
  (a.rate - b.rate).abs() < 0.01 and (a.fee - b.fee).abs() < 0.01
}

test "operands may not come in any order if only swaps of neighbors are harmless" {
  discount = Adjustment { rate: 0.994, fee: 0.0 }
  fee = Adjustment { rate: 1.0, fee: 1.0 }
  expect not is_within_a_cent(
    followed_by(followed_by(discount, discount), fee),
    followed_by(followed_by(fee, discount), discount),
  )

  report = examine([discount, fee], is_within_a_cent, followed_by, just_samples)
  expect report.supports(:commutative_semigroup) and report.has_passed(:later_swap)
  expect report.effect(:reordering) is :changed(_, _) and not report.is_safe(:any_order)
}

// Shortens a run of the same letter at the end to one.
fn without_echo(word: Str) -> Str {
  if word.size > 1 and word[word.size - 1] == word[word.size - 2] {
    without_echo(word[..word.size - 1])
  } else {
    word
  }
}

test "a repeat may not be skipped if it's only harmless at the end" {
  words: List<Text> = ["a", "b"]
  report =
    examine(words, (a, b) => without_echo(a) == without_echo(b), (a, b) => a + b, just_samples)
  expect report.supports(:band) and report.has_passed(:adjacent_repeat)
  expect not report.is_safe(:skip_adjacent_repeats)
}
