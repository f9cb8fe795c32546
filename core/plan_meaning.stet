// What each plan means, for the claims. None of this is compiled, and it shares nothing with the
// code that it judges.

import ./plans { Plan }

// What a caller gets if she carries out a plan.
pub spec fn answer_to<T: Owned + Copy>(
  plan: Plan<T>,
  all: [T],
  equal: pure fn(T, T) -> Bool,
  f: pure fn(T, T) -> T?,
  invert: pure fn(T) -> T?,
) -> T? {
  if not fits(plan, all) { return none }

  match plan {
    :cut(at) => joined(plain(all[..at], f), plain(all[at..], f), f)
    :shares(workers) => gathered(none, all, workers, workers, f)
    :pairs => paired_up(all.map(operand => some(operand)), f)
    :moved_to_end(at) => plain(all[..at] + all[at + 1..] + [all[at]], f)
    :reversed => plain(all.reversed(), f)
    :taken_twice(at) => plain(all[..at + 1] + all[at..], f)
    :without_adjacent_repeats => plain(kept(all, true, equal), f)
    :taken_again(at) => plain(all + [all[at]], f)
    :without_repeats => plain(kept(all, false, equal), f)
    :shares_from(start, workers) => gathered(some(start), all, workers, workers, f)
    :start_before(start, value) => f(start, value)
    :start_after(start, value) => f(value, start)
    :off_front(count) => taken_off(count, true, all, f, invert)
    :off_end(count) => taken_off(count, false, all, f, invert)
  }
}

// What she gets if she takes `count` operands off one end of the plain answer.
pub spec fn taken_off<T: Owned + Copy>(
  count: Int,
  is_front: Bool,
  all: [T],
  f: pure fn(T, T) -> T?,
  invert: pure fn(T) -> T?,
) -> T? {
  if not (1 <= count <= all.size) { return plain(all, f) }

  before = taken_off(count - 1, is_front, all, f, invert)
  if is_front {
    joined(invert(all[count - 1]), before, f)
  } else {
    joined(before, invert(all[all.size - count]), f)
  }
}

// Whether her inverse has an answer for each of the `count` operands at one end.
pub spec fn can_take_off<T: Owned + Copy>(
  count: Int,
  is_front: Bool,
  all: [T],
  invert: pure fn(T) -> T?,
) -> Bool {
  from = if is_front { 0 } else { all.size - count }
  0 <= count <= all.size and every at in from..from + count { invert(all[at]) is not none }
}

// Whether the plan needs an answer that her inverse lacks.
pub spec fn lacks_inverse<T: Owned + Copy>(
  plan: Plan<T>,
  all: [T],
  invert: pure fn(T) -> T?,
) -> Bool {
  match plan {
    :off_front(count) => not can_take_off(count, true, all, invert)
    :off_end(count) => not can_take_off(count, false, all, invert)
    else => false
  }
}

// What she should get.
pub spec fn expected_of<T: Owned + Copy>(plan: Plan<T>, all: [T], f: pure fn(T, T) -> T?) -> T? {
  match plan {
    :start_before(_, value) | :start_after(_, value) => some(value)
    :off_front(count) if count < all.size => plain(all[count..], f)
    :off_end(count) if count < all.size => plain(all[..all.size - count], f)
    else => plain(all, f)
  }
}

// Whether there are operands for the plan to use.
pub spec fn fits<T: Owned + Copy>(plan: Plan<T>, all: [T]) -> Bool {
  match plan {
    :cut(at) | :off_front(at) | :off_end(at) => 0 < at < all.size
    :moved_to_end(at) | :taken_twice(at) | :taken_again(at) => at < all.size
    :start_before(_, _) | :start_after(_, _) => true
    else => all.size > 0
  }
}

pub spec fn joined<T: Owned + Copy>(a: T?, b: T?, f: pure fn(T, T) -> T?) -> T? {
  if a is some(x) and b is some(y) { f(x, y) } else { none }
}

// Combines a run from left to right.
pub spec fn plain<T: Owned + Copy>(run: [T], f: pure fn(T, T) -> T?) -> T? {
  if run.size == 0 { return none }
  last = some(run[run.size - 1])
  if run.size == 1 { last } else { joined(plain(run[..run.size - 1], f), last, f) }
}

// The operands that don't equal the one before them, or any earlier one.
pub spec fn kept<T: Owned + Copy>(
  all: [T],
  is_adjacent: Bool,
  equal: pure fn(T, T) -> Bool,
) -> [T] {
  claim (result.size == 0) == (all.size == 0)

  if all.size <= 1 { return all }
  last = all[all.size - 1]
  earlier = all[..all.size - 1]
  is_repeat = if is_adjacent {
    equal(last, all[all.size - 2])
  } else {
    any each in earlier { equal(last, each) }
  }

  if is_repeat {
    kept(earlier, is_adjacent, equal)
  } else {
    kept(earlier, is_adjacent, equal) + [last]
  }
}

// How many operands the first `count` shares hold. Each gets as many as they all can, and the
// earliest get one more until none is left.
pub spec fn dealt(size: Int, workers: Int, count: Int) -> Int {
  require 0 <= count <= workers, workers >= 1, size >= 0
  claim 0 <= result <= size
  claim if count == workers { result == size }

  count * (size / workers) + min(count, size % workers)
}

// Combines the results of the first `count` shares. With no start, an empty share is left out.
pub spec fn gathered<T: Owned + Copy>(
  start: T?,
  all: [T],
  workers: Int,
  count: Int,
  f: pure fn(T, T) -> T?,
) -> T? {
  if not (1 <= count <= workers) { return none }

  share = all[dealt(all.size, workers, count - 1)..dealt(all.size, workers, count)]
  run = if start is some(value) { [value] + share } else { share }
  if count == 1 { return plain(run, f) }

  earlier = gathered(start, all, workers, count - 1, f)
  if run.size == 0 { earlier } else { joined(earlier, plain(run, f), f) }
}

pub spec fn paired_up<T: Owned + Copy>(round: [T?], f: pure fn(T, T) -> T?) -> T? {
  decreases round.size

  if round.size == 0 { return none }
  if round.size == 1 { round[0] } else { paired_up(next_round(round, f), f) }
}

pub spec fn next_round<T: Owned + Copy>(round: [T?], f: pure fn(T, T) -> T?) -> [T?] {
  claim result.size == (round.size + 1) / 2

  range_list(0, (round.size + 1) / 2).map(pair => {
    if 2 * pair + 1 < round.size {
      joined(round[2 * pair], round[2 * pair + 1], f)
    } else {
      round[2 * pair]
    }
  })
}
