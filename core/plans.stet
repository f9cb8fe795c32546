// Ways to work out a job's answer, and what each of them gives.

import ./plan_meaning {
  answer_to, can_take_off, dealt, fits, gathered, joined, kept, lacks_inverse, next_round,
  paired_up, plain, taken_off,
}

pub type Workers = Int where it >= 1

// A plan names an operand by its index, which starts at 0.
pub type Plan<T> =
  // Two runs, the first of which has this many operands.
  | cut(Size)
  // A share for each of this many workers, leaving out the empty ones.
  | shares(Workers)
  // Neighbors are combined in pairs, round after round, and an odd last one is carried.
  | pairs
  | moved_to_end(Size)
  | reversed
  // The operand is taken twice in a row.
  | taken_twice(Size)
  // Each operand is dropped if it equals the one before it in the job.
  | without_adjacent_repeats
  // The operand is taken again at the end.
  | taken_again(Size)
  // Each operand is dropped if it equals any earlier one in the job.
  | without_repeats
  // A share for each of this many workers, who all start from the value, even with no operands.
  | shares_from(T, Workers)
  // These two use none of the operands. They hold the starting value and then a tested value, which
  // it has to leave unchanged from the left, or from the right.
  | start_before(T, T)
  | start_after(T, T)
  // This many operands are taken off one end of the plain answer, one at a time, with the caller's
  // inverse. That should give the plain answer of the operands that are left.
  | off_front(Size)
  | off_end(Size)

// A plan needs an answer that the caller's inverse lacks.
pub data NoInverse {}

// The work that a plan takes up from the ones before it. A trial's plans come earliest first, so
// one total of each kind serves them all.
pub type Progress<T> { running: RunningTotal<T>, remainder: Remainder<T> }

pub fn Progress.new() -> Progress<T> {
  Progress { running: RunningTotal {}, remainder: Remainder {} }
}

// The plain answer of a job's first `count` operands. Most plans begin as the plain one does.
data RunningTotal<T> { count: Size = 0, total: T? = none }

// Returns the plain answer of the first `count` operands.
fn RunningTotal.advance<T: Owned + Copy>(
  edit self,
  count: Size,
  operands: [T],
  apply: pure fn(T, T) -> T?,
) -> T? {
  require @count <= count <= operands.size
  claim if (old self).is_of(operands, apply) {
    @is_of(operands, apply) and identical(result, plain(operands[..count], apply))
  }

  while @count < count {
    operand = some(operands[@count])
    @total = if @count == 0 { operand } else { combine(@total, operand, apply) }
    @count += 1
  }

  @total
}

// What's left once `count` operands have been taken off one end of the plain answer.
data Remainder<T> { is_front: Bool = true, count: Size = 0, total: T? = none }

// Returns what's left with `count` operands taken off this end.
fn Remainder.advance<T: Owned + Copy>(
  edit self,
  count: Size,
  is_front: Bool,
  operands: [T],
  plain_answer: T?,
  apply: pure fn(T, T) -> T?,
  invert: pure fn(T) -> T?,
) -> T? {
  require 0 < count <= operands.size
  spec is_ready =
    identical(plain_answer, plain(operands, apply)) and (old self).is_of(operands, apply, invert)

  claim if is_ready {
    @is_of(operands, apply, invert) and fails == not can_take_off(count, is_front, operands, invert)
  }

  claim if is_ready and succeeds {
    identical(result, taken_off(count, is_front, operands, apply, invert))
  }

  if @is_front != is_front or @count > count { self = Remainder { is_front } }

  while @count < count {
    invariant @is_front == is_front and @count <= count
    invariant if is_ready { @is_of(operands, apply, invert) }

    operand = operands[if is_front { @count } else { operands.size - 1 - @count }]
    inverse = some(invert(operand) else fail NoInverse {})
    before = if @count == 0 { plain_answer } else { @total }
    @total = if is_front {
      combine(inverse, before, apply)
    } else {
      combine(before, inverse, apply)
    }

    @count += 1
  }

  @total
}

// Returns none if any step of the plan has no answer.
pub inline fn carry_out<T: Owned + Copy>(
  plan: Plan<T>,
  operands: [T],
  plain_answer: T?,
  edit progress: Progress<T>,
  equal: pure fn(T, T) -> Bool,
  apply: pure fn(T, T) -> T?,
  invert: pure fn(T) -> T?,
) -> T? fails NoInverse {
  spec is_ready = fits(plan, operands)
    and identical(plain_answer, plain(operands, apply))
    and (old progress).is_of(operands, apply, invert)

  claim if is_ready {
    progress.is_of(operands, apply, invert) and fails == lacks_inverse(plan, operands, invert)
  }

  claim if is_ready and succeeds {
    identical(result, answer_to(plan, operands, equal, apply, invert))
  }

  edit running = progress.running
  edit remainder = progress.remainder
  proof plans_continue(plan, operands, apply)
  match plan {
    :cut(at) => combine(running.advance(at, operands, apply), fold(operands[at..], apply), apply)
    :shares(workers) => in_shares(none, operands, workers, apply)
    :pairs => in_pairs(operands, apply)
    :moved_to_end(_) if operands.size == 1 => some(operands[0])
    :moved_to_end(0) => combine(fold(operands[1..], apply), some(operands[0]), apply)
    :moved_to_end(at) => {
      others = fold_from(running.advance(at, operands, apply), operands[at + 1..], apply)
      combine(others, some(operands[at]), apply)
    }
    :reversed => fold_reversed(operands, apply)
    :taken_twice(at) => fold_from(running.advance(at + 1, operands, apply), operands[at..], apply)
    :without_adjacent_repeats => fold_without_repeats(operands, is_adjacent: true, equal, apply)
    :taken_again(at) => combine(plain_answer, some(operands[at]), apply)
    :without_repeats => fold_without_repeats(operands, is_adjacent: false, equal, apply)
    :shares_from(start, workers) => in_shares(some(start), operands, workers, apply)
    :start_before(start, value) => apply(start, value)
    :start_after(start, value) => apply(value, start)
    :off_front(count) =>
      remainder.advance(count, is_front: true, operands, plain_answer, apply, invert)
    :off_end(count) =>
      remainder.advance(count, is_front: false, operands, plain_answer, apply, invert)
  }
}

fn combine<T: Owned + Copy>(left: T?, right: T?, apply: pure fn(T, T) -> T?) -> T? {
  if left is some(a) and right is some(b) { apply(a, b) } else { none }
}

// Combines a run from left to right. An empty one has no answer.
pub fn fold<T: Owned + Copy>(run: [T], apply: pure fn(T, T) -> T?) -> T? {
  claim identical(result, plain(run, apply))

  if run.is_empty() { return none }
  proof plain_continues([run[0]], run[1..], apply)
  fold_from(some(run[0]), run[1..], apply)
}

fn fold_from<T: Owned + Copy>(start: T?, run: [T], apply: pure fn(T, T) -> T?) -> T? {
  claim identical(result, continued(start, run, apply))

  var total = try start
  for at, operand in run {
    invariant identical(some(total), continued(start, run[..at], apply))

    total = try apply(total, operand)
  }

  some(total)
}

fn fold_reversed<T: Owned + Copy>(run: [T], apply: pure fn(T, T) -> T?) -> T? {
  require run.size > 0
  claim identical(result, plain(run.reversed(), apply))

  var total = some(run[run.size - 1])
  for done in 1..run.size {
    invariant identical(total, plain(run.reversed()[..done], apply))

    total = combine(total, some(run[run.size - 1 - done]), apply)
  }

  total
}

// Skips each operand that equals the one before it, or else any earlier one. Those count even if
// they were skipped themselves, since a loose equality needn't be transitive.
fn fold_without_repeats<T: Owned + Copy>(
  operands: [T],
  is_adjacent: Bool,
  equal: pure fn(T, T) -> Bool,
  apply: pure fn(T, T) -> T?,
) -> T? {
  claim identical(result, plain(kept(operands, is_adjacent, equal), apply))

  var total = some(operands[0])
  for at in 1..operands.size {
    invariant identical(total, plain(kept(operands[..at], is_adjacent, equal), apply))

    operand = operands[at]
    from = if is_adjacent { at - 1 } else { 0 }
    is_repeat = operands[from..at].any(earlier => equal(operand, earlier))
    if not is_repeat { total = combine(total, some(operand), apply) }
  }

  total
}

// The shares' sizes differ by at most one, and the longer ones come first.
fn share<T: Owned + Copy>(operands: [T], workers: Workers, worker: Int) -> [T] {
  require 0 <= worker < workers
  claim identical(
    result,
    operands[dealt(operands.size, workers, worker)..dealt(operands.size, workers, worker + 1)],
  )

  size = operands.size / workers
  longer = operands.size % workers
  from = worker * size + min(worker, longer)
  operands[from..from + size + if worker < longer { 1 } else { 0 }]
}

// With no starting value, a worker that has no operands is left out.
fn in_shares<T: Owned + Copy>(
  start: T?,
  operands: [T],
  workers: Workers,
  apply: pure fn(T, T) -> T?,
) -> T? {
  require operands.size > 0
  claim identical(result, gathered(start, operands, workers, workers, apply))

  var total: T? = none
  for worker in 0..workers {
    invariant identical(total, gathered(start, operands, workers, worker, apply))

    run = share(operands, workers, worker)
    proof start_continues(start, run, apply)
    if start is none and run.is_empty() { continue }
    subtotal = if start is none { fold(run, apply) } else { fold_from(start, run, apply) }
    total = if worker == 0 { subtotal } else { combine(total, subtotal, apply) }
  }

  total
}

// Works depth first, since a whole round would hold a result for every pair. The last round
// combines the first `half` of the operands with the rest.
fn in_pairs<T: Owned + Copy>(operands: [T], apply: pure fn(T, T) -> T?) -> T? {
  require operands.size > 0
  claim identical(result, paired_up(operands.map(operand => some(operand)), apply))
  decreases operands.size

  if operands.size == 1 { return some(operands[0]) }

  var half = 1
  while 2 * half < operands.size {
    // A power of two pairs up evenly, so no earlier round combines a value from each side.
    invariant is_power_of_two(half) and half < operands.size

    half *= 2
  }

  proof halves_pair_up(operands.map(operand => some(operand)), half, apply)

  // allow(deep-input): each level halves `half`, so a million operands go 20 deep.
  combine(in_pairs(operands[..half], apply), in_pairs(operands[half..], apply), apply)
}

// The rest is for the proofs.

pub spec fn Progress.is_of<T: Owned + Copy>(
  self,
  operands: [T],
  f: pure fn(T, T) -> T?,
  invert: pure fn(T) -> T?,
) -> Bool {
  @running.is_of(operands, f) and @remainder.is_of(operands, f, invert)
}

spec fn Remainder.is_of<T: Owned + Copy>(
  self,
  operands: [T],
  f: pure fn(T, T) -> T?,
  invert: pure fn(T) -> T?,
) -> Bool {
  can_take_off(@count, @is_front, operands, invert)
    and (@count == 0 or identical(@total, taken_off(@count, @is_front, operands, f, invert)))
}

spec fn RunningTotal.is_of<T: Owned + Copy>(self, operands: [T], f: pure fn(T, T) -> T?) -> Bool {
  @count <= operands.size and identical(@total, plain(operands[..@count], f))
}

spec fn is_power_of_two(n: Int) -> Bool {
  n == 1 or (n > 1 and n % 2 == 0 and is_power_of_two(n / 2))
}

proof fn halves_pair_up<T: Owned + Copy>(round: [T?], half: Int, f: pure fn(T, T) -> T?) {
  require is_power_of_two(half), 0 < half < round.size <= 2 * half
  claim identical(
    paired_up(round, f),
    joined(paired_up(round[..half], f), paired_up(round[half..], f), f),
  )
  decreases half

  if half > 1 {
    next = next_round(round, f)
    halves_pair_up(next, half / 2, f)
    prove identical(next[..half / 2], next_round(round[..half], f))
    prove identical(next[half / 2..], next_round(round[half..], f))
  }
}

spec fn continued<T: Owned + Copy>(start: T?, run: [T], f: pure fn(T, T) -> T?) -> T? {
  if run.size == 0 {
    start
  } else {
    joined(continued(start, run[..run.size - 1], f), some(run[run.size - 1]), f)
  }
}

proof fn plain_continues<T: Owned + Copy>(done: [T], rest: [T], f: pure fn(T, T) -> T?) {
  require done.size > 0
  claim identical(plain(done + rest, f), continued(plain(done, f), rest, f))

  if rest.size > 0 { plain_continues(done, rest[..rest.size - 1], f) }
}

proof fn start_continues<T: Owned + Copy>(start: T?, run: [T], f: pure fn(T, T) -> T?) {
  claim if start is some(value) { identical(plain([value] + run, f), continued(start, run, f)) }
}

proof fn plans_continue<T: Owned + Copy>(plan: Plan<T>, all: [T], f: pure fn(T, T) -> T?) {
  claim if plan is :moved_to_end(at) and 0 < at < all.size {
    identical(
      plain(all[..at] + all[at + 1..] + [all[at]], f),
      joined(continued(plain(all[..at], f), all[at + 1..], f), some(all[at]), f),
    )
  }

  claim if plan is :taken_twice(at) and at < all.size {
    identical(plain(all[..at + 1] + all[at..], f), continued(plain(all[..at + 1], f), all[at..], f))
  }

  // The operands before the one that's moved are combined as in the plain order.
  if plan is :moved_to_end(at) and 0 < at < all.size {
    plain_continues(all[..at], all[at + 1..], f)
  }

  // So are those up to the first of the two that are the same.
  if plan is :taken_twice(at) and at < all.size { plain_continues(all[..at + 1], all[at..], f) }
}
