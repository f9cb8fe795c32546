// Ways to work out a job's answer, and what each of them gives.

import ./plan_meaning {
  answer_to, dealt, fits, gathered, joined, kept, next_round, paired_up, plain,
}

pub type Workers = Int where it >= 1

// A plan names an operand by its index, which starts at 0.
pub type Plan<T> =
  // Two runs, the first of which has this many operands.
  | cut(Size)
  // A share for each of this many workers, leaving out the empty ones.
  | shares(Workers)
  // Neighbors are combined in pairs, round after round, and an odd last one is carried.
  | pairs
  | moved_to_end(Size)
  | reversed
  // The operand is taken twice in a row.
  | taken_twice(Size)
  // Each operand is dropped if it equals the one before it in the job.
  | without_adjacent_repeats
  // The operand is taken again at the end.
  | taken_again(Size)
  // Each operand is dropped if it equals any earlier one in the job.
  | without_repeats
  // A share for each of this many workers, who all start from the value, even with no operands.
  | shares_from(T, Workers)
  // These two use none of the operands. They hold the starting value and then a tested value, which
  // it has to leave unchanged from the left, or from the right.
  | start_before(T, T)
  | start_after(T, T)

// Returns the answer so far at each operand, so the last is the plain answer. Most plans begin as
// the plain one does, and take up its work from there.
pub fn running_totals<T: Owned + Copy>(operands: [T], apply: pure fn(T, T) -> T?) -> List<T?> {
  claim are_totals(result, operands, apply)

  var totals = List<T?>()
  for at, operand in operands {
    // Each total so far is the plain answer of the operands up to its own.
    invariant are_totals(totals, operands[..at], apply)

    totals.push(if at == 0 { some(operand) } else { combine(totals[at - 1], some(operand), apply) })
  }

  totals
}

// Returns none if any step of the plan has no answer.
pub fn carry_out<T: Owned + Copy>(
  plan: Plan<T>,
  operands: [T],
  totals: [T?],
  equal: pure fn(T, T) -> Bool,
  apply: pure fn(T, T) -> T?,
) -> T? {
  claim if fits(plan, operands) and are_totals(totals, operands, apply) {
    identical(result, answer_to(plan, operands, equal, apply))
  }

  proof plans_continue(plan, operands, apply)
  match plan {
    :cut(at) => combine(totals[at - 1], fold(operands[at..], apply), apply)
    :shares(workers) => in_shares(none, operands, workers, apply)
    :pairs => in_pairs(operands, apply)
    :moved_to_end(0) => fold(operands[1..] + operands[..1], apply)
    :moved_to_end(at) =>
      combine(fold_from(totals[at - 1], operands[at + 1..], apply), some(operands[at]), apply)
    :reversed => fold(operands.reversed(), apply)
    :taken_twice(at) => fold_from(totals[at], operands[at..], apply)
    :without_adjacent_repeats => fold_without_repeats(operands, 1, equal, apply)
    :taken_again(at) => combine(totals[operands.size - 1], some(operands[at]), apply)
    :without_repeats => fold_without_repeats(operands, operands.size, equal, apply)
    :shares_from(start, workers) => in_shares(some(start), operands, workers, apply)
    :start_before(start, value) => apply(start, value)
    :start_after(start, value) => apply(value, start)
  }
}

// What the plan should give.
pub fn expected_of<T: Owned + Copy>(plan: Plan<T>, totals: [T?]) -> T? {
  match plan {
    :start_before(_, value) | :start_after(_, value) => some(value)
    else => totals[totals.size - 1]
  }
}

fn combine<T: Owned + Copy>(left: T?, right: T?, apply: pure fn(T, T) -> T?) -> T? {
  if left is some(a) and right is some(b) { apply(a, b) } else { none }
}

// Combines a run from left to right.
fn fold<T: Owned + Copy>(run: [T], apply: pure fn(T, T) -> T?) -> T? {
  require run.size > 0
  claim identical(result, plain(run, apply))

  proof plain_continues([run[0]], run[1..], apply)
  fold_from(some(run[0]), run[1..], apply)
}

fn fold_from<T: Owned + Copy>(start: T?, run: [T], apply: pure fn(T, T) -> T?) -> T? {
  claim identical(result, continued(start, run, apply))

  var total = try start
  for at, operand in run {
    invariant identical(some(total), continued(start, run[..at], apply))

    total = try apply(total, operand)
  }

  some(total)
}

// Skips each operand that equals one of the `reach` before it. Those count even if they were
// skipped themselves, since a loose equality needn't be transitive.
fn fold_without_repeats<T: Owned + Copy>(
  operands: [T],
  reach: Size,
  equal: pure fn(T, T) -> Bool,
  apply: pure fn(T, T) -> T?,
) -> T? {
  require reach == 1 or reach == operands.size
  claim identical(result, plain(kept(operands, reach == 1, equal), apply))

  var total = some(operands[0])
  for at in 1..operands.size {
    invariant identical(total, plain(kept(operands[..at], reach == 1, equal), apply))

    operand = operands[at]
    is_repeat = operands[max(0, at - reach)..at].any(earlier => equal(operand, earlier))
    if not is_repeat { total = combine(total, some(operand), apply) }
  }

  total
}

// The shares' sizes differ by at most one, and the longer ones come first.
fn share<T: Owned + Copy>(operands: [T], workers: Workers, worker: Int) -> [T] {
  require 0 <= worker < workers
  claim identical(
    result,
    operands[dealt(operands.size, workers, worker)..dealt(operands.size, workers, worker + 1)],
  )

  size = operands.size / workers
  longer = operands.size % workers
  from = worker * size + min(worker, longer)
  operands[from..from + size + if worker < longer { 1 } else { 0 }]
}

// With no starting value, a worker that has no operands is left out.
fn in_shares<T: Owned + Copy>(
  start: T?,
  operands: [T],
  workers: Workers,
  apply: pure fn(T, T) -> T?,
) -> T? {
  require operands.size > 0
  claim identical(result, gathered(start, operands, workers, workers, apply))

  var total: T? = none
  for worker in 0..workers {
    invariant identical(total, gathered(start, operands, workers, worker, apply))

    run = share(operands, workers, worker)
    proof start_continues(start, run, apply)
    if start is none and run.is_empty() { continue }
    subtotal = if start is none { fold(run, apply) } else { fold_from(start, run, apply) }
    total = if worker == 0 { subtotal } else { combine(total, subtotal, apply) }
  }

  total
}

fn in_pairs<T: Owned + Copy>(operands: [T], apply: pure fn(T, T) -> T?) -> T? {
  claim identical(result, paired_up(operands.map(operand => some(operand)), apply))

  var round = operands.map(operand => some(operand))
  while round.size > 1 {
    invariant identical(
      paired_up(round, apply),
      paired_up(operands.map(operand => some(operand)), apply),
    )

    spec last = round
    round = List.filled_by((round.size + 1) / 2, pair => {
      at = 2 * pair
      if at + 1 < round.size { combine(round[at], round[at + 1], apply) } else { round[at] }
    })

    prove identical(round, next_round(last, apply))
  }

  round[0]
}

// The rest is for the proofs.

pub spec fn are_totals<T: Owned + Copy>(
  totals: [T?],
  operands: [T],
  f: pure fn(T, T) -> T?,
) -> Bool {
  totals.size == operands.size
    and every at in 0..totals.size { identical(totals[at], plain(operands[..at + 1], f)) }
}

spec fn continued<T: Owned + Copy>(start: T?, run: [T], f: pure fn(T, T) -> T?) -> T? {
  if run.size == 0 {
    start
  } else {
    joined(continued(start, run[..run.size - 1], f), some(run[run.size - 1]), f)
  }
}

proof fn plain_continues<T: Owned + Copy>(done: [T], rest: [T], f: pure fn(T, T) -> T?) {
  require done.size > 0
  claim identical(plain(done + rest, f), continued(plain(done, f), rest, f))

  if rest.size > 0 { plain_continues(done, rest[..rest.size - 1], f) }
}

proof fn start_continues<T: Owned + Copy>(start: T?, run: [T], f: pure fn(T, T) -> T?) {
  claim if start is some(value) { identical(plain([value] + run, f), continued(start, run, f)) }
}

proof fn plans_continue<T: Owned + Copy>(plan: Plan<T>, all: [T], f: pure fn(T, T) -> T?) {
  claim if plan is :moved_to_end(at) and 0 < at < all.size {
    identical(
      plain(all[..at] + all[at + 1..] + [all[at]], f),
      joined(continued(plain(all[..at], f), all[at + 1..], f), some(all[at]), f),
    )
  }

  claim if plan is :taken_twice(at) and at < all.size {
    identical(plain(all[..at + 1] + all[at..], f), continued(plain(all[..at + 1], f), all[at..], f))
  }

  // The operands before the one that's moved are combined as in the plain order.
  if plan is :moved_to_end(at) and 0 < at < all.size {
    plain_continues(all[..at], all[at + 1..], f)
  }

  // So are those up to the first of the two that are the same.
  if plan is :taken_twice(at) and at < all.size { plain_continues(all[..at + 1], all[at..], f) }
}
