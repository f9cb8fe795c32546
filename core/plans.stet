// Ways to work out a job's answer, and what each of them gives.

pub type Workers = Int where it >= 1

// A plan names an operand by its index, which starts at 0.
pub type Plan<T> =
  // Two runs, the first of which has this many operands.
  | cut(Size)
  // A share for each of this many workers, leaving out the empty ones.
  | shares(Workers)
  // Neighbors are combined in pairs, round after round, and an odd last one is carried.
  | pairs
  | moved_to_end(Size)
  | reversed
  // The operand is taken twice in a row.
  | taken_twice(Size)
  // Each operand is dropped if it equals the one before it in the job.
  | without_adjacent_repeats
  // The operand is taken again at the end.
  | taken_again(Size)
  // Each operand is dropped if it equals any earlier one in the job.
  | without_repeats
  // A share for each of this many workers, who all start from the value, even with no operands.
  | shares_from(T, Workers)
  // These two use none of the operands. They hold the starting value and then a tested value, which
  // it has to leave unchanged from the left, or from the right.
  | start_before(T, T)
  | start_after(T, T)

// Returns the answer so far at each operand, so the last is the plain answer. Most plans begin as
// the plain one does, and take up its work from there.
pub fn running_totals<T: Owned + Copy>(operands: [T], apply: pure fn(T, T) -> T?) -> List<T?> {
  var totals = List<T?>()
  for at, operand in operands {
    totals.push(if at == 0 { some(operand) } else { combine(totals[at - 1], some(operand), apply) })
  }

  totals
}

// Returns none if any step of the plan has no answer.
pub fn carry_out<T: Owned + Copy>(
  plan: Plan<T>,
  operands: [T],
  totals: [T?],
  equal: pure fn(T, T) -> Bool,
  apply: pure fn(T, T) -> T?,
) -> T? {
  match plan {
    :cut(at) => combine(totals[at - 1], fold(operands[at..], apply), apply)
    :shares(workers) => in_shares(operands, workers, apply)
    :pairs => in_pairs(operands, apply)
    :moved_to_end(0) => fold(operands[1..] + operands[..1], apply)
    :moved_to_end(at) =>
      combine(fold_from(totals[at - 1], operands[at + 1..], apply), some(operands[at]), apply)
    :reversed => fold(operands.reversed(), apply)
    :taken_twice(at) => fold_from(totals[at], operands[at..], apply)
    :without_adjacent_repeats => fold_without_repeats(operands, 1, equal, apply)
    :taken_again(at) => combine(totals[operands.size - 1], some(operands[at]), apply)
    :without_repeats => fold_without_repeats(operands, operands.size, equal, apply)
    :shares_from(start, workers) => in_shares_from(start, operands, workers, apply)
    :start_before(start, value) => apply(start, value)
    :start_after(start, value) => apply(value, start)
  }
}

// What the plan should give.
pub fn expected_of<T: Owned + Copy>(plan: Plan<T>, totals: [T?]) -> T? {
  match plan {
    :start_before(_, value) | :start_after(_, value) => some(value)
    else => totals[totals.size - 1]
  }
}

fn combine<T: Owned + Copy>(left: T?, right: T?, apply: pure fn(T, T) -> T?) -> T? {
  if left is some(a) and right is some(b) { apply(a, b) } else { none }
}

// Combines a run from left to right.
fn fold<T: Owned + Copy>(run: [T], apply: pure fn(T, T) -> T?) -> T? {
  fold_from(some(run[0]), run[1..], apply)
}

fn fold_from<T: Owned + Copy>(start: T?, run: [T], apply: pure fn(T, T) -> T?) -> T? {
  var total = try start
  for operand in run { total = try apply(total, operand) }
  some(total)
}

// Skips each operand that equals one of the `reach` before it. Those count even if they were
// skipped themselves, since a loose equality needn't be transitive.
fn fold_without_repeats<T: Owned + Copy>(
  operands: [T],
  reach: Size,
  equal: pure fn(T, T) -> Bool,
  apply: pure fn(T, T) -> T?,
) -> T? {
  var total = some(operands[0])
  for at in 1..operands.size {
    operand = operands[at]
    is_repeat = operands[max(0, at - reach)..at].any(earlier => equal(operand, earlier))
    if not is_repeat { total = combine(total, some(operand), apply) }
  }

  total
}

// The shares' sizes differ by at most one, and the longer ones come first.
fn share<T: Owned + Copy>(operands: [T], workers: Workers, worker: Int) -> [T] {
  size = operands.size / workers
  longer = operands.size % workers
  from = worker * size + min(worker, longer)
  operands[from..from + size + if worker < longer { 1 } else { 0 }]
}

fn in_shares<T: Owned + Copy>(operands: [T], workers: Workers, apply: pure fn(T, T) -> T?) -> T? {
  var total = fold(share(operands, workers, 0), apply)
  for worker in 1..min(workers, operands.size) {
    total = combine(total, fold(share(operands, workers, worker), apply), apply)
  }

  total
}

fn in_shares_from<T: Owned + Copy>(
  start: T,
  operands: [T],
  workers: Workers,
  apply: pure fn(T, T) -> T?,
) -> T? {
  var total = fold_from(some(start), share(operands, workers, 0), apply)
  for worker in 1..workers {
    total = combine(total, fold_from(some(start), share(operands, workers, worker), apply), apply)
  }

  total
}

fn in_pairs<T: Owned + Copy>(operands: [T], apply: pure fn(T, T) -> T?) -> T? {
  var round = operands.map(operand => some(operand))
  while round.size > 1 {
    round = List.filled_by((round.size + 1) / 2, pair => {
      at = 2 * pair
      if at + 1 < round.size { combine(round[at], round[at + 1], apply) } else { round[at] }
    })
  }

  round[0]
}
