// Tests a law that's an equation, on every choice of operands.

import ./laws { Counterexample, Finding, Gap, Law, Operation, Verdict }

// Tries each a, b and c from the three lists. For an operand that the law doesn't use, pass a list
// of one value.
pub fn test_equation<T: Owned + Copy>(
  law: Law,
  operation: Operation,
  firsts: [T],
  seconds: [T],
  thirds: [T],
  equal: pure fn(T, T) -> Bool,
  apply: pure fn(Operation, T, T) -> T?,
) -> Finding<T> {
  var tested = 0, skipped = 0

  // Samples come before the values that were built from them, and make clearer examples. So the
  // case that's kept is the one whose latest operand comes earliest.
  var counterexample: Counterexample<T>? = none, counterexample_rank = 0
  var gap: Gap<T>? = none, gap_rank = 0

  for i, a in firsts {
    for j, b in seconds {
      for k, c in thirds {
        rank = max(i, max(j, k))
        left = left_side(law, operation, a, b, c, apply)
        right = right_side(law, operation, a, b, c, apply)
        if left is some(x) and right is some(y) {
          tested += 1
          if (counterexample is none or rank < counterexample_rank) and not equal(x, y) {
            counterexample = Counterexample { operands: operands(law, a, b, c), left: x, right: y }
            counterexample_rank = rank
          }
        } else {
          skipped += 1
          if (gap is none or rank < gap_rank) and (left is not none or right is not none) {
            gap = Gap { operands: operands(law, a, b, c), left, right }
            gap_rank = rank
          }
        }
      }
    }
  }

  Finding { law, operation, verdict: judge(tested, counterexample, gap), tested, skipped }
}

fn judge<T: Owned + Copy>(
  tested: Int,
  take counterexample: Counterexample<T>?,
  take gap: Gap<T>?,
) -> Verdict<T> {
  if counterexample is some(found) { return :refuted(found) }
  if tested == 0 { return :untested }
  if gap is some(found) { :one_sided(found) } else { :passed }
}

fn operands<T: Owned + Copy>(law: Law, a: T, b: T, c: T) -> List<T> {
  match law.arity {
    1 => [a]
    2 => [a, b]
    else => [a, b, c]
  }
}

fn left_side<T: Owned + Copy>(
  law: Law,
  op: Operation,
  a: T,
  b: T,
  c: T,
  apply: pure fn(Operation, T, T) -> T?,
) -> T? {
  match law {
    :associativity | :later_swap => apply(op, try apply(op, a, b), c)
    :commutativity => apply(op, a, b)
    :idempotence => apply(op, a, a)
    :adjacent_repeat => apply(op, try apply(op, a, b), b)
    :late_repeat => apply(op, try apply(op, a, b), a)
    :left_distribution => apply(op, a, try apply(op.other(), b, c))
    :right_distribution => apply(op, try apply(op.other(), a, b), c)
    :absorption => apply(op, a, try apply(op.other(), a, b))
    :left_annihilation => apply(op, b, a)
    :right_annihilation => apply(op, a, b)
    :identity | :inverses | :nonzero_inverses | :complements =>
      panic("{law} is settled by a search")
  }
}

fn right_side<T: Owned + Copy>(
  law: Law,
  op: Operation,
  a: T,
  b: T,
  c: T,
  apply: pure fn(Operation, T, T) -> T?,
) -> T? {
  match law {
    :associativity => apply(op, a, try apply(op, b, c))
    :commutativity => apply(op, b, a)
    :idempotence | :absorption => some(a)
    :later_swap => apply(op, try apply(op, a, c), b)
    :adjacent_repeat | :late_repeat => apply(op, a, b)
    :left_distribution => apply(op.other(), try apply(op, a, b), try apply(op, a, c))
    :right_distribution => apply(op.other(), try apply(op, a, c), try apply(op, b, c))
    :left_annihilation | :right_annihilation => some(b)
    :identity | :inverses | :nonzero_inverses | :complements =>
      panic("{law} is settled by a search")
  }
}
