// Tests a law that's an equation, on every choice of operands.

import ./laws { Counterexample, Finding, Gap, Law, Operation, Verdict }
import ./meaning {
  agree, always_agree, differ, gap_replays, is_inside, never_differ, never_inside, replays, sides,
}

// Tries each a, b and c from the three lists. For an operand that the law doesn't use, pass a list
// of one value.
pub fn test_equation<T: Owned + Copy>(
  law: Law,
  operation: Operation,
  firsts: [T],
  seconds: [T],
  thirds: [T],
  equal: pure fn(T, T) -> Bool,
  apply: pure fn(Operation, T, T) -> T?,
) -> Finding<T> {
  spec holds = always_agree(law, operation, firsts, seconds, thirds, equal, apply)
  spec is_vacuous = never_inside(law, operation, firsts, seconds, thirds, apply)
  spec stands = never_differ(law, operation, firsts, seconds, thirds, equal, apply)

  claim result.law == law and result.operation == operation and result.witnesses.is_empty()
  claim (result.verdict is :passed) == (holds and not is_vacuous)
  claim (result.verdict is :untested) == is_vacuous
  claim (result.verdict is :refuted(_)) == not stands
  claim result.verdict is not :no_identity | :no_partner(_)
  claim if result.verdict is :refuted(found) { replays(found, law, operation, equal, apply) }
  claim if result.verdict is :one_sided(found) { gap_replays(found, law, operation, apply) }

  var tally = Tally<T> {}
  for i, a in firsts {
    invariant tally.is_sound(holds, stands, is_vacuous, law, operation, equal, apply)
    invariant every x in firsts[..i] {
      every y in seconds {
        every z in thirds { tally.covers(sides(law, operation, x, y, z, apply), equal) }
      }
    }

    for j, b in seconds {
      // The tally has every earlier case with this a.
      invariant every y in seconds[..j] {
        every z in thirds { tally.covers(sides(law, operation, a, y, z, apply), equal) }
      }

      for k, c in thirds {
        tally.try_case(law, operation, a, b, c, max(i, max(j, k)), equal, apply)
      }
    }
  }

  Finding { law, operation, verdict: tally.verdict(), tested: tally.tested, skipped: tally.skipped }
}

// Samples come before the values that were built from them, and make clearer examples. So a case's
// rank is the position of its latest operand, and the example that's kept has the lowest.
type Tally<T: Owned + Copy> {
  tested: Size = 0,
  skipped: Size = 0,
  counterexample: Counterexample<T>? = none,
  counterexample_rank: Int = 0,
  gap: Gap<T>? = none,
  gap_rank: Int = 0,
}

fn Tally.try_case(
  edit self,
  law: Law,
  operation: Operation,
  a: T,
  b: T,
  c: T,
  rank: Int,
  equal: pure fn(T, T) -> Bool,
  apply: pure fn(Operation, T, T) -> T?,
) {
  spec both = sides(law, operation, a, b, c, apply)

  claim @follows(old self) and @covers(both, equal)
  claim if agree(both, equal) and (old self).is_clean() { @is_clean() }
  claim if not is_inside(both) { @tested == old @tested }
  claim if not differ(both, equal) { identical(@counterexample, old @counterexample) }
  claim identical(@gap, old @gap)
    or (@gap is some(found) and gap_replays(found, law, operation, apply))
  claim identical(@counterexample, old @counterexample)
    or (@counterexample is some(found) and replays(found, law, operation, equal, apply))

  left = left_side(law, operation, a, b, c, apply)
  right = right_side(law, operation, a, b, c, apply)
  if left is some(x) and right is some(y) {
    @tested += 1
    if (@counterexample is none or rank < @counterexample_rank) and not equal(x, y) {
      @counterexample = Counterexample { operands: operands(law, a, b, c), left: x, right: y }
      @counterexample_rank = rank
    }
  } else {
    @skipped += 1
    if (@gap is none or rank < @gap_rank) and (left is not none or right is not none) {
      @gap = Gap { operands: operands(law, a, b, c), left, right }
      @gap_rank = rank
    }
  }
}

fn Tally.verdict(self) -> Verdict<T> {
  if @tested == 0 { return :untested }
  if @counterexample is some(found) { return :refuted(found) }
  if @gap is some(found) { :one_sided(found) } else { :passed }
}

fn operands<T: Owned + Copy>(law: Law, a: T, b: T, c: T) -> List<T> {
  match law.arity {
    1 => [a]
    2 => [a, b]
    else => [a, b, c]
  }
}

fn left_side<T: Owned + Copy>(
  law: Law,
  op: Operation,
  a: T,
  b: T,
  c: T,
  apply: pure fn(Operation, T, T) -> T?,
) -> T? {
  match law {
    :associativity | :later_swap | :early_swap | :rotation | :reversal =>
      apply(op, try apply(op, a, b), c)
    :commutativity => apply(op, a, b)
    :idempotence => apply(op, a, a)
    :adjacent_repeat => apply(op, try apply(op, a, b), b)
    :early_repeat => apply(op, try apply(op, a, a), b)
    :late_repeat => apply(op, try apply(op, a, b), a)
    :left_distribution => apply(op, a, try apply(op.other(), b, c))
    :right_distribution => apply(op, try apply(op.other(), a, b), c)
    :absorption => apply(op, a, try apply(op.other(), a, b))
    :left_annihilation => apply(op, b, a)
    :right_annihilation => apply(op, a, b)
    :identity | :inverses | :nonzero_inverses | :complements =>
      panic("{law} is settled by a search")
  }
}

fn right_side<T: Owned + Copy>(
  law: Law,
  op: Operation,
  a: T,
  b: T,
  c: T,
  apply: pure fn(Operation, T, T) -> T?,
) -> T? {
  match law {
    :associativity => apply(op, a, try apply(op, b, c))
    :commutativity => apply(op, b, a)
    :idempotence | :absorption => some(a)
    :later_swap => apply(op, try apply(op, a, c), b)
    :early_swap => apply(op, try apply(op, b, a), c)
    :rotation => apply(op, try apply(op, b, c), a)
    :reversal => apply(op, try apply(op, c, b), a)
    :adjacent_repeat | :early_repeat | :late_repeat => apply(op, a, b)
    :left_distribution => apply(op.other(), try apply(op, a, b), try apply(op, a, c))
    :right_distribution => apply(op.other(), try apply(op, a, c), try apply(op, b, c))
    :left_annihilation | :right_annihilation => some(b)
    :identity | :inverses | :nonzero_inverses | :complements =>
      panic("{law} is settled by a search")
  }
}

// The rest is for the proof of test_equation.

spec fn Tally.is_clean(self) -> Bool { @counterexample is none and @gap is none }

// Whether the tally has taken a case into account.
spec fn Tally.covers(self, both: (T?, T?), equal: pure fn(T, T) -> Bool) -> Bool {
  (agree(both, equal) or not @is_clean())
    and (not is_inside(both) or @tested > 0)
    and (not differ(both, equal) or @counterexample is not none)
}

// Whether it has forgotten nothing since `earlier`.
spec fn Tally.follows(self, earlier: Tally<T>) -> Bool {
  @tested >= earlier.tested
    and (earlier.is_clean() or not @is_clean())
    and (earlier.counterexample is none or @counterexample is not none)
}

// Whether it has made nothing up.
spec fn Tally.is_sound(
  self,
  holds: Bool,
  stands: Bool,
  is_vacuous: Bool,
  law: Law,
  operation: Operation,
  equal: pure fn(T, T) -> Bool,
  apply: pure fn(Operation, T, T) -> T?,
) -> Bool {
  (not holds or @is_clean())
    and (not is_vacuous or @tested == 0)
    and (not stands or @counterexample is none)
    and (if @gap is some(found) { gap_replays(found, law, operation, apply) } else { true })
    and if @counterexample is some(found) {
      replays(found, law, operation, equal, apply)
    } else {
      true
    }
}
