// States the package's promises about its public calls, and has the claims in core/ proved for
// every operation and every equality on Ints. A run calls those only so many times, so whatever
// they do, some finite table does the same.

import ./algebra { Law, Operation, Options, Report }
import ./core/meaning { always_agree }

// A pair that's missing is outside the operation's domain.
pub type Table = Map<(Int, Int), Int>
pub type Equality = Set<(Int, Int)>

// Nobody is told that a shortcut is safe when her own samples show that it changes or loses an
// answer.
pub fn examine_table(
  samples: [Int],
  equality: Equality,
  f: Table,
  options: Options,
) -> Report<Int> {
  claim if result.is_safe(:split_work) { survives_regrouping(samples, equality, f) }
  claim if result.is_safe(:any_order) { survives_reordering(samples, equality, f) }
  claim if result.is_safe(:ignore_duplicates) { survives_repeating(samples, equality, f) }
  claim if result.identity() is some(e) {
    every a in samples {
      is_same(equality, at(f, e, a), a) and is_same(equality, at(f, a, e), a)
    }
  }

  report =
    algebra.examine(samples, (a, b) => equality.has((a, b)), (a, b) => f.get((a, b)), options)
  prove if report.is_safe(:split_work) { survives_regrouping(samples, equality, f) } by {
    prove report.has_passed(:associativity)
    regrouping_follows(samples, equality, f)
  }

  prove if report.is_safe(:any_order) { survives_reordering(samples, equality, f) } by {
    prove report.has_passed(:commutativity) and report.has_passed(:later_swap)
    reordering_follows(samples, equality, f)
  }

  prove if report.is_safe(:ignore_duplicates) { survives_repeating(samples, equality, f) } by {
    prove report.has_passed(:idempotence)
      and report.has_passed(:adjacent_repeat)
      and report.has_passed(:late_repeat)
    repeating_follows(samples, equality, f)
  }

  report
}

// This is here so that the claims in core/ are proved for any two operations.
pub fn examine_tables(
  samples: [Int],
  equality: Equality,
  f: Table,
  g: Table,
  options: Options,
) -> Report<Int> {
  algebra.examine_pair(
    samples,
    (a, b) => equality.has((a, b)),
    (a, b) => f.get((a, b)),
    (a, b) => g.get((a, b)),
    options,
  )
}

spec fn at(f: Table, a: Int?, b: Int?) -> Int? {
  if a is some(x) and b is some(y) { f.get((x, y)) } else { none }
}

spec fn is_same(equality: Equality, left: Int?, right: Int?) -> Bool {
  if left is some(x) and right is some(y) {
    equality.has((x, y))
  } else {
    left is none and right is none
  }
}

spec fn survives_regrouping(samples: [Int], equality: Equality, f: Table) -> Bool {
  every a in samples {
    every b in samples {
      every c in samples {
        is_same(equality, at(f, at(f, a, b), c), at(f, a, at(f, b, c)))
      }
    }
  }
}

spec fn survives_reordering(samples: [Int], equality: Equality, f: Table) -> Bool {
  every a in samples {
    every b in samples {
      every c in samples {
        is_same(equality, at(f, a, b), at(f, b, a))
          and is_same(equality, at(f, at(f, a, b), c), at(f, at(f, a, c), b))
      }
    }
  }
}

spec fn survives_repeating(samples: [Int], equality: Equality, f: Table) -> Bool {
  every a in samples {
    every b in samples {
      is_same(equality, at(f, a, a), a)
        and is_same(equality, at(f, at(f, a, b), a), at(f, a, b))
        and is_same(equality, at(f, at(f, a, b), b), at(f, a, b))
    }
  }
}

// The rest is steps of the proof.

spec fn holds(law: Law, values: [Int], equality: Equality, f: Table) -> Bool {
  always_agree(
    law,
    :first,
    values,
    values,
    values,
    (a, b) => equality.has((a, b)),
    (_, a, b) => f.get((a, b)),
  )
}

proof fn regrouping_follows(samples: [Int], equality: Equality, f: Table) {
  require holds(:associativity, samples, equality, f)
  claim survives_regrouping(samples, equality, f)
}

proof fn reordering_follows(samples: [Int], equality: Equality, f: Table) {
  require holds(:commutativity, samples, equality, f), holds(:later_swap, samples, equality, f)
  claim survives_reordering(samples, equality, f)
}

proof fn repeating_follows(samples: [Int], equality: Equality, f: Table) {
  require holds(:idempotence, samples, equality, f), holds(:adjacent_repeat, samples, equality, f)
  require holds(:late_repeat, samples, equality, f)
  claim survives_repeating(samples, equality, f)
}
