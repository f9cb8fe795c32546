// Has the claims in algebra.stet and core/ proved for every operation, inverse and equality on
// Ints. A run calls those only so many times, so whatever they do, some finite table does the same.
// The claims here say the main promises once more, in terms of the tables alone.

import ./algebra { Job, Operation, Options, Report, Shortcut }
import ./core/job_promises { are_among, failures_remain, is_no_bolder }
import ./core/promises { does_no_harm, finds_work, keeps_promises }

// A pair that's missing is outside the operation's domain.
pub type Table = Map<(Int, Int), Int>
pub type Equality = Set<(Int, Int)>

// Its answers may be right, wrong or missing.
pub type Inverse = Map<Int, Int>

// Nobody is told that a shortcut is safe when her own samples show that it changes or loses an
// answer.
pub fn examine_table(
  samples: [Int],
  equality: Equality,
  f: Table,
  options: Options,
  jobs: [Job<Int>],
  f_inverse: Inverse,
) -> Report<Int> {
  claim if result.is_safe(:split_work) { survives_regrouping(samples, equality, f) }
  claim if result.is_safe(:any_order) { survives_reordering(samples, equality, f) }
  claim if result.is_safe(:ignore_duplicates) { survives_repeating(samples, equality, f) }
  claim if result.identity() is some(e) {
    every a in samples {
      is_same(equality, at(f, e, a), a) and is_same(equality, at(f, a, e), a)
    }
  }

  // However wrong her own inverse is, each one that she's given works.
  claim every pair in result.inverses() {
    result.identity() is some(e)
      and is_same(equality, at(f, pair.0, pair.1), e)
      and is_same(equality, at(f, pair.1, pair.0), e)
  }

  examine_closure(
    samples,
    equality,
    f,
    options,
    jobs,
    (a, b) => equality.has((a, b)),
    (a, b) => f.get((a, b)),
    a => f_inverse.get(a),
  )
}

// What's said of the first operation is true of f, and what's said of the second is true of g.
pub fn examine_tables(
  samples: [Int],
  equality: Equality,
  f: Table,
  g: Table,
  options: Options,
  jobs: [Job<Int>],
  f_inverse: Inverse,
  g_inverse: Inverse,
) -> Report<Int> {
  claim if result.is_safe(:split_work, :first) { survives_regrouping(samples, equality, f) }
  claim if result.is_safe(:split_work, :second) { survives_regrouping(samples, equality, g) }
  claim if result.is_safe(:factor_out, :first) { survives_factoring(samples, equality, f, g) }
  claim if result.is_safe(:factor_out, :second) { survives_factoring(samples, equality, g, f) }

  examine_closures(
    samples,
    equality,
    f,
    g,
    options,
    jobs,
    (a, b) => equality.has((a, b)),
    (a, b) => f.get((a, b)),
    (a, b) => g.get((a, b)),
    a => f_inverse.get(a),
    a => g_inverse.get(a),
  )
}

// Adding jobs, anywhere in the list, never makes a shortcut safe, and changes no value or finding.
pub fn add_jobs(
  samples: [Int],
  equality: Equality,
  f: Table,
  g: Table,
  options: Options,
  jobs: [Job<Int>],
  more_jobs: [Job<Int>],
  f_inverse: Inverse,
  g_inverse: Inverse,
) -> (Report<Int>, Report<Int>) {
  claim result.1.shares_laws_with(result.0)
  claim if are_among(jobs, more_jobs) { is_no_bolder(result.1, result.0) }

  examine_twice(
    samples,
    options,
    jobs,
    more_jobs,
    (a, b) => equality.has((a, b)),
    (a, b) => f.get((a, b)),
    (a, b) => g.get((a, b)),
    a => f_inverse.get(a),
    a => g_inverse.get(a),
  )
}

// Other inverses change no tested value and no identity. That includes empty ones, which never have
// an answer.
pub fn swap_inverses(
  samples: [Int],
  equality: Equality,
  f: Table,
  g: Table,
  options: Options,
  jobs: [Job<Int>],
  inverses: (Inverse, Inverse),
  others: (Inverse, Inverse),
) -> (Report<Int>, Report<Int>) {
  claim result.0.values == result.1.values
  claim every op: Operation { result.0.identity(op) == result.1.identity(op) }

  before = examine_tables(samples, equality, f, g, options, jobs, inverses.0, inverses.1)
  after = examine_tables(samples, equality, f, g, options, jobs, others.0, others.1)
  (before, after)
}

// These are generic because a plain Int has no limit in a proof, and then wouldn't match the claims
// in algebra.stet.

spec fn at<T: Owned + Copy + Key>(f: Map<(T, T), T>, a: T?, b: T?) -> T? {
  if a is some(x) and b is some(y) { f.get((x, y)) } else { none }
}

spec fn is_same<T: Owned + Copy + Key>(equality: Set<(T, T)>, left: T?, right: T?) -> Bool {
  if left is some(x) and right is some(y) {
    equality.has((x, y))
  } else {
    left is none and right is none
  }
}

spec fn survives_regrouping<T: Owned + Copy + Key>(
  samples: [T],
  equality: Set<(T, T)>,
  f: Map<(T, T), T>,
) -> Bool {
  every a in samples {
    every b in samples {
      every c in samples {
        is_same(equality, at(f, at(f, a, b), c), at(f, a, at(f, b, c)))
      }
    }
  }
}

spec fn survives_reordering<T: Owned + Copy + Key>(
  samples: [T],
  equality: Set<(T, T)>,
  f: Map<(T, T), T>,
) -> Bool {
  every a in samples {
    every b in samples {
      every c in samples {
        is_same(equality, at(f, a, b), at(f, b, a))
          and is_same(equality, at(f, at(f, a, b), c), at(f, at(f, a, c), b))
      }
    }
  }
}

spec fn survives_repeating<T: Owned + Copy + Key>(
  samples: [T],
  equality: Set<(T, T)>,
  f: Map<(T, T), T>,
) -> Bool {
  every a in samples {
    every b in samples {
      is_same(equality, at(f, a, a), a)
        and is_same(equality, at(f, at(f, a, b), a), at(f, a, b))
        and is_same(equality, at(f, at(f, a, b), b), at(f, a, b))
    }
  }
}

spec fn survives_factoring<T: Owned + Copy + Key>(
  samples: [T],
  equality: Set<(T, T)>,
  plus: Map<(T, T), T>,
  times: Map<(T, T), T>,
) -> Bool {
  every a in samples {
    every b in samples {
      every c in samples {
        is_same(equality, at(times, a, at(plus, b, c)), at(plus, at(times, a, b), at(times, a, c)))
      }
    }
  }
}

// The rest is steps of the proof. It has to name the closures that stand for the tables, so each
// call goes through a function that takes both.

fn examine_closure(
  samples: [Int],
  equality: Equality,
  f: Table,
  options: Options,
  jobs: [Job<Int>],
  equal: pure fn(Int, Int) -> Bool,
  operation: pure fn(Int, Int) -> Int?,
  inverse: pure fn(Int) -> Int?,
) -> Report<Int> {
  spec are_alike = is_equality(equal, equality) and is_table(operation, f)

  claim if are_alike { is_right(result, :first, samples, equality, f, f) }

  report = algebra.examine(samples, equal, operation, options, jobs, inverse)
  prove if are_alike { is_right(report, :first, samples, equality, f, f) } by {
    both_follow(report, samples, equality, f, f, equal, operation, operation)
  }

  report
}

fn examine_closures(
  samples: [Int],
  equality: Equality,
  f: Table,
  g: Table,
  options: Options,
  jobs: [Job<Int>],
  equal: pure fn(Int, Int) -> Bool,
  first: pure fn(Int, Int) -> Int?,
  second: pure fn(Int, Int) -> Int?,
  first_inverse: pure fn(Int) -> Int?,
  second_inverse: pure fn(Int) -> Int?,
) -> Report<Int> {
  spec are_alike = is_equality(equal, equality) and is_table(first, f) and is_table(second, g)

  claim if are_alike { is_right(result, :first, samples, equality, f, g) }
  claim if are_alike { is_right(result, :second, samples, equality, g, f) }

  report = algebra.examine_pair(
    samples, equal, first, second, options, jobs, first_inverse, second_inverse,
  )
  prove if are_alike {
    is_right(report, :first, samples, equality, f, g)
      and is_right(report, :second, samples, equality, g, f)
  } by {
    both_follow(report, samples, equality, f, g, equal, first, second)
  }

  report
}

fn examine_twice(
  samples: [Int],
  options: Options,
  jobs: [Job<Int>],
  more_jobs: [Job<Int>],
  equal: pure fn(Int, Int) -> Bool,
  first: pure fn(Int, Int) -> Int?,
  second: pure fn(Int, Int) -> Int?,
  first_inverse: pure fn(Int) -> Int?,
  second_inverse: pure fn(Int) -> Int?,
) -> (Report<Int>, Report<Int>) {
  claim result.1.shares_laws_with(result.0)
  claim if are_among(jobs, more_jobs) { is_no_bolder(result.1, result.0) }

  before = algebra.examine_pair(
    samples, equal, first, second, options, jobs, first_inverse, second_inverse,
  )
  after = algebra.examine_pair(
    samples, equal, first, second, options, more_jobs, first_inverse, second_inverse,
  )
  prove if are_among(jobs, more_jobs) { is_no_bolder(after, before) } by {
    failures_remain(before, after, jobs, more_jobs, :first, equal, first, first_inverse)
    failures_remain(before, after, jobs, more_jobs, :second, equal, second, second_inverse)
  }

  (before, after)
}

spec fn is_equality<T: Owned + Copy + Key>(
  equal: pure fn(T, T) -> Bool,
  equality: Set<(T, T)>,
) -> Bool {
  every a: T {
    every b: T { equal(a, b) == equality.has((a, b)) }
  }
}

spec fn is_table<T: Owned + Copy + Key>(operation: pure fn(T, T) -> T?, f: Map<(T, T), T>) -> Bool {
  every a: T {
    every b: T { operation(a, b) == f.get((a, b)) }
  }
}

spec fn is_right<T: Owned + Copy + Key>(
  report: Report<T>,
  op: Operation,
  samples: [T],
  equality: Set<(T, T)>,
  f: Map<(T, T), T>,
  g: Map<(T, T), T>,
) -> Bool {
  (not report.is_safe(:split_work, op) or survives_regrouping(samples, equality, f))
    and (not report.is_safe(:any_order, op) or survives_reordering(samples, equality, f))
    and (not report.is_safe(:ignore_duplicates, op) or survives_repeating(samples, equality, f))
    and (not report.is_safe(:factor_out, op) or survives_factoring(samples, equality, f, g))
    and if report.identity(op) is some(e) {
      every a in samples {
        is_same(equality, at(f, e, a), a) and is_same(equality, at(f, a, e), a)
      }
    } else {
      true
    }
}

proof fn both_follow<T: Owned + Copy + Key>(
  report: Report<T>,
  samples: [T],
  equality: Set<(T, T)>,
  f: Map<(T, T), T>,
  g: Map<(T, T), T>,
  equal: pure fn(T, T) -> Bool,
  first: pure fn(T, T) -> T?,
  second: pure fn(T, T) -> T?,
) {
  require is_equality(equal, equality), is_table(first, f), is_table(second, g)
  require keeps_promises(report, samples, equal, first, second)
  claim is_right(report, :first, samples, equality, f, g)
  claim is_right(report, :second, samples, equality, g, f)

  tables_follow(report, :first, samples, equality, f, g, equal, first, second)
  tables_follow(report, :second, samples, equality, g, f, equal, second, first)
}

proof fn tables_follow<T: Owned + Copy + Key>(
  report: Report<T>,
  op: Operation,
  samples: [T],
  equality: Set<(T, T)>,
  f: Map<(T, T), T>,
  g: Map<(T, T), T>,
  equal: pure fn(T, T) -> Bool,
  plus: pure fn(T, T) -> T?,
  times: pure fn(T, T) -> T?,
) {
  require is_equality(equal, equality), is_table(plus, f), is_table(times, g)
  require finds_work(report, op, samples, equal, plus)
  require every shortcut: Shortcut {
    does_no_harm(report, shortcut, op, samples, equal, plus, times)
  }

  claim is_right(report, op, samples, equality, f, g)

  prove if report.is_safe(:split_work, op) { survives_regrouping(samples, equality, f) } by {
    prove does_no_harm(report, :split_work, op, samples, equal, plus, times)
  }

  prove if report.is_safe(:any_order, op) { survives_reordering(samples, equality, f) } by {
    prove does_no_harm(report, :any_order, op, samples, equal, plus, times)
  }

  prove if report.is_safe(:ignore_duplicates, op) { survives_repeating(samples, equality, f) } by {
    prove does_no_harm(report, :ignore_duplicates, op, samples, equal, plus, times)
  }

  prove if report.is_safe(:factor_out, op) { survives_factoring(samples, equality, f, g) } by {
    prove does_no_harm(report, :factor_out, op, samples, equal, plus, times)
  }
}
