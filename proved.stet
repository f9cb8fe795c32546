// Has the claims proved for every operation and every equality on Ints. A run calls them only so
// many times, so whatever they do, some finite table does the same.

import ./algebra { Options, Report }

pub type Table = Map<(Int, Int), Int>

pub fn examine_tables(
  samples: [Int],
  equal_pairs: Set<(Int, Int)>,
  first: Table,
  second: Table,
  options: Options,
) -> Report<Int> {
  algebra.examine_pair(
    samples,
    (a, b) => equal_pairs.has((a, b)),
    (a, b) => first.get((a, b)),
    (a, b) => second.get((a, b)),
    options,
  )
}
