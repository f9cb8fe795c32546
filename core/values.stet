// Builds more values from the samples, since a law that holds for those may break on their results.

import ./laws { Operation }
import ./search { is_identity, search }

pub data Options {
  // Each round combines pairs of the values so far, so two rounds reach (a ∘ b) ∘ (c ∘ d). With 0,
  // the laws are tested on just the samples.
  rounds: Size = 2,
  // The most values that a round adds. The work grows with the cube of the number of values.
  values_per_round: Size = 16,
}

// Returns the samples, followed by values that were built from them. Samples that are
// equal are all kept, since an operation may tell apart what the caller's equality doesn't.
pub fn build_values<T: Owned + Copy>(
  samples: [T],
  operations: [Operation],
  options: Options,
  equal: pure fn(T, T) -> Bool,
  apply: pure fn(Operation, T, T) -> T?,
) -> List<T> {
  claim result.size >= samples.size and identical(result[..samples.size], samples)

  if options.rounds == 0 { return copy samples }

  var values = copy samples
  for _ in 0..options.rounds {
    built = new_results(values, operations, options.values_per_round, equal, apply)
    if built.is_empty() { break }
    values.append(built)
  }

  // An identity that's one step further joins the values, so that the laws are tested on it too.
  // Each operation gets a turn after the other's, since its identity may be built from that one's.
  for _ in operations {
    for operation in operations {
      if missing_identity(operation, values, operations, equal, apply) is some(identity) {
        values.push(identity)
      }
    }
  }

  values
}

// If none of the values is the identity, looks for it among their results. A value that's equal to
// it can't stand in for it, since the operation may tell them apart.
fn missing_identity<T: Owned + Copy>(
  operation: Operation,
  values: [T],
  operations: [Operation],
  equal: pure fn(T, T) -> Bool,
  apply: pure fn(Operation, T, T) -> T?,
) -> T? {
  if values.any(value => is_identity(value, operation, values, equal, apply)) { return none }

  search(values, operations, apply, value => {
    is_identity(value, operation, values, equal, apply)
      and is_identity(value, operation, [value], equal, apply)
  })
}

// Returns up to `limit` results that aren't among the values yet.
fn new_results<T: Owned + Copy>(
  values: [T],
  operations: [Operation],
  limit: Size,
  equal: pure fn(T, T) -> Bool,
  apply: pure fn(Operation, T, T) -> T?,
) -> List<T> {
  var built = List<T>()

  // Every value is paired once before any is paired again, newest first, so that the limit isn't
  // spent on a few early samples.
  for distance in 1..=values.size {
    for at, a in reverse values {
      for operation in operations {
        if built.size == limit { return built }
        value = apply(operation, a, values[(at + distance) % values.size]) else continue
        is_known =
          values.any(known => equal(known, value)) or built.any(known => equal(known, value))
        if not is_known { built.push(value) }
      }
    }
  }

  built
}
