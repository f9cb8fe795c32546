#!/bin/sh
# A job of 10,000 one-element sets under union takes under 200 MiB.

. test/measuring.sh

measure merged_sets <<'END'
import algebra { Job, Shortcut }

fn main() {
  samples: List<Set<Int>> = [Set.of([1]), Set.of([2]), Set<Int>()]
  job = Job<Set<Int>> { operands: List.filled_by(10_000, at => Set.of([at])) }
  report = algebra.examine(samples, (a, b) => a == b, (a, b) => a.union(b), jobs: [job])
  safe: List<Shortcut> = [
    :split_work,
    :any_order,
    :skip_adjacent_repeats,
    :ignore_duplicates,
    :start_from_identity,
  ]
  if report.safe_shortcuts() != safe { panic("expected {safe} to be safe") }

  peak = peak_memory()
  Console.print("{peak >> 20} MiB")
  if peak >= 200 << 20 { panic("expected a peak of under 200 MiB") }
}
END
