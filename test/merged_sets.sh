#!/bin/sh
# A job of 10,000 one-element sets under union takes under 200 MiB.
#
# The program is built here, since a script in Stet isn't optimized. It's written to tmp/, since the
# claims are proved for each program in the project, and can't be for an operation that may panic.
set -e
mkdir -p tmp
cat > tmp/merged_sets.stet <<'END'
import algebra { Job, Shortcut }
import unix { Process }

fn main() {
  samples: List<Set<Int>> = [Set.of([1]), Set.of([2]), Set<Int>()]
  job = Job<Set<Int>> { operands: List.filled_by(10_000, at => Set.of([at])) }
  report = algebra.examine(samples, (a, b) => a == b, (a, b) => a.union(b), jobs: [job])
  safe: List<Shortcut> = [
    :split_work,
    :any_order,
    :skip_adjacent_repeats,
    :ignore_duplicates,
    :start_from_identity,
  ]
  if report.safe_shortcuts() != safe { panic("expected {safe} to be safe") }

  :ok(_, _, peak) = Process.resource_usage() else panic("couldn't read the peak memory")
  Console.print("{peak >> 20} MiB")
  if peak >= 200 << 20 { panic("expected a peak of under 200 MiB") }
}
END
stet build tmp/merged_sets.stet -o tmp/merged_sets
tmp/merged_sets
