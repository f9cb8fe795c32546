#!/bin/sh
# A job's memory doesn't grow with its operands or its workers times the size of its answer. Here
# the operands are tiny and every result is large, as when ids are merged into a bitmap, so keeping
# any kind of result for each operand, pair, plan or worker shows in the peak.

. test/measuring.sh

measure large_answers <<'END'
import algebra { Job, Options, Trial }

const answer_size = 256 << 10

data Sum { total: Int, bulk: List<u8> = [] }

fn large(total: Int) -> Sum { Sum { total, bulk: List.filled(answer_size, 1) } }

// Returns the process's peak once it has tried a job with this many operands, and as many workers.
fn peak_after(count: algebra.Workers) -> Int {
  operands = List.filled_by(count, at => Sum { total: at + 1 })
  report = algebra.examine(
    [large(0), large(1)],
    (a, b) => a.total == b.total,
    (a, b) => large(a.total + b.total),
    Options { rounds: 0 },
    [Job { operands, workers: count, start: large(0) }],
    a => large(-a.total),
  )

  if Trial.all.any(trial => report.outcome(0, trial) is :untested) {
    panic("expected every trial to be tested")
  }

  peak_memory()
}

fn main() {
  short = peak_after(4)
  growth = (peak_after(256) - short) / answer_size
  Console.print("{growth} more answers for 256 operands than for 4")
  if growth > 32 { panic("expected the peak to grow by at most 32 answers") }
}
END
