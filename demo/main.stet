// Asks of a few everyday operations whether they can be split across workers, or merged in any
// order.

import algebra

// A replica's copy of a setting. The later write wins.
data Write { time: Int, value: Text }

// This looks right, but in a tie it keeps whichever write came first.
fn merge(a: Write, b: Write) -> Write {
  if b.time > a.time { b } else { a }
}

fn merge_with_tiebreak(a: Write, b: Write) -> Write {
  if (b.time, b.value) > (a.time, a.value) { b } else { a }
}

type Hour = Int where 0 <= it < 12

fn print(title: Str, text: Str) { Console.print("== {title} ==\n{text}\n") }

fn main() {
  floats = algebra.examine([0.1, 0.2, 0.3], (a, b) => a == b, (a, b) => a + b)
  print("Adding floats", floats.describe("+"))

  writes: List<Write> = [
    Write { time: 1, value: "red" },
    Write { time: 2, value: "green" },
    Write { time: 2, value: "blue" },
  ]

  merged = algebra.examine(writes, (a, b) => a == b, merge)
  print("Merging writes", merged.describe_with(write => "{write.value}@{write.time}"))

  mended = algebra.examine(writes, (a, b) => a == b, merge_with_tiebreak)
  print("Merging writes, with a tiebreak", "Safe shortcuts: {mended.safe_shortcuts()}")

  // A partial operation returns none outside its domain.
  checked = algebra.examine<i8>([127, 1, -1], (a, b) => a == b, (a, b) => a.checked_add(b))
  print("Adding bytes that may overflow", checked.describe("+"))

  // The samples are too small to saturate, but a real job isn't.
  job = algebra.Job<i8> { operands: [20, 20, 20, 20, 20, 20, 20, -7, -7, -7], start: 0 }
  saturating =
    algebra.examine<i8>([5, -7, 20], (a, b) => a == b, (a, b) => a.saturating_add(b), jobs: [job])
  print("Adding bytes that saturate, on a real job", saturating.describe("+"))

  clock = algebra.examine_pair<Hour>(
    [1, 5],
    (a, b) => a == b,
    (a, b) => (a + b) % 12,
    (a, b) => a * b % 12,
  )
  print("Arithmetic on a clock", clock.describe("+", "×"))
}
