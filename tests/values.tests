import algebra { Counterexample, Options, examine }
import ./helpers { just_samples, same }

// Adds, but forgets a right operand that's over 3.
fn add_small(a: Int, b: Int) -> Int {
  if b > 3 { a } else { a + b }
}

test "a built value refutes a law that the samples obey" {
  expect examine([1, 2], same, add_small, just_samples).verdict(:commutativity) == :passed
  expect examine([1, 2], same, add_small).verdict(:commutativity)
    == :refuted(Counterexample { operands: [1, 4], left: 1, right: 5 })
}

test "a counterexample is made of samples if it can be" {
  :refuted(found) = examine([1, 2, 9], same, add_small).verdict(:commutativity) else panic("passed")
  expect found.operands == [1, 9]
}

test "each round combines the values of the rounds before it" {
  expect examine([1], same, (a, b) => a + b).values == [1, 2, 3, 4]
  expect examine([1], same, (a, b) => a + b, Options { rounds: 3 }).values.sorted()
    == [1, 2, 3, 4, 5, 6, 7, 8]
}

test "a round's limit is shared among the samples" {
  options = Options { rounds: 1, values_per_round: 4 }
  report = examine([1, 10, 100, 1000], same, (a, b) => a + b, options)
  expect report.values[report.sample_count..] == [1001, 1100, 110, 11]
}

test "building stops when there's nothing new" {
  options = Options { rounds: 1 << 50, values_per_round: 1 << 50 }
  expect examine([1], same, (a, b) => (a + b) % 5, options).values.sorted() == [0, 1, 2, 3, 4]
}

test "samples that the equality can't tell apart are all tested" {
  words: List<Text> = ["a", "A"]
  report =
    examine(words, (a, b) => a.equals_no_case_ascii(b), (a, _) => if a == "A" { "b" } else { a })
  expect report.verdict(:idempotence) is :refuted(Counterexample { operands: ["A"], .. })
}

test "one bad pair among a hundred samples is found" {
  samples = List.filled_by(100, at => at)
  report = examine(samples, same, (a, b) => if a == 97 and b == 98 { 99 } else { max(a, b) })
  expect report.effect(:reordering)
    is :changed(:commutativity, Counterexample { operands: [97, 98], .. })
  expect not report.is_safe(:any_order)
}
