import algebra { Counterexample, Gap, examine }
import ./helpers { byte_sum, same }

test "addition is associative and commutative, but not idempotent" {
  report = examine([1, 2, 3], same, (a, b) => a + b)
  expect report.verdict(:associativity) == :passed
  expect report.verdict(:commutativity) == :passed
  expect report.verdict(:idempotence)
    == :refuted(Counterexample { operands: [1], left: 2, right: 1 })
}

test "a refuted law comes with its operands and both results" {
  report = examine([0.1, 0.2, 0.3], same, (a, b) => a + b)
  :refuted(found) = report.verdict(:associativity) else panic("floats round")
  [a, b, c] = found.operands else panic("the law has three operands")
  expect found.left == (a + b) + c and found.right == a + (b + c) and found.left != found.right
}

test "the caller's equality decides" {
  report = examine([0.1, 0.2, 0.3], (a, b) => (a - b).abs() < 1e-9, (a, b) => a + b)
  expect report.verdict(:associativity) == :passed
}

test "values may own memory" {
  words: List<Text> = ["a", "b"]
  expect examine(words, same, (a, b) => a + b).verdict(:commutativity)
    == :refuted(Counterexample { operands: ["a", "b"], left: "ab", right: "ba" })
}

test "a law whose cases are all outside the domain is untested" {
  report = examine<u8>([100, 110], same, (a, b) => a.checked_add(b))
  expect report.verdict(:associativity) == :untested
  expect report.verdict(:commutativity) == :passed
}

test "with no samples, or no answers, every law is untested" {
  expect examine<Int>([], same, (a, b) => a + b).findings.all(found => found.verdict is :untested)
  expect examine([1, 2], same, (_, _) => none).findings.all(found => found.verdict is :untested)
}

test "a law passes if its sides leave the domain together" {
  report = examine<u8>([1, 200], same, (a, b) => a.checked_add(b))
  finding = report.finding(:associativity) else panic("missing")
  expect finding.verdict == :passed and finding.tested > 0 and finding.skipped > 0
  expect finding.tested + finding.skipped == report.values.size.pow(3)
}

test "a law doesn't pass if only one side has an answer" {
  expect examine<i8>([127, 1, -1], same, byte_sum).verdict(:associativity)
    == :one_sided(Gap { operands: [127, 1, -1], left: none, right: 127 })
}

test "a law about a second operation is untested if there's only one" {
  expect examine([1], same, max).verdict(:associativity, :second) == :untested
}

test "a value that isn't equal to itself refutes a law" {
  :refuted(found) =
    examine([0.0 / 0.0], same, (a, b) => a + b).verdict(:commutativity) else panic("passed")
  expect found.left.is_nan() and found.right.is_nan()
}
