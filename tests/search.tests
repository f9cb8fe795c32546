import algebra { Options, examine, examine_pair }
import ./helpers { is_close, same }

test "an identity is found among the samples" {
  expect examine([2, 1, 3], same, (a, b) => a * b).identity() == 1
}

test "an identity that no round reached is found, and joins the values" {
  report = examine([5, 7, -5], same, (a, b) => a + b, Options { values_per_round: 0 })
  expect report.identity() == 0 and report.values == [5, 7, -5, 0]
}

test "a sample that's close to the identity doesn't hide it" {
  report = examine([1.0009, 2.0, 0.5], is_close, (a, b) => a * b)
  expect report.identity() == 1.0 and report.supports(:monoid)
}

test "one operation's identity may be built from the other's, whichever comes first" {
  options = Options { values_per_round: 0 }
  sum_first = examine_pair([-1], same, (a, b) => a + b, (a, b) => a * b, options)
  sum_second = examine_pair([-1], same, (a, b) => a * b, (a, b) => a + b, options)
  expect sum_second.identity(:second) == 0 and sum_second.identity(:first) == 1
  expect sum_first.identity(:first) == 0 and sum_first.identity(:second) == 1
}

test "an identity has to work from both sides" {
  report = examine([0, 1, 2], same, (a, b) => a - b)
  expect report.identity() is none
  expect report.verdict(:identity) == :no_identity and report.verdict(:inverses) == :no_identity
}

test "an identity has to give an answer with every value" {
  report = examine([1, 2], same, (a, b) => if a == b { a } else { none })
  expect report.verdict(:identity) == :no_identity
}

test "built values get their inverses, though the values never close" {
  report = examine([3, -3, 100, -100, 7000, -7000], same, (a, b) => a + b)
  expect report.verdict(:inverses) == :passed
  expect report.inverses() == report.values.map(value => (value, -value))
  expect report.values.any(value => not report.values.has(-value))
}

test "a value with no inverse is named" {
  report = examine([1, -1, 0], same, (a, b) => a * b)
  expect report.verdict(:inverses) == :no_partner(0) and report.inverses() == []
}

test "the values may be optionals themselves" {
  samples: List<Int?> = [1, none, 2]
  report = examine(samples, same, (a, b) => some(if a is none { b } else { a }))
  expect report.verdict(:associativity) == :passed
  expect report.identity() is some(identity) and identity is none
}
