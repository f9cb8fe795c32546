// What was found out about the caller's operations.

import ./equations { test_equation }
import ./laws { Finding, Law, Operation, Verdict }
import ./values { Options, build_values }

pub type Report<T: Owned + Copy> {
  // What the laws were tested on: the samples, and then the values that were built from them.
  pub readonly values: List<T>,
  pub readonly sample_count: Size,
  pub readonly findings: List<Finding<T>>,
}

pub fn test_laws<T: Owned + Copy>(
  samples: [T],
  operations: [Operation],
  options: Options,
  equal: fn(T, T) -> Bool,
  apply: fn(Operation, T, T) -> T?,
) -> Report<T> {
  values = build_values(samples, operations, options, equal, apply)
  var findings = List<Finding<T>>()
  for operation in operations {
    for law in Law.all {
      seconds = if law.arity >= 2 { values[..] } else { values.first_items(1) }
      thirds = if law.arity >= 3 { values[..] } else { values.first_items(1) }
      findings.push(test_equation(law, operation, values, seconds, thirds, equal, apply))
    }
  }

  Report { values, sample_count: samples.size, findings }
}

// A law about an operation that wasn't given is untested.
pub fn Report.verdict(self, law: Law, operation: Operation = :first) -> Verdict<T> {
  for finding in @findings {
    if finding.law == law and finding.operation == operation { return finding.verdict }
  }

  :untested
}
