// Tests which algebraic laws your operations obey on sample values.

pub module

import ./core/laws
import ./core/report
import ./core/values

pub type Options = values.Options
pub type Report<T: Owned + Copy> = report.Report<T>
pub type Operation = laws.Operation
pub type Law = laws.Law
pub type Finding<T> = laws.Finding<T>
pub type Verdict<T> = laws.Verdict<T>
pub type Counterexample<T> = laws.Counterexample<T>
pub type Gap<T> = laws.Gap<T>

// Examines one operation. A partial operation returns none for operands outside its domain.
pub fn examine<T: Owned + Copy>(
  samples: [T],
  equal: pure fn(T, T) -> Bool,
  operation: pure fn(T, T) -> T?,
  options: Options = Options {},
) -> Report<T> {
  report.test_laws(samples, [:first], options, equal, (_, a, b) => operation(a, b))
}
