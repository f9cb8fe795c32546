// Settles each law, by testing its equation or by searching for what it says exists.

import ./equations { test_equation }
import ./laws { Finding, Law, Operation }
import ./meaning {
  always_agree, identity_in, is_served, is_true, never_answers, never_differ, never_inside, prefers,
  settles_partners,
}
import ./search { both_give, find_partners, is_identity }

data NoIdentity {}

// Tests each law that needs no operation apart from these. `invert` is the caller's own inverse for
// each operation.
pub fn test_every_law<T: Owned + Copy>(
  values: [T],
  operations: [Operation],
  equal: pure fn(T, T) -> Bool,
  apply: pure fn(Operation, T, T) -> T?,
  invert: pure fn(Operation, T) -> T?,
) -> List<Finding<T>> {
  claim every finding in result { is_true(finding, values, equal, apply) }
  claim every finding in result { is_served(finding, values, equal, apply, invert) }
  claim every finding in result {
    operations.has(finding.operation)
      and (not finding.law.is_joint or operations.has(finding.operation.other()))
  }

  claim every operation in operations {
    every law: Law { is_settled(law, operation, operations, result) }
  }

  var findings = List<Finding<T>>()
  for operation in operations {
    for law in Law.all {
      if law.is_joint and not operations.has(operation.other()) { continue }
      findings.push(test_law(law, operation, values, operations, equal, apply, invert))
    }
  }

  findings
}

spec fn is_settled<T: Owned + Copy>(
  law: Law,
  operation: Operation,
  operations: [Operation],
  findings: [Finding<T>],
) -> Bool {
  (law.is_joint and not operations.has(operation.other()))
    or any found in findings { found.law == law and found.operation == operation }
}

fn test_law<T: Owned + Copy>(
  law: Law,
  operation: Operation,
  values: [T],
  operations: [Operation],
  equal: pure fn(T, T) -> Bool,
  apply: pure fn(Operation, T, T) -> T?,
  invert: pure fn(Operation, T) -> T?,
) -> Finding<T> {
  claim result.law == law and result.operation == operation
  claim is_true(result, values, equal, apply)
  claim is_served(result, values, equal, apply, invert)

  other = operation.other()
  match law {
    :identity => {
      one = identity_of(operation, values, equal, apply)
      witnesses = values.map(value => (value, one))
      Finding { law, operation, verdict: :passed, tested: values.size, witnesses }
    }
    :inverses | :nonzero_inverses => {
      one = identity_of(operation, values, equal, apply)
      needy: [T] = if law == :inverses {
        values
      } else {
        without_zeros(other, values, equal, apply)
      }

      test_partners(
        law,
        operation,
        needy,
        values,
        operations,
        apply,
        a => invert(operation, a),
        (a, b) => both_give(operation, a, b, one, equal, apply),
      )
    }
    :complements => {
      one = identity_of(operation, values, equal, apply)
      zero = identity_of(other, values, equal, apply)
      test_partners(
        law,
        operation,
        values,
        values,
        operations,
        apply,
        _ => none,
        (a, b) => {
          both_give(operation, a, b, zero, equal, apply)
            and both_give(other, a, b, one, equal, apply)
        },
      )
    }
    :left_annihilation | :right_annihilation => {
      zero = identity_of(other, values, equal, apply)
      test_equation(law, operation, values, [zero], [zero], equal, apply)
    }
    else => {
      seconds = if law.arity >= 2 { values } else { values.first_items(1) }
      thirds = if law.arity >= 3 { values } else { values.first_items(1) }
      proof unused_operands_are_ignored(law, operation, values, seconds, thirds, equal, apply)
      test_equation(law, operation, values, seconds, thirds, equal, apply)
    }
  } catch NoIdentity {
    is_testable = has_answers(operation, values, apply)
      and (not law.is_joint or has_answers(other, values, apply))

    Finding { law, operation, verdict: if is_testable { :no_identity } else { :untested } }
  }
}

fn has_answers<T: Owned + Copy>(
  operation: Operation,
  values: [T],
  apply: pure fn(Operation, T, T) -> T?,
) -> Bool {
  claim result == not never_answers(operation, values, apply)

  values.any(a => values.any(b => apply(operation, a, b) is not none))
}

// Whether the operation has no answer for some operands that a law gives it.
pub fn lacks_answers<T: Owned + Copy>(
  operation: Operation,
  findings: [Finding<T>],
  values: [T],
  apply: pure fn(Operation, T, T) -> T?,
) -> Bool {
  skipping = findings.filter(found => found.skipped > 0)
  if skipping.any(found => found.operation == operation and not found.law.is_joint) { return true }
  if not skipping.any(found => found.law.is_joint) { return false }

  // A joint law's count doesn't say which operation had no answer. These are the steps in which
  // distribution and absorption give this one a result of the other.
  other = operation.other()
  values.any(a => values.any(b => {
    ab = apply(other, a, b)
    values.any(c => {
      ac = apply(other, a, c)
      bc = apply(other, b, c)
      is_hole(operation, ab, some(c), apply)
        or is_hole(operation, some(a), bc, apply)
        or is_hole(operation, ab, ac, apply)
        or is_hole(operation, ac, bc, apply)
    })
  }))
}

// Whether both operands are there, and the operation has no answer for them.
fn is_hole<T: Owned + Copy>(
  operation: Operation,
  left: T?,
  right: T?,
  apply: pure fn(Operation, T, T) -> T?,
) -> Bool {
  left is some(a) and right is some(b) and apply(operation, a, b) is none
}

fn identity_of<T: Owned + Copy>(
  operation: Operation,
  values: [T],
  equal: pure fn(T, T) -> Bool,
  apply: pure fn(Operation, T, T) -> T?,
) -> T {
  spec identity = identity_in(operation, values, equal, apply)

  claim if succeeds { identical(some(result), identity) } else { identity is none }

  for candidate in values {
    if is_identity(candidate, operation, values, equal, apply) { return candidate }
  }

  fail NoIdentity {}
}

// The values that don't equal the addition's identity.
fn without_zeros<T: Owned + Copy>(
  addition: Operation,
  values: [T],
  equal: pure fn(T, T) -> Bool,
  apply: pure fn(Operation, T, T) -> T?,
) -> List<T> {
  zero = identity_of(addition, values, equal, apply)
  values.filter(value => not equal(value, zero))
}

// Tests a law that says that each of `needy` has a partner.
fn test_partners<T: Owned + Copy>(
  law: Law,
  operation: Operation,
  needy: [T],
  values: [T],
  operations: [Operation],
  apply: pure fn(Operation, T, T) -> T?,
  propose: pure fn(T) -> T?,
  are_partners: pure fn(T, T) -> Bool,
) -> Finding<T> {
  claim result.law == law and result.operation == operation
  claim result.verdict is :passed or result.witnesses.is_empty()
  claim settles_partners(result, needy, values, are_partners)
  claim prefers(result, propose, are_partners)

  // This keeps a ring whose only value is zero from being called a field.
  if needy.is_empty() { return Finding { law, operation, verdict: :untested } }

  partners = find_partners(needy, values, operations, apply, propose, are_partners)
  if needy.get(partners.size) is some(lonely) {
    return Finding { law, operation, verdict: :no_partner(lonely), tested: partners.size + 1 }
  }

  witnesses = List.filled_by(needy.size, at => (needy[at], partners[at]))
  Finding { law, operation, verdict: :passed, tested: needy.size, witnesses }
}

// One value is as good as all of them, for an operand that the law doesn't use.
proof fn unused_operands_are_ignored<T: Owned + Copy>(
  law: Law,
  op: Operation,
  values: [T],
  seconds: [T],
  thirds: [T],
  equal: pure fn(T, T) -> Bool,
  apply: pure fn(Operation, T, T) -> T?,
) {
  require identical(seconds, if law.arity >= 2 { values } else { values[..min(1, values.size)] })
  require identical(thirds, if law.arity >= 3 { values } else { values[..min(1, values.size)] })

  claim always_agree(law, op, values, seconds, thirds, equal, apply)
    == always_agree(law, op, values, values, values, equal, apply)
  claim never_differ(law, op, values, seconds, thirds, equal, apply)
    == never_differ(law, op, values, values, values, equal, apply)
  claim never_inside(law, op, values, seconds, thirds, apply)
    == never_inside(law, op, values, values, values, apply)
}
