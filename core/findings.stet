// Settles each law, by testing its equation or by searching for what it says exists.

import ./equations { test_equation }
import ./laws { Finding, Law, Operation }
import ./search { both_give, find_partners, is_identity }

pub fn test_law<T: Owned + Copy>(
  law: Law,
  operation: Operation,
  values: [T],
  operations: [Operation],
  equal: pure fn(T, T) -> Bool,
  apply: pure fn(Operation, T, T) -> T?,
) -> Finding<T> {
  match law {
    :identity => {
      identity = find_identity(operation, values, equal, apply)
        else return without_identity(law, operation, values, apply)

      witnesses = values.map(value => (value, identity))
      Finding { law, operation, verdict: :passed, tested: values.size, witnesses }
    }
    :inverses => {
      identity = find_identity(operation, values, equal, apply)
        else return without_identity(law, operation, values, apply)

      test_partners(law, operation, values, values, operations, apply, (a, b) => {
        both_give(operation, a, b, identity, equal, apply)
      })
    }
    else => {
      seconds = if law.arity >= 2 { values } else { values.first_items(1) }
      thirds = if law.arity >= 3 { values } else { values.first_items(1) }
      test_equation(law, operation, values, seconds, thirds, equal, apply)
    }
  }
}

fn find_identity<T: Owned + Copy>(
  operation: Operation,
  values: [T],
  equal: pure fn(T, T) -> Bool,
  apply: pure fn(Operation, T, T) -> T?,
) -> T? {
  for candidate in values {
    if is_identity(candidate, operation, values, equal, apply) { return some(candidate) }
  }

  none
}

// The finding for a law that needs an identity, when none was found.
fn without_identity<T: Owned + Copy>(
  law: Law,
  operation: Operation,
  values: [T],
  apply: pure fn(Operation, T, T) -> T?,
) -> Finding<T> {
  has_answers = values.any(a => values.any(b => apply(operation, a, b) is not none))
  Finding { law, operation, verdict: if has_answers { :no_identity } else { :untested } }
}

// Tests a law that says that each of `needy` has a partner.
fn test_partners<T: Owned + Copy>(
  law: Law,
  operation: Operation,
  needy: [T],
  values: [T],
  operations: [Operation],
  apply: pure fn(Operation, T, T) -> T?,
  are_partners: pure fn(T, T) -> Bool,
) -> Finding<T> {
  partners = find_partners(needy, values, operations, apply, are_partners)
  if needy.get(partners.size) is some(lonely) {
    return Finding { law, operation, verdict: :no_partner(lonely), tested: partners.size + 1 }
  }

  witnesses = List.filled_by(needy.size, at => (needy[at], partners[at]))
  Finding { law, operation, verdict: :passed, tested: needy.size, witnesses }
}
