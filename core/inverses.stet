// Checks the caller's own inverse. The search may find one that works where hers doesn't, but it's
// hers that her code will use.

import ./laws { Operation }
import ./meaning { lists_wrong_inverses }
import ./search { both_give }
import ./shortcuts { Shortcut }

// Her answer for a tested value, which doesn't give the reported identity from both sides.
pub data WrongInverse<T> {
  operation: Operation,
  value: T,
  answer: T,
  // Whether the value equals the other operation's identity, which nobody divides by.
  is_zero: Bool = false,
}

pub fn WrongInverse.bears_on(self, shortcut: Shortcut, operation: Operation) -> Bool {
  if @operation == operation { shortcut == :undo } else { shortcut == :divide and not @is_zero }
}

// Returns her wrong answers, in the order of the values. `zero` is the other operation's identity.
pub fn find_wrong_inverses<T: Owned + Copy>(
  operation: Operation,
  values: [T],
  identity: T?,
  zero: T?,
  equal: pure fn(T, T) -> Bool,
  apply: pure fn(Operation, T, T) -> T?,
  invert: pure fn(Operation, T) -> T?,
) -> List<WrongInverse<T>> {
  claim every wrong in result { wrong.operation == operation }
  claim lists_wrong_inverses(result, operation, values, identity, zero, equal, apply, invert)

  one = identity else return []
  var found = List<WrongInverse<T>>()
  for value in values {
    answer = invert(operation, value) else continue
    if not both_give(operation, value, answer, one, equal, apply) {
      is_zero = zero is some(other) and equal(value, other)
      found.push(WrongInverse { operation, value, answer, is_zero })
    }
  }

  found
}
