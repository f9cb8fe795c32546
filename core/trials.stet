// Takes the shortcuts that use a value that a search found. No law tries that value on a result, so
// under an equality with a tolerance, or on a result that isn't among the tested values, such a
// shortcut can go wrong though all of its structure's laws passed.

import ./laws { Law, Operation }
import ./shortcuts { Shortcut }

// A way of taking a shortcut, with ∘ for the shortcut's operation and ⋄ for the other one. It uses
// what was `found` for a when its `law` passed, and its left side has to give its right side.
pub table Move | shortcut: Shortcut | law: Law          | found: Str | left: Str      | right: Str {
  undo_first   | :undo              | :inverses         | "a'"       | "a' ∘ (a ∘ b)" | "b"
  undo_last    | :undo              | :inverses         | "a'"       | "(b ∘ a) ∘ a'" | "b"
  divide_first | :divide            | :nonzero_inverses | "a'"       | "a' ⋄ (a ⋄ b)" | "b"
  divide_last  | :divide            | :nonzero_inverses | "a'"       | "(b ⋄ a) ⋄ a'" | "b"
}

// The operation that the move's law is about, and that has to give its answers.
pub fn Move.subject(self, operation: Operation) -> Operation {
  if @shortcut == :divide { operation.other() } else { operation }
}

// A case in which taking a shortcut changed or lost an answer.
pub data Mishap<T> { move: Move, operation: Operation, a: T, b: T, found: T, left: T?, right: T? }

// Makes a move with each value a and what was found for it, and with each value b.
pub fn try_move<T: Owned + Copy>(
  move: Move,
  operation: Operation,
  witnesses: [(T, T)],
  values: [T],
  equal: pure fn(T, T) -> Bool,
  apply: pure fn(Operation, T, T) -> T?,
) -> Mishap<T>? {
  for (a, found) in witnesses {
    for b in values {
      (left, right) = make_move(move, move.subject(operation), a, b, found, apply)
      has_worked = if left is some(x) and right is some(y) {
        equal(x, y)
      } else {
        left is none and right is none
      }

      if not has_worked { return Mishap { move, operation, a, b, found, left, right } }
    }
  }

  none
}

// Returns the move's two sides. Where a and b have no result there's nothing to undo, so neither
// side has an answer.
fn make_move<T: Owned + Copy>(
  move: Move,
  op: Operation,
  a: T,
  b: T,
  found: T,
  apply: pure fn(Operation, T, T) -> T?,
) -> (T?, T?) {
  match move {
    :undo_first | :divide_first => {
      whole = apply(op, a, b) else return (none, none)
      (apply(op, found, whole), some(b))
    }
    :undo_last | :divide_last => {
      whole = apply(op, b, a) else return (none, none)
      (apply(op, whole, found), some(b))
    }
  }
}
