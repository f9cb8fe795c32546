// Takes the shortcuts that use an identity or an inverse. Their laws only say what that value gives
// in one step. Under a loose equality, or on a result that isn't among the tested values, the next
// step can go wrong though every law passed.

import ./laws { Law, Operation }
import ./meaning { always_works, is_real }
import ./shortcuts { Shortcut }

// A way of taking a shortcut, with ∘ for the shortcut's operation and ⋄ for the other one. It uses
// what was `found` for a when its `law` passed, and its left side has to give its right side.
pub table Move     | shortcut: Shortcut   | law: Law          | found: Str | left: Str           | right: Str {
  undo_first       | :undo                | :inverses         | "a'"       | "a' ∘ (a ∘ b)"      | "b"
  undo_last        | :undo                | :inverses         | "a'"       | "(b ∘ a) ∘ a'"      | "b"
  divide_first     | :divide              | :nonzero_inverses | "a'"       | "a' ⋄ (a ⋄ b)"      | "b"
  divide_last      | :divide              | :nonzero_inverses | "a'"       | "(b ⋄ a) ⋄ a'"      | "b"
  start            | :start_from_identity | :identity         | "e"        | "(e ∘ a) ∘ b"       | "a ∘ b"
  start_both       | :start_from_identity | :identity         | "e"        | "(e ∘ a) ∘ (e ∘ b)" | "a ∘ b"
  first_run_empty  | :start_from_identity | :identity         | "e"        | "e ∘ ((e ∘ a) ∘ b)" | "a ∘ b"
  last_run_empty   | :start_from_identity | :identity         | "e"        | "((e ∘ a) ∘ b) ∘ e" | "a ∘ b"
  first_left_zero  | :skip_zeros          | :identity         | "e"        | "(e ⋄ a) ∘ b"       | "b"
  first_right_zero | :skip_zeros          | :identity         | "e"        | "(a ⋄ e) ∘ b"       | "b"
  last_left_zero   | :skip_zeros          | :identity         | "e"        | "b ∘ (e ⋄ a)"       | "b"
  last_right_zero  | :skip_zeros          | :identity         | "e"        | "b ∘ (a ⋄ e)"       | "b"
}

// The operation that the move's law is about, and that has to give its answers.
pub fn Move.subject(self, operation: Operation) -> Operation {
  if @shortcut == :divide { operation.other() } else { operation }
}

// A case in which taking a shortcut changed or lost an answer.
pub data Mishap<T> { move: Move, operation: Operation, a: T, b: T, found: T, left: T?, right: T? }

// Makes a move with each value a and what was found for it, and with each value b.
pub fn find_mishap<T: Owned + Copy>(
  move: Move,
  operation: Operation,
  witnesses: [(T, T)],
  values: [T],
  equal: pure fn(T, T) -> Bool,
  apply: pure fn(Operation, T, T) -> T?,
) -> Mishap<T>? {
  claim if result is some(mishap) {
    mishap.move == move
      and mishap.operation == operation
      and is_real(mishap, witnesses, values, equal, apply)
  } else {
    always_works(move, operation, witnesses, values, equal, apply)
  }

  for (a, found) in witnesses {
    for b in values {
      (left, right) = make_move(move, move.subject(operation), a, b, found, apply)
      has_worked = if left is some(x) and right is some(y) {
        equal(x, y)
      } else {
        left is none and right is none
      }

      if not has_worked { return Mishap { move, operation, a, b, found, left, right } }
    }
  }

  none
}

// Returns the move's two sides.
fn make_move<T: Owned + Copy>(
  move: Move,
  op: Operation,
  a: T,
  b: T,
  found: T,
  apply: pure fn(Operation, T, T) -> T?,
) -> (T?, T?) {
  // Where a and b have no result, there's nothing to undo.
  match move {
    :undo_first | :divide_first => {
      whole = apply(op, a, b) else return (none, none)
      (apply(op, found, whole), some(b))
    }
    :undo_last | :divide_last => {
      whole = apply(op, b, a) else return (none, none)
      (apply(op, whole, found), some(b))
    }
    :start => (run_from(found, op, a, b, apply), apply(op, a, b))
    :start_both => {
      first = apply(op, found, a) else return (none, apply(op, a, b))
      last = apply(op, found, b) else return (none, apply(op, a, b))
      (apply(op, first, last), apply(op, a, b))
    }
    :first_run_empty | :last_run_empty => {
      run = run_from(found, op, a, b, apply) else return (none, apply(op, a, b))
      total = if move == :first_run_empty { apply(op, found, run) } else { apply(op, run, found) }
      (total, apply(op, a, b))
    }
    :first_left_zero | :first_right_zero | :last_left_zero | :last_right_zero => {
      is_zero_left = move is :first_left_zero | :last_left_zero
      is_term_first = move is :first_left_zero | :first_right_zero
      product = if is_zero_left { apply(op.other(), found, a) } else { apply(op.other(), a, found) }
      term = product else return (none, some(b))
      (if is_term_first { apply(op, term, b) } else { apply(op, b, term) }, some(b))
    }
  }
}

// What a worker gets if it begins with `start`, and is given a and then b.
fn run_from<T: Owned + Copy>(
  start: T,
  op: Operation,
  a: T,
  b: T,
  apply: pure fn(Operation, T, T) -> T?,
) -> T? {
  apply(op, try apply(op, start, a), b)
}
