// What a job's trials mean, for the claims. None of this is compiled, and it shares nothing with
// the code that it judges.

import ./jobs { Trial, Tried }
import ./laws { Operation }
import ./shortcuts { Rearrangement, Shortcut }

pub spec fn has_failed<T: Owned + Copy>(tried: Tried<T>) -> Bool {
  tried.outcome is :changed(_) | :lost(_)
}

// Whether the trial failed, and that rules out a shortcut whose operation or addition is `op`.
pub spec fn rules_out<T: Owned + Copy>(tried: Tried<T>, shortcut: Shortcut, op: Operation) -> Bool {
  trial = tried.trial
  is_own = tried.operation == op
  has_failed(tried) and match shortcut {
    :split_work | :undo => is_own and trial == :regrouping
    :any_order => is_own and trial is :regrouping | :reordering
    :skip_adjacent_repeats => is_own and trial is :regrouping | :adjacent_repeats
    :ignore_duplicates => is_own and trial is :regrouping | :adjacent_repeats | :late_repeats
    :start_from_identity => is_own and trial is :regrouping | :identity
    :factor_out | :skip_zeros | :drop_absorbed | :divide => trial == :regrouping
  }
}

// Whether the trial takes this rearrangement of this operation.
pub spec fn is_about<T: Owned + Copy>(
  tried: Tried<T>,
  rearrangement: Rearrangement,
  op: Operation,
) -> Bool {
  tried.operation == op and match rearrangement {
    :regrouping => tried.trial == :regrouping
    :reordering => tried.trial == :reordering
    :repeating => tried.trial is :adjacent_repeats | :late_repeats
  }
}
