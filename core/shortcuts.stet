// Ways to rearrange a computation, and the shortcuts that structures make safe.

import ./definitions { is_allowed }
import ./jobs { Comparison }
import ./laws { Counterexample, Gap, Law, Operation }
import ./structures { LawSet, Named, Structure }

// Commutativity and idempotence aren't enough by themselves. An average commutes, yet a running
// average depends on the order. "The last write wins" is idempotent, yet a late repeat undoes a
// newer write. Under a loose equality, even one form doesn't vouch for another, so there's a law
// for every order of three operands, and for every place that a repeat can have among them.
pub table Rearrangement | laws: [Law] {
  regrouping            | [:associativity]
  reordering            | [:commutativity, :later_swap, :early_swap, :rotation, :reversal]
  repeating             | [:idempotence, :adjacent_repeat, :early_repeat, :late_repeat]
}

// What a rearrangement did, with the law or the job's plan that shows it.
pub type Effect<T> =
  | unchanged
  | changed(Law, Counterexample<T>)
  // No answer changed, but one arrangement had an answer where the other had none.
  | lost_answer(Law, Gap<T>)
  // No answer changed, but some form of the rearrangement was never inside the domain.
  | untested
  // No law was refuted, but a plan changed a job's answer.
  | changed_job(Comparison<T>)
  // No answer changed and no law was one-sided, but a job's trial lost an answer.
  | lost_job_answer(Comparison<T>)

// A shortcut needs any one of its structures, and all of its own laws. Those would follow from the
// structure under an exact equality, but needn't under one with a tolerance.
pub table Shortcut      | structures: [Structure]                  | laws: [Law] {
  split_work            | [:semigroup]                             | []
  any_order             | [:commutative_semigroup]                 | [:later_swap, :early_swap, :rotation, :reversal]
  skip_adjacent_repeats | [:band]                                  | [:adjacent_repeat, :early_repeat]
  ignore_duplicates     | [:band]                                  | [:adjacent_repeat, :early_repeat, :late_repeat]
  start_from_identity   | [:monoid]                                | []
  undo                  | [:group]                                 | []
  factor_out            | [:semiring, :rng, :distributive_lattice] | []
  skip_zeros            | [:semiring, :rng, :bounded_lattice]      | []
  drop_absorbed         | [:lattice]                               | []
  divide                | [:division_ring]                         | []
}

// Whether it uses both operations.
pub fn Shortcut.is_joint(self) -> Bool {
  claim result == (self is :factor_out | :skip_zeros | :drop_absorbed | :divide)

  @structures.any(structure => structure.is_joint())
}

// Whether the laws that passed allow a shortcut.
pub fn allows(passed: LawSet, shortcut: Shortcut, operation: Operation) -> Bool {
  claim result == is_allowed(shortcut, operation, (law, op) => passed.has(law, op))

  shortcut.structures.any(structure => passed.supports(Named { structure, operation }))
    and shortcut.laws.all(law => passed.has(law, operation))
}

// Says what the shortcut lets you do, with ∘ for its operation and ⋄ for the other one.
pub table Shortcut.advice(self) -> Str {
  :split_work            => "split the operands into runs, and combine the runs' results in order"
  :any_order             => "combine the operands in any order"
  :skip_adjacent_repeats => "skip an operand that's the same as the one before it"
  :ignore_duplicates     => "skip an operand that came at any earlier point, or apply it again"
  :start_from_identity   => "start each worker from the identity, which also stands for an empty run"
  :undo                  => "take an operand off either end with its inverse, as in a sliding window"
  :factor_out            => "factor (a ⋄ b) ∘ (a ⋄ c) into a ⋄ (b ∘ c)"
  :skip_zeros            => "skip a term a ⋄ b when a or b is the identity of ∘, as in a sparse matrix"
  :drop_absorbed         => "simplify a ∘ (a ⋄ b) to a"
  :divide                => "undo ⋄ by any value except the identity of ∘"
}
