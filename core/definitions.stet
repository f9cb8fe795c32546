// What each structure and each shortcut requires, for the claims. It's written from the definitions
// and README.md, and shares nothing with the tables in structures.stet and shortcuts.stet.

import ./laws { Law, Operation }
import ./shortcuts { Shortcut }
import ./structures { Named, Structure }

// `holds` says whether a law passed. `plus` is the structure's only operation, or its addition or
// its join.
pub spec fn is_formed(
  structure: Structure,
  plus: Operation,
  holds: pure fn(Law, Operation) -> Bool,
) -> Bool {
  times: Operation = if plus == :first { :second } else { :first }
  semigroup = holds(:associativity, plus)
  commutes = holds(:commutativity, plus)
  idempotent = holds(:idempotence, plus)
  monoid = semigroup and holds(:identity, plus)
  group = monoid and holds(:inverses, plus)

  multiplies =
    holds(:associativity, times) and distributes(times, holds) and annihilates(times, holds)
  times_commutes = holds(:commutativity, times)
  semiring = monoid and commutes and multiplies and holds(:identity, times)
  rng = group and commutes and multiplies
  ring = rng and holds(:identity, times)

  lattice = is_half_lattice(plus, holds) and is_half_lattice(times, holds)
  bounded = holds(:identity, plus)
    and holds(:identity, times)
    and annihilates(plus, holds)
    and annihilates(times, holds)
  distributive = distributes(plus, holds) and distributes(times, holds)
  complemented = holds(:complements, plus) and holds(:complements, times)

  match structure {
    :commutative_magma => commutes
    :semigroup => semigroup
    :commutative_semigroup => semigroup and commutes
    :band => semigroup and idempotent
    :semilattice => semigroup and commutes and idempotent
    :monoid => monoid
    :commutative_monoid => monoid and commutes
    :idempotent_monoid => monoid and idempotent
    :bounded_semilattice => monoid and commutes and idempotent
    :group => group
    :abelian_group => group and commutes
    :semiring => semiring
    :commutative_semiring => semiring and times_commutes
    :idempotent_semiring => semiring and idempotent
    :rng => rng
    :commutative_rng => rng and times_commutes
    :ring => ring
    :commutative_ring => ring and times_commutes
    :boolean_ring => ring and times_commutes and holds(:idempotence, times)
    :division_ring => ring and holds(:nonzero_inverses, times)
    :field => ring and holds(:nonzero_inverses, times) and times_commutes
    :lattice => lattice
    :bounded_lattice => lattice and bounded
    :distributive_lattice => lattice and distributive
    :bounded_distributive_lattice => lattice and bounded and distributive
    :boolean_algebra => lattice and bounded and distributive and complemented
  }
}

// Whether the structure would be lost if just this law failed.
pub spec fn requires(named: Named, law: Law, operation: Operation) -> Bool {
  not is_formed(named.structure, named.operation, (each, op) => each != law or op != operation)
}

// Whether `strong` says all that `weak` does. What an operation is by itself isn't part of what two
// are together.
pub spec fn is_part_of(weak: Named, strong: Named) -> Bool {
  takes_two(weak) == takes_two(strong) and every law: Law {
    every op: Operation { not requires(weak, law, op) or requires(strong, law, op) }
  }
}

// Every structure with two operations has a law that links them.
pub spec fn takes_two(named: Named) -> Bool {
  times: Operation = if named.operation == :first { :second } else { :first }
  requires(named, :left_distribution, times) or requires(named, :absorption, times)
}

// Whether the laws that passed allow a shortcut.
pub spec fn is_allowed(
  shortcut: Shortcut,
  plus: Operation,
  holds: pure fn(Law, Operation) -> Bool,
) -> Bool {
  skips_repeats =
    is_formed(:band, plus, holds) and holds(:adjacent_repeat, plus) and holds(:early_repeat, plus)
  reorders_three = holds(:later_swap, plus)
    and holds(:early_swap, plus)
    and holds(:rotation, plus)
    and holds(:reversal, plus)
  is_like_a_ring = is_formed(:semiring, plus, holds) or is_formed(:rng, plus, holds)

  match shortcut {
    :split_work => is_formed(:semigroup, plus, holds)
    :any_order => is_formed(:commutative_semigroup, plus, holds) and reorders_three
    :skip_adjacent_repeats => skips_repeats
    :ignore_duplicates => skips_repeats and holds(:late_repeat, plus)
    :start_from_identity => is_formed(:monoid, plus, holds)
    :undo => is_formed(:group, plus, holds)
    :factor_out => is_like_a_ring or is_formed(:distributive_lattice, plus, holds)
    :skip_zeros => is_like_a_ring or is_formed(:bounded_lattice, plus, holds)
    :drop_absorbed => is_formed(:lattice, plus, holds)
    :divide => is_formed(:division_ring, plus, holds)
  }
}

spec fn distributes(op: Operation, holds: pure fn(Law, Operation) -> Bool) -> Bool {
  holds(:left_distribution, op) and holds(:right_distribution, op)
}

spec fn annihilates(op: Operation, holds: pure fn(Law, Operation) -> Bool) -> Bool {
  holds(:left_annihilation, op) and holds(:right_annihilation, op)
}

spec fn is_half_lattice(op: Operation, holds: pure fn(Law, Operation) -> Bool) -> Bool {
  holds(:associativity, op)
    and holds(:commutativity, op)
    and holds(:idempotence, op)
    and holds(:absorption, op)
}
