// The structures, the laws that each requires, and which of those that survive are the strongest.

import ./definitions { is_formed, is_part_of, requires, takes_two }
import ./laws { Law, Operation }

pub type Structure =
  // With one operation.
  | commutative_magma
  | semigroup
  | commutative_semigroup
  | band
  | semilattice
  | monoid
  | commutative_monoid
  | idempotent_monoid
  | bounded_semilattice
  | group
  | abelian_group
  // With two. A semiring has a zero and a one, and a rng is a ring that needs no one.
  | semiring
  | commutative_semiring
  | idempotent_semiring
  | rng
  | commutative_rng
  | ring
  | commutative_ring
  | boolean_ring
  | division_ring
  | field
  | lattice
  | bounded_lattice
  | distributive_lattice
  | bounded_distributive_lattice
  | boolean_algebra

// A structure, with the operation that forms it. If it takes two, this is its addition or its join.
pub data Named { structure: Structure, operation: Operation = :first }

// A law, as it applies to one of the caller's operations.
pub data Requirement { law: Law, operation: Operation }

// A set of laws about one operation, with a bit for each.
type Laws = u32

fn bit(law: Law) -> Laws { 1 << Int(law) }

const associative = bit(:associativity)
const commutative = bit(:commutativity)
const idempotent = bit(:idempotence)
const invertible = bit(:inverses)
const dividing = bit(:nonzero_inverses)
const distributive = bit(:left_distribution) | bit(:right_distribution)
const annihilated = bit(:left_annihilation) | bit(:right_annihilation)

const monoid = associative | bit(:identity)
const abelian_group = monoid | commutative | invertible
const rng_product = associative | distributive | annihilated
const ring_product = rng_product | monoid
const lattice = associative | commutative | idempotent | bit(:absorption)
const bounded_lattice = lattice | monoid | annihilated
const boolean_algebra = bounded_lattice | distributive | bit(:complements)

// The laws for a structure's own operation, and for the other one. Some follow from the rest, as a
// ring's annihilation does. They're listed so that a structure includes all that it strengthens.
table laws_of(structure: Structure) -> (Laws, Laws) {
  :commutative_magma            => (commutative, 0)
  :semigroup                    => (associative, 0)
  :commutative_semigroup        => (associative | commutative, 0)
  :band                         => (associative | idempotent, 0)
  :semilattice                  => (associative | commutative | idempotent, 0)
  :monoid                       => (monoid, 0)
  :commutative_monoid           => (monoid | commutative, 0)
  :idempotent_monoid            => (monoid | idempotent, 0)
  :bounded_semilattice          => (monoid | commutative | idempotent, 0)
  :group                        => (monoid | invertible, 0)
  :abelian_group                => (abelian_group, 0)
  :semiring                     => (monoid | commutative, ring_product)
  :commutative_semiring         => (monoid | commutative, ring_product | commutative)
  :idempotent_semiring          => (monoid | commutative | idempotent, ring_product)
  :rng                          => (abelian_group, rng_product)
  :commutative_rng              => (abelian_group, rng_product | commutative)
  :ring                         => (abelian_group, ring_product)
  :commutative_ring             => (abelian_group, ring_product | commutative)
  :boolean_ring                 => (abelian_group, ring_product | commutative | idempotent)
  :division_ring                => (abelian_group, ring_product | dividing)
  :field                        => (abelian_group, ring_product | commutative | dividing)
  :lattice                      => (lattice, lattice)
  :bounded_lattice              => (bounded_lattice, bounded_lattice)
  :distributive_lattice         => (lattice | distributive, lattice | distributive)
  :bounded_distributive_lattice => (bounded_lattice | distributive, bounded_lattice | distributive)
  :boolean_algebra              => (boolean_algebra, boolean_algebra)
}

// Whether it takes two operations.
pub fn Structure.is_joint(self) -> Bool {
  claim every operation: Operation { result == takes_two(Named { structure: self, operation }) }

  laws_of(self).1 != 0
}

// A set of laws about each of the caller's operations.
pub type LawSet { first: Laws = 0, second: Laws = 0 }

pub fn LawSet.new() -> LawSet { LawSet {} }

pub fn LawSet.add(edit self, law: Law, operation: Operation) {
  claim every any_law: Law {
    every op: Operation {
      @has(any_law, op) == ((old self).has(any_law, op) or (any_law == law and op == operation))
    }
  }

  if operation == :first { @first |= bit(law) } else { @second |= bit(law) }
}

pub fn LawSet.has(self, law: Law, operation: Operation) -> Bool {
  ((if operation == :first { @first } else { @second }) & bit(law)) != 0
}

fn LawSet.includes(self, other: LawSet) -> Bool {
  (other.first & ~@first) == 0 and (other.second & ~@second) == 0
}

// Whether the set has every law that a structure requires.
pub fn LawSet.supports(self, named: Named) -> Bool {
  claim result == is_formed(named.structure, named.operation, (law, op) => @has(law, op))

  @includes(required_laws(named))
}

fn required_laws(named: Named) -> LawSet {
  (own, other) = laws_of(named.structure)
  if named.operation == :first {
    LawSet { first: own, second: other }
  } else {
    LawSet { first: other, second: own }
  }
}

// Lists the laws that have to pass for it to be named.
pub fn Named.requirements(self) -> List<Requirement> {
  required = required_laws(self)
  Operation.all
    .flat_map(operation => Law.all.map(law => Requirement { law, operation }))
    .filter(each => required.has(each.law, each.operation))
}

// Whether naming `strong` makes it needless to name `weak`. A structure with two operations doesn't
// hide what each is by itself. A lattice is the same either way round, so it's named just once.
fn hides(strong: Named, weak: Named) -> Bool {
  more = required_laws(strong)
  less = required_laws(weak)
  strong.structure.is_joint() == weak.structure.is_joint()
    and more.includes(less)
    and (more != less or (strong.operation == :first and weak.operation == :second))
}

const every_named: List<Named> = Structure.all.flat_map(structure => {
  Operation.all.map(operation => Named { structure, operation })
})

pub fn strongest(passed: LawSet) -> List<Named> {
  claim every named in result { passed.supports(named) }
  claim every weak: Named {
    if passed.supports(weak) {
      any strong in result { is_part_of(weak, strong) }
    }
  }

  claim every weak in result {
    every strong in result { weak == strong or not is_part_of(weak, strong) }
  }

  survivors = every_named.filter(named => passed.supports(named))
  unhidden = survivors.filter(weak => not survivors.any(strong => hides(strong, weak)))
  prove every named: Named { every_named.has(named) }
  prove every weak in survivors {
    any strong in unhidden { is_part_of(weak, strong) }
  } by {
    climb(weak, survivors, unhidden)
  }

  prove every weak in unhidden {
    every strong in unhidden { weak == strong or not is_part_of(weak, strong) }
  } by {
    parts_are_hidden(weak, strong)
  }

  unhidden
}

// The rest is for the proof of strongest.

// A structure outranks those that it hides.
spec fn rank(named: Named) -> Int {
  laws = required_laws(named)
  2 * (Int(laws.first) + Int(laws.second)) + if named.operation == :first { 1 } else { 0 }
}

// Going from a structure to one that hides it has to end, at one that nothing hides.
proof fn climb(weak: Named, survivors: [Named], unhidden: [Named]) {
  require survivors.has(weak)
  require every each in survivors {
    unhidden.has(each) or any strong in survivors { hides(strong, each) }
  }

  claim any strong in unhidden { is_part_of(weak, strong) }
  decreases (1 << (Law.all.size + 3)) - rank(weak)

  if survivors.first_where(strong => hides(strong, weak)) is some(next) {
    hidden_are_parts(weak, next)
    climb(next, survivors, unhidden)
  }
}

proof fn hidden_are_parts(weak: Named, strong: Named) {
  require hides(strong, weak)
  claim is_part_of(weak, strong) and rank(weak) < rank(strong)

  table_is_right(weak)
  table_is_right(strong)
}

proof fn parts_are_hidden(weak: Named, strong: Named) {
  claim if weak != strong and is_part_of(weak, strong) {
    hides(strong, weak) or hides(weak, strong)
  }

  table_is_right(weak)
  table_is_right(strong)
  inclusion_is_by_law(required_laws(strong), required_laws(weak))
  rows_differ(weak.structure, strong.structure)
}

proof fn table_is_right(named: Named) {
  spec laws = required_laws(named)

  claim every law: Law {
    every op: Operation { laws.has(law, op) == requires(named, law, op) }
  }

  claim has_only_laws(laws) and named.structure.is_joint() == takes_two(named)
}

proof fn rows_differ(a: Structure, b: Structure) { claim a == b or laws_of(a) != laws_of(b) }

spec fn has_only_laws(laws: LawSet) -> Bool {
  laws.first < 1 << Law.all.size and laws.second < 1 << Law.all.size
}

proof fn inclusion_is_by_law(more: LawSet, less: LawSet) {
  require has_only_laws(less)
  claim more.includes(less) == every law: Law {
    every op: Operation { not less.has(law, op) or more.has(law, op) }
  }
}
