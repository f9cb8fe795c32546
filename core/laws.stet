// The laws, and what can be found out about one.

// Which of the caller's operations is meant.
pub type Operation = first | second

pub fn Operation.other(self) -> Operation {
  if self == :first { :second } else { :first }
}

// Each law is about one operation, which its two sides write as ∘, and whose identity is e. A joint
// law needs the other operation too, which is ⋄, and whose identity is z. The arity is how many
// operands the law is tested on, and is 0 for a law that says that some value exists.
pub table Law        | is_joint: Bool | arity: Size | left: Str         | right: Str {
  associativity      | false          | 3           | "(a ∘ b) ∘ c"     | "a ∘ (b ∘ c)"
  commutativity      | false          | 2           | "a ∘ b"           | "b ∘ a"
  idempotence        | false          | 1           | "a ∘ a"           | "a"
  identity           | false          | 0           | "a ∘ e = e ∘ a"   | "a"
  inverses           | false          | 0           | "a ∘ a' = a' ∘ a" | "e"
  later_swap         | false          | 3           | "(a ∘ b) ∘ c"     | "(a ∘ c) ∘ b"
  early_swap         | false          | 3           | "(a ∘ b) ∘ c"     | "(b ∘ a) ∘ c"
  rotation           | false          | 3           | "(a ∘ b) ∘ c"     | "(b ∘ c) ∘ a"
  reversal           | false          | 3           | "(a ∘ b) ∘ c"     | "(c ∘ b) ∘ a"
  adjacent_repeat    | false          | 2           | "(a ∘ b) ∘ b"     | "a ∘ b"
  early_repeat       | false          | 2           | "(a ∘ a) ∘ b"     | "a ∘ b"
  late_repeat        | false          | 2           | "(a ∘ b) ∘ a"     | "a ∘ b"
  left_distribution  | true           | 3           | "a ∘ (b ⋄ c)"     | "(a ∘ b) ⋄ (a ∘ c)"
  right_distribution | true           | 3           | "(a ⋄ b) ∘ c"     | "(a ∘ c) ⋄ (b ∘ c)"
  absorption         | true           | 2           | "a ∘ (a ⋄ b)"     | "a"
  left_annihilation  | true           | 2           | "z ∘ a"           | "z"
  right_annihilation | true           | 2           | "a ∘ z"           | "z"
  nonzero_inverses   | true           | 0           | "a ∘ a' = a' ∘ a" | "e, unless a = z"
  complements        | true           | 0           | "a ∘ a'"          | "z and a ⋄ a' = e"
}

// A case in which the two sides of a law are unequal. The operands are a, b and c, in that order,
// or a and z for annihilation.
pub data Counterexample<T> { operands: List<T>, left: T, right: T }

// A case in which just one side of a law has an answer.
pub data Gap<T> { operands: List<T>, left: T?, right: T? }

pub type Verdict<T> =
  | passed
  | refuted(Counterexample<T>)
  // The sides agreed wherever both had an answer, but in some case only one did.
  | one_sided(Gap<T>)
  // The search didn't find the identity that the law needs.
  | no_identity
  // The search didn't find an inverse or a complement for this value.
  | no_partner(T)
  // No case was inside the operation's domain.
  | untested

pub data Finding<T> {
  law: Law,
  operation: Operation,
  verdict: Verdict<T>,
  // How many cases were inside the operation's domain, and how many were outside it.
  tested: Int = 0,
  skipped: Int = 0,
  // If a law that says that some value exists has passed, each value and what was found for it.
  witnesses: List<(T, T)> = [],
}
