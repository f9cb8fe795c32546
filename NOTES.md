# Notes

## Open questions about the spec
- **What if only one side of a law has an answer?** Checked addition gives one for `max + (1 + -1)`, and none for `(max + 1) + -1`. There aren't two unequal results, so the law isn't refuted, but calling it passed would recommend a regrouping that loses an answer. It gets a verdict of its own, `one_sided`, and supports no structure. If no case at all has two answers, the law is `untested`, as the spec says, even if some case had just one. The alternative is to call that `one_sided` too.
- **Does a search that finds nothing refute a law?** No, since the identity or inverse may be a value that was never tried. The verdict is `no_identity` or `no_partner`, and supports no structure.
- **How far is a shortcut tried before it's called safe?** On runs of up to three tested values, counting a repeat, and of two for a shortcut that uses an identity or an inverse, with up to two workers. Under a tolerance a long enough run can always drift, so no length would settle it: within 0.001, sums of `[0.0004, 1, 2]` may start from 0.0004, though three workers would be too far off. The same length limits `effect`, even with `==`. Repeating changes no answer for rock, paper, scissors, though rock comes back in a run of four. The alternative is an option for longer runs, where each operand multiplies the work by the number of values.
- **Is a value that's equal to zero a zero that may be skipped?** Only the reported identity is tried. Within 0.001, `[0, 0.0009, 1, 2]` may skip zeros, though 0.0009 × 2 isn't negligible. The alternative is to try every tested value that's equal to it, as `:divide` leaves all of those out.
- **May the order of the samples change a name?** It can, since it decides which values fit in a round and which of several identities is used, and the search for inverses stops at the first value that has none. Sums of `[-1, 1, 2, 4, 8]` are named a group, and those of `[8, 4, 2, 1, -1]` aren't. The alternative is to search again with the inverses that were found later, which takes longer whenever there's no group.

## Rules that must always hold
1. I'm never told that I have a structure unless every law it requires passed.
2. A law never passes if some of the tested values break it, and all my samples are among those.
3. When a law is refuted, I can run its operands myself and get the same two unequal results.
4. A law whose cases all fell outside my operation's domain is reported as untested.
5. An identity or an inverse that I'm given really works, from both sides.
6. I'm never told that a shortcut is safe when taking it was seen to change or lose an answer.
7. I'm told the strongest structures that survived: none is missing, and none is part of another.

## Other rules
- A law's counterexample is made of samples if it can be, and otherwise of the earliest built values.
- Samples that are equal to each other are all kept. A built value is kept only if it's new, or is an identity that they lacked.
- The caller's equality has the last word, so with `==` a NaN refutes any equation that yields it.
- An identity or an inverse has to give an answer from both sides. A case outside the domain doesn't excuse it.
- If no tested value is the identity, one that's the result of two of them joins them, beyond the limit on each round, unless `rounds` is 0. Two operations take two turns each at this, since one's identity may be built from the other's. An inverse that's found outside the tested values doesn't join them.
- Built values need inverses as well as the samples, so the integers aren't a field on `[-1, 0, 1]`.
- A semiring and a ring have both a zero and a one. A field needs a value other than zero.
- An operation that obeys no structure's laws gets no name, not even "magma".
- One structure is part of another if the other requires all of its laws. What an operation forms by itself isn't part of what two form together, so both are named.
- A lattice is the same whichever operation is its join, so it's named once, with the first.
- Reordering covers every order of three operands as well as commutativity. Repeating covers `(a ∘ b) ∘ b`, `(a ∘ a) ∘ b` and `(a ∘ b) ∘ a` as well as idempotence.
- A shortcut that uses an identity or an inverse is taken on every pair of tested values, with what was found. If that changes or loses an answer, the shortcut isn't safe, but the structure keeps its name. A pair that has no result leaves nothing to undo.
- With no samples, every law is untested, and so is a law that needs a second operation that wasn't given.
- A law whose identity wasn't found is untested if an operation that it uses has no answer for any two tested values. Otherwise its verdict is `no_identity`.
- If a loose equality lets several values be the identity, the first is reported, and every other law uses that one.
- An operation is called partial if it had no answer in some case of a law, or in a mishap. A candidate that a search tried and dropped doesn't count.
