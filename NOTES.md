# Notes

## Rules that must always hold
1. I'm never told that I have a structure unless every law it requires passed.
2. I'm told the strongest structures that survived: none is missing, and none is part of another.
3. A law never passes if some of the tested values break it, and all my samples are among those.
4. A law whose cases all fell outside my operation's domain is reported as untested.
5. I can carry out a refuted law's example or a failed plan myself, and get the same two results, which disagree.
6. An identity or an inverse that I'm given really works, from both sides. A case outside the domain doesn't excuse it.
7. I'm never told that a shortcut is safe when taking it was seen to change or lose an answer, on the tested values or on my job, or when a failed trial or a wrong answer of my inverse rules it out. Nor am I told that a rearrangement changed nothing when one of its plans changes or loses my job's answer.
8. Adding a job never makes a shortcut safe.
9. My inverse changes no tested value, no identity, no outcome of a trial other than undoing, and no verdict apart from its own operation's two laws about inverses. One that never has an answer changes nothing.
10. A job's memory doesn't grow with its number of operands times the size of its answer.

## Other rules
These are the ones that neither SPEC.md nor README.md gives.

### Values and laws
- Samples that are equal to each other are all kept. A built value is kept only if it's new, or is an identity that they lacked.
- If no tested value is the identity, one that's the result of two of them joins them, beyond the limit on each round, unless `rounds` is 0. Two operations take two turns each at this, since one's identity may be built from the other's.
- If a loose equality lets several values be the identity, the first is reported, and every other law uses that one.
- The search for inverses stops at the first value that has none, and an inverse that it finds outside the tested values doesn't join them. Neither a wrong answer of my inverse nor its answer for a later value helps the search.
- If a counterexample can't be made of samples, it's made of the earliest built values.
- My equality has the last word, so with `==` a NaN refutes any equation that yields it.
- With no samples, every law is untested, and so is a law that needs a second operation that wasn't given.
- An operation is called partial if it had no answer in some case of a law, in a mishap, or in a job's trial. That includes a plain answer, a plan that comes after the trial's first failure, and an empty job's starting value. A candidate that was tried and dropped doesn't count, whether it came from a search or from my inverse. Nor does an empty job's lack of a plain answer.

### Structures and shortcuts
- A semiring and a ring have both a zero and a one. A field needs a value other than zero.
- An operation that obeys no structure's laws gets no name, not even "magma".
- One structure is part of another if the other requires all of its laws. What an operation forms by itself isn't part of what two form together, so both are named.
- Reordering covers every order of three operands as well as commutativity. Repeating covers `(a ∘ b) ∘ b`, `(a ∘ a) ∘ b` and `(a ∘ b) ∘ a` as well as idempotence.
- A mishap doesn't cost a structure its name. A pair that has no result leaves nothing to undo.
- The words give no advice about a shortcut that the laws don't allow. If one that they allow is unsafe for several reasons, the words give a mishap, else a wrong answer, else a job's failure.

### Jobs
- Undoing takes every operand that my inverse answers for off a job, even a product's zero, since my own code would.
- Where a trial has a plan for each cut or each operand, the earliest comes first. The starting value is tried on the tested values in their order, on each from the left and then from the right.
- Each run is combined from left to right, and then so are the runs' results. A round of pairs carries an odd last value into the next.
- The plans without repeats drop each operand that equals the one before it in the job, or any earlier one, even if that was dropped itself.
- My equality is given a plan's answer and then the plain one, or an operand and then an earlier one.
- An empty job has no plans, but its starting value is still checked against the tested values.
- If several trials show the same effect of a rearrangement, I'm given the earliest job's earliest. A trial that didn't fail leaves the effect as the laws had it, even if that's untested.
- The words give each trial's outcome, and say so if a job's operation wasn't given. For a failure they name the job, the plan and both results. They never list a job's operands.
- A job of 10,000 checked integers with 16 workers takes a few seconds at most. A job of 10,000 one-element sets under union takes under 200 MiB.
