# Notes

## Open questions about the spec
- **Should taking a zero off a job's product count against dividing?** Dividing is only by values other than zero, and a wrong answer for zero is excused. But the ticket's trial of undoing uses every answer, so it's built that way: modulo 5, with the cube as the product's inverse, the job 0, 3 rules out dividing. An inverse that returns none for zero avoids that.

## Rules that must always hold
1. I'm never told that I have a structure unless every law it requires passed.
2. A law never passes if some of the tested values break it, and all my samples are among those.
3. When a law is refuted, I can run its operands myself and get the same two unequal results.
4. A law whose cases all fell outside my operation's domain is reported as untested.
5. An identity or an inverse that I'm given really works, from both sides.
6. I'm never told that a shortcut is safe when taking it was seen to change or lose an answer.
7. I'm told the strongest structures that survived: none is missing, and none is part of another.
8. If a plan changes or loses my job's answer, I'm never told that its shortcut is safe, or that its rearrangement changed nothing.
9. I can carry out a failed plan myself, and get the same two results.
10. Adding a job never makes a shortcut safe.
11. My inverse changes no tested value, no identity, no outcome of a job's trial other than undoing, and no verdict apart from its own operation's two laws about inverses.
12. If I pass no inverse, or one that never has an answer, I get the report that the search alone gives. A call doesn't have to pass one.
13. A job's memory doesn't grow with its number of operands times the size of its answer.
14. I'm never told that a shortcut is safe when the report shows a failed trial, or a wrong answer of my inverse, that rules it out.

## Other rules
- If the sides of a law never disagree, but in some case only one has an answer, its verdict is `one_sided`, which supports no structure. If no case has two answers, it's `untested`, even if some case had one.
- A search that finds nothing refutes no law. The verdict is `no_identity` or `no_partner`, and supports no structure.
- Without jobs, a shortcut or a rearrangement is tried on runs of up to three tested values, counting a repeat. A shortcut that uses an identity or an inverse is tried on runs of two, with up to two workers. Jobs are the way to try longer runs.
- Only the reported identity is tried as a zero that may be skipped, and not the other values that are equal to it.
- The order of the samples may change a shortcut as well as a name. It decides which values fit in a round and which of several identities is used, and the search for inverses stops at the first value that has none.
- A law's counterexample is made of samples if it can be, and otherwise of the earliest built values.
- Samples that are equal to each other are all kept. A built value is kept only if it's new, or is an identity that they lacked.
- The caller's equality has the last word, so with `==` a NaN refutes any equation that yields it.
- An identity or an inverse has to give an answer from both sides. A case outside the domain doesn't excuse it.
- If no tested value is the identity, one that's the result of two of them joins them, beyond the limit on each round, unless `rounds` is 0. Two operations take two turns each at this, since one's identity may be built from the other's. An inverse that's found outside the tested values doesn't join them.
- Built values need inverses as well as the samples, so the integers aren't a field on `[-1, 0, 1]`.
- A semiring and a ring have both a zero and a one. A field needs a value other than zero.
- An operation that obeys no structure's laws gets no name, not even "magma".
- One structure is part of another if the other requires all of its laws. What an operation forms by itself isn't part of what two form together, so both are named.
- A lattice is the same whichever operation is its join, so it's named once, with the first.
- Reordering covers every order of three operands as well as commutativity. Repeating covers `(a ∘ b) ∘ b`, `(a ∘ a) ∘ b` and `(a ∘ b) ∘ a` as well as idempotence. A repeat in a law is the very same value, and only a job's plans drop one that's merely equal.
- A shortcut that uses an identity or an inverse is taken on every pair of tested values, with what was found. If that changes or loses an answer, the shortcut isn't safe, but the structure keeps its name. A pair that has no result leaves nothing to undo.
- With no samples, every law is untested, and so is a law that needs a second operation that wasn't given.
- A law whose identity wasn't found is untested if an operation that it uses has no answer for any two tested values. Otherwise its verdict is `no_identity`.
- If a loose equality lets several values be the identity, the first is reported, and every other law uses that one.
- An operation is called partial if it had no answer in some case of a law, in a mishap, or in a job's trial. That includes a plain answer, and a plan that comes after the trial's first failure. A candidate that was tried and dropped doesn't count, whether it came from a search or from the caller's inverse. Nor does a missing answer of that inverse, or an empty job's lack of a plain answer. But an empty job's starting value can make an operation partial.
- Wherever the words give two unequal results that read the same, they say beside them that they're unequal by the caller's equality, though shown alike.

### The caller's inverse
- Each operation may be given an inverse, which takes a value and may have no answer.
- Its answer for a tested value is that value's inverse, ahead of any that the search would find, if it gives the reported identity from both sides by the caller's equality.
- Otherwise that value's inverse is searched for. The inverses that were used for earlier values help that search, wherever they came from. A wrong answer doesn't, and nor does an answer for a later value.
- An answer for a tested value is wrong if there's a reported identity and the answer doesn't give it from both sides. Each operation's first such value and answer are reported, in code and in words, even if no group is named.
- A wrong answer makes undoing with that operation unsafe. Where that's the product, dividing is unsafe too, unless the value equals the addition's identity.
- If a shortcut is unsafe for several reasons, the words give a mishap, else a wrong answer, else a job's failure.
- It serves its own operation's `inverses` and `nonzero_inverses`, and not `complements`. A law whose identity wasn't found doesn't use it.
- The inverses that were used are the ones that are reported, and that undoing and dividing are taken with on the tested values, even if that has a mishap which another inverse wouldn't. They don't join the tested values.

### Jobs
- A job has operands, an operation (the first by default), at least 1 worker (4 by default), and perhaps a starting value. Its plain answer combines the operands left to right, with no starting value.
- Each job gets seven trials, which compare the answers of these plans, in this order, with the plain answer:
  - Regrouping: each cut into two runs, earliest first. Then shares for 2 up to the job's workers, leaving out empty ones. Then neighbors in pairs, round after round, carrying an odd last one.
  - Reordering: each operand moved to the end, earliest first. Then the reverse order.
  - Adjacent repeats: each operand taken twice in a row, earliest first. Then dropping all that equal the one before them in the job.
  - Late repeats: each operand taken again at the end, earliest first. Then dropping all that equal any earlier one in the job, even one that was dropped.
  - The identity: shares for 1 up to the job's workers, each of which starts from the reported identity, even if it has no operands.
  - The starting value: the same with that value. But first it has to leave each tested value unchanged, in their order, from the left and then from the right.
  - Undoing: the first 1, 2, … operands taken off the front of the plain answer, one at a time, leaving at least one. Then likewise off the end. Each is compared with the plain answer of the operands that are left. It uses only the caller's inverse, right or wrong, and a plan that needs an answer which that lacks is left out. With no plans or no plain answer, it's untested.
- The plans aren't every order, or every grouping.
- Shares are consecutive runs whose sizes differ by at most one, longer first. Each run is combined left to right, and then so are the runs' results.
- An empty job has no plans, but its starting value is still checked against the tested values. A trial that lacks its value is untested.
- A job for an operation that wasn't given has all seven trials untested, and the report's words say why.
- The equality is given a plan's answer and then the plain one, or an operand and then an earlier one.
- A trial is changed if some comparison gave unequal answers, else lost if in some just one side had an answer, else unchanged if any had two, else untested. Changed and lost are failures, and give the first such plan or tested value, with both results.
- A failure of regrouping rules out every shortcut that uses the operation, including the four that take both operations, whichever is the addition. Reordering rules out any order, adjacent repeats both shortcuts that skip repeats, late repeats ignoring duplicates, and the identity both starting from it and skipping zeros where that operation is the addition or the join. Undoing rules out undoing with that operation, and dividing where it's the product. The starting value rules out none.
- What regrouping, reordering or repeating did covers the failures of that operation's jobs. A change outranks a lost answer. Among equals, laws come first, then jobs in their order, then trials in theirs. A trial that didn't fail leaves it as the laws had it, even if that's untested.
- A job's operands and starting value don't join the tested values, and change no verdict, structure, identity, inverse or mishap.
- The report's words give each trial's outcome. For a failure they name the job, the plan and both results, counting from 1, and never list the job's operands. In code, jobs and operands are indexed from 0.
- A job of 10,000 checked integers with 16 workers takes a few seconds at most. A job of 10,000 one-element sets under union takes under 200 MiB.
