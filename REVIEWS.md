# Reviews

## 2027-01-07, at b707c7b
Two bugs: one of memory, and a small one of wording. I found no wrong verdict, structure or outcome.

I added the package to a separate program, and built and released that. I tried:
- Known answers: the integers modulo 2 to 31, with either operation first and with right, wrong and missing inverses, and the lattices of divisors and of subsets.
- Odd values: NaN, infinity, -0.0, the least Int, optionals, and texts with quotes and line breaks. Also loose equalities, no samples, and an operation that never answers.
- Size: 300 samples with each kind of inverse, 100,000 operands, workers or jobs, and jobs of sets and of texts.

### Bugs
**1. A job of 10,000 small sets takes 12.5 GiB of memory.**
```stet
samples: List<Set<Int>> = [Set.of([1]), Set.of([2]), Set<Int>()]
job = algebra.Job<Set<Int>> { operands: List.filled_by(10000, i => Set.of([i])) }
report = algebra.examine(samples, (a, b) => a == b, (a, b) => a.union(b), jobs: [job])
```
- **Right:** the report, in megabytes. Merging updates is a use that SPEC.md names, jobs are meant for thousands of operands, and README.md warns only of time. A plain loop that carried out the same cuts, moves and repeats, and compared each with the plain answer, took 22 s and at most 13 MiB.
- **Seen:** the right shortcuts after 23 s, with a peak of 12,755 MiB, which is more than many laptops and CI machines have. The peak was 440 MiB for 2,000 operands, 1,764 MiB for 4,000 and 3,188 MiB for 5,000, so 20,000 would need about 50 GiB. I didn't run that one.

**2. `describe` writes -0.0 as 0, so its two unequal results can read the same.** This matters to a caller who compares floats by their bits, to get the same answer from every run.
```stet
report = algebra.examine([0.0, -0.0, 1.0], (a, b) => a.bits() == b.bits(), (a, b) => if b > a { b } else { a })
Console.print(report.describe("max"))
```
- **Right:** words that tell the two zeros apart. SPEC.md says that a refuted law comes with its operands and both unequal results, and rule 3 of NOTES.md that she can run them herself.
- **Seen:** `Reordering changed an answer: with a = 0, b = 0, a max b is 0 but b max a is 0.` Those operands refute nothing. With `a + b` as the operation, it says `The identity for these values is 0.`, though the identity is -0.0 and 0 isn't one. A job that starts from 0.0 then gets `0 + 0 gives 0 but the tested value is 0`.
- `verdict` and `identity` return the right values. Stet itself prints -0.0 as 0.

### For the owner to decide
These follow the rules as they're written, but could hurt a user.

1. **Should undoing be called safe when the caller's own inverse is wrong?** Take a checked sum on 0, 1, -1, with the inverse `a => -1 - a`, which is wrong for every value. The report names an abelian group and says "You may take an operand off either end with its inverse", with no warning, since the search's inverses were used. Her sliding window will use her own. This is the open question in NOTES.md, and I'd report the dropped answer.
2. **Should jobs try undoing and dividing?** No trial does. Take a saturating sum of signed bytes on 0, 1, -1, with negation and the job 100, 100, 100. Undoing is called safe, but taking the first operand off the job's answer gives 27, where the other two sum to 127. So it is for floats with the job 1e17, 1, 2, which gives 0 in place of 3.
3. **Is a repeat the very same value, or any equal one?** The laws take the first meaning, and jobs take both. Let the later write win, with writes equal if their values are, on the samples red at time 1, red at 3 and blue at 2. Both shortcuts that skip repeats are called safe, yet skipping the second red turns the answer from red to blue. Passing the same three as a job rules both out.
4. **Are minutes acceptable for a job whose answer grows?** Joining texts such as "line 17\n" with `a + b` took 1.2 s for 2,000 operands, 15 s for 4,000, and 291 s and 2.3 GiB for 10,000. README.md says that the work grows with the square of the operands, which is true only of the number of calls. Many workers are slow too, as it warns: 100,000 took 37 s on ten operands.

## 2027-01-07, second review, at dedeeed
I found no new bug. The code hasn't changed since the review above, so its two bugs are still open, and I didn't run them again.

I called the package from a separate program, and looked mostly at what README.md says is only tested:
- **The report's words, against an independent model in Python,** on 20,000 drawn cases with one or two tables, holes, loose equalities, options, inverses and jobs. I ran each of 141,000 printed counterexamples, gaps and mishaps from its own formula. I also compared the equations' verdicts, counts and choice of example, 120,000 trials with their first failures, and `is_partial`. I checked that built values are results of earlier ones, that no identity one step away is missed, and that no joint name is repeated. In five cases `is_partial` was true only through a later mishap, which the words don't show, and NOTES.md allows that. All else agreed.
- **Other types.** Each of those cases gave the same report as Ints, texts, optionals, recursive trees and frozen lists. Bloom filters of up to 1 MiB each also worked, with a job of 50.
- **What `describe` shows** for bytes, characters, decimals, durations, moments, records, variants, maps, control characters, and very long texts and lists. Nothing was cut short or run together.
- **Use from a caller's `stet test` and `stet run`,** with a job of 10,000 and with 100 samples. Both finish in seconds.
- **Known answers with two operations:** floats with negation and a reciprocal, shortest paths with infinity, wrapping bytes, and the ring of one value.

### For the owner to decide
These follow the rules as they're written. The first three could hurt a user.

1. **Should a job that refutes the identity also rule out skipping zeros?** Take `max` and `min`, as for widest paths, on 10, 100, 1000, with the job 1, 2 for `max`. The report says that starting from the identity 10 "gives 10 but the plain answer is 2". It goes on to say "You may skip a term a min b when a or b is the identity of max". Skipping the first of the terms 10 min 100, 1 min 100 and 2 min 100 gives 2 in place of 10, which is the very change that the job showed. I'd rule it out, in the spirit of rule 6 of NOTES.md. README.md warns that no plan undoes or divides, but none skips zeros, factors or absorbs either.
2. **Should a job be tried in some orders that are far from its own?** Take a saturating sum of signed bytes on 0, 1, -1, with the job 60, -60, 60, -60, 60, -60. The report says "Reordering changed no answer" and "You may combine the operands in any order". With the three 60s first, the answer is -53 in place of 0. Moving one operand or reversing them never brings like operands together, as sorting or grouping by key does. README.md says that the plans aren't every order.
3. **Should the report say when a round was cut short?** The order of the samples can decide whether a shortcut is safe, and not just a name. A saturating sum of signed bytes has no safe shortcut on 0, 1, -1, 2, -2, 3, -3, 25. On -3, 2, 1, -1, -2, 3, 0, 25, which are the same samples, splitting, any order and starting from the identity are all safe. Splitting was safe for 71 of 500 shuffles, so a test that takes its samples from an unordered source could pass or fail by chance. `values_per_round: 40` refutes that second order too, but nothing in the report says that the limit was reached.
4. **Can an empty job make an operation partial?** NOTES.md says that an empty job doesn't count, and also that a missing answer in any trial does. A checked sum of signed bytes on 0, 1 isn't partial, but becomes so with an empty job that starts from 127, since 127 + 1 has no answer. I think that the program is right, and that the note means an empty job's lack of a plain answer.
