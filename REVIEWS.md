# Reviews

## 2027-01-07, at b707c7b
Two bugs: one of memory, and a small one of wording. I found no wrong verdict, structure or outcome.

I added the package to a separate program, and built and released that. I tried:
- Known answers: the integers modulo 2 to 31, with either operation first and with right, wrong and missing inverses, and the lattices of divisors and of subsets.
- Odd values: NaN, infinity, -0.0, the least Int, optionals, and texts with quotes and line breaks. Also loose equalities, no samples, and an operation that never answers.
- Size: 300 samples with each kind of inverse, 100,000 operands, workers or jobs, and jobs of sets and of texts.

### Bugs
**1. A job of 10,000 small sets takes 12.5 GiB of memory.**
```stet
samples: List<Set<Int>> = [Set.of([1]), Set.of([2]), Set<Int>()]
job = algebra.Job<Set<Int>> { operands: List.filled_by(10000, i => Set.of([i])) }
report = algebra.examine(samples, (a, b) => a == b, (a, b) => a.union(b), jobs: [job])
```
- **Right:** the report, in megabytes. Merging updates is a use that SPEC.md names, jobs are meant for thousands of operands, and README.md warns only of time. A plain loop that carried out the same cuts, moves and repeats, and compared each with the plain answer, took 22 s and at most 13 MiB.
- **Seen:** the right shortcuts after 23 s, with a peak of 12,755 MiB, which is more than many laptops and CI machines have. The peak was 440 MiB for 2,000 operands, 1,764 MiB for 4,000 and 3,188 MiB for 5,000, so 20,000 would need about 50 GiB. I didn't run that one.

**2. `describe` writes -0.0 as 0, so its two unequal results can read the same.** This matters to a caller who compares floats by their bits, to get the same answer from every run.
```stet
report = algebra.examine([0.0, -0.0, 1.0], (a, b) => a.bits() == b.bits(), (a, b) => if b > a { b } else { a })
Console.print(report.describe("max"))
```
- **Right:** words that tell the two zeros apart. SPEC.md says that a refuted law comes with its operands and both unequal results, and rule 3 of NOTES.md that she can run them herself.
- **Seen:** `Reordering changed an answer: with a = 0, b = 0, a max b is 0 but b max a is 0.` Those operands refute nothing. With `a + b` as the operation, it says `The identity for these values is 0.`, though the identity is -0.0 and 0 isn't one. A job that starts from 0.0 then gets `0 + 0 gives 0 but the tested value is 0`.
- `verdict` and `identity` return the right values. Stet itself prints -0.0 as 0.

### For the owner to decide
These follow the rules as they're written, but could hurt a user.

1. **Should undoing be called safe when the caller's own inverse is wrong?** Take a checked sum on 0, 1, -1, with the inverse `a => -1 - a`, which is wrong for every value. The report names an abelian group and says "You may take an operand off either end with its inverse", with no warning, since the search's inverses were used. Her sliding window will use her own. This is the open question in NOTES.md, and I'd report the dropped answer.
2. **Should jobs try undoing and dividing?** No trial does. Take a saturating sum of signed bytes on 0, 1, -1, with negation and the job 100, 100, 100. Undoing is called safe, but taking the first operand off the job's answer gives 27, where the other two sum to 127. So it is for floats with the job 1e17, 1, 2, which gives 0 in place of 3.
3. **Is a repeat the very same value, or any equal one?** The laws take the first meaning, and jobs take both. Let the later write win, with writes equal if their values are, on the samples red at time 1, red at 3 and blue at 2. Both shortcuts that skip repeats are called safe, yet skipping the second red turns the answer from red to blue. Passing the same three as a job rules both out.
4. **Are minutes acceptable for a job whose answer grows?** Joining texts such as "line 17\n" with `a + b` took 1.2 s for 2,000 operands, 15 s for 4,000, and 291 s and 2.3 GiB for 10,000. README.md says that the work grows with the square of the operands, which is true only of the number of calls. Many workers are slow too, as it warns: 100,000 took 37 s on ten operands.
