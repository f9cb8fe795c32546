# algebra
Before you split a sum across workers or merge updates in any order, you need to know that your operation allows it. This Stet package helps you find out.

You pass in sample values, an equality and one or two operations. The package searches for identities and inverses, and tests the standard laws of algebra on the samples and on values built from them. Its report names the strongest structures that survive, such as a monoid or a ring, and the shortcuts that those make safe.

A report is evidence about the values that were tested, and not a proof about your operation. The package's own main rules are proved, such as that a structure is named only if all its laws passed. Its words, its speed and its memory are among the things that are only tested. [What's proved](#whats-proved) and [What's only tested](#whats-only-tested) give the details.

## Examining an operation
Create a program, and add the package to it. Replace PATH with the full path of this folder.

```sh
stet new sums tool empty
cd sums
stet add PATH me/algebra
```
Put this in src/main.stet, and run it with `stet run`. It asks whether a sum of floats may be rearranged.

```stet
import me/algebra

fn main() {
  report = algebra.examine([0.1, 0.2, 0.3], (a, b) => a == b, (a, b) => a + b)
  Console.print(report.describe("+"))
}
```
The report begins like this, and goes on with a line for each law:

```text
Tested on 3 samples and 13 built values. Other values may behave differently.

+ forms a commutative magma
  Regrouping changed an answer: with a = 0.1, b = 0.2, c = 0.3, (a + b) + c is 0.6000000000000001 but a + (b + c) is 0.6.
  Reordering changed an answer: with a = 0.2, b = 0.1, c = 0.3, (a + b) + c is 0.6000000000000001 but (a + c) + b is 0.6.
  Repeating changed an answer: with a = 0.1, a + a is 0.2 but a is 0.1.
```
So it isn't safe to sum floats in another grouping or order, and each line has operands that you can try yourself. Where a shortcut is safe, the report has a line such as "You may combine the operands in any order."

Your functions have to be pure. If your operation is partial, have it return none for operands outside its domain.

Use `examine_pair` for two operations. You can also ask a report questions, which suits a test:

```stet
import me/algebra

test "integers may be summed in any order, and factored" {
  report = algebra.examine_pair(
    [-1, 0, 1, 2],
    (a, b) => a == b,
    (a, b) => a.checked_add(b),
    (a, b) => a.checked_mul(b),
  )

  expect report.supports(:commutative_ring) and not report.supports(:field)
  expect report.is_safe(:any_order) and report.is_safe(:factor_out)
  expect report.identity(:second) == 1
}
```
demo/main.stet has more examples, including a merge with a hidden bug. In this folder, build it with `stet build demo/main.stet -o tmp/demo`, and run `tmp/demo`.

## Choosing samples
- **A report is about the values that were tested.** A refutation is final, but a pass is only evidence. So include ties, extremes, empty values and negatives. On `[3, 5]`, the identity of `max` is 3.
- **Built values grow.** By default two rounds each add up to 16, and a law then combines three of those, so a product can have 12 samples in it. Use checked arithmetic, since an operation that panics ends the call. To build more or fewer, pass `algebra.Options { rounds: 3, values_per_round: 40 }` after the operations.
- **A search only finds what can be built.** Built values need inverses too, unless you pass `rounds: 0`. Your operations may not be able to build 1/5 from your fractions, which are then named a commutative ring and not a field, unless you [give your own inverse](#giving-your-own-inverse).
- **The order of the samples matters.** It decides which values fit in a round, so it can change what's found, and with it a name or a shortcut. Put small ones first.
- **Every triple of values is tried,** so the work grows with the cube of their number. Checked sums and products of integers took 0.2 s with 100 samples, and 3.4 s with 300.

## Trying your real job
A law takes three operands, and your work may take thousands. So you can pass either call any number of `jobs`. A job has `operands`, an `operation` (`:first` by default), a number of `workers` (at least 1, and 4 by default), and optionally the value that they `start` from. Its plain answer combines the operands from left to right, with no starting value.

```stet
import me/algebra

fn main() {
  job = algebra.Job<i8> { operands: [20, 20, 20, 20, 20, 20, 20, -7, -7, -7], start: 0 }
  report =
    algebra.examine<i8>([5, -7, 20], (a, b) => a == b, (a, b) => a.saturating_add(b), jobs: [job])
  Console.print(report.describe("+"))
}
```
The samples still form a commutative semigroup, but no shortcut is safe, and the report says why:
```text
  Regrouping changed an answer: in job 1, the cut after operand 1 gives 119 but the plain answer is 106.
```
Each job gets [seven trials](#trials), each of which works out the answer by other plans and compares the results. A trial that fails rules out the shortcuts that depend on it. Jobs change no verdict, structure, identity or inverse, but an operation that has no answer in a trial is partial.

The number of calls to your functions grows with the square of the number of operands, and with the square of the number of workers. The time grows faster if a call takes longer as the answer grows.

| Job | Time when built by `stet build` |
|-|-|
| Adding checked integers, with 16 workers | 0.1 s for 10,000 operands, and 5 s for 100,000 |
| Adding ten of them, with 100,000 workers | 30 s |
| The union of one-element sets | 8 s for 10,000 |
| Joining short texts | 1 s for 2,000, and 14 s for 4,000 |

`stet test` doesn't optimize, and can be far slower. A trial holds only a few answers at a time, and one more for each doubling of the operands, so those sets took under 20 MiB.

## Giving your own inverse
The search only finds what your operations can build, and a sum of the samples below never reaches -7. If your code already has an inverse, pass it to `examine` as `inverse`, or to `examine_pair` as `first_inverse`, `second_inverse` or both.

```stet
import me/algebra

test "a sliding sum may drop its oldest value" {
  report = algebra.examine(
    [0, 1, -1, 7, 100],
    (a, b) => a == b,
    (a, b) => a.checked_add(b),
    inverse: a => a.checked_mul(-1),
  )

  expect report.supports(:abelian_group) and report.is_safe(:undo)
  expect report.inverses().has((100, -100))
}
```
- **Your answer comes ahead of the search's.** It's the one that's reported, and that undoing and dividing are taken with. It doesn't join the tested values.
- **Return none where there's no answer,** as for the reciprocal of zero, since an inverse that panics ends the call. That value's inverse is then searched for, with the help of the earlier values' inverses. It doesn't make the operation partial.
- **A wrong answer rules out undoing.** Each answer for a tested value has to give the reported identity from both sides, and `wrong_inverse()` and the report's words give the first that doesn't. For a product it rules out dividing too, unless the value equals the addition's identity. That value's inverse is still searched for, so a group may still be named.
- **Your inverse is also given your jobs' operands,** to [try undoing](#trials) on them. Each one that it answers for is taken off, so return none for a product's zero, or a job that has a zero can rule out dividing.
- **It serves two laws of its own operation,** `:inverses` and `:nonzero_inverses`, and only if their identities were found. The inverses for dividing are the `witnesses` of the product's finding for `:nonzero_inverses`.

## Reference
`examine(samples, equal, operation)` and `examine_pair(samples, equal, first, second)` both return a Report.

| On a Report | What it returns |
|-|-|
| `strongest()` | The strongest structures that each operation forms, and that the two form together |
| `supports(structure)` | Whether every law that the structure requires has passed |
| `effect(rearrangement)` | What `:regrouping`, `:reordering` or `:repeating` did: `:unchanged`, `:changed`, `:lost_answer` or `:untested`, or if it took a job to show it, `:changed_job` or `:lost_job_answer` |
| `is_safe(shortcut)`, `safe_shortcuts()` | Whether a shortcut is safe, or all those that are |
| `mishap(shortcut)` | A case in which a shortcut changed or lost an answer, though its structure's laws passed |
| `ruled_out_by(shortcut)` | The first failure of a job that rules a shortcut out |
| `ruled_out_by_inverse(shortcut)` | The first wrong answer of your inverse that rules a shortcut out |
| `wrong_inverse()` | The first tested `value` for which your inverse gave a wrong `answer` |
| `verdict(law)`, `has_passed(law)`, `finding(law)` | What became of one law. A finding also counts its cases |
| `identity()`, `inverses()` | The identity that was found, and the inverses that were used, whether yours or the search's |
| `is_partial()` | Whether the operation had no answer for some operands, which makes its structures partial ones |
| `outcome(job, trial)` | What became of one trial of the job with that index |
| `describe()`, `describe_with(show)` | The whole report in words. Pass the operations' symbols if you like |

Apart from `strongest` and the last two rows, each is about the first operation unless you pass `:second`. For a structure or a shortcut that takes both, pass the one that's the addition or the join.

### Verdicts
core/laws.stet lists the laws, and core/structures.stet lists the 26 structures, from semigroups to fields and Boolean algebras. Each law gets one of these verdicts.

| Verdict | Meaning |
|-|-|
| `:passed` | No case broke the law, and at least one was inside the domain |
| `:refuted(example)` | The example has the `operands`, and the unequal results `left` and `right` |
| `:one_sided(gap)` | The sides never disagreed, but for these operands only one had an answer |
| `:no_identity`, `:no_partner(value)` | The search found no identity, or no inverse or complement for this value |
| `:untested` | No case was inside the domain |

### Shortcuts
Each shortcut needs a structure whose laws have passed.

| Shortcut | What you may do | It needs |
|-|-|-|
| `:split_work` | Split the operands into runs, and combine the results in order | A semigroup |
| `:any_order` | Combine the operands in any order | A commutative semigroup |
| `:skip_adjacent_repeats` | Skip an operand that's the same as the one before | A band |
| `:ignore_duplicates` | Skip or reapply an operand that came at any earlier point | A band in which a late repeat changes nothing, such as a semilattice |
| `:start_from_identity` | Start each worker from the identity | A monoid |
| `:undo` | Take an operand off either end with its inverse | A group |
| `:factor_out` | Turn `a×b + a×c` into `a×(b + c)` | A semiring, a rng or a distributive lattice |
| `:skip_zeros` | Skip a product that has a zero in it | A semiring, a rng or a bounded lattice |
| `:drop_absorbed` | Turn `a ∨ (a ∧ b)` into `a` | A lattice |
| `:divide` | Undo a product by anything but zero | A division ring |

The laws aren't enough for `:start_from_identity`, `:undo`, `:skip_zeros` and `:divide`, since an identity or an inverse that's only close can pass them and still spoil the next step. So those four are also taken on every pair of tested values, and aren't safe if that has a mishap.

### Trials
A job's trials compare the answers of these plans with the plain one.

| Trial | Its plans, in order | A failure rules out |
|-|-|-|
| `:regrouping` | Each `:cut` into two runs, `:shares` for 2 up to the job's workers, and neighbors in `:pairs`, round after round | Every shortcut that uses the operation, by itself or with the other |
| `:reordering` | Each operand `:moved_to_end`, and then all `:reversed` | `:any_order` |
| `:adjacent_repeats` | Each operand `:taken_twice`, and then the job `:without_adjacent_repeats` | `:skip_adjacent_repeats` and `:ignore_duplicates` |
| `:late_repeats` | Each operand `:taken_again` at the end, and then the job `:without_repeats` | `:ignore_duplicates` |
| `:identity` | `:shares_from` the reported identity, for 1 up to the job's workers | `:start_from_identity`, and `:skip_zeros` where the operation is the addition or the join |
| `:starting_value` | The same from your value. But first it has to leave each tested value unchanged, as `:start_before` and `:start_after` | Nothing |
| `:undoing` | 1, 2, … operands `:off_front` with [your own inverse](#giving-your-own-inverse), and then `:off_end`, leaving at least one | `:undo`, and `:divide` where the operation is the product |

Shares are consecutive runs whose sizes differ by at most one, and the longer ones come first. A worker with no operands is left out, unless it has a value to start from.

Undoing takes the operands off the plain answer one at a time, and compares what it gets with the plain answer of those that are left. It uses your inverse's answers, right or wrong, and never the search's. A plan that needs an answer that yours lacks is left out. With no plans or no plain answer, the trial is untested.

| Outcome | Meaning |
|-|-|
| `:changed(comparison)` | A plan changed the answer. The comparison is the first such, and has the `job`, the `trial`, the `plan`, its `answer` and the one that was `expected` |
| `:lost(comparison)` | None did, but in this one just one side had an answer |
| `:unchanged` | Neither happened, and some comparison had two answers |
| `:untested` | None had an answer, or there was nothing to compare, as when a trial lacks its value or the job's operation wasn't given |

In code, jobs and operands are indexed from 0, so `:moved_to_end(0)` moves the first operand, and `:cut(1)` cuts after it. The report's words count from 1.

### Results that read the same
Two unequal results can read the same, and the words then add "(unequal by your equality, though shown alike)". Two NaNs do, and **`describe` shows negative zero as 0.** If your equality tells the zeros apart, show them your own way:

```stet
report.describe_with(x => if x.bits() == (-0.0).bits() { "-0" } else { "{x}" })
```

## What's proved
The proofs are checked for Ints, with any equality, any total or partial operations and any right or wrong inverses, so long as they don't panic. Other types run the same generic code, and are tested. The proofs stop at what a Report's methods return, and don't cover its words, or the time and memory that a call takes.

### Laws
- The tested values begin with all of your samples. Every law that applies to your operations gets a verdict, and no other law does.
- An equation, such as associativity, passes exactly when every choice of those values gives equal sides or no answer on both, and at least one gives answers. It's refuted exactly when some choice gives unequal answers, and untested exactly when none gives two answers. The same goes for annihilation, with the reported identity as its zero.
- A refuted law's operands give its two results, and those are unequal. A one-sided verdict's operands give its two sides, and just one has an answer.
- An identity is found whenever the tested values have one. A value is never said to lack an inverse or a complement that's among them. Every reported identity, inverse and complement works from both sides.
- If a law needs an identity that wasn't found, it's untested exactly when one of its operations never has an answer on the tested values. If its identities were found, a law about inverses or complements is untested only when no value needs one.

### Your own inverse
- If its answer for a value gives the reported identity from both sides, that value is never given another inverse, or said to have none.
- A wrong answer is never reported as an inverse.
- You're told of a wrong answer exactly when there's a reported identity and your inverse has one for a tested value. What you're told is such a value, with your answer for it.
- If undoing is called safe, none of your answers for the tested values is wrong. If dividing is, none of the product's is, except for values that equal the addition's identity.
- Changing your inverses changes no tested value and no identity.

### Structures
- A structure is named or supported only if every law that it requires passed, and it's supported whenever they all did.
- Every supported structure is named, or is part of one that is. No named structure is part of another.

### Shortcuts
- A rearrangement is reported as changed exactly when one of its laws was refuted or one of its trials was changed, and as unchanged exactly when its laws all passed and none of its trials failed. Otherwise it lost an answer exactly when a law was one-sided or a trial was lost. If a law and a job show the same thing, you're given the law.
- A shortcut is safe exactly when it has what the table of shortcuts says that it needs, had no mishap, and isn't ruled out by a failed trial or a wrong answer of your inverse. `:any_order` and the two that skip repeats also need their own laws of reordering or repeating.
- A mishap's operands are tested values, and give its two sides, which disagree.
- No shortcut is called safe if it changes or loses an answer on a short run of your samples. That covers just these runs, which core/promises.stet spells out:
  - `:split_work` and `:factor_out` take three operands, and `:drop_absorbed` takes two. `:any_order` takes two or three, in every order.
  - The two that skip repeats skip one operand out of two or three, which is the very same value as an earlier one. Skipping one that's only equal by your equality is tried just in jobs.
  - `:start_from_identity` gives two operands to one worker, or shares them between two.
  - `:skip_zeros` skips one of two terms. Its zero is the reported identity, and not just a value that's equal to it.
  - `:undo` and `:divide` take one of two operands off either end, with the reported inverse. That's the search's wherever yours has no answer.

### Jobs
- Each job gets its seven trials, with its own operation and inverse. A trial is changed exactly when one of its plans gives an unequal answer, and otherwise lost, unchanged or untested just as the table of outcomes says.
- A failure's plan is one of that trial's, and carrying it out on your operands gives the two results that are reported.
- If a plan changes or loses your job's answer, the shortcuts that its trial rules out aren't called safe, and its rearrangement isn't called unchanged. Undoing and dividing are tried on a job only as far as your inverse has answers.
- Adding jobs, anywhere in the list, makes no shortcut safe, and changes no tested value, finding or mishap.

### One operation or two
The two rules that compare calls, about changing inverses and adding jobs, are proved of `examine_pair`. `examine` tests the laws and tries the jobs with the same code.

`examine_pair` doesn't mix up your two functions: what it says of `:first` is about the first, and what it says of `:second` is about the second. That's proved of the equations that passed (apart from annihilation), the counterexamples, an operation that never answers, `identity()`, `inverses()`, your own inverses, the shortcuts and the jobs.

## What's only tested
- A safe shortcut should also work on longer runs of operands than the proofs cover. The tests take each on small tables, with an exact equality and every value as a sample. With a tolerance, small errors can add up over a longer run. The package looks for that only in your jobs, and only with the plans above, which aren't every grouping or every order.
- The failure that a trial, `effect` or `ruled_out_by` gives should be the first of its kind. To test that, jobs are compared with a slow model, on drawn tables and equalities. A script times a job of 10,000 operands.
- A job's memory shouldn't grow with its operands times the size of its answer. Scripts measure the peak for 10,000 sets, and for a job in which every result is large.
- Your inverse should change no outcome of the other six trials and no other law's finding, and one with no answers should be as good as none. Tests check those, which inverse the search finds where yours has no answer that works, and that the wrong answer you're given is the first. They compare the wrong answers and the two laws about inverses with a slow model, on drawn tables, equalities and inverses.
- Tests check which values are built, and that the search finds an identity, an inverse or a complement that's one step beyond them.
- They check that a counterexample is made of samples if it can be, that no name is listed twice, and that a lattice is named with the first operation.
- They check the counts of cases, `is_partial`, a structure's `requirements()`, and the report's wording.
- To see that the structures match the textbooks, tests compare them with plain definitions, and with the known counts of structures on three values.

To check the package yourself, run `stet prove --thorough` and then `stet test --thorough --scripts` in this folder. The tests are in tests/, and the scripts that measure time and memory are in test/, where Stet looks for scripts.
