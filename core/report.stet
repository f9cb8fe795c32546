// What was found out about the caller's operations.

import ./definitions { is_allowed, is_formed, is_part_of }
import ./findings { lacks_answers, test_every_law }
import ./inverses { WrongInverse, find_wrong_inverses }
import ./job_meaning { has_failed, is_about, outcome_of, rules_out }
import ./job_promises { judges_jobs, skips_jobs }
import ./jobs { Comparison, Job, Outcome, Trial, TriedJob, try_job }
import ./laws { Finding, Law, Operation, Verdict }
import ./meaning {
  always_agree, always_works, inverse_rules_out, is_neutral, is_real, is_served, is_true,
  lists_wrong_inverses,
}
import ./mishaps { Mishap, Move, find_mishap }
import ./promises { covers }
import ./shortcuts { Effect, Rearrangement, Shortcut, allows }
import ./structures { LawSet, Named, Structure }
import ./values { Options, build_values }
import ./wording { Symbols }

pub type Report<T: Owned + Copy> {
  // What the laws were tested on: the samples, and then the values that were built from them.
  pub readonly values: List<T>,
  pub readonly sample_count: Size,
  pub readonly findings: List<Finding<T>>,
  // The operations that had no answer in some case of a law.
  partial: List<Operation>,
  mishaps: List<Mishap<T>> = [],
  internal wrong_inverses: List<WrongInverse<T>> = [],
  internal jobs: List<TriedJob<T>> = [],
}

// Reports on all but the jobs.
pub fn test_laws<T: Owned + Copy>(
  samples: [T],
  operations: [Operation],
  options: Options,
  equal: pure fn(T, T) -> Bool,
  apply: pure fn(Operation, T, T) -> T?,
  invert: pure fn(Operation, T) -> T?,
) -> Report<T> {
  claim result.sample_count == samples.size and result.values.size >= samples.size
  claim identical(result.values[..samples.size], samples) and result.jobs.is_empty()
  claim identical(result.values, build_values(samples, operations, options, equal, apply))
  claim every finding in result.findings { is_true(finding, result.values, equal, apply) }
  claim every finding in result.findings { is_served(finding, result.values, equal, apply, invert) }
  claim identical(result.findings, test_every_law(result.values, operations, equal, apply, invert))
  claim covers(result, operations)

  // A safe shortcut's moves all work, and no shortcut is refused for a mishap that didn't happen.
  claim every move: Move {
    every op: Operation {
      if result.is_safe(move.shortcut, op) {
        always_works(move, op, result.found_for(move, op), result.values, equal, apply)
      }
    }
  }

  claim every shortcut: Shortcut {
    every op: Operation {
      if result.mishap(shortcut, op) is some(mishap) {
        is_real(mishap, result.found_for(mishap.move, op), result.values, equal, apply)
      }
    }
  }

  claim every op: Operation { result.knows_wrong_inverses(op, equal, apply, invert) }

  // What a caller most relies on, in terms of her own samples.
  claim every law: Law {
    every op: Operation {
      if law.arity > 0 and not law.is_joint and result.has_passed(law, op) {
        always_agree(law, op, samples, samples, samples, equal, apply)
      }
    }
  }

  claim every op: Operation {
    if result.identity(op) is some(e) { is_neutral(e, op, samples, equal, apply) }
  }

  values = build_values(samples, operations, options, equal, apply)
  findings = test_every_law(values, operations, equal, apply, invert)

  // An equation that holds for all the values holds for the samples among them.
  prove every found in findings {
    if found.law.arity > 0 and not found.law.is_joint and found.verdict is :passed {
      always_agree(found.law, found.operation, samples, samples, samples, equal, apply)
    }
  }

  // So does an identity.
  prove every found in findings {
    if found.law == :identity and found.witnesses.size > 0 {
      is_neutral(found.witnesses[0].1, found.operation, samples, equal, apply)
    }
  } by {
    unfold is_true(found, values, equal, apply)
  }

  partial = operations.filter(operation => lacks_answers(operation, findings, values, apply))
  var report = Report { values, sample_count: samples.size, findings, partial }
  report.mishaps = report.find_mishaps(equal, apply)
  report.wrong_inverses = report.check_inverse(:first, equal, apply, invert)
    + report.check_inverse(:second, equal, apply, invert)
  report
}

fn Report.check_inverse(
  self,
  operation: Operation,
  equal: pure fn(T, T) -> Bool,
  apply: pure fn(Operation, T, T) -> T?,
  invert: pure fn(Operation, T) -> T?,
) -> List<WrongInverse<T>> {
  zero = @identity(operation.other())
  find_wrong_inverses(operation, @values, @identity(operation), zero, equal, apply, invert)
}

// Makes the moves of each shortcut that the laws allow.
fn Report.find_mishaps(
  self,
  equal: pure fn(T, T) -> Bool,
  apply: pure fn(Operation, T, T) -> T?,
) -> List<Mishap<T>> {
  claim every mishap in result {
    is_real(mishap, @found_for(mishap.move, mishap.operation), @values, equal, apply)
  }

  claim every move: Move {
    every op: Operation { @works_or_has_mishap(move, op, result, equal, apply) }
  }

  passed = @passed_laws()
  var mishaps = List<Mishap<T>>()
  for done, operation in Operation.all {
    for at, move in Move.all {
      invariant every each: Move {
        every op: Operation {
          (Int(op), Int(each)) >= (done, at)
            or @works_or_has_mishap(each, op, mishaps, equal, apply)
        }
      }

      if not allows(passed, move.shortcut, operation) { continue }
      finding = @finding(move.law, move.subject(operation)) else panic("{move.law} has passed")
      if find_mishap(move, operation, finding.witnesses, @values, equal, apply) is some(mishap) {
        mishaps.push(mishap)
      }
    }
  }

  mishaps
}

// Adds the jobs with every trial untested, as those stay whose operation wasn't given.
pub fn list_jobs<T: Owned + Copy>(edit report: Report<T>, jobs: [Job<T>]) {
  claim report.shares_laws_with(old report) and every op: Operation { skips_jobs(report, jobs, op) }

  report.jobs = jobs.map(job => TriedJob<T> { operation: job.operation })
}

// Tries the jobs that are for one operation. `apply` and `invert` are the caller's own functions.
// A closure that chose between her two operations would make each step copy the total so far, where
// the compiler can otherwise update it in place. That made a union of sets ten times slower.
pub fn try_jobs<T: Owned + Copy>(
  edit report: Report<T>,
  jobs: [Job<T>],
  operation: Operation,
  equal: pure fn(T, T) -> Bool,
  apply: pure fn(T, T) -> T?,
  invert: pure fn(T) -> T?,
) {
  require report.jobs.size == jobs.size
  claim report.shares_laws_with(old report)
  claim every index, job in jobs {
    job.operation == operation or identical(report.jobs[index], (old report).jobs[index])
  }

  claim judges_jobs(report, jobs, operation, equal, apply, invert)

  identity = report.identity(operation)
  for index, job in jobs {
    if job.operation != operation { continue }
    report.jobs[index] = try_job(index, job, report.values, identity, equal, apply, invert)
  }
}

// Whether the two differ in nothing but their jobs' trials.
pub spec fn Report.shares_laws_with(self, other: Report<T>) -> Bool {
  identical(self, Report { ..other, jobs: @jobs })
}

// Each value, with the identity or the inverse that a move uses for it.
pub spec fn Report.found_for(self, move: Move, operation: Operation) -> [(T, T)] {
  if @finding(move.law, move.subject(operation)) is some(found) { found.witnesses } else { [] }
}

pub spec fn Report.knows_wrong_inverses(
  self,
  op: Operation,
  equal: pure fn(T, T) -> Bool,
  apply: pure fn(Operation, T, T) -> T?,
  invert: pure fn(Operation, T) -> T?,
) -> Bool {
  lists_wrong_inverses(
    @wrong_inverses,
    op,
    @values,
    @identity(op),
    @identity(op.other()),
    equal,
    apply,
    invert,
  )
}

spec fn Report.works_or_has_mishap(
  self,
  move: Move,
  operation: Operation,
  mishaps: [Mishap<T>],
  equal: pure fn(T, T) -> Bool,
  apply: pure fn(Operation, T, T) -> T?,
) -> Bool {
  not is_allowed(move.shortcut, operation, (law, op) => @has_passed(law, op))
    or always_works(move, operation, @found_for(move, operation), @values, equal, apply)
    or any mishap in mishaps { mishap.move == move and mishap.operation == operation }
}

// Returns none for a law that needs an operation that wasn't given.
pub fn Report.finding(self, law: Law, operation: Operation = :first) -> read Finding<T>? {
  claim (result is none)
    == every found in @findings { found.law != law or found.operation != operation }
  claim if result is some(found) {
    found.law == law
      and found.operation == operation
      and any each in @findings { identical(each, found) }
  }

  @findings.first_where(found => found.law == law and found.operation == operation)
}

// A law that needs an operation that wasn't given is untested.
pub fn Report.verdict(self, law: Law, operation: Operation = :first) -> Verdict<T> {
  claim if @finding(law, operation) is some(found) {
    identical(result, found.verdict)
  } else {
    result is :untested
  }

  @finding(law, operation)?.verdict else :untested
}

pub fn Report.identity(self, operation: Operation = :first) -> T? {
  claim (result is not none)
    == (@finding(:identity, operation) is some(found) and found.witnesses.size > 0)

  finding = try @finding(:identity, operation)
  (_, identity) = try finding.witnesses.first()
  some(identity)
}

// Returns each value with its inverse, or nothing unless they all have one.
pub fn Report.inverses(self, operation: Operation = :first) -> List<(T, T)> {
  claim if @finding(:inverses, operation) is some(found) {
    identical(result, found.witnesses)
  } else {
    result.is_empty()
  }

  @finding(:inverses, operation)?.witnesses else []
}

// Returns the first tested value for which the caller's own inverse gave a wrong answer.
pub fn Report.wrong_inverse(self, operation: Operation = :first) -> read WrongInverse<T>? {
  claim if result is some(found) {
    found.operation == operation and any each in @wrong_inverses { identical(each, found) }
  } else {
    every each in @wrong_inverses { each.operation != operation }
  }

  @wrong_inverses.first_where(wrong => wrong.operation == operation)
}

pub fn Report.has_passed(self, law: Law, operation: Operation = :first) -> Bool {
  claim result == (@verdict(law, operation) is :passed)

  @finding(law, operation) is some(finding) and finding.verdict is :passed
}

fn Report.passed_laws(self) -> LawSet {
  claim every law: Law {
    every op: Operation { result.has(law, op) == @has_passed(law, op) }
  }

  var passed = LawSet()
  for at, law in Law.all {
    invariant every any_law: Law {
      every op: Operation {
        passed.has(any_law, op) == (Int(any_law) < at and @has_passed(any_law, op))
      }
    }

    if @has_passed(law, :first) { passed.add(law, :first) }
    if @has_passed(law, :second) { passed.add(law, :second) }
  }

  passed
}

// Whether every law that the structure requires has passed. If it takes two operations,
// `operation` is its addition or its join.
pub fn Report.supports(self, structure: Structure, operation: Operation = :first) -> Bool {
  claim result == is_formed(structure, operation, (law, op) => @has_passed(law, op))

  @passed_laws().supports(Named { structure, operation })
}

// Names the strongest structures that each operation forms, and that the two form together. There
// may be several, if none includes the others.
pub fn Report.strongest(self) -> List<Named> {
  claim every named in result { @supports(named.structure, named.operation) }
  claim every weak: Named {
    if @supports(weak.structure, weak.operation) {
      any strong in result { is_part_of(weak, strong) }
    }
  }

  claim every weak in result {
    every strong in result { weak == strong or not is_part_of(weak, strong) }
  }

  structures.strongest(@passed_laws())
}

// Whether the operation had no answer for some operands. If so, its structures are partial ones:
// their laws hold, but not every pair of values has a result.
pub fn Report.is_partial(self, operation: Operation = :first) -> Bool {
  @partial.has(operation)
    or @jobs.any(job => job.operation == operation and job.trials.any(tried => tried.is_partial))
    or @mishaps.any(mishap => {
      mishap.move.subject(mishap.operation) == operation
        and (mishap.left is none or mishap.right is none)
    })
}

// What became of a job's trial. `job` is an index into the jobs that were passed.
pub fn Report.outcome(self, job: Size, trial: Trial) -> Outcome<T> {
  require job < @jobs.size
  claim identical(result, outcome_of(@jobs[job], trial))

  @jobs[job].tried(trial).outcome
}

// Says whether regrouping, reordering or repeating operands changed any answer, in a law or a job.
// A change outranks a lost answer, and among equals the laws come first.
pub fn Report.effect(
  self,
  rearrangement: Rearrangement,
  operation: Operation = :first,
) -> Effect<T> {
  spec is_refuted = any law in rearrangement.laws { @verdict(law, operation) is :refuted(_) }
  spec is_one_sided = any law in rearrangement.laws { @verdict(law, operation) is :one_sided(_) }
  spec changes_job = any job in @jobs {
    any trial: Trial {
      is_about(job, trial, rearrangement, operation) and outcome_of(job, trial) is :changed(_)
    }
  }

  spec fails_job = any job in @jobs {
    any trial: Trial {
      is_about(job, trial, rearrangement, operation) and has_failed(job, trial)
    }
  }

  claim (result is :unchanged)
    == (not fails_job and every law in rearrangement.laws { @has_passed(law, operation) })
  claim (result is :changed(_, _)) == is_refuted
  claim (result is :changed_job(_)) == (changes_job and not is_refuted)
  claim (result is :lost_answer(_, _)) == (is_one_sided and not is_refuted and not changes_job)
  claim (result is :lost_job_answer(_))
    == (fails_job and not is_one_sided and not is_refuted and not changes_job)
  claim if result is :changed(law, found) { identical(@verdict(law, operation), :refuted(found)) }
  claim if result is :lost_answer(law, gap) { identical(@verdict(law, operation), :one_sided(gap)) }
  claim if result is :changed_job(found) {
    any job in @jobs {
      any trial: Trial {
        is_about(job, trial, rearrangement, operation)
          and identical(outcome_of(job, trial), :changed(found))
      }
    }
  }

  claim if result is :lost_job_answer(found) {
    any job in @jobs {
      any trial: Trial {
        is_about(job, trial, rearrangement, operation)
          and identical(outcome_of(job, trial), :lost(found))
      }
    }
  }

  var effect = @effect_in_laws(rearrangement, operation)
  if effect is :changed(_, _) { return effect }

  for job in @jobs {
    for trial in Trial.all {
      if job.operation != operation or trial.rearrangement != rearrangement { continue }
      match job.tried(trial).outcome {
        :changed(failure) => return :changed_job(failure)
        :lost(failure) => if effect is :unchanged | :untested { effect = :lost_job_answer(failure) }
        :unchanged | :untested => {}
      }
    }
  }

  effect
}

fn Report.effect_in_laws(self, rearrangement: Rearrangement, operation: Operation) -> Effect<T> {
  claim (result is :unchanged) == every law in rearrangement.laws { @has_passed(law, operation) }
  claim (result is :changed(_, _))
    == any law in rearrangement.laws { @verdict(law, operation) is :refuted(_) }
  claim if result is :changed(law, found) { identical(@verdict(law, operation), :refuted(found)) }
  claim if result is :lost_answer(law, gap) { identical(@verdict(law, operation), :one_sided(gap)) }
  claim result is not :changed_job(_) | :lost_job_answer(_)
  claim if result is :untested {
    every law in rearrangement.laws { @verdict(law, operation) is not :one_sided(_) }
  }

  var effect: Effect<T> = :unchanged
  for law in rearrangement.laws {
    match @verdict(law, operation) {
      :passed => {}
      :refuted(counterexample) => return :changed(law, counterexample)
      :one_sided(gap) => if effect is not :lost_answer(_, _) { effect = :lost_answer(law, gap) }
      :untested | :no_identity | :no_partner(_) => if effect is :unchanged { effect = :untested }
    }
  }

  effect
}

// Returns a case in which a shortcut changed or lost an answer, though the laws allow it.
pub fn Report.mishap(self, shortcut: Shortcut, operation: Operation = :first) -> read Mishap<T>? {
  claim if result is some(found) {
    found.move.shortcut == shortcut
      and found.operation == operation
      and any each in @mishaps { identical(each, found) }
  } else {
    every each in @mishaps {
      each.move.shortcut != shortcut or each.operation != operation
    }
  }

  @mishaps.first_where(mishap => mishap.move.shortcut == shortcut and mishap.operation == operation)
}

internal fn Report.laws_allow(self, shortcut: Shortcut, operation: Operation) -> Bool {
  allows(@passed_laws(), shortcut, operation)
}

// Returns the first failure of a job that rules a shortcut out, whether or not the laws allow it.
pub fn Report.ruled_out_by(
  self,
  shortcut: Shortcut,
  operation: Operation = :first,
) -> read Comparison<T>? {
  claim if result is some(found) {
    any job in @jobs {
      any trial: Trial {
        outcome = outcome_of(job, trial)
        rules_out(job, trial, shortcut, operation)
          and (identical(outcome, :changed(found)) or identical(outcome, :lost(found)))
      }
    }
  } else {
    every job in @jobs {
      every trial: Trial { not rules_out(job, trial, shortcut, operation) }
    }
  }

  for job in @jobs {
    for trial in Trial.all {
      if job.tried(trial).failure() is some(failure) and job.bears_on(trial, shortcut, operation) {
        return failure
      }
    }
  }

  none
}

// Returns the first wrong answer of the caller's inverses that rules a shortcut out, whether or not
// the laws allow it.
pub fn Report.ruled_out_by_inverse(
  self,
  shortcut: Shortcut,
  operation: Operation = :first,
) -> read WrongInverse<T>? {
  claim if result is some(found) {
    inverse_rules_out(found, shortcut, operation)
      and any each in @wrong_inverses { identical(each, found) }
  } else {
    every each in @wrong_inverses { not inverse_rules_out(each, shortcut, operation) }
  }

  @wrong_inverses.first_where(wrong => wrong.bears_on(shortcut, operation))
}

// Whether the structures that survived allow a shortcut, it had no mishap, and no job or wrong
// inverse rules it out. If it involves two operations, `operation` is the addition or the join.
pub fn Report.is_safe(self, shortcut: Shortcut, operation: Operation = :first) -> Bool {
  spec may_regroup = @effect(:regrouping, operation) is :unchanged
  spec has_no_mishap = @mishap(shortcut, operation) is none
  spec suits_inverses = every wrong in @wrong_inverses {
    not inverse_rules_out(wrong, shortcut, operation)
  }

  spec suits_jobs = every job in @jobs {
    every trial: Trial { not rules_out(job, trial, shortcut, operation) }
  }

  claim result
    == (is_allowed(shortcut, operation, (law, op) => @has_passed(law, op))
      and has_no_mishap
      and suits_inverses
      and suits_jobs)
  claim if result { may_regroup }
  claim if shortcut == :split_work { result == may_regroup }
  claim if shortcut == :any_order {
    result == (may_regroup and @effect(:reordering, operation) is :unchanged)
  }

  claim if shortcut == :ignore_duplicates {
    result == (may_regroup and @effect(:repeating, operation) is :unchanged)
  }

  @laws_allow(shortcut, operation)
    and @mishap(shortcut, operation) is none
    and @ruled_out_by_inverse(shortcut, operation) is none
    and @ruled_out_by(shortcut, operation) is none
}

pub fn Report.safe_shortcuts(self, operation: Operation = :first) -> List<Shortcut> {
  claim every shortcut: Shortcut { result.has(shortcut) == @is_safe(shortcut, operation) }

  Shortcut.all.filter(shortcut => @is_safe(shortcut, operation))
}

// Puts the whole report into words, with these symbols for the operations.
pub fn Report.describe<T: Owned + Copy + Shown>(self, first: Str = "∘", second: Str = "⋄") -> Text {
  @describe_with(value => wording.quoted(value), first, second)
}

// The same, for values that you'd rather show in your own way.
pub fn Report.describe_with(
  self,
  show: fn(T) -> Text,
  first: Str = "∘",
  second: Str = "⋄",
) -> Text {
  wording.describe(self, Symbols { first, second }, show)
}
