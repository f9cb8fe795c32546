// What was found out about the caller's operations, and the questions that she can ask of it.

part report_building, report_meaning

import ./definitions { is_allowed, is_formed, is_part_of }
import ./findings { lacks_answers, test_every_law }
import ./inverses { WrongInverse, find_wrong_inverses }
import ./job_meaning { has_failed, is_about, outcome_of, rules_out }
import ./job_promises { judges_jobs, skips_jobs }
import ./jobs { Comparison, Job, Outcome, Trial, TriedJob, try_job }
import ./laws { Finding, Law, Operation, Verdict }
import ./meaning {
  always_agree, always_works, inverse_rules_out, is_neutral, is_real, is_served, is_true,
  lists_wrong_inverses,
}
import ./mishaps { Mishap, Move, find_mishap }
import ./promises { covers }
import ./shortcuts { Effect, Rearrangement, Shortcut, allows }
import ./structures { LawSet, Named, Structure }
import ./values { Options, build_values }
import ./wording { Symbols }

pub type Report<T: Owned + Copy> {
  // What the laws were tested on: the samples, and then the values that were built from them.
  pub readonly values: List<T>,
  pub readonly sample_count: Size,
  pub readonly findings: List<Finding<T>>,
  // The operations that had no answer in some case of a law.
  partial: List<Operation>,
  mishaps: List<Mishap<T>> = [],
  internal wrong_inverses: List<WrongInverse<T>> = [],
  internal jobs: List<TriedJob<T>> = [],
}

// Returns none for a law that needs an operation that wasn't given.
pub fn Report.finding(self, law: Law, operation: Operation = :first) -> read Finding<T>? {
  claim (result is none)
    == every found in @findings { found.law != law or found.operation != operation }
  claim if result is some(found) {
    found.law == law
      and found.operation == operation
      and any each in @findings { identical(each, found) }
  }

  @findings.first_where(found => found.law == law and found.operation == operation)
}

// A law that needs an operation that wasn't given is untested.
pub fn Report.verdict(self, law: Law, operation: Operation = :first) -> Verdict<T> {
  claim if @finding(law, operation) is some(found) {
    identical(result, found.verdict)
  } else {
    result is :untested
  }

  @finding(law, operation)?.verdict else :untested
}

pub fn Report.identity(self, operation: Operation = :first) -> T? {
  claim (result is not none)
    == (@finding(:identity, operation) is some(found) and found.witnesses.size > 0)

  finding = try @finding(:identity, operation)
  (_, identity) = try finding.witnesses.first()
  some(identity)
}

// Returns each value with its inverse, or nothing unless they all have one.
pub fn Report.inverses(self, operation: Operation = :first) -> List<(T, T)> {
  claim if @finding(:inverses, operation) is some(found) {
    identical(result, found.witnesses)
  } else {
    result.is_empty()
  }

  @finding(:inverses, operation)?.witnesses else []
}

// Returns the first tested value for which the caller's own inverse gave a wrong answer.
pub fn Report.wrong_inverse(self, operation: Operation = :first) -> read WrongInverse<T>? {
  claim if result is some(found) {
    found.operation == operation and any each in @wrong_inverses { identical(each, found) }
  } else {
    every each in @wrong_inverses { each.operation != operation }
  }

  @wrong_inverses.first_where(wrong => wrong.operation == operation)
}

pub fn Report.has_passed(self, law: Law, operation: Operation = :first) -> Bool {
  claim result == (@verdict(law, operation) is :passed)

  @finding(law, operation) is some(finding) and finding.verdict is :passed
}

fn Report.passed_laws(self) -> LawSet {
  claim every law: Law {
    every op: Operation { result.has(law, op) == @has_passed(law, op) }
  }

  var passed = LawSet()
  for at, law in Law.all {
    invariant every any_law: Law {
      every op: Operation {
        passed.has(any_law, op) == (Int(any_law) < at and @has_passed(any_law, op))
      }
    }

    if @has_passed(law, :first) { passed.add(law, :first) }
    if @has_passed(law, :second) { passed.add(law, :second) }
  }

  passed
}

// Whether every law that the structure requires has passed. If it takes two operations,
// `operation` is its addition or its join.
pub fn Report.supports(self, structure: Structure, operation: Operation = :first) -> Bool {
  claim result == is_formed(structure, operation, (law, op) => @has_passed(law, op))

  @passed_laws().supports(Named { structure, operation })
}

// Names the strongest structures that each operation forms, and that the two form together. There
// may be several, if none includes the others.
pub fn Report.strongest(self) -> List<Named> {
  claim every named in result { @supports(named.structure, named.operation) }
  claim every weak: Named {
    if @supports(weak.structure, weak.operation) {
      any strong in result { is_part_of(weak, strong) }
    }
  }

  claim every weak in result {
    every strong in result { weak == strong or not is_part_of(weak, strong) }
  }

  structures.strongest(@passed_laws())
}

// Whether the operation had no answer for some operands. If so, its structures are partial ones:
// their laws hold, but not every pair of values has a result.
pub fn Report.is_partial(self, operation: Operation = :first) -> Bool {
  @partial.has(operation)
    or @jobs.any(job => job.operation == operation and job.trials.any(tried => tried.is_partial))
    or @mishaps.any(mishap => {
      mishap.move.subject(mishap.operation) == operation
        and (mishap.left is none or mishap.right is none)
    })
}

// What became of a job's trial. `job` is an index into the jobs that were passed.
pub fn Report.outcome(self, job: Size, trial: Trial) -> Outcome<T> {
  require job < @jobs.size
  claim identical(result, outcome_of(@jobs[job], trial))

  @jobs[job].tried(trial).outcome
}

// Says whether regrouping, reordering or repeating operands changed any answer, in a law or a job.
// A change outranks a lost answer, and among equals the laws come first.
pub fn Report.effect(
  self,
  rearrangement: Rearrangement,
  operation: Operation = :first,
) -> Effect<T> {
  spec is_refuted = any law in rearrangement.laws { @verdict(law, operation) is :refuted(_) }
  spec is_one_sided = any law in rearrangement.laws { @verdict(law, operation) is :one_sided(_) }
  spec changes_job = any job in @jobs {
    any trial: Trial {
      is_about(job, trial, rearrangement, operation) and outcome_of(job, trial) is :changed(_)
    }
  }

  spec fails_job = any job in @jobs {
    any trial: Trial {
      is_about(job, trial, rearrangement, operation) and has_failed(job, trial)
    }
  }

  claim (result is :unchanged)
    == (not fails_job and every law in rearrangement.laws { @has_passed(law, operation) })
  claim (result is :changed(_, _)) == is_refuted
  claim (result is :changed_job(_)) == (changes_job and not is_refuted)
  claim (result is :lost_answer(_, _)) == (is_one_sided and not is_refuted and not changes_job)
  claim (result is :lost_job_answer(_))
    == (fails_job and not is_one_sided and not is_refuted and not changes_job)
  claim if result is :changed(law, found) { identical(@verdict(law, operation), :refuted(found)) }
  claim if result is :lost_answer(law, gap) { identical(@verdict(law, operation), :one_sided(gap)) }
  claim if result is :changed_job(found) {
    any job in @jobs {
      any trial: Trial {
        is_about(job, trial, rearrangement, operation)
          and identical(outcome_of(job, trial), :changed(found))
      }
    }
  }

  claim if result is :lost_job_answer(found) {
    any job in @jobs {
      any trial: Trial {
        is_about(job, trial, rearrangement, operation)
          and identical(outcome_of(job, trial), :lost(found))
      }
    }
  }

  var effect = @effect_in_laws(rearrangement, operation)
  if effect is :changed(_, _) { return effect }

  for job in @jobs {
    for trial in Trial.all {
      if job.operation != operation or trial.rearrangement != rearrangement { continue }
      match job.tried(trial).outcome {
        :changed(failure) => return :changed_job(failure)
        :lost(failure) => if effect is :unchanged | :untested { effect = :lost_job_answer(failure) }
        :unchanged | :untested => {}
      }
    }
  }

  effect
}

fn Report.effect_in_laws(self, rearrangement: Rearrangement, operation: Operation) -> Effect<T> {
  claim (result is :unchanged) == every law in rearrangement.laws { @has_passed(law, operation) }
  claim (result is :changed(_, _))
    == any law in rearrangement.laws { @verdict(law, operation) is :refuted(_) }
  claim if result is :changed(law, found) { identical(@verdict(law, operation), :refuted(found)) }
  claim if result is :lost_answer(law, gap) { identical(@verdict(law, operation), :one_sided(gap)) }
  claim result is not :changed_job(_) | :lost_job_answer(_)
  claim if result is :untested {
    every law in rearrangement.laws { @verdict(law, operation) is not :one_sided(_) }
  }

  var effect: Effect<T> = :unchanged
  for law in rearrangement.laws {
    match @verdict(law, operation) {
      :passed => {}
      :refuted(counterexample) => return :changed(law, counterexample)
      :one_sided(gap) => if effect is not :lost_answer(_, _) { effect = :lost_answer(law, gap) }
      :untested | :no_identity | :no_partner(_) => if effect is :unchanged { effect = :untested }
    }
  }

  effect
}

// Returns a case in which a shortcut changed or lost an answer, though the laws allow it.
pub fn Report.mishap(self, shortcut: Shortcut, operation: Operation = :first) -> read Mishap<T>? {
  claim if result is some(found) {
    found.move.shortcut == shortcut
      and found.operation == operation
      and any each in @mishaps { identical(each, found) }
  } else {
    every each in @mishaps {
      each.move.shortcut != shortcut or each.operation != operation
    }
  }

  @mishaps.first_where(mishap => mishap.move.shortcut == shortcut and mishap.operation == operation)
}

internal fn Report.laws_allow(self, shortcut: Shortcut, operation: Operation) -> Bool {
  allows(@passed_laws(), shortcut, operation)
}

// Returns the first failure of a job that rules a shortcut out, whether or not the laws allow it.
pub fn Report.ruled_out_by(
  self,
  shortcut: Shortcut,
  operation: Operation = :first,
) -> read Comparison<T>? {
  claim if result is some(found) {
    any job in @jobs {
      any trial: Trial {
        outcome = outcome_of(job, trial)
        rules_out(job, trial, shortcut, operation)
          and (identical(outcome, :changed(found)) or identical(outcome, :lost(found)))
      }
    }
  } else {
    every job in @jobs {
      every trial: Trial { not rules_out(job, trial, shortcut, operation) }
    }
  }

  for job in @jobs {
    for trial in Trial.all {
      if job.tried(trial).failure() is some(failure) and job.bears_on(trial, shortcut, operation) {
        return failure
      }
    }
  }

  none
}

// Returns the first wrong answer of the caller's inverses that rules a shortcut out, whether or not
// the laws allow it.
pub fn Report.ruled_out_by_inverse(
  self,
  shortcut: Shortcut,
  operation: Operation = :first,
) -> read WrongInverse<T>? {
  claim if result is some(found) {
    inverse_rules_out(found, shortcut, operation)
      and any each in @wrong_inverses { identical(each, found) }
  } else {
    every each in @wrong_inverses { not inverse_rules_out(each, shortcut, operation) }
  }

  @wrong_inverses.first_where(wrong => wrong.bears_on(shortcut, operation))
}

// Whether the structures that survived allow a shortcut, it had no mishap, and no job or wrong
// inverse rules it out. If it involves two operations, `operation` is the addition or the join.
pub fn Report.is_safe(self, shortcut: Shortcut, operation: Operation = :first) -> Bool {
  spec may_regroup = @effect(:regrouping, operation) is :unchanged
  spec has_no_mishap = @mishap(shortcut, operation) is none
  spec suits_inverses = every wrong in @wrong_inverses {
    not inverse_rules_out(wrong, shortcut, operation)
  }

  spec suits_jobs = every job in @jobs {
    every trial: Trial { not rules_out(job, trial, shortcut, operation) }
  }

  claim result
    == (is_allowed(shortcut, operation, (law, op) => @has_passed(law, op))
      and has_no_mishap
      and suits_inverses
      and suits_jobs)
  claim if result { may_regroup }
  claim if shortcut == :split_work { result == may_regroup }
  claim if shortcut == :any_order {
    result == (may_regroup and @effect(:reordering, operation) is :unchanged)
  }

  claim if shortcut == :ignore_duplicates {
    result == (may_regroup and @effect(:repeating, operation) is :unchanged)
  }

  @laws_allow(shortcut, operation)
    and @mishap(shortcut, operation) is none
    and @ruled_out_by_inverse(shortcut, operation) is none
    and @ruled_out_by(shortcut, operation) is none
}

pub fn Report.safe_shortcuts(self, operation: Operation = :first) -> List<Shortcut> {
  claim every shortcut: Shortcut { result.has(shortcut) == @is_safe(shortcut, operation) }

  Shortcut.all.filter(shortcut => @is_safe(shortcut, operation))
}

// Puts the whole report into words, with these symbols for the operations.
pub fn Report.describe<T: Owned + Copy + Shown>(self, first: Str = "∘", second: Str = "⋄") -> Text {
  @describe_with(value => wording.quoted(value), first, second)
}

// The same, for values that you'd rather show in your own way.
pub fn Report.describe_with(
  self,
  show: fn(T) -> Text,
  first: Str = "∘",
  second: Str = "⋄",
) -> Text {
  wording.describe(self, Symbols { first, second }, show)
}
