// What a report tells its caller about her jobs, for the claims on the public calls.

import ./job_meaning { has_failed, is_planned, judges_job, outcome_of, results }
import ./jobs { Job, Trial }
import ./laws { Operation }
import ./meaning { agree }
import ./mishaps { Move }
import ./plans { Plan }
import ./report { Report }
import ./shortcuts { Shortcut }

// The report has just these jobs, and each one for `op` is tried with this function and inverse.
pub spec fn judges_jobs<T: Owned + Copy>(
  report: Report<T>,
  jobs: [Job<T>],
  op: Operation,
  equal: pure fn(T, T) -> Bool,
  f: pure fn(T, T) -> T?,
  invert: pure fn(T) -> T?,
) -> Bool {
  report.jobs.size == jobs.size and every index, job in jobs {
    job.operation != op
      or judges_job(
        report.jobs[index],
        index,
        job,
        report.values,
        report.identity(op),
        equal,
        f,
        invert,
      )
  }
}

// The report has just these jobs, and each trial of one for `op` is untested.
pub spec fn skips_jobs<T: Owned + Copy>(report: Report<T>, jobs: [Job<T>], op: Operation) -> Bool {
  report.jobs.size == jobs.size and every index, job in jobs {
    tried = report.jobs[index]
    job.operation != op
      or (tried.operation == op and every trial: Trial { outcome_of(tried, trial) is :untested })
  }
}

// If a plan changes or loses the answer of a job for `op`, she's never told that its shortcut is
// safe, or that its rearrangement changed nothing.
pub spec fn heeds_jobs<T: Owned + Copy>(
  report: Report<T>,
  jobs: [Job<T>],
  op: Operation,
  equal: pure fn(T, T) -> Bool,
  f: pure fn(T, T) -> T?,
  invert: pure fn(T) -> T?,
) -> Bool {
  every job in jobs {
    every trial: Trial {
      every plan: Plan<T> {
        job.operation != op
          or not is_planned(plan, job, trial, report.values, report.identity(op), f, invert)
          or agree(results(plan, job, equal, f, invert), equal)
          or warns_of(report, plan, trial, op)
      }
    }
  }
}

spec fn warns_of<T: Owned + Copy>(
  report: Report<T>,
  plan: Plan<T>,
  trial: Trial,
  op: Operation,
) -> Bool {
  match plan {
    :cut(_) | :shares(_) | :pairs => {
      report.effect(:regrouping, op) is not :unchanged and every shortcut: Shortcut {
        uses_both = shortcut is :factor_out | :skip_zeros | :drop_absorbed | :divide
        not report.is_safe(shortcut, op)
          and not (uses_both and report.is_safe(shortcut, op.other()))
      }
    }
    :moved_to_end(_) | :reversed => {
      report.effect(:reordering, op) is not :unchanged and not report.is_safe(:any_order, op)
    }
    :taken_twice(_) | :without_adjacent_repeats => {
      report.effect(:repeating, op) is not :unchanged
        and not report.is_safe(:skip_adjacent_repeats, op)
        and not report.is_safe(:ignore_duplicates, op)
    }
    :taken_again(_) | :without_repeats => {
      report.effect(:repeating, op) is not :unchanged and not report.is_safe(:ignore_duplicates, op)
    }
    // Her own starting value belongs to no shortcut. A refuted identity spoils each one that's
    // taken with it.
    :shares_from(_, _) => trial == :starting_value or every move: Move {
      move.law != :identity or not report.is_safe(move.shortcut, op)
    }
    :start_before(_, _) | :start_after(_, _) => true
    :off_front(_) | :off_end(_) =>
      not report.is_safe(:undo, op) and not report.is_safe(:divide, op.other())
  }
}

// Whether each of `jobs` is somewhere in `all`.
pub spec fn are_among<T: Owned + Copy>(jobs: [Job<T>], all: [Job<T>]) -> Bool {
  every job in jobs {
    any each in all { identical(each, job) }
  }
}

// Whether every shortcut that `report` calls safe is one that `other` does.
pub spec fn is_no_bolder<T: Owned + Copy>(report: Report<T>, other: Report<T>) -> Bool {
  every shortcut: Shortcut {
    every op: Operation {
      not report.is_safe(shortcut, op) or other.is_safe(shortcut, op)
    }
  }
}

// The rest is steps of the proof.

pub proof fn jobs_are_heeded<T: Owned + Copy>(
  report: Report<T>,
  jobs: [Job<T>],
  op: Operation,
  equal: pure fn(T, T) -> Bool,
  f: pure fn(T, T) -> T?,
  invert: pure fn(T) -> T?,
) {
  require judges_jobs(report, jobs, op, equal, f, invert)
  claim heeds_jobs(report, jobs, op, equal, f, invert)
}

// Each trial for `op` that fails among `jobs` also fails among `all`.
pub proof fn failures_remain<T: Owned + Copy>(
  fewer: Report<T>,
  more: Report<T>,
  jobs: [Job<T>],
  all: [Job<T>],
  op: Operation,
  equal: pure fn(T, T) -> Bool,
  f: pure fn(T, T) -> T?,
  invert: pure fn(T) -> T?,
) {
  require more.shares_laws_with(fewer), are_among(jobs, all)
  require judges_jobs(fewer, jobs, op, equal, f, invert)
  require judges_jobs(more, all, op, equal, f, invert)
  claim every index, job in jobs {
    every trial: Trial {
      job.operation != op
        or not has_failed(fewer.jobs[index], trial)
        or any other in more.jobs { other.operation == op and has_failed(other, trial) }
    }
  }
}
