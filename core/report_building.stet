// Builds a report, by testing the laws, taking the shortcuts that those allow, checking the
// caller's inverses and trying her jobs.

part of report

// Reports on all but the jobs.
pub fn test_laws<T: Owned + Copy>(
  samples: [T],
  operations: [Operation],
  options: Options,
  equal: pure fn(T, T) -> Bool,
  apply: pure fn(Operation, T, T) -> T?,
  invert: pure fn(Operation, T) -> T?,
) -> Report<T> {
  claim result.sample_count == samples.size and result.values.size >= samples.size
  claim identical(result.values[..samples.size], samples) and result.jobs.is_empty()
  claim identical(result.values, build_values(samples, operations, options, equal, apply))
  claim every finding in result.findings { is_true(finding, result.values, equal, apply) }
  claim every finding in result.findings { is_served(finding, result.values, equal, apply, invert) }
  claim identical(result.findings, test_every_law(result.values, operations, equal, apply, invert))
  claim covers(result, operations)

  // A safe shortcut's moves all work, and no shortcut is refused for a mishap that didn't happen.
  claim every move: Move {
    every op: Operation {
      if result.is_safe(move.shortcut, op) {
        always_works(move, op, result.found_for(move, op), result.values, equal, apply)
      }
    }
  }

  claim every shortcut: Shortcut {
    every op: Operation {
      if result.mishap(shortcut, op) is some(mishap) {
        is_real(mishap, result.found_for(mishap.move, op), result.values, equal, apply)
      }
    }
  }

  claim every op: Operation { result.knows_wrong_inverses(op, equal, apply, invert) }

  // What a caller most relies on, in terms of her own samples.
  claim every law: Law {
    every op: Operation {
      if law.arity > 0 and not law.is_joint and result.has_passed(law, op) {
        always_agree(law, op, samples, samples, samples, equal, apply)
      }
    }
  }

  claim every op: Operation {
    if result.identity(op) is some(e) { is_neutral(e, op, samples, equal, apply) }
  }

  values = build_values(samples, operations, options, equal, apply)
  findings = test_every_law(values, operations, equal, apply, invert)

  // An equation that holds for all the values holds for the samples among them.
  prove every found in findings {
    if found.law.arity > 0 and not found.law.is_joint and found.verdict is :passed {
      always_agree(found.law, found.operation, samples, samples, samples, equal, apply)
    }
  }

  // So does an identity.
  prove every found in findings {
    if found.law == :identity and found.witnesses.size > 0 {
      is_neutral(found.witnesses[0].1, found.operation, samples, equal, apply)
    }
  } by {
    unfold is_true(found, values, equal, apply)
  }

  partial = operations.filter(operation => lacks_answers(operation, findings, values, apply))
  var report = Report { values, sample_count: samples.size, findings, partial }
  report.mishaps = report.find_mishaps(equal, apply)
  report.wrong_inverses = report.check_inverse(:first, equal, apply, invert)
    + report.check_inverse(:second, equal, apply, invert)
  report
}

fn Report.check_inverse(
  self,
  operation: Operation,
  equal: pure fn(T, T) -> Bool,
  apply: pure fn(Operation, T, T) -> T?,
  invert: pure fn(Operation, T) -> T?,
) -> List<WrongInverse<T>> {
  zero = @identity(operation.other())
  find_wrong_inverses(operation, @values, @identity(operation), zero, equal, apply, invert)
}

// Makes the moves of each shortcut that the laws allow.
fn Report.find_mishaps(
  self,
  equal: pure fn(T, T) -> Bool,
  apply: pure fn(Operation, T, T) -> T?,
) -> List<Mishap<T>> {
  claim every mishap in result {
    is_real(mishap, @found_for(mishap.move, mishap.operation), @values, equal, apply)
  }

  claim every move: Move {
    every op: Operation { @works_or_has_mishap(move, op, result, equal, apply) }
  }

  passed = @passed_laws()
  var mishaps = List<Mishap<T>>()
  for done, operation in Operation.all {
    for at, move in Move.all {
      invariant every each: Move {
        every op: Operation {
          (Int(op), Int(each)) >= (done, at)
            or @works_or_has_mishap(each, op, mishaps, equal, apply)
        }
      }

      if not allows(passed, move.shortcut, operation) { continue }
      finding = @finding(move.law, move.subject(operation)) else panic("{move.law} has passed")
      if find_mishap(move, operation, finding.witnesses, @values, equal, apply) is some(mishap) {
        mishaps.push(mishap)
      }
    }
  }

  mishaps
}

// Adds the jobs with every trial untested, as those stay whose operation wasn't given.
pub fn list_jobs<T: Owned + Copy>(edit report: Report<T>, jobs: [Job<T>]) {
  claim report.shares_laws_with(old report) and every op: Operation { skips_jobs(report, jobs, op) }

  report.jobs = jobs.map(job => TriedJob<T> { operation: job.operation })
}

// Tries the jobs that are for one operation. `apply` and `invert` are the caller's own functions.
// A closure that chose between her two operations would make each step copy the total so far, where
// the compiler can otherwise update it in place. That made a union of sets ten times slower.
pub fn try_jobs<T: Owned + Copy>(
  edit report: Report<T>,
  jobs: [Job<T>],
  operation: Operation,
  equal: pure fn(T, T) -> Bool,
  apply: pure fn(T, T) -> T?,
  invert: pure fn(T) -> T?,
) {
  require report.jobs.size == jobs.size
  claim report.shares_laws_with(old report)
  claim every index, job in jobs {
    job.operation == operation or identical(report.jobs[index], (old report).jobs[index])
  }

  claim judges_jobs(report, jobs, operation, equal, apply, invert)

  identity = report.identity(operation)
  for index, job in jobs {
    if job.operation != operation { continue }
    report.jobs[index] = try_job(index, job, report.values, identity, equal, apply, invert)
  }
}
