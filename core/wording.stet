// Puts a report into words.

import ./jobs { Comparison, Trial, Tried }
import ./laws { Counterexample, Finding, Gap, Law, Operation }
import ./mishaps { Mishap }
import ./report { Report }
import ./shortcuts { Rearrangement, Shortcut }
import ./structures { Named }

// How the first and second operations are written.
pub data Symbols { first: Str, second: Str }

fn Symbols.of(self, operation: Operation) -> Str {
  if operation == :first { @first } else { @second }
}

// Writes a formula about `operation` with the caller's symbols.
fn Symbols.fill(self, formula: Str, operation: Operation) -> Text {
  var text = ""
  for char in formula.chars {
    match char {
      '∘' => text.add(@of(operation))
      '⋄' => text.add(@of(operation.other()))
      else => text.push_char(char)
    }
  }

  text
}

// Shows a value as a list would, which quotes a text, so that an empty one can be seen.
pub fn quoted<T: Shown + Owned + Copy>(value: T) -> Text {
  list: List<T> = [value]
  text = "{list}"
  text[1..text.size - 1]
}

pub fn describe<T: Owned + Copy>(report: Report<T>, symbols: Symbols, show: fn(T) -> Text) -> Text {
  samples = report.sample_count.with_noun("sample", "samples")
  built = (report.values.size - report.sample_count).with_noun("built value", "built values")
  var lines: List<Text> = ["Tested on {samples} and {built}. Other values may behave differently."]

  operations = Operation.all.filter(operation => report.finding(:identity, operation) is not none)
  for operation in operations { lines.append(summary(report, operation, symbols, show)) }
  if operations.size == 2 { lines.append(joint_summary(report, symbols, show)) }

  for index, job in report.jobs {
    missing = if operations.has(job.operation) { "" } else { ", which wasn't given" }
    lines.append(["", "Job {index + 1}, for {symbols.of(job.operation)}{missing}"])
    for trial in Trial.all {
      lines.push(row(trial.name, outcome_words(job.tried(trial), job.operation, symbols, show)))
    }
  }

  for operation in operations {
    lines.append(["", "Laws of {symbols.of(operation)}"])
    for finding in report.findings {
      if finding.operation != operation { continue }
      lines.push(row(finding.law.name, verdict_words(finding, symbols, show)))
    }
  }

  lines.join("\n")
}

const title_width: Int = Law.all.map(law => law.name.size).max() else 0

fn row(name: Str, text: Str) -> Text { "  {name.replace("_", " ").pad_end(title_width)}  {text}" }

fn summary<T: Owned + Copy>(
  report: Report<T>,
  operation: Operation,
  symbols: Symbols,
  show: fn(T) -> Text,
) -> List<Text> {
  names = report.strongest()
    .filter(named => named.operation == operation and not named.structure.is_joint())
    .map(named => title(named, report))

  var lines: List<Text> = ["", "{symbols.of(operation)} forms {listed(names)}"]
  if report.identity(operation) is some(identity) {
    lines.push("  The identity for these values is {show(identity)}.")
  }

  if report.wrong_inverse(operation) is some(wrong) {
    given = "{show(wrong.answer)}, for the value {show(wrong.value)}"
    lines.push(
      "  Your inverse's first wrong answer is {given}. The two don't give the identity from both sides."
    )
  }

  for rearrangement in Rearrangement.all {
    effect = match report.effect(rearrangement, operation) {
      :unchanged => "changed no answer"
      :changed(law, found) =>
        "changed an answer: {counterexample_words(law, operation, found, symbols, show)}"
      :lost_answer(law, gap) => "lost an answer: {gap_words(law, operation, gap, symbols, show)}"
      :changed_job(failure) => "changed an answer: {job_example(failure, operation, symbols, show)}"
      :lost_job_answer(failure) =>
        "lost an answer: {job_example(failure, operation, symbols, show)}"
      :untested => "is untested, as some form of it was never inside the domain"
    }

    lines.push("  {rearrangement.name[..1].upper_ascii()}{rearrangement.name[1..]} {effect}.")
  }

  for shortcut in Shortcut.all {
    if not shortcut.is_joint()
        and advice(report, shortcut, operation, symbols, show) is some(line) {
      lines.push(line)
    }
  }

  lines
}

fn joint_summary<T: Owned + Copy>(
  report: Report<T>,
  symbols: Symbols,
  show: fn(T) -> Text,
) -> List<Text> {
  names = report.strongest().filter(named => named.structure.is_joint()).map(named => {
    "{title(named, report)} ({symbols.fill("∘, ⋄", named.operation)})"
  })

  var lines: List<Text> = ["", "Together they form {listed(names)}"]
  for operation in Operation.all {
    for shortcut in Shortcut.all {
      if shortcut.is_joint() and advice(report, shortcut, operation, symbols, show) is some(line) {
        lines.push(line)
      }
    }
  }

  lines
}

// Returns none for a shortcut that the laws don't allow.
fn advice<T: Owned + Copy>(
  report: Report<T>,
  shortcut: Shortcut,
  operation: Operation,
  symbols: Symbols,
  show: fn(T) -> Text,
) -> Text? {
  action = symbols.fill(shortcut.advice(), operation)
  if report.is_safe(shortcut, operation) { return "  You may {action}." }

  if not report.laws_allow(shortcut, operation) { return none }

  reason = if report.mishap(shortcut, operation) is some(mishap) {
    mishap_example(mishap, symbols, show)
  } else if report.ruled_out_by_inverse(shortcut, operation) is some(wrong) {
    given = "{show(wrong.answer)} for the value {show(wrong.value)}"
    "your inverse for {symbols.of(wrong.operation)} gives the wrong answer {given}"
  } else {
    job_example(try report.ruled_out_by(shortcut, operation), operation, symbols, show)
  }

  "  It isn't safe to {action}: {reason}."
}

fn mishap_example<T: Owned + Copy>(
  mishap: Mishap<T>,
  symbols: Symbols,
  show: fn(T) -> Text,
) -> Text {
  move = mishap.move
  given = "a = {show(mishap.a)}, b = {show(mishap.b)}, {move.found} = {show(mishap.found)}"
  left = side(symbols.fill(move.left, mishap.operation), mishap.left, show)
  right = side(symbols.fill(move.right, mishap.operation), mishap.right, show)
  "with {given}, {left} but {right}{likeness(mishap.left, mishap.right, show)}"
}

fn title<T: Owned + Copy>(named: Named, report: Report<T>) -> Text {
  is_partial = report.is_partial(named.operation)
    or (named.structure.is_joint() and report.is_partial(named.operation.other()))

  name = named.structure.name.replace("_", " ").replace("boolean", "Boolean")
  if is_partial { return "a partial {name}" }
  if name[0] is 'a' | 'i' { "an {name}" } else { "a {name}" }
}

fn listed(names: [Text]) -> Text {
  if names.is_empty() { "no structure that could be confirmed" } else { names.join(" and ") }
}

fn verdict_words<T: Owned + Copy>(
  finding: Finding<T>,
  symbols: Symbols,
  show: fn(T) -> Text,
) -> Text {
  law = finding.law
  operation = finding.operation
  match finding.verdict {
    :passed => {
      skipped = if finding.skipped == 0 {
        ""
      } else {
        ", with {finding.skipped.with_commas()} more outside the domain"
      }

      "passed in {finding.tested.with_noun("case", "cases")}{skipped}"
    }
    :refuted(found) => "refuted: {counterexample_words(law, operation, found, symbols, show)}"
    :one_sided(gap) => "one-sided: {gap_words(law, operation, gap, symbols, show)}"
    :no_identity => if law != :identity {
      "needs an identity that wasn't found"
    } else {
      "none found"
    }
    :no_partner(value) => "none found for {show(value)}"
    :untested => "untested: no case was inside the domain"
  }
}

fn counterexample_words<T: Owned + Copy>(
  law: Law,
  operation: Operation,
  found: Counterexample<T>,
  symbols: Symbols,
  show: fn(T) -> Text,
) -> Text {
  example(law, operation, found.operands, found.left, found.right, symbols, show)
}

fn gap_words<T: Owned + Copy>(
  law: Law,
  operation: Operation,
  gap: Gap<T>,
  symbols: Symbols,
  show: fn(T) -> Text,
) -> Text {
  example(law, operation, gap.operands, gap.left, gap.right, symbols, show)
}

fn example<T: Owned + Copy>(
  law: Law,
  operation: Operation,
  operands: [T],
  left: T?,
  right: T?,
  symbols: Symbols,
  show: fn(T) -> Text,
) -> Text {
  names = if law is :left_annihilation | :right_annihilation { "az" } else { "abc" }
  given = List.filled_by(operands.size, at => "{Char(names[at])} = {show(operands[at])}")
  left_side = side(symbols.fill(law.left, operation), left, show)
  right_side = side(symbols.fill(law.right, operation), right, show)
  "with {given.join(", ")}, {left_side} but {right_side}{likeness(left, right, show)}"
}

fn side<T: Owned + Copy>(formula: Str, answer: T?, show: fn(T) -> Text) -> Text {
  if answer is some(value) { "{formula} is {show(value)}" } else { "{formula} has no answer" }
}

// What to say after two results that disagree, in case they read the same, as 0 and -0 do.
fn likeness<T: Owned + Copy>(left: T?, right: T?, show: fn(T) -> Text) -> Text {
  is_alike = left is some(a) and right is some(b) and show(a) == show(b)
  if is_alike { " (unequal by your equality, though shown alike)" } else { "" }
}

fn outcome_words<T: Owned + Copy>(
  tried: Tried<T>,
  operation: Operation,
  symbols: Symbols,
  show: fn(T) -> Text,
) -> Text {
  match tried.outcome {
    :unchanged => "unchanged"
    :changed(failure) => "changed: {job_example(failure, operation, symbols, show)}"
    :lost(failure) => "lost: {job_example(failure, operation, symbols, show)}"
    :untested => if tried.is_partial {
      "untested: neither side ever had an answer"
    } else {
      "untested: there was nothing to compare"
    }
  }
}

// Counts jobs and operands from 1.
fn job_example<T: Owned + Copy>(
  failure: Comparison<T>,
  operation: Operation,
  symbols: Symbols,
  show: fn(T) -> Text,
) -> Text {
  symbol = symbols.of(operation)
  plan = match failure.plan {
    :cut(at) => "the cut after operand {at}"
    :shares(workers) => "sharing among {workers} workers"
    :pairs => "combining neighbors in pairs"
    :moved_to_end(at) => "operand {at + 1} moved to the end"
    :reversed => "the reverse order"
    :taken_twice(at) => "operand {at + 1} taken twice in a row"
    :without_adjacent_repeats => "dropping each operand that equals the one before it"
    :taken_again(at) => "operand {at + 1} taken again at the end"
    :without_repeats => "dropping each operand that equals an earlier one"
    :shares_from(start, workers) =>
      "starting {workers.with_noun("worker", "workers")} from {show(start)}"
    :start_before(start, value) => "{show(start)} {symbol} {show(value)}"
    :start_after(start, value) => "{show(value)} {symbol} {show(start)}"
    :off_front(count) => "taking {count.with_noun("operand", "operands")} off the front"
    :off_end(count) => "taking {count.with_noun("operand", "operands")} off the end"
  }

  answer = if failure.answer is some(value) { "gives {show(value)}" } else { "has no answer" }
  target = match failure.plan {
    :start_before(_, _) | :start_after(_, _) => "tested value"
    :off_front(_) | :off_end(_) => "plain answer for the rest"
    else => "plain answer"
  }

  expected = if failure.expected is some(value) {
    "the {target} is {show(value)}"
  } else {
    "there's no {target}"
  }

  alike = likeness(failure.answer, failure.expected, show)
  "in job {failure.job + 1}, {plan} {answer} but {expected}{alike}"
}
