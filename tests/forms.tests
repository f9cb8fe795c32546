// Takes each shortcut in every way that a short run allows. The operation only writes down what it
// was asked, and the equality tells just two formulas apart, so no other case can give it away.

import algebra { Report, examine }
import ./helpers { just_samples }

const samples: List<Text> = ["e", "a", "b", "c"]

fn written(a: Text, b: Text) -> Text { "({a} {b})" }

fn folded(operands: [Text]) -> Text {
  var total = operands[0]
  for operand in operands[1..] { total = written(total, operand) }
  total
}

// Every sample is neutral, so the first is the identity.
fn telling_apart(plain: Text, taken: Text) -> Report<Text> {
  examine(
    samples,
    (a, b) => (a, b) != (plain, taken) and (a, b) != (taken, plain),
    written,
    just_samples,
  )
}

fn runs(length: Int) -> List<List<Text>> {
  List.filled_by(3.pow(length), code => {
    List.filled_by(length, at => samples[1 + code / 3.pow(at) % 3])
  })
}

test "nothing is refused if no answer changes" {
  expect telling_apart("", "").safe_shortcuts() == [
    :split_work,
    :any_order,
    :skip_adjacent_repeats,
    :ignore_duplicates,
    :start_from_identity,
    :undo,
  ]
}

test "any two orders of up to three operands are compared" {
  all = runs(each(2, 3))
  for run in all {
    for other in all.filter(other => other != run and other.sorted() == run.sorted()) {
      report = telling_apart(folded(run), folded(other))
      expect report.effect(:reordering) is :changed(_, _) and not report.is_safe(:any_order)
    }
  }
}

test "any one repeat among up to three operands is skipped" {
  for run in runs(each(2, 3)) {
    for at, operand in run {
      if not run[..at].has(operand) { continue }
      report = telling_apart(folded(run), folded(run[..at] + run[at + 1..]))
      expect report.effect(:repeating) is :changed(_, _) and not report.is_safe(:ignore_duplicates)
      expect report.is_safe(:skip_adjacent_repeats) == (run[at - 1] != operand)
    }
  }
}

test "two operands are shared in every way between one or two workers that start from the identity" {
  start = samples[..1]
  for run in runs(2) {
    shares = List.filled_by(3, at => written(folded(start + run[..at]), folded(start + run[at..])))
    for taken in shares + [folded(start + run)] {
      report = telling_apart(folded(run), taken)
      expect not report.is_safe(:start_from_identity)

      // The formula that's shown is the one that was taken.
      mishap = report.mishap(:start_from_identity) else panic("the laws passed")
      shown = mishap.move.left.replace("a", "A").replace("b", run[1]).replace("A", run[0])
      expect "({shown.replace(" ∘ ", " ")})" == taken
    }
  }
}
