import algebra { Job, examine, examine_pair }
import random
import ./drawn_jobs { drawn_job, drawn_samples, drawn_world, one_round }
import ./helpers { byte_sum, just_samples, same, shown_alike, sum }

test "a whole report, with texts in quotes" {
  words: List<Text> = ["", "x", "y"]
  expect examine(words, same, (a, b) => a + b, just_samples).describe("+") == """
    Tested on 3 samples and 0 built values. Other values may behave differently.

    + forms a monoid
      The identity for these values is "".
      Regrouping changed no answer.
      Reordering changed an answer: with a = "x", b = "y", a + b is "xy" but b + a is "yx".
      Repeating changed an answer: with a = "x", a + a is "xx" but a is "x".
      You may split the operands into runs, and combine the runs' results in order.
      You may start each worker from the identity, which also stands for an empty run.

    Laws of +
      associativity       passed in 27 cases
      commutativity       refuted: with a = "x", b = "y", a + b is "xy" but b + a is "yx"
      idempotence         refuted: with a = "x", a + a is "xx" but a is "x"
      identity            passed in 3 cases
      inverses            none found for "x"
      later swap          refuted: with a = "", b = "x", c = "y", (a + b) + c is "xy" but (a + c) + b is "yx"
      early swap          refuted: with a = "x", b = "y", c = "", (a + b) + c is "xy" but (b + a) + c is "yx"
      rotation            refuted: with a = "x", b = "", c = "y", (a + b) + c is "xy" but (b + c) + a is "yx"
      reversal            refuted: with a = "", b = "x", c = "y", (a + b) + c is "xy" but (c + b) + a is "yx"
      adjacent repeat     refuted: with a = "", b = "x", (a + b) + b is "xx" but a + b is "x"
      early repeat        refuted: with a = "x", b = "", (a + a) + b is "xx" but a + b is "x"
      late repeat         refuted: with a = "x", b = "", (a + b) + a is "xx" but a + b is "x"
    """
}

test "each operation keeps its symbol, whichever is the addition" {
  text = examine_pair([1, -1], same, (a, b) => a * b, (a, b) => a + b).describe("×", "+")
  expect text.contains("Together they form a commutative ring (+, ×)\n")
  expect text.contains("You may factor (a × b) + (a × c) into a × (b + c).")
  expect text.contains("with a = 1, b = 1, c = 1, a + (b × c) is 2 but (a + b) × (a + c) is 4")
  expect text.contains("with a = 1, z = 1, z + a is 2 but z is 1")
}

test "a partial operation is described as one" {
  never_nested = examine<u8>([100, 110], same, (a, b) => a.checked_add(b)).describe()
  expect never_nested.contains("∘ forms a partial commutative magma\n")
  expect never_nested.contains("Regrouping is untested")
  expect never_nested.contains("associativity       untested: no case was inside the domain")
  expect never_nested.contains(
    "commutativity       passed in 4 cases, with 21 more outside the domain"
  )

  expect examine<i8>([127, 1, -1], same, byte_sum)
    .describe("+")
    .contains(
      "lost an answer: with a = 127, b = 1, c = -1, (a + b) + c has no answer but a + (b + c) is 127"
    )
}

test "a law's line says when there's no identity, or an answer on just one side" {
  text = examine([1, 2], same, sum).describe("+")
  expect text.contains("\n  identity            none found\n")
  expect text.contains("\n  inverses            needs an identity that wasn't found\n")

  expect examine<i8>([127, 1, -1], same, byte_sum)
    .describe("+")
    .contains(
      "\n  associativity       one-sided: "
        + "with a = 127, b = 1, c = -1, (a + b) + c has no answer but a + (b + c) is 127\n"
    )
}

test "values can be shown in the caller's way" {
  text = examine([10, 11], same, (a, b) => a - b).describe_with(value => value.hex(2), "-")
  expect text.contains("- forms no structure that could be confirmed\n")
  expect text.contains("with a = 0a, a - a is 00 but a is 0a")
}

test "a report on no samples can be described" {
  expect examine<Int>([], same, max)
    .describe()
    .starts_with("Tested on 0 samples and 0 built values.")
}

test "each trial is described, and so is each shortcut that a job rules out" {
  jobs: List<Job<i8>> = [
    Job { operands: [100, 90, 80] },
    Job { operands: [-100, 100, 100], start: 1 },
  ]
  text = examine<i8>([0, 1, -1], same, byte_sum, jobs: jobs).describe("+")
  cut = "in job 2, the cut after operand 1 has no answer but the plain answer is 100"
  expect text.contains("+ forms a partial abelian group\n")
  expect text.contains("  Regrouping lost an answer: {cut}.\n")
  expect text.contains("  It isn't safe to combine the operands in any order: {cut}.\n")
  expect not text.contains("You may") and not text.contains("skip an operand")
  expect text.contains("""

    Job 1, for +
      regrouping          untested: neither side ever had an answer
      reordering          untested: neither side ever had an answer
      adjacent repeats    untested: neither side ever had an answer
      late repeats        untested: neither side ever had an answer
      identity            untested: neither side ever had an answer
      starting value      untested: there was nothing to compare
      undoing             untested: there was nothing to compare

    Job 2, for +
      regrouping          lost: {cut}
      reordering          lost: in job 2, operand 1 moved to the end has no answer but the plain answer is 100
      adjacent repeats    changed: in job 2, dropping each operand that equals the one before it gives 0 but the plain answer is 100
      late repeats        changed: in job 2, operand 1 taken again at the end gives 0 but the plain answer is 100
      identity            unchanged
      starting value      changed: in job 2, 1 + 0 gives 1 but the tested value is 0
      undoing             untested: there was nothing to compare

    Laws of +
    """)
}

test "each plan is named, counting from 1" {
  (answer, plan) = each(
    ("((((ab)c)(bb))(de))", "sharing among 3 workers"),
    ("(((ab)(cb))((bd)e))", "combining neighbors in pairs"),
    ("((((((ed)b)b)c)b)a)", "the reverse order"),
    ("(((((((ab)c)c)b)b)d)e)", "operand 3 taken twice in a row"),
    ("((((ab)c)d)e)", "dropping each operand that equals an earlier one"),
    ("(((((((sa)b)c)b)b)d)e)", "starting 1 worker from s"),
    ("(xs)", "x ∘ s"),
  )

  // The equality objects to just that answer.
  job = Job<Text> { operands: ["a", "b", "c", "b", "b", "d", "e"], start: "s" }
  report = examine<Text>(
    ["x"],
    (a, b) => if a.size == 1 { a == b } else { a != answer },
    (a, b) => "({a}{b})",
    just_samples,
    [job],
  )
  expect report
    .describe_with(text => text)
    .contains("changed: in job 1, {plan} gives {answer} but ")
}

test "a job's change is described where the laws changed nothing" {
  job = Job { operands: [0, 1, 2] }
  text =
    examine([0, 1, 2], same, (a, b) => if b == (a + 1) % 3 { b } else { a }, jobs: [job]).describe()
  expect text.contains("Regrouping changed an answer: with a = ")
  expect text.contains(
    "Repeating changed an answer: in job 1, operand 1 taken again at the end gives 0 but the plain answer is 2.\n"
  )
}

test "the words say when a job has no plain answer, or no operation" {
  job = Job<i8> { operands: [100, 100, -100] }
  jobs = [job, Job { ..job, operation: :second }]
  text = examine<i8>([0], same, byte_sum, jobs: jobs).describe()
  expect text.contains("the cut after operand 1 gives 100 but there's no plain answer")
  expect text.contains("Job 2, for ⋄, which wasn't given\n")
}

const zeros: List<F64> = [0.0, -0.0, 1.0]

fn same_bits(a: F64, b: F64) -> Bool { a.bits() == b.bits() }

// It keeps its left operand on a tie.
fn larger(a: F64, b: F64) -> F64 {
  if b > a { b } else { a }
}

test "the two zeros are said to be unequal, in a law and in a job" {
  expect examine(zeros, same_bits, larger)
    .describe("max")
    .contains(
      "Reordering changed an answer: with a = 0, b = 0, a max b is 0 but b max a is 0{shown_alike}.\n"
    )

  job = Job<F64> { operands: [1.0], start: 0.0 }
  expect examine(zeros, same_bits, (a, b) => a + b, jobs: [job])
    .describe("+")
    .contains("changed: in job 1, 0 + 0 gives 0 but the tested value is 0{shown_alike}\n")
}

test "negative zero can be shown as the README says" {
  report = examine(zeros, same_bits, larger)
  text = report.describe_with(x => if x.bits() == (-0.0).bits() { "-0" } else { "{x}" })
  expect text.contains("a ∘ b is 0 but b ∘ a is -0.\n") and not text.contains(shown_alike)
}

test "two NaNs are said to be unequal, in each law that they refute" {
  text = examine([0.0 / 0.0, 1.0], same, (a, b) => a + b).describe("+")
  refuted = text.lines().filter(line => line.contains("refuted: "))
  expect refuted.size == 10 and refuted.all(line => line.ends_with(" is NaN{shown_alike}"))
}

test "results that read differently get no such words" {
  expect examine([0.1, 0.2, 0.3], same, (a, b) => a + b).describe("+").starts_with("""
    Tested on 3 samples and 13 built values. Other values may behave differently.

    + forms a commutative magma
      Regrouping changed an answer: with a = 0.1, b = 0.2, c = 0.3, (a + b) + c is 0.6000000000000001 but a + (b + c) is 0.6.
      Reordering changed an answer: with a = 0.2, b = 0.1, c = 0.3, (a + b) + c is 0.6000000000000001 but (a + c) + b is 0.6.
      Repeating changed an answer: with a = 0.1, a + a is 0.2 but a is 0.1.
    """)
}

// Whether the line sets two results against each other, and they read the same.
fn reads_alike(line: Str) -> Bool {
  (left, after) = line.cut_text(" but ")
  right = after else return false
  ["<even>", "<odd>"].any(word => left.ends_with(word) and right.contains(word))
}

test "any line says that its results are shown alike just when they are" (seed: u64) {
  var rng = random.new(seed)
  for _ in 0..20 {
    samples = drawn_samples(edit rng)
    report = drawn_world(edit rng).examined(samples, one_round, [drawn_job(edit rng)])
    text = report.describe_with(value => if value % 2 == 0 { "<even>" } else { "<odd>" })
    for line in text.lines() { expect line.contains(shown_alike) == reads_alike(line) }
  }
}
