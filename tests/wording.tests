import algebra { Options, examine, examine_pair }
import ./helpers { same }

test "a whole report, with texts in quotes" {
  words: List<Text> = ["", "x", "y"]
  expect examine(words, same, (a, b) => a + b, Options { rounds: 0 }).describe("+") == """
    Tested on 3 samples and 0 built values. Other values may behave differently.

    + forms a monoid
      The identity for these values is "".
      Regrouping changed no answer.
      Reordering changed an answer: with a = "x", b = "y", a + b is "xy" but b + a is "yx".
      Repeating changed an answer: with a = "x", a + a is "xx" but a is "x".
      You may split the operands into runs, and combine the runs' results in order.
      You may start each worker from the identity, which also stands for an empty run.

    Laws of +
      associativity       passed in 27 cases
      commutativity       refuted: with a = "x", b = "y", a + b is "xy" but b + a is "yx"
      idempotence         refuted: with a = "x", a + a is "xx" but a is "x"
      identity            passed in 3 cases
      inverses            none found for "x"
      later swap          refuted: with a = "", b = "x", c = "y", (a + b) + c is "xy" but (a + c) + b is "yx"
      early swap          refuted: with a = "x", b = "y", c = "", (a + b) + c is "xy" but (b + a) + c is "yx"
      rotation            refuted: with a = "x", b = "", c = "y", (a + b) + c is "xy" but (b + c) + a is "yx"
      reversal            refuted: with a = "", b = "x", c = "y", (a + b) + c is "xy" but (c + b) + a is "yx"
      adjacent repeat     refuted: with a = "", b = "x", (a + b) + b is "xx" but a + b is "x"
      early repeat        refuted: with a = "x", b = "", (a + a) + b is "xx" but a + b is "x"
      late repeat         refuted: with a = "x", b = "", (a + b) + a is "xx" but a + b is "x"
    """
}

test "each operation keeps its symbol, whichever is the addition" {
  text = examine_pair([1, -1], same, (a, b) => a * b, (a, b) => a + b).describe("×", "+")
  expect text.contains("Together they form a commutative ring (+, ×)\n")
  expect text.contains("You may factor (a × b) + (a × c) into a × (b + c).")
  expect text.contains("with a = 1, b = 1, c = 1, a + (b × c) is 2 but (a + b) × (a + c) is 4")
  expect text.contains("with a = 1, z = 1, z + a is 2 but z is 1")
}

test "a partial operation is described as one" {
  never_nested = examine<u8>([100, 110], same, (a, b) => a.checked_add(b)).describe()
  expect never_nested.contains("∘ forms a partial commutative magma\n")
  expect never_nested.contains("Regrouping is untested")
  expect never_nested.contains("associativity       untested: no case was inside the domain")
  expect never_nested.contains(
    "commutativity       passed in 4 cases, with 21 more outside the domain"
  )

  expect examine<i8>([127, 1, -1], same, (a, b) => a.checked_add(b))
    .describe("+")
    .contains(
      "lost an answer: with a = 127, b = 1, c = -1, (a + b) + c has no answer but a + (b + c) is 127"
    )
}

test "values can be shown in the caller's way" {
  text = examine([10, 11], same, (a, b) => a - b).describe_with(value => value.hex(2), "-")
  expect text.contains("- forms no structure that could be confirmed\n")
  expect text.contains("with a = 0a, a - a is 00 but a is 0a")
}

test "a report on no samples can be described" {
  expect examine<Int>([], same, max)
    .describe()
    .starts_with("Tested on 0 samples and 0 built values.")
}
