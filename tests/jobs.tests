// Each trial's plans, and what becomes of them.

import algebra { Comparison, Job, Plan, Trial, examine, examine_pair }
import ./helpers { byte_sum, is_close, same }

// Its answer spells out how it was worked out.
fn bracket(a: Text, b: Text) -> Text { "({a}{b})" }

fn letters(word: Str) -> List<Text> { word.char_list().map(letter => "{letter}") }

// Returns the first plan that gives this answer, by an equality that objects to no other answer.
fn plan_giving(answer: Str, job: Job<Text>, trial: Trial) -> Plan<Text>? {
  report = examine<Text>(
    [],
    (a, b) => if a.size == 1 { a == b } else { a != answer },
    bracket,
    jobs: [job],
  )
  if report.outcome(0, trial) is :changed(found) { found.plan } else { none }
}

test "regrouping makes each cut, then shares with the longer first, then pairs" {
  job = Job { operands: letters("abcdefg") }
  expect plan_giving("(a(((((bc)d)e)f)g))", job, :regrouping) == :cut(1)
  expect plan_giving("((((ab)c)d)((ef)g))", job, :regrouping) == :cut(4)
  expect plan_giving("((((((ab)c)d)e)f)g)", job, :regrouping) == :cut(6)
  expect plan_giving("((((ab)c)(de))(fg))", job, :regrouping) == :shares(3)
  expect plan_giving("((((ab)(cd))(ef))g)", job, :regrouping) == :shares(4)
  expect plan_giving("(((ab)(cd))((ef)g))", job, :regrouping) == :pairs

  five_shares = "(((((ab)(cd))e)f)g)"
  expect plan_giving(five_shares, job, :regrouping) is none
  expect plan_giving(five_shares, Job { ..job, workers: 9 }, :regrouping) == :shares(5)
}

test "reordering moves each operand to the end, and then reverses them" {
  job = Job { operands: letters("abcd") }
  expect plan_giving("(((bc)d)a)", job, :reordering) == :moved_to_end(0)
  expect plan_giving("(((ab)d)c)", job, :reordering) == :moved_to_end(2)
  expect plan_giving("(((ab)c)d)", job, :reordering) == :moved_to_end(3)
  expect plan_giving("(((dc)b)a)", job, :reordering) == :reversed
}

test "each operand is repeated, at once or at the end, and then the repeats are dropped" {
  job = Job { operands: letters("abba") }
  expect plan_giving("((((aa)b)b)a)", job, :adjacent_repeats) == :taken_twice(0)
  expect plan_giving("((((ab)b)b)a)", job, :adjacent_repeats) == :taken_twice(1)
  expect plan_giving("((ab)a)", job, :adjacent_repeats) == :without_adjacent_repeats
  expect plan_giving("((((ab)b)a)a)", job, :late_repeats) == :taken_again(0)
  expect plan_giving("((((ab)b)a)b)", job, :late_repeats) == :taken_again(1)
  expect plan_giving("(ab)", job, :late_repeats) == :without_repeats
}

test "an operand is dropped for being close to one that was dropped itself" {
  job = Job { operands: [1.0, 1.0008, 1.0016] }
  report = examine([1.0], is_close, (a, b) => max(a, b), jobs: [job])
  trial = each(Trial.adjacent_repeats, Trial.late_repeats)
  expect report.outcome(0, trial) is :changed(found) and found.answer == 1.0
}

test "every worker begins with the starting value, even one that has no operands" {
  job = Job<Text> { operands: letters("abc"), start: "s" }
  expect plan_giving("(((sa)b)c)", job, :starting_value) == :shares_from("s", 1)
  expect plan_giving("(((sa)b)(sc))", job, :starting_value) == :shares_from("s", 2)
  expect plan_giving("((((sa)(sb))(sc))s)", job, :starting_value) == :shares_from("s", 4)
}

test "the starting value is tried on both sides of each tested value, even for an empty job" {
  job = Job<Int> { operands: each([], [1, 2]), start: 9 }
  first_wins = examine([1, 2], same, (a, _) => a, jobs: [job])
  expect first_wins.outcome(0, :starting_value) == :changed(Comparison {
    job: 0,
    trial: :starting_value,
    plan: :start_before(9, 1),
    answer: 9,
    expected: 1,
  })

  last_wins = examine([1, 2], same, (_, b) => b, jobs: [job])
  expect last_wins.outcome(0, :starting_value) == :changed(Comparison {
    job: 0,
    trial: :starting_value,
    plan: :start_after(9, 1),
    answer: 9,
    expected: 1,
  })

  least = examine([1, 2], same, min, jobs: [job])
  expect least.outcome(0, :starting_value) == :unchanged
}

test "a starting value that has no answer with a built value loses it" {
  job = Job<Int> { operands: [1], start: 0 }
  report = examine([1], same, (a, b) => if (a, b) == (2, 0) { none } else { a + b }, jobs: [job])
  expect report.outcome(0, :starting_value) is :lost(found) and found.plan == :start_after(0, 2)
  expect report.is_partial() and not report.values.has(0)
}

test "a job starts from its own operation's identity" {
  job = Job { operands: [0], operation: :second }
  report = examine_pair([1, 2], same, min, max, jobs: [job, Job { operands: [5] }])
  expect report.outcome(0, :identity) is :changed(low) and low.plan == :shares_from(1, 1)
  expect report.outcome(1, :identity) is :changed(high) and high.plan == :shares_from(2, 1)
}

test "none is an operand and a starting value like any other" {
  job = Job<Int?> { operands: [none, 1, none, 2], start: some(none) }
  report = examine<Int?>([none, 1], same, (a, b) => some(a else b), jobs: [job])
  expect report.outcome(0, :starting_value) == :unchanged and not report.is_partial()
  expect report.outcome(0, :reordering) is :changed(found) and found.plan == :moved_to_end(1)
}

test "a change outranks an answer that an earlier plan lost" {
  job = Job { operands: [1, 2, 3, 4] }
  report = examine([0], same, (a, b) => if (a, b) == (2, 3) { none } else { a - b }, jobs: [job])
  expect report.outcome(0, :regrouping)
    == :changed(Comparison { job: 0, trial: :regrouping, plan: :cut(2), answer: 0, expected: -8 })
}

test "an answer is lost if a plan has one and the plain order doesn't" {
  job = Job<i8> { operands: [100, 100, -100] }
  report = examine<i8>([0], same, byte_sum, jobs: [job])
  expect report.outcome(0, :regrouping)
    == :lost(Comparison { job: 0, trial: :regrouping, plan: :cut(1), answer: 100, expected: none })
}

test "an operation is partial if a plan after the first change has no answer" {
  job = Job { operands: [1, 2, 3, 4] }
  report = examine([0], same, (a, b) => if (a, b) == (3, 4) { none } else { a - b }, jobs: [job])
  expect report.outcome(0, :regrouping) is :changed(Comparison { plan: :cut(1), .. })
  expect report.is_partial()
}

test "one operand is its own answer, and an empty job has none to lack" {
  jobs: List<Job<Int>> = [Job { operands: [7] }, Job { operands: [] }]
  report = examine([0], same, (a, b) => a - b, jobs: jobs)
  expect report.outcome(0, :regrouping) == :unchanged
  expect report.outcome(0, :reordering) == :unchanged
  expect Trial.all.all(trial => report.outcome(1, trial) == :untested) and not report.is_partial()
}

test "a job uses its own operation, and is untested if that wasn't given" {
  jobs: List<Job<Int>> = [
    Job { operands: [1, 2, 3] },
    Job { operands: [1, 2, 3], operation: :second },
  ]
  pair = examine_pair([0], same, (a, b) => a + b, (a, b) => a - b, jobs: jobs)
  expect pair.outcome(0, :regrouping) == :unchanged
  expect pair.outcome(1, :regrouping) is :changed(Comparison { job: 1, .. })

  alone = examine([0], same, (a, b) => a + b, jobs: jobs)
  expect Trial.all.all(trial => alone.outcome(1, trial) == :untested)
}
