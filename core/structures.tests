// Checks the strongest structures when these laws, and no others, have passed.
fn expect_just_the_strongest(laws: [Requirement]) {
  var passed = LawSet()
  for each in laws { passed.add(each.law, each.operation) }

  named = strongest(passed)
  for structure in Structure.all {
    for operation in Operation.all {
      candidate = Named { structure, operation }
      needs = candidate.requirements()
      includers = named.count(other => {
        other.structure.is_joint() == structure.is_joint()
          and Set.of(other.requirements()).has_all(Set.of(needs))
      })

      // None is missing, none is made up, and none is part of another.
      expect (includers > 0) == needs.all(need => laws.has(need))
      if named.has(candidate) { expect includers == 1 }
    }
  }
}

test "just the strongest are named, when the laws of any two structures have passed" {
  set_time_limit(120s)
  for at, one in every_named {
    for other in every_named[at..] {
      expect_just_the_strongest(one.requirements() + other.requirements())
    }
  }
}

test "just the strongest are named, whichever laws didn't pass" (failed: List<Requirement>) {
  laws = Operation.all.flat_map(operation => Law.all.map(law => Requirement { law, operation }))
  expect_just_the_strongest(laws.filter(each => not failed.has(each)))
}

test "no two structures require the same laws" {
  expect Set.of(Structure.all.map(structure => laws_of(structure))).size == Structure.all.size
}
