// Why twins can always be matched, and in just one way.
part of twins

spec fn count_in(list: [Performance], skill: Skill) -> Int { list.count(it => it.skill == skill) }

// Both judges have as many skills of each name.
proof fn same_names(one: Reading, other: Reading) {
  require have_same_skills(one, other)
  claim every skill: Skill {
    count_in(one.performed(), skill) == count_in(other.performed(), skill)
  }

  prove one.performed().all_distinct(it => it) and other.performed().all_distinct(it => it)
  prove every it in one.performed() { other.performed().has(it) }
  prove every it in other.performed() { one.performed().has(it) }
  prove is_permutation(one.performed(), other.performed())
}

spec fn is_before(first: Performance, second: Performance, reading: Reading) -> Bool {
  reading.index_of(first.number) < reading.index_of(second.number)
}

spec fn keeps_turn(first: Performance, second: Performance, reading: Reading) -> Bool {
  first.skill != second.skill or is_before(first, second, reading)
}

// If the first skill that's out of place were matched further down, it would have passed a twin.
proof fn in_place_up_to(end: Size, one: Reading, other: Reading) {
  require have_same_skills(one, other) and are_matched(one, other)
  require read_alike(one, other) and end <= one.entries.size
  claim every at in 0..end { one.entries[at].number() == other.entries[at].number() }

  if end > 0 { in_place_up_to(end - 1, one, other) }
}
