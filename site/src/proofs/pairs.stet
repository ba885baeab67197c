// Why two readings still have the same skills, once both have gained one.
part of pairs

spec fn has_gained(after: Reading, before: Reading, added: Performance, new: Int) -> Bool {
  0 <= new <= before.entries.size
    and after.entries.size == before.entries.size + 1
    and every at, entry in after.entries {
      entry.performance
        == if at == new {
          added
        } else {
          before.entries[if at < new { at } else { at - 1 }].performance
        }
    }
}

proof fn positions_after_adding(after: Reading, before: Reading, added: Performance, new: Int) {
  require has_gained(after, before, added, new) and before.index_of(added.number) == -1
  claim every number: Int {
    was = before.index_of(number)
    after.index_of(number)
      == if number == added.number { new } else if was < new { was } else { was + 1 }
  }

  prove every at, entry in before.entries {
    after.entries[if at < new { at } else { at + 1 }].performance == entry.performance
  }
}

proof fn adding_keeps_skills(
  one: Reading,
  old_one: Reading,
  other: Reading,
  old_other: Reading,
  added: Performance,
  here: Int,
  there: Int,
) {
  require have_same_skills(old_one, old_other) and old_one.index_of(added.number) == -1
  require has_gained(one, old_one, added, here) and has_gained(other, old_other, added, there)
  claim have_same_skills(one, other)

  positions_after_adding(one, old_one, added, here)
  positions_after_adding(other, old_other, added, there)
}
