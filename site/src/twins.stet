// Twins are skills that were performed under one name. Nothing tells them apart but their order, so
// one judge's first is the other's first, whatever either of them noted on it.
import ./readings { Reading }

// Whether the numbers match twins by their order: of any two, the same one is first in both.
pub spec fn are_matched(one: Reading, other: Reading) -> Bool {
  every later, second in one.entries {
    every earlier, first in one.entries {
      if earlier < later and first.performance.skill == second.performance.skill {
        other.index_of(first.number()) < other.index_of(second.number())
      }
    }
  }
}

// Whether two readings read the same, row for row. That's all but their numbers, which don't show.
pub spec fn read_alike(one: Reading, other: Reading) -> Bool {
  one.entries.size == other.entries.size and every at, entry in one.entries {
    beside = other.entries[at]
    entry.performance.skill == beside.performance.skill
      and entry.seen == beside.seen
      and entry.joins_next == beside.joins_next
  }
}

// Once their twins are matched, readings that read the same are the same.
pub proof fn equal_if_alike(one: Reading, other: Reading) {
  require readings.have_same_skills(one, other) and are_matched(one, other)
  claim if read_alike(one, other) { one == other }

  if read_alike(one, other) { in_place_up_to(one.entries.size, one, other) }
}

// If the first skill that's out of place were matched further down, it would have passed a twin.
proof fn in_place_up_to(end: Size, one: Reading, other: Reading) {
  require readings.have_same_skills(one, other) and are_matched(one, other)
  require read_alike(one, other) and end <= one.entries.size
  claim every at in 0..end { one.entries[at].number() == other.entries[at].number() }

  if end > 0 { in_place_up_to(end - 1, one, other) }
}
