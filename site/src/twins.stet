// Twins are skills that were performed under one name. Nothing tells them apart but their order, so
// one judge's first is the other's first, whatever either of them observed on it.
import ./entries { Entry, Performance }
import ./readings { Reading, have_same_skills }
import ./skills { Skill }

part proofs/twins

// Whether the numbers match twins by their order: of any two, the same one is first in both.
pub spec fn are_matched(one: Reading, other: Reading) -> Bool {
  every later, second in one.entries {
    every earlier, first in one.entries {
      if earlier < later and first.performance.skill == second.performance.skill {
        other.index_of(first.number()) < other.index_of(second.number())
      }
    }
  }
}

// Whether two readings read the same, row for row.
pub spec fn read_alike(one: Reading, other: Reading) -> Bool {
  one.entries.size == other.entries.size
    and every at, entry in one.entries { entry.is_alike(other.entries[at]) }
}

// The rows of `other`, each with the number of the skill that it matches in `kept`. `Pair.new` says
// which reading is which.
pub fn matched_to(kept: Reading, other: Reading) -> Reading {
  proved require have_same_skills(kept, other)
  claim never panics
  claim read_alike(result, other)
  claim have_same_skills(kept, result) and are_matched(kept, result)

  proof same_names(kept, other)
  var unmatched = kept.performed(), list = List<Entry>()
  for done, entry in other.entries {
    invariant is_permutation(list.map(it => it.performance) + unmatched, kept.performed())
    invariant list.size == done and every at, it in list { it.is_alike(other.entries[at]) }
    invariant every skill: Skill {
      count_in(unmatched, skill) == count_in(other.performed()[done..], skill)
    }

    // Those that are left are in the order of `kept`, and come after any twin that has been
    // matched.
    invariant every later, second in unmatched {
      (every first in unmatched[..later] { is_before(first, second, kept) })
        and every first in list { keeps_turn(first.performance, second, kept) }
    }

    invariant every later, second in list {
      every first in list[..later] { keeps_turn(first.performance, second.performance, kept) }
    }

    prove count_in(unmatched, entry.performance.skill) > 0
    at = unmatched.find_where(it => it.skill == entry.performance.skill)
      else panic("the skill is from another routine")
    list.push(Entry { ..entry, performance: unmatched.remove(at) })
  }

  matched = Reading(list)
  prove unmatched.is_empty()
  proof readings.rearranging_keeps_skills(matched, kept, kept)
  matched
}

// Once their twins are matched, readings that read the same are the same.
pub proof fn equal_if_alike(one: Reading, other: Reading) {
  require have_same_skills(one, other) and are_matched(one, other)
  claim if read_alike(one, other) { one == other }

  if read_alike(one, other) { in_place_up_to(one.entries.size, one, other) }
}

// There's only one way to match twins. So a change that keeps their order keeps every number.
pub proof fn match_is_unique(mine: Reading, one: Reading, other: Reading) {
  require have_same_skills(mine, one) and are_matched(mine, one)
  require have_same_skills(mine, other) and are_matched(mine, other)
  claim if read_alike(one, other) { one == other }

  equal_if_alike(one, other)
}
