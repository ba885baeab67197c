// Her own readings of the samples, as the browser keeps them between visits.
import json { Json }
import ./entries { Entry }
import ./pairs { Pair }
import ./readings { Reading, have_same_skills }
import ./samples { Routine }
import ./twins { read_alike }

pub data Notebook { pages: Map<Text, List<Entry>> = Map() }
pub Notebook is Json

pub fn Notebook.write(edit self, routine: Routine, reading: Reading) {
  claim @pages.get(routine.name) == reading.entries
  claim every name, entries in old @pages { name == routine.name or @pages.get(name) == entries }

  @pages[routine.name] = reading.entries
}

// What was saved may be from another version of the page, so it's only used if it still fits.
pub fn Notebook.reading_of(self, routine: Routine) -> Reading {
  claim have_same_skills(result, routine.sample().theirs)

  // Her work is kept if it has the routine's skills, and no downgrade that the code doesn't have.
  claim if @pages.get(routine.name) is some(entries)
      and is_permutation(Reading(entries).performed(), routine.sample().mine.performed())
      and (every entry in entries { not entry.seen.short or entry.can_have(:short) }) {
    result == Reading(entries)
  }

  original = routine.sample().mine
  saved = Reading(@pages.get(routine.name) else return original)
  if not fits(saved, original) { return original }
  proof readings.rearranging_keeps_skills(saved, original, routine.sample().theirs)
  saved
}

pub fn Notebook.pair_of(self, routine: Routine) -> Pair {
  claim result.mine == @reading_of(routine)
  claim read_alike(result.theirs, routine.sample().theirs)

  Pair(:mine, @reading_of(routine), routine.sample().theirs)
}

fn fits(saved: Reading, original: Reading) -> Bool {
  saved.performed().sorted_by(it => it.number) == original.performed().sorted_by(it => it.number)
    and saved.entries.all(entry => not entry.seen.short or entry.can_have(:short))
}
