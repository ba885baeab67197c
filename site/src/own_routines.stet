// A routine that she entered herself, as the browser keeps it.
import json { Json }
import unicode
import ./pairs { Pair }

pub const max_routines = 40
pub const max_name_length = 24

// Characters are counted as a reader would, so an accent isn't one more.
pub type Name = Text where 1 <= unicode.grapheme_count(it) <= max_name_length

pub fn name_from(typed: Str) -> Name? { Name.of(unicode.trim(typed)) }

// A newer routine has a higher `serial`, whatever has happened to the clock.
pub data OwnRoutine { gymnast: Name, colleague: Name, serial: Int, pair: Pair }
pub OwnRoutine is Json

pub fn has_room(kept: Map<Text, OwnRoutine>) -> Bool { kept.size < max_routines }

pub fn OwnRoutine.new(gymnast: Name, colleague: Name, kept: Map<Text, OwnRoutine>) -> OwnRoutine {
  claim every _, other in kept { other.serial < result.serial }

  serial = (kept.values().map(it => it.serial).max() else 0) + 1
  OwnRoutine { gymnast, colleague, serial, pair: Pair.empty() }
}

// Two tabs can give out one serial at the same moment, and then the ids settle it.
pub fn newest_first(kept: Map<Text, OwnRoutine>) -> List<(Text, OwnRoutine)> {
  kept.map((id, it) => (id, it)).sorted_by(((id, it)) => (it.serial, id[..])).reversed()
}
