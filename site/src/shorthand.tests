// A short way to write readings in tests. In "split_leap:pause+split_jump full_turn", a plus joins
// two skills in a series, and a colon adds an observation.
import ./calls { Call }
import ./entries { Entry, Observation, Performance, Seen }
import ./gap
import ./outline { Row, RowId }
import ./readings { Reading }
import ./skills { Skill }

// Skills are numbered by their positions, from 1.
pub fn reading_of(text: Str) -> Reading {
  var list = List<Entry>()
  for group in text.words() {
    words = group.split('+').list()
    for i, word in words {
      parts = word.split(':').list()
      skill = Skill.from_name(parts[0]) else panic("no such skill")
      var seen = Seen {}
      for name in parts[1..] {
        seen.set(Observation.from_name(name) else panic("no such word"), true)
      }

      performance = Performance { number: list.size + 1, skill }
      list.push(Entry { performance, seen, joins_next: i + 1 < words.size })
    }
  }

  Reading(list)
}

pub fn text_of(reading: Reading) -> Text {
  var text = ""
  for entry in reading.entries {
    text.add(entry.performance.skill.name)
    for observation in Observation.all {
      if entry.seen.has(observation) { text.add(":{observation.name}") }
    }

    text.add(if entry.joins_next { "+" } else { " " })
  }

  text.trim()
}

// What a generated test draws for each skill. With one observation at most, many connections hold.
pub data Drawn { skill: Skill, observation: Observation?, joins_next: Bool }

pub fn reading_from(drawn: [Drawn]) -> Reading {
  var list = List<Entry>()
  for i, it in drawn {
    var entry = Entry {
      performance: Performance { number: i + 1, skill: it.skill },
      joins_next: it.joins_next,
    }

    if it.observation is some(seen) and entry.can_have(seen) { entry.seen.set(seen, true) }
    list.push(entry)
  }

  Reading(list)
}

pub fn row_of(reading: Reading, id: RowId) -> Row {
  outline.rows_of(reading, []).first_where(row => row.id == id) else panic("no such row")
}

// README.md's rule for twins: matched skills have one name, and as many of that name before them.
pub fn name_and_turn(reading: Reading, number: Int) -> (Skill, Int) {
  skill = reading.entry(number).performance.skill
  (skill, reading.performed()[..reading.position_of(number)].count(it => it.skill == skill))
}

// Each call on which two readings differ, in the order of the cards, and the tenths that it's
// charged.
pub fn traced(mine: Str, theirs: Str) -> List<(Call, Int)> {
  gap.charges_of(reading_of(mine), reading_of(theirs)).map(charge => (charge.call, charge.tenths))
}
