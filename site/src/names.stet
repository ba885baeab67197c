// What the cards call each skill.
import ./readings { Reading }

// `mentioned` has the number of each skill that any card speaks of.
pub data Names { mine: Reading, mentioned: List<Int> }

pub fn Names.plain(self, number: Int) -> Text { @mine.entry(number).performance.skill.label }

// If the cards speak of two skills of one name, each gets its position in her outline.
pub fn Names.distinct(self, number: Int) -> Text {
  name = @plain(number)
  has_twin = @mentioned.any(other => other != number and @plain(other) == name)
  if has_twin { "{name} (your skill {@mine.position_of(number) + 1})" } else { name }
}

pub fn Names.lowercase(self, number: Int) -> Text { @distinct(number).lower_ascii() }
pub fn Names.the(self, number: Int) -> Text { "the {@lowercase(number)}" }
