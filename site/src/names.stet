// What the cards call her colleague, and each skill.
import ./pairs { Pair }

// `mentioned` has the number of each skill that any card speaks of.
pub data Names { pair: Pair, colleague: Text, mentioned: List<Int> }

// A skill has its name from the outlines. If those differ, it's named as it was performed.
pub fn Names.plain(self, number: Int) -> Text {
  own = @pair.mine.entry(number)
  is_agreed = own.credited() == @pair.theirs.entry(number).credited()
  if is_agreed { own.credited().label } else { own.performance.skill.label }
}

// If the cards speak of two skills of one name, each gets its position in her outline.
pub fn Names.distinct(self, number: Int) -> Text {
  name = @plain(number)
  has_twin = @mentioned.any(other => other != number and @plain(other) == name)
  if has_twin { "{name} (your skill {@pair.mine.position_of(number) + 1})" } else { name }
}

pub fn Names.lowercase(self, number: Int) -> Text { @distinct(number).lower_ascii() }
pub fn Names.the(self, number: Int) -> Text { "the {@lowercase(number)}" }
