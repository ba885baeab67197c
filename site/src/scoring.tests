import ./readings { Span }
import ./shorthand { Drawn, reading_from, reading_of }
import ./skills { Skill }

fn scored(text: Str) -> (Int, Int, Int) {
  credit = subtotals(reading_of(text))
  (credit.difficulty, credit.connection, credit.requirement)
}

test "an empty reading earns nothing" { expect scored("") == (0, 0, 0) }

test "one interruption costs both the bonus and the requirement, and a wobble costs neither" {
  expect scored("back_handspring+back_tuck") == (5, 1, 3)
  expect scored("back_handspring:wobble+back_tuck") == (5, 1, 3)
  expect scored("back_handspring:{each("pause", "step", "fall")}+back_tuck") == (5, 0, 0)
  expect scored("back_handspring back_tuck") == (5, 0, 0)
}

test "a fall breaks the connection into a skill too, but a pause after it doesn't" {
  expect scored("back_handspring+back_tuck:fall") == (5, 0, 0)
  expect scored("back_handspring+back_tuck:pause") == (5, 1, 3)
  expect scored("front_aerial:fall") == (4, 0, 0)
}

test "a repeat earns no difficulty, but still connects" {
  expect scored("layout_step_out+layout_step_out") == (3, 1, 3)
}

test "a downgrade can make a later skill a repeat" {
  expect scored("switch_ring switch_leap") == (8, 0, 0)
  expect scored("switch_ring:short switch_leap") == (3, 0, 0)
}

test "moving a repeat ahead of its twin moves the difficulty to it" {
  var reading = reading_of("back_tuck cartwheel back_tuck")
  reading.move(Span.one(2), 0, :apart)
  expect marks_of(reading).map(mark => (mark.number, mark.own.difficulty))
    == [(3, 3), (1, 0), (2, 1)]
}

test "a requirement is paid once, to the first row that meets it" {
  marks = marks_of(reading_of("full_turn:short wolf_turn:fall double_turn full_turn"))
  expect marks.map(mark => mark.own.requirement) == [0, 0, 3, 0]
}

// This scores a routine as a whole, with no thought of which row earns what.
test "the start value matches a plain model" (drawn: List<Drawn>) {
  reading = reading_from(drawn)
  var different = Set<Skill>(), met = Set<Requirement>(), bonuses = 0
  for at, entry in reading.entries {
    skill = entry.credited()
    different.add(skill)
    if entry.seen.fall { continue }
    if code.requirement_of_skill(skill, at == drawn.size - 1) is some(found) { met.add(found) }
    next = reading.entries.get(at + 1) else continue
    if not entry.joins_next or entry.seen.pause or entry.seen.step or next.seen.fall { continue }
    bonuses += code.connection_bonus(skill, next.credited())
    if code.requirement_of_pair(skill, next.credited()) is some(found) { met.add(found) }
  }

  difficulty = Skill.all.filter(skill => different.has(skill)).sum(skill => skill.grade.tenths)
  expect start_value(reading) == difficulty + bonuses + 3 * met.size
}
