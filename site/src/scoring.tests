import ./readings { Span }
import ./shorthand { Drawn, reading_from, reading_of }
import ./skills { Skill }

fn scored(text: Str) -> (Int, Int, Int) {
  credit = subtotals(reading_of(text))
  (credit.difficulty, credit.connection, credit.requirement)
}

test "an empty reading earns nothing" { expect scored("") == (0, 0, 0) }

test "one interruption costs both the bonus and the requirement, and a wobble costs neither" {
  expect scored("back_handspring+back_tuck") == (5, 1, 3)
  expect scored("back_handspring:wobble+back_tuck") == (5, 1, 3)
  expect scored("back_handspring:{each("pause", "step", "fall")}+back_tuck") == (5, 0, 0)
  expect scored("back_handspring back_tuck") == (5, 0, 0)
}

test "a fall breaks the connection into a skill too, but a pause after it doesn't" {
  expect scored("back_handspring+back_tuck:fall") == (5, 0, 0)
  expect scored("back_handspring+back_tuck:pause") == (5, 1, 3)
  expect scored("front_aerial:fall") == (4, 0, 0)
}

test "a repeat earns no difficulty, but still connects" {
  expect scored("layout_step_out+layout_step_out") == (3, 1, 3)
}

test "a downgrade can make a later skill a repeat" {
  expect scored("switch_ring switch_leap") == (8, 0, 0)
  expect scored("switch_ring:short switch_leap") == (3, 0, 0)
}

test "moving a repeat ahead of its twin moves the difficulty to it" {
  var reading = reading_of("back_tuck cartwheel back_tuck")
  reading.move(Span.one(2), 0, :apart)
  expect marks_of(reading).map(mark => (mark.number, mark.own.difficulty))
    == [(3, 3), (1, 0), (2, 1)]
}

test "a requirement is paid once, to the first row that meets it" {
  marks = marks_of(reading_of("full_turn:short wolf_turn:fall double_turn full_turn"))
  expect marks.map(mark => mark.own.requirement) == [0, 0, 3, 0]
}

test "a missed skill isn't a first appearance, and its observations count for nothing" {
  expect scored("back_tuck:missed back_tuck") == (3, 0, 0)
  expect scored("front_aerial:missed") == (0, 0, 0)
  expect scored("round_off+split_jump:missed:{each("pause", "step", "fall")}+back_tuck")
    == (5, 1, 3)
}

test "the neighbors of a missed skill connect past it, if both are in its series" {
  expect scored("round_off+split_jump:missed+full_turn:missed+back_tuck") == (5, 1, 3)
  expect scored("round_off:pause+split_jump:missed+back_tuck") == (5, 0, 0)
  expect scored("round_off+split_jump:missed+back_tuck:fall") == (5, 0, 0)
  expect scored("round_off+split_jump:missed back_tuck") == (5, 0, 0)
  expect scored("round_off split_jump:missed+back_tuck") == (5, 0, 0)
}

test "a dismount is last if all that follows it was missed" {
  expect scored("double_tuck stride_leap:missed") == (4, 0, 3)
  expect scored("double_tuck stride_leap:missed wolf_jump") == (5, 0, 0)
}

fn without_missed(take reading: Reading) -> Reading {
  while reading.entries.find_where(entry => entry.seen.missed) is some(at) { reading.remove(at) }
  reading
}

test "every skill earns just what it would with the missed ones removed" (
  drawn: List<(Drawn, Bool)>,
) {
  var reading = reading_from(drawn.map(it => it.0))
  for at, (_, is_missed) in drawn { reading.observe(at, :missed, is_missed) }
  counted = marks_of(reading).filter(mark => not reading.entry(mark.number).seen.missed)
  expect counted == marks_of(without_missed(reading))
  expect subtotals(reading) == subtotals(without_missed(reading))
}

// This scores a routine as a whole, with no thought of which row earns what.
test "the start value matches a plain model" (drawn: List<Drawn>) {
  reading = without_missed(reading_from(drawn))
  last = reading.entries.size - 1
  var different = Set<Skill>(), met = Set<Requirement>(), bonuses = 0
  for at, entry in reading.entries {
    skill = entry.credited()
    different.add(skill)
    if entry.seen.fall { continue }
    if code.requirement_of_skill(skill, at == last) is some(found) { met.add(found) }
    next = reading.entries.get(at + 1) else continue
    if not entry.joins_next or entry.seen.pause or entry.seen.step or next.seen.fall { continue }
    bonuses += code.connection_bonus(skill, next.credited())
    if code.requirement_of_pair(skill, next.credited()) is some(found) { met.add(found) }
  }

  difficulty = Skill.all.filter(skill => different.has(skill)).sum(skill => skill.grade.tenths)
  expect start_value(reading_from(drawn)) == difficulty + bonuses + 3 * met.size
}
