import ./outline
import ./shorthand { Drawn, reading_from, reading_of, row_of, text_of }

const routine = "full_turn round_off+back_tuck:pause+wolf_jump cartwheel"

fn after(change: Change, id: RowId) -> Text {
  var reading = reading_of(routine)
  _ = apply(edit reading, change, row_of(reading, id))
  text_of(reading)
}

test "nesting joins a skill or a series to what's above it" {
  expect after(:nest, :skill(5)) == "full_turn round_off+back_tuck:pause+wolf_jump+cartwheel"
  expect after(:nest, :series(2)) == "full_turn+round_off+back_tuck:pause+wolf_jump cartwheel"
  expect after(:nest, :skill(1)) fails Refusal.at_top
  expect after(:nest, :skill(3)) fails Refusal.already_nested
}

test "a split cuts just above the row" {
  expect after(:split, :skill(3)) == "full_turn round_off back_tuck:pause+wolf_jump cartwheel"
  expect after(:split, :observation(3, :pause))
    == "full_turn round_off+back_tuck:pause wolf_jump cartwheel"
  expect after(:split, :skill(2)) fails Refusal.nothing_to_split
}

test "a skill that's unnested stays where it was performed" {
  expect after(:unnest, :skill(2)) == "full_turn round_off back_tuck:pause+wolf_jump cartwheel"
  expect after(:unnest, :skill(3)) == "full_turn round_off back_tuck:pause wolf_jump cartwheel"
  expect after(:unnest, :series(2)) == "full_turn round_off back_tuck:pause wolf_jump cartwheel"
}

test "a skill moves within its series, or past a whole group" {
  expect after(:earlier, :skill(3)) == "full_turn back_tuck:pause+round_off+wolf_jump cartwheel"
  expect after(:later, :skill(3)) == "full_turn round_off+wolf_jump+back_tuck:pause cartwheel"
  expect after(:earlier, :skill(2)) == "round_off full_turn back_tuck:pause+wolf_jump cartwheel"
  expect after(:earlier, :skill(5)) == "full_turn cartwheel round_off+back_tuck:pause+wolf_jump"
  expect after(:later, :skill(1)) == "round_off+back_tuck:pause+wolf_jump full_turn cartwheel"
  expect after(:later, :skill(5)) fails Refusal.at_bottom
}

test "an observation moves to the next skill, and only some skills can be downgraded" {
  expect after(:earlier, :observation(3, :pause))
    == "full_turn round_off:pause+back_tuck+wolf_jump cartwheel"
  expect after(:toggle(:short), :skill(2)) fails Refusal.no_downgrade
}

test "the row that's selected after a change exists" (
  first: Drawn,
  rest: List<Drawn>,
  changes: List<(u8, Change)>,
) {
  var reading = reading_from([first] + rest)
  for (pick, change) in changes {
    rows = outline.rows_of(reading, [])
    selected = apply(edit reading, change, rows[pick % rows.size]) catch Refusal(_) { continue }
    expect outline.rows_of(reading, []).any(row => row.id == selected)
  }
}
