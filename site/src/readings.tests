import ./shorthand { reading_of, text_of }

const routine = "full_turn round_off+back_tuck:pause+wolf_jump cartwheel"

fn moved(from: Size, to: Size, gap: Size, attachment: Attachment) -> Text {
  var reading = reading_of(routine)
  reading.move(Span { from, to }, gap, attachment)
  text_of(reading)
}

test "a group is a whole series, or a skill that stands alone" {
  reading = reading_of(routine)
  expect reading.group_at(0) == Span { from: 0, to: 1 }
  expect reading.group_at(each(1, 2, 3)) == Span { from: 1, to: 4 }
  expect reading.group_at(4) == Span { from: 4, to: 5 }
}

test "a series closes up behind a skill that leaves it" {
  expect moved(2, 3, 0, :apart) == "back_tuck:pause full_turn round_off+wolf_jump cartwheel"
  expect moved(3, 4, 5, :apart) == "full_turn round_off+back_tuck:pause cartwheel wolf_jump"
  expect moved(1, 2, 5, :apart) == "full_turn back_tuck:pause+wolf_jump cartwheel round_off"
}

test "a skill that's put down joins the neighbor that it's told to, or the series around it" {
  expect moved(4, 5, 1, :to_previous) == "full_turn+cartwheel round_off+back_tuck:pause+wolf_jump"
  expect moved(4, 5, 1, :to_next) == "full_turn cartwheel+round_off+back_tuck:pause+wolf_jump"
  expect moved(0, 1, 2, :apart) == "round_off+full_turn+back_tuck:pause+wolf_jump cartwheel"
  expect moved(0, 1, 5, :to_next) == "round_off+back_tuck:pause+wolf_jump cartwheel full_turn"
}

test "a series moves as one, and stays put if it's dropped inside itself" {
  expect moved(1, 4, 0, :apart) == "round_off+back_tuck:pause+wolf_jump full_turn cartwheel"
  expect moved(1, 4, each(1, 2, 3, 4), :apart) == routine
}

test "a removed skill's neighbors stay in one series only if both were in its series" {
  (at, left) = each(
    (0, "round_off+back_tuck:pause+wolf_jump cartwheel"),
    (1, "full_turn back_tuck:pause+wolf_jump cartwheel"),
    (2, "full_turn round_off+wolf_jump cartwheel"),
    (3, "full_turn round_off+back_tuck:pause cartwheel"),
    (4, "full_turn round_off+back_tuck:pause+wolf_jump"),
  )
  var reading = reading_of(routine)
  reading.remove(at)
  expect text_of(reading) == left
}
