import ./editing { Refusal }
import ./shorthand { reading_of, row_of, text_of }

const routine = "full_turn round_off+back_tuck:pause+wolf_jump:short cartwheel"

fn row(id: RowId) -> Row { row_of(reading_of(routine), id) }

fn dropped(id: RowId, place: Place) -> Text {
  var reading = reading_of(routine)
  _ = drop(edit reading, row(id), place)
  text_of(reading)
}

test "a skill that's dropped on a distant one follows it, inside its series" {
  expect dropped(:skill(1), :onto(row(:skill(3))))
    == "round_off+back_tuck:pause+full_turn+wolf_jump:short cartwheel"
  expect dropped(:skill(3), :onto(row(:skill(5))))
    == "full_turn round_off+wolf_jump:short cartwheel+back_tuck:pause"
}

test "a skill that's dropped just above or below itself stays in its series" {
  number = each(2, 3, 4)
  next = number + each(0, 1)
  before = if next < 5 { some(row(:skill(next))) } else { none }
  expect dropped(:skill(number), :among(row(:series(2)), before)) == routine
}

test "an observation goes to the skill that it's dropped on, or else to the one just above" {
  places: List<(Place, Text)> = [
    (:onto(row(:skill(5))), "cartwheel"),
    (:onto(row(:series(2))), "round_off"),
    (:among(row(:series(2)), row(:skill(2))), "round_off"),
    (:among(row(:series(2)), row(:skill(3))), "round_off"),
    (:among(row(:series(2)), row(:skill(4))), "back_tuck"),
    (:among(row(:series(2)), none), "wolf_jump:short"),
    (:among(row(:skill(4)), row(:observation(4, :short))), "wolf_jump:short"),
    (:among(none, row(:skill(1))), "full_turn"),
    (:among(none, row(:skill(5))), "wolf_jump:short"),
    (:among(none, none), "cartwheel"),
  ]
  for (place, skill) in places {
    expect dropped(:observation(3, :pause), place)
      == routine.replace(":pause", "").replace(skill, "{skill}:pause")
  }
}

test "a downgrade can't be dropped on a skill that has no simpler form" {
  expect dropped(:observation(4, :short), :onto(row(:skill(2)))) fails Refusal.no_downgrade
}
