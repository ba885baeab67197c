import ./gap
import ./scoring { start_value }

fn summary(routine: Routine) -> (Int, Int, List<Int>) {
  Sample { mine, theirs } = routine.sample()
  (
    start_value(mine),
    start_value(theirs),
    gap.charges_of(mine, theirs).map(charge => charge.tenths),
  )
}

test "the samples score as they do by hand" {
  expect summary(:hesitation) == (41, 45, [-4, 0])
  expect summary(:short_turn) == (40, 42, [-4, 2])
  expect summary(:order) == (40, 43, [-3])
  expect summary(:three_calls) == (43, 39, [5, -5, 0, 4])
}

test "both judges have every skill of a routine, once" {
  for routine in Routine.all {
    Sample { mine, theirs } = routine.sample()
    expect mine.performed().sorted_by(it => it.number) == theirs.performed()
    for at, entry in theirs.entries { expect entry.number() == at + 1 }
  }
}
