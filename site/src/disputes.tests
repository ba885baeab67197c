import ./cards { cards_of }
import ./fixtures { drifting, missing }
import ./samples { Routine }
import ./shorthand { traced }

test "the cards begin with the order, then all that were missed, and then go skill by skill" (
  routine: Routine?,
  seed: u64,
) {
  for pair in drifting(routine, seed) + missing(routine, seed) {
    places = cards_of(pair, "Bea").map(it => match it.charge.call {
      :order(span) => (0, span.from)
      :observed(number, :missed) => (1, pair.mine.position_of(number))
      :observed(number, _) | :joined(number) => (2, pair.mine.position_of(number))
    })

    expect places == places.sorted()
  }
}

test "on one skill her stricter calls come first, and an observation before a grouping" {
  expect traced("round_off:pause back_tuck", "round_off:wobble:step+back_tuck").map(it => it.0)
    == [:observed(1, :pause), :joined(1), :observed(1, :wobble), :observed(1, :step)]
  expect traced("round_off:wobble:step+back_tuck", "round_off:pause back_tuck").map(it => it.0)
    == [:observed(1, :wobble), :observed(1, :step), :observed(1, :pause), :joined(1)]
}
