import ./readings { Attachment, Span }
import ./shorthand { Drawn, reading_from, reading_of, traced }

test "one pause is charged with both the bonus and the requirement" {
  [charge] = charges_of(reading_of("round_off:pause+back_tuck"), reading_of("round_off+back_tuck"))
    else panic("there should be one charge")
  expect charge.call == :observed(1, :pause) and charge.credits.size == 2
  expect charge.credits.get(:bonus(1, 2)) == -1
  expect charge.credits.get(:requirement(:acro_series)) == -3
}

test "a downgrade is charged with the repeat that it makes" {
  [charge] = charges_of(
    reading_of("switch_ring:short switch_leap"),
    reading_of("switch_ring switch_leap"),
  ) else panic("there should be one charge")
  expect charge.credits.get(:difficulty(1)) == -2 and charge.credits.get(:difficulty(2)) == -3
}

test "a series that's split at a pause is charged to the pause" {
  expect traced("round_off:pause back_tuck", "round_off+back_tuck")
    == [(:observed(1, :pause), -4), (:joined(1), 0)]
}

test "judges who refuse a connection in different ways have no tenths between them" {
  mine = each("round_off:pause+back_tuck", "round_off back_tuck")
  theirs = each("round_off:step+back_tuck", "round_off:fall back_tuck")
  found = traced(mine, theirs)
  expect not found.is_empty() and found.all(it => it.1 == 0)
}

fn charged_with(credit: Credit, mine: Str, theirs: Str) -> List<Call> {
  charges = charges_of(reading_of(mine), reading_of(theirs))
  charges.filter(charge => charge.credits.has(credit)).map(charge => charge.call)
}

test "of two calls that would each lose a credit, the first is charged" {
  expect traced("round_off:pause+back_tuck:fall", "round_off+back_tuck")
    == [(:observed(1, :pause), -4), (:observed(2, :fall), 0)]
  expect traced("round_off+back_tuck", "round_off:pause+back_tuck:fall")
    == [(:observed(1, :pause), 4), (:observed(2, :fall), 0)]
  expect charged_with(
    :bonus(1, 2),
    "front_aerial:short:pause+split_jump",
    "front_aerial+split_jump",
  ) == [:observed(1, :short)]
  expect charged_with(
    :difficulty(3),
    "switch_ring:short switch_half:short switch_leap",
    "switch_ring switch_half switch_leap",
  ) == [:observed(1, :short)]
}

test "if it takes two calls to lose a credit, the second is charged" {
  expect traced("full_turn:fall wolf_turn:fall", "full_turn wolf_turn")
    == [(:observed(1, :fall), 0), (:observed(2, :fall), -3)]
}

test "a series that's turned round and then broken is charged to the break" {
  theirs = reading_of("round_off+back_tuck")
  var mine = reading_of("round_off+back_tuck:fall")
  mine.move(Span.one(1), 0, :to_next)
  expect charges_of(mine, theirs).map(charge => (charge.call, charge.tenths))
    == [(:order(Span { from: 0, to: 2 }), -1), (:observed(2, :fall), -3)]
}

test "a downgrade that would leave some of a bonus isn't charged with losing it all" {
  expect charged_with(:bonus(1, 2), "back_pike:short:pause+back_tuck", "back_pike+back_tuck")
    == [:observed(1, :pause)]
}

test "of two downgrades in a pair, the bonus goes to the one that brings it down" {
  (mine, theirs, number) = each(
    ("back_pike:short+back_pike:short", "back_pike+back_pike", 2),
    ("back_layout:short+side_aerial:short", "back_layout+side_aerial", 2),
    ("back_layout+side_aerial:short", "back_layout:short+side_aerial", 2),
  )
  expect charged_with(:bonus(1, 2), mine, theirs) == [:observed(number, :short)]
}

test "separate changes of order are separate calls" {
  theirs = reading_of("full_turn wolf_jump cartwheel back_tuck double_tuck")
  var mine = copy theirs
  mine.move(Span.one(1), 0, :apart)
  mine.move(Span.one(4), 3, :apart)
  expect charges_of(mine, theirs).map(charge => (charge.call, charge.tenths))
    == [(:order(Span { from: 0, to: 2 }), 0), (:order(Span { from: 3, to: 5 }), -3)]
}

type Change = move(u8, u8, Attachment) | toggle(u8, Observation)

fn after_changes(reading: Reading, changes: [Change]) -> Reading {
  var changed = reading
  size = reading.entries.size
  for change in changes {
    match change {
      :move(at, gap, attachment) => changed.move(Span.one(at % size), gap % (size + 1), attachment)
      :toggle(at, it) => changed.observe(at % size, it, not changed.entries[at % size].seen.has(it))
    }
  }

  changed
}

test "taking the colleague's call settles that call, and no other" (
  first: Drawn,
  rest: List<Drawn>,
  changes: List<Change>,
  pick: u8,
) {
  theirs = reading_from([first] + rest)
  mine = after_changes(theirs, changes)
  var found = charges_of(mine, theirs).map(charge => charge.call)
  expect found.is_empty() == (mine == theirs)
  if found.is_empty() { return }

  settled = calls.with_call(mine, found.remove(pick % found.size), theirs)
  expect settled.performed().sorted_by(it => it.number) == theirs.performed()

  // The calls follow her order of skills, which may just have changed.
  remaining = charges_of(settled, theirs).map(charge => charge.call)
  expect remaining.size == found.size and Set.of(remaining) == Set.of(found)
}
