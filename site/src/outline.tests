import ./shorthand { Drawn, reading_from, reading_of }

fn shown(folded: [RowId]) -> List<Text> {
  rows = rows_of(reading_of("full_turn:pause back_handspring:wobble+back_tuck"), folded)
  rows.filter(row => not row.is_hidden).map(row => "{row.id.key()} {row.tally.total()}")
}

test "a series earns its bonus and requirement, and its skills their difficulty" {
  expect shown([])
    == ["skill-1 4", "pause-1 0", "series-2 4", "skill-2 2", "wobble-2 0", "skill-3 3"]
}

test "a folded series shows all that it holds" {
  expect shown([:series(2), :skill(1)]) == ["skill-1 4", "series-2 9"]
}

test "every skill has one row, in order, and each column adds up" (drawn: List<Drawn>) {
  reading = reading_from(drawn)
  rows = rows_of(reading, [])
  skills = rows.map(row => row.id).filter(id => id is :skill(_))
  expect skills == reading.entries.map(entry => RowId.skill(entry.number()))
  var sum = Tally {}
  for row in rows { sum = sum.plus(row.tally) }
  expect sum == scoring.subtotals(reading)
}

test "every series and observation has a row, under what holds it, and a fold hides just those" (
  drawn: List<Drawn>,
  picks: List<u8>,
) {
  reading = reading_from(drawn)
  var expected = List<(RowId, List<RowId>)>(), holders = List<RowId>()
  for entry in reading.entries {
    if entry.joins_next and holders.is_empty() {
      expected.push((:series(entry.number()), []))
      holders.push(:series(entry.number()))
    }

    skill = RowId.skill(entry.number())
    expected.push((skill, holders))
    for it in Observation.all.filter(it => it != :missed and entry.seen.has(it)) {
      expected.push((:observation(entry.number(), it), holders + [skill]))
    }

    if not entry.joins_next { holders.clear() }
  }

  folded = picks.filter_map(pick => expected.get(pick % 16)?.0)
  expect rows_of(reading, folded).map(row => (row.id, row.parent, row.is_hidden))
    == expected.map(((id, above)) => (id, copy above.last(), above.any(it => folded.has(it))))
}
