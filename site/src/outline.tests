import ./shorthand { Drawn, reading_from, reading_of }

fn shown(folded: [RowId]) -> List<Text> {
  rows = rows_of(reading_of("full_turn:pause back_handspring:wobble+back_tuck"), folded)
  rows.filter(row => not row.is_hidden).map(row => "{row.id.key()} {row.credit.total()}")
}

test "a series earns its bonus and requirement, and its skills their difficulty" {
  expect shown([])
    == ["skill-1 4", "pause-1 0", "series-2 4", "skill-2 2", "wobble-2 0", "skill-3 3"]
}

test "a folded series shows all that it holds" {
  expect shown([:series(2), :skill(1)]) == ["skill-1 4", "series-2 9"]
}

test "every skill has one row, in order, and each column adds up" (drawn: List<Drawn>) {
  reading = reading_from(drawn)
  rows = rows_of(reading, [])
  skills = rows.map(row => row.id).filter(id => id is :skill(_))
  expect skills == reading.entries.map(entry => RowId.skill(entry.number()))
  var sum = Credit {}
  for row in rows { sum = sum.plus(row.credit) }
  expect sum == scoring.subtotals(reading)
}
