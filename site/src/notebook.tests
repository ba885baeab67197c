import ./editing { Change, Refusal }
import ./outline
import ./shorthand { reading_of }

test "a saved reading of other skills is ignored" {
  var notebook = Notebook {}
  notebook.write(:order, reading_of(each("", "full_turn back_tuck")))
  expect notebook.reading_of(:order) == Routine.order.sample().mine
}

test "a saved reading that has a skill twice, or an impossible downgrade, is ignored" {
  original = Routine.order.sample().mine
  var list = copy original.entries
  if each(true, false) { list[1] = list[0] } else { list[0].seen.short = true }
  var notebook = Notebook {}
  notebook.write(:order, Reading(list))
  expect notebook.reading_of(:order) == original
}

test "whatever she makes of a routine is read back, and the others are left alone" (
  routine: Routine,
  changes: List<(u8, Change)>,
) {
  var reading = routine.sample().mine, notebook = Notebook {}
  for (pick, change) in changes {
    rows = outline.rows_of(reading, [])
    _ = editing.apply(edit reading, change, rows[pick % rows.size]) catch Refusal(_) { continue }
  }

  notebook.write(routine, reading)
  reloaded = json.decode<Notebook>(json.encode(notebook))
  for it in Routine.all {
    expect reloaded.reading_of(it) == if it == routine { reading } else { it.sample().mine }
  }
}

// Otherwise taking a colleague's call could throw away all her work on that routine.
test "each colleague's reading is one that the notebook keeps" {
  routine = each(Routine.all)
  var notebook = Notebook {}
  notebook.write(routine, routine.sample().theirs)
  expect notebook.reading_of(routine) == routine.sample().theirs
}
