import ./shorthand { reading_of }

test "a saved reading of other skills is ignored" {
  var notebook = Notebook {}
  notebook.write(:order, reading_of(each("", "full_turn back_tuck")))
  expect notebook.reading_of(:order) == Routine.order.sample().mine
}

test "a saved reading that has a skill twice, or an impossible downgrade, is ignored" {
  original = Routine.order.sample().mine
  var list = copy original.entries
  if each(true, false) { list[1] = list[0] } else { list[0].seen.short = true }
  var notebook = Notebook {}
  notebook.write(:order, Reading(list))
  expect notebook.reading_of(:order) == original
}
