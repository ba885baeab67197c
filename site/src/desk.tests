import test_tabs { BrowserTab, open_tab, wait }
import ./samples { Routine }
import ./screen { after_keys, my_row, start_values }

with test_tabs

// This loses the dance series, which takes her from 4.1 to 3.8.
fn after_a_split() -> BrowserTab {
  tab = open_tab("/")
  tab.click(my_row("skill-6"))
  tab.press("s")
  tab
}

fn own_value(tab: BrowserTab) -> Text { start_values(tab)[0] }

test "a change is undone and redone, and a refused one isn't a step" {
  tab = after_a_split()
  tab.press("s")
  tab.press("ctrl+z")
  expect own_value(tab) == "4.1" and tab.is_disabled("Undo")
  tab.press("ctrl+shift+z")
  expect own_value(tab) == "3.8" and tab.is_disabled("Redo")
}

test "starting over can be undone" {
  tab = after_a_split()
  tab.click("Start over")
  expect own_value(tab) == "4.1" and tab.is_disabled("Start over")
  tab.click("Undo")
  expect own_value(tab) == "3.8"
}

test "each routine keeps its own reading and history" {
  tab = after_a_split()
  tab.click("The short turn")
  tab.press("ctrl+z")
  expect own_value(tab) == "4.0" and tab.is_disabled("Undo")
  tab.click("The hesitation")
  expect own_value(tab) == "3.8"
  tab.click("Undo")
  expect own_value(tab) == "4.1"
}

test "her reading outlasts a reload" {
  tab = after_a_split()
  tab.reload()
  expect own_value(tab) == "3.8"
}

test "a saved reading whose skills aren't the routine's gives way to the sample" {
  tab = after_a_split()
  text = tab.stored(:local, "notebook") else panic("nothing was saved")
  (right, wrong) =
    each(("side_aerial", "cartwheel"), (`"number":9`, `"number":99`), (`"number":8`, `"number":6`))
  tab.store(:local, "notebook", text.replace(right, wrong))
  wait(1s)
  expect own_value(tab) == "4.1"
  tab.reload()
  tab.click("Take Ines’s call 1")
  expect own_value(tab) == "4.5"
}

test "two tabs work on one reading, and neither can undo the other's change" {
  first = after_a_split()
  second = open_tab("/")
  second.click("Take Ines’s call 1")
  wait(1s)
  expect own_value(first) == "4.2" and own_value(second) == "4.2"
  expect first.is_disabled("Undo") and second.is_enabled("Undo")
}

test "starting over can still be undone after another tab has changed a different routine" {
  first = after_a_split()
  first.click("Start over")
  _ = after_keys("The short turn", "skill-3", ["d"])
  wait(1s)
  first.press("ctrl+z")
  expect own_value(first) == "3.8"
}

test "another tab's change ends the history of just that routine, and outlasts the others' Undo" {
  set_time_limit(120s)
  changed = Routine.all[each(0..4)]
  first = open_tab("/")
  for routine in Routine.all {
    first.click(routine.title)
    for key in ["w", "f", "ctrl+z"] { first.press(key) }
  }

  second = after_keys(changed.title, "skill-1", ["e"])
  wait(1s)
  for routine in Routine.all {
    first.click(routine.title)
    for button in ["Undo", "Redo"] { expect first.is_enabled(button) == (routine != changed) }
    first.press("ctrl+z")
    expect first.is_disabled("Start over") == (routine != changed)
  }

  wait(1s)
  expect second.attribute("Extra step", "aria-pressed") == "true" and second.is_enabled("Undo")
}

test "she can go on working when the browser's storage is full" {
  tab = after_a_split()
  tab.set_storage_full(true)
  tab.click("Take Ines’s call 1")
  tab.click("Take Ines’s call 1")
  expect own_value(tab) == "4.5"
}
