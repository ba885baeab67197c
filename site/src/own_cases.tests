// A routine of her own, from entering it to comparing the two readings.
import test_tabs { BrowserTab, css, open_tab, wait }
import ./screen {
  add_skills, figures, headings, lines, new_routine, opened_at, press_on, shape, skill_row,
  start_values,
}

with test_tabs

// Bib 214, with the same series in both readings.
fn entered() -> BrowserTab {
  opened_at(
    "leap_mount switch_leap+split_jump back_handspring+back_handspring+layout_step_out "
      + "front_aerial full_turn round_off+double_tuck"
  )
}

test "she enters a routine by the keys alone, groups it, copies it and finds it after a reload" {
  set_time_limit(120s)
  tab = open_tab("/")
  new_routine(tab, "Bib 214", "D2")
  expect figures(tab) == ["0.0", "0.0"]
  add_skills(tab, [
    "leap mount", "switch leap", "split jump", "back handspring", "back handspring",
    "layout step-out", "front aerial", "full turn", "round-off", "double tuck off",
  ])
  expect figures(tab) == ["3.1", "3.1"] and lines(tab, "mine")[4] == "Back handspring|repeat||"
  for position in [3, 5, 6, 10] { press_on(tab, "mine", position, "n") }
  expect headings(tab)
    == ["3.9", "3.1", "1 Grouping +0.3", "2 Grouping 0.0", "3 Grouping +0.4", "4 Grouping +0.1"]
  tab.click("Copy my reading")
  expect figures(tab) == ["3.9", "3.9"]
  rows = lines(tab, "mine")
  tab.reload()
  wait(1s)
  expect figures(tab) == ["3.9", "3.9"]
    and lines(tab, "mine") == rows
    and lines(tab, "theirs") == rows
}

test "she enters where her colleague differs, and taking a call changes only her own reading" {
  tab = entered()
  press_on(tab, "theirs", 5, "p")
  press_on(tab, "theirs", 3, "d")
  expect headings(tab) == ["3.9", "3.4", "1 Short split +0.4", "2 Pause +0.1"]
  tab.click("Take D2’s call 1")
  expect start_values(tab) == ["3.5", "3.4"]
  tab.click("Undo")
  expect start_values(tab) == ["3.9", "3.4"]
  tab.click("Undo")
  expect start_values(tab) == ["3.9", "3.8"]
}

test "copying her reading is one step of Undo, and is refused if it would change nothing" {
  tab = entered()
  tab.click("Copy my reading")
  expect tab.is_visible("The two readings are already the same.") and tab.is_disabled("Undo")
  press_on(tab, "theirs", 5, "p")
  tab.press("down")
  tab.click("Copy my reading")
  expect figures(tab) == ["3.9", "3.9"]
    and tab.texts(css(".detail h2")) == ["Back handspring D2’s reading"]
  tab.click("Undo")
  expect headings(tab) == ["3.9", "3.8", "1 Pause +0.1"]
}

test "missing the first of two twins moves its difficulty to the second" {
  tab = entered()
  press_on(tab, "mine", 4, "m")
  expect lines(tab, "mine")[4..7]
    == ["Acro series||0.1|acro 0.3", "Back handspring|missed||", "Back handspring|0.2||"]
  expect figures(tab) == [
    "3.9",
    "3.9",
    "1 Missed 0.0",
    "Back handspring (your skill 4) difficulty −0.2",
    "Back handspring (skill 5) isn’t a repeat +0.2",
  ]
}

test "a dismount is last again for a judge who missed the skill after it" {
  tab = entered()
  tab.click(skill_row("mine", 10))
  add_skills(tab, ["stride leap"])
  expect figures(tab) == ["3.7", "3.7"]
  press_on(tab, "mine", 11, "m")
  expect figures(tab)
    == ["3.9", "3.7", "1 Missed +0.2", "Dismount requirement +0.3", "Stride leap difficulty −0.1"]
  expect tab.texts(css(".finding p")) == ["D2 saw the stride leap. You didn’t."]
  press_on(tab, "theirs", 11, "m")
  expect figures(tab) == ["3.9", "3.9"]
  press_on(tab, "mine", 11, "m")
  expect tab.texts(css(".finding p")) == ["You saw the stride leap. D2 didn’t."]
}

test "skills are added and removed by their matches, where the judges' orders differ" {
  set_time_limit(120s)
  tab = entered()
  tab.click(skill_row("theirs", 8))
  tab.click("Earlier")
  tab.click(skill_row("mine", 8))
  add_skills(tab, ["wolf turn"])
  expect tab.texts(css("[data-row=skill-11] .position")) == ["9", "8"]
  expect start_values(tab) == ["4.1", "4.1"]
  tab.click(skill_row("mine", 2))
  add_skills(tab, ["switch half"])
  expect start_values(tab) == ["4.8", "4.8"]
  before = [shape(tab), shape(tab, "theirs")]
  press_on(tab, "theirs", 6, "delete")
  for side in ["mine", "theirs"] {
    expect tab.count(css(".{side} .position")) == 11
    expect shape(tab, side)[1..9] == [
      "Dance series",
      "-Switch leap",
      "-Switch half",
      "-Split jump",
      "Acro series",
      "-Back handspring",
      "-Layout step-out",
      if side == "mine" { "Front aerial" } else { "Full turn" },
    ]
  }

  expect headings(tab) == ["4.8", "4.8", "1 Order 0.0"]
  tab.click("Undo")
  expect [shape(tab), shape(tab, "theirs")] == before
}
