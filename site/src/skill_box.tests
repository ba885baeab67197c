import test_tabs { css, open_tab, wait }
import ./screen {
  add_skills, after_keys, figures, my_row, open_own, opened_at, selected, shape, skill_row,
}

with test_tabs

test "the box highlights the best match, and Enter adds only a skill that it has found" {
  tab = opened_at("")
  expect tab.is_visible("No skills yet. Press A, or Add skill, to enter the first.")
  tab.click("Add skill")
  for typed in ["", "zzz"] {
    tab.type("Skill to add", typed)
    tab.press("enter")
  }

  expect tab.has_text(css(".toast"), "No skill in the code has that in its name.")
  expect tab.is_disabled("Undo")
  tab.type("Skill to add", "WOLF TURN")
  expect tab.texts(css("[role=option]")) == ["Wolf turn B", "Double wolf turn D"]
  expect tab.texts(css("[role=option][aria-selected=true]")) == ["Wolf turn B"]
  tab.press("enter")
  expect tab.texts(css(".line .name")) == ["Wolf turn", "Wolf turn"]
  expect tab.value("Skill to add") == "" and selected(tab) == ["1", "Wolf turn"]
}

test "an arrow or a click picks another match, and Escape goes back to the outline" {
  tab = opened_at("")
  tab.press("a")
  tab.type("Skill to add", "aerial")
  for key in ["down", "enter"] { tab.press(key) }
  tab.type("Skill to add", "jump")
  tab.click(css("[role=option]", text: "Wolf jump A"))
  expect tab.is_focused("Skill to add")
  tab.press("escape")
  expect not tab.is_visible("Skill to add") and tab.is_focused("Your outline")
  tab.press("n")
  expect shape(tab) == ["Mixed series", "-Front aerial", "-Wolf jump"]
}

test "a skill follows the selected skill, an observation's skill or a series' last" {
  set_time_limit(120s)
  tab = opened_at("round_off:pause+back_tuck full_turn")
  inside: List<Text> = [
    "Acro series", "-Round-off", "--Pause", "-Cartwheel", "-Back tuck", "Full turn",
  ]
  after: List<Text> = [
    "Acro series", "-Round-off", "--Pause", "-Back tuck", "Cartwheel", "Full turn",
  ]
  for (row, rows) in [("skill-1", inside), ("pause-1", inside), ("series-1", after)] {
    tab.click(my_row(row))
    add_skills(tab, ["cart"])
    expect shape(tab) == rows and selected(tab)[1] == "Cartwheel"
    expect tab.count(css(".gap-card")) == 0
    tab.press("ctrl+z")
  }

  add_skills(tab, ["press"])
  expect shape(tab)[..2] == ["Press mount", "Acro series"] and selected(tab) == ["1", "Press mount"]
}

test "with 20 skills, one more is refused" {
  tab = opened_at("cartwheel ".repeat(19))
  add_skills(tab, ["split jump", "wolf jump"])
  expect tab.is_visible("A routine holds 20 skills at most.")
  expect tab.count(css(".line")) == 40 and figures(tab) == ["0.2", "0.2"]
}

test "Delete or its button removes an observation, or else a skill, down to the last" {
  tab = opened_at("round_off:pause+back_tuck full_turn")
  tab.click(my_row("series-1"))
  tab.press("delete")
  expect tab.is_visible("To remove a skill or an observation, select its own row.")
  tab.click(my_row("pause-1"))
  tab.click("Remove")
  expect figures(tab)[..2] == ["1.3", "0.9"]
  tab.press("delete")
  expect tab.texts(css(".theirs .name")) == ["Back tuck", "Full turn"]
  expect selected(tab) == ["1", "Back tuck"] and figures(tab) == ["0.7", "0.7"]
  for _ in 0..3 { tab.press("delete") }
  expect tab.is_visible("This routine has no skills yet, so add one first.")
  for _ in 0..3 { tab.press("ctrl+z") }
  expect tab.texts(css(".theirs .name"))
    == ["Acro series", "Round-off", "Pause", "Back tuck", "Full turn"]
}

test "if another tab removes the selected skill, the first row is selected" {
  first = opened_at("round_off back_tuck full_turn")
  first.click(skill_row("mine", 3))
  second = open_tab("/")
  open_own(second, 1)
  second.click(skill_row("mine", 3))
  second.press("delete")
  wait(1s)
  expect selected(first) == ["1", "Round-off"]
  first.press("p")
  expect shape(first) == ["Round-off", "-Pause", "Back tuck"]
}

test "a sample's skills can't be added to or removed" {
  tab = after_keys("Which came first?", "skill-3", [each("a", "delete")])
  expect tab.is_visible("A sample’s skills are fixed. To enter your own, choose New routine.")
  expect not tab.is_visible("Skill to add") and tab.is_disabled("Start over")
}
