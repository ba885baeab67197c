// A routine of her own, from entering it to comparing the two readings.
import test_tabs { css, open_tab, wait }
import ./fixtures { ten }
import ./screen {
  add_skills, figures, headings, lines, new_routine, opened_at, press_on, selected_row, shape,
  skill_row, start_values,
}

test "she enters a routine by the keys alone, groups it, copies it and finds it after a reload"
    with test_tabs {
  set_time_limit(120s)
  tab = open_tab("/")
  new_routine(tab, "Bib 214", "D2")
  expect figures(tab) == ["0.0", "0.0"]
  add_skills(tab, [
    "leap mount", "switch leap", "split jump", "back handspring", "back handspring",
    "layout step-out", "front aerial", "full turn", "round-off", "double tuck off",
  ])
  expect figures(tab) == ["3.1", "3.1"] and lines(tab, "mine")[4] == "Back handspring|repeat||"
  for position in [3, 5, 6, 10] { press_on(tab, "mine", position, "n") }
  expect headings(tab)
    == ["3.9", "3.1", "1 Grouping +0.3", "2 Grouping 0.0", "3 Grouping +0.4", "4 Grouping +0.1"]
  tab.click("Copy my reading")
  expect figures(tab) == ["3.9", "3.9"]
  rows = lines(tab, "mine")
  tab.reload()
  wait(1s)
  expect figures(tab) == ["3.9", "3.9"]
    and lines(tab, "mine") == rows
    and lines(tab, "theirs") == rows
}

test "she enters where her colleague differs, and taking a call changes only her own reading"
    with test_tabs {
  tab = opened_at(ten)
  press_on(tab, "theirs", 5, "p")
  press_on(tab, "theirs", 3, "d")
  expect headings(tab) == ["3.9", "3.4", "1 Short split +0.4", "2 Pause +0.1"]
  tab.click("Take D2’s call 1")
  expect start_values(tab) == ["3.5", "3.4"]
  tab.click("Undo")
  expect start_values(tab) == ["3.9", "3.4"]
  tab.click("Undo")
  expect start_values(tab) == ["3.9", "3.8"]
}

test "copying her reading is one step of Undo, and is refused if it would change nothing"
    with test_tabs {
  tab = opened_at(ten)
  tab.click("Copy my reading")
  expect tab.is_visible("The two readings are already the same.") and tab.is_disabled("Undo")
  press_on(tab, "theirs", 5, "p")
  tab.press("down")
  tab.click("Copy my reading")
  expect figures(tab) == ["3.9", "3.9"]
    and tab.texts(css(".detail h2")) == ["Back handspring D2’s reading"]
  tab.click("Undo")
  expect headings(tab) == ["3.9", "3.8", "1 Pause +0.1"]
}

test "skills are added and removed by their matches, where the judges' orders differ"
    with test_tabs {
  set_time_limit(120s)
  tab = opened_at(ten)
  tab.click(skill_row("theirs", 8))
  tab.click("Earlier")
  tab.click(skill_row("mine", 8))
  add_skills(tab, ["wolf turn"])
  expect tab.texts(css("[data-row=skill-11] .position")) == ["9", "8"]
  expect start_values(tab) == ["4.1", "4.1"]
  tab.click(skill_row("mine", 2))
  add_skills(tab, ["switch half"])
  expect start_values(tab) == ["4.8", "4.8"]
  before = [shape(tab), shape(tab, "theirs")]
  press_on(tab, "theirs", 6, "delete")
  for side in ["mine", "theirs"] {
    expect tab.count(css(".{side} .position")) == 11
    expect shape(tab, side)[1..9] == [
      "Dance series",
      "-Switch leap",
      "-Switch half",
      "-Split jump",
      "Acro series",
      "-Back handspring",
      "-Layout step-out",
      if side == "mine" { "Front aerial" } else { "Full turn" },
    ]
  }

  expect headings(tab) == ["4.8", "4.8", "1 Order 0.0"]
  tab.click("Undo")
  expect [shape(tab), shape(tab, "theirs")] == before
}

test "a new routine has nothing to compare, and then agrees as skills come and go" with test_tabs {
  tab = open_tab("/")
  new_routine(tab, "Bib 214", "D2")
  expect tab.texts(css("aside :is(h2, .hint)")) == ["There’s nothing to compare yet."]
  add_skills(tab, ["full turn", "back tuck", "front aerial"])
  expect tab.texts(css("aside h2")) == ["You agree on every call."]
  expect tab.has_text(css("aside .hint"), "Your two readings match row for row.")
  press_on(tab, "theirs", 3, "delete")
  expect start_values(tab) == ["0.7", "0.7"]
  expect tab.texts(css(".theirs {selected_row} .name")) == ["Back tuck"]
  tab.click("Undo")
  expect start_values(tab) == ["1.4", "1.4"]
  expect tab.texts(css(".theirs {selected_row} .name")) == ["Front aerial"]
}

test "a name has 1 to 24 characters after trimming, however many bytes those take" {
  expect name_from(each("", "   ", "\u{a0}\t\u{3000}", "x".repeat(25))) is none
  expect name_from("  Bib 214\u{a0}") == "Bib 214"
  name = each("x", "é", "e\u{301}", "🤸‍♀️").repeat(24)
  expect name_from(" {name} ") == name and name_from("{name}x") is none
}
