// What the cards say when just one judge has missed a skill.
import test_tabs { BrowserTab, css, open_tab }
import ./fixtures { thirteen }
import ./screen { after_keys, figures, headings, opened_at, press_on }

with test_tabs

test "a bonus for a skill that she never saw is charged to Missed, and not to Grouping" {
  tab = opened_at("front_aerial switch_leap split_jump")
  press_on(tab, "theirs", 2, "n")
  press_on(tab, "mine", 2, "m")
  expect figures(tab) == [
    "0.8",
    "1.3",
    "1 Missed −0.5",
    "Switch leap difficulty −0.3",
    "Bonus, front aerial into switch leap −0.2",
    "2 Grouping 0.0",
  ]
  tab.click("Take D2’s call 1")
  expect headings(tab) == ["1.1", "1.3", "1 Grouping −0.2"]
}

test "so is a bonus for a skill that her colleague never saw" {
  tab = opened_at("front_aerial switch_leap split_jump")
  press_on(tab, "mine", 2, "n")
  press_on(tab, "theirs", 2, "m")
  expect headings(tab) == ["1.3", "0.8", "1 Missed +0.5", "2 Grouping 0.0"]
}

test "a downgrade on a missed skill isn't charged with a repeat, and stays when Missed is taken" {
  tab = after_keys("Which came first?", "skill-3", [])
  tab.click("Take Hanne’s call 1")
  for key in ["d", "m"] { tab.press(key) }
  expect figures(tab) == [
    "3.9",
    "4.3",
    "1 Missed −0.4",
    "Bonus, front aerial into split jump +0.1",
    "Switch leap (your skill 3) difficulty −0.3",
    "Switch leap (skill 10) isn’t a repeat +0.3",
    "Bonus, front aerial into switch leap (your skill 3) −0.2",
    "Dance series requirement −0.3",
    "2 Low first swing 0.0",
  ]
  tab.click("Take Hanne’s call 1")
  expect headings(tab) == ["4.4", "4.3", "1 Low first swing +0.1"]
}

test "a downgrade on a missed skill isn't charged with a place among the twelve" {
  tab = opened_at(thirteen)
  for key in ["d", "m"] { press_on(tab, "mine", 11, key) }
  expect figures(tab) == [
    "3.9",
    "4.0",
    "1 Missed −0.1",
    "Split jump (skill 3) isn’t surplus +0.1",
    "Straddle jump difficulty −0.2",
    "2 Short split 0.0",
  ]
}

test "Missed comes before the cards of earlier skills, and takes only what it costs" {
  expect headings(after_keys("The hesitation", "skill-9", ["m"]))
    == ["3.7", "4.5", "1 Missed −0.4", "2 Pause −0.4", "3 Wobble 0.0"]
}

test "a pause before a skill that she missed costs nothing" {
  expect headings(after_keys("The hesitation", "skill-4", ["m"]))
    == ["3.8", "4.5", "1 Missed −0.7", "2 Pause 0.0", "3 Wobble 0.0"]
}

test "a series that connects past a missed skill is still charged to her grouping" {
  tab = opened_at("back_handspring back_tuck layout_step_out")
  for (position, key) in [(2, "n"), (3, "n"), (2, "m")] { press_on(tab, "mine", position, key) }
  expect figures(tab) == [
    "0.9",
    "0.8",
    "1 Missed −0.2",
    "Bonus, back handspring into layout step-out +0.1",
    "Back tuck difficulty −0.3",
    "2 Grouping 0.0",
    "3 Grouping +0.3",
    "Acro series requirement +0.3",
  ]
}
