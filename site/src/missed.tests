// What the cards say when a judge has missed a skill.
import random
import test_tabs { css }
import ./calls { Call }
import ./cards { cards_of }
import ./credits { Credit }
import ./fixtures { listed_before_eleven, missing, ten, thirteen, with_other_observations }
import ./pairs { Pair }
import ./samples { Routine }
import ./screen {
  add_skills, after_keys, entered, figures, headings, lines, opened_at, panel, press_on, shape,
  skill_row, start_values,
}
import ./shorthand { traced }

test "a bonus for a skill that she never saw is charged to Missed, and not to Grouping"
    with test_tabs {
  tab = opened_at("front_aerial switch_leap split_jump")
  press_on(tab, "theirs", 2, "n")
  press_on(tab, "mine", 2, "m")
  expect figures(tab) == [
    "0.8",
    "1.3",
    "1 Missed −0.5",
    "Switch leap difficulty −0.3",
    "Bonus, front aerial into switch leap −0.2",
    "2 Grouping 0.0",
  ]
  tab.click("Take D2’s call 1")
  expect headings(tab) == ["1.1", "1.3", "1 Grouping −0.2"]
}

test "so is a bonus for a skill that her colleague never saw" with test_tabs {
  tab = opened_at("front_aerial switch_leap split_jump")
  press_on(tab, "mine", 2, "n")
  press_on(tab, "theirs", 2, "m")
  expect headings(tab) == ["1.3", "0.8", "1 Missed +0.5", "2 Grouping 0.0"]
}

test "a downgrade on a missed skill isn't charged with a repeat, and stays when Missed is taken"
    with test_tabs {
  tab = after_keys("Which came first?", "skill-3", [])
  tab.click("Take Hanne’s call 1")
  for key in ["d", "m"] { tab.press(key) }
  expect figures(tab) == [
    "3.9",
    "4.3",
    "1 Missed −0.4",
    "Bonus, front aerial into split jump +0.1",
    "Switch leap (your skill 3) difficulty −0.3",
    "Switch leap (skill 10) isn’t a repeat +0.3",
    "Bonus, front aerial into switch leap (your skill 3) −0.2",
    "Dance series requirement −0.3",
    "2 Low first swing 0.0",
  ]
  tab.click("Take Hanne’s call 1")
  expect headings(tab) == ["4.4", "4.3", "1 Low first swing +0.1"]
}

test "a downgrade on a missed skill isn't charged with a place among the twelve" with test_tabs {
  tab = opened_at(thirteen)
  for key in ["d", "m"] { press_on(tab, "mine", 11, key) }
  expect figures(tab) == [
    "3.9",
    "4.0",
    "1 Missed −0.1",
    "Split jump (skill 3) isn’t surplus +0.1",
    "Straddle jump difficulty −0.2",
    "2 Short split 0.0",
  ]
}

test "Missed comes before the cards of earlier skills, and takes only what it costs"
    with test_tabs {
  expect headings(after_keys("The hesitation", "skill-9", ["m"]))
    == ["3.7", "4.5", "1 Missed −0.4", "2 Pause −0.4", "3 Wobble 0.0"]
}

test "a pause before a skill that she missed costs nothing" with test_tabs {
  expect headings(after_keys("The hesitation", "skill-4", ["m"]))
    == ["3.8", "4.5", "1 Missed −0.7", "2 Pause 0.0", "3 Wobble 0.0"]
}

test "a series that connects past a missed skill is still charged to her grouping" with test_tabs {
  tab = opened_at("back_handspring back_tuck layout_step_out")
  for (position, key) in [(2, "n"), (3, "n"), (2, "m")] { press_on(tab, "mine", position, key) }
  expect figures(tab) == [
    "0.9",
    "0.8",
    "1 Missed −0.2",
    "Bonus, back handspring into layout step-out +0.1",
    "Back tuck difficulty −0.3",
    "2 Grouping 0.0",
    "3 Grouping +0.3",
    "Acro series requirement +0.3",
  ]
}

test "an Order card is charged a missed skill's bonus, until it's taken" with test_tabs {
  tab = entered(["front aerial", "switch leap", "back tuck"])
  press_on(tab, "theirs", 2, "n")
  press_on(tab, "mine", 2, "m")
  tab.press("shift+down")
  expect figures(tab) == [
    "1.0",
    "1.5",
    "1 Order −0.2",
    "Bonus, front aerial into switch leap −0.2",
    "2 Missed −0.3",
    "Switch leap difficulty −0.3",
  ]
  tab.click("Take D2’s call 1")
  expect headings(tab) == ["1.0", "1.5", "1 Missed −0.5"]
}

test "a series is named for the skills in it that weren't missed, if there are any" with test_tabs {
  tab = entered(["back handspring", "split jump", "back tuck"])
  for position in [2, 3] { press_on(tab, "mine", position, "n") }
  expect start_values(tab) == ["0.6", "0.6"] and shape(tab)[0] == "Mixed series"
  press_on(tab, "mine", 2, "m")
  expect start_values(tab) == ["0.9", "0.6"] and shape(tab)[0] == "Acro series"
  for position in [1, 3] { press_on(tab, "mine", position, "m") }
  expect start_values(tab) == ["0.0", "0.6"] and shape(tab)[0] == "Mixed series"
}

test "a skill that she missed has one card, with all that follows from it" with test_tabs {
  tab = after_keys("Which came first?", "skill-3", [])
  tab.click("Take Hanne’s call 1")
  tab.press("m")
  expect panel(tab) == [
    "3.9",
    "4.3",
    "You’re 0.4 below Hanne. Here’s why.",
    "1 Missed −0.4",
    "Hanne saw the switch leap (your skill 3). You didn’t.",
    "Bonus, front aerial into split jump +0.1",
    "Switch leap (your skill 3) difficulty −0.3",
    "Switch leap (skill 10) isn’t a repeat +0.3",
    "Bonus, front aerial into switch leap (your skill 3) −0.2",
    "Dance series requirement −0.3",
  ]
  tab.click("Take Hanne’s call 1")
  expect figures(tab) == ["4.3", "4.3"]
}

test "missing the first of two twins moves its difficulty to the second" with test_tabs {
  tab = opened_at(ten)
  press_on(tab, "mine", 4, "m")
  expect lines(tab, "mine")[4..7]
    == ["Acro series||0.1|acro 0.3", "Back handspring|missed||", "Back handspring|0.2||"]
  expect figures(tab) == [
    "3.9",
    "3.9",
    "1 Missed 0.0",
    "Back handspring (your skill 4) difficulty −0.2",
    "Back handspring (skill 5) isn’t a repeat +0.2",
  ]
}

test "a dismount is last again for a judge who missed the skill after it" with test_tabs {
  tab = opened_at(ten)
  tab.click(skill_row("mine", 10))
  add_skills(tab, ["stride leap"])
  expect figures(tab) == ["3.7", "3.7"]
  press_on(tab, "mine", 11, "m")
  expect figures(tab)
    == ["3.9", "3.7", "1 Missed +0.2", "Dismount requirement +0.3", "Stride leap difficulty −0.1"]
  expect tab.texts(css(".gap-card p")) == ["D2 saw the stride leap. You didn’t."]
  press_on(tab, "theirs", 11, "m")
  expect figures(tab) == ["3.9", "3.9"]
  press_on(tab, "mine", 11, "m")
  expect tab.texts(css(".gap-card p")) == ["You saw the stride leap. D2 didn’t."]
}

test "a missed skill's call comes first, and takes its difficulty from its downgrade" {
  expect traced("switch_leap:missed", "switch_leap:short:pause")
    == [(:observed(1, :missed), -2), (:observed(1, :short), 0), (:observed(1, :pause), 0)]
  expect traced("switch_leap:short:pause", "switch_leap:missed")
    == [(:observed(1, :missed), 2), (:observed(1, :short), 0), (:observed(1, :pause), 0)]
}

test "judges who both missed a skill have no tenths between them on it" {
  expect traced("switch_leap:missed", "switch_leap:missed") == []
  expect traced("switch_leap:missed", "switch_leap:missed:short") == [(:observed(1, :short), 0)]
}

test "missing one of the twelve lets a surplus skill in, and missing a surplus one costs nothing" {
  expect listed_before_eleven("split_jump split_leap:missed", "split_jump split_leap")
    == [[("Split jump (skill 1) isn’t surplus", 1), ("Split leap difficulty", -2)]]
  expect listed_before_eleven("split_jump:missed split_leap", "split_jump split_leap") == [[]]
}

// The cards that list anything, with what they list.
fn charges(pair: Pair) -> List<(Call, Map<Credit, Int>)> {
  charges =
    cards_of(pair, "Bea").map(it => it.charge).filter(charge => not charge.credits.is_empty())
  charges.map(charge => (charge.call, charge.credits))
}

test "her observations on a skill that she missed never change what any card is charged" (
  routine: Routine?,
  seed: u64,
) {
  var rng = random.new(~seed)
  for pair in missing(routine, seed) {
    mine = with_other_observations(pair.mine, edit rng)
    theirs = with_other_observations(pair.theirs, edit rng)
    expect charges(Pair(:mine, mine, theirs)) == charges(pair)
  }
}
