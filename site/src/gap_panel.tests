import test_tabs { BrowserTab, css, open_tab }
import ./screen { after_keys, entered, figures, my_row, panel, press_on, shape }

with test_tabs

test "one hesitation is shown to cost both a bonus and a requirement" {
  expect panel(open_tab("/")) == [
    "4.1",
    "4.5",
    "You’re 0.4 below Ines. Here’s why.",
    "1 Pause −0.4",
    "You saw a pause after the back handspring. Ines didn’t.",
    "Bonus, back handspring into layout step-out −0.1",
    "Acro series requirement −0.3",
    "2 Wobble 0.0",
    "Ines saw a wobble on the front aerial. You didn’t.",
  ]
}

test "a colleague's downgrade counts in her favor, with the repeat that it makes" {
  tab = open_tab("/")
  tab.click("Three calls apart")
  expect panel(tab)[..7] == [
    "4.3",
    "3.9",
    "You’re 0.4 above Carmen. Here’s why.",
    "1 Open ring +0.5",
    "Carmen downgraded the switch ring to a switch leap. You didn’t.",
    "Switch ring difficulty +0.2",
    "Switch leap (skill 7) isn’t a repeat +0.3",
  ]
}

test "a split shows up as a card" {
  tab = open_tab("/")
  tab.click(my_row("skill-6"))
  tab.press("s")
  expect panel(tab)[7..10] == [
    "2 Grouping −0.3",
    "Ines put the switch leap and the split jump in one series. You didn’t.",
    "Dance series requirement −0.3",
  ]
}

test "taking each call closes the gap, and a double click takes only one" {
  tab = open_tab("/")
  tab.double_click("Take Ines’s call 1")
  expect panel(tab)[..4] == ["4.5", "4.5", "Level, but you saw it differently.", "1 Wobble 0.0"]
  tab.click("Take Ines’s call 1")
  expect panel(tab) == ["4.5", "4.5", "You agree on every call."]
}

test "a different order is one call" {
  tab = open_tab("/")
  tab.click("Which came first?")
  expect panel(tab)[3..] == [
    "1 Order −0.3",
    "You have the switch leap after the split jump. Hanne has it after the front aerial.",
    "Bonus, front aerial into split jump +0.1",
    "Bonus, switch leap into back tuck +0.1",
    "Bonus, front aerial into switch leap −0.2",
    "Dance series requirement −0.3",
  ]
  tab.click("Take Hanne’s call 1")
  expect shape(tab)[1..6]
    == ["Mixed series", "-Front aerial", "-Switch leap", "-Split jump", "Back tuck"]
  expect panel(tab) == ["4.3", "4.3", "You agree on every call."]
}

test "a card that speaks of both split jumps says which is which" {
  expect panel(after_keys("The hesitation", "skill-9", ["shift+up"]))[4]
    == "You have the side aerial after the split jump (your skill 6). "
      + "Ines has it after the split jump (your skill 9)."
}

test "bonuses for different back handsprings don't read as one that's given and taken back" {
  expect panel(after_keys("Which came first?", "skill-9", ["shift+up"]))[11..] == [
    "Bonus, back handspring (your skill 7) into layout step-out +0.1",
    "Bonus, layout step-out into back handspring (your skill 9) +0.1",
    "Bonus, back handspring (your skill 9) into layout step-out −0.1",
  ]
}

test "a skill that both judges downgrade goes by its new name on the cards too" {
  keys = ["d"] + List<Text>.filled(3, "shift+down")
  expect figures(after_keys("Three calls apart", "skill-2", keys))[2..5] == [
    "1 Order 0.0",
    "Switch leap (skill 6) isn’t a repeat +0.3",
    "Switch leap (skill 8) is a repeat −0.3",
  ]
}

test "a card leads to its row" {
  tab = open_tab("/")
  tab.click("Go to row of call 1")
  expect tab.texts(css(".detail h2")) == ["Pause Your reading"] and tab.is_focused("Your outline")
}

test "a second downgrade is charged with its own difficulty, and makes no repeat" {
  expect figures(after_keys("The short turn", "skill-3", ["d"])) == [
    "4.0",
    "4.2",
    "1 Short turn −0.2",
    "Double wolf turn difficulty −0.2",
    "2 Short turn −0.2",
    "Wolf turn difficulty −0.2",
    "3 Short split +0.2",
    "Straddle jump difficulty +0.2",
  ]
}

test "a bonus that her downgrade rules out isn't listed under her grouping" {
  expect figures(after_keys("The short turn", "skill-2", ["n"])) == [
    "4.0",
    "4.2",
    "1 Grouping 0.0",
    "2 Short turn −0.4",
    "Double wolf turn difficulty −0.2",
    "Wolf turn (skill 3) is a repeat −0.2",
    "3 Short split +0.2",
    "Straddle jump difficulty +0.2",
  ]
}

test "a skill that's both moved and downgraded is listed once" {
  later = List<Text>.filled(3, "shift+down")
  expect figures(after_keys("Three calls apart", "skill-2", later)) == [
    "4.3",
    "3.9",
    "1 Order 0.0",
    "2 Extra step −0.5",
    "Bonus, switch leap into switch half −0.2",
    "Dance series requirement −0.3",
    "3 Wobble 0.0",
    "4 Open ring +0.5",
    "Switch leap (skill 6) isn’t a repeat +0.3",
    "Switch ring difficulty +0.2",
    "5 Short turn +0.4",
    "Full turn difficulty +0.1",
    "Turn requirement +0.3",
  ]
}

test "a pause between skills that only she has together costs nothing" {
  expect figures(after_keys("Which came first?", "skill-3", ["p"])) == [
    "3.9",
    "4.3",
    "1 Order −0.4",
    "Bonus, front aerial into split jump +0.1",
    "Bonus, front aerial into switch leap −0.2",
    "Dance series requirement −0.3",
    "2 Pause 0.0",
  ]
}

test "a connection that she groups and then breaks is on neither card" {
  expect figures(after_keys("The hesitation", "skill-9", ["n", "f"])) == [
    "4.1",
    "4.5",
    "1 Pause −0.4",
    "Bonus, back handspring into layout step-out −0.1",
    "Acro series requirement −0.3",
    "2 Wobble 0.0",
    "3 Grouping 0.0",
    "4 Fall 0.0",
  ]
}

test "a pause that's charged for a series that she split there doesn't say that it's free" {
  tab = after_keys("The hesitation", "pause-3", ["s"])
  expect figures(tab)[2] == "1 Pause −0.4"
  expect tab.texts(css(".mine .consequence, .detail li")) == [
    "rules out a connection",
    "This skill isn’t joined to the next. If it were, a pause would break the connection.",
  ]
}

test "a requirement that both judges pay isn't listed, though it's on different rows" {
  expect figures(after_keys("The hesitation", "series-10", ["n"])) == [
    "4.5",
    "4.5",
    "1 Pause −0.1",
    "Bonus, back handspring into layout step-out −0.1",
    "2 Wobble 0.0",
    "3 Grouping +0.1",
    "Bonus, side aerial into round-off +0.1",
  ]
}

test "the routines with downgrades open with each credit under its call" {
  tab = open_tab("/")
  tab.click("The short turn")
  expect figures(tab)[2..] == [
    "1 Short turn −0.4",
    "Double wolf turn difficulty −0.2",
    "Wolf turn (skill 3) is a repeat −0.2",
    "2 Short split +0.2",
    "Straddle jump difficulty +0.2",
  ]
  tab.click("Three calls apart")
  expect figures(tab)[2..] == [
    "1 Open ring +0.5",
    "Switch ring difficulty +0.2",
    "Switch leap (skill 7) isn’t a repeat +0.3",
    "2 Extra step −0.5",
    "Bonus, switch leap into switch half −0.2",
    "Dance series requirement −0.3",
    "3 Wobble 0.0",
    "4 Short turn +0.4",
    "Full turn difficulty +0.1",
    "Turn requirement +0.3",
  ]
}

test "the hint under the cards says which call is charged" {
  expect open_tab("/").texts(css("aside .hint")) == [
    "Each credit that you two pay differently is on one card. A skill’s difficulty goes to its "
      + "Missed card, or else to its own "
      + "downgrade. Otherwise, picture whoever pays more taking the other’s calls from the top: "
      + "the first to end her lead on that credit is charged. The order comes first, and then the "
      + "Missed cards. With a Missed call she takes the other’s observations on that skill too, so "
      + "an observation on a skill that either of you missed is charged nothing. A button takes "
      + "just its own call, so it may move your score by a different amount.",
  ]
}

fn sentences(tab: BrowserTab) -> List<Text> { tab.texts(css(".gap-card p")) }

test "a downgrade that gains by ending a repeat says so" {
  tab = after_keys("Which came first?", "skill-10", ["d"])
  expect figures(tab)[..2] == ["4.2", "4.3"]
  expect figures(tab)[7..]
    == ["2 Low first swing +0.2", "Switch leap (your skill 10) difficulty +0.2"]
  expect sentences(tab)[1]
    == "You downgraded the switch leap (your skill 10) to a split leap. Hanne didn’t. "
      + "It’s a repeat for Hanne, and not for you."
}

test "a downgrade that makes its skill a repeat says so, and the other downgrades don't" {
  tab = after_keys("Three calls apart", "skill-8", ["d"])
  expect figures(tab)[..2] == ["3.9", "3.9"]
  expect figures(tab)[9..11] == ["4 Short turn −0.4", "Switch half difficulty −0.4"]
  expect sentences(tab).filter(it => it.contains("downgraded")) == [
    "Carmen downgraded the switch ring to a switch leap. You didn’t.",
    "You downgraded the switch half to a switch leap. Carmen didn’t. "
      + "It’s a repeat for you, and not for Carmen.",
    "Carmen downgraded the full turn to a half turn. You didn’t.",
  ]
}

test "a second straight jump has no value, so it's only a repeat for the colleague" {
  tab = after_keys("The hesitation", "skill-6", ["d"])
  tab.click(my_row("skill-8"))
  tab.press("d")
  expect tab.texts(css("[data-row=skill-8] .cell-difficulty")) == ["no value", "repeat"]
  expect sentences(tab).filter(it => it.contains("repeat")) == [
    "You downgraded the split jump (your skill 8) to a straight jump. Ines didn’t. "
      + "It’s a repeat for Ines, and not for you.",
  ]
}

test "an Order card says where one moved skill is, and only lists several" {
  tab = entered(["full turn", "back tuck", "front aerial"])
  press_on(tab, "mine", 3, "shift+up")
  tab.press("shift+up")
  expect figures(tab) == ["1.4", "1.4", "1 Order 0.0"]
  expect sentences(tab) == ["You have the front aerial first. D2 has it after the back tuck."]
  press_on(tab, "mine", 3, "shift+up")
  expect sentences(tab) == ["You and D2 place these differently: the back tuck, the full turn."]
}
