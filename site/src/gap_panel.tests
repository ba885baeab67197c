import test_tabs { BrowserTab, css, open_tab }
import ./screen { my_row, shape }

with test_tabs

fn panel(tab: BrowserTab) -> List<Text> {
  tab.texts(css(".scores dd, aside :is(h2, h3, .finding p, .effect)"))
}

test "one hesitation is shown to cost both a bonus and a requirement" {
  expect panel(open_tab("/")) == [
    "4.1",
    "4.5",
    "You’re 0.4 below Ines. Here’s why.",
    "1 Pause −0.4",
    "You saw a pause after the back handspring. Ines didn’t.",
    "Bonus, back handspring into layout step-out −0.1",
    "Acro series requirement −0.3",
    "2 Wobble 0.0",
    "Ines saw a wobble on the front aerial. You didn’t.",
  ]
}

test "a colleague's downgrade counts in her favor, with the repeat that it makes" {
  tab = open_tab("/")
  tab.click("Three calls apart")
  expect panel(tab)[..7] == [
    "4.3",
    "3.9",
    "You’re 0.4 above Carmen. Here’s why.",
    "1 Open ring +0.5",
    "Carmen downgraded the switch ring to a switch leap. You didn’t.",
    "Switch ring difficulty +0.2",
    "Switch leap (skill 7) isn’t a repeat +0.3",
  ]
}

test "a split shows up as a cause" {
  tab = open_tab("/")
  tab.click(my_row("skill-6"))
  tab.press("s")
  expect panel(tab)[7..10] == [
    "2 Grouping −0.3",
    "Ines put the switch leap and the split jump in one series. You didn’t.",
    "Dance series requirement −0.3",
  ]
}

test "taking each call closes the gap, and a double click takes only one" {
  tab = open_tab("/")
  tab.double_click("Take Ines’s call 1")
  expect panel(tab)[..4] == ["4.5", "4.5", "Level, but you saw it differently.", "1 Wobble 0.0"]
  tab.click("Take Ines’s call 1")
  expect panel(tab) == ["4.5", "4.5", "You agree on every call."]
}

test "a different order is one call" {
  tab = open_tab("/")
  tab.click("Which came first?")
  expect panel(tab)[3..] == [
    "1 Order −0.3",
    "You have the switch leap after the split jump. Hanne has it after the front aerial.",
    "Bonus, front aerial into split jump +0.1",
    "Bonus, switch leap into back tuck +0.1",
    "Bonus, front aerial into switch leap −0.2",
    "Dance series requirement −0.3",
  ]
  tab.click("Take Hanne’s call 1")
  expect shape(tab)[1..6]
    == ["Mixed series", "-Front aerial", "-Switch leap", "-Split jump", "Back tuck"]
  expect panel(tab) == ["4.3", "4.3", "You agree on every call."]
}

test "a card leads to its row" {
  tab = open_tab("/")
  tab.click("Go to row of call 1")
  expect tab.texts(css(".detail h2")) == ["Pause Your reading"] and tab.is_focused("Your outline")
}
