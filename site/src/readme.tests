// The two examples in README.md, step by step.
import test_tabs { css, open_tab, wait }
import ./screen { add_skills, figures, headings, open_own, press_on, selected, start_values }

with test_tabs

test "the sample's gap is explained and closed" {
  tab = open_tab("/")
  expect figures(tab)[..5] == [
    "4.1",
    "4.5",
    "1 Pause −0.4",
    "Bonus, back handspring into layout step-out −0.1",
    "Acro series requirement −0.3",
  ]
  tab.click("Go to row of call 1")
  expect selected(tab) == ["Pause"]
  tab.press("delete")
  expect headings(tab) == ["4.5", "4.5", "1 Wobble 0.0"]
  expect tab.texts(css("aside h2")) == ["Level, but you saw it differently."]
  tab.click("Take Ines’s call 1")
  expect tab.texts(css("aside h2")) == ["You agree on every call."]
  tab.click("Start over")
  expect headings(tab) == ["4.1", "4.5", "1 Pause −0.4", "2 Wobble 0.0"]
}

test "a routine of her own is entered, compared and found again" {
  set_time_limit(120s)
  tab = open_tab("/")
  wait(1s)
  tab.click("New routine")
  tab.type("Gymnast", "Bib 214")
  tab.type("Colleague", "D2")
  tab.click("Create")
  add_skills(tab, ["back handspring", "back tuck", "full turn"])
  expect start_values(tab) == ["0.9", "0.9"]
  press_on(tab, "mine", 2, "n")
  expect start_values(tab) == ["1.3", "0.9"]
  tab.click("Copy my reading")
  press_on(tab, "theirs", 1, "p")
  expect headings(tab) == ["1.3", "0.9", "1 Pause +0.4"]
  later = open_tab("/")
  open_own(later, 1)
  expect headings(later) == headings(tab)
}
