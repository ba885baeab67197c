import test_tabs { BrowserTab, css, open_tab }
import ./screen { after_keys, lines, my_row, opened_at, press_on, selected, shape, start_values }

with test_tabs

test "by the keys alone, she finds the pause, reads what it costs and removes it" {
  tab = open_tab("/")
  tab.focus("Your outline")
  for key in ["home", "down", "down"] { tab.press(key) }
  expect tab.texts(css(".detail li")) == [
    "0.0 Back handspring into layout step-out is broken by a pause.",
    "0.0 Acro series isn’t met here: a pause breaks the connection.",
  ]
  for key in ["down", "down", "delete"] { tab.press(key) }
  expect lines(tab, "mine")[2] == "Acro series||0.1|acro 0.3"
  expect start_values(tab) == ["4.5", "4.5"]
}

test "a series is split and joined again, and the arrows go on from the same row" {
  tab = open_tab("/")
  tab.click(my_row("skill-6"))
  tab.press("s")
  expect shape(tab)[6..9] == ["Switch leap", "Split jump", "Mixed series"]
  expect start_values(tab) == ["3.8", "4.5"]
  tab.click("Nest")
  expect shape(tab)[6..9] == ["Dance series", "-Switch leap", "-Split jump"]
  tab.press("up")
  expect tab.texts(css(".detail h2")) == ["Switch leap Your reading"]
}

test "unnesting the first skill of a series doesn't move it" {
  tab = open_tab("/")
  tab.click(my_row("skill-5"))
  tab.press(each("u", "alt+shift+left"))
  expect shape(tab)[6..9] == ["Switch leap", "Split jump", "Mixed series"]
}

test "moving a series earlier moves the first appearance with it" {
  tab = open_tab("/")
  tab.click(my_row("series-7"))
  tab.press(each("shift+up", "alt+shift+up"))
  expect lines(tab, "mine")[6..12] == [
    "Mixed series||0.1|", "Front aerial|0.4||fwd 0.3", "Split jump|0.1||",
    "Dance series||too easy|dance 0.3", "Switch leap|0.3||", "Split jump|repeat||",
  ]
}

test "a downgrade is made and taken back by the same key" {
  tab = open_tab("/")
  tab.click(my_row("skill-11"))
  tab.press("d")
  expect lines(tab, "mine")[13..] == [
    "Dismount series||too easy|",
    "Round-off|0.2||",
    "Full twist off|0.2||too easy",
    "Short twist|Double twist off C → B",
  ]
  expect start_values(tab)[0] == "3.6" and tab.attribute("Downgrade", "aria-pressed") == "true"
  tab.press("d")
  expect start_values(tab)[0] == "4.1"
}

test "a missed skill keeps its place, number and observations, until the same key clears it" {
  tab = open_tab("/")
  before = lines(tab, "mine")
  tab.press("m")
  tab.reload()
  expect lines(tab, "mine")[2..6] == [
    "Acro series||missed|missed",
    "Back handspring|missed||",
    "Pause|counts for nothing",
    "Layout step-out|0.3||",
  ]
  expect tab.texts(css(".subject:has(.struck) :is(.position, .name)")) == ["3", "Back handspring"]
  expect start_values(tab) == ["3.9", "4.5"] and tab.attribute("Missed", "aria-pressed") == "true"
  tab.press("m")
  expect lines(tab, "mine") == before and tab.is_disabled("Start over")
}

test "a change that can't be made says why" {
  tab = open_tab("/")
  tab.click(my_row("skill-1"))
  tab.click("Downgrade")
  expect tab.is_visible("That skill has no simpler form in the code.")
  tab.click(css(".theirs [data-row=skill-5]"))
  tab.press(each("p", "m"))
  expect tab.is_visible("Only your own reading can be changed, so select a row there.")
  expect start_values(tab) == ["4.1", "4.5"]
}

test "a letter that's typed after tabbing to her colleague's outline doesn't change her own" {
  tab = open_tab("/")
  tab.press_in("Your outline", "tab")
  expect tab.is_focused("Ines’s outline")
  tab.press("f")
  expect tab.is_disabled("Start over")
  expect tab.is_visible("Only your own reading can be changed, so select a row there.")
}

// The row that has the ring, while this outline has the focus.
fn ringed_row(tab: BrowserTab, side: Str) -> Text? {
  id = try tab.attribute(css(".{side} [role=tree]"), "aria-activedescendant")
  tab.attribute(css("#{id} .line"), "data-row")
}

test "a key does the same on the ringed row, whether she came to it by Tab or by a click" {
  set_time_limit(120s)
  (side, other, step) = each(("mine", "theirs", "shift+tab"), ("theirs", "mine", "tab"))
  tab = open_tab("/")
  for command in all {
    var outcomes = List<(List<Text>, Text?)>()
    for is_by_tab in [false, true] {
      tab.click(css(".{side} [data-row=skill-6]"))
      if is_by_tab {
        tab.click(css(".{other} [data-row=skill-9]"))
        tab.press(step)
      }

      tab.press(command.keys)
      outcomes.push((tab.texts(css(".mine .name, .detail h2")), ringed_row(tab, side)))
      tab.press("ctrl+z")
    }

    expect outcomes[1] == outcomes[0]
  }
}

test "holding a key down doesn't flick an observation on and off" {
  tab = open_tab("/")
  tab.click(my_row("skill-5"))
  tab.key_down("p")
  tab.key_repeat("p")
  tab.key_up("p")
  expect start_values(tab)[0] == "3.8"
}

test "a routine opens at the skill that's in dispute, and the keys work at once" {
  tab = open_tab("/")
  tab.press("p")
  expect start_values(tab) == ["4.5", "4.5"]
  tab.click("The short turn")
  tab.press("d")
  expect start_values(tab) == ["4.4", "4.2"]
}

test "in her own routine, each key does in her colleague's outline what it does in hers" {
  set_time_limit(240s)
  tab = opened_at("full_turn split_leap+split_jump:pause+wolf_jump cartwheel")
  before = shape(tab)
  for command in all {
    var outcomes = List<(List<Text>, List<Text>)>()
    for (side, other) in [("mine", "theirs"), ("theirs", "mine")] {
      tab.click(css(".{side} [data-row=skill-3]"))
      tab.press(command.keys)
      outcomes.push((lines(tab, side), lines(tab, other)))
      tab.press("ctrl+z")
    }

    expect outcomes[1] == outcomes[0]
  }

  expect shape(tab) == before and shape(tab, "theirs") == before
}

test "the page says which outline she's changing, after a click, a Tab or an Undo" {
  tab = opened_at("round_off back_tuck")
  signs = css("p.changing, .reading.changing h2")
  expect tab.texts(signs) == ["Changing your reading", "Your reading"]
  tab.press_in("Your outline", "p")
  tab.press("tab")
  expect tab.texts(signs) == ["Changing D2’s reading", "D2’s reading"]
  tab.click("Fall")
  expect shape(tab, "theirs") == ["Round-off", "-Fall", "Back tuck"]
  for _ in 0..2 { tab.press("ctrl+z") }
  expect tab.texts(signs)[1] == "Your reading" and tab.is_focused("Your outline")
  tab.click(css(".theirs [data-row=skill-2]"))
  expect tab.texts(signs)[1] == "D2’s reading"
}

test "Backspace removes an observation, and Undo and Redo bring the selection with them" {
  tab = after_keys("The hesitation", "pause-3", ["backspace"])
  expect start_values(tab) == ["4.5", "4.5"] and selected(tab) == ["3", "Back handspring"]
  tab.press("ctrl+z")
  expect start_values(tab) == ["4.1", "4.5"] and selected(tab) == ["Pause"]
  tab.press("ctrl+y")
  expect start_values(tab) == ["4.5", "4.5"]
}

test "each refusal has its own sentence, and none is a step of Undo" {
  tab = open_tab("/")
  before = lines(tab, "mine")
  press_on(tab, "mine", 4, "p")
  for (row, key, refusal) in [
    ("pause-3", "shift+down", "That skill already has this observation."),
    ("skill-9", "u", "This skill isn’t in a series."),
    ("series-5", "w", "An observation belongs to a skill, so select one inside the series."),
  ] {
    tab.click(my_row(row))
    tab.press(key)
    expect tab.is_visible(refusal)
  }

  tab.click("Undo")
  expect lines(tab, "mine") == before and tab.is_disabled("Start over") and tab.is_disabled("Undo")
}
