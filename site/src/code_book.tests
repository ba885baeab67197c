import test_tabs { css, open_tab, wait }
import ./screen { my_row, start_values }

with test_tabs

test "the code gives its values, and says who has met each requirement" {
  tab = open_tab("/")
  expect tab.texts(css(".values li"))
    == ["A 0.1", "B 0.2", "C 0.3", "D 0.4", "E 0.5", "From 0.5 +0.1", "From 0.7 +0.2"]
  expect tab.texts(css(".requirements li:has(.unmet) :is(b, .tick)"))
    == ["Acro series", "✗ You", "✓ Ines"]
  tab.click("Take Ines’s call 1")
  expect tab.count(css(".unmet")) == 0
}

test "the code says that a downgrade can end a repeat, and raise a start value" {
  expect open_tab("/").texts(css("#code p")).filter(it => it.starts_with("A downgrade")) == [
    "A downgrade, such as a short turn, makes a skill its simpler form for every rule. "
      + "So it can become a repeat, or make a later skill one. "
      + "A downgrade can also end a repeat, and so raise a start value.",
  ]
}

test "the code says that only the twelve best skills count, and who wins a tie" {
  expect open_tab("/").texts(css("#code p")).filter(it => it.contains("twelve")) == [
    "Only the twelve skills that are worth most earn difficulty. "
      + "A downgraded skill goes by its new value, and a repeat takes no place. "
      + "Where skills of one value compete for the last places, the later ones count. "
      + "A skill that’s crowded out is surplus. "
      + "It still connects, earns bonuses at its own value and meets requirements.",
  ]
}

test "the code says how a missed skill is scored" {
  expect open_tab("/").texts(css("#code p")).filter(it => it.contains("missed")) == [
    "A reading is scored as if a missed skill had been removed. So it isn’t a first appearance, "
      + "its observations count for nothing, its neighbors in a series connect past it, "
      + "and a dismount before it can be last.",
  ]
}

test "looking up a skill doesn't set off the outline's keys" {
  tab = open_tab("/")
  tab.click(my_row("skill-6"))
  tab.press_in(css("#code input"), "s")
  tab.type(css("#code input"), "double wolf")
  wait(1s)
  expect tab.texts(css("#code tbody td")).filter(it => it != "")
    == ["Double wolf turn", "Turn", "D · 0.4", "Short turn → Wolf turn"]
  tab.press_in(css("#code th:first-child button"), "s")
  expect start_values(tab) == ["4.1", "4.5"]
}

test "the table of skills scrolls to its last row and column on a phone" {
  tab = open_tab("/")
  tab.resize(390, 900)
  tab.scroll_by("Skills", 1000.0, 5000.0)
  wait(1s)
  cell = tab.bounding_box(css("#code td", text: "Bent knees → Double tuck off"))
  expect cell.x + cell.width <= 390.0
}
