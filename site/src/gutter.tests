import test_tabs { css, open_tab }
import ./screen { after_keys, my_row }

with test_tabs

test "the gap is charged to the rows that cause it, level with those rows" {
  tab = open_tab("/")
  tab.resize(1360, 900)
  tab.click("Three calls apart")
  expect tab.texts(css(".charge")) == ["+0.5", "−0.5", "0.0", "+0.4"]
  expect tab.texts(css(".gutter .total")) == ["+0.4"]
  charges = tab.bounding_boxes(css(".charge rect"))
  for i, key in ["skill-2", "step-7", "skill-7", "skill-9"] {
    expect (charges[i].y - tab.bounding_box(my_row(key)).y).abs() < 4.0
  }
}

test "a ribbon runs from a skill and its observations to the same skill on the other side" {
  tab = open_tab("/")

  // The back handspring is on line 3, counting from 0, and only she has a pause under it.
  expect tab.attribute(css(".gutter path.costly"), "d")
    == "M0 86 C28 86 28 86 56 86 V110 C28 110 28 138 0 138 Z"
}

test "both outlines flag the rows of each call, and mark the credits that it moves" {
  tab = open_tab("/")
  expect tab.texts(css(".mine .subject:has(.flag) :is(.name, .flag)"))
    == ["Pause", "1", "Front aerial", "2"]
  expect tab.texts(css(".theirs .subject:has(.flag) :is(.name, .flag)"))
    == ["Back handspring", "1", "Wobble", "2"]
  expect tab.texts(css(".marked")) == ["pause", "pause", "0.1", "acro 0.3"]
}

test "pointing at a card marks only its own credits" {
  tab = open_tab("/")
  tab.click("The short turn")
  expect tab.texts(css(".mine .marked")) == ["0.2", "repeat", "0.2"]
  tab.hover(css(".gap-card:first-child"))
  expect tab.texts(css(".mine .marked")) == ["0.2", "repeat"]
}

test "a folded series takes over the flags and the reasons of what it holds" {
  tab = open_tab("/")
  tab.click(my_row("series-3"))
  tab.press("left")
  expect tab.texts(css(".mine [data-row=series-3] .flag")) == ["1"]
  expect tab.texts(css(".detail b")) == ["0.0", "0.0", "0.2", "0.3"]
  tab.click("Go to row of call 1")
  expect tab.texts(css(".mine [data-row=series-3] .cell")) == ["", "pause", "pause"]
  expect tab.texts(css(".mine [data-row=pause-3] .flag")) == ["1"]
}

test "calls that are charged nothing color no ribbon, and mark no cell" {
  tab = after_keys("The hesitation", "skill-9", ["n", "f"])
  expect tab.texts(css(".charge")) == ["−0.4", "0.0", "0.0", "0.0"]
  expect tab.count(css(".gutter path.costly")) == 1
  expect tab.texts(css(".marked")) == ["pause", "pause", "0.1", "acro 0.3"]
}

test "a card whose credits cancel marks its cells, and colors no ribbon" {
  tab = after_keys("Three calls apart", "skill-2", ["d"] + List<Text>.filled(3, "shift+down"))
  tab.hover(css(".gap-card:first-child"))
  expect tab.texts(css(".gap-card:first-child h3")) == ["1 Order 0.0"]
  expect tab.texts(css(".marked")) == ["0.3", "repeat", "0.3", "repeat"]
  expect tab.count(css(".gutter path.costly")) == 0
}

test "a requirement that both judges pay is marked in neither outline" {
  tab = after_keys("The hesitation", "series-10", ["n"])
  expect tab.texts(css(".marked")) == ["pause", "0.2", "0.1"]
  expect tab.texts(css(".charge")) == ["−0.1", "0.0", "+0.1"]
}

test "a fall that both judges saw isn't marked when her pause loses the same requirement" {
  tab = after_keys("Three calls apart", "skill-5", ["p"])
  expect tab.texts(css(".mine [data-row=series-5] .marked")) == ["pause", "pause"]
  expect tab.texts(css("[data-row=series-3] .cell-requirement:not(.marked)")) == ["fall", "fall"]
}

test "a series whose bonus is lost to a pause says so, though its first pair is too easy" {
  tab = after_keys("Which came first?", "skill-8", ["p"])
  expect tab.texts(css("[data-row=series-7] .marked")) == ["pause", "0.1"]
}
