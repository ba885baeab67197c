// Which cells, ribbons and figures are marked, as the pointer comes and goes.
import test_tabs { BrowserTab, css, open_tab }
import ./screen { figures, my_row, press_on, start_values }

with test_tabs

test "the marks are all there after the card under the pointer is taken and brought back" {
  tab = open_tab("/")
  tab.click("Take Ines’s call 2")
  tab.hover(my_row("skill-1"))
  tab.press("ctrl+z")
  expect start_values(tab) == ["4.1", "4.5"]
  expect tab.texts(css(".at-stake")) == ["pause", "pause", "0.1", "acro 0.3"]
  expect tab.count(css(".gutter path.costly")) == 1 and tab.texts(css(".figure.disputed")) == ["3"]
  tab.click("Three calls apart")
  expect tab.count(css(".at-stake")) == 12
}

test "a new card's cells are marked, though it has the number of one that was taken" {
  tab = open_tab("/")
  tab.click("Which came first?")
  tab.click("Take Hanne’s call 1")
  press_on(tab, "mine", 5, "w")
  press_on(tab, "mine", 6, "f")
  expect figures(tab) == ["4.0", "4.3", "1 Wobble 0.0", "2 Fall −0.3", "Turn requirement −0.3"]
  expect tab.texts(css(".at-stake")) == ["fall", "turn 0.3"]
}
