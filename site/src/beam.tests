import test_tabs { css, open_tab }
import ./screen { my_row }

with test_tabs

test "each judge's series are drawn with their bonuses and breaks" {
  tab = open_tab("/")
  expect tab.texts(css(".arcs-mine text")).filter(it => it != "") == ["pause", "+0.1", "+0.1"]
  expect tab.texts(css(".arcs-theirs text")).filter(it => it != "") == ["+0.1", "+0.1", "+0.1"]

  // Of eleven skills on a beam of 920, the third and fourth are at 209 and 292.
  expect tab.attribute(css(".arc.broken"), "d") == "M209 25Q250 7 292 25"
}

test "a colleague's arc follows a skill that she has somewhere else" {
  tab = open_tab("/")
  tab.click("Which came first?")

  // Hanne joins the front aerial to the switch leap, which are second and fourth on this beam.
  expect tab.attribute(css(".arcs-theirs path:first-of-type"), "d") == "M125 108Q208 126 292 108"
}

test "a click on a figure selects its row" {
  tab = open_tab("/")
  tab.click(my_row("series-5"))
  expect tab.texts(css(".figure.selected")) == ["5", "6"]
  tab.click(css(".figure.disputed"))
  expect tab.texts(css(".detail h2")) == ["Back handspring Your reading"]
}
