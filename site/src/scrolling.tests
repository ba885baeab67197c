// Keeping the selected row in sight. room.tests tries that with the longest routine.
import test_tabs { css, open_tab, wait }
import ./fixtures { thirteen }
import ./screen {
  after_keys, is_row_in_sight, my_row, opened_at, press_on, selected_row, skill_row,
}

with test_tabs

test "Go to row shows a row that has been scrolled away, whether or not that was selected" {
  set_time_limit(120s)
  (width, height) = each((1024, 768), (390, 664))
  tab = opened_at(thirteen)
  tab.resize(width, height)
  press_on(tab, "mine", 2, "m")
  for (position, is_at_foot) in [(2, false), (2, true), (5, false), (5, true)] {
    tab.click(skill_row("mine", position))
    tab.scroll_by(css("html"), 0.0, -5000.0)
    cards = tab.bounding_box(css("aside"))
    tab.scroll_by(css("html"), 0.0, if is_at_foot { cards.y + cards.height - 200.0 } else { 400.0 })
    tab.click("Go to row of call 1")
    expect is_row_in_sight(tab, height)
      and tab.texts(css(".mine {selected_row} .position")) == ["2"]
  }
}

// The toolbar has one to six lines at these sizes, and the last have little room beside it.
const windows: List<(Int, Int)> = [
  (1920, 1080), (1230, 600), (890, 600), (620, 800), (390, 664), (320, 568), (915, 412), (568, 320),
  (320, 256),
]

type Setting = sample | own | adding

test "Go to row shows the first or the last row at any size, from the top or the foot of the page" {
  set_time_limit(240s)
  setting = each(Setting.sample, Setting.own, Setting.adding)
  tab = if setting == :sample {
    after_keys("The hesitation", "skill-1", [])
  } else {
    opened_at(thirteen)
  }

  for position in [1, 11] { press_on(tab, "mine", position, "m") }
  if setting == :adding { tab.press("a") }
  var hidden = List<Text>()
  for (width, height) in windows {
    tab.resize(width, height)

    // Each card is chosen twice, so its row is already selected the second time.
    for (card, scroll) in [(1, 9000.0), (1, -9000.0), (2, -9000.0), (2, 9000.0)] {
      tab.focus("Go to row of call {card}")
      tab.scroll_by(css("html"), 0.0, scroll)
      tab.press("enter")
      if not is_row_in_sight(tab, height) { hidden.push("card {card} at {width} by {height}") }
    }
  }

  expect hidden == []
}

test "in a short window, the selected row stays in sight" {
  tab = open_tab("/")
  tab.resize(1360, 500)
  tab.click(my_row("skill-1"))
  for key in each(List.filled(15, "down"), List.filled(6, "shift+down")) { tab.press(key) }
  wait(1s)
  row = tab.bounding_box(css(".mine {selected_row}"))
  expect row.y > 48.0 and row.y + row.height <= tab.bounding_box(css(".detail")).y
}

test "the toolbar stays at the top, unless the window is too short for it and a row" {
  (height, is_stuck) = each((300, true), (275, true), (274, false), (250, false))
  tab = open_tab("/")
  tab.resize(1366, height)
  wait(500ms)
  tab.scroll_by(css("html"), 0.0, 600.0)
  wait(500ms)
  tools = tab.bounding_box(css(".tools"))
  expect if is_stuck { tools.y == 0.0 } else { tools.y + tools.height < 0.0 }
}
