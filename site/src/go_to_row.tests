// A card's "Go to row" brings that row wholly into sight.
import test_tabs { BrowserTab, css, wait }
import ./screen { opened_at, press_on, skill_row }

with test_tabs

const selected = "[role=treeitem][aria-selected=true]"

fn thirteen_skills() -> BrowserTab {
  opened_at(
    "leap_mount switch_leap split_jump back_handspring layout_step_out front_aerial full_turn "
      + "side_aerial wolf_jump back_tuck straddle_jump round_off double_tuck"
  )
}

// Whether the selected row is in the window, below the toolbar and above the panel that explains
// it.
fn is_in_sight(tab: BrowserTab, window_height: Int) -> Bool {
  wait(500ms)
  [tools, row, panel] =
    [".tools", selected, ".detail"].map(it => tab.bounding_box(css(it))) else never
  max(0.0, tools.y + tools.height) <= row.y
    and row.y + row.height <= min(panel.y, F64(window_height))
}

test "it shows a row that has been scrolled away, whether or not that was selected" {
  set_time_limit(120s)
  (width, height) = each((1024, 768), (390, 664))
  tab = thirteen_skills()
  tab.resize(width, height)
  press_on(tab, "mine", 2, "m")
  for (position, is_at_foot) in [(2, false), (2, true), (5, false), (5, true)] {
    tab.click(skill_row("mine", position))
    tab.scroll_by(css("html"), 0.0, -5000.0)
    cards = tab.bounding_box(css("aside"))
    tab.scroll_by(css("html"), 0.0, if is_at_foot { cards.y + cards.height - 200.0 } else { 400.0 })
    tab.click("Go to row of call 1")
    expect is_in_sight(tab, height) and tab.texts(css(".mine {selected} .position")) == ["2"]
  }
}
