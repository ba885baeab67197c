// The longest routine, with the longest names, has to fit a small laptop and a tablet.
import test_tabs { BoundingBox, BrowserTab, css, open_tab, wait }
import ./entries { Entry, Observation }
import ./pairs { Pair }
import ./readings { Reading }
import ./screen { open_own, skill_row, store_routine }
import ./shorthand { reading_of }

with test_tabs

// The widest figures are side by side.
fn twenty_skills() -> Reading {
  reading_of(
    "leap_mount split_jump split_leap switch_leap switch_half straddle_jump switch_ring "
      + "layout_step_out side_aerial front_aerial back_layout wolf_turn double_wolf_turn "
      + "back_handspring front_walkover back_tuck back_pike full_turn round_off double_pike"
  )
}

// Her colleague has them in one series, in the order 1, 11, 2, 12 and so on.
pub fn interleaved() -> Pair {
  mine = twenty_skills()
  theirs = List.filled_by(20, i => Entry { ..mine.entries[i / 2 + i % 2 * 10], joins_next: true })
  Pair(:mine, mine, Reading(theirs))
}

fn crowded(width: Int, pair: Pair) -> BrowserTab {
  tab = open_tab("/")
  tab.resize(width, 768)
  name = "W".repeat(24)
  for serial in 1..40 { store_routine(tab, serial, name, name, Pair.empty()) }
  store_routine(tab, 40, name, name, pair)
  open_own(tab, 1)
  wait(1s)
  tab
}

fn are_apart(boxes: [BoundingBox]) -> Bool {
  boxes.all(box => boxes.count(other => other.overlaps(box)) == 1)
}

fn is_between(box: BoundingBox, top: F64, bottom: F64) -> Bool {
  top <= box.y and box.y + box.height <= bottom
}

// Whether both start values and the selected row are in the window, with nothing over them.
fn is_in_sight(tab: BrowserTab) -> Bool {
  wait(500ms)
  (tools, row) = (tab.bounding_box(css(".tools")), css("[role=treeitem][aria-selected=true]"))
  scores = tab.bounding_boxes(css(".scores dd"))
  scores.size == 2
    and scores.all(it => is_between(it, 0.0, 768.0) and not it.overlaps(tools))
    and is_between(
      tab.bounding_box(row),
      tools.y + tools.height,
      tab.bounding_box(css(".detail")).y,
    )
    and is_between(tab.bounding_box(row), 0.0, 768.0)
}

test "no figures, numbers or names overlap, and nothing runs off the side" {
  set_time_limit(120s)
  width = each(1366, 1024)
  tab = crowded(width, interleaved())
  expect tab.count(css(".figure")) == 20 and tab.count(css(".arcs-theirs path")) == 19
  for parts in [
    ".figure path, .beam text:not(:empty)", ".scores :is(dt, dd), .jump", ".reading header > *",
    ".masthead :is(h1, a, button)", ".tools :is(button, p)", ".finding button", ".tick",
  ] {
    expect are_apart(tab.bounding_boxes(css(parts)).filter(it => it.width > 0.0))
  }

  for part in ["html", "aside", ".finding", ".scoreboard", ".detail", ".theirs header"] {
    expect not tab.overflows_horizontally(css(part))
  }

  tab.click("My routines")
  list = tab.bounding_box(css(".routines"))
  expect is_between(list, 0.0, 768.0) and list.x >= 0.0 and list.x + list.width <= F64(width)
  for key in ["end", "enter"] { tab.press(key) }
  expect tab.count(css(".figure")) == 0
}

test "both start values and the selected row stay in sight as she works" {
  set_time_limit(240s)
  tab = crowded(each(1366, 1024), interleaved())
  expect is_in_sight(tab)
  for side in ["mine", "theirs"] {
    tab.click(skill_row(side, 1))
    for key in [
      "end", "p", "shift+up", "delete", "a", "t", "u", "down", "enter", "escape", "home",
    ] {
      tab.press(key)
      expect is_in_sight(tab)
    }
  }
}

test "when the picture grows, the buttons stay put and the selected row stays in sight" {
  set_time_limit(120s)
  tab = crowded(each(1366, 1024), interleaved())
  tab.click("Copy my reading")
  (button, frame) = (tab.bounding_box("Earlier"), tab.bounding_box(css(".beam")))
  tab.press("ctrl+z")
  expect tab.bounding_box(css(".beam")).height > frame.height + 200.0
  expect tab.bounding_box("Earlier") == button

  // This row keeps its place in the outline, so only the picture moves it.
  tab.click(skill_row("mine", 8))
  tab.click("Copy my reading")
  tab.scroll_by(css("html"), 0.0, -2000.0)
  expect is_in_sight(tab)
  tab.press("ctrl+z")
  expect is_in_sight(tab)
}

test "a sample's start values stay in sight on a tablet too" {
  tab = open_tab("/")
  tab.resize(1024, 768)
  for key in ["end", "home"] {
    tab.press_in("Your outline", key)
    expect is_in_sight(tab)
  }
}

// The judges differ on the order, and on all that can be noted on every skill.
fn at_odds() -> Pair {
  var pair = interleaved()
  var theirs = copy pair.theirs, mine = copy pair.mine
  for at in 0..20 {
    for it in Observation.all {
      is_mine = (at + Int(it)) % 2 == 0 and it != :missed
      if is_mine and mine.entries[at].can_have(it) { mine.observe(at, it, true) }
      there = theirs.position_of(mine.entries[at].number())
      if not is_mine and mine.entries[at].can_have(it) and (it != :missed or at % 4 == 0) {
        theirs.observe(there, it, true)
      }
    }
  }

  Pair(:mine, mine, theirs)
}

test "the largest disagreement opens, and its cards can be taken" {
  set_time_limit(120s)
  tab = crowded(1366, at_odds())
  expect tab.count(css(".finding")) == 100
  tab.click(css(".finding:first-child footer button:first-child"))
  expect tab.count(css(".finding")) == 99 and is_in_sight(tab)
}
