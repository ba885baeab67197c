// The longest routine, with the longest names, has to fit a small laptop and a tablet.
import test_tabs { BoundingBox, BrowserTab, css, open_tab, wait }
import ./entries { Observation }
import ./fixtures { interleaved }
import ./pairs { Pair }
import ./screen { is_row_in_sight, open_own, skill_row, store_routine }

with test_tabs

// Opens this routine as the last of 40, all with the longest names.
fn opened_full(width: Int, pair: Pair) -> BrowserTab {
  tab = open_tab("/")
  tab.resize(width, 768)
  name = "W".repeat(24)
  for serial in 1..40 { store_routine(tab, serial, name, name, Pair.empty()) }
  store_routine(tab, 40, name, name, pair)
  open_own(tab, 1)
  wait(1s)
  tab
}

fn are_apart(boxes: [BoundingBox]) -> Bool {
  boxes.all(box => boxes.count(other => other.overlaps(box)) == 1)
}

fn is_between(box: BoundingBox, top: F64, bottom: F64) -> Bool {
  top <= box.y and box.y + box.height <= bottom
}

// Whether both start values and the selected row are in the window, with nothing over them.
fn shows_scores_and_row(tab: BrowserTab) -> Bool {
  if not is_row_in_sight(tab, 768) { return false }
  (tools, scores) = (tab.bounding_box(css(".tools")), tab.bounding_boxes(css(".scores dd")))
  scores.size == 2 and scores.all(it => is_between(it, 0.0, 768.0) and not it.overlaps(tools))
}

test "no figures, numbers or names overlap, and nothing runs off the side" {
  set_time_limit(120s)
  width = each(1366, 1024)
  tab = opened_full(width, interleaved())
  expect tab.count(css(".figure")) == 20 and tab.count(css(".arcs-theirs path")) == 19
  for parts in [
    ".figure path, .beam text:not(:empty)", ".scores :is(dt, dd), .jump", ".reading header > *",
    ".masthead :is(h1, a, button)", ".tools :is(button, p)", ".gap-card button", ".tick",
  ] {
    expect are_apart(tab.bounding_boxes(css(parts)).filter(it => it.width > 0.0))
  }

  for part in ["html", "aside", ".gap-card", ".scoreboard", ".detail", ".theirs header"] {
    expect not tab.overflows_horizontally(css(part))
  }

  tab.click("My routines")
  list = tab.bounding_box(css(".routines"))
  expect is_between(list, 0.0, 768.0) and list.x >= 0.0 and list.x + list.width <= F64(width)
  for key in ["end", "enter"] { tab.press(key) }
  expect tab.count(css(".figure")) == 0
}

test "both start values and the selected row stay in sight as she works" {
  set_time_limit(240s)
  tab = opened_full(each(1366, 1024), interleaved())
  expect shows_scores_and_row(tab)
  for side in ["mine", "theirs"] {
    tab.click(skill_row(side, 1))
    for key in [
      "end", "p", "shift+up", "delete", "a", "t", "u", "down", "enter", "escape", "home",
    ] {
      tab.press(key)
      expect shows_scores_and_row(tab)
    }
  }
}

test "when the picture grows, the buttons stay put and the selected row stays in sight" {
  set_time_limit(120s)
  tab = opened_full(each(1366, 1024), interleaved())
  tab.click("Copy my reading")
  (button, frame) = (tab.bounding_box("Earlier"), tab.bounding_box(css(".beam")))
  tab.press("ctrl+z")
  expect tab.bounding_box(css(".beam")).height > frame.height + 200.0
  expect tab.bounding_box("Earlier") == button

  // This row keeps its place in the outline, so only the picture moves it.
  tab.click(skill_row("mine", 8))
  tab.click("Copy my reading")
  tab.scroll_by(css("html"), 0.0, -2000.0)
  expect shows_scores_and_row(tab)
  tab.press("ctrl+z")
  expect shows_scores_and_row(tab)
}

test "a sample's start values stay in sight on a tablet too" {
  tab = open_tab("/")
  tab.resize(1024, 768)
  for key in ["end", "home"] {
    tab.press_in("Your outline", key)
    expect shows_scores_and_row(tab)
  }
}

// The judges differ on the order, and on each observation of every skill.
fn at_odds() -> Pair {
  var pair = interleaved()
  var theirs = copy pair.theirs, mine = copy pair.mine
  for at in 0..20 {
    for it in Observation.all {
      is_mine = (at + Int(it)) % 2 == 0 and it != :missed
      if is_mine and mine.entries[at].can_have(it) { mine.observe(at, it, true) }
      there = theirs.position_of(mine.entries[at].number())
      if not is_mine and mine.entries[at].can_have(it) and (it != :missed or at % 4 == 0) {
        theirs.observe(there, it, true)
      }
    }
  }

  Pair(:mine, mine, theirs)
}

test "the largest disagreement opens, and its cards can be taken" {
  set_time_limit(120s)
  tab = opened_full(1366, at_odds())
  expect tab.count(css(".gap-card")) == 100
  tab.click(css(".gap-card:first-child footer button:first-child"))
  expect tab.count(css(".gap-card")) == 99 and shows_scores_and_row(tab)
}
