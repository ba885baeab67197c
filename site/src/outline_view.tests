import test_tabs { BrowserTab, open_blank_tab, open_tab, wait }
import ./screen { my_row, opened_at, row_in, shape, start_values }

with test_tabs

table Part | share: F64 {
  top      | 0.05
  middle   | 0.5
  bottom   | 0.95
}

fn hold_over(tab: BrowserTab, moved: Str, part: Part, target: Str) {
  tab.point_at(moved, 40.0, 10.0)
  tab.pointer_down()
  y = tab.bounding_box(target).height * part.share
  for x in [60.0, 70.0] { tab.point_at(target, x, y) }
  wait(50ms)
}

fn let_go(tab: BrowserTab) {
  tab.pointer_up()
  wait(50ms)
}

fn drag(tab: BrowserTab, moved: Str, part: Part, target: Str) {
  tab.resize(1360, 900)
  hold_over(tab, moved, part, target)
  let_go(tab)
}

// Drags one of her rows in "The hesitation". Each row is named by its key.
fn dragged(moved: Str, part: Part, target: Str) -> BrowserTab {
  tab = open_tab("/")
  drag(tab, my_row(moved), part, my_row(target))
  tab
}

test "a skill that's dropped on either neighbor joins it, in the same order" {
  (moved, target) = each(("skill-1", "skill-2"), ("skill-2", "skill-1"))
  tab = dragged(moved, :middle, target)
  expect shape(tab)[..4] == ["Mixed series", "-Leap mount", "-Double turn", "Acro series"]
  expect start_values(tab)[0] == "4.2"
}

test "a skill that's dropped on the series below it becomes its first skill" {
  tab = dragged("skill-9", :middle, "series-10")
  expect shape(tab)[12..] == ["Dismount series", "-Side aerial", "-Round-off", "-Double twist off"]
}

test "a skill that's dropped below the end of that series becomes its last" {
  tab = dragged("skill-9", :bottom, "skill-11")
  expect shape(tab)[12..] == ["Mixed series", "-Round-off", "-Double twist off", "-Side aerial"]
}

test "a skill goes between two others" {
  expect shape(dragged("skill-9", :top, "skill-6"))[7..10]
    == ["-Switch leap", "-Side aerial", "-Split jump"]
}

test "a skill goes to the head of a series" {
  expect shape(dragged("skill-9", :top, "skill-5"))[5..9]
    == ["-Layout step-out", "Mixed series", "-Side aerial", "-Switch leap"]
}

test "a skill that's dragged out above its series stands alone" {
  expect shape(dragged("skill-5", :top, "series-5"))[6..8] == ["Switch leap", "Split jump"]
}

test "a skill that's dropped on its own series stays put" {
  tab = dragged(each("skill-5", "skill-6"), :middle, "series-5")
  expect shape(tab)[6..10] == ["Dance series", "-Switch leap", "-Split jump", "Mixed series"]
}

// The claims on a drop leave these places out, since the tree doesn't offer them.
test "a row that's dropped on itself, or on a row that it holds, stays as it is" {
  set_time_limit(120s)
  tab = open_tab("/")
  for (moved, target) in [("skill-1", "skill-1"), ("skill-3", "pause-3"), ("series-5", "skill-5")] {
    drag(tab, my_row(moved), :middle, my_row(target))
    expect tab.is_disabled("Start over")
  }
}

test "a series moves with its skills and their observations" {
  tab = dragged("series-3", :top, "skill-1")
  expect shape(tab)[..5]
    == ["Acro series", "-Back handspring", "--Pause", "-Layout step-out", "Leap mount"]
}

test "a pause that's dragged to the end of its series no longer breaks it" {
  tab = dragged("pause-3", each(Part.middle, Part.bottom), "skill-4")
  expect shape(tab)[3..6] == ["-Back handspring", "-Layout step-out", "--Pause"]
  expect start_values(tab)[0] == "4.5"
}

test "Escape cancels a drag" {
  tab = open_tab("/")
  before = shape(tab)
  hold_over(tab, my_row("skill-1"), :middle, my_row("skill-5"))
  tab.press("escape")
  let_go(tab)
  expect shape(tab) == before
}

test "a finger rests on a row to lift it" {
  tab = open_blank_tab()
  tab.add_touch_screen()
  tab.resize(390, 1100)
  tab.visit("/")
  tab.finger_down(my_row("skill-1"), 40.0, 10.0)
  wait(1s)
  tab.finger_move(my_row("skill-2"), 60.0, 11.0)
  wait(50ms)
  tab.finger_up()
  wait(50ms)
  expect shape(tab)[..3] == ["Mixed series", "-Leap mount", "-Double turn"]
}

test "a series that's taken apart while it's held isn't dropped" {
  tab = open_tab("/")
  tab.resize(1360, 900)
  tab.click(my_row("series-5"))
  hold_over(tab, my_row("series-5"), :top, my_row("skill-1"))
  tab.press("u")
  let_go(tab)
  expect shape(tab)[0] == "Leap mount" and shape(tab)[6..8] == ["Switch leap", "Split jump"]
}

test "in her own routine, her colleague's rows are dragged as hers are" {
  (part, rows): (Part, List<Text>) = each(
    (Part.middle, ["Full turn", "Acro series", "-Round-off", "-Back tuck"]),
    (Part.top, ["Full turn", "Back tuck", "Round-off"]),
  )
  tab = opened_at("full_turn round_off back_tuck")
  drag(tab, row_in("theirs", "skill-3"), part, row_in("theirs", "skill-2"))
  expect shape(tab, "theirs") == rows and shape(tab) == ["Full turn", "Round-off", "Back tuck"]
  expect tab.is_visible("Changing D2’s reading")
}

test "a row can't be dragged across" {
  (from, to) = each(("mine", "theirs"), ("theirs", "mine"))
  tab = opened_at("full_turn round_off back_tuck")
  drag(tab, row_in(from, "skill-3"), :top, row_in(to, "skill-1"))
  expect tab.is_disabled("Undo") and tab.is_visible("A row can’t be dragged to the other outline.")
}
