// Folding rows, which never hides the selected one.
import random
import test_tabs { BrowserTab, css, open_tab, wait }
import ./screen {
  after_keys, lines, my_row, open_own, opened_at, press_on, selected, selected_row, shape,
  start_values,
}

with test_tabs

fn selected_names(tab: BrowserTab) -> List<Text> { tab.texts(css("{selected_row} .name")) }

test "nesting an observation's skill into a folded series opens that series" {
  tab = open_tab("/")
  tab.click("Take Ines’s call 2")
  tab.click(my_row("series-5"))
  tab.press("left")
  tab.click(my_row("wobble-7"))
  tab.press("n")
  expect start_values(tab) == ["4.2", "4.5"] and selected_names(tab) == ["Wobble"]
  expect shape(tab)[6..12]
    == ["Mixed series", "-Switch leap", "-Split jump", "-Front aerial", "--Wobble", "-Split jump"]
  for key in ["ctrl+z", "ctrl+shift+z"] {
    tab.press(key)
    expect selected_names(tab) == ["Wobble"]
  }
}

fn selected_key(tab: BrowserTab) -> Text {
  tab.attribute(css("{selected_row} .line"), "data-row") else panic("a row has no key")
}

// Folds each series on this side, except one that holds the selected row.
fn fold_the_rest(tab: BrowserTab, side: Str) {
  key = selected_key(tab)
  open = ".{side} [aria-expanded=true]:has([data-row^=series])"
  for count in reverse 1..=tab.count(css(open)) {
    tab.point_at(css(":nth-child({count} of {open})"), 14.0, 14.0)
    tab.pointer_down()
    tab.pointer_up()
  }

  // A click opens the series that has taken over the selection.
  if selected_key(tab) != key { tab.click(css("{selected_row} .name")) }
  tab.click(css(".{side} [data-row={key}] .name"))
}

// Two tabs with one routine open. The first has selected a wobble, on a skill between two series.
fn two_tabs(is_own: Bool, side: Str) -> (BrowserTab, BrowserTab) {
  tab = if is_own {
    opened_at("back_tuck+round_off back_tuck:wobble split_leap+wolf_jump")
  } else {
    after_keys("The hesitation", "skill-9", ["w"])
  }

  other = open_tab("/")
  if is_own { open_own(other, 1) }
  for it in [tab, other] { it.resize(1360, 1200) }
  tab.click(css(".{side} [data-row^=wobble]"))
  (tab, other)
}

test "whatever changes a reading, in this tab or another, the selected row shows" {
  set_time_limit(240s)
  (is_own, side, seed) =
    each((false, "mine", 1), (false, "mine", 2), (true, "mine", 3), (true, "theirs", 4))
  (tab, other) = two_tabs(is_own, side)
  keys: List<Text> = ["n", "n", "n", "u", "u", "s", "shift+up", "shift+down"]
  var rng = random.new(seed)
  for _ in 0..6 {
    (key, changer) = (keys[rng.below(keys.size)], if rng.chance(0.3) { other } else { tab })
    if changer == other {
      other.click(css(".{side} [data-row={selected_key(tab)}] .name"))
    }

    for it in [key, "ctrl+z", "ctrl+shift+z"] {
      fold_the_rest(tab, side)
      changer.press(it)
      wait(1s)
      expect selected_names(tab).size == 1
      expect tab.texts(css(".detail h2"))[0].starts_with(selected_names(tab)[0])
    }
  }
}

test "a series opens when another tab nests the selected row into it" {
  is_own = each(false, true)
  (tab, other) = two_tabs(is_own, "mine")
  fold_the_rest(tab, "mine")
  other.click(css(".mine [data-row={selected_key(tab)}] .name"))
  other.press("n")
  wait(1s)
  expect selected_names(tab) == ["Wobble"]
}

test "folding the selected row away selects what holds it" {
  tab = open_tab("/")
  tab.resize(1360, 900)
  tab.click(my_row("skill-6"))
  tab.point_at(
    css(".{each("mine", "theirs")} [role=treeitem]:has([data-row=series-5])"),
    14.0,
    14.0,
  )
  tab.pointer_down()
  tab.pointer_up()
  expect shape(tab)[6..8] == ["Dance series", "Mixed series"]
  expect tab.texts(css(".detail h2")) == ["Dance series Your reading"]
}

test "after she folds a row with the selection in the other outline, a key acts on that row" {
  tab = open_tab("/")
  tab.resize(1360, 900)
  tab.click(css(".theirs [data-row=skill-1]"))
  tab.point_at(css(".mine [role=treeitem]:has([data-row=series-5])"), 14.0, 14.0)
  tab.pointer_down()
  tab.pointer_up()
  tab.press("u")
  expect shape(tab)[2] == "Acro series" and shape(tab)[6..8] == ["Switch leap", "Split jump"]
}

test "a series that was folded, taken apart and joined again still adds up" {
  tab = open_tab("/")
  tab.click(my_row("series-5"))
  for key in ["left", "u", "down", "n"] { tab.press(key) }
  expect lines(tab, "mine")[6..9]
    == ["Dance series||too easy|dance 0.3", "Switch leap|0.3||", "Split jump|0.1||"]
}

test "folds end when another routine opens, and outlast Start over and its Undo" {
  tab = after_keys("The hesitation", "series-5", ["left"])
  expect shape(tab).size == 14 and shape(tab, "theirs").size == 14
  for title in ["The short turn", "The hesitation"] { tab.click(title) }
  expect shape(tab).size == 16 and selected(tab) == ["3", "Back handspring"]
  press_on(tab, "mine", 6, "s")
  tab.click(my_row("series-10"))
  tab.press("left")
  tab.click("Start over")
  expect start_values(tab) == ["4.1", "4.5"] and selected(tab) == ["3", "Back handspring"]
  expect shape(tab).last() == "Dismount series"
  tab.click("Undo")
  expect start_values(tab) == ["3.8", "4.5"] and selected(tab) == ["Dismount series"]
}
