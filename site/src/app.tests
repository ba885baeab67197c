import random
import test_tabs { BrowserTab, css, open_tab }
import ./samples { Routine }
import ./screen { add_skills, after_keys, lines, my_row, opened_at, start_values }

with test_tabs

test "every row shows what it earns, or why it earns nothing" {
  tab = open_tab("/")
  expect lines(tab, "mine") == [
    "Leap mount|0.2||",
    "Double turn|0.3||turn 0.3",
    "Acro series||pause|pause",
    "Back handspring|0.2||",
    "Pause|breaks the connection",
    "Layout step-out|0.3||",
    "Dance series||too easy|dance 0.3",
    "Switch leap|0.3||",
    "Split jump|0.1||",
    "Mixed series||0.1|",
    "Front aerial|0.4||fwd 0.3",
    "Split jump|repeat||",
    "Side aerial|0.4||",
    "Dismount series||0.1|",
    "Round-off|0.2||",
    "Double twist off|0.3||dsmt 0.3",
  ]
  expect lines(tab, "theirs")[2] == "Acro series||0.1|acro 0.3"
  expect start_values(tab) == ["4.1", "4.5"]
  expect tab.texts(css(".reading footer .cell")) == ["2.7", "0.2", "1.2", "2.7", "0.3", "1.5"]
}

test "a downgraded skill goes by its new name, and makes its twin a repeat" {
  tab = open_tab("/")
  tab.click("The short turn")
  expect lines(tab, "mine")[1..4] == [
    "Wolf turn|0.2||turn 0.3",
    "Short turn|Double wolf turn D → B",
    "Wolf turn|repeat||met above",
  ]
  expect start_values(tab) == ["4.0", "4.2"]
  expect tab.texts(css("[data-row=skill-2] .grade")) == ["B", "D"]
}

test "a dance series that a downgrade has made too easy says so" {
  tab = after_keys("The hesitation", "skill-6", ["d"])
  expect lines(tab, "mine")[6] == "Dance series||too easy|too easy"
  expect tab.texts(css(".mine [data-row=series-5] .marked")) == ["too easy"]
  tab.click(my_row("series-5"))
  expect tab.texts(css(".detail li"))[1..]
    == ["0.0 Dance series isn’t met here: each skill needs an A or better."]
}

test "a repeat points to its first appearance, by where that judge has it" {
  tab = open_tab("/")
  tab.click("Which came first?")
  expect tab.texts(css("[data-row=skill-3] .position")) == ["4", "3"]
  (side, first) = each(("mine", 4), ("theirs", 3))
  tab.click(css(".{side} [data-row=skill-10]"))
  expect tab.texts(css(".detail li"))
    == ["0.0 This is a repeat. Switch leap first appears as skill {first}."]
}

test "a folded series shows all that it holds, in both outlines" {
  tab = open_tab("/")
  for key in ["up", "left"] { tab.press_in("Your outline", key) }
  expect lines(tab, "mine")[2..4]
    == ["Acro series|0.5|pause|pause", "Dance series||too easy|dance 0.3"]
  expect lines(tab, "theirs")[2] == "Acro series|0.5|0.1|acro 0.3"
  tab.press("right")
  expect lines(tab, "mine")[2..4] == ["Acro series||pause|pause", "Back handspring|0.2||"]
}

test "the page fits a phone, a tablet and a laptop, with no name cut off" {
  tab = open_tab("/")
  tab.resize(each(390, 900, 1230), 700)
  expect not tab.overflows_horizontally(css("html"))
  expect not tab.overflows_horizontally(css(".theirs [data-row=skill-3] .name"))
  expect tab.count(css(".line")) == 32
}

// Adds up the figures in some cells. A word counts as nothing.
fn tenths_in(tab: BrowserTab, selector: Str) -> Int {
  tab.texts(css(selector)).sum(text => {
    figure = text.words().list().last() else ""
    figure.replace("−", "-").replace(".", "").to_int() else 0
  })
}

fn expect_sums(tab: BrowserTab) {
  (mine, theirs) = (tenths_in(tab, ".score-mine dd"), tenths_in(tab, ".score-theirs dd"))
  expect tenths_in(tab, ".mine .line .cell") == mine
  expect tenths_in(tab, ".theirs .line .cell") == theirs
  for part in [".charge", ".gap-card .amount", ".credit b"] {
    expect tenths_in(tab, part) == mine - theirs
  }
}

test "whatever keys she presses, the figures on the screen add up" {
  set_time_limit(120s)
  keys: List<Text> = [
    "up", "down", "down", "left", "right", "n", "n", "u", "s", "d", "p", "f", "delete", "shift+up",
    "alt+shift+down", "ctrl+z", "m",
  ]
  tab = open_tab("/")
  routine = Routine.all[each(0..4)]
  tab.click(routine.title)
  var rng = random.new(u64(Int(routine)))
  for _ in 0..25 {
    tab.press_in("Your outline", keys[rng.below(keys.size)])
    expect_sums(tab)
  }
}

test "in her own routine the figures add up too, whichever outline she changes" {
  set_time_limit(240s)
  keys: List<Text> = [
    "up", "down", "down", "left", "right", "n", "n", "u", "s", "d", "p", "f", "m", "m", "delete",
    "shift+up", "shift+down", "ctrl+z", "ctrl+shift+z",
  ]
  names: List<Text> = ["switch leap", "switch ring", "back tuck", "leap mount", "double tuck"]
  tab = opened_at("switch_ring+switch_leap back_tuck+back_tuck+round_off switch_leap double_tuck")
  var rng = random.new(each(1, 2, 3))
  for _ in 0..30 {
    if rng.chance(0.15) or tab.count(css(".line")) == 0 {
      add_skills(tab, [names[rng.below(names.size)]])
    } else {
      tab.press_in(
        if rng.chance(0.5) { "Your outline" } else { "D2’s outline" },
        keys[rng.below(keys.size)],
      )
    }

    expect_sums(tab)
  }
}

test "random clicks never break a routine of her own" {
  set_time_limit(120s)
  opened_at("switch_ring+switch_leap back_tuck+back_tuck double_tuck").run_random_steps(60)
}

test "random clicks never break the page" {
  set_time_limit(120s)
  open_tab("/").run_random_steps(80)
}
