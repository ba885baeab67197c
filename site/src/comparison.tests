// Which cells, ribbons and figures are marked, as the pointer comes and goes.
import random
import test_tabs { BrowserTab, css, open_blank_tab, open_tab, wait }
import ./samples { Routine }
import ./screen { figures, my_row, press_on, start_values }

with test_tabs

test "the marks are all there after the card under the pointer is taken and brought back" {
  tab = open_tab("/")
  tab.click("Take Ines’s call 2")
  tab.hover(my_row("skill-1"))
  tab.press("ctrl+z")
  expect start_values(tab) == ["4.1", "4.5"]
  expect tab.texts(css(".marked")) == ["pause", "pause", "0.1", "acro 0.3"]
  expect tab.count(css(".gutter path.costly")) == 1 and tab.texts(css(".figure.costly")) == ["3"]
  tab.click("Three calls apart")
  expect tab.count(css(".marked")) == 12
}

test "a new card's cells are marked, though it has the number of one that was taken" {
  tab = open_tab("/")
  tab.click("Which came first?")
  tab.click("Take Hanne’s call 1")
  press_on(tab, "mine", 5, "w")
  press_on(tab, "mine", 6, "f")
  expect figures(tab) == ["4.0", "4.3", "1 Wobble 0.0", "2 Fall −0.3", "Turn requirement −0.3"]
  expect tab.texts(css(".marked")) == ["fall", "turn 0.3"]
}

// The marked cells, and where the colored ribbons and figures are.
fn marks(tab: BrowserTab) -> List<Text> {
  ribbons = List.filled_by(tab.count(css(".gutter path")), i => {
    "{tab.count(css(".gutter path.costly:nth-of-type({i + 1})"))}"
  })

  tab.texts(css(".marked, .figure.costly")) + [ribbons.join("")]
}

// The second tab has the same readings, but its pointer never rests on a card while they change.
test "whatever she did before, the marks follow the outlines and the card under the pointer" {
  set_time_limit(240s)
  keys: List<Text> = ["down", "p", "f", "d", "m", "n", "ctrl+z", "ctrl+z", "ctrl+z"]
  (tab, plain) = (open_tab("/"), open_tab("/"))
  var rng = random.new(each(1, 2, 3))
  for _ in 0..20 {
    count = tab.count(css(".gap-card"))
    card =
      ".gap-card:nth-child({if rng.chance(0.5) { count } else { 1 + rng.below(max(count, 1)) }})"
    match rng.below(8) {
      0 | 1 if count > 0 => tab.click(css("{card} button:first-child"))
      2 if count > 0 => tab.hover(css("{card} > :nth-last-child(2)"))
      3 => tab.hover(css("h1"))
      4 => {
        title = Routine.all[rng.below(4)].title
        tab.press_in(title, "enter")
        plain.click(title)
      }
      else => tab.press_in("Your outline", keys[rng.below(keys.size)])
    }

    wait(1s)
    if tab.texts(css(".gap-card:hover .flag")) is [number] {
      plain.hover(css(".gap-card:nth-child({number})"))
    }

    expect marks(tab) == marks(plain)
    plain.hover(css("h1"))
  }
}

test "once a finger has left a card, every card's marks show" {
  tab = open_blank_tab()
  tab.add_touch_screen()
  tab.visit("/")
  tab.tap("Three calls apart")
  for target in [css(".gap-card:nth-child(3) h3"), "Go to row of call 1", "Take Carmen’s call 3"] {
    tab.tap(target)
    expect tab.count(css(".marked")) == 12
  }
}
