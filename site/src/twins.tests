import random { Rng }
import test_tabs { BrowserTab, css }
import ./cards { cards_of }
import ./fixtures { drifting }
import ./notebook { Notebook }
import ./outline
import ./pairs { Pair }
import ./samples { Routine }
import ./screen { after_keys, figures, lines, my_row, opened_at, selected_row, shape }
import ./shorthand { name_and_turn, text_of }
import ./sight { Sight }

const first_order_card: List<Text> = [
  "1 Order −0.3",
  "Bonus, front aerial into split jump +0.1",
  "Bonus, switch leap into back tuck +0.1",
  "Bonus, front aerial into switch leap −0.2",
  "Dance series requirement −0.3",
]

// All that the page draws of how the two readings compare.
fn comparison(tab: BrowserTab) -> List<Text?> {
  var drawn = tab.texts(css(".scores, .gap-card, .line, .marked, .charge")).map(it => some(it))
  for group in [".gutter svg", ".arcs-theirs"] {
    for i in 1..=tab.count(css("{group} path")) {
      drawn.push(tab.attribute(css("{group} path:nth-of-type({i})"), "d"))
    }
  }

  drawn
}

test "swapping the back handsprings adds no card and no mark, even after a reload" with test_tabs {
  tab = after_keys("Which came first?", "skill-8", [])
  before = comparison(tab)
  tab.click("Earlier")
  expect figures(tab) == ["4.0", "4.3"] + first_order_card
  expect tab.texts(css(".marked")) == ["0.1", "0.1", "0.2", "dance 0.3"]
  expect tab.texts(css("{selected_row} .position, .figure.selected")) == ["7", "7"]
  expect comparison(tab) == before
  tab.reload()
  tab.click("Which came first?")
  expect comparison(tab) == before
}

// This is how the page saved that swap before it matched twins by their order.
fn saved_swap() -> Text {
  rows: List<(Int, Text, Bool)> = [
    (1, "press_mount", false), (2, "front_aerial", true), (4, "split_jump", false),
    (3, "switch_leap", true), (5, "back_tuck", false), (6, "full_turn", false),
    (8, "back_handspring", true), (7, "back_handspring", true), (9, "layout_step_out", false),
    (10, "switch_leap", false), (11, "double_pike", false),
  ]
  seen = `{"short":false,"wobble":false,"fall":false,"step":false,"pause":false}`
  entries = rows.map(((number, skill, joins_next)) => {
    performance = "\{\"number\":{number},\"skill\":\"{skill}\"\}"
    "\{\"performance\":{performance},\"seen\":{seen},\"joins_next\":{joins_next}\}"
  })

  `{"pages":{"order":[` + entries.join(",") + "]\}\}"
}

test "a swap that's already saved opens with the same rows and cards" with test_tabs {
  tab = after_keys("Which came first?", "skill-8", [])
  before = comparison(tab)
  tab.store(:local, "notebook", saved_swap())
  tab.reload()
  tab.click("Which came first?")
  expect tab.texts(css(".mine [data-row=skill-8] .position")) == ["7"]
  expect comparison(tab) == before
}

test "judges who agree still do once she has swapped the back handsprings" with test_tabs {
  tab = after_keys("Which came first?", "skill-8", [])
  tab.click("Take Hanne’s call 1")
  tab.click(my_row("skill-8"))
  tab.click("Earlier")
  expect figures(tab) == ["4.3", "4.3"] and tab.count(css(".marked")) == 0
}

test "a back handspring takes its pause past its twin, and Undo brings it back" with test_tabs {
  tab = after_keys("Which came first?", "skill-8", ["p"])
  paused = ["3.9", "4.3"]
    + first_order_card
    + ["2 Pause −0.1", "Bonus, back handspring into layout step-out −0.1"]
  expect figures(tab) == paused
  tab.click("Earlier")
  expect figures(tab) == ["4.0", "4.3"] + first_order_card + ["2 Pause 0.0"]
  expect shape(tab)[9..12] == ["-Back handspring", "--Pause", "-Back handspring"]
  expect tab.texts(css(".theirs .subject:has(.flag) .position")) == ["3", "7"]
  tab.click("Undo")
  expect figures(tab) == paused
  expect shape(tab)[9..12] == ["-Back handspring", "-Back handspring", "--Pause"]
}

test "a split jump that passes its twin is charged no repeat, and every call can be taken"
    with test_tabs {
  set_time_limit(120s)
  tab = after_keys("The hesitation", "skill-8", ["shift+up", "shift+up"])
  expect figures(tab) == [
    "4.0",
    "4.5",
    "1 Order −0.1",
    "Bonus, front aerial into split jump −0.1",
    "2 Pause −0.4",
    "Bonus, back handspring into layout step-out −0.1",
    "Acro series requirement −0.3",
    "3 Wobble 0.0",
  ]
  expect not tab.has_text(css("aside"), "repeat")
  for card in [each(1, 2, 3), each(1, 2), 1] { tab.click("Take Ines’s call {card}") }
  expect figures(tab) == ["4.5", "4.5"]
}

test "after a swap, folding her acro series folds Hanne's" with test_tabs {
  tab = after_keys("Which came first?", "skill-8", ["shift+up", "up", "left"])
  for side in ["mine", "theirs"] { expect lines(tab, side).has("Acro series|0.5|0.1|acro 0.3") }
}

test "a folded series stays folded as it passes a twin, and back" with test_tabs {
  tab = after_keys("Which came first?", "skill-7", ["u", "down", "left", "shift+up"])
  expect shape(tab)[8..] == ["Acro series", "Back handspring", "Switch leap", "Double pike off"]
  expect lines(tab, "theirs").has("Acro series|0.5|0.1|acro 0.3")
  tab.click("Undo")
  expect shape(tab)[8..] == ["Back handspring", "Acro series", "Switch leap", "Double pike off"]
}

test "a series that only Hanne has stays folded, or open, while the twins swap" with test_tabs {
  tab = after_keys("Which came first?", "series-7", ["u"])
  for (key, count) in [("left", 10), ("right", 13)] {
    tab.click(css(".theirs .line", text: "6 A Full turn 0.1 turn 0.3"))
    for it in ["down", key] { tab.press(it) }
    tab.click(my_row("skill-8"))
    tab.press(if key == "left" { "shift+up" } else { "shift+down" })
    expect lines(tab, "theirs").size == count
  }
}

test "her colleague's folded series stays folded and selected as it passes a twin, and back"
    with test_tabs {
  tab = opened_at("full_turn back_tuck:wobble back_tuck+round_off")
  tab.click(css(".theirs [data-row=series-3]"))
  for key in ["left", "shift+up"] { tab.press(key) }
  expect shape(tab, "theirs")[1..] == ["Acro series", "Back tuck", "-Wobble"]
  expect shape(tab)[1..] == ["Back tuck", "-Wobble", "Acro series"]
  expect tab.texts(css(".detail h2")) == ["Acro series D2’s reading"]
  tab.click("Undo")
  for side in ["mine", "theirs"] {
    expect shape(tab, side)[1..] == ["Back tuck", "-Wobble", "Acro series"]
  }
}

// The same rows, as they'd be if she had got there by swapping twins.
fn with_twins_shuffled(reading: Reading, edit rng: Rng) -> Reading {
  var list = copy reading.entries
  for later in 0..list.size {
    for earlier in 0..later {
      (first, second) = (copy list[earlier].performance, copy list[later].performance)
      if first.skill == second.skill and rng.chance(0.5) {
        list[earlier].performance = second
        list[later].performance = first
      }
    }
  }

  Reading(list)
}

fn opened(routine: Routine, reading: Reading) -> Pair {
  var notebook = Notebook {}
  notebook.write(routine, reading)
  notebook.pair_of(routine)
}

// Each card's words, and then each row's flags, marks and line in the other outline.
fn shown(pair: Pair) -> List<Text> {
  all = cards_of(pair, "Bea")
  var found = all.flat_map(it => {
    ["{it.title}: {it.sentence}"] + it.listed.map(((label, tenths)) => "{label} {tenths}")
  })

  sights = [(pair.mine, pair.theirs), (pair.theirs, pair.mine)].map(((reading, beside)) => {
    Sight { reading, rows: outline.rows_of(reading, []), beside }
  })

  for side, sight in sights {
    for row in sight.rows {
      flags = sight.cards_on(row, all).map(it => "flag {it.number}")
      marks = sight.reasons_on(row).filter(it => sight.is_marked(it, all)).map(it => it.sentence)
      found.push("{sights[1 - side].line_of(row.id)} {(flags + marks).join(" ")}")
    }
  }

  found
}

test "the cards, flags, marks and ribbons depend only on what the outlines show" (seed: u64) {
  routine = each(Routine.hesitation, Routine.order)
  var rng = random.new(seed)
  for reading in [routine.sample().theirs] + drifting(routine, seed).map(it => it.mine) {
    expect shown(opened(routine, with_twins_shuffled(reading, edit rng)))
      == shown(opened(routine, reading))
  }
}

test "her first of a name is matched with her colleague's first, and so on" (
  routine: Routine?,
  seed: u64,
) {
  for pair in drifting(routine, seed) {
    for it in pair.mine.performed() {
      expect name_and_turn(pair.theirs, it.number) == name_and_turn(pair.mine, it.number)
    }
  }
}

test "taking every call, in any order, makes the outlines the same" (seed: u64) {
  routine = each(Routine.hesitation, Routine.order)
  var rng = random.new(seed)
  reading = drifting(routine, seed)[3].mine
  var pair = opened(routine, with_twins_shuffled(reading, edit rng))
  var calls = cards_of(pair, "Bea").map(it => it.charge.call)
  rng.shuffle(edit calls)
  for done, call in calls {
    pair.take_call(call)
    pair = opened(routine, pair.mine)
    expect Set.of(cards_of(pair, "Bea").map(it => it.charge.call)) == Set.of(calls[done + 1..])
  }

  expect text_of(pair.mine) == text_of(routine.sample().theirs)
}
