// A routine that's long enough for its weakest skills to be surplus.
import test_tabs { BrowserTab, css, open_tab, wait }
import ./fixtures { listed_before_eleven, thirteen }
import ./screen { add_skills, figures, lines, new_routine, opened_at, press_on, skill_row }

// The Diff cell of each skill in "mine" or "theirs".
fn difficulties(tab: BrowserTab, side: Str) -> List<Text> {
  tab.texts(css(".{side} .line[data-row^=skill] .cell-difficulty"))
}

// The positions of the surplus skills, in her outline and in her colleague's.
fn surplus(tab: BrowserTab) -> List<List<Int>> {
  ["mine", "theirs"].map(side => {
    var positions = List<Int>()
    for at, cell in difficulties(tab, side) {
      if cell == "surplus" { positions.push(at + 1) }
    }

    positions
  })
}

test "of thirteen skills, the earliest of the weakest is surplus, after a reload too"
    with test_tabs {
  set_time_limit(120s)
  tab = open_tab("/")
  new_routine(tab, "Bib 214", "D2")
  add_skills(tab, [
    "leap mount", "switch leap", "split jump", "back handspring", "layout step-out", "front aerial",
    "full turn", "side aerial", "wolf jump", "back tuck", "straddle jump", "round-off",
    "double tuck off",
  ])
  for is_reloaded in [false, true] {
    if is_reloaded { tab.reload() }
    wait(1s)
    expect figures(tab) == ["4.0", "4.0"]
    expect tab.texts(css(".reading footer .cell-difficulty")) == ["3.1", "3.1"]
    for side in ["mine", "theirs"] {
      expect difficulties(tab, side).join(" ")
        == "0.2 0.3 surplus 0.2 0.3 0.4 0.1 0.4 0.1 0.3 0.2 0.2 0.4"
    }
  }
}

test "selecting a surplus skill explains it" with test_tabs {
  tab = opened_at(thirteen)
  tab.click(skill_row("mine", 3))
  expect tab.texts(css(".detail li")) == [
    "0.0 Split jump is rated A, but isn’t among the twelve best skills. "
      + "Of those that are worth the same, the later ones count.",
  ]
}

test "a surplus skill's series earns its requirement" with test_tabs {
  tab = opened_at(thirteen)
  press_on(tab, "mine", 3, "n")
  expect lines(tab, "mine")[1..4]
    == ["Dance series||too easy|dance 0.3", "Switch leap|0.3||", "Split jump|surplus||"]
  expect figures(tab) == ["4.3", "4.0", "1 Grouping +0.3", "Dance series requirement +0.3"]
}

test "a downgrade that frees a place is charged with the skill that takes it" with test_tabs {
  tab = opened_at(thirteen)
  press_on(tab, "theirs", 11, "d")
  expect difficulties(tab, "theirs")[10] == "no value" and difficulties(tab, "theirs")[2] == "0.1"
  expect figures(tab) == [
    "4.0",
    "3.9",
    "1 Short split +0.1",
    "Split jump (skill 3) is surplus −0.1",
    "Straddle jump difficulty +0.2",
  ]
  expect tab.texts(css(".marked")) == ["surplus", "0.2", "0.1", "no value"]
  tab.click("Take D2’s call 1")
  expect figures(tab) == ["3.9", "3.9"] and surplus(tab) == [[], []]
}

test "each judge's own order settles her tie" with test_tabs {
  tab = opened_at(thirteen)
  tab.click(skill_row("mine", 7))
  for _ in 0..4 { tab.click("Earlier") }
  expect lines(tab, "mine")[2] == "Full turn|surplus||turn 0.3"
  expect lines(tab, "theirs")[2] == "Split jump|surplus||"
  expect figures(tab) == [
    "4.0",
    "4.0",
    "1 Order 0.0",
    "Full turn (skill 3) is surplus −0.1",
    "Split jump (skill 4) isn’t surplus +0.1",
  ]
}

test "padding with an easy skill earns nothing, and a better skill earns just the difference"
    with test_tabs {
  tab = opened_at(thirteen)
  tab.click(skill_row("mine", 9))
  add_skills(tab, ["stride leap"])
  expect figures(tab) == ["4.0", "4.0"] and surplus(tab) == [[3, 7], [3, 7]]
  add_skills(tab, ["double turn"])
  expect figures(tab) == ["4.2", "4.2"] and surplus(tab) == [[3, 7, 9], [3, 7, 9]]
}

test "removing one of the twelve lets the surplus skill in" with test_tabs {
  tab = opened_at(thirteen)
  press_on(tab, "mine", 8, "delete")
  expect figures(tab) == ["3.7", "3.7"] and surplus(tab) == [[], []]
  tab.click("Undo")
  expect figures(tab) == ["4.0", "4.0"]
}

test "of 20 skills eight are surplus, and downgrading one of those costs nothing" with test_tabs {
  set_time_limit(120s)
  tab = opened_at(thirteen)
  tab.click(skill_row("mine", 11))
  add_skills(tab, [
    "switch half", "switch ring", "double wolf turn", "back pike", "back layout", "front tuck",
    "double turn",
  ])
  expect figures(tab) == ["5.6", "5.6"]
  expect surplus(tab) == [[1, 2, 3, 4, 7, 9, 11, 19], [1, 2, 3, 4, 7, 9, 11, 19]]
  press_on(tab, "theirs", 11, "d")
  expect figures(tab) == ["5.6", "5.6", "1 Short split 0.0"]
}

test "a skill that its own downgrade crowds out is listed as its difficulty" {
  expect listed_before_eleven("double_turn:short split_jump", "double_turn split_jump")
    == [[("Double turn difficulty", -3), ("Split jump (skill 2) isn’t surplus", 1)]]
  expect listed_before_eleven("double_turn split_jump", "double_turn:short split_jump")
    == [[("Double turn difficulty", 3), ("Split jump (skill 2) is surplus", -1)]]
}
