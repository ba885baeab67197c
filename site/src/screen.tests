// Reads the page back, for the page tests.
import json
import test_tabs { BrowserTab, becomes_true, css, open_tab, wait }
import ./own_routines { OwnRoutine, name_from }
import ./pairs { Pair }
import ./shorthand { reading_of }

pub const selected_row = "[role=treeitem][aria-selected=true]"

// The row that has this key, in "mine" or "theirs".
pub fn row_in(side: Str, key: Str) -> Text { css(".{side} [data-row={key}]") }

pub fn my_row(key: Str) -> Text { row_in("mine", key) }

// The row of the skill at this position in "mine" or "theirs", counted from 1.
pub fn skill_row(side: Str, position: Int) -> Text { css(".{side} .position", text: "{position}") }

pub fn press_on(tab: BrowserTab, side: Str, position: Int, key: Str) {
  tab.click(skill_row(side, position))
  tab.press(key)
}

// Opens a routine, and presses some keys on one of her rows.
pub fn after_keys(title: Str, row_key: Str, keys: List<Text>) -> BrowserTab {
  tab = open_tab("/")
  tab.click(title)
  tab.click(my_row(row_key))
  for key in keys { tab.press(key) }
  tab
}

// Each row of "mine" or "theirs", as its name and then its columns.
pub fn lines(tab: BrowserTab, side: Str) -> List<Text> {
  var cells = tab.texts(css(".{side} .line :is(.name, .cell, .consequence)"))
  consequences = tab.texts(css(".{side} .line .consequence"))
  var found = List<Text>()
  while not cells.is_empty() {
    width = if consequences.has(cells[1]) { 2 } else { 4 }
    found.push(cells[..width].join("|"))
    cells.remove_range(0, width)
  }

  found
}

pub fn start_values(tab: BrowserTab) -> List<Text> { tab.texts(css(".reading .start-value")) }

// The two start values, and then each card's heading and credits.
pub fn figures(tab: BrowserTab) -> List<Text> {
  tab.texts(css(".scores dd, .gap-card :is(h3, .credit)"))
}

// The two start values, and then each card's heading.
pub fn headings(tab: BrowserTab) -> List<Text> { tab.texts(css(".scores dd, .gap-card h3")) }

// The two start values, the headline and all the words on the cards.
pub fn panel(tab: BrowserTab) -> List<Text> {
  tab.texts(css(".scores dd, aside :is(h2, h3, .gap-card p, .credit)"))
}

// An outline in brief, with a dash for each level that a row is nested.
pub fn shape(tab: BrowserTab, side: Str = "mine") -> List<Text> {
  List.filled_by(tab.count(css(".{side} .line")), i => {
    row = ".{side} :nth-child({i + 1} of [role=treeitem])"
    level = tab.attribute(css(row), "aria-level")?.to_int() else panic("a row has no level")
    "-".repeat(level - 1) + tab.texts(css("{row} .name"))[0]
  })
}

// The selected row's name, after its position if it's a skill.
pub fn selected(tab: BrowserTab) -> List<Text> {
  tab.texts(css("{selected_row} :is(.position, .name)"))
}

// Whether the selected row is in the window, below the toolbar and above the panel that explains
// it.
pub fn is_row_in_sight(tab: BrowserTab, window_height: Int) -> Bool {
  wait(500ms)
  [tools, row, panel] =
    [".tools", selected_row, ".detail"].map(it => tab.bounding_box(css(it))) else never
  max(0.0, tools.y + tools.height) <= row.y
    and row.y + row.height <= min(panel.y, F64(window_height))
}

pub fn new_routine(tab: BrowserTab, gymnast: Str, colleague: Str) {
  expect becomes_true(5s, () => tab.is_enabled("New routine"))
  tab.click("New routine")
  tab.type("Gymnast", gymnast)
  tab.type("Colleague", colleague)
  tab.press("enter")
}

// Saves a routine as another tab would, with its serial as its id.
pub fn store_routine(tab: BrowserTab, serial: Int, gymnast: Str, colleague: Str, pair: Pair) {
  [first, second] = [gymnast, colleague].filter_map(name_from) else panic("not a name")
  routine = OwnRoutine { gymnast: first, colleague: second, serial, pair }
  tab.store_file("routines/{serial}", json.encode(routine).bytes)
}

// Opens the routine at this place in the list of her own, counted from 1.
pub fn open_own(tab: BrowserTab, place: Int) {
  wait(1s)
  tab.click("My routines")
  tab.click(css(".routines :nth-child({place} of [role=menuitemradio])"))
}

// Opens the page at a saved routine of Bib 214's, which she judged with D2.
pub fn opened_with(pair: Pair) -> BrowserTab {
  tab = open_tab("/")
  store_routine(tab, 1, "Bib 214", "D2", pair)
  open_own(tab, 1)
  tab
}

// The same, for a routine that both judges read alike.
pub fn opened_at(text: Str) -> BrowserTab {
  opened_with(Pair(:mine, reading_of(text), reading_of(text)))
}

// Adds these skills by the keys alone.
pub fn add_skills(tab: BrowserTab, names: List<Text>) {
  tab.press("a")
  for name in names {
    expect tab.is_focused("Skill to add") and tab.value("Skill to add") == ""
    tab.type("Skill to add", name)
    tab.press("enter")
  }

  tab.press("escape")
}

// Makes a routine of Bib 214's, judged with D2, and enters these skills.
pub fn entered(names: List<Text>) -> BrowserTab {
  tab = open_tab("/")
  new_routine(tab, "Bib 214", "D2")
  add_skills(tab, names)
  tab
}
