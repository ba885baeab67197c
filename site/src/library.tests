import test_tabs { BrowserTab, css, open_tab, wait }
import ./screen { figures, lines, new_routine, open_own, opened_with, store_routine }
import ./shorthand { reading_of }

with test_tabs

fn listed(tab: BrowserTab) -> List<Text> {
  wait(1s)
  tab.click("My routines")
  found = tab.texts(css(".routines [role=menuitemradio]"))
  tab.press("escape")
  found
}

fn two_skills() -> Pair {
  both = reading_of("round_off back_tuck")
  Pair(:mine, both, both)
}

test "a new routine opens empty, and is open again after a reload" {
  tab = open_tab("/")
  new_routine(tab, "  Bib 214 ", "D2")
  for _ in 0..2 {
    wait(1s)
    expect figures(tab) == ["0.0", "0.0"] and tab.count(css(".line")) == 0
    expect tab.texts(css(".intro b, .reading h2"))
      == ["Bib 214 on beam, as two judges read it.", "Your reading", "D2’s reading"]
    expect tab.is_visible("Delete routine") and not tab.is_visible("Start over")
    tab.reload()
  }

  tab.click("The hesitation")
  expect figures(tab)[..2] == ["4.1", "4.5"] and tab.is_visible("Start over")
}

test "a name of only spaces, or of 25 characters, is refused" {
  tab = open_tab("/")
  (gymnast, colleague, field) = each(("   ", "D2", "Gymnast"), ("Ana", "x".repeat(25), "Colleague"))
  new_routine(tab, gymnast, colleague)
  expect tab.texts(css("dialog [role=alert]"))
    == ["A name needs 1 to 24 characters, apart from spaces at its ends."]
  expect tab.is_focused(field)
  tab.click("Cancel")
  expect listed(tab) == []
}

test "routines are listed newest first, may share names, and keep their places when renamed" {
  set_time_limit(120s)
  tab = open_tab("/")
  for gymnast in ["Ana", "Zoe", "Ana"] { new_routine(tab, gymnast, "D2") }
  open_own(tab, 2)
  tab.click("Change names")
  expect tab.value("Gymnast") == "Zoe"
  tab.type("Colleague", "Ines")
  tab.click("Save")
  expect tab.is_visible("Ines’s reading")
  wait(1s)
  tab.reload()
  expect listed(tab)
    == ["Ana with D2, 0 skills", "Zoe with Ines, 0 skills", "Ana with D2, 0 skills"]
}

test "a key that's pressed in the list doesn't change the routine behind it" {
  tab = opened_with(two_skills())
  tab.click("My routines")
  for key in ["down", "p", "delete"] { tab.press(key) }
  expect tab.is_disabled("Undo") and tab.count(css(".toast")) == 0
}

test "a 41st routine is refused, even if another tab made the 40th while she was naming it" {
  set_time_limit(120s)
  refusal = "This browser keeps 40 routines at most. Delete one to make room."
  tab = open_tab("/")
  for serial in 1..=39 {
    store_routine(tab, serial, "Bib {serial}", "D2", Pair.empty())
  }

  wait(1s)
  tab.click("New routine")
  tab.type("Gymnast", "Late")
  tab.type("Colleague", "D2")
  new_routine(open_tab("/"), "Bib 40", "D2")
  wait(1s)
  tab.click("Create")
  expect tab.is_visible(refusal)
  tab.click("Cancel")
  wait(10s)
  tab.click("New routine")
  expect tab.is_visible(refusal) and not tab.is_visible("Create")
  expect listed(tab) == List.filled_by(40, i => "Bib {40 - i} with D2, 0 skills")
}

test "a routine goes only once she confirms, and one that a second tab made meanwhile stays" {
  set_time_limit(120s)
  tab = opened_with(two_skills())
  tab.click("Delete routine")
  expect tab.is_visible("Delete Bib 214’s routine?")
  tab.click("Cancel")
  expect listed(tab) == ["Bib 214 with D2, 2 skills"]
  tab.click("Delete routine")
  new_routine(open_tab("/"), "Bib 215", "D2")
  tab.click("Delete")
  expect listed(tab) == ["Bib 215 with D2, 0 skills"] and tab.is_visible("Start over")
  tab.reload()
  expect listed(tab) == ["Bib 215 with D2, 0 skills"]
}

test "tabs that make, change and delete routines at the same moment lose none of the others" {
  set_time_limit(120s)
  changer = opened_with(two_skills())
  (deleter, makers) = (open_tab("/"), [open_tab("/"), open_tab("/")])
  new_routine(deleter, "Gone", "D2")
  deleter.click("Delete routine")
  for maker in makers {
    maker.click("New routine")
    for field in ["Gymnast", "Colleague"] { maker.type(field, "New") }
  }

  makers[0].click("Create")
  changer.click("Fall")
  deleter.click("Delete")
  makers[1].click("Create")
  wait(1s)
  changer.reload()
  expect listed(changer)
    == ["New with New, 0 skills", "New with New, 0 skills", "Bib 214 with D2, 2 skills"]
  expect lines(changer, "mine")[1] == "Fall|keeps only its difficulty"
}

test "a routine that another tab deletes closes here, and Undo doesn't bring it back" {
  set_time_limit(120s)
  first = opened_with(two_skills())
  first.click("Fall")
  second = open_tab("/")
  open_own(second, 1)
  second.click("Delete routine")
  second.click("Delete")
  wait(1s)
  expect first.is_visible("The routine that was open has been deleted in another tab.")
  first.press("ctrl+z")
  expect figures(first)[..2] == ["4.1", "4.5"] and listed(first) == []
}

test "Undo leaves the names alone, and ends when another tab changes the readings" {
  set_time_limit(120s)
  first = opened_with(two_skills())
  for button in ["Fall", "Pause", "Change names"] { first.click(button) }
  first.type("Gymnast", "Ana")
  first.click("Save")
  first.click("Undo")
  expect listed(first) == ["Ana with D2, 2 skills"] and first.is_enabled("Undo")
  second = open_tab("/")
  open_own(second, 1)
  second.click("Wobble")
  wait(1s)
  expect first.is_disabled("Undo") and first.is_disabled("Redo")
  expect first.texts(css(".mine .observation")) == ["Wobble", "Fall"]
}

test "a saved routine that can't be read is left as it is" {
  tab = opened_with(two_skills())
  text = tab.stored_file("routines/1")?.text() else panic("nothing was saved")
  (before, some(after)) = text.cut_text("back_tuck") else panic("no back tuck")
  damaged = "{before}cartwheel{after}"
  tab.store_file("routines/2", damaged.bytes)
  tab.click("Fall")
  wait(1s)
  tab.click("My routines")
  expect tab.texts(css(".routines p")) == ["1 more can’t be read, and will be left as saved."]
  expect tab.stored_file("routines/2")?.text() == damaged
}

test "if saving fails, the page says so, and the next save makes up for it" {
  tab = opened_with(two_skills())
  tab.set_storage_full(true)
  tab.click("Fall")
  wait(1s)
  expect tab.has_text(css("[role=alert]"), "Your changes couldn't be saved on this device.")
  tab.set_storage_full(false)
  tab.click("Wobble")
  wait(1s)
  tab.reload()
  wait(1s)
  expect tab.texts(css(".mine .observation")) == ["Wobble", "Fall"]
}
