// What the page remembers, and all that follows from it.
import widgets/toasts
import ./cards { Card }
import ./dropping { Place }
import ./editing { Change, Refusal }
import ./history { Version }
import ./library { Choice }
import ./notebook { Notebook }
import ./outline { Row, RowId }
import ./pairs { Pair, Side }
import ./readings { Reading }
import ./samples { first_sample }
import ./selection { Selection }
import ./sight { Sight }
import ./skills { Skill }

var last_sample = first_sample

live own = if library.open_id is some(id) { library.own.get(id) } else { none }

pub live is_loading = library.open_id is not none and library.is_loading
pub live is_own = @own is not none or @is_loading

pub live choice: Choice = if @is_own and library.open_id is some(id) {
  :own(id)
} else {
  :sample(@last_sample)
}

pub live gymnast: Text = @own?.gymnast else @last_sample.gymnast
pub live colleague: Text = @own?.colleague else @last_sample.colleague

// How many times she has asked to go to a row. Its outline scrolls to it whenever this changes.
pub var go_to_count = 0

// Whether the box that adds skills is open.
pub var is_adding = false

pub live pair = library.pair_of(@choice) else Pair.empty()
pub live mine = @pair.mine
pub live theirs = @pair.theirs
pub live is_empty = @pair.size() == 0
live my_rows = outline.rows_of(@mine, selection.folded)
live their_rows = outline.rows_of(@theirs, selection.folded)

pub live is_changed = @mine != @last_sample.sample().mine

pub fn reading(side: Side) -> Reading {
  if side == :mine { @mine } else { @theirs }
}

pub fn rows(side: Side) -> List<Row> {
  if side == :mine { @my_rows } else { @their_rows }
}

pub fn find_row(side: Side, key: Str) -> Row? { rows(side).first_where(row => row.id.key() == key) }

pub fn whose(side: Side) -> Text {
  if side == :mine { "Your" } else { "{@colleague}’s" }
}

pub fn sight_of(side: Side) -> Sight {
  beside = if side == :mine { @theirs } else { @mine }
  Sight { reading: reading(side), rows: rows(side), beside }
}

pub fn open(choice: Choice) {
  if choice is :sample(routine) { @last_sample = routine }
  library.remember_open(choice)
  selection.reset(choice)
  @is_adding = false
}

// Lets go of one of her routines, once it has been deleted.
pub fn forget(id: Str) {
  history.forget(:own(id))
  if library.open_id == id { open(:sample(@last_sample)) }
}

pub fn go_to(id: RowId) {
  selection.select(:mine, id.followed_into(@mine))
  selection.focus_outline()
  @go_to_count += 1
}

pub fn can_change(side: Side) -> Bool { side == :mine or @is_own }

pub fn can_make(change: Change) -> Bool {
  var trial = copy @pair
  _ = apply(edit trial, change) catch Refusal(_) { return false }
  true
}

// Makes a change to the selected row, or says why it can't be made.
pub fn make(change: Change) {
  var next = @pair
  id = apply(edit next, change) catch Refusal(refusal) { return toasts.show(refusal.message) }
  revise(next, selection.side, id)
}

fn apply(edit next: Pair, change: Change) -> RowId? {
  row = selection.row else fail Refusal.no_skills
  side = selection.side
  if not can_change(side) { fail Refusal.not_yours }
  if change != :remove or row.id is not :skill(_) { return next.apply(side, row, :change(change)) }
  if not @is_own { fail Refusal.fixed_skills }
  next.remove(row.id.number())

  // The skill that moves up into its place is selected, or else the last.
  left = next.reading(side).entries
  (left.get(row.span.from) else left.last()).map(entry => RowId.skill(entry.number()))
}

pub fn start_adding() {
  if not @is_own { return toasts.show(Refusal.fixed_skills.message) }
  @is_adding = true
  Window.focus("skill-name")
}

pub fn stop_adding() {
  @is_adding = false
  selection.focus_outline()
}

// Adds a skill after the last one in the selected row. Returns false, and says why, if it can't.
pub fn add(skill: Skill) -> Bool {
  side = selection.side
  after = selection.row.map(row => reading(side).entries[row.span.to - 1].number())
  var next = @pair
  id = next.add(side, skill, after) catch Refusal(refusal) {
    toasts.show(refusal.message)
    return false
  }

  revise(next, side, id)
  true
}

pub fn drop(side: Side, row: Row, place: Place) {
  var next = @pair
  id = next.apply(side, row, :drop(place)) catch Refusal(refusal) {
    return toasts.show(refusal.message)
  }

  revise(next, side, id)
}

pub fn copy_mine() {
  row = selection.row else return toasts.show(Refusal.no_skills.message)
  if @mine == @theirs { return toasts.show(Refusal.already_same.message) }
  var next = @pair
  next.copy_mine()
  revise(next, selection.side, row.id.followed_into(@mine))
}

pub fn take_call(card: Card) {
  var next = @pair
  next.take_call(card.charge.call)
  revise(next, :mine, card.rows[0].followed_into(next.mine))
}

pub fn start_over() {
  revise(Notebook {}.pair_of(@last_sample), :mine, selection.at_opening(@choice).id)
}

fn revise(take next: Pair, side: Side, selected: RowId?) {
  history.advance(Version { pair: next, selection: Selection { side, id: selected } })
}

// Another tab has changed what the browser keeps.
pub fn catch_up() {
  history.follow_other_tab()
  if library.open_id is not none and not @is_own {
    toasts.show("The routine that was open has been deleted in another tab.")
    open(:sample(@last_sample))
  }

  selection.follow_other_tab()
}
