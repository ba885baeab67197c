// What the page remembers, and all that follows from it.
import storage
import extra/undo
import widgets/toasts
import ./dropping { Place }
import ./editing { Change, Refusal }
import ./findings { Finding, Judges }
import ./notebook { Notebook }
import ./outline { Row, RowId }
import ./readings { Reading }
import ./samples { Routine }
import ./sight { Sight }

pub type Side = mine | theirs
pub data Selection { side: Side, id: RowId }
data Version { reading: Reading, selection: Selection }

// `latest` is the reading that the steps have led to.
data History { steps: undo.History<Version> = undo.History.new(), latest: Reading }

pub var routine = Routine.hesitation
pub var selection = first_selection(:hesitation)

// A row that's folded in one outline is folded in the other, which keeps the two level.
pub var folded: List<RowId> = []

var histories = Map<Routine, History>()
live saved = storage.slot("notebook", Notebook {}, on.outside_change: forget_overtaken_histories())

live sample = @routine.sample()
pub live judges = Judges.of(@routine, @saved.value)
pub live mine = @judges.mine
pub live theirs = @judges.theirs
live my_rows = outline.rows_of(@mine, @folded)
live their_rows = outline.rows_of(@theirs, @folded)

pub live selected_row = sight_of(@selection.side).row_for(@selection.id)

pub live can_undo = @histories.get(@routine)?.steps.can_undo() else false
pub live can_redo = @histories.get(@routine)?.steps.can_redo() else false
pub live is_changed = @mine != @sample.mine

pub fn reading(side: Side) -> Reading {
  if side == :mine { @mine } else { @theirs }
}

pub fn rows(side: Side) -> List<Row> {
  if side == :mine { @my_rows } else { @their_rows }
}

pub fn find_row(side: Side, key: Str) -> Row? { rows(side).first_where(row => row.id.key() == key) }

pub fn whose(side: Side) -> Text {
  if side == :mine { "Your" } else { "{@routine.colleague}’s" }
}

pub fn sight_of(side: Side) -> Sight {
  beside = if side == :mine { @theirs } else { @mine }
  Sight { reading: reading(side), rows: rows(side), beside }
}

pub fn is_selected(skill_number: Int) -> Bool {
  at = reading(@selection.side).position_of(skill_number)
  @selected_row.span.from <= at < @selected_row.span.to
}

pub fn open_routine(routine: Routine) {
  @routine = routine
  @selection = first_selection(routine)
  @folded = []
}

fn first_selection(routine: Routine) -> Selection {
  Selection { side: :mine, id: :skill(routine.disputed_skill) }
}

pub fn select(side: Side, id: RowId) { @selection = Selection { side, id } }

pub fn go_to(id: RowId) {
  select(:mine, id.followed_into(@mine))
  Window.focus_match(".mine [role=tree]", 0)
}

// `open` has the keys of the branches that are now open in this side's outline.
pub fn set_open(side: Side, open: [Text]) {
  branches = rows(side).filter_map(row => row.parent)
  @folded.retain(id => not branches.has(id))
  @folded.extend(branches.filter(id => not open.has(id.key())))

  // A row that's out of sight mustn't stay selected, since the keys would go on changing it.
  shown = sight_of(@selection.side)
  @selection.id = shown.lines()[shown.line_of(@selection.id)].id
}

pub fn can_make(change: Change) -> Bool {
  var trial = copy @mine
  if @selection.side == :theirs { return false }
  _ = editing.apply(edit trial, change, @selected_row) catch Refusal(_) { return false }
  true
}

// Makes a change to the selected row, or says why it can't be made.
pub fn make(change: Change) {
  if @selection.side == :theirs {
    return toasts.show("Only your own reading can be changed, so select a row there.")
  }

  var next = @mine
  id = editing.apply(edit next, change, @selected_row) catch Refusal(refusal) {
    return toasts.show(refusal.message)
  }

  revise(next, id)
}

pub fn drop(row: Row, place: Place) {
  var next = @mine
  id = dropping.drop(edit next, row, place) catch Refusal(refusal) {
    return toasts.show(refusal.message)
  }

  revise(next, id)
}

pub fn take_call(finding: Finding) {
  next = @judges.after_taking(finding.cause.call)
  revise(next, finding.rows[0].followed_into(next))
}

pub fn start_over() { revise(@sample.mine, first_selection(@routine).id) }

// Every change to her reading comes through here, and is one step of Undo.
fn revise(take next: Reading, selected: RowId) {
  if next != @mine {
    before = Version { reading: @mine, selection: @selection }
    @histories.get_or_insert(@routine, History { latest: @mine }).steps.record(before)
  }

  show(Version { reading: next, selection: Selection { side: :mine, id: selected } })
}

pub type Direction = back | forward

pub fn travel(direction: Direction) {
  var version = Version { reading: @mine, selection: @selection }
  edit history = @histories.get(@routine) else return
  has_moved = if direction == :back {
    history.steps.undo(edit version)
  } else {
    history.steps.redo(edit version)
  }

  if has_moved { show(version) }
}

fn show(version: Version) {
  (current, their_old_rows) = (@routine, @their_rows)
  @saved.change(it => it.write(current, version.reading))
  keep_their_folds(their_old_rows)
  if edit @histories.get(current) is some(history) { history.latest = version.reading }
  @selection = version.selection

  // The skill is unfolded, so that a change to its observations can be seen.
  @folded.retain(id => id != :skill(version.selection.id.number()))
}

// When twins pass each other, the colleague's rows trade numbers. Those that were folded stay so.
fn keep_their_folds(old_rows: [Row]) {
  var kept = @folded.filter(id => holds_rows(id, @my_rows) or not holds_rows(id, old_rows))
  for at, row in @their_rows {
    was = old_rows[at].id
    if holds_rows(was, old_rows) and @folded.has(was) and not kept.has(row.id) { kept.push(row.id) }
  }

  @folded = kept
}

fn holds_rows(id: RowId, all: [Row]) -> Bool { all.any(row => row.parent == id) }

// Once another tab has changed a routine, Undo here would erase that change.
fn forget_overtaken_histories() {
  notebook = @saved.value
  @histories.retain((it, history) => notebook.reading_of(it) == history.latest)
}
