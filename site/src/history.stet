// Undo and Redo. Each routine has its own steps.
import extra/undo
import ./desk
import ./library { Choice }
import ./pairs { Pair }
import ./selection { Selection }

pub data Version { pair: Pair, selection: Selection }
pub type Direction = back | forward

// `latest` is the readings that the steps have led to.
data History { steps: undo.History<Version> = undo.History.new(), latest: Pair }

var histories = Map<Choice, History>()

pub live can_undo = @histories.get(desk.choice)?.steps.can_undo() else false
pub live can_redo = @histories.get(desk.choice)?.steps.can_redo() else false

fn present() -> Version { Version { pair: desk.pair, selection: selection.current } }

// Moves on to a new version. That's one step of Undo, if it changes a reading.
pub fn advance(next: Version) {
  if next.pair != desk.pair {
    before = present()
    @histories.get_or_insert(desk.choice, History { latest: desk.pair }).steps.record(before)
  }

  show(next)
}

pub fn travel(direction: Direction) {
  var version = present()
  edit history = @histories.get(desk.choice) else return
  has_moved = if direction == :back {
    history.steps.undo(edit version)
  } else {
    history.steps.redo(edit version)
  }

  if has_moved { show(version) }
}

// Every change that this tab makes to a reading is saved here.
fn show(version: Version) {
  before = desk.pair
  library.write(desk.choice, version.pair)
  if edit @histories.get(desk.choice) is some(history) { history.latest = version.pair }
  selection.follow_change(before, version.selection)
}

pub fn forget(choice: Choice) { _ = @histories.swap_remove(choice) }

// Once another tab has changed a routine, Undo here would erase that change.
pub fn follow_other_tab() {
  overtaken = @histories.keys().filter(it => library.pair_of(it) != @histories.get(it)?.latest)
  @histories.retain((it, _) => not overtaken.has(it))
}
