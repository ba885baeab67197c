// What the page remembers, and all that follows from it.
import ./outline { Row, RowId }
import ./readings { Reading }
import ./samples { Routine }

pub type Side = mine | theirs

pub var routine = Routine.hesitation

// A row that's folded in one outline is folded in the other, which keeps the two level.
pub var folded: List<RowId> = []

live sample = @routine.sample()
pub live mine = @sample.mine
pub live theirs = @sample.theirs
pub live my_rows = outline.rows_of(@mine, @folded)
pub live their_rows = outline.rows_of(@theirs, @folded)

pub fn open_routine(routine: Routine) {
  @routine = routine
  @folded = []
}

// `open` has the keys of the branches that are now open, among those of `rows`.
pub fn set_open(rows: [Row], open: [Text]) {
  branches = rows.filter_map(row => row.parent)
  @folded.retain(id => not branches.has(id))
  @folded.extend(branches.filter(id => not open.has(id.key())))
}
