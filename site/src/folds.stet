// How the list of folded rows follows the outlines. One list serves both, so a row that's folded in
// one is folded in the other, which keeps the two level.
import ./outline { Row, RowId }
import ./pairs { Pair, Side }
import ./readings { Reading }

// `rows` are one outline's, and `open` has the keys of its branches that are now open. A row that's
// only a branch in the other outline stays as it was.
pub fn with_open(folded: [RowId], rows: [Row], open: [Text]) -> List<RowId> {
  branches = rows.filter_map(row => row.parent)
  folded.filter(id => not branches.has(id)) + branches.filter(id => not open.has(id.key()))
}

// When twins pass each other in one outline, they trade numbers in the one that stood still. Its
// rows that were folded stay so. If both read as they did, it's the one that isn't `selected`.
pub fn after_change(folded: [RowId], before: Pair, after: Pair, selected: Side) -> List<RowId> {
  still = [selected.other(), selected].first_where(
    side => has_same_rows(before.reading(side), after.reading(side))
  ) else return folded
  old_rows = outline.rows_of(before.reading(still), [])
  rows_beside = outline.rows_of(after.reading(still.other()), [])
  var kept = folded.filter(id => holds_rows(id, rows_beside) or not holds_rows(id, old_rows))
  for at, row in outline.rows_of(after.reading(still), []) {
    was = old_rows[at].id
    if holds_rows(was, old_rows) and folded.has(was) and not kept.has(row.id) { kept.push(row.id) }
  }

  kept
}

fn has_same_rows(before: Reading, after: Reading) -> Bool {
  if before.entries.size != after.entries.size { return false }
  for at, was in before.entries {
    if not was.is_alike(after.entries[at]) { return false }
  }

  true
}

fn holds_rows(id: RowId, all: [Row]) -> Bool { all.any(row => row.parent == id) }
