// Where things show in an outline, once some of its rows are folded away.
import ./cards { Card }
import ./outline { Row, RowId }
import ./readings { Reading }
import ./reasons { Reason }
import ./scoring { Column }

// `beside` is the other judge's reading.
pub data Sight { reading: Reading, rows: List<Row>, beside: Reading }

pub fn Sight.lines(self) -> List<Row> { @rows.filter(row => not row.is_hidden) }

// The line that stands for a row, which may be hidden or only in the other judge's outline.
pub fn Sight.line_of(self, id: RowId) -> Size {
  var row = @row_for(id)
  while row.is_hidden and row.parent is some(parent) { row = @row_for(parent) }
  @lines().find(row) else panic("a hidden row has no parent")
}

pub fn Sight.row_for(self, id: RowId) -> Row {
  here = id.followed_into(@reading)
  @rows.first_where(row => row.id == here) else panic("no such row")
}

// The rows that hold this one, from the outermost in.
pub fn Sight.holders_of(self, row: Row) -> List<RowId> {
  parent = row.parent else return []
  @holders_of(@row_for(parent)) + [parent]
}

// The first line of a skill and its observations, and the line after the last.
pub fn Sight.extent_of(self, number: Int) -> (Int, Int) {
  top = @line_of(:skill(number))
  (top, top + 1 + @lines().count(row => row.parent == :skill(number)))
}

pub fn Sight.cards_on(self, row: Row, all: [Card]) -> List<Card> {
  line = @line_of(row.id)
  all.filter(card => card.rows.any(id => @line_of(id) == line))
}

// The tenths that each line is charged with. A card counts once, at its first row.
pub fn Sight.charges(self, all: [Card]) -> Map<Size, Int> {
  var charged = Map<Size, Int>()
  for card in all {
    charged.get_or_insert(@line_of(card.rows[0]), 0) += card.charge.tenths
  }

  charged
}

// A folded series shows its skills' credits, so it gives their reasons too.
pub fn Sight.reasons_on(self, row: Row) -> List<Reason> {
  held = @rows.filter(other => other.is_hidden and other.parent == row.id)
  ([row] + held).flat_map(it => reasons.reasons_for(it, @reading))
}

pub fn Sight.reasons_in(self, row: Row, column: Column) -> List<Reason> {
  @reasons_on(row).filter(reason => reason.column() == column)
}

// A cell that earns nothing has room for just one of its reasons, so one that explains the gap
// comes first.
pub fn Sight.main_reason(self, row: Row, column: Column, all: [Card]) -> Reason? {
  found = @reasons_in(row, column)
  found.first_where(reason => @is_marked(reason, all)) else found.first()
}

// A reason is marked if one of these cards lists its credit. A requirement that's paid on one row
// isn't marked on any other, and nor is it on a row where both judges refuse it alike.
pub fn Sight.is_marked(self, reason: Reason, all: [Card]) -> Bool {
  if reason.credit is :requirement(it) and reason.tenths == 0 {
    if scoring.first_to_meet(@reading.entries, it) is not none { return false }
  }

  all.any(card => card.charge.credits.has(reason.credit))
    and not outline.rows_of(@beside, []).any(row => reasons.reasons_for(row, @beside).has(reason))
}
