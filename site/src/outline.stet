// A reading as rows: series hold skills, and skills hold observations.
import ./entries { Entry, Observation }
import ./readings { Reading, Span }
import ./scoring { Column, Credit, Mark, column_total, mark_worth, worth }

// A skill is known by its number, and a series by the number of its first skill.
pub type RowId = series(Int) | skill(Int) | observation(Int, Observation)

pub fn RowId.number(self) -> Int {
  match self {
    :series(number) | :skill(number) | :observation(number, _) => number
  }
}

pub fn RowId.key(self) -> Text {
  match self {
    :series(number) => "series-{number}"
    :skill(number) => "skill-{number}"
    :observation(number, observation) => "{observation.name}-{number}"
  }
}

// The row that stands for this one in a reading that may have grouped or observed it differently.
pub fn RowId.followed_into(self, reading: Reading) -> RowId {
  match self {
    :series(number) => {
      group = reading.group_at(reading.position_of(number))
      if group.size() > 1 { :series(reading.entries[group.from].number()) } else { :skill(number) }
    }
    :observation(number, it) if not reading.entry(number).seen.has(it) => :skill(number)
    else => self
  }
}

// `span` has the skills that the row is about. A hidden row is inside one that's folded.
pub data Row {
  id: RowId,
  parent: RowId?,
  span: Span,
  credit: Credit = Credit {},
  is_hidden: Bool = false,
}

// A folded series shows its skills' credits with its own, so the rows in sight always add up.
pub fn rows_of(reading: Reading, folded: [RowId]) -> List<Row> {
  claim result.sum(shown_total) == scoring.start_value(reading)

  // Each column adds up to the figure at its foot.
  claim every column: Column {
    shown_in(result, column) == column.of(scoring.subtotals(reading))
  }

  marks = scoring.marks_of(reading)
  var rows = List<Row>(), from = 0
  for at, entry in reading.entries {
    invariant 0 <= from <= at and (from == at or reading.entries[at - 1].joins_next)
    invariant rows.sum(shown_total) == marks[..from].sum(mark_worth)
    invariant every column: Column {
      shown_in(rows, column) == column_total(marks[..from], column)
    }

    if entry.joins_next { continue }
    if from == at {
      rows.extend(skill_rows(entry, at, marks[at].own, none, folded))
    } else {
      rows.extend(series_rows(reading.entries, marks, Span { from, to: at + 1 }, folded))
    }

    from = at + 1
  }

  rows
}

spec fn shown_total(row: Row) -> Int {
  if row.is_hidden { 0 } else { worth(row.credit) }
}

spec fn shown_in(rows: [Row], column: Column) -> Int {
  rows.sum(row => if row.is_hidden { 0 } else { column.of(row.credit) })
}

fn series_rows(entries: [Entry], marks: [Mark], span: Span, folded: [RowId]) -> List<Row> {
  require span.to <= marks.size and marks.size == entries.size
  claim result.sum(shown_total) == marks[span.from..span.to].sum(mark_worth)
  claim every column: Column {
    shown_in(result, column) == column_total(marks[span.from..span.to], column)
  }

  id = RowId.series(entries[span.from].number())
  var credit = Credit {}, inside = List<Row>()
  for at in span.from..span.to {
    invariant worth(credit) + inside.sum(shown_total) == marks[span.from..at].sum(mark_worth)
    invariant every column: Column {
      column.of(credit) + shown_in(inside, column) == column_total(marks[span.from..at], column)
    }

    credit = credit.plus(marks[at].link)
    if folded.has(id) { credit = credit.plus(marks[at].own) }
    inside.extend(skill_rows(entries[at], at, marks[at].own, id, folded))
  }

  [Row { id, parent: none, span, credit }] + inside
}

fn skill_rows(
  entry: Entry,
  at: Size,
  credit: Credit,
  parent: RowId?,
  folded: [RowId],
) -> List<Row> {
  claim result.sum(shown_total)
    == if parent is some(series) and folded.has(series) { 0 } else { worth(credit) }
  claim every column: Column {
    shown_in(result, column)
      == if parent is some(series) and folded.has(series) { 0 } else { column.of(credit) }
  }

  id = RowId.skill(entry.number())
  span = Span.one(at)
  is_hidden = parent is some(series) and folded.has(series)
  var rows: List<Row> = [Row { id, parent, span, credit, is_hidden }]
  for observation in Observation.all {
    invariant rows.sum(shown_total) == if is_hidden { 0 } else { worth(credit) }
    invariant every column: Column {
      shown_in(rows, column) == if is_hidden { 0 } else { column.of(credit) }
    }

    if not entry.seen.has(observation) { continue }
    rows.push(Row {
      id: :observation(entry.number(), observation),
      parent: id,
      span,
      is_hidden: is_hidden or folded.has(id),
    })
  }

  rows
}
