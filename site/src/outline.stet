// A reading as rows: series hold skills, and skills hold observations.
import ./entries { Observation }
import ./readings { Reading, Span }
import ./scoring { Column, Tally, Earning, column_total, earning_worth, worth }

// A skill is known by its number, and a series by the number of its first skill.
pub type RowId = series(Int) | skill(Int) | observation(Int, Observation)

pub fn RowId.number(self) -> Int {
  match self {
    :series(number) | :skill(number) | :observation(number, _) => number
  }
}

pub fn RowId.key(self) -> Text {
  match self {
    :series(number) => "series-{number}"
    :skill(number) => "skill-{number}"
    :observation(number, observation) => "{observation.name}-{number}"
  }
}

// The row that stands for this one in a reading that may have grouped or observed it differently.
pub fn RowId.followed_into(self, reading: Reading) -> RowId {
  match self {
    :series(number) => {
      group = reading.group_at(reading.position_of(number))
      if group.size() > 1 { :series(reading.entries[group.from].number()) } else { :skill(number) }
    }
    :observation(number, it) if not reading.entry(number).seen.has(it) => :skill(number)
    else => self
  }
}

// `span` has the skills that the row is about. A hidden row is inside one that's folded.
pub data Row {
  id: RowId,
  parent: RowId?,
  span: Span,
  tally: Tally = Tally {},
  is_hidden: Bool = false,
}

// Whether a row stands for a series, a skill or an observation that this reading has.
pub spec fn Row.is_in(self, reading: Reading) -> Bool {
  if @span.to > reading.entries.size { return false }
  first = reading.entries[@span.from]
  @id.number() == first.number() and match @id {
    :series(_) => @span.size() > 1 and reading.is_group(@span) and @parent is none
    :skill(_) => @span.size() == 1 and reading.is_group(@span) == (@parent is none)
    :observation(number, it) =>
      @span.size() == 1 and first.seen.has(it) and @parent == :skill(number)
  }
}

// A folded series shows its skills' credits with its own, so the rows in sight always add up.
pub fn rows_of(reading: Reading, folded: [RowId]) -> List<Row> {
  claim result.sum(shown_total) == scoring.start_value(reading)

  // Each column adds up to the figure at its foot.
  claim every column: Column {
    shown_in(result, column) == column.of(scoring.subtotals(reading))
  }

  // Each skill has one row, in the reading's order, and no row is made up.
  claim skills_in(result) == reading.entries.map(entry => entry.number())
  claim every row in result { row.is_in(reading) }

  // A skill's row has its full value at its first appearance, if it's one of the twelve best, and
  // otherwise no difficulty.
  claim every row in result {
    if row.id is :skill(_) {
      skill = reading.entries[row.span.from].credited()
      is_first = scoring.is_first_appearance(reading.entries, row.span.from)
      is_best = scoring.is_among_best(reading.entries, row.span.from)
      row.tally.difficulty == if is_first and is_best { skill.grade.tenths } else { 0 }
    }
  }

  // Every credit is on the row that earns it.
  claim every row in result { row.has_own_tally(scoring.earnings_of(reading), folded) }

  earnings = scoring.earnings_of(reading)
  var rows = List<Row>(), from = 0
  for at, entry in reading.entries {
    invariant 0 <= from <= at and not reading.joins_previous(from)
    invariant every inside in from..at { reading.entries[inside].joins_next }
    invariant rows.sum(shown_total) == earnings[..from].sum(earning_worth)
    invariant every column: Column {
      shown_in(rows, column) == column_total(earnings[..from], column)
    }

    invariant skills_in(rows) == reading.entries[..from].map(it => it.number())
    invariant every row in rows { row.is_in(reading) and row.has_own_tally(earnings, folded) }

    if entry.joins_next { continue }
    if from == at {
      rows.extend(skill_rows(reading, earnings, at, none, folded))
    } else {
      rows.extend(series_rows(reading, earnings, Span { from, to: at + 1 }, folded))
    }

    from = at + 1
  }

  rows
}

spec fn shown_total(row: Row) -> Int {
  if row.is_hidden { 0 } else { worth(row.tally) }
}

spec fn shown_in(rows: [Row], column: Column) -> Int {
  rows.sum(row => if row.is_hidden { 0 } else { column.of(row.tally) })
}

spec fn skills_in(rows: [Row]) -> [Int] {
  rows.filter(row => row.id is :skill(_)).map(row => row.id.number())
}

spec fn Row.has_own_tally(self, earnings: [Earning], folded: [RowId]) -> Bool {
  if @span.to > earnings.size { return false }
  match @id {
    :series(_) => every column: Column {
      column.of(@tally) == series_total(earnings[@span.from..@span.to], column, folded.has(@id))
    }
    :skill(_) => @tally == earnings[@span.from].own
    :observation(_, _) => @tally == Tally {}
  }
}

// A series earns what its connections do, and when it's folded, what its skills do too.
spec fn series_total(earnings: [Earning], column: Column, is_folded: Bool) -> Int {
  earnings.sum(
    earning => column.of(earning.connection) + if is_folded { column.of(earning.own) } else { 0 }
  )
}

fn series_rows(reading: Reading, earnings: [Earning], span: Span, folded: [RowId]) -> List<Row> {
  require span.to <= earnings.size and earnings.size == reading.entries.size
  proved require span.size() > 1 and reading.is_group(span)
  claim result.sum(shown_total) == earnings[span.from..span.to].sum(earning_worth)
  claim every column: Column {
    shown_in(result, column) == column_total(earnings[span.from..span.to], column)
  }

  claim skills_in(result) == reading.entries[span.from..span.to].map(entry => entry.number())
  claim every row in result { row.is_in(reading) and row.has_own_tally(earnings, folded) }

  id = RowId.series(reading.entries[span.from].number())
  var tally = Tally {}, inside = List<Row>()
  for at in span.from..span.to {
    invariant worth(tally) + inside.sum(shown_total) == earnings[span.from..at].sum(earning_worth)
    invariant every column: Column {
      column.of(tally) + shown_in(inside, column) == column_total(earnings[span.from..at], column)
        and column.of(tally) == series_total(earnings[span.from..at], column, folded.has(id))
    }

    invariant skills_in(inside) == reading.entries[span.from..at].map(entry => entry.number())
    invariant every row in inside { row.is_in(reading) and row.has_own_tally(earnings, folded) }

    tally = tally.plus(earnings[at].connection)
    if folded.has(id) { tally = tally.plus(earnings[at].own) }
    inside.extend(skill_rows(reading, earnings, at, id, folded))
  }

  [Row { id, parent: none, span, tally }] + inside
}

fn skill_rows(
  reading: Reading,
  earnings: [Earning],
  at: Size,
  parent: RowId?,
  folded: [RowId],
) -> List<Row> {
  require at < earnings.size and earnings.size == reading.entries.size
  proved require reading.is_group(Span.one(at)) == (parent is none)
  spec shown = if parent is some(series) and folded.has(series) {
    Tally {}
  } else {
    earnings[at].own
  }

  claim result.sum(shown_total) == worth(shown)
  claim every column: Column { shown_in(result, column) == column.of(shown) }
  claim skills_in(result) == [reading.entries[at].number()]
  claim every row in result { row.is_in(reading) and row.has_own_tally(earnings, folded) }

  entry = reading.entries[at]
  id = RowId.skill(entry.number())
  span = Span.one(at)
  is_hidden = parent is some(series) and folded.has(series)
  var rows: List<Row> = [Row { id, parent, span, tally: earnings[at].own, is_hidden }]
  for observation in Observation.all {
    invariant rows.sum(shown_total) == worth(shown)

    if not observation.has_row() or not entry.seen.has(observation) { continue }
    rows.push(Row {
      id: :observation(entry.number(), observation),
      parent: id,
      span,
      is_hidden: is_hidden or folded.has(id),
    })
  }

  rows
}
