// What's drawn in one row of an outline.
import ./desk { Side }
import ./outline { Row }
import ./readings { Reading }
import ./reasons { Column, Reason }
import ./wording { points }

pub view RowCells(side: Side, row_key: Str) {
  // The tree can still have a row for a moment after the reading has lost it.
  row = desk.find_row(side, row_key) else return
  reading = desk.reading(side)

  <span class="line" data-row={row_key}>
    <Name row={row} reading={reading}/>
    if row.id is :observation(_, observation) {
      <span class="note">{reasons.consequence(observation, reading, row.span.from).0}</span>
    } else {
      found = reasons.reasons_for(row, reading)
      for column in Column.all {
        <Cell
          column={column}
          tenths={column.of(row.credit)}
          found={found.filter(reason => reason.column() == column)}
        />
      }
    }
  </span>
}

view Name(row: Row, reading: Reading) {
  entry = reading.entries[row.span.from]

  if row.id is :skill(_) {
    <span class="grade" class.lowered={entry.seen.short}>{entry.credited().grade.letter}</span>
  }
  <span
    class="name"
    class.series={row.id is :series(_)}
    class.observation={row.id is :observation(_, _)}
  >
    {wording.row_label(row, reading)}
  </span>
}

view Cell(column: Column, tenths: Int, found: [Reason]) {
  tip = found.map(reason => reason.sentence).join(" ")

  <span class="cell cell-{column.name}" data-tip={if tip.is_empty() { none } else { some(tip) }}>
    if tenths > 0 {
      if found.first_where(it => it.tenths == tenths and it.word != "") is some(reason) {
        <small>"{reason.word} "</small>
      }
      {points(tenths)}
    } else if found.first() is some(reason) {
      <i>{reason.word}</i>
    }
  </span>
}
