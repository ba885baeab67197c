// What's drawn in one row of an outline.
import ./comparison
import ./desk
import ./outline { Row }
import ./pairs { Side }
import ./readings { Reading }
import ./reasons
import ./scoring { Column }
import ./sight { Sight }
import ./wording { points }

pub view RowCells(side: Side, row_key: Str) {
  // The tree can still have a row for a moment after the reading has lost it.
  row = desk.find_row(side, row_key) else return
  shown = desk.sight_of(side)

  <span class="line" data-row={row_key}>
    <span class="subject">
      <Name row={row} reading={shown.reading}/>
      for card in shown.cards_on(row, comparison.cards) {
        <span class="flag" class.costly={card.charge.tenths != 0} data-tip={card.sentence}>
          {card.number}
        </span>
      }
    </span>
    if row.id is :observation(_, observation) {
      <span class="consequence">
        {reasons.consequence(observation, shown.reading, row.span.from).0}
      </span>
    } else {
      for column in Column.all { <Cell row={row} column={column} shown={shown}/> }
    }
  </span>
}

view Name(row: Row, reading: Reading) {
  entry = reading.entries[row.span.from]
  label = wording.row_label(row, reading)

  match row.id {
    :series(_) => <span class="name series">{label}</span>
    :skill(_) => {
      <span class="position">{row.span.from + 1}</span>
      <span class="grade" class.lowered={entry.seen.short}>{entry.credited().grade.letter}</span>
      <span class="name" class.struck={entry.seen.missed}>{label}</span>
    }
    :observation(_, _) => <span class="name observation">{label}</span>
  }
}

view Cell(row: Row, column: Column, shown: Sight) {
  tenths = column.of(row.tally)
  found = shown.reasons_in(row, column)
  tip = found.map(reason => reason.sentence).join(" ")

  <span
    class="cell cell-{column.name}"
    class.marked={found.any(reason => shown.is_marked(reason, comparison.marking))}
    data-tip={if tip.is_empty() { none } else { some(tip) }}
  >
    if tenths > 0 {
      // There's only room to name a requirement if it's the row's only one.
      if found.first_where(it => it.tenths == tenths and it.word != "") is some(reason) {
        <small>"{reason.word} "</small>
      }
      {points(tenths)}
    } else if shown.main_reason(row, column, comparison.cards) is some(reason) {
      <i>{reason.word}</i>
    }
  </span>
}
