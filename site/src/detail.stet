// Explains the selected row in whole sentences.
import ./desk
import ./reasons
import ./selection
import ./wording { points }

pub view Detail() {
  side = selection.side
  row = selection.row else return
  reading = desk.reading(side)

  <section class="detail detail-{side.name}" aria-label="Selected row">
    <h2>{wording.row_label(row, reading)} <small>" {desk.whose(side)} reading"</small></h2>
    <ul>
      if row.id is :observation(_, observation) {
        <li>{reasons.consequence(observation, reading, row.span.from).1}</li>
      }
      for i, reason in desk.sight_of(side).reasons_on(row) key i {
        <li>
          <b class.nothing={reason.tenths == 0}>"{points(reason.tenths)} "</b>{reason.sentence}
        </li>
      }
    </ul>
  </section>
}
