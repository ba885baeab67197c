// Each judge's outline, with its column headings and totals.
import ./desk
import ./outline_view { Outline }
import ./pairs { Side }
import ./scoring { Column }
import ./selection
import ./wording { points }

pub view Sheet(side: Side) {
  live subtotals = scoring.subtotals(desk.reading(side))

  <section
    class="reading"
    class.mine={side == :mine}
    class.theirs={side == :theirs}
    class.changing={desk.is_own and selection.side == side}
    class.resting={desk.is_own and selection.side != side}
  >
    <header>
      <h2>"{desk.whose(side)} reading"</h2>
      for column in Column.all {
        <span class="cell cell-{column.name}">{column.heading}</span>
      }
    </header>
    if not desk.is_empty {
      <Outline side={side}/>
    } else if side == :mine {
      <p class="none-yet">"No skills yet. Press A, or Add skill, to enter the first."</p>
    } else {
      <p class="none-yet">"Each skill that you add goes here too."</p>
    }
    <footer>
      <p>"Start value " <strong class="start-value">{points(@subtotals.total())}</strong></p>
      for column in Column.all {
        <span class="cell cell-{column.name}">{points(column.of(@subtotals))}</span>
      }
    </footer>
  </section>
}
