// Each judge's outline, with its column headings and totals.
import extra/tree_view
import extra/viewers/trees
import ./cells { RowCells }
import ./desk
import ./outline { Row }
import ./readings { Reading }
import ./reasons { Column }
import ./scoring
import ./wording { points }

pub view MySheet() {
  live content = tree_of(desk.my_rows, desk.mine)
  live tree = tree_view.tree(
    @content,
    open: open_keys(desk.my_rows),
    on.open: desk.set_open(desk.my_rows, value),
  )

  <Sheet title="Your reading" reading={desk.mine} class="mine">
    <tree_view.Rows tree={@tree} label="Your outline">
      view row(it) {
        <tree_view.TreeRow tree={@tree} row={it}>
          <RowCells key_text={it.id} rows={desk.my_rows} reading={desk.mine}/>
        </tree_view.TreeRow>
      }
    </tree_view.Rows>
  </Sheet>
}

pub view TheirSheet() {
  live content = tree_of(desk.their_rows, desk.theirs)
  live tree = tree_view.tree(
    @content,
    open: open_keys(desk.their_rows),
    on.open: desk.set_open(desk.their_rows, value),
  )

  <Sheet title="{desk.routine.colleague}’s reading" reading={desk.theirs} class="theirs">
    <tree_view.Rows tree={@tree} label="{desk.routine.colleague}’s outline">
      view row(it) {
        <tree_view.TreeRow tree={@tree} row={it}>
          <RowCells key_text={it.id} rows={desk.their_rows} reading={desk.theirs}/>
        </tree_view.TreeRow>
      }
    </tree_view.Rows>
  </Sheet>
}

view Sheet(title: Str, reading: Reading, children: view(), ...section) {
  live subtotals = scoring.subtotals(reading)

  <section class="reading" ...>
    <header>
      <h2>{title}</h2>
      for column in Column.all {
        <span class="cell cell-{column.name}">{column.heading}</span>
      }
    </header>
    children()
    <footer>
      <p>"Start value " <strong class="start-value">{points(@subtotals.total())}</strong></p>
      for column in Column.all {
        <span class="cell cell-{column.name}">{points(column.of(@subtotals))}</span>
      }
    </footer>
  </section>
}

fn tree_of(rows: [Row], reading: Reading) -> trees.Tree {
  trees.from_records(
    rows,
    row => trees.Item { id: row.id.key(), label: wording.row_label(row, reading) },
    row => row.parent?.key(),
  )
}

fn open_keys(rows: [Row]) -> List<Text> {
  rows.filter(row => not desk.folded.has(row.id)).map(row => row.id.key())
}
