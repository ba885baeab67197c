// Each judge's outline, with its column headings and totals.
import extra/tree_view
import extra/viewers/trees
import ./cells { RowCells }
import ./commands
import ./desk { Side }
import ./reasons { Column }
import ./scoring
import ./wording { points }

pub view Sheet(side: Side) {
  live subtotals = scoring.subtotals(desk.reading(side))

  <section class="reading" class.mine={side == :mine} class.theirs={side == :theirs}>
    <header>
      <h2>"{desk.whose(side)} reading"</h2>
      for column in Column.all {
        <span class="cell cell-{column.name}">{column.heading}</span>
      }
    </header>
    <Outline side={side}/>
    <footer>
      <p>"Start value " <strong class="start-value">{points(@subtotals.total())}</strong></p>
      for column in Column.all {
        <span class="cell cell-{column.name}">{points(column.of(@subtotals))}</span>
      }
    </footer>
  </section>
}

view Outline(side: Side) {
  live content = tree_of(side)
  live open = desk.rows(side).filter(row => not desk.folded.has(row.id)).map(row => row.id.key())
  live selected: Text? = if desk.selection.side == side { desk.selected_row.id.key() } else { none }
  live tree = tree_view.tree(
    @content,
    selected: @selected,
    open: @open,
    selects_branches: true,
    on.select: select(value),
    on.open: desk.set_open(side, value),
  )

  fn select(key: Str) {
    if desk.find_row(side, key) is some(row) { desk.select(side, row.id) }
  }

  // The tree hears a key first, and may have moved its cursor. The selection follows an arrow. But
  // a letter is a command here, and not a search, so then the cursor goes back.
  fn press(key: KeyEvent) {
    is_travel = key.key.starts_with("Arrow") or (key.key is "Home" | "End" | "PageUp" | "PageDown")
    if is_travel and not key.shift {
      select(@tree.row(@tree.shown.current).id)
    } else if @selected is some(id) and trees.find(@tree.shown, id) is some(position) {
      @tree.go_to(position)
    }

    commands.press(key)
  }

  <tree_view.Rows tree={@tree} label="{desk.whose(side)} outline" on.keydown={press(event)}>
    view row(it) {
      <tree_view.TreeRow tree={@tree} row={it}>
        <RowCells side={side} row_key={it.id}/>
      </tree_view.TreeRow>
    }
  </tree_view.Rows>
}

fn tree_of(side: Side) -> trees.Tree {
  reading = desk.reading(side)
  trees.from_records(
    desk.rows(side),
    row => trees.Item { id: row.id.key(), label: wording.row_label(row, reading) },
    row => row.parent?.key(),
  )
}
