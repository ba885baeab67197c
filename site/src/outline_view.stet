// One judge's rows as a tree, which passes on the keys and the drags.
import extra/tree_view
import extra/tree_view/movable
import extra/viewers/trees
import ./cells { RowCells }
import ./desk
import ./outline_drags { dragging }
import ./outline_keys { keyboard }
import ./pairs { Side }
import ./scrolling
import ./selection
import ./wording

pub view Outline(side: Side) {
  live content = tree_of(side)
  live open =
    desk.rows(side).filter(row => not selection.folded.has(row.id)).map(row => row.id.key())
  live selected = selection.key_in(side)

  live tree = tree_view.tree(
    @content,
    selected: @selected,
    open: @open,
    selects_branches: true,
    on.select: selection.select_key(side, value),
    on.open: set_open(value),
  )

  live keys = keyboard(side, @tree)
  live drags = dragging(side)

  // A click on a row's arrow moves the cursor there, and doesn't select it.
  fn set_open(open_keys: [Text]) {
    @keys.remember_cursor()
    selection.set_open(side, open_keys)
  }

  fn press(key: KeyEvent) {
    @drags.cancel_drop()
    @keys.press(key)
  }

  <scrolling.KeepInSight tree={@tree} selected={@selected}/>
  if desk.can_change(side) {
    <div
      role="presentation"
      on.pointermove={@drags.follow(event)}
      on.pointerup={@drags.let_go(event)}
      on.click={@keys.take_selection()}
      on.keyup={if event.key == "Tab" { @keys.take_selection() }}
    >
      <movable.Movable
        tree={@tree}
        label="{desk.whose(side)} outline"
        into_leaves
        on.move={@drags.drop(value)}
        on.focus={@keys.remember_cursor()}
        on.keydown={press(event)}
      >
        view text(it) { <RowCells side={side} row_key={it.id}/> }
      </movable.Movable>
    </div>
  } else {
    <tree_view.Rows
      tree={@tree}
      label="{desk.whose(side)} outline"
      on.focus={@keys.remember_cursor()}
      on.keydown={press(event)}
    >
      view row(it) {
        <tree_view.TreeRow tree={@tree} row={it}>
          <RowCells side={side} row_key={it.id}/>
        </tree_view.TreeRow>
      }
    </tree_view.Rows>
  }
}

fn tree_of(side: Side) -> trees.Tree {
  reading = desk.reading(side)
  trees.from_records(
    desk.rows(side),
    row => trees.Item { id: row.id.key(), label: wording.row_label(row, reading) },
    row => row.parent?.key(),
  )
}
