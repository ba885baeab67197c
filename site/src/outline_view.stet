// One judge's rows as a tree, which hears the keys and the pointer.
import page
import extra/tree_view
import extra/tree_view/movable
import extra/viewers/trees
import ./cells { RowCells }
import ./commands
import ./desk
import ./dropping { Place }
import ./outline { Row }
import ./pairs { Side }
import ./requests
import ./scrolling
import ./selection
import ./wording

pub view Outline(side: Side) {
  var pointer_y = 0.0
  var cursor = ""  // This is the row that the tree's cursor is on, until a key moves it.
  live content = tree_of(side)
  live open =
    desk.rows(side).filter(row => not selection.folded.has(row.id)).map(row => row.id.key())
  live selected: Text? = if selection.side == side { selection.row?.id.key() } else { none }

  live tree = tree_view.tree(
    @content,
    selected: @selected,
    open: @open,
    selects_branches: true,
    on.select: select(value),
    on.open: set_open(value),
  )

  fn select(key: Str) {
    if desk.find_row(side, key) is some(row) { selection.select(side, row.id) }
  }

  fn remember_cursor() { @cursor = @tree.row(@tree.shown.current).id }

  // Where both outlines can be changed, the selection comes with the focus. So the keys and the
  // buttons act on the same one, and the page can say which.
  fn take_selection() {
    if desk.is_own and @selected is none { select(@tree.row(@tree.shown.current).id) }
  }

  // A click on a row's arrow moves the cursor there, and doesn't select it.
  fn set_open(keys: [Text]) {
    remember_cursor()
    selection.set_open(side, keys)
  }

  // The tree hears a key first, and may have moved its cursor. The selection follows an arrow. But
  // a letter is a command here, and not a search, so then the cursor goes back.
  fn press(key: KeyEvent) {
    drop.stop()
    is_travel = key.key.starts_with("Arrow") or (key.key is "Home" | "End" | "PageUp" | "PageDown")
    if is_travel and not key.shift {
      select(@tree.row(@tree.shown.current).id)
    } else if trees.find(@tree.shown, @selected else @cursor) is some(position) {
      @tree.go_to(position)
    }

    // Tab leaves the selection in the other outline, but a change is meant for this one.
    if @selected is none and commands.acts_on_row(key) { select(@cursor) }
    remember_cursor()
    had_selection = @selected is not none
    commands.press(key)

    // Undo can take the selection to the other outline.
    if desk.is_own and had_selection and selection.side != side { selection.focus_outline() }
  }

  // The tree also reports Alt, Shift and an arrow as a move, which could take a skill out of its
  // series by changing the order. So a move waits a moment, in which `press` can overrule it.
  action drop(move: movable.Move) {
    restart if running

    row = desk.find_row(side, move.id) else return
    place = place_of(side, move, @pointer_y)
    await sleep(0s)
    requests.make(:drop(side, row, place))
  }

  <scrolling.KeepInSight tree={@tree} selected={@selected}/>
  if desk.can_change(side) {
    <div
      role="presentation"
      on.pointermove={@pointer_y = event.client_y}
      on.pointerup={if is_over(side.other(), event) { requests.refuse(:dragged_across) }}
      on.click={take_selection()}
      on.keyup={if event.key == "Tab" { take_selection() }}
    >
      <movable.Movable
        tree={@tree}
        label="{desk.whose(side)} outline"
        into_leaves
        on.move={drop(value)}
        on.focus={remember_cursor()}
        on.keydown={press(event)}
      >
        view text(it) { <RowCells side={side} row_key={it.id}/> }
      </movable.Movable>
    </div>
  } else {
    <tree_view.Rows
      tree={@tree}
      label="{desk.whose(side)} outline"
      on.focus={remember_cursor()}
      on.keydown={press(event)}
    >
      view row(it) {
        <tree_view.TreeRow tree={@tree} row={it}>
          <RowCells side={side} row_key={it.id}/>
        </tree_view.TreeRow>
      }
    </tree_view.Rows>
  }
}

// The tree reports a drop on a row just as it does one below that row's last child.
fn place_of(side: Side, move: movable.Move, pointer_y: F64) -> Place {
  parent = desk.find_row(side, move.parent else "")
  before = desk.find_row(side, move.before else "")
  if parent is some(target) and before is none and is_level_with(side, target, pointer_y) {
    return :onto(target)
  }

  :among(parent, before)
}

fn is_level_with(side: Side, row: Row, pointer_y: F64) -> Bool {
  box = page.rect(".{side.name} [role=treeitem]:has([data-row={row.id.key()}])") else return false
  box.y <= pointer_y <= box.y + box.height
}

// A tree keeps the pointer while one of its rows is held, and offers no place outside itself.
fn is_over(side: Side, pointer: PointerEvent) -> Bool {
  box = page.rect(".reading.{side.name}") else return false
  box.x <= pointer.client_x <= box.x + box.width and box.y <= pointer.client_y <= box.y + box.height
}

fn tree_of(side: Side) -> trees.Tree {
  reading = desk.reading(side)
  trees.from_records(
    desk.rows(side),
    row => trees.Item { id: row.id.key(), label: wording.row_label(row, reading) },
    row => row.parent?.key(),
  )
}
