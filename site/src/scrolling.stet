// Keeps the selected row in sight, below the toolbar and above the panel that explains it.
//
// This file says when to scroll, and how much the toolbar covers. The browser then leaves the room
// that style.css asks for around the row.
import page
import viewport
import extra/tree_view
import extra/viewers/trees
import ./desk
import ./outline { RowId }
import ./selection
import ./sizes
import ./skill_box

// What the start values, a row with its margin and the panel below may need.
const least_room = sizes.scores_strip + sizes.row_margin + sizes.row_height + sizes.detail_room

var toolbar_height = 0.0

// The toolbar stays at the top of the window, unless that would leave no room for a row.
pub live is_toolbar_stuck = F64(viewport.height - least_room) >= @toolbar_height

// How many pixels of the outlines it can cover.
pub live toolbar_room = if @is_toolbar_stuck { @toolbar_height } else { 0.0 }

// Its buttons wrap, and her own routines have more of them, and the skill box too.
task measure_toolbar {
  run while not desk.is_loading
  restart on viewport.width, desk.choice, skill_box.is_open

  await next_draw()
  if page.rect(".tools") is some(box) { @toolbar_height = box.height }
}

// How many times she has asked to go to a row.
var go_to_count = 0

// In her own routines, these can make the picture or the toolbar grow, and push the rows down.
live above_rows = if desk.is_own { some((desk.pair, skill_box.is_open)) } else { none }

// Selects one of her rows, and scrolls to it.
pub fn go_to(id: RowId) {
  selection.select(:mine, id.followed_into(desk.mine))
  selection.focus_outline()
  @go_to_count += 1
}

// A tree scrolls by itself when its selection changes or moves. This covers what it can't tell:
// that she has asked for the row that's already selected, or that what's above it has grown.
pub view KeepInSight(tree: tree_view.tree, selected: Str?) {
  var has_opened = false

  task scroll_to_selected {
    restart on @go_to_count, @above_rows

    if not replace(edit @has_opened, true) { return }
    await next_draw()
    if trees.find(tree.shown, selected else return) is some(position) { tree.go_to(position) }
  }
}
