// The keys in one outline, and how the tree's cursor and the selection keep together.
import extra/tree_view
import extra/viewers/trees
import ./commands
import ./desk
import ./pairs { Side }
import ./selection

pub helper keyboard(side: Side, tree: tree_view.tree) {
  // The row that the tree's cursor was on, before a key moved it.
  var cursor: Text? = none
  live selected = selection.key_in(side)

  fn under_cursor() -> Text { tree.row(tree.shown.current).id }

  pub fn remember_cursor() { @cursor = under_cursor() }

  // Where both outlines can be changed, the selection comes with the focus. So the keys and the
  // buttons act on the same one, and the page can say which.
  pub fn take_selection() {
    if desk.is_own and @selected is none { selection.select_key(side, under_cursor()) }
  }

  // The tree hears a key first, and may have moved its cursor. The selection follows an arrow. But
  // a letter is a command here, and not a search, so then the cursor goes back.
  pub fn press(key: KeyEvent) {
    is_travel = key.key.starts_with("Arrow") or (key.key is "Home" | "End" | "PageUp" | "PageDown")
    if is_travel and not key.shift {
      selection.select_key(side, under_cursor())
    } else if (@selected else @cursor) is some(row)
        and trees.find(tree.shown, row) is some(position) {
      tree.go_to(position)
    }

    // Tab leaves the selection in the other outline, but a change is meant for this one.
    if @selected is none and commands.acts_on_row(key) and @cursor is some(row) {
      selection.select_key(side, row)
    }

    remember_cursor()
    had_selection = @selected is not none
    commands.press(key)

    // Undo can take the selection to the other outline.
    if desk.is_own and had_selection and selection.side != side { selection.focus_outline() }
  }
}
