// Dragging a row in one outline. dropping.stet has the rules for where it then goes.
import page
import extra/tree_view/movable
import ./desk
import ./dropping { Place }
import ./outline { Row }
import ./pairs { Side }
import ./requests

pub helper dragging(side: Side) {
  var pointer_y = 0.0

  pub fn follow(pointer: PointerEvent) { @pointer_y = pointer.client_y }

  pub fn let_go(pointer: PointerEvent) {
    if is_over(side.other(), pointer) { requests.refuse(:dragged_across) }
  }

  // The tree also reports Alt, Shift and an arrow as a move, which could take a skill out of its
  // series by changing the order. So a move waits a moment, in which a key can cancel it.
  pub action drop(move: movable.Move) {
    restart if running

    row = desk.find_row(side, move.id) else return
    place = place_of(side, move, @pointer_y)
    await sleep(0s)
    requests.make(:drop(side, row, place))
  }

  pub fn cancel_drop() { drop.stop() }
}

// The tree reports a drop on a row just as it does one below that row's last child.
fn place_of(side: Side, move: movable.Move, pointer_y: F64) -> Place {
  parent = desk.find_row(side, move.parent)
  before = desk.find_row(side, move.before)
  if parent is some(target) and before is none and is_level_with(side, target, pointer_y) {
    return :onto(target)
  }

  :among(parent, before)
}

fn is_level_with(side: Side, row: Row, pointer_y: F64) -> Bool {
  box = page.rect(".{side.name} [role=treeitem]:has([data-row={row.id.key()}])") else return false
  box.y <= pointer_y <= box.y + box.height
}

// A tree keeps the pointer while one of its rows is held, and offers no place outside itself.
fn is_over(side: Side, pointer: PointerEvent) -> Bool {
  box = page.rect(".reading.{side.name}") else return false
  box.x <= pointer.client_x <= box.x + box.width and box.y <= pointer.client_y <= box.y + box.height
}
