// Every change that she can ask for, by a key, a button or a drag. Each is tried on a copy of the
// readings, so one that's refused says why and changes nothing.
import widgets/toasts
import ./calls { Call }
import ./desk
import ./dropping { Place }
import ./editing { Change, Refusal }
import ./history { Version }
import ./notebook { Notebook }
import ./outline { Row, RowId }
import ./pairs { Pair, Side }
import ./selection { Selection }
import ./skills { Skill }

// `change`, `remove` and `add` go by the selected row. `row` is the one that a card is about.
pub type Request =
  | change(Change)
  | remove
  | add(Skill)
  | drop(Side, Row, Place)
  | copy_mine
  | take_call(call: Call, row: RowId)
  | start_over

// Returns false, and says why, if the request is refused.
pub fn make(request: Request) -> ignorable Bool {
  next = outcome_of(request) catch Refusal(refusal) {
    refuse(refusal)
    return false
  }

  history.advance(next)
  true
}

pub fn can_make(request: Request) -> Bool {
  _ = outcome_of(request) catch Refusal(_) { return false }
  true
}

pub fn refuse(refusal: Refusal) { toasts.show(refusal.message) }

// The readings and the selection that a request would leave.
fn outcome_of(request: Request) -> Version {
  var pair = desk.pair
  side = selection.side
  next: Selection = match request {
    :change(change) => Selection { side, id: pair.apply(side, row_to_change(), :change(change)) }
    :remove => Selection { side, id: remove(edit pair, side, row_to_change()) }
    :add(skill) => Selection { side, id: pair.add(side, skill, last_selected_skill()) }
    :drop(within, row, place) => Selection {
      side: within,
      id: pair.apply(within, row, :drop(place)),
    }
    :copy_mine => {
      row = selection.row else fail Refusal.no_skills
      if pair.mine == pair.theirs { fail Refusal.already_same }
      pair.copy_mine()
      Selection { side, id: row.id.followed_into(pair.mine) }
    }
    :take_call(call, row) => {
      pair.take_call(call)
      Selection { side: :mine, id: row.followed_into(pair.mine) }
    }
    :start_over => {
      pair = Notebook {}.pair_of(desk.last_sample)
      selection.at_opening(desk.choice)
    }
  }

  Version { pair, selection: next }
}

fn row_to_change() -> Row {
  row = selection.row else fail Refusal.no_skills
  if not desk.can_change(selection.side) { fail Refusal.not_yours }
  row
}

// The number of the last skill in the selected row, which a new skill follows.
fn last_selected_skill() -> Int? {
  selection.row.map(row => desk.reading(selection.side).entries[row.span.to - 1].number())
}

// An observation goes from one reading, and a skill from both. Returns the row to select.
fn remove(edit pair: Pair, side: Side, row: Row) -> RowId? {
  :skill(number) = row.id else return pair.apply(side, row, :change(:remove_observation))
  if not desk.is_own { fail Refusal.fixed_skills }
  pair.remove(number)

  // The skill that moves up into its place is selected, or else the last.
  left = pair.reading(side).entries
  (left.get(row.span.from) else left.last()).map(entry => RowId.skill(entry.number()))
}
