// Which row is selected, and which rows are folded.
//
// The selected row is never hidden in a fold, since the keys would go on changing it unseen. `set`
// sees to that, and no other function changes the two vars.
import ./desk
import ./folds
import ./library { Choice }
import ./outline { Row, RowId }
import ./pairs { Pair, Side }

// With no id, it's the first row, if there is one.
pub data Selection { side: Side, id: RowId? }

pub var current = at_opening(library.first_choice())
pub var folded: List<RowId> = []

pub live side = @current.side

// If another tab has removed the selected skill, the first row stands in for it.
pub live row: Row? = if @current.id is some(id) and desk.mine.has_skill(id.number()) {
  desk.sight_of(@side).row_for(id)
} else {
  desk.rows(@side).first()
}

tested claim @row?.is_hidden != true

// Sets the selection and the folded rows, but leaves open any row that holds the selected one.
fn set(take next: Selection, take next_folded: List<RowId>) {
  @current = next
  holders = holders_of_row()
  next_folded.retain(id => not holders.has(id))
  @folded = next_folded
}

// The rows that hold the selected one, from the outermost in.
fn holders_of_row() -> List<RowId> { desk.sight_of(@side).holders_of(@row else return []) }

// A sample opens at the skill that's in dispute, and one of her own routines at its first row.
pub fn at_opening(choice: Choice) -> Selection {
  match choice {
    :sample(routine) => Selection { side: :mine, id: :skill(routine.disputed_skill) }
    :own(_) => Selection { side: :mine, id: none }
  }
}

pub fn reset(choice: Choice) { set(at_opening(choice), []) }

pub fn select(side: Side, id: RowId) { set(Selection { side, id }, @folded) }

// A tree knows a row by its key.
pub fn select_key(side: Side, key: Str) {
  if desk.find_row(side, key) is some(found) { select(side, found.id) }
}

// The selected row's key, if it's in this side's outline.
pub fn key_in(side: Side) -> Text? {
  if side == @side { @row?.id.key() } else { none }
}

// `open` has the keys of the branches that are now open in this side's outline. Folding a row that
// holds the selected one selects it instead.
pub fn set_open(side: Side, open: [Text]) {
  next_folded = folds.with_open(@folded, desk.rows(side), open)
  id = holders_of_row().first_where(it => next_folded.has(it)) else @row?.id
  set(Selection { side: @side, id }, next_folded)
}

// She has changed the readings, which were `before`. The selected skill is unfolded, so that a
// change to its observations can be seen.
pub fn follow_change(before: Pair, next: Selection) {
  var next_folded = folds.after_change(@folded, before, desk.pair, next.side)
  if next.id is some(id) { next_folded.retain(it => it != :skill(id.number())) }

  set(next, next_folded)
}

// Another tab may have put the selected row in a folded series.
pub fn follow_other_tab() { set(@current, @folded) }

// Whether the selected row is about this skill.
pub fn has_skill(number: Int) -> Bool {
  span = @row?.span else return false
  desk.reading(@side).performed()[span.from..span.to].any(it => it.number == number)
}

pub fn focus_outline() { Window.focus_match(".{@side.name} [role=tree]", 0) }
