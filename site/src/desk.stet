// The routine that's open, with its two readings and their rows.
import widgets/toasts
import ./history
import ./library { Choice }
import ./outline { Row }
import ./pairs { Pair, Side }
import ./readings { Reading }
import ./samples { first_sample }
import ./selection
import ./sight { Sight }
import ./skill_box

pub var last_sample = first_sample

live own = if library.open_id is some(id) { library.own.get(id) } else { none }

pub live is_loading = library.open_id is not none and library.is_loading
pub live is_own = @own is not none or @is_loading

pub live choice: Choice = if @is_own and library.open_id is some(id) {
  :own(id)
} else {
  :sample(@last_sample)
}

pub live gymnast: Text = @own?.gymnast else @last_sample.gymnast
pub live colleague: Text = @own?.colleague else @last_sample.colleague

pub live pair = library.pair_of(@choice) else Pair.empty()
pub live mine = @pair.mine
pub live theirs = @pair.theirs
pub live is_empty = @pair.size() == 0
live my_rows = outline.rows_of(@mine, selection.folded)
live their_rows = outline.rows_of(@theirs, selection.folded)

pub live is_changed = @mine != @last_sample.sample().mine

pub fn reading(side: Side) -> Reading {
  if side == :mine { @mine } else { @theirs }
}

pub fn rows(side: Side) -> List<Row> {
  if side == :mine { @my_rows } else { @their_rows }
}

pub fn find_row(side: Side, key: Str?) -> Row? {
  rows(side).first_where(row => row.id.key() == key)
}

pub fn whose(side: Side) -> Text {
  if side == :mine { "Your" } else { "{@colleague}’s" }
}

pub fn sight_of(side: Side) -> Sight {
  beside = if side == :mine { @theirs } else { @mine }
  Sight { reading: reading(side), rows: rows(side), beside }
}

pub fn open(choice: Choice) {
  if choice is :sample(routine) { @last_sample = routine }
  library.remember_open(choice)
  selection.reset(choice)
  skill_box.put_away()
}

// Lets go of one of her routines, once it has been deleted.
pub fn forget(id: Str) {
  history.forget(:own(id))
  if library.open_id == id { open(:sample(@last_sample)) }
}

pub fn can_change(side: Side) -> Bool { side == :mine or @is_own }

// Another tab has changed what the browser keeps.
pub fn catch_up() {
  history.follow_other_tab()
  if library.open_id is not none and not @is_own {
    toasts.show("The routine that was open has been deleted in another tab.")
    open(:sample(@last_sample))
  }

  selection.follow_other_tab()
}
