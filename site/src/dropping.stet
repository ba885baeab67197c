// What it means to drop one row of the outline at some place in it.
import ./editing
import ./outline { Row, RowId }
import ./readings { Attachment, Reading, Span }

// A drop is on a row, or among the rows that `parent` holds, just above `before` or else last.
pub type Place = onto(Row) | among(parent: Row?, before: Row?)

// Returns the row to select afterward.
pub fn drop(edit reading: Reading, row: Row, place: Place) -> RowId {
  claim is_permutation(reading.performed(), old reading.performed())

  // Dropping a row on its neighbor joins them, so it leaves the order alone.
  claim if place is :onto(target)
      and (target.span.to == row.span.from or target.span.from == row.span.to) {
    reading.performed() == old reading.performed()
  }

  if row.id is :observation(_, observation) {
    to = skill_at(place, reading.entries.size)
    return editing.move_observation(edit reading, observation, row.span.from, to)
  }

  if place is :onto(target) and target.span.from == row.span.to {
    reading.set_joined(row.span.to - 1, true)
  } else if place is :onto(target) and target.span.to == row.span.from {
    reading.set_joined(row.span.from - 1, true)
  } else {
    (gap, attachment) = landing(row.span, place, reading.entries.size)
    reading.move(row.span, gap, attachment)
  }

  row.id.followed_into(reading)
}

// A skill can't hold another, so one that's dropped inside it follows it in a series.
fn landing(moved: Span, place: Place, skill_count: Size) -> (Size, Attachment) {
  match place {
    // It's in that series already, so it stays where it is.
    :onto(target) if target.span.from == moved.from => (moved.from, :to_next)
    :onto(target) if target.span.from < moved.from < target.span.to => (moved.from, :to_previous)
    :onto(target) => (target.span.to, :to_previous)
    :among(none, before) => (before?.span.from else skill_count, :apart)
    :among(some(parent), some(before)) if parent.id is :series(_) => {
      gap = before.span.from
      is_first = gap == parent.span.from or (moved.from == parent.span.from and moved.to == gap)
      (gap, if is_first { :to_next } else { :to_previous })
    }
    :among(some(parent), _) => (parent.span.to, :to_previous)
  }
}

// An observation goes to the skill that it's dropped on, or else to the one just above it.
fn skill_at(place: Place, skill_count: Size) -> Size {
  match place {
    :onto(target) => target.span.from
    :among(some(parent), before) =>
      max(parent.span.from, (before?.span.from else parent.span.to) - 1)
    :among(none, before) => max(0, (before?.span.from else skill_count) - 1)
  }
}
