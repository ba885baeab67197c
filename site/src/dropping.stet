// What it means to drop one row of the outline at some place in it.
import ./editing
import ./outline { Row, RowId }
import ./readings { Attachment, Reading, Span }

// A drop is on a row, or among the rows that `parent` holds, just above `before` or else last.
pub type Place = onto(Row) | among(parent: Row?, before: Row?)

// Whether the outline has this place, and it isn't on or inside the series or skill that's held.
spec fn Place.is_open_to(self, held: Row, reading: Reading) -> Bool {
  match self {
    :onto(target) | :among(some(target), none) => is_outside(target, held, reading)
    :among(none, none) => true
    :among(none, some(before)) => before.is_in(reading) and before.parent is none
    :among(some(parent), some(before)) =>
      is_outside(parent, held, reading) and is_within(before.span, parent.span)
  }
}

spec fn is_outside(row: Row, held: Row, reading: Reading) -> Bool {
  row.is_in(reading) and not is_within(row.span, held.span)
}

spec fn is_within(inner: Span, outer: Span) -> Bool {
  outer.from <= inner.from and inner.to <= outer.to
}

// Whether `now` is `was` with these skills dropped at this place, and with no other change.
spec fn is_dropped(held: Span, place: Place, was: Reading, now: Reading) -> Bool {
  match place {
    :onto(target) if target.span.from == held.to => now.has_joins(was, held.to - 1, held.to, true)
    :onto(target) if target.span.to == held.from =>
      now.has_joins(was, held.from - 1, held.from, true)
    :onto(target) if is_within(held, target.span) => now == was

    // Between two groups, they join neither.
    :among(none, none) => now.has_moved(was, held, was.entries.size, false, false)
    :among(none, some(next)) => now.has_moved(was, held, next.span.from, false, false)

    // Inside a series, they join whatever part of it is on each side.
    :among(some(series), some(next)) if series.id is :series(_) => now.has_moved(
      was,
      held,
      next.span.from,
      has_others(series.span.from, next.span.from, held),
      has_others(next.span.from, series.span.to, held),
    )

    // On any other row, they follow it in its series.
    :onto(target) | :among(some(target), _) => {
      gap = target.span.to
      goes_on = was.joins_previous(gap) and (gap != held.from or was.joins_previous(held.to))
      now.has_moved(was, held, gap, true, goes_on)
    }
  }
}

// Whether any skill from `from` up to `to` isn't held.
spec fn has_others(from: Int, to: Int, held: Span) -> Bool {
  from < to and (from < held.from or to > held.to)
}

// Returns the row to select afterward.
pub fn drop(edit reading: Reading, row: Row, place: Place) -> RowId {
  claim is_permutation(reading.performed(), old reading.performed())

  // Dropping a row on its neighbor joins them, so it leaves the order alone.
  claim if place is :onto(target)
      and (target.span.to == row.span.from or target.span.from == row.span.to) {
    reading.performed() == old reading.performed()
  }

  // A series or a skill is never refused, and is grouped as the place asks.
  claim if row.id is not :observation(_, _)
      and row.is_in(old reading)
      and place.is_open_to(row, old reading) {
    succeeds and is_dropped(row.span, place, old reading, reading)
  }

  // An observation goes to any other skill that can have it, and changes nothing else.
  claim if row.id is :observation(_, it) and row.is_in(old reading) {
    target = skill_at(place, reading.entries.size)
    if editing.can_gain(old reading, target, it) {
      succeeds and editing.is_toggled(it, [row.span.from, target], old reading, reading)
    } else {
      reading == old reading
    }
  }

  if row.id is :observation(_, observation) {
    to = skill_at(place, reading.entries.size)
    return editing.move_observation(edit reading, observation, row.span.from, to)
  }

  if place is :onto(target) and target.span.from == row.span.to {
    reading.set_joined(row.span.to - 1, true)
  } else if place is :onto(target) and target.span.to == row.span.from {
    reading.set_joined(row.span.from - 1, true)
  } else {
    (gap, attachment) = landing(row.span, place, reading.entries.size)
    reading.move(row.span, gap, attachment)
  }

  row.id.followed_into(reading)
}

// A skill can't hold another, so one that's dropped inside it follows it in a series.
fn landing(moved: Span, place: Place, skill_count: Size) -> (Size, Attachment) {
  match place {
    // It's in that series already, so it stays where it is.
    :onto(target) if target.span.from == moved.from => (moved.from, :to_next)
    :onto(target) if target.span.from < moved.from < target.span.to => (moved.from, :to_previous)
    :onto(target) => (target.span.to, :to_previous)
    :among(none, before) => (before?.span.from else skill_count, :apart)
    :among(some(parent), some(before)) if parent.id is :series(_) => {
      gap = before.span.from
      is_first = gap == parent.span.from or (moved.from == parent.span.from and moved.to == gap)
      (gap, if is_first { :to_next } else { :to_previous })
    }
    :among(some(parent), _) => (parent.span.to, :to_previous)
  }
}

// An observation goes to the skill that it's dropped on, or else to the one just above it.
fn skill_at(place: Place, skill_count: Size) -> Size {
  match place {
    :onto(target) => target.span.from
    :among(some(parent), before) =>
      max(parent.span.from, (before?.span.from else parent.span.to) - 1)
    :among(none, before) => max(0, (before?.span.from else skill_count) - 1)
  }
}
