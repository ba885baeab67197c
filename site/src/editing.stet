// What each key and button does to a reading.
import ./entries { Observation }
import ./outline { Row, RowId }
import ./readings { Reading, Span }

pub type Change = nest | unnest | split | earlier | later | toggle(Observation) | remove_observation

pub table Refusal    | message: Str {
  at_top             | "There’s no skill above this one."
  at_bottom          | "There’s no skill below this one."
  already_nested     | "This skill is already in a series with the one above."
  stands_alone       | "This skill isn’t in a series."
  nothing_to_split   | "To split a series, select the skill that should begin its second half."
  not_a_skill        | "An observation belongs to a skill, so select one inside the series."
  no_downgrade       | "That skill has no simpler form in the code."
  already_observed   | "That skill already has this observation."
  not_an_observation | "To remove a skill or an observation, select its own row."
  too_many_skills    | "A routine holds 20 skills at most."
  no_skills          | "This routine has no skills yet, so add one first."
  fixed_skills       | "A sample’s skills are fixed. To enter your own, choose New routine."
  dragged_across     | "A row can’t be dragged to the other outline."
  already_same       | "The two readings are already the same."
  not_yours          | "Only your own reading can be changed, so select a row there."
}

// When a change applies to a row. Any other is refused.
spec fn is_possible(change: Change, row: Row, reading: Reading) -> Bool {
  (from, to) = (row.span.from, row.span.to)
  if to > reading.entries.size { return false }
  match (change, row.id) {
    (:nest, _) => from > 0 and not reading.joins_previous(from)
    (:unnest, _) => reading.joins_previous(from) or reading.entries[from].joins_next
    (:split, :observation(_, _)) => reading.joins_previous(to)
    (:split, _) => reading.joins_previous(from)
    (:earlier, :observation(_, it)) => can_gain(reading, from - 1, it)
    (:later, :observation(_, it)) => can_gain(reading, to, it)
    (:earlier, _) => from > 0
    (:later, _) => to < reading.entries.size
    (:toggle(_), :series(_)) => false
    (:toggle(it), _) => reading.entries[from].seen.has(it) or can_gain(reading, from, it)
    (:remove_observation, id) => id is :observation(_, _)
  }
}

pub spec fn can_gain(reading: Reading, at: Int, observation: Observation) -> Bool {
  0 <= at < reading.entries.size
    and reading.entries[at].can_have(observation)
    and not reading.entries[at].seen.has(observation)
}

// Whether `after` is `before` with this change made to this row, and with no other.
spec fn is_made(change: Change, row: Row, before: Reading, after: Reading) -> Bool {
  require is_possible(change, row, before)

  (from, to) = (row.span.from, row.span.to)
  match (change, row.id) {
    (:nest, _) => after.has_joins(before, from - 1, from, true)
    (:unnest, _) => after.has_joins(before, from - 1, to, false)
    (:split, :observation(_, _)) => after.has_joins(before, from, to, false)
    (:split, _) => after.has_joins(before, from - 1, from, false)
    (:earlier, :observation(_, it)) => is_toggled(it, [from - 1, from], before, after)
    (:later, :observation(_, it)) => is_toggled(it, [from, to], before, after)
    (:earlier, _) if before.joins_previous(from) =>
      after.has_moved(before, row.span, from - 1, before.joins_previous(from - 1), true)
    (:later, _) if before.joins_previous(to) =>
      after.has_moved(before, row.span, to + 1, true, before.joins_previous(to + 1))
    (:earlier, _) => after.has_moved(before, row.span, before.group_at(from - 1).from, false, false)
    (:later, _) => after.has_moved(before, row.span, before.group_at(to).to, false, false)
    (:toggle(it), _) | (:remove_observation, :observation(_, it)) =>
      is_toggled(it, [from], before, after)
    (:remove_observation, _) => false
  }
}

// Whether the readings differ in this observation at these positions, and in nothing else.
pub spec fn is_toggled(
  observation: Observation,
  positions: [Int],
  before: Reading,
  after: Reading,
) -> Bool {
  after.is_grouped_as(before) and every at, was in before.entries {
    every it: Observation {
      (after.entries[at].seen.has(it) != was.seen.has(it))
        == (it == observation and positions.has(at))
    }
  }
}

// Returns the row to select afterward.
pub fn apply(edit reading: Reading, change: Change, row: Row) -> RowId {
  require row.span.to <= reading.entries.size
  claim is_permutation(reading.performed(), old reading.performed())
  claim if change is not :earlier | :later { reading.performed() == old reading.performed() }
  claim if fails { identical(reading, old reading) }

  // On any row of the outline, a change that's possible is made, just as it was asked for.
  claim if row.is_in(old reading) { succeeds == is_possible(change, row, old reading) }
  claim if row.is_in(old reading) and is_possible(change, row, old reading) {
    is_made(change, row, old reading, reading)
  }

  match (change, row.id) {
    (:toggle(_), :series(_)) => fail Refusal.not_a_skill
    (:toggle(observation), _) => toggle(edit reading, row.span.from, observation)
    (:remove_observation, :observation(_, observation)) =>
      toggle(edit reading, row.span.from, observation)
    (:remove_observation, _) => fail Refusal.not_an_observation
    (:nest, _) => nest(edit reading, row.span)
    (:unnest, _) => unnest(edit reading, row.span)
    (:split, :observation(_, _)) => split_before(edit reading, row.span.to)
    (:split, _) => split_before(edit reading, row.span.from)
    (:earlier, _) if row.span.from == 0 => fail Refusal.at_top
    (:later, _) if row.span.to == reading.entries.size => fail Refusal.at_bottom
    (:earlier, :observation(_, it)) =>
      return move_observation(edit reading, it, row.span.from, row.span.from - 1)
    (:later, :observation(_, it)) =>
      return move_observation(edit reading, it, row.span.from, row.span.to)
    (:earlier, _) => move_earlier(edit reading, row.span)
    (:later, _) => move_later(edit reading, row.span)
  }

  row.id.followed_into(reading)
}

fn nest(edit reading: Reading, span: Span) {
  if span.from == 0 { fail Refusal.at_top }
  if reading.joins_previous(span.from) { fail Refusal.already_nested }
  reading.set_joined(span.from - 1, true)
}

// Leaves each of these skills standing alone, where it is.
fn unnest(edit reading: Reading, span: Span) {
  claim reading.performed() == old reading.performed()
  claim if fails { identical(reading, old reading) }
  claim fails == old reading.is_group(Span.one(span.from))
  claim if succeeds and (span.size() == 1 or old reading.is_group(span)) {
    reading.has_joins(old reading, span.from - 1, span.to, false)
  }

  group = reading.group_at(span.from)
  if group.size() == 1 { fail Refusal.stands_alone }
  for at in max(span.from - 1, group.from)..min(span.to, group.to - 1) {
    invariant reading.has_joins(old reading, span.from - 1, at, false)

    reading.set_joined(at, false)
  }
}

fn split_before(edit reading: Reading, at: Size) {
  if not reading.joins_previous(at) { fail Refusal.nothing_to_split }
  reading.set_joined(at - 1, false)
}

// A skill moves within its series if it can. Otherwise it passes the whole of the next group.
fn move_earlier(edit reading: Reading, span: Span) {
  if reading.joins_previous(span.from) {
    reading.move(span, span.from - 1, :to_next)
  } else {
    reading.move(span, reading.group_at(span.from - 1).from, :apart)
  }
}

fn move_later(edit reading: Reading, span: Span) {
  if reading.joins_previous(span.to) {
    reading.move(span, span.to + 1, :to_previous)
  } else {
    reading.move(span, reading.group_at(span.to).to, :apart)
  }
}

fn toggle(edit reading: Reading, at: Size, observation: Observation) {
  is_seen = reading.entries[at].seen.has(observation)
  if not is_seen and not reading.entries[at].can_have(observation) { fail Refusal.no_downgrade }
  reading.observe(at, observation, not is_seen)
}

pub fn move_observation(
  edit reading: Reading,
  observation: Observation,
  from: Size,
  to: Size,
) -> RowId {
  if to != from and reading.entries[to].seen.has(observation) { fail Refusal.already_observed }
  if not reading.entries[to].can_have(observation) { fail Refusal.no_downgrade }
  reading.observe(from, observation, false)
  reading.observe(to, observation, true)
  :observation(reading.entries[to].number(), observation)
}
