// What each key and button does to a reading.
import ./entries { Observation }
import ./outline { Row, RowId }
import ./readings { Reading, Span }

pub type Change = nest | take_out | split | up | down | toggle(Observation) | remove

pub table Refusal    | message: Str {
  at_top             | "There’s no skill above this one."
  at_bottom          | "There’s no skill below this one."
  already_nested     | "This skill is already in a series with the one above."
  stands_alone       | "This skill isn’t in a series."
  nothing_to_split   | "To split a series, select the skill that should begin its second half."
  not_a_skill        | "An observation belongs to a skill, so select one inside the series."
  no_downgrade       | "That skill has no simpler form in the code."
  already_observed   | "That skill already has this observation."
  not_an_observation | "Only an observation can be removed. Every skill stays in the routine."
}

// Returns the row to select afterward.
pub fn apply(edit reading: Reading, change: Change, row: Row) -> RowId {
  require row.span.to <= reading.entries.size
  claim is_permutation(reading.performed(), old reading.performed())
  claim if change is not :up | :down { reading.performed() == old reading.performed() }
  claim if fails { identical(reading, old reading) }

  match (change, row.id) {
    (:toggle(_), :series(_)) => fail Refusal.not_a_skill
    (:toggle(observation), _) => toggle(edit reading, row.span.from, observation)
    (:remove, :observation(_, observation)) => toggle(edit reading, row.span.from, observation)
    (:remove, _) => fail Refusal.not_an_observation
    (:nest, _) => nest(edit reading, row.span)
    (:take_out, _) => take_out(edit reading, row.span)
    (:split, :observation(_, _)) => split_before(edit reading, row.span.to)
    (:split, _) => split_before(edit reading, row.span.from)
    (:up, _) if row.span.from == 0 => fail Refusal.at_top
    (:down, _) if row.span.to == reading.entries.size => fail Refusal.at_bottom
    (:up, :observation(_, it)) =>
      return move_observation(edit reading, it, row.span.from, row.span.from - 1)
    (:down, :observation(_, it)) =>
      return move_observation(edit reading, it, row.span.from, row.span.to)
    (:up, _) => move_up(edit reading, row.span)
    (:down, _) => move_down(edit reading, row.span)
  }

  row.id.followed_into(reading)
}

fn nest(edit reading: Reading, span: Span) {
  if span.from == 0 { fail Refusal.at_top }
  if reading.joins_previous(span.from) { fail Refusal.already_nested }
  reading.set_joined(span.from - 1, true)
}

// Leaves each of these skills standing alone, where it is.
fn take_out(edit reading: Reading, span: Span) {
  claim reading.performed() == old reading.performed()
  claim if fails { identical(reading, old reading) }

  group = reading.group_at(span.from)
  if group.size() == 1 { fail Refusal.stands_alone }
  for at in max(span.from - 1, group.from)..min(span.to, group.to - 1) {
    reading.set_joined(at, false)
  }
}

fn split_before(edit reading: Reading, at: Size) {
  if not reading.joins_previous(at) { fail Refusal.nothing_to_split }
  reading.set_joined(at - 1, false)
}

// A skill moves within its series if it can. Otherwise it passes the whole of the next group.
fn move_up(edit reading: Reading, span: Span) {
  if reading.joins_previous(span.from) {
    reading.move(span, span.from - 1, :to_next)
  } else {
    reading.move(span, reading.group_at(span.from - 1).from, :apart)
  }
}

fn move_down(edit reading: Reading, span: Span) {
  if reading.joins_previous(span.to) {
    reading.move(span, span.to + 1, :to_previous)
  } else {
    reading.move(span, reading.group_at(span.to).to, :apart)
  }
}

fn toggle(edit reading: Reading, at: Size, observation: Observation) {
  is_seen = reading.entries[at].seen.has(observation)
  if not is_seen and not reading.entries[at].can_have(observation) { fail Refusal.no_downgrade }
  reading.observe(at, observation, not is_seen)
}

pub fn move_observation(
  edit reading: Reading,
  observation: Observation,
  from: Size,
  to: Size,
) -> RowId {
  if to != from and reading.entries[to].seen.has(observation) { fail Refusal.already_observed }
  if not reading.entries[to].can_have(observation) { fail Refusal.no_downgrade }
  reading.observe(from, observation, false)
  reading.observe(to, observation, true)
  :observation(reading.entries[to].number(), observation)
}
