// What a reading earns under the code.
import ./code { Requirement, requirement_tenths }
import ./entries { Entry, Observation }
import ./readings { Reading }
import ./skills { Grade }

part proofs/best
part proofs/observations
part proofs/scoring

// Tenths, in the three columns of the outline.
pub data Tally { difficulty: Int = 0, bonus: Int = 0, requirement: Int = 0 }

pub fn Tally.total(self) -> Int { @difficulty + @bonus + @requirement }

pub fn Tally.plus(self, other: Tally) -> Tally {
  Tally {
    difficulty: @difficulty + other.difficulty,
    bonus: @bonus + other.bonus,
    requirement: @requirement + other.requirement,
  }
}

pub table Column | label: Str    | heading: Str {
  difficulty     | "Difficulty"  | "Diff"
  bonus          | "Bonus"       | "Bonus"
  requirement    | "Requirement" | "Req"
}

pub fn Column.of(self, tally: Tally) -> Int {
  match self {
    :difficulty => tally.difficulty
    :bonus => tally.bonus
    :requirement => tally.requirement
  }
}

// What one skill earns by itself, and what its connection to the next skill earns for its series.
pub data Earning { number: Int, own: Tally, connection: Tally }

// Claims add up with these, since a spec function's arithmetic can't overflow.
pub spec fn worth(tally: Tally) -> Int { tally.difficulty + tally.bonus + tally.requirement }

pub spec fn earning_worth(earning: Earning) -> Int {
  worth(earning.own) + worth(earning.connection)
}

pub spec fn column_total(earnings: [Earning], column: Column) -> Int {
  earnings.sum(earning => column.of(earning.own) + column.of(earning.connection))
}

// The position of the skill that this one leads into: the next in its series that wasn't missed.
pub fn partner_of(entries: [Entry], at: Size) -> Size? {
  claim (result is not none) == has_partner(entries, at)
  claim if result is some(next) { next == next_counted(entries, at) }

  if at >= entries.size or entries[at].seen.missed { return none }
  for next in at + 1..entries.size {
    if not entries[next - 1].joins_next { return none }
    if not entries[next].seen.missed { return next }
  }

  none
}

pub fn is_last(entries: [Entry], at: Size) -> Bool {
  entries[at + 1..].all(entry => entry.seen.missed)
}

// How a skill leads into its partner.
pub type Connection = apart | broken(Observation) | connected

pub fn connection_after(entries: [Entry], at: Size) -> Connection {
  next = partner_of(entries, at) else return :apart
  seen = entries[at].seen
  if seen.fall or entries[next].seen.fall { return :broken(:fall) }
  if seen.step { return :broken(:step) }
  if seen.pause { return :broken(:pause) }
  :connected
}

// Where the skill at this position first appears, if that's earlier.
pub fn earlier_appearance(entries: [Entry], at: Size) -> Size? {
  skill = entries[at].credited()
  entries[..at].find_where(entry => not entry.seen.missed and entry.credited() == skill)
}

// The requirement that the skill at this position meets, whether or not it's the first to.
pub fn met_by_skill(entries: [Entry], at: Size) -> Requirement? {
  claim result is none | some(:turn | :forward_acro | :dismount)

  if entries[at].seen.missed or entries[at].seen.fall { return none }
  code.requirement_of_skill(entries[at].credited(), is_last(entries, at))
}

// The same, for that skill's connection to its partner.
pub fn met_by_connection(entries: [Entry], at: Size) -> Requirement? {
  claim result is none | some(:acro_series | :dance_series)
  claim (result == :acro_series) == is_met_at(entries, at, :acro_series)
  claim (result == :dance_series) == is_met_at(entries, at, :dance_series)

  next = try partner_of(entries, at)
  if connection_after(entries, at) != :connected { return none }
  code.requirement_of_pair(entries[at].credited(), entries[next].credited())
}

// A requirement is paid only at the first position that meets it.
pub fn first_to_meet(entries: [Entry], requirement: Requirement) -> Size? {
  claim (result is none) == (every at in 0..entries.size { not meets(entries, at, requirement) })
  claim if result is some(first) {
    first < entries.size
      and meets(entries, first, requirement)
      and every at in 0..first { not meets(entries, at, requirement) }
  }

  for at in 0..entries.size {
    if meets(entries, at, requirement) { return at }
  }

  none
}

fn meets(entries: [Entry], at: Size, requirement: Requirement) -> Bool {
  claim result == is_met_at(entries, at, requirement)

  met_by_skill(entries, at) == requirement or met_by_connection(entries, at) == requirement
}

fn payment_for(met: Requirement?, entries: [Entry], at: Size) -> Int {
  claim result == if met is some(it) { due_at(entries, at, it) } else { 0 }

  if met is some(requirement) and first_to_meet(entries, requirement) == at {
    requirement_tenths
  } else {
    0
  }
}

// What each skill would earn in difficulty, if there were room for them all.
fn values_of(entries: [Entry]) -> List<Int> {
  claim are_values_of(result, entries)

  List.filled_by(entries.size, at => {
    is_first = not entries[at].seen.missed and earlier_appearance(entries, at) is none
    if is_first { entries[at].credited().grade.tenths } else { 0 }
  })
}

// Whether better skills take all the places. Of two that are worth the same, the later is better.
fn is_crowded_out(values: [Int], at: Size) -> Bool {
  value = values[at]
  better = values[..at].count(it => it > value) + values[at + 1..].count(it => it >= value)
  better >= code.paid_skills
}

pub fn has_place(entries: [Entry], at: Size) -> Bool {
  require at < entries.size
  claim result == is_among_best(entries, at)

  values = values_of(entries)
  proof counts_rank(entries, values, at, entries.size)
  not is_crowded_out(values, at)
}

fn difficulty_at(entries: [Entry], values: [Int], at: Size) -> Int {
  proved require are_values_of(values, entries) and at < entries.size
  claim result == if is_among_best(entries, at) { value_at(entries, at) } else { 0 }

  proof counts_rank(entries, values, at, entries.size)
  if is_crowded_out(values, at) { 0 } else { values[at] }
}

pub fn bonus_after(entries: [Entry], at: Size) -> Int {
  next = partner_of(entries, at) else return 0
  if connection_after(entries, at) != :connected { return 0 }
  code.connection_bonus(entries[at].credited(), entries[next].credited())
}

fn earning_at(entries: [Entry], values: [Int], at: Size) -> Earning {
  proved require are_values_of(values, entries) and at < entries.size

  Earning {
    number: entries[at].number(),
    own: Tally {
      difficulty: difficulty_at(entries, values, at),
      requirement: payment_for(met_by_skill(entries, at), entries, at),
    },
    connection: Tally {
      bonus: bonus_after(entries, at),
      requirement: payment_for(met_by_connection(entries, at), entries, at),
    },
  }
}

// The code's rules, written again for the claims below. This is the position of the next skill that
// wasn't missed, or else the end of the list.
spec fn next_counted(list: [Entry], at: Int) -> Int {
  opaque

  claim if 0 <= at < list.size {
    at < result <= list.size
      and (result == list.size or not list[result].seen.missed)
      and every between in at + 1..result { list[between].seen.missed }
  }

  if not (0 <= at < list.size) { return list.size }
  at + 1 + (list[at + 1..].find_where(entry => not entry.seen.missed) else list.size - at - 1)
}

spec fn has_partner(list: [Entry], at: Int) -> Bool {
  0 <= at < list.size
    and not list[at].seen.missed
    and next_counted(list, at) < list.size
    and every inside in at..next_counted(list, at) { list[inside].joins_next }
}

spec fn is_connected(list: [Entry], at: Int) -> Bool {
  has_partner(list, at)
    and not (list[at].seen.pause or list[at].seen.step)
    and not (list[at].seen.fall or list[next_counted(list, at)].seen.fall)
}

pub spec fn is_first_appearance(list: [Entry], at: Int) -> Bool {
  0 <= at < list.size and not list[at].seen.missed and every earlier in 0..at {
    list[earlier].seen.missed or list[earlier].credited() != list[at].credited()
  }
}

// Only a first appearance competes for a place, and it goes by its value after any downgrade.
spec fn value_at(list: [Entry], at: Int) -> Int {
  if is_first_appearance(list, at) { list[at].credited().grade.tenths } else { 0 }
}

spec fn are_values_of(values: [Int], list: [Entry]) -> Bool {
  values.size == list.size and every at, value in values { value == value_at(list, at) }
}

spec fn outranks(list: [Entry], one: Int, other: Int) -> Bool {
  value_at(list, one) > value_at(list, other)
    or (value_at(list, one) == value_at(list, other) and one > other)
}

// How many of the first `end` skills outrank this one.
spec fn rank_among(list: [Entry], end: Int, at: Int) -> Int {
  range_list(0, end).count(other => outranks(list, other, at))
}

pub spec fn is_among_best(list: [Entry], at: Int) -> Bool { rank_among(list, list.size, at) < 12 }

spec fn is_met_at(list: [Entry], at: Int, requirement: Requirement) -> Bool {
  if not (0 <= at < list.size) or list[at].seen.missed or list[at].seen.fall { return false }
  (skill, next) = (list[at].credited(), next_counted(list, at))
  match requirement {
    :acro_series => is_connected(list, at) and skill.is_acro() and list[next].credited().is_acro()
    :dance_series =>
      is_connected(list, at) and skill.is_dance() and list[next].credited().is_dance()
    :turn => skill.family == :turn and skill.grade.tenths >= Grade.a.tenths
    :forward_acro => skill.family == :forward_acro
    :dismount =>
      skill.family == :dismount and skill.grade.tenths >= Grade.c.tenths and next == list.size
  }
}

// What a requirement is worth to the first `count` skills: its tenths if any of them meets it.
spec fn earned_by(list: [Entry], count: Int, requirement: Requirement) -> Int {
  if (any at in 0..count { is_met_at(list, at, requirement) }) { requirement_tenths } else { 0 }
}

// A requirement is due at the first position that meets it.
spec fn due_at(list: [Entry], at: Int, requirement: Requirement) -> Int {
  is_first = every earlier in 0..at { not is_met_at(list, earlier, requirement) }
  if is_first and is_met_at(list, at, requirement) { requirement_tenths } else { 0 }
}

pub fn earnings_of(reading: Reading) -> List<Earning> {
  spec list = reading.entries
  claim never panics
  claim result.size == list.size

  // Each is for its own skill. A skill earns no bonus by itself, and a connection no difficulty.
  claim every at, earning in result {
    earning.number == list[at].number()
      and earning.own.bonus == 0
      and earning.connection.difficulty == 0
  }

  // One of the twelve best earns its full value at its first appearance. No other skill earns any.
  claim every at in 0..list.size {
    result[at].own.difficulty == if is_among_best(list, at) { value_at(list, at) } else { 0 }
  }

  // With twelve skills or fewer, every first appearance is paid.
  claim if list.size <= 12 {
    every at in 0..list.size { result[at].own.difficulty == value_at(list, at) }
  }

  // Nothing is paid for a connection that the judge didn't group, or saw interrupted.
  claim every at in 0..list.size { is_connected(list, at) or result[at].connection == Tally {} }

  // Any other connection earns the bonus for what its two skills are worth together.
  claim every at in 0..list.size {
    if is_connected(list, at) {
      next = list[next_counted(list, at)]
      together = list[at].credited().grade.tenths + next.credited().grade.tenths
      result[at].connection.bonus
        == Int(together >= code.small_bonus_from) + Int(together >= code.large_bonus_from)
    }
  }

  // A requirement is paid to the first skill or connection that meets it, and to no other.
  claim every at in 0..list.size {
    result[at].own.requirement
      == due_at(list, at, :turn) + due_at(list, at, :forward_acro) + due_at(list, at, :dismount)
  }

  claim every at in 0..list.size {
    result[at].connection.requirement
      == due_at(list, at, :acro_series) + due_at(list, at, :dance_series)
  }

  // No requirement is paid to two skills, or to two connections.
  claim every later in 0..list.size {
    every earlier in 0..later {
      (result[later].own.requirement == 0
          or met_by_skill(list, earlier) != met_by_skill(list, later))
        and (result[later].connection.requirement == 0
          or met_by_connection(list, earlier) != met_by_connection(list, later))
    }
  }

  values = values_of(reading.entries)
  List.filled_by(reading.entries.size, at => earning_at(reading.entries, values, at))
}

pub fn start_value(reading: Reading) -> Int { subtotals(reading).total() }

// The start value, by column.
pub fn subtotals(reading: Reading) -> Tally {
  claim worth(result) == earnings_of(reading).sum(earning_worth)
  claim every column: Column {
    column.of(result) == column_total(earnings_of(reading), column)
  }

  // Every requirement that's met anywhere is paid, once.
  claim result.requirement
    == Requirement.all.sum(it => earned_by(reading.entries, reading.entries.size, it))

  earnings = earnings_of(reading)
  var sum = Tally {}
  for done, earning in earnings {
    invariant worth(sum) == earnings[..done].sum(earning_worth)
    invariant every column: Column { column.of(sum) == column_total(earnings[..done], column) }
    invariant sum.requirement == Requirement.all.sum(it => earned_by(reading.entries, done, it))

    sum = sum.plus(earning.own).plus(earning.connection)
  }

  sum
}

// What the limit must never do to a gymnast, or for her.
pub proof fn twelve_best_are_paid(reading: Reading) {
  spec list = reading.entries
  spec earnings = earnings_of(reading)
  spec paid_count = earnings.count(earning => earning.own.difficulty != 0)

  // No more than twelve skills are paid, and none is refused while there's a place left.
  claim paid_count <= 12
  claim every at in 0..list.size {
    earnings[at].own.difficulty == value_at(list, at) or paid_count == 12
  }

  // No skill is paid in place of one that's worth more, or of a later one that's worth the same.
  claim every paid in 0..list.size {
    every refused in 0..list.size {
      if earnings[paid].own.difficulty != 0 and earnings[refused].own.difficulty == 0 {
        value_at(list, refused) + Int(refused > paid) <= earnings[paid].own.difficulty
      }
    }
  }

  counts_paid(reading, list.size)
  pays_at_most_twelve(list)
  prove every at in 0..list.size {
    value_at(list, at) == 0 or is_among_best(list, at) or paid_among(list, list.size) >= 12
  } by {
    if value_at(list, at) != 0 and not is_among_best(list, at) { fills_every_place(list, at) }
  }

  prove every one in 0..list.size {
    every other in 0..list.size {
      if outranks(list, one, other) and is_among_best(list, other) { is_among_best(list, one) }
    }
  } by {
    better_ranks_first(list, one, other, list.size)
  }
}

// Removing a missed skill changes no other skill's credits, and it had none of its own. So a
// reading scores exactly as it would with all of them removed.
pub proof fn missed_is_as_if_removed(before: Reading, after: Reading, gone: Size) {
  require after.is_without(before, gone) and before.entries[gone].seen.missed
  claim earnings_of(before)[gone].own == Tally {}
    and earnings_of(before)[gone].connection == Tally {}
  claim earnings_of(after) == earnings_of(before)[..gone] + earnings_of(before)[gone + 1..]
  claim start_value(after) == start_value(before)

  prove every at in 0..after.entries.size {
    earnings_of(after)[at] == earnings_of(before)[was_at(at, gone)]
  } by {
    keeps_earning(before, after, gone, at)
  }
}
