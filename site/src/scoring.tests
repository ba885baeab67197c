import random
import ./fixtures { eleven, long_reading }
import ./readings { Span }
import ./shorthand { Drawn, reading_from, reading_of }
import ./skills { Skill }

fn scored(text: Str) -> (Int, Int, Int) {
  tally = subtotals(reading_of(text))
  (tally.difficulty, tally.bonus, tally.requirement)
}

test "an empty reading earns nothing" { expect scored("") == (0, 0, 0) }

test "one interruption costs both the bonus and the requirement, and a wobble costs neither" {
  expect scored("back_handspring+back_tuck") == (5, 1, 3)
  expect scored("back_handspring:wobble+back_tuck") == (5, 1, 3)
  expect scored("back_handspring:{each("pause", "step", "fall")}+back_tuck") == (5, 0, 0)
  expect scored("back_handspring back_tuck") == (5, 0, 0)
}

test "a fall breaks the connection into a skill too, but a pause after it doesn't" {
  expect scored("back_handspring+back_tuck:fall") == (5, 0, 0)
  expect scored("back_handspring+back_tuck:pause") == (5, 1, 3)
  expect scored("front_aerial:fall") == (4, 0, 0)
}

test "a repeat earns no difficulty, but still connects" {
  expect scored("layout_step_out+layout_step_out") == (3, 1, 3)
}

test "a downgrade can make a later skill a repeat" {
  expect scored("switch_ring switch_leap") == (8, 0, 0)
  expect scored("switch_ring:short switch_leap") == (3, 0, 0)
}

test "moving a repeat ahead of its twin moves the difficulty to it" {
  var reading = reading_of("back_tuck cartwheel back_tuck")
  reading.move(Span.one(2), 0, :apart)
  expect earnings_of(reading).map(earning => (earning.number, earning.own.difficulty))
    == [(3, 3), (1, 0), (2, 1)]
}

test "a requirement is paid once, to the first row that meets it" {
  earnings = earnings_of(reading_of("full_turn:short wolf_turn:fall double_turn full_turn"))
  expect earnings.map(earning => earning.own.requirement) == [0, 0, 3, 0]
}

test "a missed skill isn't a first appearance, and its observations count for nothing" {
  expect scored("back_tuck:missed back_tuck") == (3, 0, 0)
  expect scored("front_aerial:missed") == (0, 0, 0)
  expect scored("round_off+split_jump:missed:{each("pause", "step", "fall")}+back_tuck")
    == (5, 1, 3)
}

test "the neighbors of a missed skill connect past it, if both are in its series" {
  expect scored("round_off+split_jump:missed+full_turn:missed+back_tuck") == (5, 1, 3)
  expect scored("round_off:pause+split_jump:missed+back_tuck") == (5, 0, 0)
  expect scored("round_off+split_jump:missed+back_tuck:fall") == (5, 0, 0)
  expect scored("round_off+split_jump:missed back_tuck") == (5, 0, 0)
  expect scored("round_off split_jump:missed+back_tuck") == (5, 0, 0)
}

test "a dismount is last if all that follows it was missed" {
  expect scored("double_tuck stride_leap:missed") == (4, 0, 3)
  expect scored("double_tuck stride_leap:missed wolf_jump") == (5, 0, 0)
}

// The difficulty of each of these skills, when the eleven follow them.
fn before_eleven(text: Str) -> List<Int> {
  earnings = earnings_of(reading_of("{text} {eleven}"))
  earnings[..earnings.size - 11].map(earning => earning.own.difficulty)
}

test "the twelfth place goes to the skill that's worth most, and in a tie to the later" {
  expect before_eleven("split_jump") == [1]
  expect before_eleven("wolf_turn split_jump") == [2, 0]
  expect before_eleven("split_jump wolf_turn") == [0, 2]
  expect before_eleven("split_jump full_turn wolf_jump") == [0, 0, 1]
}

test "a downgraded skill competes at its new value" {
  expect before_eleven("double_turn split_jump") == [3, 0]
  expect before_eleven("double_turn:short split_jump") == [0, 1]
  expect before_eleven("split_jump double_turn:short") == [0, 1]
}

test "a repeat, a missed skill and one with no value take no place" {
  expect before_eleven("split_jump back_layout:missed half_turn") == [1, 0, 0]
  expect earnings_of(reading_of("split_jump {eleven} switch_ring"))[0].own.difficulty == 1
}

test "a repeat doesn't take over from a surplus first appearance, or win a tie for it" {
  expect before_eleven("split_jump wolf_jump split_jump") == [0, 1, 0]
}

test "a surplus skill still connects, earns a bonus at its own value and meets requirements" {
  earnings = earnings_of(reading_of("full_turn+switch_half {eleven}"))
  expect earnings[0].own == Tally { requirement: 3 }
  expect earnings[0].connection == Tally { bonus: 1, requirement: 3 }
}

// Drops the weakest skill, and of equals the earliest, until only twelve are left.
fn twelve_best(reading: Reading) -> List<Entry> {
  var kept = List<Entry>()
  for entry in reading.entries.filter(it => not it.seen.missed) {
    if not kept.any(it => it.credited() == entry.credited()) { kept.push(entry) }
  }

  while kept.size > 12 {
    least = kept.map(it => it.credited().grade.tenths).min() else never
    _ = kept.remove(kept.find_where(it => it.credited().grade.tenths == least) else never)
  }

  kept
}

test "a long reading pays just the skills that are left when the weakest are dropped" (seed: u64) {
  var rng = random.new(seed)
  reading = long_reading(edit rng)
  kept = twelve_best(reading)
  expect earnings_of(reading).map(earning => earning.own.difficulty)
    == reading.entries.map(it => if kept.has(it) { it.credited().grade.tenths } else { 0 })
  expect_plain_start_value(reading)
  expect subtotals(reading) == subtotals(without_missed(reading))
}

fn without_missed(take reading: Reading) -> Reading {
  while reading.entries.find_where(entry => entry.seen.missed) is some(at) { reading.remove(at) }
  reading
}

test "every skill earns just what it would with the missed ones removed" (
  drawn: List<(Drawn, Bool)>,
) {
  var reading = reading_from(drawn.map(it => it.0))
  for at, (_, is_missed) in drawn { reading.observe(at, :missed, is_missed) }
  counted = earnings_of(reading).filter(earning => not reading.entry(earning.number).seen.missed)
  expect counted == earnings_of(without_missed(reading))
  expect subtotals(reading) == subtotals(without_missed(reading))
}

test "the start value matches a plain model" (drawn: List<Drawn>) {
  expect_plain_start_value(reading_from(drawn))
}

// This scores a routine as a whole, with no thought of which row earns what.
fn expect_plain_start_value(whole: Reading) {
  reading = without_missed(whole)
  last = reading.entries.size - 1
  var different = Set<Skill>(), met = Set<Requirement>(), bonuses = 0
  for at, entry in reading.entries {
    skill = entry.credited()
    different.add(skill)
    if entry.seen.fall { continue }
    if code.requirement_of_skill(skill, at == last) is some(found) { met.add(found) }
    next = reading.entries.get(at + 1) else continue
    if not entry.joins_next or entry.seen.pause or entry.seen.step or next.seen.fall { continue }
    bonuses += code.connection_bonus(skill, next.credited())
    if code.requirement_of_pair(skill, next.credited()) is some(found) { met.add(found) }
  }

  values = Skill.all.filter(skill => different.has(skill)).map(skill => skill.grade.tenths)
  difficulty = values.sorted().reversed()[..min(12, values.size)].sum()
  expect start_value(whole) == difficulty + bonuses + 3 * met.size
}
