// The routines that several suites share.
import random { Rng }
import ./cards { cards_of }
import ./entries { Entry, Observation, Performance }
import ./pairs { Pair }
import ./readings { Attachment, Reading, Span }
import ./samples { Routine, Sample }
import ./shorthand { Drawn, reading_from, reading_of }
import ./skills { Skill }

// Ten skills with three series, and two back handsprings side by side.
pub const ten = "leap_mount switch_leap+split_jump back_handspring+back_handspring+layout_step_out "
  + "front_aerial full_turn round_off+double_tuck"

// Eleven different skills of B or better, which leave room for one more.
pub const eleven =
  "leap_mount switch_leap back_handspring layout_step_out front_aerial side_aerial "
    + "back_tuck straddle_jump round_off back_pike switch_ring"

// Thirteen different skills, of which the third, the seventh and the ninth are worth least.
pub const thirteen =
  "leap_mount switch_leap split_jump back_handspring layout_step_out front_aerial full_turn "
    + "side_aerial wolf_jump back_tuck straddle_jump round_off double_tuck"

// The widest figures are side by side.
fn twenty_skills() -> Reading {
  reading_of(
    "leap_mount split_jump split_leap switch_leap switch_half straddle_jump switch_ring "
      + "layout_step_out side_aerial front_aerial back_layout wolf_turn double_wolf_turn "
      + "back_handspring front_walkover back_tuck back_pike full_turn round_off double_pike"
  )
}

// Her colleague has them in one series, in the order 1, 11, 2, 12 and so on.
pub fn interleaved() -> Pair {
  mine = twenty_skills()
  theirs = List.filled_by(20, i => Entry { ..mine.entries[i / 2 + i % 2 * 10], joins_next: true })
  Pair(:mine, mine, Reading(theirs))
}

// Drawn lists are seldom long enough to crowd a skill out. This one has 13 to 20 skills, in which a
// few are repeated, downgraded or missed.
pub fn long_reading(edit rng: Rng) -> Reading {
  var skills: List<Skill> = Skill.all
  rng.shuffle(edit skills)
  reading_from(List.filled_by(rng.between(13, 20), at => Drawn {
    skill: skills[if rng.chance(0.1) { rng.below(at + 1) } else { at }],
    observation: if rng.chance(0.3) { some(Observation.all[rng.below(6)]) } else { none },
    joins_next: rng.chance(0.5),
  }))
}

// Most of these downgrade to one another, so that several calls often bear on one credit.
const entangled: List<Skill> = [
  :switch_ring, :switch_leap, :split_leap, :split_jump, :wolf_turn, :double_wolf_turn, :back_layout,
  :back_pike, :front_aerial, :double_twist,
]

fn drawn_sample(edit rng: Rng) -> Sample {
  var list = List<Entry>()
  for number in 1..=rng.between(2, 6) {
    performance = Performance { number, skill: entangled[rng.below(entangled.size)] }
    list.push(Entry { performance, joins_next: rng.chance(0.7) })
  }

  var sample = Sample { mine: Reading(list), theirs: Reading(list) }
  for _ in 0..2 { change(edit sample.theirs, edit rng) }
  sample
}

fn change(edit reading: Reading, edit rng: Rng) {
  size = reading.entries.size
  at = rng.below(size)
  entry = reading.entries[at]
  it = if rng.chance(0.5) { Observation.short } else { Observation.all[rng.below(6)] }
  match rng.below(4) {
    0 => reading.move(Span.one(at), rng.below(size + 1), Attachment.all[rng.below(3)])
    1 if at + 1 < size => reading.set_joined(at, not entry.joins_next)
    else => if entry.can_have(it) { reading.observe(at, it, not entry.seen.has(it)) }
  }
}

// Judges who are three changes apart, on a routine that's long enough to have surplus skills.
pub fn crowded(edit rng: Rng) -> Pair {
  var mine = long_reading(edit rng)
  var theirs = copy mine
  change(edit theirs, edit rng)
  for _ in 0..2 { change(edit mine, edit rng) }
  Pair(:mine, mine, theirs)
}

// The judges after each of four changes, to a sample routine or else to one that's drawn. A drawn
// one is followed by a long one.
pub fn drifting(routine: Routine?, seed: u64) -> List<Pair> {
  var rng = random.new(seed), found = List<Pair>()
  var sample = routine?.sample() else drawn_sample(edit rng)
  for _ in 0..4 {
    change(edit sample.mine, edit rng)
    found.push(Pair(:mine, sample.mine, sample.theirs))
  }

  if routine is none { found.push(crowded(edit rng)) }
  found
}

// Her reading with new observations, drawn at random, on each skill that she missed.
pub fn with_other_observations(take reading: Reading, edit rng: Rng) -> Reading {
  for at, entry in copy reading.entries {
    for it in Observation.all.filter(it => entry.seen.missed and it != :missed) {
      reading.observe(at, it, entry.can_have(it) and rng.chance(0.4))
    }
  }

  reading
}

// The same as `drifting`, but each judge has missed about a fifth of the skills too.
pub fn missing(routine: Routine?, seed: u64) -> List<Pair> {
  var rng = random.new(seed), found = List<Pair>()
  for pair in drifting(routine, seed) {
    var mine = copy pair.mine, theirs = copy pair.theirs
    for at in 0..mine.entries.size {
      if rng.chance(0.2) { mine.observe(at, :missed, true) }
      if rng.chance(0.2) { theirs.observe(at, :missed, true) }
    }

    found.push(
      Pair(
        :mine,
        with_other_observations(mine, edit rng),
        with_other_observations(theirs, edit rng),
      )
    )
  }

  found
}

// Each card's credits, when both judges have eleven skills of B or better after these.
pub fn listed_before_eleven(mine: Str, theirs: Str) -> List<List<(Text, Int)>> {
  pair = Pair(:mine, reading_of("{mine} {eleven}"), reading_of("{theirs} {eleven}"))
  cards_of(pair, "Bea").map(card => card.listed)
}
