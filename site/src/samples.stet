// The sample routines, each with both judges' readings. Everyone in them is invented.
import ./entries { Entry, Observation, Performance }
import ./readings { Reading, have_same_skills }
import ./skills { Skill }

// A routine opens with its `disputed_skill` selected.
pub table Routine | title: Str          | gymnast: Str     | colleague: Str | disputed_skill: Int {
  hesitation      | "The hesitation"    | "Mara Lindqvist" | "Ines"         | 3
  short_turn      | "The short turn"    | "Yuna Okafor"    | "Bea"          | 2
  order           | "Which came first?" | "Tess Moreau"    | "Hanne"        | 3
  three_calls     | "Three calls apart" | "Noor Haddad"    | "Carmen"       | 2
}

pub const first_sample = Routine.hesitation

pub data Sample { mine: Reading, theirs: Reading }

// The build works these out, so a sample with a skill missing or repeated fails the proof below.
const all_samples: List<Sample> = Routine.all.map(routine => match routine {
  :hesitation => hesitation()
  :short_turn => short_turn()
  :order => order()
  :three_calls => three_calls()
})

const are_all_sound: Bool = all_samples.all(sample => sample.is_sound())

pub fn Routine.sample(self) -> Sample {
  claim have_same_skills(result.mine, result.theirs)

  sample = all_samples[Int(self)]
  prove are_all_sound
  prove sample.is_sound()
  proof readings.rearranging_keeps_skills(sample.mine, sample.theirs, sample.theirs)
  sample
}

fn Sample.is_sound(self) -> Bool {
  @mine.performed().sorted_by(it => it.number) == @theirs.performed()
    and every at, entry in @theirs.entries { entry.number() == at + 1 }
}

// One pause costs a bonus and a requirement.
fn hesitation() -> Sample {
  routine: List<Skill> = [
    :leap_mount, :double_turn, :back_handspring, :layout_step_out, :switch_leap, :split_jump,
    :front_aerial, :split_jump, :side_aerial, :round_off, :double_twist,
  ]
  outline = "1 2 3+4 5+6 7+8 9 10+11"
  Sample {
    mine: written(routine, outline, [(3, :pause)]),
    theirs: written(routine, outline, [(7, :wobble)]),
  }
}

// A downgrade makes the next skill a repeat, and the colleague's own downgrade hides half of that.
fn short_turn() -> Sample {
  routine: List<Skill> = [
    :squat_mount, :double_wolf_turn, :wolf_turn, :round_off, :back_layout, :front_tuck,
    :split_leap, :wolf_jump, :straddle_jump, :double_tuck,
  ]
  outline = "1 2 3 4+5 6 7+8+9 10"
  Sample {
    mine: written(routine, outline, [(2, :short), (6, :wobble)]),
    theirs: written(routine, outline, [(6, :wobble), (9, :short)]),
  }
}

// Two skills are written down the other way round, which loses the dance series.
fn order() -> Sample {
  routine: List<Skill> = [
    :press_mount, :front_aerial, :switch_leap, :split_jump, :back_tuck, :full_turn,
    :back_handspring, :back_handspring, :layout_step_out, :switch_leap, :double_pike,
  ]
  Sample {
    mine: written(routine, "1 2+4 3+5 6 7+8+9 10 11", []),
    theirs: written(routine, "1 2+3+4 5 6 7+8+9 10 11", []),
  }
}

// Three large calls nearly cancel out, and this time the newer judge is the higher.
fn three_calls() -> Sample {
  routine: List<Skill> = [
    :leap_mount, :switch_ring, :side_aerial, :layout_step_out, :back_handspring, :back_pike,
    :switch_leap, :switch_half, :full_turn, :front_walkover, :round_off, :full_twist,
  ]
  outline = "1 2 3+4 5+6 7+8 9 10 11+12"
  Sample {
    mine: written(routine, outline, [(4, :fall), (7, :step)]),
    theirs: written(routine, outline, [(2, :short), (4, :fall), (7, :wobble), (9, :short)]),
  }
}

// `outline` has the skills' numbers, counted from 1, with a plus between those in a series.
fn written(routine: [Skill], outline: Str, observations: [(Int, Observation)]) -> Reading {
  var list = List<Entry>()
  for group in outline.words() {
    numbers = group.split('+').list().map(word => word.to_int() else panic("not a skill’s number"))
    for i, number in numbers {
      performance = Performance { number, skill: routine[number - 1] }
      list.push(Entry { performance, joins_next: i + 1 < numbers.size })
    }
  }

  var reading = Reading(list)
  for (number, observation) in observations {
    reading.observe(reading.position_of(number), observation, true)
  }

  reading
}
