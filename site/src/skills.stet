// The skills of the invented code, and what each is worth.
import json { Json }

// Every score is a whole number of tenths, so sums are exact.
pub table Grade | letter: Str | tenths: Int {
  unrated       | "0"         | 0
  a             | "A"         | 1
  b             | "B"         | 2
  c             | "C"         | 3
  d             | "D"         | 4
  e             | "E"         | 5
}

pub table Family | label: Str {
  mount          | "Mount"
  leap           | "Leap or jump"
  turn           | "Turn"
  back_acro      | "Back or side acro"
  forward_acro   | "Forward acro"
  dismount       | "Dismount"
}

pub table Skill    | label: Str         | family: Family | grade: Grade {
  squat_mount      | "Squat mount"      | :mount         | :a
  leap_mount       | "Leap mount"       | :mount         | :b
  press_mount      | "Press mount"      | :mount         | :c
  straight_jump    | "Straight jump"    | :leap          | :unrated
  split_jump       | "Split jump"       | :leap          | :a
  wolf_jump        | "Wolf jump"        | :leap          | :a
  stride_leap      | "Stride leap"      | :leap          | :a
  straddle_jump    | "Straddle jump"    | :leap          | :b
  split_leap       | "Split leap"       | :leap          | :b
  switch_leap      | "Switch leap"      | :leap          | :c
  switch_half      | "Switch half"      | :leap          | :d
  switch_ring      | "Switch ring"      | :leap          | :e
  half_turn        | "Half turn"        | :turn          | :unrated
  full_turn        | "Full turn"        | :turn          | :a
  wolf_turn        | "Wolf turn"        | :turn          | :b
  double_turn      | "Double turn"      | :turn          | :c
  double_wolf_turn | "Double wolf turn" | :turn          | :d
  cartwheel        | "Cartwheel"        | :back_acro     | :a
  round_off        | "Round-off"        | :back_acro     | :b
  back_handspring  | "Back handspring"  | :back_acro     | :b
  back_tuck        | "Back tuck"        | :back_acro     | :c
  back_pike        | "Back pike"        | :back_acro     | :d
  layout_step_out  | "Layout step-out"  | :back_acro     | :c
  side_aerial      | "Side aerial"      | :back_acro     | :d
  back_layout      | "Back layout"      | :back_acro     | :e
  front_walkover   | "Front walkover"   | :forward_acro  | :a
  front_aerial     | "Front aerial"     | :forward_acro  | :d
  front_tuck       | "Front tuck"       | :forward_acro  | :d
  full_twist       | "Full twist off"   | :dismount      | :b
  double_twist     | "Double twist off" | :dismount      | :c
  double_tuck      | "Double tuck off"  | :dismount      | :d
  double_pike      | "Double pike off"  | :dismount      | :e
}

pub Skill is Json

// What a judge sees when a skill falls short, and the simpler skill that it then is.
pub data Downgrade { fault: Text, to: Skill }

pub table downgrade_of(skill: Skill) -> Downgrade? {
  :split_jump or :straddle_jump => Downgrade { fault: "Short split", to: :straight_jump }
  :wolf_jump                    => Downgrade { fault: "Low leg", to: :straight_jump }
  :split_leap                   => Downgrade { fault: "Short split", to: :stride_leap }
  :switch_leap                  => Downgrade { fault: "Low first swing", to: :split_leap }
  :switch_half                  => Downgrade { fault: "Short turn", to: :switch_leap }
  :switch_ring                  => Downgrade { fault: "Open ring", to: :switch_leap }
  :full_turn                    => Downgrade { fault: "Short turn", to: :half_turn }
  :wolf_turn                    => Downgrade { fault: "Short turn", to: :half_turn }
  :double_turn                  => Downgrade { fault: "Short turn", to: :full_turn }
  :double_wolf_turn             => Downgrade { fault: "Short turn", to: :wolf_turn }
  :back_pike                    => Downgrade { fault: "Bent knees", to: :back_tuck }
  :side_aerial                  => Downgrade { fault: "Hand down", to: :cartwheel }
  :back_layout                  => Downgrade { fault: "Piked body", to: :back_pike }
  :front_aerial                 => Downgrade { fault: "Hand down", to: :front_walkover }
  :double_twist                 => Downgrade { fault: "Short twist", to: :full_twist }
  :double_pike                  => Downgrade { fault: "Bent knees", to: :double_tuck }
  else                          => none
}

// A downgrade always lowers a skill's value, and never changes its family.
claim every skill: Skill {
  if downgrade_of(skill) is some(downgrade) {
    downgrade.to.grade.tenths < skill.grade.tenths and downgrade.to.family == skill.family
  }
}

pub fn Skill.is_acro(self) -> Bool { @family is :back_acro | :forward_acro }

pub fn Skill.is_leap_or_turn(self) -> Bool { @family is :leap | :turn }

// A skill that has no value can't be half of a dance series.
pub fn Skill.is_dance(self) -> Bool { @is_leap_or_turn() and @grade != :unrated }
