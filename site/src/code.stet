// The limit on difficulty, the bonuses and the requirements of the invented code.
import ./skills { Skill }

// How many of a reading's skills can earn difficulty. The page's sentences spell this out.
pub const paid_skills = 12

pub const requirement_tenths = 3

// What two connected skills have to be worth together for a bonus of one tenth, and of two.
pub const small_bonus_from = 5
pub const large_bonus_from = 7

pub table Requirement | label: Str     | tag: Str | wording: Str {
  acro_series         | "Acro series"  | "acro"   | "Two connected acro skills, on the beam"
  dance_series        | "Dance series" | "dance"  | "Two connected leaps, jumps or turns of A or up"
  turn                | "Turn"         | "turn"   | "A turn of A or better"
  forward_acro        | "Forward acro" | "fwd"    | "An acro skill that goes forward"
  dismount            | "Dismount"     | "dsmt"   | "A dismount of C or better, as the last skill"
}

pub fn connection_bonus(first: Skill, second: Skill) -> Int {
  worth = first.grade.tenths + second.grade.tenths
  if worth >= large_bonus_from { 2 } else if worth >= small_bonus_from { 1 } else { 0 }
}

// The requirement that two skills meet when they're connected.
pub fn requirement_of_pair(first: Skill, second: Skill) -> Requirement? {
  if first.is_acro() and second.is_acro() { return :acro_series }
  if first.is_dance() and second.is_dance() { return :dance_series }
  none
}

// The requirement that a skill meets by itself.
pub fn requirement_of_skill(skill: Skill, is_last: Bool) -> Requirement? {
  match skill.family {
    :turn if skill.grade != :unrated => :turn
    :forward_acro => :forward_acro
    :dismount if is_last and (skill.grade is :c | :d | :e) => :dismount
    else => none
  }
}
