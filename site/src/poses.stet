// A stick figure for each skill. The origin is on the beam, under the middle of the figure.
import ./skills { Skill }

pub table Pose | head: (Int, Int) | limbs: Str {
  squat        | (3, -41)         | "M0-2 10-13-6-16 1-33 18-38"
  press        | (7, -13)         | "M0-2V-36M-20-50 0-36 20-50"
  straight     | (0, -53)         | "M0-7V-45M-12-59 0-44 12-59"
  stride       | (3, -50)         | "M-22-12 0-24 22-12M0-24 2-42M-15-40 2-41 19-46"
  split        | (1, -47)         | "M-27-23 0-21 27-23M0-21 1-39M-16-48 1-38 18-46"
  straddle     | (0, -46)         | "M-25-29 0-20 25-29M0-20V-38M-18-39 0-37 18-39"
  ring         | (-8, -43)        | "M27-21 0-20-14-25-20-39M0-20Q6-30-1-38L12-52"
  wolf         | (4, -46)         | "M20-26-8-22 5-14-8-10M-8-22 0-38 17-35"
  spin         | (0, -51)         | "M0-2V-43M0-26 12-20 2-13M-6-61Q-19-49 0-42 19-49 6-61"
  low_spin     | (-1, -38)        | "M-1-2-11-11 0-11 26-6M0-11-1-30M-19-31-1-29 17-31"
  wheel        | (0, -10)         | "M-11-2-7-17 7-17 11-2M0-17V-35M-18-55 0-35 18-55"
  arch         | (3, -13)         | "M15-2 11-19Q7-36-8-34-20-30-27-14"
  walkover     | (-7, -12)        | "M0-2V-18L2-35M-24-43 2-35Q16-36 25-24"
  aerial       | (-3, -16)        | "M-25-53 0-42 25-50M0-42-2-24M-17-30-2-25 13-29"
  step_out     | (8, -18)         | "M-26-37 0-43 18-61M0-43Q10-37 10-26L26-29"
  layout       | (17, -22)        | "M-26-52Q4-53 14-30L-2-33"
  tuck         | (-1, -49)        | "M-6-42Q-14-31-6-24L9-36 10-21M-6-41 10-31"
  pike         | (-6, -49)        | "M-10-41-8-22 17-40M-10-41 8-36"
  twist        | (13, -54)        | "M-14-13 8-47M8-46-4-44 6-37"
}

pub table pose_of(skill: Skill) -> Pose {
  :squat_mount                              => :squat
  :press_mount                              => :press
  :straight_jump                            => :straight
  :leap_mount or :stride_leap               => :stride
  :split_jump or :split_leap or :switch_leap or :switch_half => :split
  :straddle_jump                            => :straddle
  :switch_ring                              => :ring
  :wolf_jump                                => :wolf
  :half_turn or :full_turn or :double_turn  => :spin
  :wolf_turn or :double_wolf_turn           => :low_spin
  :cartwheel or :round_off                  => :wheel
  :back_handspring                          => :arch
  :front_walkover                           => :walkover
  :side_aerial or :front_aerial             => :aerial
  :layout_step_out                          => :step_out
  :back_layout                              => :layout
  :back_tuck or :front_tuck or :double_tuck => :tuck
  :back_pike or :double_pike                => :pike
  :full_twist or :double_twist              => :twist
}
