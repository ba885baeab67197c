test "a bonus goes by what the two skills are worth together" {
  expect connection_bonus(:back_handspring, :back_handspring) == 0
  expect connection_bonus(:back_handspring, :back_tuck) == 1
  expect connection_bonus(:switch_leap, :back_tuck) == 1
  expect connection_bonus(:back_handspring, :back_layout) == 2
}

test "a series requirement needs two skills of its own kind" {
  expect requirement_of_pair(:front_aerial, :back_tuck) == :acro_series
  expect requirement_of_pair(:split_leap, :full_turn) == :dance_series
  expect requirement_of_pair(:split_leap, :straight_jump) is none
  expect requirement_of_pair(:front_aerial, :split_jump) is none
  expect requirement_of_pair(:round_off, :double_tuck) is none
}

test "a turn has to have a value, and a dismount has to be hard enough and come last" {
  expect requirement_of_skill(:full_turn, false) == :turn
  expect requirement_of_skill(:half_turn, false) is none
  expect requirement_of_skill(:front_walkover, false) == :forward_acro
  expect requirement_of_skill(:side_aerial, false) is none
  expect requirement_of_skill(:double_twist, true) == :dismount
  expect requirement_of_skill(:double_twist, false) is none
  expect requirement_of_skill(:full_twist, true) is none
}
