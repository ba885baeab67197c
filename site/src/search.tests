test "a whole name is the best match, in any case" {
  for skill in Skill.all {
    for typed in [skill.label, skill.label.upper_ascii(), " {skill.label.lower_ascii()} "] {
      expect skills_matching(typed)[0] == skill
    }
  }
}

test "any part of a name finds just the skills that have it" (skill: Skill, from: u8, length: u8) {
  rest = skill.label[from % skill.label.size..]
  part = rest[..1 + length % rest.size].trim()
  if part.is_empty() { return }
  found = skills_matching(part.upper_ascii())
  for it in Skill.all {
    name = it.label.lower_ascii()
    has_part = [name, name.replace("-", " ")].any(text => text.contains(part.lower_ascii()))
    expect found.count(other => other == it) == Int(has_part)
  }
}

test "the start of a name comes before the start of a word, and that before the rest" {
  expect skills_matching("WOLF TURN") == [:wolf_turn, :double_wolf_turn]
  expect skills_matching("lay") == [:layout_step_out, :back_layout]
  expect skills_matching("ou")[..2] == [:layout_step_out, :squat_mount]
  expect skills_matching("round  off") == [:round_off]
  expect skills_matching(each("zzz", "", "  ")) == []
}
