import random
import ./fixtures { eleven, long_reading }
import ./outline
import ./shorthand { Drawn, reading_from, reading_of }

// The word for each credit that's refused, from the top of the outline down.
fn refusals(text: Str) -> List<Text> {
  reading = reading_of(text)
  all = outline.rows_of(reading, []).flat_map(row => reasons_for(row, reading))
  all.filter(reason => reason.tenths == 0).map(reason => reason.word)
}

test "each way to earn nothing has its word" {
  expect refusals("back_tuck back_tuck") == ["repeat"]
  expect refusals("full_turn:short") == ["no value", "too easy"]
  expect refusals("round_off:step+back_tuck") == ["step", "step"]
  expect refusals("split_jump+wolf_jump") == ["too easy"]
  expect refusals("front_tuck:fall front_aerial front_walkover") == ["fall", "met above"]
  expect refusals("double_tuck full_twist") == ["not last", "too easy"]
  expect refusals("full_turn:missed") == ["missed", "missed"]
  expect refusals("round_off+back_tuck:missed") == ["missed", "missed", "missed"]
  expect refusals("full_twist half_turn:missed") == ["too easy", "missed", "missed"]
}

test "only a skill that would otherwise be paid says surplus" {
  twelve = "{eleven} double_tuck"
  expect refusals("split_jump split_jump straight_jump wolf_jump:missed wolf_jump:short {twelve}")
    == ["surplus", "repeat", "no value", "missed", "no value"]
}

test "a row's reasons add up to its credit, and every refusal has a word" (drawn: List<Drawn>) {
  expect_explained(reading_from(drawn))
}

test "a long reading's reasons add up too" (seed: u64) {
  var rng = random.new(seed)
  expect_explained(long_reading(edit rng))
}

fn expect_explained(reading: Reading) {
  for row in outline.rows_of(reading, []) {
    found = reasons_for(row, reading)
    expect found.is_empty() == (row.id is :observation(_, _))
    expect found.all(reason => reason.tenths > 0 or not reason.word.is_empty())
    for column in Column.all {
      expect found.filter(it => it.column() == column).sum(it => it.tenths) == column.of(row.tally)
    }
  }
}

test "a row gives a reason for each credit that it would earn without the observations" (
  drawn: List<Drawn>,
) {
  reading = reading_from(drawn)
  clean = reading_from(drawn.map(it => {
    if it.observation == :missed { it } else { Drawn { ..it, observation: none } }
  }))

  for row in outline.rows_of(clean, []) {
    explained = reasons_for(row, reading).map(reason => reason.credit)
    expect explained == reasons_for(row, clean).map(reason => reason.credit)
  }
}

test "a pause or a step is only said to cost nothing after the last skill" {
  it = each(Observation.pause, Observation.step)
  reading = reading_of("round_off:{it.name}+back_tuck:{it.name} double_tuck:{it.name}")
  expect List.filled_by(3, at => consequence(it, reading, at).0)
    == ["breaks the connection", "rules out a connection", "no connection to break"]
}

test "an observation says when a missed skill leaves it nothing to do" {
  reading = reading_of("round_off:pause+cartwheel:missed:pause+back_tuck:pause+wolf_jump:missed")
  expect List.filled_by(3, at => consequence(:pause, reading, at).0)
    == ["breaks the connection", "counts for nothing", "rules out a connection"]
}
