// How scores, observations and rows are written.
import ./entries { Entry, Observation }
import ./outline { Row }
import ./readings { Reading }
import ./skills

pub fn points(tenths: Int) -> Text { "{tenths.abs() / 10}.{tenths.abs() % 10}" }

pub fn signed_points(tenths: Int) -> Text {
  sign = if tenths > 0 { "+" } else if tenths < 0 { "−" } else { "" }
  "{sign}{points(tenths)}"
}

expect [signed_points(-14), signed_points(0), signed_points(3)] == ["−1.4", "0.0", "+0.3"]

pub fn observation_label(observation: Observation, entry: Entry) -> Text {
  match observation {
    :missed => "Missed"
    :short => skills.downgrade_of(entry.performance.skill)?.fault else "Short"
    :wobble => "Wobble"
    :fall => "Fall"
    :step => "Extra step"
    :pause => "Pause"
  }
}

pub fn row_label(row: Row, reading: Reading) -> Text {
  held = reading.entries[row.span.from..row.span.to]
  match row.id {
    :series(_) => series_label(held)
    :skill(_) => held[0].credited().label
    :observation(_, observation) => observation_label(observation, held[0])
  }
}

// A series is named for the skills in it that count, if any do.
fn series_label(all: [Entry]) -> Text {
  held = all.filter(entry => not entry.seen.missed or all.all(it => it.seen.missed))
  if held.all(entry => entry.credited().is_acro()) { return "Acro series" }
  if held.all(entry => entry.credited().is_leap_or_turn()) { return "Dance series" }
  if held.last()?.credited().family == :dismount { "Dismount series" } else { "Mixed series" }
}
