// Which credits differ between two readings.
import ./code { Requirement }
import ./readings { Reading }
import ./scoring { mark_worth, start_value }

// What a credit is for. Skills are named by their numbers.
pub type Source = difficulty(Int) | bonus(Int, Int) | requirement(Requirement)

// The tenths that are gained or lost, for each credit that changes.
pub fn effects_between(before: Reading, after: Reading) -> Map<Source, Int> {
  claim result.values().sum() == start_value(after) - start_value(before)

  (gained, lost) = (credits_of(after), credits_of(before))
  var changes = Map<Source, Int>()
  for done, (source, tenths) in gained {
    invariant changes.values().sum() == gained[..done].sum(credit => credit.1)

    changes.get_or_insert(source, 0) += tenths
  }

  for done, (source, tenths) in lost {
    invariant changes.values().sum()
      == gained.sum(credit => credit.1) - lost[..done].sum(credit => credit.1)

    changes.get_or_insert(source, 0) -= tenths
  }

  changes.retain((_, tenths) => tenths != 0)
  changes
}

fn credits_of(reading: Reading) -> List<(Source, Int)> {
  claim result.sum(credit => credit.1) == start_value(reading)

  marks = scoring.marks_of(reading)
  var credits = List<(Source, Int)>()
  for at, mark in marks {
    invariant credits.sum(credit => credit.1) == marks[..at].sum(mark_worth)

    credits.push((:difficulty(mark.number), mark.own.difficulty))
    if scoring.met_by_skill(reading.entries, at) is some(met) {
      credits.push((:requirement(met), mark.own.requirement))
    }

    next = marks.get(at + 1) else continue
    credits.push((:bonus(mark.number, next.number), mark.link.connection))
    if scoring.met_by_link(reading.entries, at) is some(met) {
      credits.push((:requirement(met), mark.link.requirement))
    }
  }

  credits
}
