// Which credits differ between two readings.
import ./code { Requirement }
import ./readings { Reading }
import ./scoring { Mark, mark_worth, start_value }

// What a credit is for. Skills are named by their numbers.
pub type Source = difficulty(Int) | bonus(Int, Int) | requirement(Requirement)

// What a reading pays for one credit, on whichever row.
pub spec fn paid(reading: Reading, source: Source) -> Int {
  range_list(0, reading.entries.size).sum(at => paid_at(reading, at, source))
}

spec fn paid_at(reading: Reading, at: Int, source: Source) -> Int {
  list = reading.entries
  if not (0 <= at < list.size) { return 0 }
  mark = scoring.marks_of(reading).get(at) else return 0
  match source {
    :difficulty(number) if list[at].number() == number => mark.own.difficulty
    :bonus(first, second)
      if list[at].number() == first
        and scoring.partner_of(list, at) is some(next)
        and list[next].number() == second => mark.link.connection
    :requirement(it) if scoring.met_by_skill(list, at) == it => mark.own.requirement
    :requirement(it) if scoring.met_by_link(list, at) == it => mark.link.requirement
    else => 0
  }
}

// What's noted on a missed skill changes no credit.
pub proof fn notes_count_for_nothing(one: Reading, other: Reading) {
  require scoring.differ_idly(one.entries, other.entries)
  claim every it: Source { paid(one, it) == paid(other, it) }

  prove every it: Source { paid(one, it) == paid(other, it) } by {
    prove every at in 0..one.entries.size { paid_at(one, at, it) == paid_at(other, at, it) } by {
      scoring.notes_keep_marks(one, other, at)
    }

    sum_same(
      range_list(0, one.entries.size),
      at => paid_at(one, at, it),
      at => paid_at(other, at, it),
    )
  }
}

// A judge pays no difficulty for a skill that she missed.
pub proof fn difficulty_needs_skill(reading: Reading, number: Int) {
  require readings.have_same_skills(reading, reading)
  claim if reading.has_missed(number) { paid(reading, :difficulty(number)) == 0 }

  if reading.has_missed(number) {
    prove every at in 0..reading.entries.size { paid_at(reading, at, :difficulty(number)) == 0 }
  }
}

// A bonus is never negative, and a judge pays none for a skill that she missed.
pub proof fn bonus_needs_both(reading: Reading, first: Int, second: Int) {
  require readings.have_same_skills(reading, reading)
  claim paid(reading, :bonus(first, second)) >= 0
  claim if reading.has_missed(first) or reading.has_missed(second) {
    paid(reading, :bonus(first, second)) == 0
  }

  prove every at in 0..reading.entries.size { paid_at(reading, at, :bonus(first, second)) >= 0 }
}

// The tenths that are gained or lost, for each credit that changes.
pub fn effects_between(before: Reading, after: Reading) -> Map<Source, Int> {
  claim result.values().sum() == start_value(after) - start_value(before)
  claim every it: Source {
    (result.get(it) else 0) == paid(after, it) - paid(before, it)
  }

  claim every _, tenths in result { tenths != 0 }

  (gained, lost) = (credits_of(after), credits_of(before))
  var changes = Map<Source, Int>()
  for done, (source, tenths) in gained {
    invariant changes.values().sum() == gained[..done].sum(credit => credit.1)
    invariant every it: Source { (changes.get(it) else 0) == total_for(gained[..done], it) }

    edit change = changes.get_or_insert(source, 0)
    change = change.checked_add(tenths) else too_many_tenths()
  }

  for done, (source, tenths) in lost {
    invariant changes.values().sum()
      == gained.sum(credit => credit.1) - lost[..done].sum(credit => credit.1)
    invariant every it: Source {
      (changes.get(it) else 0) == total_for(gained, it) - total_for(lost[..done], it)
    }

    edit change = changes.get_or_insert(source, 0)
    change = change.checked_sub(tenths) else too_many_tenths()
  }

  changes.retain((_, tenths) => tenths != 0)
  changes
}

// No routine is long enough to get here. It has a name so that claims can rule out every other
// panic.
pub fn too_many_tenths() -> never { panic("a sum of tenths overflowed") }

spec fn total_for(credits: [(Source, Int)], source: Source) -> Int {
  credits.sum(credit => if credit.0 == source { credit.1 } else { 0 })
}

fn credits_of(reading: Reading) -> List<(Source, Int)> {
  claim result.sum(credit => credit.1) == start_value(reading)
  claim every it: Source { total_for(result, it) == paid(reading, it) }

  marks = scoring.marks_of(reading)
  var credits = List<(Source, Int)>()
  for at in 0..marks.size {
    invariant credits.sum(credit => credit.1) == marks[..at].sum(mark_worth)
    invariant every it: Source {
      total_for(credits, it) == range_list(0, at).sum(i => paid_at(reading, i, it))
    }

    credits.extend(credits_at(reading, marks, at))
  }

  credits
}

fn credits_at(reading: Reading, marks: [Mark], at: Size) -> List<(Source, Int)> {
  proved require marks == scoring.marks_of(reading) and at < marks.size
  claim result.sum(credit => credit.1) == mark_worth(marks[at])
  claim every it: Source { total_for(result, it) == paid_at(reading, at, it) } by { cases it }

  mark = marks[at]
  prove mark.number == reading.entries[at].number()
  var credits: List<(Source, Int)> = [(:difficulty(mark.number), mark.own.difficulty)]
  if scoring.met_by_skill(reading.entries, at) is some(met) {
    credits.push((:requirement(met), mark.own.requirement))
  }

  next = scoring.partner_of(reading.entries, at) else return credits
  credits.push((:bonus(mark.number, reading.entries[next].number()), mark.link.connection))
  if scoring.met_by_link(reading.entries, at) is some(met) {
    credits.push((:requirement(met), mark.link.requirement))
  }

  credits
}
