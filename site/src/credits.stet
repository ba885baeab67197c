// The credits that a reading pays, and which of them two readings pay differently.
import ./code { Requirement }
import ./readings { Reading }
import ./scoring { Earning, earning_worth, start_value }

// A credit is one skill's difficulty, one pair's bonus or one requirement. Skills are named by
// their numbers.
pub type Credit = difficulty(Int) | bonus(Int, Int) | requirement(Requirement)

// What a reading pays for one credit, on whichever row.
pub spec fn paid(reading: Reading, credit: Credit) -> Int {
  range_list(0, reading.entries.size).sum(at => paid_at(reading, at, credit))
}

spec fn paid_at(reading: Reading, at: Int, credit: Credit) -> Int {
  list = reading.entries
  if not (0 <= at < list.size) { return 0 }
  earning = scoring.earnings_of(reading).get(at) else return 0
  match credit {
    :difficulty(number) if list[at].number() == number => earning.own.difficulty
    :bonus(first, second)
      if list[at].number() == first
        and scoring.partner_of(list, at) is some(next)
        and list[next].number() == second => earning.connection.bonus
    :requirement(it) if scoring.met_by_skill(list, at) == it => earning.own.requirement
    :requirement(it) if scoring.met_by_connection(list, at) == it => earning.connection.requirement
    else => 0
  }
}

// An observation on a missed skill changes no credit.
pub proof fn missed_observations_count_for_nothing(one: Reading, other: Reading) {
  require scoring.differ_only_on_missed(one.entries, other.entries)
  claim every it: Credit { paid(one, it) == paid(other, it) }

  prove every it: Credit { paid(one, it) == paid(other, it) } by {
    prove every at in 0..one.entries.size { paid_at(one, at, it) == paid_at(other, at, it) } by {
      scoring.missed_observations_keep_earnings(one, other, at)
    }

    sum_same(
      range_list(0, one.entries.size),
      at => paid_at(one, at, it),
      at => paid_at(other, at, it),
    )
  }
}

// A judge pays no difficulty for a skill that she missed.
pub proof fn difficulty_needs_skill(reading: Reading, number: Int) {
  require readings.have_same_skills(reading, reading)
  claim if reading.has_missed(number) { paid(reading, :difficulty(number)) == 0 }

  if reading.has_missed(number) {
    prove every at in 0..reading.entries.size { paid_at(reading, at, :difficulty(number)) == 0 }
  }
}

// A bonus is never negative, and a judge pays none for a skill that she missed.
pub proof fn bonus_needs_both(reading: Reading, first: Int, second: Int) {
  require readings.have_same_skills(reading, reading)
  claim paid(reading, :bonus(first, second)) >= 0
  claim if reading.has_missed(first) or reading.has_missed(second) {
    paid(reading, :bonus(first, second)) == 0
  }

  prove every at in 0..reading.entries.size { paid_at(reading, at, :bonus(first, second)) >= 0 }
}

// The tenths that are gained or lost, for each credit that changes.
pub fn differences_between(before: Reading, after: Reading) -> Map<Credit, Int> {
  claim result.values().sum() == start_value(after) - start_value(before)
  claim every it: Credit {
    (result.get(it) else 0) == paid(after, it) - paid(before, it)
  }

  claim every _, tenths in result { tenths != 0 }

  (gained, lost) = (credits_of(after), credits_of(before))
  var changes = Map<Credit, Int>()
  for done, (credit, tenths) in gained {
    invariant changes.values().sum() == gained[..done].sum(it => it.1)
    invariant every it: Credit { (changes.get(it) else 0) == total_for(gained[..done], it) }

    edit change = changes.get_or_insert(credit, 0)
    change = change.checked_add(tenths) else too_many_tenths()
  }

  for done, (credit, tenths) in lost {
    invariant changes.values().sum() == gained.sum(it => it.1) - lost[..done].sum(it => it.1)
    invariant every it: Credit {
      (changes.get(it) else 0) == total_for(gained, it) - total_for(lost[..done], it)
    }

    edit change = changes.get_or_insert(credit, 0)
    change = change.checked_sub(tenths) else too_many_tenths()
  }

  changes.retain((_, tenths) => tenths != 0)
  changes
}

// No routine is long enough to get here. It has a name so that claims can rule out every other
// panic.
pub fn too_many_tenths() -> never { panic("a sum of tenths overflowed") }

spec fn total_for(credits: [(Credit, Int)], credit: Credit) -> Int {
  credits.sum(it => if it.0 == credit { it.1 } else { 0 })
}

fn credits_of(reading: Reading) -> List<(Credit, Int)> {
  claim result.sum(it => it.1) == start_value(reading)
  claim every it: Credit { total_for(result, it) == paid(reading, it) }

  earnings = scoring.earnings_of(reading)
  var credits = List<(Credit, Int)>()
  for at in 0..earnings.size {
    invariant credits.sum(it => it.1) == earnings[..at].sum(earning_worth)
    invariant every it: Credit {
      total_for(credits, it) == range_list(0, at).sum(i => paid_at(reading, i, it))
    }

    credits.extend(credits_at(reading, earnings, at))
  }

  credits
}

fn credits_at(reading: Reading, earnings: [Earning], at: Size) -> List<(Credit, Int)> {
  proved require earnings == scoring.earnings_of(reading) and at < earnings.size
  claim result.sum(it => it.1) == earning_worth(earnings[at])
  claim every it: Credit { total_for(result, it) == paid_at(reading, at, it) } by { cases it }

  earning = earnings[at]
  prove earning.number == reading.entries[at].number()
  var credits: List<(Credit, Int)> = [(:difficulty(earning.number), earning.own.difficulty)]
  if scoring.met_by_skill(reading.entries, at) is some(met) {
    credits.push((:requirement(met), earning.own.requirement))
  }

  next = scoring.partner_of(reading.entries, at) else return credits
  credits.push((:bonus(earning.number, reading.entries[next].number()), earning.connection.bonus))
  if scoring.met_by_connection(reading.entries, at) is some(met) {
    credits.push((:requirement(met), earning.connection.requirement))
  }

  credits
}
