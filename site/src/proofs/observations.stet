// Why an observation on a missed skill changes no credit.
part of scoring

// Whether two lists differ only in their observations on skills that both have as missed.
pub spec fn differ_only_on_missed(one: [Entry], other: [Entry]) -> Bool {
  one.size == other.size and every at, entry in one {
    entry.performance == other[at].performance
      and entry.joins_next == other[at].joins_next
      and (entry.seen == other[at].seen or (entry.seen.missed and other[at].seen.missed))
  }
}

pub proof fn missed_observations_keep_earnings(one: Reading, other: Reading, at: Size) {
  spec list = one.entries
  spec others = other.entries

  require differ_only_on_missed(one.entries, other.entries) and at < one.entries.size

  claim earnings_of(one)[at] == earnings_of(other)[at]
  claim partner_of(list, at) == partner_of(others, at)
  claim met_by_skill(list, at) == met_by_skill(others, at)
  claim met_by_connection(list, at) == met_by_connection(others, at)

  missed_observations_keep_rank(list, others, at, list.size)
  prove every i in 0..list.size { next_counted(list, i) == next_counted(others, i) }
  prove every i in 0..list.size {
    every it: Requirement { is_met_at(list, i, it) == is_met_at(others, i, it) }
  }

  prove every it: Requirement { due_at(list, at, it) == due_at(others, at, it) }
}

proof fn missed_observations_keep_rank(one: [Entry], other: [Entry], at: Size, end: Size) {
  require differ_only_on_missed(one, other) and at < one.size and end <= one.size
  claim value_at(one, at) == value_at(other, at)
  claim rank_among(one, end, at) == rank_among(other, end, at)

  if end > 0 {
    prove value_at(one, end - 1) == value_at(other, end - 1)
    missed_observations_keep_rank(one, other, at, end - 1)
  }
}
