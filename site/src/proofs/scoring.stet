// Why removing a missed skill changes no credit.
part of scoring

// Where a skill was, before the one at `gone` was removed.
spec fn was_at(at: Int, gone: Int) -> Int {
  if at < gone { at } else { at + 1 }
}

spec fn lacks_missed(before: Reading, after: Reading, gone: Int) -> Bool {
  after.is_without(before, gone) and before.entries[gone].seen.missed
}

// Every other skill is still there, and just as it was seen.
proof fn keeps_others(before: Reading, after: Reading, gone: Size) {
  require lacks_missed(before, after, gone)
  claim every at, was in before.entries {
    if at != gone {
      now = after.entries[if at < gone { at } else { at - 1 }]
      now.performance == was.performance
        and now.seen == was.seen
        and now.joins_next
          == (was.joins_next and (at != gone - 1 or before.entries[gone].joins_next))
    }
  }
}

proof fn keeps_partner(before: Reading, after: Reading, gone: Size, at: Size) {
  require lacks_missed(before, after, gone) and at < after.entries.size
  claim next_counted(before.entries, was_at(at, gone))
    == was_at(next_counted(after.entries, at), gone)
  claim has_partner(after.entries, at) == has_partner(before.entries, was_at(at, gone))

  keeps_others(before, after, gone)
}

proof fn keeps_met(before: Reading, after: Reading, gone: Size, at: Size, it: Requirement) {
  require lacks_missed(before, after, gone) and at < after.entries.size
  claim is_met_at(after.entries, at, it) == is_met_at(before.entries, was_at(at, gone), it)

  keeps_partner(before, after, gone, at)
}

proof fn keeps_due(before: Reading, after: Reading, gone: Size, at: Size, it: Requirement) {
  require lacks_missed(before, after, gone) and at < after.entries.size
  claim due_at(after.entries, at, it) == due_at(before.entries, was_at(at, gone), it)

  prove every i in 0..after.entries.size {
    is_met_at(after.entries, i, it) == is_met_at(before.entries, was_at(i, gone), it)
  } by {
    keeps_met(before, after, gone, i, it)
  }

  prove every i in 0..before.entries.size {
    is_met_at(before.entries, i, it)
      == (i != gone and is_met_at(after.entries, if i < gone { i } else { i - 1 }, it))
  }
}

proof fn keeps_value(before: Reading, after: Reading, gone: Size, at: Size) {
  require lacks_missed(before, after, gone) and at < after.entries.size
  claim value_at(after.entries, at) == value_at(before.entries, was_at(at, gone))

  keeps_others(before, after, gone)
}

// The missed skill had no value, so it outranked none that has one.
proof fn keeps_rank(before: Reading, after: Reading, gone: Size, at: Size, end: Size) {
  require lacks_missed(before, after, gone) and at < after.entries.size
  require end <= after.entries.size and value_at(after.entries, at) != 0
  claim rank_among(after.entries, end, at)
    == rank_among(before.entries, was_at(end, gone), was_at(at, gone))

  keeps_value(before, after, gone, at)
  if end > 0 {
    keeps_value(before, after, gone, end - 1)
    keeps_rank(before, after, gone, at, end - 1)
  }
}

proof fn keeps_earning(before: Reading, after: Reading, gone: Size, at: Size) {
  require lacks_missed(before, after, gone) and at < after.entries.size
  claim earnings_of(after)[at] == earnings_of(before)[was_at(at, gone)]

  keeps_value(before, after, gone, at)
  if value_at(after.entries, at) != 0 { keeps_rank(before, after, gone, at, after.entries.size) }
  keeps_partner(before, after, gone, at)
  prove every it: Requirement {
    due_at(after.entries, at, it) == due_at(before.entries, was_at(at, gone), it)
  } by {
    keeps_due(before, after, gone, at, it)
  }
}
