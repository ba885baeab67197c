// Why ranking each skill by itself pays just twelve of them.
part of scoring

// The code's count, on the two sides of a skill, is its rank among the first `end`.
proof fn counts_rank(list: [Entry], values: [Int], at: Size, end: Size) {
  require are_values_of(values, list) and at < list.size and end <= list.size
  claim rank_among(list, end, at)
    == values[..min(at, end)].count(it => it > values[at])
      + values[min(at + 1, end)..end].count(it => it >= values[at])

  if end > 0 { counts_rank(list, values, at, end - 1) }
}

// Whatever outranks the better of two skills outranks the worse too, and so does the better itself.
proof fn better_ranks_first(list: [Entry], better: Size, worse: Size, end: Size) {
  require outranks(list, better, worse)
  claim rank_among(list, end, better) + Int(better < end) <= rank_among(list, end, worse)

  if end > 0 { better_ranks_first(list, better, worse, end - 1) }
}

spec fn is_paid(list: [Entry], at: Int) -> Bool {
  value_at(list, at) != 0 and is_among_best(list, at)
}

spec fn paid_among(list: [Entry], end: Int) -> Int {
  range_list(0, end).count(at => is_paid(list, at))
}

proof fn counts_paid(reading: Reading, end: Size) {
  require end <= reading.entries.size
  claim earnings_of(reading)[..end].count(earning => earning.own.difficulty != 0)
    == paid_among(reading.entries, end)

  if end > 0 { counts_paid(reading, end - 1) }
}

// No two skills share a rank, and only twelve ranks are paid.
proof fn pays_at_most_twelve(list: [Entry]) {
  claim paid_among(list, list.size) <= 12

  paid = range_list(0, list.size).filter(at => is_paid(list, at))
  prove every one in 0..list.size {
    every other in 0..list.size {
      one == other or rank_among(list, list.size, one) != rank_among(list, list.size, other)
    }
  } by {
    if outranks(list, one, other) { better_ranks_first(list, one, other, list.size) }
  }

  pigeonhole_in_range(paid, at => rank_among(list, list.size, at), 0, 12)
}

// The best of the surplus skills is outranked by twelve, and all of those are paid.
proof fn fills_every_place(list: [Entry], at: Size) {
  require at < list.size and value_at(list, at) != 0 and not is_among_best(list, at)
  decreases rank_among(list, list.size, at)
  claim paid_among(list, list.size) >= 12

  next = range_list(0, list.size).find_where(it => outranks(list, it, at) and not is_paid(list, it))
  if next is some(better) {
    better_ranks_first(list, better, at, list.size)
    fills_every_place(list, better)
  }
}
