// Why a missed skill's cost never lands on an observation or a grouping.
part of gap

// Whether taking `call` takes `other` too, as the charging rule pictures it.
spec fn goes_with(other: Call, call: Call) -> Bool {
  other == call
    or (call is :observed(number, :missed) and other is :observed(it, _) and it == number)
}

// Whether a call can come next in the picture. An observation may already have been taken, with its
// skill's Missed call.
spec fn is_ready(call: Call, reading: Reading, model: Reading) -> Bool {
  :observed(number, _) = call else return differ_on(call, reading, model)
  reading.index_of(number) >= 0 and model.index_of(number) >= 0
}

// Taking an observation changes no credit if both have its skill as missed, or it's been taken.
spec fn changes_no_credit(call: Call, reading: Reading, model: Reading) -> Bool {
  :observed(number, it) = call else return false
  it != :missed
    and reading.has_missed(number) == model.has_missed(number)
    and (model.has_missed(number) or not differ_on(call, reading, model))
}

spec fn takes_pictured_call(call: Call, before: Reading, after: Reading, model: Reading) -> Bool {
  every it: Call {
    differ_on(it, after, model) == (differ_on(it, before, model) and not goes_with(it, call))
  }
}

// Whether `reached` differs from `other` as `one` does, less the calls of the first `done` cards.
spec fn has_taken(
  done: Int,
  disputed: [Call],
  reached: Reading,
  one: Reading,
  other: Reading,
) -> Bool {
  0 <= done <= disputed.size and every it: Call {
    differ_on(it, reached, other)
      == (differ_on(it, one, other) and every at in 0..done { not goes_with(it, disputed[at]) })
  }
}

proof fn call_is_ready(
  done: Size,
  disputed: [Call],
  reached: Reading,
  one: Reading,
  other: Reading,
) {
  require done < disputed.size and lists_disputes(disputed, one, other) and is_in_stages(disputed)
  require have_same_skills(one, other) and have_same_skills(reached, other)
  require has_taken(done, disputed, reached, one, other)
  claim is_ready(disputed[done], reached, other)
  claim if is_observation_on_missed(disputed[done], one, other) {
    changes_no_credit(disputed[done], reached, other)
  }

  unfold is_in_stages(disputed)
  prove differ_on(disputed[done], one, other)
  prove every at in 0..done { disputed[at] != disputed[done] }

  :observed(number, _) = disputed[done] else return
  missed = Call.observed(number, :missed)
  if is_observation_on_missed(disputed[done], one, other) and differ_on(missed, one, other) {
    at = disputed.find(missed) else return
    prove at < done and goes_with(disputed[done], disputed[at])
  }

  prove not is_observation_on_missed(disputed[done], one, other)
    or not differ_on(missed, reached, other)
}

proof fn call_is_taken(
  done: Size,
  disputed: [Call],
  before: Reading,
  after: Reading,
  one: Reading,
  other: Reading,
) {
  require done < disputed.size and has_taken(done, disputed, before, one, other)
  require takes_pictured_call(disputed[done], before, after, other)
  claim has_taken(done + 1, disputed, after, one, other)
  claim if scoring.differ_only_on_missed(after.entries, before.entries) {
    every it: Credit { paid(after, it) == paid(before, it) }
  }

  if scoring.differ_only_on_missed(after.entries, before.entries) {
    credits.missed_observations_count_for_nothing(after, before)
  }
}

proof fn all_are_taken(disputed: [Call], reached: Reading, one: Reading, other: Reading) {
  require lists_disputes(disputed, one, other) and have_same_skills(reached, other)
  require has_taken(disputed.size, disputed, reached, one, other)
  claim reached == other

  calls.agree_if_undisputed(reached, other)
}

// Her lead on a credit as she comes to the card at this position.
spec fn lead_before(
  at: Int,
  credit: Credit,
  lead_after: [Map<Credit, Int>],
  one: Reading,
  other: Reading,
) -> Int {
  if 0 < at <= lead_after.size {
    lead_after[at - 1].get(credit) else 0
  } else {
    paid(one, credit) - paid(other, credit)
  }
}

// An observation on a missed skill leaves her lead as it was.
spec fn keeps_lead_if_on_missed(
  call: Call,
  at: Int,
  lead_after: [Map<Credit, Int>],
  one: Reading,
  other: Reading,
) -> Bool {
  not is_observation_on_missed(call, one, other) or every it: Credit {
    lead_before(at + 1, it, lead_after, one, other) == lead_before(at, it, lead_after, one, other)
  }
}

// Once she has missed a skill too, she has no lead on its bonuses.
spec fn ends_bonus_lead_if_missed(call: Call, lead: Map<Credit, Int>, other: Reading) -> Bool {
  :observed(number, :missed) = call else return true
  not other.has_missed(number) or every next: Int {
    (lead.get(:bonus(number, next)) else 0) == 0 and (lead.get(:bonus(next, number)) else 0) == 0
  }
}

proof fn missing_ends_bonus_lead(
  call: Call,
  lead: Map<Credit, Int>,
  before: Reading,
  after: Reading,
  other: Reading,
) {
  require have_same_skills(after, other) and takes_pictured_call(call, before, after, other)
  require every it: Credit { (lead.get(it) else 0) == paid(after, it) - paid(other, it) }
  claim ends_bonus_lead_if_missed(call, lead, other)

  :observed(number, :missed) = call else return
  if not other.has_missed(number) { return }
  prove every next: Int {
    (lead.get(:bonus(number, next)) else 0) == 0 and (lead.get(:bonus(next, number)) else 0) == 0
  } by {
    credits.bonus_needs_both(after, number, next)
    credits.bonus_needs_both(after, next, number)
    credits.bonus_needs_both(other, number, next)
    credits.bonus_needs_both(other, next, number)
  }
}

// Whether every call keeps her lead, or ends it, as the two functions above say.
spec fn leads_obey_missed_rule(
  lead_after: [Map<Credit, Int>],
  disputed: [Call],
  one: Reading,
  other: Reading,
) -> Bool {
  opaque

  lead_after.size == disputed.size and every at, call in disputed {
    keeps_lead_if_on_missed(call, at, lead_after, one, other)
      and ends_bonus_lead_if_missed(call, lead_after[at], other)
  }
}

proof fn charge_obeys_missed_rule(
  at: Size,
  credit: Credit,
  disputed: [Call],
  lead_after: [Map<Credit, Int>],
  one: Reading,
  other: Reading,
) {
  require have_same_skills(one, other)
    and lists_disputes(disputed, one, other)
    and is_in_stages(disputed)
  require at < disputed.size
    and lead_after.size == disputed.size
    and paid(one, credit) > paid(other, credit)
  require leads_obey_missed_rule(lead_after, disputed, one, other)
  require is_own_call(disputed[at], credit) or first_ends_lead(at, credit, lead_after)
  require defers_to_own_call(disputed[at], credit, one, other)
  claim obeys_missed_rule(disputed[at], credit, one, other)
    and obeys_missed_rule(disputed[at], credit, other, one)

  prove keeps_lead_if_on_missed(disputed[at], at, lead_after, one, other)

  if credit is :difficulty(number) {
    credits.difficulty_needs_skill(one, number)
    credits.difficulty_needs_skill(other, number)
  }

  :bonus(first, second) = credit else return
  credits.bonus_needs_both(one, first, second)
  credits.bonus_needs_both(other, first, second)
  if not is_bonus_for_missed(credit, one, other) { return }

  // She pays it, so it's the other who missed the skill, and that has a card.
  missed = Call.observed(if other.has_missed(first) { first } else { second }, :missed)
  prove differ_on(missed, one, other)
  own = disputed.find(missed) else return
  prove ends_bonus_lead_if_missed(disputed[own], lead_after[own], other)

  // So her lead has ended by that card, and only Order and Missed cards come before it.
  prove at <= own
}
