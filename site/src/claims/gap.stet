// The words that the claims in gap.stet use. They're kept apart from the code that they check.
part of gap

// Whether this charge leaves each skill's difficulty to that skill's own call, where it has one.
spec fn Charge.defers_to_own_calls(self, mine: Reading, theirs: Reading) -> Bool {
  every credit, _ in @credits { defers_to_own_call(@call, credit, mine, theirs) }
}

// Whether this call can be charged with this credit, without taking it from a skill's own call.
spec fn defers_to_own_call(call: Call, credit: Credit, mine: Reading, theirs: Reading) -> Bool {
  opaque

  :difficulty(number) = credit else return true
  (missed, downgrade) = (Call.observed(number, :missed), Call.observed(number, :short))
  if differ_on(missed, mine, theirs) { return call == missed }
  call == downgrade or not differ_on(downgrade, mine, theirs)
}

// A skill's own calls are that it was missed, and that it was downgraded.
spec fn is_own_call(call: Call, credit: Credit) -> Bool {
  :difficulty(number) = credit else return false
  call == :observed(number, :missed) or call == :observed(number, :short)
}

// Whether the call at this position is the first after which she has no lead on this credit.
spec fn first_ends_lead(at: Int, credit: Credit, lead_after: [Map<Credit, Int>]) -> Bool {
  0 <= at < lead_after.size
    and (lead_after[at].get(credit) else 0) <= 0
    and every earlier in 0..at { (lead_after[earlier].get(credit) else 0) > 0 }
}

// The rule for a skill that either judge missed: an observation on it is charged with nothing, and
// its bonuses are only charged to an Order or a Missed card.
spec fn obeys_missed_rule(call: Call, credit: Credit, one: Reading, other: Reading) -> Bool {
  not is_observation_on_missed(call, one, other)
    and (not is_bonus_for_missed(credit, one, other) or (call is :order(_) | :observed(_, :missed)))
}

spec fn is_observation_on_missed(call: Call, one: Reading, other: Reading) -> Bool {
  :observed(number, it) = call else return false
  it != :missed and (one.has_missed(number) or other.has_missed(number))
}

spec fn is_bonus_for_missed(credit: Credit, one: Reading, other: Reading) -> Bool {
  :bonus(first, second) = credit else return false
  one.has_missed(first)
    or one.has_missed(second)
    or other.has_missed(first)
    or other.has_missed(second)
}
