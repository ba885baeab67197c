// Why a missed skill's cost never lands on an observation or a grouping.
part of gap

// Whether this call is taken at this card.
spec fn goes_with(call: Call, card: Call) -> Bool {
  call == card or (card is :observed(number, :missed) and call is :observed(it, _) and it == number)
}

// An observation may already have been taken, with its skill's Missed call.
spec fn can_take(card: Call, reading: Reading, model: Reading) -> Bool {
  :observed(number, _) = card else return differ_on(card, reading, model)
  reading.index_of(number) >= 0 and model.index_of(number) >= 0
}

// Whether this is an observation on a skill that both have as missed, or one that's been taken.
spec fn is_spent(card: Call, reading: Reading, model: Reading) -> Bool {
  :observed(number, it) = card else return false
  it != :missed
    and reading.has_missed(number) == model.has_missed(number)
    and (model.has_missed(number) or not differ_on(card, reading, model))
}

spec fn takes_card(card: Call, before: Reading, after: Reading, model: Reading) -> Bool {
  every it: Call {
    differ_on(it, after, model) == (differ_on(it, before, model) and not goes_with(it, card))
  }
}

// Whether `reached` differs from `other` as `one` does, less the calls of the first `done` cards.
spec fn has_taken(
  done: Int,
  cards: [Call],
  reached: Reading,
  one: Reading,
  other: Reading,
) -> Bool {
  0 <= done <= cards.size and every it: Call {
    differ_on(it, reached, other)
      == (differ_on(it, one, other) and every at in 0..done { not goes_with(it, cards[at]) })
  }
}

proof fn card_is_ready(done: Size, cards: [Call], reached: Reading, one: Reading, other: Reading) {
  require done < cards.size and lists_disputes(cards, one, other) and is_in_stages(cards)
  require have_same_skills(one, other) and have_same_skills(reached, other)
  require has_taken(done, cards, reached, one, other)
  claim can_take(cards[done], reached, other)
  claim if is_idle(cards[done], one, other) { is_spent(cards[done], reached, other) }

  unfold is_in_stages(cards)
  prove differ_on(cards[done], one, other)
  prove every at in 0..done { cards[at] != cards[done] }

  :observed(number, _) = cards[done] else return
  missed = Call.observed(number, :missed)
  if is_idle(cards[done], one, other) and differ_on(missed, one, other) {
    at = cards.find(missed) else return
    prove at < done and goes_with(cards[done], cards[at])
  }

  prove not is_idle(cards[done], one, other) or not differ_on(missed, reached, other)
}

proof fn card_is_taken(
  done: Size,
  cards: [Call],
  before: Reading,
  after: Reading,
  one: Reading,
  other: Reading,
) {
  require done < cards.size and has_taken(done, cards, before, one, other)
  require takes_card(cards[done], before, after, other)
  claim has_taken(done + 1, cards, after, one, other)
  claim if scoring.differ_idly(after.entries, before.entries) {
    every it: Credit { paid(after, it) == paid(before, it) }
  }

  if scoring.differ_idly(after.entries, before.entries) {
    credits.notes_count_for_nothing(after, before)
  }
}

proof fn all_are_taken(cards: [Call], reached: Reading, one: Reading, other: Reading) {
  require lists_disputes(cards, one, other) and have_same_skills(reached, other)
  require has_taken(cards.size, cards, reached, one, other)
  claim reached == other

  calls.agree_if_undisputed(reached, other)
}

// Her lead on a credit as she comes to the card at this position.
spec fn lead_before(
  at: Int,
  credit: Credit,
  lead_after: [Map<Credit, Int>],
  one: Reading,
  other: Reading,
) -> Int {
  if 0 < at <= lead_after.size {
    lead_after[at - 1].get(credit) else 0
  } else {
    paid(one, credit) - paid(other, credit)
  }
}

// An observation on a missed skill leaves her lead as it was.
spec fn spares_notes(
  card: Call,
  at: Int,
  lead_after: [Map<Credit, Int>],
  one: Reading,
  other: Reading,
) -> Bool {
  not is_idle(card, one, other) or every it: Credit {
    lead_before(at + 1, it, lead_after, one, other) == lead_before(at, it, lead_after, one, other)
  }
}

// Once she has missed a skill too, she has no lead on its bonuses.
spec fn ends_bonuses(card: Call, lead: Map<Credit, Int>, other: Reading) -> Bool {
  :observed(number, :missed) = card else return true
  not other.has_missed(number) or every next: Int {
    (lead.get(:bonus(number, next)) else 0) == 0 and (lead.get(:bonus(next, number)) else 0) == 0
  }
}

proof fn missed_ends_bonuses(
  card: Call,
  lead: Map<Credit, Int>,
  before: Reading,
  after: Reading,
  other: Reading,
) {
  require have_same_skills(after, other) and takes_card(card, before, after, other)
  require every it: Credit { (lead.get(it) else 0) == paid(after, it) - paid(other, it) }
  claim ends_bonuses(card, lead, other)

  :observed(number, :missed) = card else return
  if not other.has_missed(number) { return }
  prove every next: Int {
    (lead.get(:bonus(number, next)) else 0) == 0 and (lead.get(:bonus(next, number)) else 0) == 0
  } by {
    credits.bonus_needs_both(after, number, next)
    credits.bonus_needs_both(after, next, number)
    credits.bonus_needs_both(other, number, next)
    credits.bonus_needs_both(other, next, number)
  }
}

spec fn respects_missed(
  lead_after: [Map<Credit, Int>],
  cards: [Call],
  one: Reading,
  other: Reading,
) -> Bool {
  opaque

  lead_after.size == cards.size and every at, card in cards {
    spares_notes(card, at, lead_after, one, other) and ends_bonuses(card, lead_after[at], other)
  }
}

spec fn is_own_call(call: Call, credit: Credit) -> Bool {
  :difficulty(number) = credit else return false
  call == :observed(number, :missed) or call == :observed(number, :short)
}

spec fn first_ends_lead(at: Int, credit: Credit, lead_after: [Map<Credit, Int>]) -> Bool {
  0 <= at < lead_after.size
    and (lead_after[at].get(credit) else 0) <= 0
    and every earlier in 0..at { (lead_after[earlier].get(credit) else 0) > 0 }
}

spec fn is_fair(call: Call, credit: Credit, one: Reading, other: Reading) -> Bool {
  not is_idle(call, one, other)
    and (not is_unseen_bonus(credit, one, other) or (call is :order(_) | :observed(_, :missed)))
}

proof fn charges_fairly(
  at: Size,
  credit: Credit,
  cards: [Call],
  lead_after: [Map<Credit, Int>],
  one: Reading,
  other: Reading,
) {
  require have_same_skills(one, other) and lists_disputes(cards, one, other) and is_in_stages(cards)
  require at < cards.size
    and lead_after.size == cards.size
    and paid(one, credit) > paid(other, credit)
  require respects_missed(lead_after, cards, one, other)
  require is_own_call(cards[at], credit) or first_ends_lead(at, credit, lead_after)
  require may_take(cards[at], credit, one, other)
  claim is_fair(cards[at], credit, one, other) and is_fair(cards[at], credit, other, one)

  prove spares_notes(cards[at], at, lead_after, one, other)

  if credit is :difficulty(number) {
    credits.difficulty_needs_skill(one, number)
    credits.difficulty_needs_skill(other, number)
  }

  :bonus(first, second) = credit else return
  credits.bonus_needs_both(one, first, second)
  credits.bonus_needs_both(other, first, second)
  if not is_unseen_bonus(credit, one, other) { return }

  // She pays it, so it's the other who missed the skill, and that has a card.
  missed = Call.observed(if other.has_missed(first) { first } else { second }, :missed)
  prove differ_on(missed, one, other)
  own = cards.find(missed) else return
  prove ends_bonuses(cards[own], lead_after[own], other)

  // So her lead has ended by that card, and only Order and Missed cards come before it.
  prove at <= own
}
