// Why taking a call settles that call, and no other.
part of calls

// A call that leaves the order alone can't change what the judges make of it.
proof fn same_order(after: Reading, before: Reading, model: Reading) {
  require after.performed() == before.performed()
  claim every at, entry in before.entries { after.entries[at].performance == entry.performance }
  claim every number: Int { after.index_of(number) == before.index_of(number) }
  claim every span: Span {
    differ_on(:order(span), after, model) == differ_on(:order(span), before, model)
  }
}

// What `with_order` makes of each position.
spec fn is_reordered(after: Reading, before: Reading, span: Span, model: Reading) -> Bool {
  size = before.entries.size
  after.entries.size == size and model.entries.size == size and every at in 0..size {
    (now, wanted) = (after.entries[at], model.entries[at])
    if span.from <= at < span.to {
      was_at = before.index_of(wanted.number())
      was_at >= 0
        and now.performance == wanted.performance
        and now.seen == before.entries[was_at].seen
        and (now.joins_next != wanted.joins_next)
          == differ_on(:joined(wanted.number()), before, model)
    } else if at == span.from - 1 {
      now == Entry { ..before.entries[at], joins_next: wanted.joins_next }
    } else {
      now == before.entries[at]
    }
  }
}

proof fn reordering_settles(after: Reading, before: Reading, span: Span, model: Reading) {
  spec applies = have_same_skills(before, model)
    and differ_on(:order(span), before, model)
    and is_reordered(after, before, span, model)
  claim if applies {
    have_same_skills(after, model) and settles(:order(span), before, after, model)
  }

  if not applies { return }
  reordering_keeps_skills(after, before, span, model)
  prove every it: Call {
    differ_on(it, after, model) == (it != :order(span) and differ_on(it, before, model))
  } by {
    match it {
      :observed(number, observation) =>
        reordering_keeps_observed(after, before, span, model, number, observation)
      :joined(number) => reordering_keeps_joined(after, before, span, model, number)
      :order(other) => reordering_keeps_order(after, before, span, model, other)
    }
  }
}

// The stretch has the same skills in both readings. Those go where the model has them.
spec fn moves_only(span: Span, after: Reading, before: Reading, model: Reading) -> Bool {
  every number: Int {
    (was_at, wanted) = (before.index_of(number), model.index_of(number))
    (span.from <= was_at < span.to) == (span.from <= wanted < span.to)
      and after.index_of(number) == if span.from <= was_at < span.to { wanted } else { was_at }
  }
}

proof fn reordering_keeps_skills(after: Reading, before: Reading, span: Span, model: Reading) {
  require have_same_skills(before, model) and is_reordered(after, before, span, model)
  require agree_at(span.from - 1, before, model) and agree_at(span.to, before, model)
  claim moves_only(span, after, before, model)
  claim have_same_skills(after, model)
}

proof fn reordering_keeps_observed(
  after: Reading,
  before: Reading,
  span: Span,
  model: Reading,
  number: Int,
  it: Observation,
) {
  require is_reordered(after, before, span, model) and moves_only(span, after, before, model)
  claim differ_on(:observed(number, it), after, model)
    == differ_on(:observed(number, it), before, model)
}

proof fn reordering_keeps_joined(
  after: Reading,
  before: Reading,
  span: Span,
  model: Reading,
  number: Int,
) {
  require have_same_skills(before, model) and differ_on(:order(span), before, model)
  require is_reordered(after, before, span, model) and moves_only(span, after, before, model)
  claim differ_on(:joined(number), after, model) == differ_on(:joined(number), before, model)

  // The stretch begins with different skills, so the join into it wasn't a call of its own.
  prove not agree_at(span.from, before, model)
}

proof fn reordering_keeps_order(
  after: Reading,
  before: Reading,
  span: Span,
  model: Reading,
  other: Span,
) {
  require differ_on(:order(span), before, model) and moves_only(span, after, before, model)
  require after.entries.size == before.entries.size
  claim differ_on(:order(other), after, model)
    == (other != span and differ_on(:order(other), before, model))

  prove every at in -1..=before.entries.size {
    agree_at(at, after, model) == (span.from <= at < span.to or agree_at(at, before, model))
  }
}

// With no call on the order, every skill is in its place.
proof fn orders_agree_up_to(end: Size, one: Reading, other: Reading) {
  require end <= one.entries.size and one.entries.size == other.entries.size
  require agree_at(-1, one, other) and every call: Call { not differ_on(call, one, other) }
  claim every at in -1..end { agree_at(at, one, other) }

  if end == 0 { return }
  orders_agree_up_to(end - 1, one, other)
  if not agree_at(end - 1, one, other) { stretch_ends(end - 1, end, one, other) }
}

// A run of skills that are out of place goes on to some end, and is then a call.
proof fn stretch_ends(from: Size, to: Size, one: Reading, other: Reading) {
  require from < to <= one.entries.size and one.entries.size == other.entries.size
  require agree_at(from - 1, one, other) and every at in from..to { not agree_at(at, one, other) }
  decreases one.entries.size - to
  claim any call: Call { differ_on(call, one, other) }

  if agree_at(to, one, other) {
    prove differ_on(:order(Span { from, to }), one, other)
  } else {
    stretch_ends(from, to + 1, one, other)
  }
}
