// The calls on which two judges can differ, and how one judge takes the other's.
import ./entries { Entry, Observation }
import ./readings { Reading, Span, have_same_skills }
import ./twins { are_matched }

part proofs/calls

// A call names a skill by its number. `joined` is whether that skill is in a series with the next,
// and `order` is a stretch in which both judges have the same skills, in different places.
pub type Call = observed(Int, Observation) | joined(Int) | order(Span)

// Whether two readings make this call differently.
pub spec fn differ_on(call: Call, one: Reading, other: Reading) -> Bool {
  match call {
    :observed(number, it) => {
      (here, there) = (one.index_of(number), other.index_of(number))
      here >= 0
        and there >= 0
        and one.entries[here].seen.has(it) != other.entries[there].seen.has(it)
    }

    // If a different skill comes next, the grouping is part of a call on the order.
    :joined(number) => {
      (here, there) = (one.index_of(number), other.index_of(number))
      0 <= here < one.entries.size - 1
        and 0 <= there < other.entries.size - 1
        and one.entries[here + 1].number() == other.entries[there + 1].number()
        and one.entries[here].joins_next != other.entries[there].joins_next
    }
    :order(span) => span.to <= min(one.entries.size, other.entries.size)
      and agree_at(span.from - 1, one, other)
      and agree_at(span.to, one, other)
      and every at in span.from..span.to { not agree_at(at, one, other) }
  }
}

// Whether two readings agree on which skills come before this position, and on which is at it.
pub spec fn agree_at(at: Int, one: Reading, other: Reading) -> Bool {
  every number: Int {
    (here, there) = (one.index_of(number), other.index_of(number))
    (here < at) == (there < at) and (here == at) == (there == at)
  }
}

// Whether `after` differs from the model on just the calls that `before` does, less this one.
pub spec fn settles(call: Call, before: Reading, after: Reading, model: Reading) -> Bool {
  every it: Call {
    differ_on(it, after, model) == (it != call and differ_on(it, before, model))
  }
}

// Judges who differ on no call have the same reading.
pub proof fn agree_if_undisputed(one: Reading, other: Reading) {
  require have_same_skills(one, other) and every call: Call { not differ_on(call, one, other) }
  claim one == other

  orders_agree_up_to(one.entries.size, one, other)
  prove every at, entry in one.entries { other.entries[at] == entry } by {
    prove every it: Observation { not differ_on(:observed(entry.number(), it), one, other) }
    prove not differ_on(:joined(entry.number()), one, other)
  }
}

pub proof fn undisputed_if_equal(one: Reading, other: Reading) {
  claim if one == other {
    every call: Call { not differ_on(call, one, other) }
  }
}

// It doesn't matter whose reading comes first.
pub proof fn disputes_are_mutual(one: Reading, other: Reading) {
  claim every call: Call { differ_on(call, one, other) == differ_on(call, other, one) }
}

// Returns `reading` with this one call made as `model` makes it.
pub fn with_call(take reading: Reading, call: Call, model: Reading) -> Reading {
  proved require have_same_skills(reading, model) and differ_on(call, reading, model)
  claim never panics

  // Taking a call keeps every skill, and settles that call and no other.
  claim have_same_skills(result, model) and settles(call, old reading, result, model)

  // No skill passes its twin, which would change what the other calls are about.
  claim if are_matched(old reading, model) { are_matched(result, model) }

  spec before = reading
  match call {
    :order(span) => {
      reordered = with_order(reading, span, model)
      proof reordering_settles(reordered, reading, span, model)
      return reordered
    }
    :observed(number, observation) => {
      is_seen = model.entry(number).seen.has(observation)
      reading.observe(reading.position_of(number), observation, is_seen)
    }
    :joined(number) =>
      reading.set_joined(reading.position_of(number), model.entry(number).joins_next)
  }

  proof same_order(reading, before, model)
  reading
}

// Puts a stretch of skills in the model's order. They keep their observations, and two that were
// already neighbors stay joined or split. New neighbors are grouped as the model has them.
pub fn with_order(reading: Reading, span: Span, model: Reading) -> Reading {
  require span.to <= model.entries.size and reading.entries.size == model.entries.size
  claim result.entries.size == reading.entries.size
  claim every at in 0..span.from {
    result.entries[at].performance == reading.entries[at].performance
  }

  claim every at in span.from..span.to {
    result.entries[at].performance == model.entries[at].performance
  }

  claim if have_same_skills(reading, model) { is_reordered(result, reading, span, model) }

  var list = List.filled_by(reading.entries.size, at => {
    if span.from <= at < span.to { placed_at(at, reading, model) } else { reading.entries[at] }
  })

  if span.from > 0 {
    list[span.from - 1].joins_next = model.entries[span.from - 1].joins_next
  }

  Reading(list)
}

fn placed_at(at: Size, reading: Reading, model: Reading) -> Entry {
  wanted = model.entries[at]
  was_at = reading.position_of(wanted.number())
  own = reading.entries[was_at]
  keeps_neighbor = reading.entries.get(was_at + 1)?.number() == model.entries.get(at + 1)?.number()
  Entry {
    performance: wanted.performance,
    seen: own.seen,
    joins_next: if keeps_neighbor { own.joins_next } else { wanted.joins_next },
  }
}
