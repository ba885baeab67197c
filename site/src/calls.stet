// The calls on which two judges can differ, and how one judge takes the other's.
import ./entries { Entry, Observation }
import ./readings { Reading, Span }

// A call names a skill by its number. `joined` is whether that skill is in a series with the next,
// and `order` is a stretch in which both judges have the same skills, in different places.
pub type Call = observed(Int, Observation) | joined(Int) | order(Span)

// Returns `reading` with this one call made as `model` makes it.
pub fn with_call(take reading: Reading, call: Call, model: Reading) -> Reading {
  match call {
    :order(span) => return with_order(reading, span, model)
    :observed(number, observation) => {
      is_seen = model.entry(number).seen.has(observation)
      reading.observe(reading.position_of(number), observation, is_seen)
    }
    :joined(number) =>
      reading.set_joined(reading.position_of(number), model.entry(number).joins_next)
  }

  reading
}

// Puts a stretch of skills in the model's order. They keep their observations, and two that were
// already neighbors stay joined or split. New neighbors are grouped as the model has them.
pub fn with_order(reading: Reading, span: Span, model: Reading) -> Reading {
  require span.to <= model.entries.size and reading.entries.size == model.entries.size
  claim result.entries.size == reading.entries.size
  claim every at in 0..span.from {
    result.entries[at].performance == reading.entries[at].performance
  }

  claim every at in span.from..span.to {
    result.entries[at].performance == model.entries[at].performance
  }

  var list = List.filled_by(reading.entries.size, at => {
    if span.from <= at < span.to { placed_at(at, reading, model) } else { reading.entries[at] }
  })

  if span.from > 0 {
    list[span.from - 1].joins_next = model.entries[span.from - 1].joins_next
  }

  Reading(list)
}

fn placed_at(at: Size, reading: Reading, model: Reading) -> Entry {
  wanted = model.entries[at]
  was_at = reading.position_of(wanted.number())
  own = reading.entries[was_at]
  keeps_neighbor = reading.entries.get(was_at + 1)?.number() == model.entries.get(at + 1)?.number()
  Entry {
    performance: wanted.performance,
    seen: own.seen,
    joins_next: if keeps_neighbor { own.joins_next } else { wanted.joins_next },
  }
}
