// A judge's reading of a routine, and the only ways to change one.
//
// The skills are kept in one flat list, and a series is just a run of skills that each join the
// next. So splitting and joining flip a flag, and have no way to lose or move a skill.
import ./entries { Entry, Observation, Performance, Seen }
import ./skills { Skill }

pub type Reading { pub readonly entries: List<Entry> }
  claim @entries.is_empty() or not @entries[@entries.size - 1].joins_next

// The skills from position `from` up to, but not including, `to`.
pub data Span { from: Size, to: Size } where from < to

pub fn Span.one(at: Size) -> Span { Span { from: at, to: at + 1 } }
pub fn Span.size(self) -> Int { @to - @from }

// Which neighbor skills join when they're put down. Inside a series, they always join both.
pub type Attachment = apart | to_previous | to_next

pub fn Reading.new(entries: [Entry]) -> Reading {
  claim result.performed() == entries.map(entry => entry.performance)
  claim every at, entry in entries {
    result.entries[at] == Entry { ..entry, joins_next: entry.joins_next and at + 1 < entries.size }
  }

  var list: List<Entry> = entries
  if not list.is_empty() { list[list.size - 1].joins_next = false }
  Reading { entries: list }
}

// The skills, in the order that this judge has them.
pub fn Reading.performed(self) -> List<Performance> { @entries.map(entry => entry.performance) }

// Whether two readings have the same skills, each once, in whatever order.
pub spec fn have_same_skills(one: Reading, other: Reading) -> Bool {
  one.entries.size == other.entries.size and one.is_part_of(other) and other.is_part_of(one)
}

spec fn Reading.is_part_of(self, other: Reading) -> Bool {
  every at, entry in @entries {
    there = other.index_of(entry.number())
    @index_of(entry.number()) == at
      and there >= 0
      and other.entries[there].performance == entry.performance
  }
}

// Checks that, for readings that come from outside.
pub fn share_skills(one: Reading, other: Reading) -> Bool {
  claim never panics
  claim result == have_same_skills(one, other)

  one.entries.size == other.entries.size and one.is_found_in(other) and other.is_found_in(one)
}

fn Reading.is_found_in(self, other: Reading) -> Bool {
  claim never panics
  claim result == @is_part_of(other)

  for at, entry in @entries {
    there = other.entries.find_where(it => it.number() == entry.number()) else return false
    if @position_of(entry.number()) != at or other.entries[there].performance != entry.performance {
      return false
    }
  }

  true
}

// A skill's position, for claims. It's -1 if the reading hasn't that skill.
pub spec fn Reading.index_of(self, number: Int) -> Int {
  opaque

  claim result == -1 or (0 <= result < @entries.size and @entries[result].number() == number)
  claim every at, entry in @entries { entry.number() != number or 0 <= result <= at }

  @entries.find_where(entry => entry.number() == number) else -1
}

pub spec fn Reading.has_missed(self, number: Int) -> Bool {
  @index_of(number) >= 0 and @entries[@index_of(number)].seen.missed
}

// Rearranging a reading leaves it with the same skills as its colleague's.
pub proof fn rearranging_keeps_skills(after: Reading, before: Reading, other: Reading) {
  require is_permutation(after.performed(), before.performed()) and have_same_skills(before, other)
  claim have_same_skills(after, other)

  permutation_distinct(after.performed(), before.performed(), it => it.number)
  prove before.performed().all_distinct(it => it.number)
  prove every at, entry in before.entries { before.performed()[at] == entry.performance }
  prove after.is_part_of(before)
  prove before.is_part_of(after)
}

pub fn Reading.position_of(self, number: Int) -> Size {
  claim result == @index_of(number)

  @entries.find_where(entry => entry.number() == number)
    else panic("the skill is from another routine")
}

pub fn Reading.has_skill(self, number: Int) -> Bool { @entries.any(it => it.number() == number) }

pub fn Reading.entry(self, number: Int) -> Entry { @entries[@position_of(number)] }

pub fn Reading.joins_previous(self, at: Size) -> Bool { at > 0 and @entries[at - 1].joins_next }

// Whether these skills are a whole series, or one skill that stands alone.
pub spec fn Reading.is_group(self, span: Span) -> Bool {
  span.to <= @entries.size
    and not @joins_previous(span.from)
    and not @joins_previous(span.to)
    and every inside in span.from..span.to - 1 { @entries[inside].joins_next }
}

// The series that the skill at this position is in, or just that skill if it stands alone.
pub fn Reading.group_at(self, at: Size) -> Span {
  require at < @entries.size
  claim result.from <= at < result.to <= @entries.size
  claim every inside in result.from..result.to - 1 { @entries[inside].joins_next }
  claim not @joins_previous(result.from) and not @entries[result.to - 1].joins_next

  var from = at, last = at
  while @joins_previous(from) { from -= 1 }
  while @entries[last].joins_next { last += 1 }
  Span { from, to: last + 1 }
}

// Whether this is `before`, except that each skill from `from` up to `to` now joins the next, or
// now doesn't.
pub spec fn Reading.has_joins(self, before: Reading, from: Int, to: Int, is_joined: Bool) -> Bool {
  @entries.size == before.entries.size and every at, was in before.entries {
    @entries[at] == if from <= at < to { Entry { ..was, joins_next: is_joined } } else { was }
  }
}

// Joins the skill at this position to the next, or splits them.
pub fn Reading.set_joined(edit self, at: Size, is_joined: Bool) {
  require at + 1 < @entries.size

  // No skill is lost or moved, and each keeps its observations.
  claim @performed() == old @performed()
  claim every i in 0..@entries.size { @entries[i].seen == (old @entries)[i].seen }
  claim every i in 0..@entries.size {
    @entries[i].joins_next == if i == at { is_joined } else { (old @entries)[i].joins_next }
  }

  @entries[at].joins_next = is_joined
}

// Whether two readings have the same skills, in the same order and the same series.
pub spec fn Reading.is_grouped_as(self, other: Reading) -> Bool {
  @performed() == other.performed()
    and every i in 0..@entries.size { @entries[i].joins_next == other.entries[i].joins_next }
}

pub fn Reading.observe(edit self, at: Size, observation: Observation, is_seen: Bool) {
  require at < @entries.size
  claim @performed() == old @performed()
  claim @entries[at].seen.has(observation) == is_seen

  // No other observation changes, and nor does the grouping.
  claim @is_grouped_as(old self)
  claim every i in 0..@entries.size {
    every it: Observation {
      (i == at and it == observation) or @entries[i].seen.has(it) == (old @entries)[i].seen.has(it)
    }
  }

  @entries[at].seen.set(observation, is_seen)
}

// Whether these are the rows of `before`, with a new skill at this position. It's in a series only
// if it's between two of that series' skills.
pub spec fn Reading.is_with(self, before: Reading, skill: Skill, new: Int) -> Bool {
  0 <= new <= before.entries.size
    and @entries.size == before.entries.size + 1
    and @entries[new].performance.skill == skill
    and @entries[new].seen == Seen {}
    and @entries[new].joins_next == before.joins_previous(new)
    and every at, was in before.entries {
      @entries[if at < new { at } else { at + 1 }].is_alike(was)
    }
}

pub fn Reading.insert(edit self, at: Size, performance: Performance) {
  require at <= @entries.size
  claim @is_with(old self, performance.skill, at)

  @entries.insert(at, Entry { performance, joins_next: @joins_previous(at) })
}

// Whether this is `before` without the skill at this position. Its neighbors are in one series only
// if both were in its series.
pub spec fn Reading.is_without(self, before: Reading, gone: Int) -> Bool {
  0 <= gone < before.entries.size
    and @entries.size == before.entries.size - 1
    and every at, entry in @entries {
      was = before.entries[if at < gone { at } else { at + 1 }]
      entry
        == if at == gone - 1 and not before.entries[gone].joins_next {
          Entry { ..was, joins_next: false }
        } else {
          was
        }
    }
}

pub fn Reading.remove(edit self, at: Size) {
  require at < @entries.size
  claim @is_without(old self, at)

  if at > 0 and not @entries[at].joins_next { @entries[at - 1].joins_next = false }
  _ = @entries.remove(at)
}

// Where the skill at this position ends up, once `span` has moved to `gap`.
spec fn position_after(at: Int, span: Span, gap: Int) -> Int {
  if span.from <= at < span.to { return at + max(gap - span.to, 0) - max(span.from - gap, 0) }
  if gap <= at < span.from { return at + span.size() }
  if span.to <= at < gap { at - span.size() } else { at }
}

// Whether this is `before` with `span` moved to `gap`, where it joins the skill above it and the
// one below it just as the last two arguments say.
pub spec fn Reading.has_moved(
  self,
  before: Reading,
  span: Span,
  gap: Int,
  joins_above: Bool,
  joins_below: Bool,
) -> Bool {
  size = before.entries.size
  if @entries.size != size or span.to > size or not (0 <= gap <= size) { return false }
  top = position_after(span.from, span, gap)
  every was_at, was in before.entries {
    at = position_after(was_at, span, gap)
    @entries[at].performance == was.performance
      and @entries[at].seen == was.seen
      and @entries[at].joins_next
        == if at == top - 1 {
          joins_above
        } else if was_at == span.to - 1 {
          joins_below and at + 1 < size
        } else if was_at == span.from - 1 {
          // The series that it left closes up, if there was some of that on both sides.
          was.joins_next and before.joins_previous(span.to)
        } else {
          was.joins_next
        }
  }
}

// Moves some skills to `gap`, which counts the skills before that place as they stand now. The
// series that they leave closes up behind them.
pub fn Reading.move(edit self, span: Span, gap: Size, attachment: Attachment) {
  require span.to <= @entries.size and gap <= @entries.size
  claim is_permutation(@performed(), old @performed())

  // Every skill keeps its observations, and only the joins at the two places change.
  spec lands_inside = if span.from <= gap <= span.to {
    old @joins_previous(span.from) and old @joins_previous(span.to)
  } else {
    old @joins_previous(gap)
  }

  claim @has_moved(
    old self,
    span,
    gap,
    lands_inside or attachment == :to_previous,
    lands_inside or attachment == :to_next,
  )

  var lifted: List<Entry> = @entries[span.from..span.to]
  var rest = @entries[..span.from] + @entries[span.to..]
  if span.from > 0 and not @entries[span.to - 1].joins_next {
    rest[span.from - 1].joins_next = false
  }

  at = if gap >= span.to { gap - span.size() } else { min(gap, span.from) }
  is_inside_series = at > 0 and rest[at - 1].joins_next
  if at > 0 and attachment == :to_previous { rest[at - 1].joins_next = true }
  lifted[lifted.size - 1].joins_next = is_inside_series or attachment == :to_next
  self = Reading(rest[..at] + lifted + rest[at..])
}
