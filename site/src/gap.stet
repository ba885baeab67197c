// Traces the gap between two start values to the calls that cause it.
//
// The trace starts from the colleague's reading, and makes the judge's own calls in it one at a
// time, scoring it afresh after each, until it has become her reading.
import ./calls { Call }
import ./effects { Source, effects_between, paid }
import ./entries { Entry, Observation, Seen }
import ./readings { Reading, Span }
import ./scoring { start_value }

// `effects` has the tenths that the call gains or loses, for each credit that it changes.
pub type Cause {
  pub readonly call: Call,
  pub readonly tenths: Int,
  pub readonly effects: Map<Source, Int>,
}
  claim @tenths == @effects.values().sum()

// Both readings have to be of the same skills.
pub fn causes_of(mine: Reading, theirs: Reading) -> List<Cause> {
  require mine.entries.size == theirs.entries.size
  claim result.sum(cause => cause.tenths) == start_value(mine) - start_value(theirs)

  // A credit is listed once if the two readings pay it differently, and otherwise not at all.
  claim every source: Source {
    result.count(cause => cause.effects.has(source))
      == if paid(mine, source) == paid(theirs, source) { 0 } else { 1 }
  }

  // It's listed for exactly that difference.
  claim every cause in result {
    every source, tenths in cause.effects { tenths == paid(mine, source) - paid(theirs, source) }
  }

  var trail = Trail { start: theirs, reached: theirs }
  trail.take_order(mine)
  for at in 0..mine.entries.size {
    invariant trail.start == theirs and trail.reached.performed() == mine.performed()
    invariant every done in 0..at { trail.reached.entries[done] == mine.entries[done] }

    trail.take_calls_at(at, mine)
  }

  prove trail.reached == mine
  trail.causes
}

type Trail { start: Reading, reached: Reading, causes: List<Cause> = [] }
  claim @causes.sum(cause => cause.tenths) == start_value(@reached) - start_value(@start)

fn Trail.advance(edit self, call: Call, take next: Reading) {
  claim @reached == next and @start == old @start

  tenths = start_value(next) - start_value(@reached)
  @causes.push(Cause { call, tenths, effects: effects_between(@reached, next) })
  @reached = next
}

// Each run of skills that are out of place is one call.
fn Trail.take_order(edit self, mine: Reading) {
  require @reached.entries.size == mine.entries.size
  claim @reached.performed() == mine.performed() and @start == old @start

  var from = 0
  for at in 0..=mine.entries.size {
    invariant 0 <= from <= at and (at <= mine.entries.size or from == at)
    invariant @reached.entries.size == mine.entries.size and @start == old @start
    invariant every done in 0..min(from, mine.entries.size) {
      @reached.entries[done].performance == mine.entries[done].performance
    }

    if at < mine.entries.size and not is_in_place(at, @reached, mine) { continue }
    if from < at {
      span = Span { from, to: at }
      @advance(:order(span), calls.with_order(@reached, span, mine))
    }

    from = at + 1
  }
}

// Whether both readings have the same skill here, and the same ones somewhere before it.
fn is_in_place(at: Size, one: Reading, other: Reading) -> Bool {
  one.entries[at].performance == other.entries[at].performance
    and one.entries[..at].all(entry => other.position_of(entry.number()) < at)
}

// The stricter calls go first. So if one judge has a pause where the other has a step, the trace
// never passes through a connection that neither of them gave.
fn Trail.take_calls_at(edit self, at: Size, mine: Reading) {
  proved require at < mine.entries.size and @reached.performed() == mine.performed()
  claim @start == old @start and differs_only_at(at, @reached, old @reached)
  claim @reached.entries[at] == mine.entries[at]

  entry = mine.entries[at]
  @take_observations(at, entry.seen, true)
  if not entry.joins_next { @take_joined(at, false) }
  @take_observations(at, entry.seen, false)
  if entry.joins_next { @take_joined(at, true) }
}

fn Trail.take_joined(edit self, at: Size, is_joined: Bool) {
  claim @start == old @start and differs_only_at(at, @reached, old @reached)
  claim @reached.entries[at] == Entry { ..(old @reached).entries[at], joins_next: is_joined }

  if @reached.entries[at].joins_next == is_joined { return }
  var next = @reached
  next.set_joined(at, is_joined)
  @advance(:joined(next.entries[at].number()), next)
}

// Adds the observations that `wanted` has, or removes those that it hasn't.
fn Trail.take_observations(edit self, at: Size, wanted: Seen, is_seen: Bool) {
  require at < @reached.entries.size
  spec before = (old @reached).entries[at]
  claim @start == old @start and differs_only_at(at, @reached, old @reached)
  claim @reached.entries[at].joins_next == before.joins_next
  claim every it: Observation {
    @reached.entries[at].seen.has(it)
      == if wanted.has(it) == is_seen { is_seen } else { before.seen.has(it) }
  }

  for done, observation in Observation.all {
    invariant every it: Observation {
      @reached.entries[at].seen.has(it)
        == if Int(it) < done and wanted.has(it) == is_seen { is_seen } else { before.seen.has(it) }
    }

    if wanted.has(observation) != is_seen or @reached.entries[at].seen.has(observation) == is_seen {
      continue
    }

    var next = @reached
    next.observe(at, observation, is_seen)
    @advance(:observed(next.entries[at].number(), observation), next)
  }
}

spec fn differs_only_at(at: Int, one: Reading, other: Reading) -> Bool {
  one.performed() == other.performed()
    and every i in 0..one.entries.size { i == at or one.entries[i] == other.entries[i] }
}
