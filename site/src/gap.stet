// Traces the gap between two start values to the calls that cause it.
//
// What's listed, and for how much, comes from the two readings alone. A reading that mixes the
// judges' calls can have a repeat or a bonus that neither gave, so it only decides who's charged.
import ./calls { Call }
import ./effects { Source, effects_between, paid }
import ./entries { Entry, Observation, Seen }
import ./readings { Reading, Span, have_same_skills }
import ./scoring { start_value }

// `effects` has the tenths that she gains or loses, for each credit that's charged to the call.
pub type Cause {
  pub readonly call: Call,
  pub readonly tenths: Int,
  pub readonly effects: Map<Source, Int>,
}
  claim @tenths == @effects.values().sum()

fn Cause.charge(edit self, source: Source, tenths: Int) {
  proved require not @effects.has(source)

  @effects[source] = tenths
  @tenths += tenths
}

pub fn causes_of(mine: Reading, theirs: Reading) -> List<Cause> {
  proved require have_same_skills(mine, theirs)
  claim result.sum(cause => cause.tenths) == start_value(mine) - start_value(theirs)

  // A credit is listed once if the two readings pay it differently, and otherwise not at all.
  claim every source: Source {
    result.count(cause => cause.effects.has(source))
      == if paid(mine, source) == paid(theirs, source) { 0 } else { 1 }
  }

  // It's listed for exactly that difference.
  claim every cause in result {
    every source, tenths in cause.effects { tenths == paid(mine, source) - paid(theirs, source) }
  }

  disputed = trail_to(mine, theirs).made
  (my_leads, their_leads) = (leads(mine, theirs, disputed), leads(theirs, mine, disputed))
  var causes = disputed.map(call => Cause { call, tenths: 0, effects: Map() })
  differences = effects_between(theirs, mine)
  for source, tenths in differences {
    invariant causes.sum(cause => cause.tenths) + _rest.entry_list().sum(it => it.value)
      == differences.values().sum()
    invariant every it: Source {
      causes.count(cause => cause.effects.has(it))
        == if differences.has(it) and not _rest.has(it) { 1 } else { 0 }
    }

    invariant every cause in causes {
      every it, amount in cause.effects { differences.get(it) == amount }
    }

    at = call_to_charge(source, disputed, if tenths > 0 { my_leads } else { their_leads })
    causes[at].charge(source, tenths)
  }

  causes
}

// How much more `one` pays for each credit than `other`, after it takes each of the calls in turn.
fn leads(one: Reading, other: Reading, disputed: [Call]) -> List<Map<Source, Int>> {
  var reached = one, found = List<Map<Source, Int>>()
  for call in disputed {
    reached = calls.with_call(reached, call, other)
    found.push(effects_between(other, reached))
  }

  found
}

// A skill's difficulty goes to its own downgrade. Failing that, a credit goes to the first call
// that ends the lead of the judge who pays more for it.
fn call_to_charge(source: Source, disputed: [Call], lead_after: [Map<Source, Int>]) -> Size {
  if source is :difficulty(number) and disputed.find(:observed(number, :short)) is some(own) {
    return own
  }

  lead_after.find_where(lead => (lead.get(source) else 0) <= 0)
    else panic("the readings still differ after every call")
}

// Finds the calls by making them in the colleague's reading, until it has become her own.
fn trail_to(mine: Reading, theirs: Reading) -> Trail {
  require mine.entries.size == theirs.entries.size
  claim result.reached == mine

  var trail = Trail { reached: theirs }
  trail.take_order(mine)
  for at in 0..mine.entries.size {
    invariant every done in 0..at { trail.reached.entries[done] == mine.entries[done] }

    trail.take_calls_at(at, mine)
  }

  trail
}

type Trail { reached: Reading, made: List<Call> = [] }

fn Trail.advance(edit self, call: Call, take next: Reading) {
  claim @reached == next

  @made.push(call)
  @reached = next
}

// Each run of skills that are out of place is one call.
fn Trail.take_order(edit self, mine: Reading) {
  require @reached.entries.size == mine.entries.size
  claim @reached.performed() == mine.performed()

  var from = 0
  for at in 0..=mine.entries.size {
    invariant 0 <= from <= at and (at <= mine.entries.size or from == at)
    invariant every done in 0..min(from, mine.entries.size) {
      @reached.entries[done].performance == mine.entries[done].performance
    }

    if at < mine.entries.size and not is_in_place(at, @reached, mine) { continue }
    if from < at {
      span = Span { from, to: at }
      @advance(:order(span), calls.with_order(@reached, span, mine))
    }

    from = at + 1
  }
}

// Whether both readings have the same skill here, and the same ones somewhere before it.
fn is_in_place(at: Size, one: Reading, other: Reading) -> Bool {
  one.entries[at].performance == other.entries[at].performance
    and one.entries[..at].all(entry => other.position_of(entry.number()) < at)
}

// The stricter calls go first. So if one judge has a pause where the other has a step, the trace
// never passes through a connection that neither of them gave.
fn Trail.take_calls_at(edit self, at: Size, mine: Reading) {
  proved require at < mine.entries.size and @reached.performed() == mine.performed()
  claim differs_only_at(at, @reached, old @reached)
  claim @reached.entries[at] == mine.entries[at]

  entry = mine.entries[at]
  @take_observations(at, entry.seen, true)
  if not entry.joins_next { @take_joined(at, false) }
  @take_observations(at, entry.seen, false)
  if entry.joins_next { @take_joined(at, true) }
}

fn Trail.take_joined(edit self, at: Size, is_joined: Bool) {
  claim differs_only_at(at, @reached, old @reached)
  claim @reached.entries[at] == Entry { ..(old @reached).entries[at], joins_next: is_joined }

  if @reached.entries[at].joins_next == is_joined { return }
  var next = @reached
  next.set_joined(at, is_joined)
  @advance(:joined(next.entries[at].number()), next)
}

// Adds the observations that `wanted` has, or removes those that it hasn't.
fn Trail.take_observations(edit self, at: Size, wanted: Seen, is_seen: Bool) {
  require at < @reached.entries.size
  spec before = (old @reached).entries[at]
  claim differs_only_at(at, @reached, old @reached)
  claim @reached.entries[at].joins_next == before.joins_next
  claim every it: Observation {
    @reached.entries[at].seen.has(it)
      == if wanted.has(it) == is_seen { is_seen } else { before.seen.has(it) }
  }

  for done, observation in Observation.all {
    invariant every it: Observation {
      @reached.entries[at].seen.has(it)
        == if Int(it) < done and wanted.has(it) == is_seen { is_seen } else { before.seen.has(it) }
    }

    if wanted.has(observation) != is_seen or @reached.entries[at].seen.has(observation) == is_seen {
      continue
    }

    var next = @reached
    next.observe(at, observation, is_seen)
    @advance(:observed(next.entries[at].number(), observation), next)
  }
}

spec fn differs_only_at(at: Int, one: Reading, other: Reading) -> Bool {
  one.performed() == other.performed()
    and every i in 0..one.entries.size { i == at or one.entries[i] == other.entries[i] }
}
