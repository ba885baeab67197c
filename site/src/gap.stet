// Traces the gap between two start values to the calls that cause it.
//
// What's listed, and for how much, comes from the two readings alone. A reading that mixes the
// judges' calls can have a repeat or a bonus that neither gave, so it only decides who's charged.
import ./calls { Call, agree_at, differ_on, settles }
import ./credits { Credit, differences_between, paid, too_many_tenths }
import ./entries { Entry, Observation }
import ./readings { Reading, Span, have_same_skills }
import ./scoring { start_value }

part proofs/gap

// `credits` has the tenths that she gains or loses, for each credit that's charged to the call.
pub type Charge {
  pub readonly call: Call,
  pub readonly tenths: Int,
  pub readonly credits: Map<Credit, Int>,
}
  claim @tenths == @credits.values().sum()

fn Charge.add(edit self, credit: Credit, tenths: Int) {
  proved require not @credits.has(credit)

  @credits[credit] = tenths
  @tenths = @tenths.checked_add(tenths) else too_many_tenths()
}

pub fn charges_of(mine: Reading, theirs: Reading) -> List<Charge> {
  proved require have_same_skills(mine, theirs)
  claim never panics except [too_many_tenths]
  claim result.sum(charge => charge.tenths) == start_value(mine) - start_value(theirs)

  // A credit is listed once if the two readings pay it differently, and otherwise not at all.
  claim every credit: Credit {
    result.count(charge => charge.credits.has(credit))
      == if paid(mine, credit) == paid(theirs, credit) { 0 } else { 1 }
  }

  // It's listed for exactly that difference.
  claim every charge in result {
    every credit, tenths in charge.credits { tenths == paid(mine, credit) - paid(theirs, credit) }
  }

  // There's one charge for each call on which the judges differ, and none for any other.
  claim lists_disputes(result.map(charge => charge.call), mine, theirs)
  claim result.is_empty() == (mine == theirs)

  // A skill's difficulty goes to the call that it was missed, or else to its own downgrade, if the
  // judges differ on those.
  claim every charge in result { charge.defers_to_own_calls(mine, theirs) }

  // The order comes first, then the missed skills, and then the rest.
  claim is_in_stages(result.map(charge => charge.call))

  // An observation on a skill that either judge missed is charged with nothing.
  claim every charge in result {
    charge.credits.is_empty() or not is_idle(charge.call, mine, theirs)
  }

  // A bonus for a skill that either judge missed is never blamed on a grouping or an observation.
  claim every charge in result {
    every credit, _ in charge.credits {
      not is_unseen_bonus(credit, mine, theirs)
        or (charge.call is :order(_) | :observed(_, :missed))
    }
  }

  disputed = disputes_between(mine, theirs)
  proof calls.disputes_are_mutual(mine, theirs)
  (my_leads, their_leads) = (leads(mine, theirs, disputed), leads(theirs, mine, disputed))
  var charges = disputed.map(call => Charge { call, tenths: 0, credits: Map() })
  differences = differences_between(theirs, mine)
  for credit, tenths in differences {
    invariant charges.map(charge => charge.call) == disputed
    invariant every charge in charges { charge.defers_to_own_calls(mine, theirs) }
    invariant every charge in charges {
      every it, _ in charge.credits { is_fair(charge.call, it, mine, theirs) }
    }

    invariant charges.sum(charge => charge.tenths) + _rest.entry_list().sum(it => it.value)
      == differences.values().sum()
    invariant every it: Credit {
      charges.count(charge => charge.credits.has(it))
        == if differences.has(it) and not _rest.has(it) { 1 } else { 0 }
    }

    at = call_to_charge(credit, disputed, if tenths > 0 { my_leads } else { their_leads })
    prove charges.count(charge => charge.credits.has(credit)) == 0
    prove charges[at].call == disputed[at]
    prove may_take(disputed[at], credit, mine, theirs)
    prove is_fair(disputed[at], credit, mine, theirs) by {
      if tenths > 0 {
        charges_fairly(at, credit, disputed, my_leads, mine, theirs)
      } else {
        charges_fairly(at, credit, disputed, their_leads, theirs, mine)
      }
    }

    charges[at].add(credit, tenths)
  }

  charges
}

// The calls on which the judges differ, in the order of their cards.
pub fn disputes_between(mine: Reading, theirs: Reading) -> List<Call> {
  proved require have_same_skills(mine, theirs)
  claim never panics
  claim lists_disputes(result, mine, theirs) and is_in_stages(result)
  claim result.is_empty() == (mine == theirs)

  // The trail goes skill by skill, and the sort keeps that order within each stage.
  disputed = trail_to(mine, theirs).made.sorted_by(stage_of)
  proof calls.disputes_are_mutual(mine, theirs)
  prove disputed.is_empty() == (mine == theirs) by {
    if disputed.is_empty() {
      calls.agree_if_undisputed(mine, theirs)
    } else {
      prove differ_on(disputed[0], mine, theirs)
      calls.undisputed_if_equal(mine, theirs)
    }
  }

  disputed
}

// The cards begin with the order and the missed skills, since the other calls rest on those.
table stage_of(call: Call) -> Int {
  :order(_)             => 0
  :observed(_, :missed) => 1
  else                  => 2
}

// Whether this charge leaves each skill's difficulty to that skill's own call, where it has one.
spec fn Charge.defers_to_own_calls(self, mine: Reading, theirs: Reading) -> Bool {
  every credit, _ in @credits { may_take(@call, credit, mine, theirs) }
}

spec fn may_take(call: Call, credit: Credit, mine: Reading, theirs: Reading) -> Bool {
  opaque

  :difficulty(number) = credit else return true
  (missed, downgrade) = (Call.observed(number, :missed), Call.observed(number, :short))
  if differ_on(missed, mine, theirs) { return call == missed }
  call == downgrade or not differ_on(downgrade, mine, theirs)
}

// Whether this call is about an observation on a skill that either judge missed.
spec fn is_idle(call: Call, one: Reading, other: Reading) -> Bool {
  :observed(number, it) = call else return false
  it != :missed and (one.has_missed(number) or other.has_missed(number))
}

spec fn is_unseen_bonus(credit: Credit, one: Reading, other: Reading) -> Bool {
  :bonus(first, second) = credit else return false
  one.has_missed(first)
    or one.has_missed(second)
    or other.has_missed(first)
    or other.has_missed(second)
}

// Whether these are the calls on which two readings differ, each once, in whatever order.
pub spec fn lists_disputes(listed: [Call], one: Reading, other: Reading) -> Bool {
  every call: Call { listed.count_of(call) == Int(differ_on(call, one, other)) }
}

pub spec fn is_in_stages(disputed: [Call]) -> Bool {
  opaque

  every later in 0..disputed.size {
    every earlier in 0..later {
      match disputed[later] {
        :order(_) => disputed[earlier] is :order(_)
        :observed(_, :missed) => disputed[earlier] is :order(_) | :observed(_, :missed)
        else => true
      }
    }
  }
}

// How much more `one` pays for each credit than `other`, after it takes each of the calls in turn.
fn leads(one: Reading, other: Reading, disputed: [Call]) -> List<Map<Credit, Int>> {
  proved require have_same_skills(one, other) and lists_disputes(disputed, one, other)
  proved require is_in_stages(disputed)
  claim never panics except [too_many_tenths]
  claim result.size == disputed.size
  claim if result.last() is some(last) {
    every credit: Credit { (last.get(credit) else 0) == 0 }
  }

  claim respects_missed(result, disputed, one, other)

  var reached = one, found = List<Map<Credit, Int>>()
  for done, call in disputed {
    // She has taken the calls of the cards above, and no others.
    invariant have_same_skills(reached, other) and has_taken(done, disputed, reached, one, other)
    invariant found.size == done
    invariant every it: Credit {
      lead_before(done, it, found, one, other) == paid(reached, it) - paid(other, it)
    }

    invariant every at in 0..done { spares_notes(disputed[at], at, found, one, other) }
    invariant every at in 0..done { ends_bonuses(disputed[at], found[at], other) }

    spec before = reached
    proof call_is_ready(done, disputed, reached, one, other)
    reached = with_pictured_call(reached, call, other)
    proof call_is_taken(done, disputed, before, reached, one, other)
    lead = differences_between(other, reached)
    proof missed_ends_bonuses(call, lead, before, reached, other)
    found.push(lead)
  }

  // Every call has been taken, so the readings now agree.
  proof all_are_taken(disputed, reached, one, other)
  found
}

// Takes a card's call as the rule pictures it, where a Missed call brings that skill's
// observations.
fn with_pictured_call(take reading: Reading, call: Call, model: Reading) -> Reading {
  proved require have_same_skills(reading, model) and can_take(call, reading, model)
  claim never panics
  claim have_same_skills(result, model) and takes_pictured_call(call, old reading, result, model)
  claim if is_spent(call, old reading, model) {
    scoring.differ_idly(result.entries, (old reading).entries)
  }

  :observed(number, own) = call else return calls.with_call(reading, call, model)
  spec before = reading
  for done, it in Observation.all {
    invariant have_same_skills(reading, model)
    invariant every other: Call {
      differ_on(other, reading, model)
        == (differ_on(other, before, model)
          and not (goes_with(other, call) and other is :observed(_, taken) and Int(taken) < done))
    }

    differs = reading.entry(number).seen.has(it) != model.entry(number).seen.has(it)
    if differs and (it == own or own == :missed) {
      reading = calls.with_call(reading, :observed(number, it), model)
    }
  }

  reading
}

// A skill's difficulty goes to the call that it was missed, or else to its own downgrade. Failing
// those, a credit goes to the first call that ends the lead of the judge who pays more for it.
fn call_to_charge(credit: Credit, disputed: [Call], lead_after: [Map<Credit, Int>]) -> Size {
  proved require lead_after.size == disputed.size
  proved require lead_after.last() is some(last) and (last.get(credit) else 0) == 0
  claim never panics
  claim result < disputed.size
  claim if credit is :difficulty(number) {
    (missed, downgrade) = (Call.observed(number, :missed), Call.observed(number, :short))
    if disputed.has(missed) {
      disputed[result] == missed
    } else {
      disputed[result] == downgrade or not disputed.has(downgrade)
    }
  }

  claim is_own_call(disputed[result], credit) or first_ends_lead(result, credit, lead_after)

  if credit is :difficulty(number) {
    if disputed.find(:observed(number, :missed)) is some(own) { return own }
    if disputed.find(:observed(number, :short)) is some(own) { return own }
  }

  lead_after.find_where(lead => (lead.get(credit) else 0) <= 0)
    else panic("the readings still differ after every call")
}

// Finds the calls by making them in the colleague's reading, until it has become her own.
fn trail_to(mine: Reading, theirs: Reading) -> Trail {
  proved require have_same_skills(mine, theirs)
  claim never panics
  claim result.reached == mine
  claim lists_disputes(result.made, theirs, mine)

  var trail = Trail { start: proof_only(theirs), goal: mine, reached: theirs }
  trail.take_order()
  for at in 0..mine.entries.size {
    invariant every done in 0..at { trail.reached.entries[done] == mine.entries[done] }

    trail.take_calls_at(at)
  }

  proof calls.undisputed_if_equal(trail.reached, trail.goal)
  trail
}

type Trail { start: ProofOnly<Reading>, goal: Reading, reached: Reading, made: List<Call> = [] }
  claim have_same_skills(@reached, @goal)
  // Each call that was in dispute at the start has been made once, or else is still to be made.
  claim every call: Call {
    @made.count_of(call) + Int(differ_on(call, @reached, @goal))
      == Int(differ_on(call, @start, @goal))
  }

fn Trail.advance(edit self, call: Call) {
  proved require differ_on(call, @reached, @goal)
  claim never panics

  @made.push(call)
  @reached = calls.with_call(@reached, call, @goal)
}

// Each run of skills that are out of place is one call.
fn Trail.take_order(edit self) {
  claim @reached.performed() == @goal.performed()

  size = @goal.entries.size
  var from = 0
  for at in 0..=size {
    invariant every done in 0..min(from, size) {
      @reached.entries[done].performance == @goal.entries[done].performance
    }

    // The run so far follows a skill that's in place, and has none that is.
    invariant agree_at(from - 1, @reached, @goal)
    invariant every inside in from..at { not agree_at(inside, @reached, @goal) }

    if at < size and not is_in_place(at, @reached, @goal) { continue }
    if from < at { @advance(:order(Span { from, to: at })) }
    from = at + 1
  }
}

// Whether both readings have the same skill here, and the same ones somewhere before it.
fn is_in_place(at: Size, one: Reading, other: Reading) -> Bool {
  proved require at < one.entries.size and have_same_skills(one, other)
  claim never panics
  claim result == agree_at(at, one, other) by {
    // If all that's before it in one reading is before it in the other, there's no room for more.
    if result {
      pigeonhole_in_range(one.entries[..at], entry => other.index_of(entry.number()), 0, at)
    }
  }

  one.entries[at].performance == other.entries[at].performance
    and one.entries[..at].all(entry => other.position_of(entry.number()) < at)
}

// The stricter calls go first. So if one judge has a pause where the other has a step, the trace
// never passes through a connection that neither of them gave.
fn Trail.take_calls_at(edit self, at: Size) {
  proved require at < @goal.entries.size and @reached.performed() == @goal.performed()
  claim differs_only_at(at, @reached, old @reached)
  claim @reached.entries[at] == @goal.entries[at]

  is_joined = @goal.entries[at].joins_next
  @take_observations(at, true)
  if not is_joined { @take_joined(at) }
  @take_observations(at, false)
  if is_joined { @take_joined(at) }
}

fn Trail.take_joined(edit self, at: Size) {
  proved require at < @goal.entries.size and @reached.performed() == @goal.performed()
  claim differs_only_at(at, @reached, old @reached)
  claim @reached.entries[at]
    == Entry { ..(old @reached).entries[at], joins_next: @goal.entries[at].joins_next }

  wanted = @goal.entries[at]
  prove @reached.entries[at].performance == wanted.performance
  prove @reached.index_of(wanted.number()) == at and @goal.index_of(wanted.number()) == at
  if @reached.entries[at].joins_next != wanted.joins_next { @advance(:joined(wanted.number())) }
}

// Adds the observations that the goal has, or removes those that it hasn't.
fn Trail.take_observations(edit self, at: Size, is_seen: Bool) {
  proved require at < @goal.entries.size and @reached.performed() == @goal.performed()
  spec before = (old @reached).entries[at]
  claim differs_only_at(at, @reached, old @reached)
  claim @reached.entries[at].joins_next == before.joins_next
  claim every it: Observation {
    @reached.entries[at].seen.has(it)
      == if @goal.entries[at].seen.has(it) == is_seen { is_seen } else { before.seen.has(it) }
  }

  wanted = @goal.entries[at]
  for done, observation in Observation.all {
    invariant every it: Observation {
      @reached.entries[at].seen.has(it)
        == if Int(it) < done and wanted.seen.has(it) == is_seen {
          is_seen
        } else {
          before.seen.has(it)
        }
    }

    if wanted.seen.has(observation) == is_seen { @take_observation(at, observation) }
  }
}

fn Trail.take_observation(edit self, at: Size, observation: Observation) {
  proved require at < @goal.entries.size and @reached.performed() == @goal.performed()
  spec before = (old @reached).entries[at]
  claim differs_only_at(at, @reached, old @reached)
  claim @reached.entries[at].joins_next == before.joins_next
  claim every it: Observation {
    @reached.entries[at].seen.has(it)
      == if it == observation { @goal.entries[at].seen.has(it) } else { before.seen.has(it) }
  }

  wanted = @goal.entries[at]
  prove @reached.entries[at].performance == wanted.performance
  prove @reached.index_of(wanted.number()) == at and @goal.index_of(wanted.number()) == at
  if @reached.entries[at].seen.has(observation) != wanted.seen.has(observation) {
    @advance(:observed(wanted.number(), observation))
  }
}

spec fn differs_only_at(at: Int, one: Reading, other: Reading) -> Bool {
  one.performed() == other.performed()
    and every i in 0..one.entries.size { i == at or one.entries[i] == other.entries[i] }
}
