// Traces the gap between two start values to the calls that cause it.
//
// What's listed, and for how much, comes from the two readings alone. A reading that mixes the
// judges' calls can have a repeat or a bonus that neither gave, so it only decides who's charged.
import ./calls { Call, differ_on }
import ./credits { Credit, differences_between, paid, too_many_tenths }
import ./disputes { disputes_between, is_in_stages, lists_disputes }
import ./entries { Observation }
import ./readings { Reading, have_same_skills }
import ./scoring { start_value }

part proofs/gap

// `credits` has the tenths that she gains or loses, for each credit that's charged to the call.
pub type Charge {
  pub readonly call: Call,
  pub readonly tenths: Int,
  pub readonly credits: Map<Credit, Int>,
}
  claim @tenths == @credits.values().sum()

fn Charge.add(edit self, credit: Credit, tenths: Int) {
  proved require not @credits.has(credit)

  @credits[credit] = tenths
  @tenths = @tenths.checked_add(tenths) else too_many_tenths()
}

pub fn charges_of(mine: Reading, theirs: Reading) -> List<Charge> {
  proved require have_same_skills(mine, theirs)
  claim never panics except [too_many_tenths]
  claim result.sum(charge => charge.tenths) == start_value(mine) - start_value(theirs)

  // A credit is listed once if the two readings pay it differently, and otherwise not at all.
  claim every credit: Credit {
    result.count(charge => charge.credits.has(credit))
      == if paid(mine, credit) == paid(theirs, credit) { 0 } else { 1 }
  }

  // It's listed for exactly that difference.
  claim every charge in result {
    every credit, tenths in charge.credits { tenths == paid(mine, credit) - paid(theirs, credit) }
  }

  // There's one charge for each call on which the judges differ, and none for any other.
  claim lists_disputes(result.map(charge => charge.call), mine, theirs)
  claim result.is_empty() == (mine == theirs)

  // A skill's difficulty goes to the call that it was missed, or else to its own downgrade, if the
  // judges differ on those.
  claim every charge in result { charge.defers_to_own_calls(mine, theirs) }

  // The order comes first, then the missed skills, and then the rest.
  claim is_in_stages(result.map(charge => charge.call))

  // An observation on a skill that either judge missed is charged with nothing.
  claim every charge in result {
    charge.credits.is_empty() or not is_idle(charge.call, mine, theirs)
  }

  // A bonus for a skill that either judge missed is never blamed on a grouping or an observation.
  claim every charge in result {
    every credit, _ in charge.credits {
      not is_unseen_bonus(credit, mine, theirs)
        or (charge.call is :order(_) | :observed(_, :missed))
    }
  }

  disputed = disputes_between(mine, theirs)
  proof calls.disputes_are_mutual(mine, theirs)
  (my_leads, their_leads) = (leads(mine, theirs, disputed), leads(theirs, mine, disputed))
  var charges = disputed.map(call => Charge { call, tenths: 0, credits: Map() })
  differences = differences_between(theirs, mine)
  for credit, tenths in differences {
    invariant charges.map(charge => charge.call) == disputed
    invariant every charge in charges { charge.defers_to_own_calls(mine, theirs) }
    invariant every charge in charges {
      every it, _ in charge.credits { is_fair(charge.call, it, mine, theirs) }
    }

    invariant charges.sum(charge => charge.tenths) + _rest.entry_list().sum(it => it.value)
      == differences.values().sum()
    invariant every it: Credit {
      charges.count(charge => charge.credits.has(it))
        == if differences.has(it) and not _rest.has(it) { 1 } else { 0 }
    }

    at = call_to_charge(credit, disputed, if tenths > 0 { my_leads } else { their_leads })
    prove charges.count(charge => charge.credits.has(credit)) == 0
    prove charges[at].call == disputed[at]
    prove may_take(disputed[at], credit, mine, theirs)
    prove is_fair(disputed[at], credit, mine, theirs) by {
      if tenths > 0 {
        charges_fairly(at, credit, disputed, my_leads, mine, theirs)
      } else {
        charges_fairly(at, credit, disputed, their_leads, theirs, mine)
      }
    }

    charges[at].add(credit, tenths)
  }

  charges
}

// Whether this charge leaves each skill's difficulty to that skill's own call, where it has one.
spec fn Charge.defers_to_own_calls(self, mine: Reading, theirs: Reading) -> Bool {
  every credit, _ in @credits { may_take(@call, credit, mine, theirs) }
}

spec fn may_take(call: Call, credit: Credit, mine: Reading, theirs: Reading) -> Bool {
  opaque

  :difficulty(number) = credit else return true
  (missed, downgrade) = (Call.observed(number, :missed), Call.observed(number, :short))
  if differ_on(missed, mine, theirs) { return call == missed }
  call == downgrade or not differ_on(downgrade, mine, theirs)
}

// Whether this call is about an observation on a skill that either judge missed.
spec fn is_idle(call: Call, one: Reading, other: Reading) -> Bool {
  :observed(number, it) = call else return false
  it != :missed and (one.has_missed(number) or other.has_missed(number))
}

spec fn is_unseen_bonus(credit: Credit, one: Reading, other: Reading) -> Bool {
  :bonus(first, second) = credit else return false
  one.has_missed(first)
    or one.has_missed(second)
    or other.has_missed(first)
    or other.has_missed(second)
}

// How much more `one` pays for each credit than `other`, after it takes each of the calls in turn.
fn leads(one: Reading, other: Reading, disputed: [Call]) -> List<Map<Credit, Int>> {
  proved require have_same_skills(one, other) and lists_disputes(disputed, one, other)
  proved require is_in_stages(disputed)
  claim never panics except [too_many_tenths]
  claim result.size == disputed.size
  claim if result.last() is some(last) {
    every credit: Credit { (last.get(credit) else 0) == 0 }
  }

  claim respects_missed(result, disputed, one, other)

  var reached = one, found = List<Map<Credit, Int>>()
  for done, call in disputed {
    // She has taken the calls of the cards above, and no others.
    invariant have_same_skills(reached, other) and has_taken(done, disputed, reached, one, other)
    invariant found.size == done
    invariant every it: Credit {
      lead_before(done, it, found, one, other) == paid(reached, it) - paid(other, it)
    }

    invariant every at in 0..done { spares_notes(disputed[at], at, found, one, other) }
    invariant every at in 0..done { ends_bonuses(disputed[at], found[at], other) }

    spec before = reached
    proof call_is_ready(done, disputed, reached, one, other)
    reached = with_pictured_call(reached, call, other)
    proof call_is_taken(done, disputed, before, reached, one, other)
    lead = differences_between(other, reached)
    proof missed_ends_bonuses(call, lead, before, reached, other)
    found.push(lead)
  }

  // Every call has been taken, so the readings now agree.
  proof all_are_taken(disputed, reached, one, other)
  found
}

// Takes a card's call as the rule pictures it, where a Missed call brings that skill's
// observations.
fn with_pictured_call(take reading: Reading, call: Call, model: Reading) -> Reading {
  proved require have_same_skills(reading, model) and can_take(call, reading, model)
  claim never panics
  claim have_same_skills(result, model) and takes_pictured_call(call, old reading, result, model)
  claim if is_spent(call, old reading, model) {
    scoring.differ_idly(result.entries, (old reading).entries)
  }

  :observed(number, own) = call else return calls.with_call(reading, call, model)
  spec before = reading
  for done, it in Observation.all {
    invariant have_same_skills(reading, model)
    invariant every other: Call {
      differ_on(other, reading, model)
        == (differ_on(other, before, model)
          and not (goes_with(other, call) and other is :observed(_, taken) and Int(taken) < done))
    }

    differs = reading.entry(number).seen.has(it) != model.entry(number).seen.has(it)
    if differs and (it == own or own == :missed) {
      reading = calls.with_call(reading, :observed(number, it), model)
    }
  }

  reading
}

// A skill's difficulty goes to the call that it was missed, or else to its own downgrade. Failing
// those, a credit goes to the first call that ends the lead of the judge who pays more for it.
fn call_to_charge(credit: Credit, disputed: [Call], lead_after: [Map<Credit, Int>]) -> Size {
  proved require lead_after.size == disputed.size
  proved require lead_after.last() is some(last) and (last.get(credit) else 0) == 0
  claim never panics
  claim result < disputed.size
  claim if credit is :difficulty(number) {
    (missed, downgrade) = (Call.observed(number, :missed), Call.observed(number, :short))
    if disputed.has(missed) {
      disputed[result] == missed
    } else {
      disputed[result] == downgrade or not disputed.has(downgrade)
    }
  }

  claim is_own_call(disputed[result], credit) or first_ends_lead(result, credit, lead_after)

  if credit is :difficulty(number) {
    if disputed.find(:observed(number, :missed)) is some(own) { return own }
    if disputed.find(:observed(number, :short)) is some(own) { return own }
  }

  lead_after.find_where(lead => (lead.get(credit) else 0) <= 0)
    else panic("the readings still differ after every call")
}
