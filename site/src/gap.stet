// Charges each credit that two readings pay differently to one of the calls that they differ on.
//
// A skill's difficulty goes to the call that it was missed, or else to its own downgrade. For any
// other credit, picture the judge who pays more taking the other's calls, from the top card down.
// The first call that ends her lead on that credit is charged.
//
// What's listed, and for how much, comes from the two readings alone. A reading that mixes the
// judges' calls can have a repeat or a bonus that neither gave, so it only decides who's charged.
import ./calls { Call, differ_on }
import ./credits { Credit, differences_between, paid, too_many_tenths }
import ./disputes { disputes_between, is_in_stages, lists_disputes }
import ./entries { Observation }
import ./readings { Reading, have_same_skills }
import ./scoring { start_value }

part claims/gap
part proofs/gap

// `credits` has the tenths that she gains or loses, for each credit that's charged to the call.
pub type Charge {
  pub readonly call: Call,
  pub readonly tenths: Int,
  pub readonly credits: Map<Credit, Int>,
}
  claim @tenths == @credits.values().sum()

fn Charge.add(edit self, credit: Credit, tenths: Int) {
  proved require not @credits.has(credit)

  @credits[credit] = tenths
  @tenths = @tenths.checked_add(tenths) else too_many_tenths()
}

// The charging rule. `lead_after` has the leads of the judge who pays more for this credit.
fn call_to_charge(credit: Credit, disputed: [Call], lead_after: [Map<Credit, Int>]) -> Size {
  proved require lead_after.size == disputed.size
  proved require lead_after.last() is some(last) and (last.get(credit) else 0) == 0
  claim never panics
  claim result < disputed.size
  claim if credit is :difficulty(number) {
    (missed, downgrade) = (Call.observed(number, :missed), Call.observed(number, :short))
    if disputed.has(missed) {
      disputed[result] == missed
    } else {
      disputed[result] == downgrade or not disputed.has(downgrade)
    }
  }

  claim is_own_call(disputed[result], credit) or first_ends_lead(result, credit, lead_after)

  if credit is :difficulty(number) {
    if disputed.find(:observed(number, :missed)) is some(own) { return own }
    if disputed.find(:observed(number, :short)) is some(own) { return own }
  }

  lead_after.find_where(lead => (lead.get(credit) else 0) <= 0)
    else panic("the readings still differ after every call")
}

pub fn charges_of(mine: Reading, theirs: Reading) -> List<Charge> {
  proved require have_same_skills(mine, theirs)
  claim never panics except [too_many_tenths]
  claim result.sum(charge => charge.tenths) == start_value(mine) - start_value(theirs)

  // A credit is listed once if the two readings pay it differently, and otherwise not at all.
  claim every credit: Credit {
    result.count(charge => charge.credits.has(credit))
      == if paid(mine, credit) == paid(theirs, credit) { 0 } else { 1 }
  }

  // It's listed for exactly that difference.
  claim every charge in result {
    every credit, tenths in charge.credits { tenths == paid(mine, credit) - paid(theirs, credit) }
  }

  // There's one charge for each call on which the judges differ, and none for any other.
  claim lists_disputes(result.map(charge => charge.call), mine, theirs)
  claim result.is_empty() == (mine == theirs)

  // A skill's difficulty goes to the call that it was missed, or else to its own downgrade, if the
  // judges differ on those.
  claim every charge in result { charge.defers_to_own_calls(mine, theirs) }

  // The order comes first, then the missed skills, and then the rest.
  claim is_in_stages(result.map(charge => charge.call))

  // An observation on a skill that either judge missed is charged with nothing.
  claim every charge in result {
    charge.credits.is_empty() or not is_observation_on_missed(charge.call, mine, theirs)
  }

  // A bonus for a skill that either judge missed is never blamed on a grouping or an observation.
  claim every charge in result {
    every credit, _ in charge.credits {
      not is_bonus_for_missed(credit, mine, theirs)
        or (charge.call is :order(_) | :observed(_, :missed))
    }
  }

  disputed = disputes_between(mine, theirs)
  proof calls.disputes_are_mutual(mine, theirs)
  (my_leads, their_leads) =
    (leads_after(mine, theirs, disputed), leads_after(theirs, mine, disputed))
  var charges = disputed.map(call => Charge { call, tenths: 0, credits: Map() })
  differences = differences_between(theirs, mine)
  for credit, tenths in differences {
    invariant charges.map(charge => charge.call) == disputed
    invariant every charge in charges { charge.defers_to_own_calls(mine, theirs) }
    invariant every charge in charges {
      every it, _ in charge.credits { obeys_missed_rule(charge.call, it, mine, theirs) }
    }

    invariant charges.sum(charge => charge.tenths) + _rest.entry_list().sum(it => it.value)
      == differences.values().sum()
    invariant every it: Credit {
      charges.count(charge => charge.credits.has(it))
        == if differences.has(it) and not _rest.has(it) { 1 } else { 0 }
    }

    at = call_to_charge(credit, disputed, if tenths > 0 { my_leads } else { their_leads })
    prove charges.count(charge => charge.credits.has(credit)) == 0
    prove charges[at].call == disputed[at]
    prove defers_to_own_call(disputed[at], credit, mine, theirs)
    prove obeys_missed_rule(disputed[at], credit, mine, theirs) by {
      if tenths > 0 {
        charge_obeys_missed_rule(at, credit, disputed, my_leads, mine, theirs)
      } else {
        charge_obeys_missed_rule(at, credit, disputed, their_leads, theirs, mine)
      }
    }

    charges[at].add(credit, tenths)
  }

  charges
}

// How much more `one` pays for each credit than `other`, after it takes each of the calls in turn.
fn leads_after(one: Reading, other: Reading, disputed: [Call]) -> List<Map<Credit, Int>> {
  proved require have_same_skills(one, other) and lists_disputes(disputed, one, other)
  proved require is_in_stages(disputed)
  claim never panics except [too_many_tenths]
  claim result.size == disputed.size
  claim if result.last() is some(last) {
    every credit: Credit { (last.get(credit) else 0) == 0 }
  }

  claim leads_obey_missed_rule(result, disputed, one, other)

  var reached = one, found = List<Map<Credit, Int>>()
  for done, call in disputed {
    // She has taken the calls of the cards above, and no others.
    invariant have_same_skills(reached, other) and has_taken(done, disputed, reached, one, other)
    invariant found.size == done
    invariant every it: Credit {
      lead_before(done, it, found, one, other) == paid(reached, it) - paid(other, it)
    }

    invariant every at in 0..done { keeps_lead_if_on_missed(disputed[at], at, found, one, other) }
    invariant every at in 0..done { ends_bonus_lead_if_missed(disputed[at], found[at], other) }

    spec before = reached
    proof call_is_ready(done, disputed, reached, one, other)
    reached = with_pictured_call(reached, call, other)
    proof call_is_taken(done, disputed, before, reached, one, other)
    lead = differences_between(other, reached)
    proof missing_ends_bonus_lead(call, lead, before, reached, other)
    found.push(lead)
  }

  // Every call has been taken, so the readings now agree.
  proof all_are_taken(disputed, reached, one, other)
  found
}

// Takes a call as the rule pictures it. A Missed call brings that skill's observations with it, so
// their own cards, which come later, have nothing left to change.
fn with_pictured_call(take reading: Reading, call: Call, model: Reading) -> Reading {
  proved require have_same_skills(reading, model) and is_ready(call, reading, model)
  claim never panics
  claim have_same_skills(result, model) and takes_pictured_call(call, old reading, result, model)
  claim if changes_no_credit(call, old reading, model) {
    scoring.differ_only_on_missed(result.entries, (old reading).entries)
  }

  :observed(number, own) = call else return calls.with_call(reading, call, model)
  spec before = reading
  for done, it in Observation.all {
    invariant have_same_skills(reading, model)
    invariant every other: Call {
      differ_on(other, reading, model)
        == (differ_on(other, before, model)
          and not (goes_with(other, call) and other is :observed(_, taken) and Int(taken) < done))
    }

    differs = reading.entry(number).seen.has(it) != model.entry(number).seen.has(it)
    if differs and (it == own or own == :missed) {
      reading = calls.with_call(reading, :observed(number, it), model)
    }
  }

  reading
}
