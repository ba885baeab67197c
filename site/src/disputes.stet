// Finds the calls on which two judges differ, in the order of their cards.
//
// That order decides which card is charged. gap.stet goes through the calls from the top, so of two
// that would each lose a credit, it charges the one that comes first here.
import ./calls { Call, agree_at, differ_on }
import ./entries { Observation }
import ./readings { Reading, Span, have_same_skills }

pub fn disputes_between(mine: Reading, theirs: Reading) -> List<Call> {
  proved require have_same_skills(mine, theirs)
  claim never panics
  claim lists_disputes(result, mine, theirs) and is_in_stages(result)
  claim result.is_empty() == (mine == theirs)

  var found = reorderings(mine, theirs)
  for at, entry in mine.entries {
    invariant every call: Call {
      found.count_of(call) == Int(differ_on(call, mine, theirs) and position_of(call, mine) < at)
    }

    // On each skill, the calls on which she's the stricter come before her colleague's.
    found.extend(stricter_calls(entry.number(), mine, theirs))
    found.extend(stricter_calls(entry.number(), theirs, mine))
  }

  // The sort is stable, so each stage still goes skill by skill.
  disputed = found.sorted_by(stage_of)
  prove disputed.is_empty() == (mine == theirs) by {
    if disputed.is_empty() {
      calls.agree_if_undisputed(mine, theirs)
    } else {
      prove differ_on(disputed[0], mine, theirs)
      calls.undisputed_if_equal(mine, theirs)
    }
  }

  disputed
}

// The cards begin with the order and the missed skills, since the other calls rest on those.
table stage_of(call: Call) -> Int {
  :order(_)             => 0
  :observed(_, :missed) => 1
  else                  => 2
}

// Each run of skills that are out of place is one call.
fn reorderings(mine: Reading, theirs: Reading) -> List<Call> {
  proved require have_same_skills(mine, theirs)
  claim never panics
  claim every call: Call {
    result.count_of(call) == Int(call is :order(_) and differ_on(call, mine, theirs))
  }

  size = mine.entries.size
  var found = List<Call>(), from = 0
  for at in 0..=size {
    // The run so far follows a skill that's in place, and has none that is.
    invariant 0 <= from <= at and agree_at(from - 1, mine, theirs)
    invariant every inside in from..at { not agree_at(inside, mine, theirs) }
    invariant every call: Call {
      found.count_of(call)
        == Int(call is :order(span) and span.to < at and differ_on(call, mine, theirs))
    }

    if at < size and not is_in_place(at, mine, theirs) { continue }
    if from < at { found.push(:order(Span { from, to: at })) }
    from = at + 1
  }

  found
}

// Whether both readings have the same skill here, and the same ones somewhere before it.
fn is_in_place(at: Size, one: Reading, other: Reading) -> Bool {
  proved require at < one.entries.size and have_same_skills(one, other)
  claim never panics
  claim result == agree_at(at, one, other) by {
    // If all that's before it in one reading is before it in the other, there's no room for more.
    if result {
      pigeonhole_in_range(one.entries[..at], entry => other.index_of(entry.number()), 0, at)
    }
  }

  one.entries[at].performance == other.entries[at].performance
    and one.entries[..at].all(entry => other.position_of(entry.number()) < at)
}

// The observations on this skill that only `strict` has, and then a split after it that only
// `strict` has. So if she both sees a pause and splits the series there, the pause is charged.
fn stricter_calls(number: Int, strict: Reading, other: Reading) -> List<Call> {
  proved require strict.index_of(number) >= 0 and other.index_of(number) >= 0
  claim never panics
  claim every call: Call {
    result.count_of(call) == Int(differ_on(call, strict, other) and is_strict(call, number, strict))
  }

  (here, there) = (strict.position_of(number), other.position_of(number))
  (own, others) = (strict.entries[here], other.entries[there])
  var found = List<Call>()
  for done, it in Observation.all {
    invariant every call: Call {
      found.count_of(call) == Int(
        call is :observed(skill, seen)
          and skill == number
          and Int(seen) < done
          and own.seen.has(seen)
          and not others.seen.has(seen)
      )
    }

    if own.seen.has(it) and not others.seen.has(it) { found.push(:observed(number, it)) }
  }

  // If a different skill comes next, the grouping is part of a call on the order.
  if others.joins_next
      and not own.joins_next
      and strict.entries.get(here + 1)?.number() == other.entries[there + 1].number() {
    found.push(:joined(number))
  }

  found
}

// Whether these are the calls on which two readings differ, each once, in whatever order.
pub spec fn lists_disputes(listed: [Call], one: Reading, other: Reading) -> Bool {
  every call: Call { listed.count_of(call) == Int(differ_on(call, one, other)) }
}

// Whether the calls on the order come first, and then all those on a missed skill.
pub spec fn is_in_stages(disputed: [Call]) -> Bool {
  opaque

  every later in 0..disputed.size {
    every earlier in 0..later {
      match disputed[later] {
        :order(_) => disputed[earlier] is :order(_)
        :observed(_, :missed) => disputed[earlier] is :order(_) | :observed(_, :missed)
        else => true
      }
    }
  }
}

// Where this reading has the skill that a call is about. The order comes before them all.
spec fn position_of(call: Call, reading: Reading) -> Int {
  match call {
    :observed(number, _) | :joined(number) => reading.index_of(number)
    :order(_) => -1
  }
}

// Whether this call is about this skill, and this reading has the observation or the split.
spec fn is_strict(call: Call, number: Int, reading: Reading) -> Bool {
  at = reading.index_of(number)
  at >= 0 and match call {
    :observed(skill, it) => skill == number and reading.entries[at].seen.has(it)
    :joined(skill) => skill == number and not reading.entries[at].joins_next
    :order(_) => false
  }
}
