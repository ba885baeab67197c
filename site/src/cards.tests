// These hold the cards to the two outlines beside them, as the judges drift apart.
import random
import ./calls
import ./fixtures { crowded, drifting, missing }
import ./outline
import ./reasons { Reason }
import ./samples { Routine }
import ./skills { Skill }

// What a reading's outline says of one credit.
fn shown(reading: Reading, credit: Credit) -> List<Reason> {
  all = outline.rows_of(reading, []).flat_map(row => reasons.reasons_for(row, reading))
  all.filter(reason => reason.credit == credit)
}

fn pays(reading: Reading, credit: Credit) -> Int { shown(reading, credit).sum(it => it.tenths) }

fn says_repeat(reading: Reading, credit: Credit) -> Bool {
  shown(reading, credit).any(it => it.word == "repeat")
}

test "the cards list just the credits that the outlines pay differently, each once" (
  routine: Routine?,
  seed: u64,
) {
  for pair in drifting(routine, seed) {
    var differences = Map<Credit, Int>()
    for (reading, sign) in [(pair.mine, 1), (pair.theirs, -1)] {
      for row in outline.rows_of(reading, []) {
        for it in reasons.reasons_for(row, reading) {
          differences.get_or_insert(it.credit, 0) += sign * it.tenths
        }
      }
    }

    differences.retain((_, tenths) => tenths != 0)
    listed = cards_of(pair, "Bea").flat_map(it => it.charge.credits.map((credit, n) => (credit, n)))
    expect listed.size == differences.size and Map.of_pairs(listed) == differences
  }
}

test "a card speaks of a repeat only as the outlines do" (routine: Routine?, seed: u64) {
  for pair in drifting(routine, seed) {
    for card in cards_of(pair, "Bea") {
      for i, (label, _) in card.listed {
        credit = card.charge.credits.key_at(i)
        (in_mine, in_theirs) = (says_repeat(pair.mine, credit), says_repeat(pair.theirs, credit))
        expect not label.ends_with("is a repeat") or in_mine
        expect not label.ends_with("isn’t a repeat") or (in_theirs and not in_mine)
      }
    }
  }
}

test "a line says from her side that a skill is surplus, except on that skill's own downgrade" (
  seed: u64,
) {
  var rng = random.new(seed)
  pair = crowded(edit rng)
  for card in cards_of(pair, "Bea") {
    for i, (label, tenths) in card.listed {
      credit = card.charge.credits.key_at(i)
      :difficulty(number) = credit else continue
      (own, at) = (pair.mine.entry(number), pair.mine.position_of(number))
      skill = "{own.credited().label} (skill {at + 1})"
      unpaid = if tenths < 0 { pair.mine } else { pair.theirs }
      is_crowded_out = shown(unpaid, credit).any(it => it.word == "surplus")
      if is_crowded_out and card.charge.call != :observed(number, :short) {
        expect label == if tenths < 0 { "{skill} is surplus" } else { "{skill} isn’t surplus" }
      } else {
        expect not label.contains("surplus")
      }
    }
  }
}

test "a downgrade's card names the one judge whose row says repeat, and no other sentence does" (
  routine: Routine?,
  seed: u64,
) {
  for pair in drifting(routine, seed) + drifting(none, seed) {
    for card in cards_of(pair, "Bea") {
      on_rows = if card.charge.call is :observed(number, :short) {
        [pair.mine, pair.theirs].map(it => says_repeat(it, :difficulty(number)))
      } else {
        []
      }

      said = card.sentence.split_text(". ").filter(it => it.contains("repeat"))
      expect said == match on_rows {
        [true, false] => ["It’s a repeat for you, and not for Bea."]
        [false, true] => ["It’s a repeat for Bea, and not for you."]
        else => []
      }
    }
  }
}

test "different calls, credits and places never read alike" (routine: Routine?, seed: u64) {
  for pair in drifting(routine, seed) {
    var phrases = List<Text>()
    for card in cards_of(pair, "Bea") {
      phrases.push(card.sentence)
      phrases.append(card.listed.map(it => it.0))
      if card.sentence.cut_text(" Bea has it ") is (own, some(other)) {
        expect not own.ends_with(other)
      }
    }

    expect phrases.filter(phrase => phrases.count(it => it == phrase) > 1) == []
  }
}

test "the cards only name skills that one of the outlines has" (routine: Routine?, seed: u64) {
  for pair in drifting(routine, seed) {
    entries = pair.mine.entries + pair.theirs.entries
    on_rows = entries.map(entry => entry.credited().label.lower_ascii()).join(", ")
    for card in cards_of(pair, "Bea") {
      on_card = "{card.sentence} {card.listed.map(it => it.0).join(", ")}".lower_ascii()
      for name in Skill.all.map(skill => skill.label.lower_ascii()) {
        if on_card.contains(name) { expect on_rows.contains(name) }
      }
    }
  }
}

test "the row of an observation that's charged with a credit says what it takes away" (
  routine: Routine?,
  seed: u64,
) {
  for pair in drifting(routine, seed) {
    for card in cards_of(pair, "Bea").filter(it => not it.listed.is_empty()) {
      :observed(number, it) = card.charge.call else continue
      reading = if pair.mine.entry(number).seen.has(it) { pair.mine } else { pair.theirs }
      (_, sentence) = reasons.consequence(it, reading, reading.position_of(number))
      expect sentence.contains(match it {
        :missed => "was missed"
        :short => "is downgraded"
        :fall => "meets no requirement"
        :step | :pause => "break"
        :wobble => panic("a wobble was charged")
      })
    }
  }
}

// Her reading, with each choice of these calls taken from her colleague.
fn mixes(pair: Pair, choices: [Call]) -> List<Reading> {
  var found: List<Reading> = [pair.mine]
  for call in choices {
    found.append(found.map(it => calls.with_call(it, call, pair.theirs)))
  }

  found
}

// A skill's difficulty goes to its Missed card, or else to its downgrade's.
fn own_call(credit: Credit, disputed: [Call]) -> Call? {
  :difficulty(number) = credit else return none
  if disputed.has(:observed(number, :missed)) { return :observed(number, :missed) }
  if disputed.has(:observed(number, :short)) { :observed(number, :short) } else { none }
}

// This knows nothing of why a credit is paid. It takes calls, and sees what the credit does.
test "taking the call that's charged can move that credit toward the colleague's" (
  routine: Routine?,
  seed: u64,
) {
  for pair in drifting(routine, seed) {
    charges = cards_of(pair, "Bea").map(it => it.charge)
    for charge in charges {
      others = charges.map(it => it.call).filter(call => call != charge.call)
      for credit, tenths in charge.credits {
        if own_call(credit, charges.map(it => it.call)) is some(own) {
          expect charge.call == own
          continue
        }

        expect mixes(pair, others).any(mix => {
          taken = calls.with_call(mix, charge.call, pair.theirs)
          (pays(mix, credit) - pays(taken, credit)) * tenths > 0
        })
      }
    }
  }
}

// The README's rule, followed to the letter with the outlines' own figures.
fn due_call(pair: Pair, credit: Credit, disputed: [Call]) -> Call? {
  if own_call(credit, disputed) is some(own) { return own }
  is_mine_higher = pays(pair.mine, credit) > pays(pair.theirs, credit)
  var higher = if is_mine_higher { pair.mine } else { pair.theirs }
  lower = if is_mine_higher { pair.theirs } else { pair.mine }
  for call in disputed {
    if call is :observed(number, own) {
      for it in Observation.all.filter(it => it == own or own == :missed) {
        higher.observe(higher.position_of(number), it, lower.entry(number).seen.has(it))
      }
    } else {
      higher = calls.with_call(higher, call, lower)
    }

    if pays(higher, credit) <= pays(lower, credit) { return call }
  }

  none
}

test "each credit is charged to the call that the README's rule picks" (
  routine: Routine?,
  seed: u64,
) {
  for pair in drifting(routine, seed) + missing(routine, seed) {
    charges = cards_of(pair, "Bea").map(it => it.charge)
    for charge in charges {
      for credit, _ in charge.credits {
        expect due_call(pair, credit, charges.map(it => it.call)) == charge.call
      }
    }
  }
}
