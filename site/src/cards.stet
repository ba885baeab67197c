// The cards that explain the gap. Each puts one call into words, and says which rows it's about.
import diff
import ./calls { Call }
import ./credits { Credit }
import ./entries { Entry, Observation }
import ./gap { Charge }
import ./names { Names }
import ./outline { RowId }
import ./pairs { Pair }
import ./readings { Reading, Span }
import ./reasons { is_repeat, is_surplus }
import ./twins { read_alike }
import ./wording

// `listed` has the words and the tenths for each credit that the call is charged with.
pub data Card {
  key number: Int,
  charge: Charge,
  title: Text,
  sentence: Text,
  listed: List<(Text, Int)>,
  rows: List<RowId>,
}

pub fn cards_of(pair: Pair, colleague: Str) -> List<Card> {
  claim result.map(card => card.charge) == gap.charges_of(pair.mine, pair.theirs)

  // There are no cards just when the outlines read the same, however she got there.
  claim result.is_empty() == read_alike(pair.mine, pair.theirs) by {
    twins.equal_if_alike(pair.mine, pair.theirs)
  }

  // The figures that are listed on a card add up to the one in its heading.
  claim every card in result { card.listed.sum(it => it.1) == card.charge.tenths }

  charges = gap.charges_of(pair.mine, pair.theirs)
  mentioned = charges.flat_map(charge => mentioned_by(pair, charge))
  names = Names { pair, colleague, mentioned }
  var found = List<Card>()
  for i, charge in charges {
    (title, sentence, rows) = describe(pair, charge.call, names)
    var listed = List<(Text, Int)>()
    for credit, tenths in charge.credits {
      invariant listed.sum(it => it.1) + _rest.entry_list().sum(it => it.value) == charge.tenths

      listed.push((credit_label(pair, credit, charge.call, names), tenths))
    }

    found.push(Card { number: i + 1, charge, title, sentence, listed, rows })
  }

  found
}

// The numbers of the skills that this call's card speaks of.
fn mentioned_by(pair: Pair, charge: Charge) -> List<Int> {
  var numbers: List<Int> = match charge.call {
    :observed(number, _) => [number]
    :joined(number) => [number, pair.mine.entries[pair.mine.position_of(number) + 1].number()]
    :order(span) => moved_in(pair, span)
  }

  if charge.call is :order(_) and numbers is [moved] {
    numbers.append(
      [skill_before(moved, pair.mine), skill_before(moved, pair.theirs)].filter_map(it => it)
    )
  }

  for credit, _ in charge.credits {
    if credit is :difficulty(number) { numbers.push(number) }
    if credit is :bonus(first, second) { numbers.extend([first, second]) }
  }

  numbers
}

fn describe(pair: Pair, call: Call, names: Names) -> (Text, Text, List<RowId>) {
  match call {
    :observed(number, it) => {
      is_mine = pair.mine.entry(number).seen.has(it)
      entry = if is_mine { pair.mine.entry(number) } else { pair.theirs.entry(number) }

      // A missed skill's card speaks of the judge who saw it.
      var sentence =
        only_one(is_mine != (it == :missed), observing_phrase(it, entry, names), names.colleague)
      if it == :short and repeat_sentence(pair, number, names) is some(more) {
        sentence.add(" {more}")
      }

      row: RowId = if it.has_row() { :observation(number, it) } else { :skill(number) }
      (wording.observation_label(it, entry), sentence, [row])
    }
    :joined(number) => {
      at = pair.mine.position_of(number)
      (first, second) = (pair.mine.entries[at], pair.mine.entries[at + 1])
      did = "put {names.the(number)} and {names.the(second.number())} in one series"
      sentence = only_one(first.joins_next, did, names.colleague)
      ("Grouping", sentence, [:skill(number), :skill(second.number())])
    }
    :order(span) => {
      moved = moved_in(pair, span)
      ("Order", order_sentence(pair, moved, names), moved.map(number => RowId.skill(number)))
    }
  }
}

fn only_one(is_mine: Bool, did: Str, colleague: Str) -> Text {
  if is_mine { "You {did}. {colleague} didn’t." } else { "{colleague} {did}. You didn’t." }
}

// A downgrade can end a repeat or make one, and then it's worth more or less than its grades say.
fn repeat_sentence(pair: Pair, number: Int, names: Names) -> Text? {
  match (is_repeat(pair.mine, number), is_repeat(pair.theirs, number)) {
    (true, false) => "It’s a repeat for you, and not for {names.colleague}."
    (false, true) => "It’s a repeat for {names.colleague}, and not for you."
    else => none
  }
}

fn observing_phrase(observation: Observation, entry: Entry, names: Names) -> Text {
  skill = names.the(entry.number())
  match observation {
    :missed => "saw {skill}"
    :short => "downgraded {skill} to a {entry.credited().label.lower_ascii()}"
    :wobble | :fall => "saw a {observation.name} on {skill}"
    :step | :pause => "saw a {observation.name} after {skill}"
  }
}

// The numbers of the skills that have to move to turn one judge's order into the other's.
fn moved_in(pair: Pair, span: Span) -> List<Int> {
  own = pair.mine.entries[span.from..span.to].map(entry => entry.number())
  other = pair.theirs.entries[span.from..span.to].map(entry => entry.number())
  changes = diff.items(other, own)
  changes.filter_map(change => if change is :added(at) { some(own[at]) } else { none })
}

fn order_sentence(pair: Pair, moved: [Int], names: Names) -> Text {
  skills = moved.map(it => names.the(it)).join(", ")
  [number] = moved else return "You and {names.colleague} place these differently: {skills}."
  (own, other) = (placing(number, pair.mine, names), placing(number, pair.theirs, names))
  "You have {skills} {own}. {names.colleague} has it {other}."
}

fn placing(number: Int, reading: Reading, names: Names) -> Text {
  if skill_before(number, reading) is some(before) { "after {names.the(before)}" } else { "first" }
}

fn skill_before(number: Int, reading: Reading) -> Int? {
  reading.entries[..reading.position_of(number)].last()?.number()
}

fn credit_label(pair: Pair, credit: Credit, call: Call, names: Names) -> Text {
  match credit {
    :requirement(requirement) => "{requirement.label} requirement"
    :bonus(first, second) => "Bonus, {names.lowercase(first)} into {names.lowercase(second)}"
    :difficulty(number) => difficulty_label(pair, number, call, names)
  }
}

fn difficulty_label(pair: Pair, number: Int, call: Call, names: Names) -> Text {
  claim if result.ends_with("is a repeat") { is_repeat(pair.mine, number) }
  claim if result.ends_with("isn’t a repeat") {
    is_repeat(pair.theirs, number) and not is_repeat(pair.mine, number)
  }

  claim if result.ends_with("is surplus") { is_surplus(pair.mine, number) }
  claim if result.ends_with("isn’t surplus") {
    is_surplus(pair.theirs, number) and not is_surplus(pair.mine, number)
  }

  if call != :observed(number, :short) {
    skill = "{names.plain(number)} (skill {pair.mine.position_of(number) + 1})"
    if is_repeat(pair.mine, number) { return "{skill} is a repeat" }
    if is_repeat(pair.theirs, number) { return "{skill} isn’t a repeat" }
    if is_surplus(pair.mine, number) { return "{skill} is surplus" }
    if is_surplus(pair.theirs, number) { return "{skill} isn’t surplus" }
  }

  "{names.distinct(number)} difficulty"
}
