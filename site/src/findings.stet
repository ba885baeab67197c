// Puts each cause of the gap into words, and says which rows it's about.
import diff
import ./calls { Call, differ_on, settles }
import ./effects { Source }
import ./entries { Entry, Observation }
import ./gap { Cause }
import ./names { Names }
import ./notebook { Notebook }
import ./outline { RowId }
import ./pairs { Pair }
import ./readings { Reading, Span, have_same_skills }
import ./reasons { is_repeat, is_surplus }
import ./samples { Routine }
import ./twins { are_matched, read_alike }
import ./wording

pub data Finding {
  key number: Int,
  cause: Cause,
  title: Text,
  sentence: Text,
  effects: List<(Text, Int)>,
  rows: List<RowId>,
}

pub type Judges { pub readonly mine: Reading, pub readonly theirs: Reading, colleague: Text }
  claim have_same_skills(@mine, @theirs) and are_matched(@mine, @theirs)

pub fn Judges.of(routine: Routine, notebook: Notebook) -> Judges {
  claim result.mine == notebook.reading_of(routine)
  claim read_alike(result.theirs, routine.sample().theirs)

  Judges(notebook.pair_of(routine), routine.colleague)
}

pub fn Judges.new(pair: Pair, colleague: Str) -> Judges {
  Judges { mine: pair.mine, theirs: pair.theirs, colleague }
}

pub fn Judges.findings(self) -> List<Finding> {
  claim result.map(finding => finding.cause) == gap.causes_of(@mine, @theirs)

  // There are no cards just when the outlines read the same, however she got there.
  claim result.is_empty() == read_alike(@mine, @theirs) by { twins.equal_if_alike(@mine, @theirs) }

  // The figures that are listed on a card add up to the one in its heading.
  claim every finding in result { finding.effects.sum(it => it.1) == finding.cause.tenths }

  causes = gap.causes_of(@mine, @theirs)
  mentioned = causes.flat_map(cause => @mentioned_by(cause))
  names = Names { mine: @mine, theirs: @theirs, mentioned }
  var found = List<Finding>()
  for i, cause in causes {
    (title, sentence, rows) = @describe(cause.call, names)
    var effects = List<(Text, Int)>()
    for source, tenths in cause.effects {
      invariant effects.sum(it => it.1) + _rest.entry_list().sum(it => it.value) == cause.tenths

      effects.push((@effect_label(source, cause.call, names), tenths))
    }

    found.push(Finding { number: i + 1, cause, title, sentence, effects, rows })
  }

  found
}

// Her reading, once she has taken this call. A card that's out of date changes nothing.
pub fn Judges.after_taking(self, call: Call) -> Reading {
  claim have_same_skills(result, @theirs) and are_matched(result, @theirs)
  claim if differ_on(call, @mine, @theirs) {
    settles(call, @mine, result, @theirs)
  } else {
    result == @mine
  }

  disputed = gap.causes_of(@mine, @theirs).map(cause => cause.call)
  if disputed.has(call) { calls.with_call(@mine, call, @theirs) } else { @mine }
}

pub fn Judges.pair_after_taking(self, call: Call) -> Pair {
  claim result.mine == @after_taking(call) and read_alike(result.theirs, @theirs)

  Pair(:mine, @after_taking(call), @theirs)
}

// The numbers of the skills that this cause's card speaks of.
fn Judges.mentioned_by(self, cause: Cause) -> List<Int> {
  var numbers: List<Int> = match cause.call {
    :observed(number, _) => [number]
    :joined(number) => [number, @mine.entries[@mine.position_of(number) + 1].number()]
    :order(span) => @moved_in(span)
  }

  if cause.call is :order(_) and numbers is [moved] {
    numbers.append([skill_before(moved, @mine), skill_before(moved, @theirs)].filter_map(it => it))
  }

  for source, _ in cause.effects {
    if source is :difficulty(number) { numbers.push(number) }
    if source is :bonus(first, second) { numbers.extend([first, second]) }
  }

  numbers
}

fn Judges.describe(self, call: Call, names: Names) -> (Text, Text, List<RowId>) {
  match call {
    :observed(number, it) => {
      is_mine = @mine.entry(number).seen.has(it)
      entry = if is_mine { @mine.entry(number) } else { @theirs.entry(number) }

      // A missed skill's card speaks of the judge who saw it.
      var sentence = @only_one(is_mine != (it == :missed), noted(it, entry, names))
      if it == :short and @repeat_sentence(number) is some(more) { sentence.add(" {more}") }
      row: RowId = if it.has_row() { :observation(number, it) } else { :skill(number) }
      (wording.observation_label(it, entry), sentence, [row])
    }
    :joined(number) => {
      at = @mine.position_of(number)
      (first, second) = (@mine.entries[at], @mine.entries[at + 1])
      did = "put {names.the(number)} and {names.the(second.number())} in one series"
      ("Grouping", @only_one(first.joins_next, did), [:skill(number), :skill(second.number())])
    }
    :order(span) => {
      moved = @moved_in(span)
      ("Order", @order_sentence(moved, names), moved.map(number => RowId.skill(number)))
    }
  }
}

fn Judges.only_one(self, is_mine: Bool, did: Str) -> Text {
  if is_mine { "You {did}. {@colleague} didn’t." } else { "{@colleague} {did}. You didn’t." }
}

// A downgrade can end a repeat or make one, and then it's worth more or less than its grades say.
fn Judges.repeat_sentence(self, number: Int) -> Text? {
  match (is_repeat(@mine, number), is_repeat(@theirs, number)) {
    (true, false) => "It’s a repeat for you, and not for {@colleague}."
    (false, true) => "It’s a repeat for {@colleague}, and not for you."
    else => none
  }
}

fn noted(observation: Observation, entry: Entry, names: Names) -> Text {
  skill = names.the(entry.number())
  match observation {
    :missed => "saw {skill}"
    :short => "downgraded {skill} to a {entry.credited().label.lower_ascii()}"
    :wobble | :fall => "saw a {observation.name} on {skill}"
    :step | :pause => "saw a {observation.name} after {skill}"
  }
}

// The numbers of the skills that have to move to turn one judge's order into the other's.
fn Judges.moved_in(self, span: Span) -> List<Int> {
  own = @mine.entries[span.from..span.to].map(entry => entry.number())
  other = @theirs.entries[span.from..span.to].map(entry => entry.number())
  changes = diff.items(other, own)
  changes.filter_map(change => if change is :added(at) { some(own[at]) } else { none })
}

fn Judges.order_sentence(self, moved: [Int], names: Names) -> Text {
  skills = moved.map(it => names.the(it)).join(", ")
  [number] = moved else return "You and {@colleague} place these differently: {skills}."
  (own, other) = (placing(number, @mine, names), placing(number, @theirs, names))
  "You have {skills} {own}. {@colleague} has it {other}."
}

fn placing(number: Int, reading: Reading, names: Names) -> Text {
  if skill_before(number, reading) is some(before) { "after {names.the(before)}" } else { "first" }
}

fn skill_before(number: Int, reading: Reading) -> Int? {
  reading.entries[..reading.position_of(number)].last()?.number()
}

fn Judges.effect_label(self, source: Source, call: Call, names: Names) -> Text {
  match source {
    :requirement(requirement) => "{requirement.label} requirement"
    :bonus(first, second) => "Bonus, {names.lowercase(first)} into {names.lowercase(second)}"
    :difficulty(number) => @difficulty_label(number, call, names)
  }
}

fn Judges.difficulty_label(self, number: Int, call: Call, names: Names) -> Text {
  claim if result.ends_with("is a repeat") { is_repeat(@mine, number) }
  claim if result.ends_with("isn’t a repeat") {
    is_repeat(@theirs, number) and not is_repeat(@mine, number)
  }

  claim if result.ends_with("is surplus") { is_surplus(@mine, number) }
  claim if result.ends_with("isn’t surplus") {
    is_surplus(@theirs, number) and not is_surplus(@mine, number)
  }

  if call != :observed(number, :short) {
    skill = "{names.plain(number)} (skill {@mine.position_of(number) + 1})"
    if is_repeat(@mine, number) { return "{skill} is a repeat" }
    if is_repeat(@theirs, number) { return "{skill} isn’t a repeat" }
    if is_surplus(@mine, number) { return "{skill} is surplus" }
    if is_surplus(@theirs, number) { return "{skill} isn’t surplus" }
  }

  "{names.distinct(number)} difficulty"
}
