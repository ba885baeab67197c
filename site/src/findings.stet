// Puts each cause of the gap into words, and says which rows it's about.
import diff
import ./calls { Call, differ_on, settles }
import ./effects { Source }
import ./entries { Entry, Observation }
import ./gap { Cause }
import ./notebook { Notebook }
import ./outline { RowId }
import ./readings { Reading, Span, have_same_skills }
import ./samples { Routine }
import ./scoring
import ./wording

pub data Finding {
  key number: Int,
  cause: Cause,
  title: Text,
  sentence: Text,
  effects: List<(Text, Int)>,
  rows: List<RowId>,
}

pub type Judges { pub readonly mine: Reading, pub readonly theirs: Reading, colleague: Text }
  claim have_same_skills(@mine, @theirs)

pub fn Judges.of(routine: Routine, notebook: Notebook) -> Judges {
  Judges {
    mine: notebook.reading_of(routine),
    theirs: routine.sample().theirs,
    colleague: routine.colleague,
  }
}

pub fn Judges.findings(self) -> List<Finding> {
  claim result.map(finding => finding.cause) == gap.causes_of(@mine, @theirs)

  var found = List<Finding>()
  for i, cause in gap.causes_of(@mine, @theirs) {
    (title, sentence, rows) = @describe(cause.call)
    var effects = List<(Text, Int)>()
    for source, tenths in cause.effects {
      effects.push((@effect_label(source, cause.call), tenths))
    }

    found.push(Finding { number: i + 1, cause, title, sentence, effects, rows })
  }

  found
}

// Her reading, once she has taken this call. A card that's out of date changes nothing.
pub fn Judges.after_taking(self, call: Call) -> Reading {
  claim have_same_skills(result, @theirs)
  claim if differ_on(call, @mine, @theirs) {
    settles(call, @mine, result, @theirs)
  } else {
    result == @mine
  }

  disputed = gap.causes_of(@mine, @theirs).map(cause => cause.call)
  if disputed.has(call) { calls.with_call(@mine, call, @theirs) } else { @mine }
}

fn Judges.describe(self, call: Call) -> (Text, Text, List<RowId>) {
  match call {
    :observed(number, it) => {
      is_mine = @mine.entry(number).seen.has(it)
      entry = if is_mine { @mine.entry(number) } else { @theirs.entry(number) }
      (
        wording.observation_label(it, entry),
        @only_one(is_mine, noted(it, entry)),
        [:observation(number, it)],
      )
    }
    :joined(number) => {
      at = @mine.position_of(number)
      (first, second) = (@mine.entries[at], @mine.entries[at + 1])
      did = "put {named(first)} and {named(second)} in one series"
      ("Grouping", @only_one(first.joins_next, did), [:skill(number), :skill(second.number())])
    }
    :order(span) => {
      moved = @moved_in(span)
      ("Order", @order_sentence(moved), moved.map(entry => RowId.skill(entry.number())))
    }
  }
}

fn Judges.only_one(self, is_mine: Bool, did: Str) -> Text {
  if is_mine { "You {did}. {@colleague} didn’t." } else { "{@colleague} {did}. You didn’t." }
}

fn named(entry: Entry) -> Text { "the {entry.performance.skill.label.lower_ascii()}" }

fn noted(observation: Observation, entry: Entry) -> Text {
  match observation {
    :short => "downgraded {named(entry)} to a {entry.credited().label.lower_ascii()}"
    :wobble | :fall => "saw a {observation.name} on {named(entry)}"
    :step | :pause => "saw a {observation.name} after {named(entry)}"
  }
}

// The skills that have to move to turn one judge's order into the other's.
fn Judges.moved_in(self, span: Span) -> List<Entry> {
  own = @mine.entries[span.from..span.to]
  other = @theirs.entries[span.from..span.to]
  changes = diff.items(other.map(entry => entry.number()), own.map(entry => entry.number()))
  changes.filter_map(change => if change is :added(at) { some(own[at]) } else { none })
}

fn Judges.order_sentence(self, moved: [Entry]) -> Text {
  [entry] =
    moved else return "You and {@colleague} place these differently: {moved.map(named).join(", ")}."
  "You have {named(entry)} {placing(entry, @mine)}. {@colleague} has it {placing(entry, @theirs)}."
}

fn placing(entry: Entry, reading: Reading) -> Text {
  at = reading.position_of(entry.number())
  if at == 0 { "first" } else { "after {named(reading.entries[at - 1])}" }
}

fn Judges.effect_label(self, source: Source, call: Call) -> Text {
  match source {
    :requirement(requirement) => "{requirement.label} requirement"
    :bonus(first, second) =>
      "Bonus, {@label(first).lower_ascii()} into {@label(second).lower_ascii()}"
    :difficulty(number) => @difficulty_label(number, call)
  }
}

fn Judges.difficulty_label(self, number: Int, call: Call) -> Text {
  claim if result.ends_with("is a repeat") { is_repeat(@mine, number) }
  claim if result.ends_with("isn’t a repeat") {
    is_repeat(@theirs, number) and not is_repeat(@mine, number)
  }

  if call != :observed(number, :short) {
    skill = "{@label(number)} (skill {@mine.position_of(number) + 1})"
    if is_repeat(@mine, number) { return "{skill} is a repeat" }
    if is_repeat(@theirs, number) { return "{skill} isn’t a repeat" }
  }

  "{@label(number)} difficulty"
}

fn is_repeat(reading: Reading, number: Int) -> Bool {
  claim result == any earlier in 0..reading.position_of(number) {
    reading.entries[earlier].credited() == reading.entry(number).credited()
  }

  scoring.earlier_appearance(reading.entries, reading.position_of(number)) is not none
}

fn Judges.label(self, number: Int) -> Text { @mine.entry(number).performance.skill.label }
