// Why each row earns what it does, or nothing.
import ./code { Requirement, requirement_tenths }
import ./credits { Credit }
import ./entries { Entry, Observation }
import ./outline { Row }
import ./readings { Reading }
import ./scoring { Column }
import ./skills { Skill }
import ./wording { points }

const repeat_word = "repeat"
const surplus_word = "surplus"

// One credit that a row could earn, by the skill with this `number` or by its connection to the
// next. `word` is short enough for its column.
pub data Reason { credit: Credit, number: Int, tenths: Int = 0, word: Text = "", sentence: Text }

pub fn Reason.column(self) -> Column {
  match @credit {
    :difficulty(_) => :difficulty
    :bonus(_, _) => :bonus
    :requirement(_) => :requirement
  }
}

// An observation has none, since it only changes what other rows earn.
pub fn reasons_for(row: Row, reading: Reading) -> List<Reason> {
  list = reading.entries
  var found = List<Reason>()
  if row.id is :skill(_) {
    found.push(for_difficulty(list, row.span.from))
    if for_skill_requirement(list, row.span.from) is some(reason) { found.push(reason) }
  }

  for at in row.span.from..row.span.to - 1 {
    next = scoring.partner_of(list, at) else continue
    found.push(for_bonus(list, at, next))
    if for_series_requirement(list, at, next) is some(reason) { found.push(reason) }
  }

  for at in row.span.from..row.span.to - 1 {
    if list[at].seen.missed or list[at + 1].seen.missed {
      found.append(for_missed_pair(list[at], list[at + 1]))
    }
  }

  found
}

// Whether this skill's row says "repeat". One that was missed, or has no value, says that instead.
pub fn is_repeat(reading: Reading, number: Int) -> Bool {
  spec skill = reading.entry(number).credited()
  spec earlier = reading.entries[..reading.position_of(number)]
  claim result
    == (not reading.entry(number).seen.missed
      and skill.grade != :unrated
      and any it in earlier { not it.seen.missed and it.credited() == skill })

  for_difficulty(reading.entries, reading.position_of(number)).word == repeat_word
}

// Whether this skill's row says "surplus".
pub fn is_surplus(reading: Reading, number: Int) -> Bool {
  spec at = reading.position_of(number)
  claim result
    == (scoring.is_first_appearance(reading.entries, at)
      and reading.entry(number).credited().grade != :unrated
      and not scoring.is_among_best(reading.entries, at))

  for_difficulty(reading.entries, reading.position_of(number)).word == surplus_word
}

fn for_difficulty(list: [Entry], at: Size) -> Reason {
  (skill, number) = (list[at].credited(), list[at].number())
  credit = Credit.difficulty(number)
  if list[at].seen.missed {
    sentence = "{skill.label} was missed, so this reading is scored without it."
    return Reason { credit, number, word: "missed", sentence }
  }

  if skill.grade == :unrated {
    sentence = "{skill.label} has no value in the code."
    return Reason { credit, number, word: "no value", sentence }
  }

  if scoring.earlier_appearance(list, at) is some(first) {
    sentence = "This is a repeat. {skill.label} first appears as skill {first + 1}."
    return Reason { credit, number, word: repeat_word, sentence }
  }

  if not scoring.has_place(list, at) {
    sentence =
      "{skill.label} is rated {skill.grade.letter}, but isn’t among the twelve best skills. "
        + "Of those that are worth the same, the later ones count."
    return Reason { credit, number, word: surplus_word, sentence }
  }

  sentence = "{skill.label} is rated {skill.grade.letter}, and this is its first appearance."
  Reason { credit, number, tenths: skill.grade.tenths, sentence }
}

fn pair_label(first: Skill, second: Skill) -> Text {
  "{first.label} into {second.label.lower_ascii()}"
}

// What two neighbors in a series can't earn, since one or both were missed.
fn for_missed_pair(first: Entry, second: Entry) -> List<Reason> {
  pair = pair_label(first.credited(), second.credited())
  var found: List<Reason> = [
    Reason {
      credit: :bonus(first.number(), second.number()),
      number: first.number(),
      word: "missed",
      sentence: "{pair} has a missed skill.",
    },
  ]
  if requirement_tried(first.credited(), second.credited()) is some(it) {
    found.push(unmet(it, first, "missed", "a skill was missed"))
  }

  found
}

fn for_bonus(list: [Entry], at: Size, next: Size) -> Reason {
  (first, second) = (list[at].credited(), list[next].credited())
  number = list[at].number()
  credit = Credit.bonus(number, list[next].number())
  pair = pair_label(first, second)
  if scoring.connection_after(list, at) is :broken(by) {
    return Reason { credit, number, word: by.name, sentence: "{pair} is broken by a {by.name}." }
  }

  tenths = scoring.bonus_after(list, at)
  worth = points(first.grade.tenths + second.grade.tenths)
  sum = "{pair} is {first.grade.letter} + {second.grade.letter}, worth {worth} together"
  if tenths > 0 { return Reason { credit, number, tenths, sentence: "{sum}." } }
  Reason {
    credit,
    number,
    word: "too easy",
    sentence: "{sum}. A bonus needs {points(code.small_bonus_from)}.",
  }
}

// The requirement that two skills are the right kind for, however little they're worth.
fn requirement_tried(first: Skill, second: Skill) -> Requirement? {
  if first.is_leap_or_turn() and second.is_leap_or_turn() { return :dance_series }
  code.requirement_of_pair(first, second)
}

fn for_series_requirement(list: [Entry], at: Size, next: Size) -> Reason? {
  requirement = try requirement_tried(list[at].credited(), list[next].credited())
  if scoring.met_by_connection(list, at) == requirement { return met(requirement, list, at) }
  if scoring.connection_after(list, at) is :broken(by) {
    return unmet(requirement, list[at], by.name, "a {by.name} breaks the connection")
  }

  unmet(requirement, list[at], "too easy", "each skill needs an A or better")
}

fn for_skill_requirement(list: [Entry], at: Size) -> Reason? {
  requirement: Requirement = match list[at].credited().family {
    :turn => :turn
    :forward_acro => :forward_acro
    :dismount => :dismount
    else => return none
  }

  if scoring.met_by_skill(list, at) == requirement { return met(requirement, list, at) }
  if list[at].seen.missed {
    return unmet(requirement, list[at], "missed", "the skill was missed")
  }

  if list[at].seen.fall { return unmet(requirement, list[at], "fall", "she fell") }
  if requirement == :turn {
    return unmet(requirement, list[at], "too easy", "it needs an A or better")
  }

  if not scoring.is_last(list, at) {
    return unmet(requirement, list[at], "not last", "it has to be the last skill")
  }

  unmet(requirement, list[at], "too easy", "it needs a C or better")
}

fn unmet(requirement: Requirement, entry: Entry, word: Str, why: Str) -> Reason {
  Reason {
    credit: :requirement(requirement),
    number: entry.number(),
    word,
    sentence: "{requirement.label} isn’t met here: {why}.",
  }
}

fn met(requirement: Requirement, list: [Entry], at: Size) -> Reason {
  (credit, number) = (Credit.requirement(requirement), list[at].number())
  if scoring.first_to_meet(list, requirement) is some(first) and first < at {
    sentence = "{requirement.label} was already met at skill {first + 1}, and is paid once."
    return Reason { credit, number, word: "met above", sentence }
  }

  Reason {
    credit,
    number,
    tenths: requirement_tenths,
    word: requirement.tag,
    sentence: "{requirement.label} is met here.",
  }
}

// What an observation on the skill at this position does, in a few words and in a sentence.
pub fn consequence(observation: Observation, reading: Reading, at: Size) -> (Text, Text) {
  entry = reading.entries[at]
  match observation {
    _ if entry.seen.missed =>
      ("counts for nothing", "This skill was missed, so its observations count for nothing.")
    :missed => panic("the skill wasn't missed")
    :short => {
      (tried, credited) = (entry.performance.skill, entry.credited())
      (
        "{tried.label} {tried.grade.letter} → {credited.grade.letter}",
        "{tried.label} is downgraded, and counts as a {credited.label.lower_ascii()} for every rule.",
      )
    }
    :wobble =>
      ("execution only", "A wobble is for the execution panel. It never changes a start value.")
    :fall => (
      "keeps only its difficulty",
      "A skill with a fall connects to neither neighbor, and meets no requirement.",
    )
    :step | :pause if scoring.partner_of(reading.entries, at) is not none => (
      "breaks the connection",
      "A {observation.name} after this skill breaks its connection to the next.",
    )

    // The other judge may have the two connected, and then this can be charged with the gap.
    :step | :pause if entry.joins_next => (
      "rules out a connection",
      "The next skill was missed. If it weren’t, a {observation.name} would break the connection.",
    )
    :step | :pause if at + 1 < reading.entries.size => (
      "rules out a connection",
      "This skill isn’t joined to the next. "
        + "If it were, a {observation.name} would break the connection.",
    )
    :step | :pause => (
      "no connection to break",
      "This is the last skill, so a {observation.name} after it costs nothing.",
    )
  }
}
