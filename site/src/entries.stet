// One skill of a routine, with what a judge wrote down about it.
import json { Json }
import ./skills { Skill }

// A skill as the gymnast performed it. Matching rows of the two readings have the same number. A
// row that's moved keeps its own, and the reading that wasn't changed is renumbered to match.
pub data Performance { number: Int, skill: Skill }

// A pause or a step comes after the skill. `short` is whatever fault downgrades it. A skill that's
// `missed` isn't on this judge's sheet, and counts for nothing.
pub type Observation = missed | short | wobble | fall | step | pause

// That a skill was missed shows on its own row, and not on one below it.
pub fn Observation.has_row(self) -> Bool { self != :missed }

pub data Seen {
  short: Bool = false,
  wobble: Bool = false,
  fall: Bool = false,
  step: Bool = false,
  pause: Bool = false,
  missed: Bool = false,
}

pub fn Seen.has(self, observation: Observation) -> Bool {
  match observation {
    :missed => @missed
    :short => @short
    :wobble => @wobble
    :fall => @fall
    :step => @step
    :pause => @pause
  }
}

pub fn Seen.set(edit self, observation: Observation, is_seen: Bool) {
  claim @has(observation) == is_seen
  claim every other: Observation { other == observation or @has(other) == old @has(other) }

  match observation {
    :missed => @missed = is_seen
    :short => @short = is_seen
    :wobble => @wobble = is_seen
    :fall => @fall = is_seen
    :step => @step = is_seen
    :pause => @pause = is_seen
  }
}

// `joins_next` says that the judge has this skill and the next in one series.
pub data Entry { performance: Performance, seen: Seen = Seen {}, joins_next: Bool = false }
pub Entry is Json

pub fn Entry.number(self) -> Int { @performance.number }

// Whether two rows read the same. That's all but their numbers, which don't show.
pub fn Entry.is_alike(self, other: Entry) -> Bool {
  @performance.skill == other.performance.skill
    and @seen == other.seen
    and @joins_next == other.joins_next
}

// The skill that the judge credits. Every rule of the code goes by this one.
pub fn Entry.credited(self) -> Skill {
  claim @seen.short or result == @performance.skill
  claim if @seen.short and @can_have(:short) {
    result.grade.tenths < @performance.skill.grade.tenths
  }

  skill = @performance.skill
  if @seen.short and skills.downgrade_of(skill) is some(downgrade) { downgrade.to } else { skill }
}

// A skill that has no simpler form can't fall short.
pub fn Entry.can_have(self, observation: Observation) -> Bool {
  observation != :short or skills.downgrade_of(@performance.skill) is not none
}
