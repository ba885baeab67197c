// What a reading earns under the code.
import ./code { Requirement, requirement_tenths }
import ./entries { Entry, Observation }
import ./readings { Reading }

// Tenths, in the three columns of the outline.
pub data Credit { difficulty: Int = 0, connection: Int = 0, requirement: Int = 0 }

pub fn Credit.total(self) -> Int { @difficulty + @connection + @requirement }

pub fn Credit.plus(self, other: Credit) -> Credit {
  Credit {
    difficulty: @difficulty + other.difficulty,
    connection: @connection + other.connection,
    requirement: @requirement + other.requirement,
  }
}

// What one skill earns by itself, and what its connection to the next skill earns for its series.
pub data Mark { number: Int, own: Credit, link: Credit }

// Claims add up with these two, since a spec function's arithmetic can't overflow.
pub spec fn worth(credit: Credit) -> Int {
  credit.difficulty + credit.connection + credit.requirement
}

pub spec fn mark_worth(mark: Mark) -> Int { worth(mark.own) + worth(mark.link) }

// How a skill leads into the next one.
pub type Link = apart | broken(Observation) | connected

pub fn link_after(entries: [Entry], at: Size) -> Link {
  if at + 1 >= entries.size or not entries[at].joins_next { return :apart }
  seen = entries[at].seen
  if seen.fall or entries[at + 1].seen.fall { return :broken(:fall) }
  if seen.step { return :broken(:step) }
  if seen.pause { return :broken(:pause) }
  :connected
}

// Where the skill at this position first appears, if that's earlier.
pub fn earlier_appearance(entries: [Entry], at: Size) -> Size? {
  skill = entries[at].credited()
  entries[..at].find_where(entry => entry.credited() == skill)
}

// The requirement that the skill at this position meets, whether or not it's the first to.
pub fn met_by_skill(entries: [Entry], at: Size) -> Requirement? {
  if entries[at].seen.fall { return none }
  code.requirement_of_skill(entries[at].credited(), at + 1 == entries.size)
}

// The same, for that skill's connection to the next.
pub fn met_by_link(entries: [Entry], at: Size) -> Requirement? {
  if link_after(entries, at) != :connected { return none }
  code.requirement_of_pair(entries[at].credited(), entries[at + 1].credited())
}

// A requirement is paid only at the first position that meets it.
pub fn first_to_meet(entries: [Entry], requirement: Requirement) -> Size? {
  claim (result is none) == (every at in 0..entries.size { not meets(entries, at, requirement) })
  claim if result is some(first) {
    first < entries.size
      and meets(entries, first, requirement)
      and every at in 0..first { not meets(entries, at, requirement) }
  }

  for at in 0..entries.size {
    if meets(entries, at, requirement) { return at }
  }

  none
}

fn meets(entries: [Entry], at: Size, requirement: Requirement) -> Bool {
  met_by_skill(entries, at) == requirement or met_by_link(entries, at) == requirement
}

fn payment_for(met: Requirement?, entries: [Entry], at: Size) -> Int {
  if met is some(requirement) and first_to_meet(entries, requirement) == at {
    requirement_tenths
  } else {
    0
  }
}

fn difficulty_at(entries: [Entry], at: Size) -> Int {
  if earlier_appearance(entries, at) is none { entries[at].credited().grade.tenths } else { 0 }
}

pub fn bonus_after(entries: [Entry], at: Size) -> Int {
  if link_after(entries, at) != :connected { return 0 }
  code.connection_bonus(entries[at].credited(), entries[at + 1].credited())
}

fn mark_at(entries: [Entry], at: Size) -> Mark {
  Mark {
    number: entries[at].number(),
    own: Credit {
      difficulty: difficulty_at(entries, at),
      requirement: payment_for(met_by_skill(entries, at), entries, at),
    },
    link: Credit {
      connection: bonus_after(entries, at),
      requirement: payment_for(met_by_link(entries, at), entries, at),
    },
  }
}

pub fn marks_of(reading: Reading) -> List<Mark> {
  spec list = reading.entries
  claim result.size == list.size

  // A skill earns its full value at its first appearance, and nothing at any later one.
  claim every at in 0..list.size {
    result[at].own.difficulty
      == if (any earlier in 0..at { list[earlier].credited() == list[at].credited() }) {
        0
      } else {
        list[at].credited().grade.tenths
      }
  }

  // Nothing is paid for a connection that the judge didn't group, or saw interrupted.
  claim every at in 0..list.size {
    if not list[at].joins_next or list[at].seen.pause or list[at].seen.step or list[at].seen.fall {
      result[at].link == Credit {}
    }
  }

  // No requirement is paid to two skills, or to two connections.
  claim every later in 0..list.size {
    every earlier in 0..later {
      (result[later].own.requirement == 0
          or met_by_skill(list, earlier) != met_by_skill(list, later))
        and (result[later].link.requirement == 0
          or met_by_link(list, earlier) != met_by_link(list, later))
    }
  }

  List.filled_by(reading.entries.size, at => mark_at(reading.entries, at))
}

pub fn start_value(reading: Reading) -> Int { subtotals(reading).total() }

// The start value, by column.
pub fn subtotals(reading: Reading) -> Credit {
  claim worth(result) == marks_of(reading).sum(mark_worth)

  marks = marks_of(reading)
  var sum = Credit {}
  for done, mark in marks {
    invariant worth(sum) == marks[..done].sum(mark_worth)

    sum = sum.plus(mark.own).plus(mark.link)
  }

  sum
}
