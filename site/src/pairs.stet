// Both judges' readings of one routine, and the changes that have to keep the two in step.
import json { Json }
import ./calls { Call, differ_on, settles }
import ./disputes { disputes_between }
import ./dropping { Place }
import ./editing { Change, Refusal }
import ./entries { Entry, Performance }
import ./outline { Row, RowId }
import ./readings { Reading, have_same_skills }
import ./skills { Skill }
import ./twins { are_matched, read_alike }

part proofs/pairs

pub const max_skills = 20

pub type Side = mine | theirs

pub fn Side.other(self) -> Side {
  if self == :mine { :theirs } else { :mine }
}

pub type Pair { pub readonly mine: Reading, pub readonly theirs: Reading }
  claim have_same_skills(@mine, @theirs) and are_matched(@mine, @theirs)

// What the browser keeps. It may have been changed by hand, so it's checked as it's read.
pub data SavedPair { mine: List<Entry>, theirs: List<Entry> }
pub SavedPair is Json

pub Pair is StandIn {
  fn stand_in(self) -> SavedPair { SavedPair { mine: @mine.entries, theirs: @theirs.entries } }

  fn from_stand_in(take saved: SavedPair) -> Pair? {
    (mine, theirs) = (Reading(saved.mine), Reading(saved.theirs))
    if readings.share_skills(mine, theirs) { Pair(:mine, mine, theirs) } else { none }
  }
}

// That check never refuses or changes a pair that the page saved.
pub proof fn reads_back(pair: Pair) {
  claim Pair.from_stand_in(pair.stand_in()) == pair

  twins.match_is_unique(pair.mine, Pair(:mine, pair.mine, pair.theirs).theirs, pair.theirs)
}

pub fn Pair.empty() -> Pair { Pair { mine: Reading([]), theirs: Reading([]) } }

// The reading on this side keeps its numbers, so that a row that was just changed there keeps its
// selection and its fold. The other is numbered to match.
pub fn Pair.new(side: Side, own: Reading, other: Reading) -> Pair {
  proved require have_same_skills(own, other)
  claim result.reading(side) == own and read_alike(result.reading(side.other()), other)

  matched = twins.matched_to(own, other)
  if side == :mine {
    Pair { mine: own, theirs: matched }
  } else {
    Pair { mine: matched, theirs: own }
  }
}

pub fn Pair.reading(self, side: Side) -> read Reading {
  if side == :mine { @mine } else { @theirs }
}

pub fn Pair.size(self) -> Size { @mine.entries.size }

// What she does to a row, with a key or a button, or by dragging it.
pub type Edit = change(Change) | drop(Place)

// Edits a row on one side, and returns the row to select there.
pub fn Pair.apply(edit self, side: Side, row: Row, wanted: Edit) -> RowId {
  claim read_alike(@reading(side.other()), old @reading(side.other()))
  claim if fails { identical(self, old self) }

  var next = copy @reading(side)
  id = match wanted {
    :change(change) => editing.apply(edit next, change, row)
    :drop(place) => dropping.drop(edit next, row, place)
  }

  proof readings.rearranging_keeps_skills(next, @reading(side), @reading(side.other()))
  self = Pair(side, next, @reading(side.other()))
  id
}

// Makes one call in her reading as her colleague made it. A card that's out of date changes
// nothing.
pub fn Pair.take_call(edit self, call: Call) {
  claim @theirs == old @theirs
  claim if differ_on(call, old @mine, @theirs) {
    settles(call, old @mine, @mine, @theirs)
  } else {
    @mine == old @mine
  }

  if disputes_between(@mine, @theirs).has(call) { @mine = calls.with_call(@mine, call, @theirs) }
}

pub fn Pair.copy_mine(edit self) {
  claim @mine == old @mine and @theirs == old @mine

  @theirs = @mine
}

// Where a new skill goes in a reading, if it's to follow the one with this number.
spec fn place_for(skill: Skill, after: Int?, reading: Reading) -> Int {
  if skill.family != :mount and after is some(number) { reading.index_of(number) + 1 } else { 0 }
}

// Adds a skill to both readings, after the one with this number, or else at the top. Returns its
// row on this side.
pub fn Pair.add(edit self, side: Side, skill: Skill, after: Int?) -> RowId {
  claim fails == (old @size() >= max_skills)
  claim if fails { identical(self, old self) }
  claim if succeeds {
    every it: Side {
      @reading(it).is_with(old @reading(it), skill, place_for(skill, after, old @reading(it)))
    }
  }

  if @size() >= max_skills { fail Refusal.too_many_skills }
  added = Performance { number: @unused_number(), skill }
  (own, other) =
    (with_skill(@reading(side), added, after), with_skill(@reading(side.other()), added, after))
  proof adding_keeps_skills(
    own,
    @reading(side),
    other,
    @reading(side.other()),
    added,
    place_for(skill, after, @reading(side)),
    place_for(skill, after, @reading(side.other())),
  )
  self = Pair(side, own, other)
  :skill(added.number)
}

fn Pair.unused_number(self) -> Int {
  claim @mine.index_of(result) == -1

  (@mine.entries.map(entry => entry.number()).max() else 0) + 1
}

fn with_skill(take reading: Reading, added: Performance, after: Int?) -> Reading {
  claim result.is_with(old reading, added.skill, place_for(added.skill, after, old reading))
  claim has_gained(result, old reading, added, place_for(added.skill, after, old reading))

  at = if added.skill.family != :mount and after is some(number) {
    reading.position_of(number) + 1
  } else {
    0
  }

  reading.insert(at, added)
  reading
}

// Removes the skill with this number from both readings.
pub fn Pair.remove(edit self, number: Int) {
  claim every it: Side {
    @reading(it).is_without(old @reading(it), (old @reading(it)).index_of(number))
  }

  var mine = @mine, theirs = @theirs
  mine.remove(mine.position_of(number))
  theirs.remove(theirs.position_of(number))
  self = Pair { mine, theirs }
}
