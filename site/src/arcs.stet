// Where a judge's arcs go in the beam picture. The skills stand in her order, so her colleague's
// arcs can pass one another, and those that do are given lanes.
import ./readings { Reading }
import ./scoring

// An arc joins the skill at position `at` of its judge's reading to its partner. On the beam,
// those two stand at positions `left` and `right`. Lane 0 is the nearest to the beam.
pub data Arc { key at: Size, left: Size, right: Size, lane: Int = 0 }

fn Arc.length(self) -> Int { @right - @left }

// Whether two different arcs run along some of the same stretch of beam.
pub fn Arc.overlaps(self, other: Arc) -> Bool {
  @at != other.at and @left < other.right and other.left < @right
}

pub fn arcs_of(reading: Reading, on_beam: Reading) -> List<Arc> {
  var found = List<Arc>()
  for at, entry in reading.entries {
    next = scoring.partner_of(reading.entries, at) else continue
    from = on_beam.position_of(entry.number())
    to = on_beam.position_of(reading.entries[next].number())
    found.push(Arc { at, left: min(from, to), right: max(from, to) })
  }

  in_lanes(found)
}

// Arcs that overlap never share a lane, and the longer is further out.
spec fn are_in_lanes(arcs: [Arc]) -> Bool {
  every one in arcs {
    every other in arcs {
      if one.overlaps(other) {
        one.lane != other.lane and (one.length() <= other.length() or one.lane > other.lane)
      }
    }
  }
}

fn in_lanes(arcs: [Arc]) -> List<Arc> {
  claim are_in_lanes(result)

  shortest_first = arcs.sorted_by(it => it.length())
  var placed = List<Arc>()
  for done, arc in shortest_first {
    invariant every it in placed {
      every later in shortest_first[done..] { it.length() <= later.length() }
    }

    var lane = 0
    for seen, other in placed {
      invariant every it in placed[..seen] { not it.overlaps(arc) or it.lane < lane }

      if other.overlaps(arc) { lane = max(lane, other.lane + 1) }
    }

    placed.push(Arc { ..arc, lane })
  }

  placed
}
