import ./cards { cards_of }
import ./fixtures { drifting }
import ./pairs { Pair }
import ./samples { Routine }

fn sight_of(reading: Reading, beside: Reading) -> Sight {
  Sight { reading, rows: outline.rows_of(reading, []), beside }
}

// Her outline and her colleague's, and then the same two the other way round.
fn sights(pair: Pair) -> List<(Sight, Sight)> {
  (mine, theirs) = (sight_of(pair.mine, pair.theirs), sight_of(pair.theirs, pair.mine))
  [(mine, theirs), (theirs, mine)]
}

test "a row that reads the same in both outlines is marked in neither" (seed: u64) {
  for pair in Routine.all.flat_map(routine => drifting(routine, seed)) + drifting(none, seed) {
    all = cards_of(pair, "Bea")
    for (own, other) in sights(pair) {
      for row in own.rows {
        reasons = own.reasons_on(row)
        if reasons == other.reasons_on(other.row_for(row.id)) {
          expect reasons.filter(reason => own.is_marked(reason, all)) == []
        }
      }
    }
  }
}

test "each credit on a card is marked wherever it's paid" (routine: Routine?, seed: u64) {
  for pair in drifting(routine, seed) {
    for card in cards_of(pair, "Bea") {
      for (own, _) in sights(pair) {
        for reason in own.rows.flat_map(row => own.reasons_on(row)).filter(it => it.tenths > 0) {
          expect own.is_marked(reason, [card]) == card.charge.credits.has(reason.credit)
        }
      }
    }
  }
}

test "a cell that earns nothing gives one of its reasons, and one from a card if it's marked" (
  routine: Routine?,
  seed: u64,
) {
  for pair in drifting(routine, seed) {
    all = cards_of(pair, "Bea")
    for (own, _) in sights(pair) {
      for row in own.rows {
        for column in Column.all.filter(it => it.of(row.tally) == 0) {
          found = own.reasons_in(row, column)
          given = own.main_reason(row, column, all)
          expect (given is none) == found.is_empty()
          if given is some(reason) {
            expect found.has(reason)
            expect own.is_marked(reason, all) == found.any(it => own.is_marked(it, all))
          }
        }
      }
    }
  }
}
