import ./notebook { Notebook }
import ./outline
import ./readings { Span }
import ./shorthand { name_and_turn, reading_of, row_of, text_of }

// Her colleague has the wolf jump first, and the round-off and the back tuck apart.
fn pair() -> Pair {
  mine = reading_of("full_turn round_off+back_tuck:pause+wolf_jump")
  var theirs = reading_of("full_turn+round_off back_tuck wolf_jump:fall")
  theirs.move(Span.one(3), 0, :apart)
  Pair(:mine, mine, theirs)
}

fn texts(pair: Pair) -> List<Text> { Side.all.map(side => text_of(pair.reading(side))) }

fn added(skill: Skill, after: Int) -> List<Text> {
  var next = pair()
  _ = next.add(each(Side.all), skill, after)
  texts(next)
}

test "a new skill follows the same skill in both readings, and joins only a series around it" {
  expect added(:cartwheel, 1) == [
    "full_turn cartwheel round_off+back_tuck:pause+wolf_jump",
    "wolf_jump:fall full_turn+cartwheel+round_off back_tuck",
  ]
  expect added(:cartwheel, 4) == [
    "full_turn round_off+back_tuck:pause+wolf_jump cartwheel",
    "wolf_jump:fall cartwheel full_turn+round_off back_tuck",
  ]
}

test "a mount goes at the top, alone" {
  expect added(:leap_mount, 2) == texts(pair()).map(it => "leap_mount {it}")
}

test "a new twin is matched by its order, though that differs between the readings" {
  var next = pair()
  side = each(Side.all)
  id = next.add(side, :wolf_jump, 1)
  expect next.reading(side).position_of(id.number()) == if side == :mine { 1 } else { 2 }
  expect next.theirs.position_of(next.mine.entries[1].number()) == 0
}

test "a routine holds 20 skills" {
  var next = Pair.empty()
  for _ in 0..20 { _ = next.add(:mine, :cartwheel, none) }
  expect next.add(:mine, each(Skill.cartwheel, Skill.leap_mount), 1) fails Refusal.too_many_skills
}

test "a removed skill leaves both readings, with its observations" {
  var next = pair()
  next.remove(4)
  expect texts(next) == ["full_turn round_off+back_tuck:pause", "full_turn+round_off back_tuck"]
  next.remove(2)
  expect texts(next) == ["full_turn back_tuck:pause", "full_turn back_tuck"]
}

test "a row of her colleague's takes its observations past its twin, and is still selected" {
  both = reading_of("back_tuck back_tuck:pause")
  var next = Pair(:mine, both, both)
  id = next.apply(:theirs, row_of(both, :skill(2)), :change(:earlier))
  expect texts(next) == ["back_tuck back_tuck:pause", "back_tuck:pause back_tuck"]
  expect next.theirs.position_of(id.number()) == 0
    and next.mine.performed() == next.theirs.performed()
}

test "a card that's out of date changes nothing" {
  sample = Notebook {}.pair_of(:order)
  call = disputes_between(sample.mine, sample.theirs)[0]
  var next = copy sample
  next.take_call(call)
  expect next.mine == sample.theirs

  // The stretch now holds another skill, which taking the call would overwrite.
  var moved = copy sample.mine
  moved.move(Span.one(2), 0, :apart)
  next = Pair(:mine, moved, sample.theirs)
  next.take_call(call)
  expect next.mine == moved
}

type Step = add(Bool) | remove | change(Change) | copy_mine

test "whatever is done on either side, each skill has one match, and twins go by their order" (
  steps: List<(Side, u8, Step)>,
) {
  var next = pair()
  for (side, pick, step) in steps {
    rows = outline.rows_of(next.reading(side), [])
    row = rows.get(pick % max(1, rows.size)) else continue
    {
      match step {
        :add(is_tuck) =>
          _ = next.add(side, if is_tuck { :back_tuck } else { :wolf_jump }, row.id.number())
        :remove => next.remove(row.id.number())
        :change(change) => _ = next.apply(side, row, :change(change))
        :copy_mine => next.copy_mine()
      }
    } catch Refusal(_) {
      continue
    }

    expect Set.of(next.mine.performed()).size == next.theirs.entries.size
    for it in next.mine.performed() {
      expect name_and_turn(next.theirs, it.number) == name_and_turn(next.mine, it.number)
    }
  }
}
