// How the two readings on the desk differ.
import page
import ./cards { Card, cards_of }
import ./desk
import ./scoring { start_value }

// The number of the card that the pointer is on.
var pointed: Int? = none

live under_pointer = @cards.filter(it => it.number == @pointed)

pub live gap = start_value(desk.mine) - start_value(desk.theirs)
pub live cards: List<Card> = cards_of(desk.pair, desk.colleague)

// The cards whose credits are marked in the outlines.
pub live marking: List<Card> = if @under_pointer.is_empty() { @cards } else { @under_pointer }

pub fn point_at(number: Int?) { @pointed = number }

// A card that's removed from under the pointer never hears it leave. So the page calls this
// whenever the pointer comes over anything.
pub fn check_pointer() {
  if not page.exists(".gap-card:hover") { @pointed = none }
}

// Whether a call about this skill moves the gap.
pub fn is_costly(skill_number: Int) -> Bool {
  @marking.any(it => it.charge.tenths != 0 and it.rows.any(id => id.number() == skill_number))
}
