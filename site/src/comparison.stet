// How the two readings on the desk differ.
import page
import ./desk
import ./findings { Finding, findings_of }
import ./scoring { start_value }

// The number of the finding that the pointer is on.
var pointed: Int? = none

live under_pointer = @findings.filter(it => it.number == @pointed)

pub live gap = start_value(desk.mine) - start_value(desk.theirs)
pub live findings: List<Finding> = findings_of(desk.pair, desk.colleague)

// The findings whose credits are marked in the outlines.
pub live marked: List<Finding> = if @under_pointer.is_empty() { @findings } else { @under_pointer }

pub fn point_at(number: Int?) { @pointed = number }

// A card that's removed from under the pointer never hears it leave. So the page calls this
// whenever the pointer comes over anything.
pub fn check_pointer() {
  if not page.exists(".finding:hover") { @pointed = none }
}

// Whether a call about this skill moves the gap.
pub fn is_disputed(skill_number: Int) -> Bool {
  @marked.any(it => it.cause.tenths != 0 and it.rows.any(id => id.number() == skill_number))
}
