// The column between the outlines. A ribbon ties each skill to the same one on the other side, and
// the rows that cause the gap carry their share of it.
import ./comparison
import ./desk
import ./selection
import ./sizes { gutter_width, row_height }
import ./wording { signed_points }

pub view Gutter() {
  (mine, theirs) = (desk.sight_of(:mine), desk.sight_of(:theirs))
  height = max(mine.lines().size, theirs.lines().size) * row_height

  <div class="gutter">
    <p class="heading">"Gap"</p>
    <svg width={gutter_width} height={height} aria-hidden="true">
      for entry in desk.mine.entries key entry.number() {
        number = entry.number()
        <path
          d={ribbon(mine.extent_of(number), theirs.extent_of(number))}
          class.costly={comparison.is_costly(number)}
          class.selected={selection.has_skill(number)}
        />
      }
      for line, tenths in mine.charges(comparison.cards) {
        <g class="charge" class.costly={tenths != 0}>
          <rect x="0" y={line * row_height + 4} width="42" height="20" rx="10"/>
          <text x="21" y={line * row_height + 18}>{signed_points(tenths)}</text>
        </g>
      }
    </svg>
    <p class="total">{signed_points(comparison.gap)}</p>
  </div>
}

// Each end is a run of lines. The ribbon is a little narrower than those, to part it from the next.
fn ribbon(left: (Int, Int), right: (Int, Int)) -> Text {
  (left_top, left_bottom) = (left.0 * row_height + 2, left.1 * row_height - 2)
  (right_top, right_bottom) = (right.0 * row_height + 2, right.1 * row_height - 2)
  middle = gutter_width / 2
  "M0 {left_top} C{middle} {left_top} {middle} {right_top} {gutter_width} {right_top} "
    + "V{right_bottom} C{middle} {right_bottom} {middle} {left_bottom} 0 {left_bottom} Z"
}
