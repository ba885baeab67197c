// The routine along a beam, in her order. Her series arc over it, and her colleague's under it.
import ./arcs { Arc }
import ./comparison
import ./desk
import ./entries { Entry }
import ./pairs { Side }
import ./poses { pose_of }
import ./scoring
import ./wording { signed_points }

const width = 920
const height = 153
const beam_top = 92
const under_beam = 108
const first_lane_y = 117
const last_lane_y = 147

pub view Beam() {
  list = desk.mine.entries
  ends_on_mat = list.last()?.credited().family == :dismount
  end = if ends_on_mat { width - width / list.size } else { width }

  <svg
    class="beam"
    class.still={desk.selection.side == :theirs}
    viewBox="0 0 {width} {height}"
    role="img"
    aria-label="The routine along a beam, with each judge’s series"
  >
    <path
      class="legs"
      d="M26 {beam_top + 8}l-10 33m10-33l10 33M{end - 26} {beam_top + 8}l-10 33m10-33l10 33"
    />
    <rect class="suede" x="0" y={beam_top} width={end} height="13" rx="4"/>
    if ends_on_mat {
      <rect class="mat" x={end + 18} y="128" width={width - end - 18} height="7" rx="3"/>
    }
    <Arcs side={:mine}/>
    <Arcs side={:theirs}/>
    // The figures stay in one order in the page, so that they can slide to their new places.
    for entry in list.sorted_by(it => it.number()) key entry.number() {
      <Figure entry={entry} is_over_mat={x_of(entry) > end}/>
    }
  </svg>
}

fn x_at(position: Int) -> Int { (2 * position + 1) * width / (2 * desk.mine.entries.size) }
fn x_of(entry: Entry) -> Int { x_at(desk.mine.position_of(entry.number())) }

view Figure(entry: Entry, is_over_mat: Bool) {
  (number, pose) = (entry.number(), pose_of(entry.credited()))

  // The click is only a shortcut for a pointer, since the keys reach the same row in the outline.
  <g
    role="presentation"
    class="figure"
    class.faint={entry.seen.missed}
    class.disputed={comparison.is_disputed(number)}
    class.selected={desk.is_selected(number)}
    style.translate="{x_of(entry)}px {beam_top}px"
    data-tip={entry.credited().label}
    on.click={desk.go_to(:skill(number))}
  >
    <rect x="-33" y="-65" width="66" height="64" rx="9"/>
    <path d={pose.limbs}/>
    <circle cx={pose.head.0} cy={pose.head.1} r="4.6"/>
    <text y="10" class.over-mat={is_over_mat}>{desk.mine.position_of(number) + 1}</text>
  </g>
}

view Arcs(side: Side) {
  list = desk.reading(side).entries
  all = arcs.arcs_of(desk.reading(side), desk.mine)

  <g class="arcs-{side.name}">
    for arc in all {
      (link, bonus) = (scoring.link_after(list, arc.at), scoring.bonus_after(list, arc.at))
      shape = if all.any(it => it.overlaps(arc)) { bracket(arc, all) } else { bow(arc, side) }
      <path class="arc" class.broken={link != :connected} d={shape.path}/>
      <text x={shape.label.0} y={shape.label.1}>
        if link is :broken(by) { {by.name} } else if bonus > 0 { {signed_points(bonus)} }
      </text>
    }
  </g>
}

data Shape { path: Text, label: (Int, Int) }

// An arc that has its stretch of beam to itself, as hers always do.
fn bow(arc: Arc, side: Side) -> Shape {
  (y, bend, label_y) = if side == :mine { (25, -18, 10) } else { (under_beam, 18, 131) }
  (left, right) = (x_at(arc.left), x_at(arc.right))
  middle = (left + right) / 2
  Shape { path: "M{left} {y}Q{middle} {y + bend} {right} {y}", label: (middle, label_y) }
}

// An arc among others drops straight to its lane, and carries its label on the line. The lanes
// close up to fit, since the buttons would move from under the pointer if the picture grew.
fn bracket(arc: Arc, all: [Arc]) -> Shape {
  lane_gap = min(20, (last_lane_y - first_lane_y) / (all.map(it => it.lane).max() else never))
  y = first_lane_y + arc.lane * lane_gap
  outer = all.filter(it => it.lane > arc.lane)

  // Where two arcs leave a skill the same way, the inner one steps aside.
  left = x_at(arc.left) + if outer.any(it => it.left == arc.left) { 14 } else { 4 }
  right = x_at(arc.right) - if outer.any(it => it.right == arc.right) { 14 } else { 4 }

  // So does a label, if an outer arc would come down through it.
  is_crossed = outer.any(it => [2 * it.left, 2 * it.right].has(arc.left + arc.right))
  label_x = (x_at(arc.left) + x_at(arc.right - Int(is_crossed))) / 2
  Shape {
    path: "M{left} {under_beam}Q{left} {y} {left + 16} {y}"
      + "H{right - 16}Q{right} {y} {right} {under_beam}",
    label: (label_x, y + 4),
  }
}
