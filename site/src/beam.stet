// The routine along a beam, in her order. Her series arc over it, and her colleague's under it.
import ./arcs { Arc }
import ./comparison
import ./desk
import ./entries { Entry }
import ./pairs { Side }
import ./poses { pose_of }
import ./scoring
import ./scrolling
import ./selection
import ./wording { signed_points }

const width = 920
const least_height = 153
const beam_top = 92
const under_beam = 108
const first_lane_y = 117
const last_lane_y = 147
const figure_width = 66

// A picture with more skills or lanes than these is crowded, and then grows to fit its lanes.
const roomy_skills = 12
const roomy_lanes = 4
const crowded_first_lane_y = 121
const crowded_lane_gap = 13

live last_lane = arcs.arcs_of(desk.theirs, desk.mine).map(it => it.lane).max() else 0
live is_crowded = desk.mine.entries.size > roomy_skills or @last_lane >= roomy_lanes

live height = if @is_crowded {
  max(least_height, crowded_lane_y(@last_lane) + 12)
} else {
  least_height
}

fn crowded_lane_y(lane: Int) -> Int { crowded_first_lane_y + lane * crowded_lane_gap }

pub view Beam() {
  list = desk.mine.entries
  ends_on_mat = list.size > 1 and list.last()?.credited().family == :dismount
  end = if ends_on_mat { width - width / list.size } else { width }

  <svg
    class="beam"
    class.crowded={@is_crowded}
    class.still={selection.side == :theirs}
    viewBox="0 0 {width} {@height}"
    role="img"
    aria-label="The routine along a beam, with each judge’s series"
  >
    <path
      class="legs"
      d="M26 {beam_top + 8}l-10 33m10-33l10 33M{end - 26} {beam_top + 8}l-10 33m10-33l10 33"
    />
    <rect class="suede" x="0" y={beam_top} width={end} height="13" rx="4"/>
    if ends_on_mat {
      <rect class="mat" x={end + 18} y="128" width={width - end - 18} height="7" rx="3"/>
    }
    <Arcs side={:mine}/>
    <Arcs side={:theirs}/>
    // The figures stay in one order in the page, so that they can slide to their new places.
    for entry in list.sorted_by(it => it.number()) key entry.number() {
      <Figure entry={entry} is_over_mat={x_of(entry) > end}/>
    }
  </svg>
}

fn x_at(position: Int) -> Int { (2 * position + 1) * width / (2 * desk.mine.entries.size) }
fn x_of(entry: Entry) -> Int { x_at(desk.mine.position_of(entry.number())) }

view Figure(entry: Entry, is_over_mat: Bool) {
  (number, pose) = (entry.number(), pose_of(entry.credited()))
  scale = min(1.0, F64(width) / F64(figure_width * max(1, desk.mine.entries.size)))

  // The click is only a shortcut for a pointer, since the keys reach the same row in the outline.
  <g
    role="presentation"
    class="figure"
    class.faint={entry.seen.missed}
    class.costly={comparison.is_costly(number)}
    class.selected={selection.has_skill(number)}
    style.translate="{x_of(entry)}px {beam_top}px"
    data-tip={entry.credited().label}
    on.click={scrolling.go_to(:skill(number))}
  >
    <g transform="scale({scale})">
      <rect x={-figure_width / 2} y="-65" width={figure_width} height="64" rx="9"/>
      <path d={pose.limbs}/>
      <circle cx={pose.head.0} cy={pose.head.1} r="4.6"/>
    </g>
    <text y="10" class.over-mat={is_over_mat}>{desk.mine.position_of(number) + 1}</text>
  </g>
}

view Arcs(side: Side) {
  list = desk.reading(side).entries
  all = arcs.arcs_of(desk.reading(side), desk.mine)

  <g class="arcs-{side.name}">
    for arc in all {
      (connection, bonus) =
        (scoring.connection_after(list, arc.at), scoring.bonus_after(list, arc.at))
      shape = shape_of(arc, all, side)
      is_selected =
        [arc.left, arc.right].any(at => selection.has_skill(desk.mine.entries[at].number()))
      <path
        class="arc"
        class.broken={connection != :connected}
        class.selected={is_selected}
        d={shape.path}
      />
      <text x={shape.label.0} y={shape.label.1}>
        if connection is :broken(by) { {by.name} } else if bonus > 0 { {signed_points(bonus)} }
      </text>
    }
  </g>
}

data Shape { path: Text, label: (Int, Int) }

fn shape_of(arc: Arc, all: [Arc], side: Side) -> Shape {
  if not all.any(it => it.overlaps(arc)) { return bow(arc, side) }
  if @is_crowded { staple(arc, all) } else { bracket(arc, all) }
}

// An arc that has its stretch of beam to itself, as hers always do.
fn bow(arc: Arc, side: Side) -> Shape {
  (y, bend, label_y) = if side == :mine { (25, -18, 10) } else { (under_beam, 18, 131) }
  (left, right) = (x_at(arc.left), x_at(arc.right))
  middle = (left + right) / 2
  Shape { path: "M{left} {y}Q{middle} {y + bend} {right} {y}", label: (middle, label_y) }
}

// An arc among others drops straight to its lane, and carries its label on the line. The lanes
// close up to fit, since a sample's buttons would move from under the pointer if the picture grew.
fn bracket(arc: Arc, all: [Arc]) -> Shape {
  lane_gap = min(20, (last_lane_y - first_lane_y) / (all.map(it => it.lane).max() else never))
  y = first_lane_y + arc.lane * lane_gap
  outer = all.filter(it => it.lane > arc.lane)

  // Where two arcs leave a skill the same way, the inner one steps aside.
  left = x_at(arc.left) + if outer.any(it => it.left == arc.left) { 14 } else { 4 }
  right = x_at(arc.right) - if outer.any(it => it.right == arc.right) { 14 } else { 4 }

  // So does a label, if an outer arc would come down through it.
  is_crossed = outer.any(it => [2 * it.left, 2 * it.right].has(arc.left + arc.right))
  label_x = (x_at(arc.left) + x_at(arc.right - Int(is_crossed))) / 2
  Shape {
    path: "M{left} {under_beam}Q{left} {y} {left + 16} {y}"
      + "H{right - 16}Q{right} {y} {right} {under_beam}",
    label: (label_x, y + 4),
  }
}

// In a crowd, an arc's ends stay close under their skills, which leaves the room between two skills
// clear for labels. Of two that leave a skill the same way, the outer goes round the inner.
fn staple(arc: Arc, all: [Arc]) -> Shape {
  y = crowded_lane_y(arc.lane)
  inner = all.filter(it => it.lane < arc.lane)
  left = x_at(arc.left) + if inner.any(it => it.left == arc.left) { -3 } else { 3 }
  right = x_at(arc.right) - if inner.any(it => it.right == arc.right) { -3 } else { 3 }
  middle = (arc.left + arc.right - 1) / 2
  Shape {
    path: "M{left} {under_beam}V{y - 7}Q{left} {y} {left + 7} {y}"
      + "H{right - 7}Q{right} {y} {right} {y - 7}V{under_beam}",
    label: ((x_at(middle) + x_at(middle + 1)) / 2, y + 4),
  }
}
