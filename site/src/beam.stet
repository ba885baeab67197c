// The routine along a beam, in her order. Her series arc over it, and her colleague's under it.
import ./comparison
import ./desk { Side }
import ./entries { Entry }
import ./poses { pose_of }
import ./scoring
import ./wording { signed_points }

const width = 920
const beam_top = 92

pub view Beam() {
  list = desk.mine.entries
  ends_on_mat = list.last()?.credited().family == :dismount
  end = if ends_on_mat { width - width / list.size } else { width }

  <svg
    class="beam"
    viewBox="0 0 {width} 136"
    role="img"
    aria-label="The routine along a beam, with each judge’s series"
  >
    <path
      class="legs"
      d="M26 {beam_top + 8}l-10 33m10-33l10 33M{end - 26} {beam_top + 8}l-10 33m10-33l10 33"
    />
    <rect class="suede" x="0" y={beam_top} width={end} height="13" rx="4"/>
    if ends_on_mat {
      <rect class="mat" x={end + 18} y="128" width={width - end - 18} height="7" rx="3"/>
    }
    <Arcs side={:mine}/>
    <Arcs side={:theirs}/>
    // The figures stay in one order in the page, so that they can slide to their new places.
    for entry in list.sorted_by(it => it.number()) key entry.number() {
      <Figure entry={entry} is_over_mat={x_of(entry) > end}/>
    }
  </svg>
}

fn x_of(entry: Entry) -> Int {
  (2 * desk.mine.position_of(entry.number()) + 1) * width / (2 * desk.mine.entries.size)
}

view Figure(entry: Entry, is_over_mat: Bool) {
  (number, pose) = (entry.number(), pose_of(entry.credited()))

  // The click is only a shortcut for a pointer, since the keys reach the same row in the outline.
  <g
    role="presentation"
    class="figure"
    class.disputed={comparison.is_disputed(number)}
    class.selected={desk.is_selected(number)}
    style.translate="{x_of(entry)}px {beam_top}px"
    data-tip={entry.credited().label}
    on.click={desk.go_to(:skill(number))}
  >
    <rect x="-33" y="-65" width="66" height="64" rx="9"/>
    <path d={pose.limbs}/>
    <circle cx={pose.head.0} cy={pose.head.1} r="4.6"/>
    <text y="10" class.over-mat={is_over_mat}>{desk.mine.position_of(number) + 1}</text>
  </g>
}

view Arcs(side: Side) {
  list = desk.reading(side).entries
  (y, bend, label_y) = if side == :mine { (25, -18, 10) } else { (108, 18, 131) }

  <g class="arcs-{side.name}">
    for at, entry in list key entry.number() {
      link = scoring.link_after(list, at)
      if link == :apart { continue }
      (from, to) = (x_of(entry), x_of(list[at + 1]))
      middle = (from + to) / 2
      bonus = scoring.bonus_after(list, at)
      <path
        class="arc"
        class.broken={link != :connected}
        d="M{from} {y}Q{middle} {y + bend} {to} {y}"
      />
      <text x={middle} y={label_y}>
        if link is :broken(by) { {by.name} } else if bonus > 0 { {signed_points(bonus)} }
      </text>
    }
  </g>
}
