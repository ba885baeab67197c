import json
import random
import test_tabs { BrowserTab, css, open_tab, wait }
import ./entries { Entry }
import ./fixtures { interleaved }
import ./notebook { Notebook }
import ./pairs { Pair }
import ./readings { Reading }
import ./samples { Routine }
import ./screen { my_row, opened_at, store_routine }

with test_tabs

test "each judge's series are drawn with their bonuses and breaks" {
  tab = open_tab("/")
  expect tab.texts(css(".arcs-mine text")).filter(it => it != "") == ["pause", "+0.1", "+0.1"]
  expect tab.texts(css(".arcs-theirs text")).filter(it => it != "") == ["+0.1", "+0.1", "+0.1"]

  // Of eleven skills on a beam of 920, the third and fourth are at 209 and 292.
  expect tab.attribute(css(".arc.broken"), "d") == "M209 25Q250 7 292 25"
}

test "a colleague's arc follows a skill that she has somewhere else" {
  tab = open_tab("/")
  tab.click("Which came first?")

  // Hanne joins the front aerial to the switch leap, which are second and fourth on this beam.
  expect tab.attribute(css(".arcs-theirs path:last-of-type"), "d")
    == "M129 108Q129 137 145 137H272Q288 137 288 108"
}

test "a skill that she missed is faint, and her arc passes over it" {
  tab = open_tab("/")
  tab.click("Which came first?")
  tab.click("Take Hanne’s call 1")
  tab.click("Missed")
  expect tab.texts(css(".figure.faint")) == ["3"]

  // The second and fourth skills are at 125 and 292.
  expect tab.attribute(css(".arcs-mine path:last-of-type"), "d") == "M125 25Q208 7 292 25"
  expect tab.count(css(".arcs-mine path")) == 3 and tab.count(css(".arcs-theirs path")) == 4
}

test "a click on a figure selects its row" {
  tab = open_tab("/")
  tab.click(my_row("series-5"))
  expect tab.texts(css(".figure.selected")) == ["5", "6"]
  tab.click(css(".figure.costly"))
  expect tab.texts(css(".detail h2")) == ["Back handspring Your reading"]
}

data Point { x: F64, y: F64 }

fn Point.distance_to(self, line: [Point]) -> F64 {
  squares = line.map(it => (it.x - @x) * (it.x - @x) + (it.y - @y) * (it.y - @y))
  (squares.min() else panic("an empty line")).sqrt()
}

fn between(from: Point, to: Point, share: F64) -> Point {
  Point { x: from.x + (to.x - from.x) * share, y: from.y + (to.y - from.y) * share }
}

// Points along an SVG path, about two units apart.
fn points_along(path: Str) -> List<Point> {
  var found = List<Point>()
  for step in path.replace("Q", ",Q").replace("H", ",H").replace("V", ",V").split(',') {
    numbers = step[1..].words().list().map(it => it.to_float() else panic("not a number"))
    start = found.last() else Point { x: numbers[0], y: numbers[1] }
    (control, end) = match (step[0], numbers) {
      ('M', [_, _]) => (start, start)
      ('H', [x]) => (between(start, Point { ..start, x }, 0.5), Point { ..start, x })
      ('V', [y]) => (between(start, Point { ..start, y }, 0.5), Point { ..start, y })
      ('Q', [a, b, x, y]) => (Point { x: a, y: b }, Point { x, y })
      else => panic("not an arc")
    }

    count = max(1, (start.distance_to([end]) / 2.0).to_int_clamped(0, 1000))
    found.append(List.filled_by(count, i => {
      share = F64(i + 1) / F64(count)
      between(between(start, control, share), between(control, end, share), share)
    }))
  }

  found
}

// An arc as the page draws it. `center` is the middle of its label, which may be empty.
data DrawnArc { line: List<Point>, label: Text, center: Point }

fn their_arcs(tab: BrowserTab) -> List<DrawnArc> {
  List.filled_by(tab.count(css(".arcs-theirs path")), i => {
    path = tab.attribute(css(".arcs-theirs path:nth-of-type({i + 1})"), "d") else panic("no path")
    text = css(".arcs-theirs text:nth-of-type({i + 1})")
    label = tab.texts(text).join("")
    [x, baseline] =
      ["x", "y"].map(it => tab.attribute(text, it)?.to_float() else panic("no place")) else never
    DrawnArc { line: points_along(path), label, center: Point { x, y: baseline - 4.0 } }
  })
}

// The positions on the beam of the skills that are nearest to an arc's two ends.
fn DrawnArc.ends(self, skill_count: Int) -> List<Int> {
  places = [@line[0], @line[@line.size - 1]].map(it => it.x * F64(skill_count) / 920.0)
  places.map(it => it.floor().to_int_clamped(-1, 99) + 1).sorted()
}

test "Hanne's arc from 2 to 4 is apart from the one from 4 to 3, and carries the +0.2" {
  tab = open_tab("/")
  tab.resize(1366, 768)
  tab.click("Which came first?")
  arcs = their_arcs(tab)
  long = arcs.first_where(it => it.ends(11) == [2, 4]) else panic("no arc from 2 to 4")
  short = arcs.first_where(it => it.ends(11) == [3, 4]) else panic("no arc from 4 to 3")
  expect long.label == "+0.2" and short.label == ""
  expect short.line.all(it => it.distance_to(long.line) > 7.0)
  expect long.center.distance_to(long.line) < 2.0 and long.center.distance_to(short.line) > 15.0
}

// Whether a point is in the room that an arc's label takes up.
fn DrawnArc.covers(self, point: Point) -> Bool {
  @label != "" and (point.x - @center.x).abs() < 15.0 and (point.y - @center.y).abs() < 7.0
}

// Arcs may cross, or meet at a skill, but mustn't run together or through each other's labels.
fn DrawnArc.is_clear_of(self, other: DrawnArc) -> Bool {
  @line.count(it => it.distance_to(other.line) < 4.0) <= 7
    and (@label == ""
      or not other.line.any(it => @covers(it))
        and not other.covers(@center)
        and @center.distance_to(@line) < @center.distance_to(other.line))
}

// The two ends and the label of each arc that the colleague's outline calls for.
fn due_arcs(pair: Pair) -> List<(List<Int>, Text)> {
  var due = List<(List<Int>, Text)>()
  list = pair.theirs.entries
  for at, entry in list {
    if not entry.joins_next { continue }
    ends = [entry, list[at + 1]].map(it => pair.mine.position_of(it.number()) + 1)
    label = if entry.seen.fall or list[at + 1].seen.fall {
      "fall"
    } else if entry.seen.pause {
      "pause"
    } else {
      ["", "+0.1", "+0.2"][scoring.bonus_after(list, at)]
    }

    due.push((ends.sorted(), label))
  }

  due
}

// Every arc that's due is drawn, inside the picture and clear of the others.
fn expect_clear_arcs(tab: BrowserTab, pair: Pair) {
  frame = tab.attribute(css(".beam"), "viewBox") else panic("no frame")
  floor = frame.cut_last(' ').1?.to_float() else panic("no height")
  arcs = their_arcs(tab)
  expect arcs.map(it => (it.ends(pair.size()), it.label)).sorted() == due_arcs(pair).sorted()
  for i, arc in arcs {
    expect arc.line.all(it => it.y + 2.0 <= floor) and arc.center.y + 5.0 <= floor
    for j, other in arcs { expect i == j or arc.is_clear_of(other) }
  }
}

test "in any order of her skills, each of the colleague's arcs and labels is clear of the rest" {
  set_time_limit(120s)
  routine = Routine.all[each(0..4)]
  tab = open_tab("/")
  tab.click(routine.title)
  frame = tab.attribute(css(".beam"), "viewBox") else panic("no frame")
  var rng = random.new(u64(Int(routine))), list = routine.sample().mine.entries
  for _ in 0..12 {
    rng.shuffle(edit list)
    var notebook = Notebook {}
    notebook.write(routine, Reading(list))
    tab.store(:local, "notebook", json.encode(notebook))
    wait(100ms)
    expect_clear_arcs(tab, notebook.pair_of(routine))

    // If the picture grew, the buttons would move from under her pointer.
    expect tab.attribute(css(".beam"), "viewBox") == frame
  }
}

test "with up to 20 skills in any order, each of the colleague's arcs and labels is clear too" {
  set_time_limit(240s)
  tab = opened_at("")
  var rng = random.new(20), pairs: List<Pair> = [interleaved()]
  for size in [20, 20, 20, 16, 13, 12, 12, 8, 5] {
    mine = Reading(interleaved().mine.entries[..size])
    var list = mine.entries.map(it => Entry { ..it, joins_next: rng.chance(0.8) })
    for edit entry in list { entry.seen.pause = rng.chance(0.4) }
    rng.shuffle(edit list)
    pairs.push(Pair(:mine, mine, Reading(list)))
  }

  for pair in pairs {
    store_routine(tab, 1, "Bib 214", "D2", pair)
    wait(1s)
    expect_clear_arcs(tab, pair)
  }
}
