// These judge a whole plan as the maker would, from the drawings and the reported cuts alone. They
// use nothing of the planner's map.
import math { tau }
import random
import ./bed { Bed, Spot, cell_center, side }
import ./drawing { Item, Stroke }
import ./geometry { center, point, polar, subdivided }
import ./planner { plan }
import ./testing/beds { finished_bed, pressed_bed }
import ./testing/designs { Figure, design }
import ./testing/measuring { is_near }
import ./testing/plans { drawing_number }
import ./testing/typed { drawing_of, items_in, parse }

// There are few places, so that strokes often touch, cross and repeat.
type Tick = Int where -6 <= it <= 6
data Corner { x: Tick, y: Tick }
type Corners = List<Corner> where 1 <= it.size <= 4
data Sketch { corners: Corners, is_loop: Bool, starts_drawing: Bool }
type Sketches = List<Sketch> where it.size <= 8

fn drawings_of(sketches: [Sketch]) -> List<Item> {
  var groups: List<List<Stroke>> = [[]]
  for i, sketch in sketches {
    if sketch.starts_drawing { groups.push([]) }
    var points = sketch.corners.map(corner => point(F64(corner.x) * 4.3, F64(corner.y) * 3.7))
    if sketch.is_loop { points.push(points[0]) }
    groups[groups.size - 1].push(Stroke { points, source: "{groups.size}:{i}" })
  }

  groups.map(group => Item.strokes(group))
}

fn strokes_in(items: [Item]) -> List<Stroke> {
  items.flat_map(item => if item is :strokes(strokes) { copy strokes } else { [] })
}

fn segment(from: Point, to: Point) -> List<Point> { [from, to] }

fn cut_paths(visits: [Visit]) -> List<List<Point>> {
  cuts(visits).map(cut => segment(cut.move.from, cut.move.to))
}

fn expect_whole_journey(items: [Item]) {
  (strokes, visits) = (strokes_in(items), plan(items).visits())
  expect visits.size == strokes.size + items.count(item => item is :wipe(_))
  expect visits.map(drawing_number).is_sorted()
  for stroke in strokes {
    visit = visits.first_where(visit => visit.stroke.source == stroke.source) else panic("missing")
    drawn = visit.stroke.points
    expect (path_length(drawn) - path_length(stroke.points)).abs() < 1e-6
    expect subdivided(stroke.points, 2.0).all(at => is_near(at, drawn, 1e-6))
    expect subdivided(drawn, 0.6).all(at => is_near(at, stroke.points, 1e-6))
  }

  var ball = center
  for visit in visits {
    for move in visit.route {
      expect move.from == ball
      ball = move.to
    }

    expect visit.stroke.points[0] == ball
    ball = visit.stroke.points[visit.stroke.points.size - 1]
  }
}

test "every stroke is drawn once and whole, in one unbroken journey" (sketches: Sketches) {
  expect_whole_journey(drawings_of(sketches))
}

test "so is every stroke of any design" (seed: u64) {
  expect_whole_journey(items_in(design(seed, Figure.all, 5, has_wipe: seed % 4 == 0)))
}

test "the ball is always on a line, a reported cut, or ground covered later" (sketches: Sketches) {
  drawings = drawings_of(sketches)
  visits = plan(drawings).visits()
  lines = cut_paths(visits) + strokes_in(drawings).map(stroke => copy stroke.points[..])
  for i, visit in visits {
    for at in subdivided(visit.route.map(move => move.from) + [visit.stroke.points[0]], 0.5) {
      if lines.any(line => is_near(at, line, 1.0)) { continue }

      // The middle 4 mm of the ball's mark has to be inside later grooves, which are 6 mm wide. The
      // map can't see a sliver that's under a millimeter wide, so they get half of that on each
      // side.
      for spoke in 0..8 {
        edge = at + polar(2.0, F64(spoke * 45).to_radians())
        expect visits[i..].any(later => is_near(edge, later.stroke.points, 3.5))
      }
    }
  }
}

type Branches = List<(u8, Tick)> where it.size <= 8

// Each branch leaves an earlier line at a right angle. They're on a slanted grid, since lines that
// crowd together make a fill, where a groove may be buried and a cut is right.
test "a design that's all in one piece is never cut" (branches: Branches, slant: u8) {
  var lines: List<(Point, Point)> = [(center, polar(12.0, F64(slant)))]
  var strokes: List<Stroke> = [Stroke { points: [center, lines[0].1.scale(3.0)], source: "trunk" }]
  for (choice, length) in branches {
    (start, step) = lines[Int(choice) % lines.size]
    (root, across) =
      (start + step, point(-step.y, step.x).scale(if length < 0 { -1.0 } else { 1.0 }))
    lines.push((root, across))
    strokes.push(Stroke {
      points: [root, root + across.scale(F64(length.abs() + 1))],
      source: "branch",
    })
  }

  expect cuts(plan([:strokes(strokes)]).visits()).is_empty()
}

test "in the sand, no groove shows but the last drawing's lines and the reported cuts" {
  erased = "line 0,0 -22,-12\nline 14,-15 22,12\ncircle -12,12 6"
  fill = "line " + List.filled_by(21, i => "{3 * i - 31},-25 {3 * i - 30},25").join(" ")
  on_top = parse("c", "line -22,-12 -22,5\nline 22,12 8,12\ncircle 5,-8 6")
  visits = plan(parse("a", erased) + parse("b", fill) + on_top).visits()
  (ideal, reported) = (pressed_bed(visits, []), cuts(visits))
  filled = visits.first_where(visit => visit.stroke.source == "b:1") else panic("it's drawn")
  first_line = filled.stroke.points.first_items(51)
  var explained = 0
  for cell, height in finished_bed(visits).cells {
    // This is a cell at the bottom of a groove, where the design has none.
    if height > 36 or ideal.cells[cell] < 50 { continue }
    at = cell_center(cell % side, cell / side)

    // A ball that's set down leaves more sand behind it than one that has rolled in.
    if visits.any(visit => distance(at, visit.stroke.points[0]) < 6.5) { continue }

    // Nor is the fill's first line a route's groove, though it's deeper where a route has joined
    // it.
    if is_near(at, first_line, 1.0) { continue }

    is_reported = reported.any(cut => is_near(at, [cut.move.from, cut.move.to], 3.0))
    expect is_reported or strokes_in(on_top).any(stroke => is_near(at, stroke.points, 3.0))
    if is_reported { explained += 1 }
  }

  expect explained > 40
}

type Shape = straight | wavy | bent | widening_arcs | narrowing_arcs
type Division = one_stroke | many_strokes | many_drawings
type FillGap = Int where 20 <= it <= 60
type OpenGap = Int where 63 <= it <= 100
type LineCount = Int where 6 <= it <= 9
type Percent = Int where 0 <= it <= 100

// Lines side by side, with a dot to be drawn afterward on one that isn't the last.
data Pattern { shape: Shape, slant: u8, line_count: LineCount, dot_line: u8, dot_place: Percent }

// The gap is in tenths of a millimeter. The lines run to and fro, starting where the ball does.
fn Pattern.lines(self, tenths: Int) -> List<List<Point>> {
  gap = F64(tenths) / 10.0
  List.filled_by(@line_count, line => List.filled_by(41, i => {
    share = F64(if line % 2 == 0 { i } else { 40 - i }) / 40.0
    (@place(gap, line, share) - @place(gap, 0, 0.0)).rotate(polar(1.0, F64(@slant)))
  }))
}

fn Pattern.place(self, gap: F64, line: Int, share: F64) -> Point {
  (x, y) = (60.0 * share, gap * F64(line))
  match @shape {
    :straight => point(x, y)
    :wavy => point(x, y + (x / 6.0).sin())
    :bent => point(x, y * F64(2).sqrt() + (x - 30.0).abs())
    :widening_arcs => polar(10.0 + y, 3.0 * share)
    :narrowing_arcs => polar(10.0 + gap * F64(@line_count) - y, 3.0 * share)
  }
}

// It's in the middle half of its line, away from the turns that lead to the last one.
fn Pattern.dot(self, lines: [List<Point>]) -> Point {
  lines[Int(@dot_line) % (@line_count - 1)][10 + @dot_place / 5]
}

// The turn that leads to the last line counts as a part of it.
fn last_line(lines: [List<Point>]) -> List<Point> {
  lines[lines.size - 2].last_items(4) + lines[lines.size - 1]
}

fn plan_with_dot(lines: [List<Point>], division: Division, dot: Point) -> List<Visit> {
  var drawings: List<Item> = match division {
    :one_stroke => [drawing_of([lines.join([])])]
    :many_strokes => [drawing_of(lines)]
    :many_drawings => lines.map(line => drawing_of([line]))
  }

  drawings.push(drawing_of([[dot]]))
  plan(drawings).visits()
}

fn expect_route_keeps_to_last_line(lines: [List<Point>], visits: [Visit], dot: Point) {
  grooves = [last_line(lines)] + cut_paths(visits)
  for move in visits[visits.size - 1].route {
    expect distance(move.to, dot) <= 2.0 or grooves.any(groove => is_near(move.to, groove, 1.0))
  }
}

test "a route into a fill is reported from where it leaves the last line" (
  pattern: Pattern,
  gap: FillGap,
  division: Division,
) {
  lines = pattern.lines(gap)
  dot = pattern.dot(lines)
  visits = plan_with_dot(lines, division, dot)
  expect_route_keeps_to_last_line(lines, visits, dot)

  // It takes one cut, unless the groove of an earlier one lies on the way.
  made = cut_paths(visits.last_items(1))
  expect made.size == 1 or cuts(visits).size > made.size

  // The search goes in eight directions, so a cut may be 9% over the shortest, and a site long.
  var least = 0.0
  for cut in made { least += path_length(cut) / 1.09 - 1.5 }
  expect not is_near(dot, lines[lines.size - 1], least)
}

fn expect_fill_unharmed(lines: [List<Point>], dot: Point) {
  visits = plan_with_dot(lines, :one_stroke, dot)
  (real, reported) = (pressed_bed(visits, Footing.all), pressed_bed(visits, [:cut]))

  // A ball in the last line moves the sand under it, and a cut can carry some of that along.
  excused = [last_line(lines)] + cut_paths(visits)
  for cell, height in real.cells {
    if height == reported.cells[cell] { continue }
    expect excused.any(path => is_near(cell_center(cell % side, cell / side), path, 7.0))
  }
}

test "in the sand, a route that isn't reported leaves a fill as it was" (
  pattern: Pattern,
  gap: FillGap,
) {
  lines = pattern.lines(gap)
  expect_fill_unharmed(lines, pattern.dot(lines))
}

// Rows that wiggle in any way, with corners or without, and are all alike.
data Wiggles { seed: u64, slant: u8 }

// The gap is in tenths of a millimeter. The rows run to and fro, and fill 24 mm or more.
fn Wiggles.lines(self, tenths: Int) -> List<List<Point>> {
  var rng = random.new(@seed)
  (period, slope, shape) = (4.0 + 16.0 * rng.float(), 0.5 + rng.float(), rng.below(3))
  row = List.filled_by(rng.between(50, 70) * 2, i => {
    share = F64(i) / 2.0 / period % 1.0
    point(
      F64(i) / 2.0,
      slope * period * match shape {
        0 => min(share, 1.0 - share)
        1 => (1.0 - (tau * share).cos()) / tau
        else => share * (1.0 - share)
      },
    )
  })

  List.filled_by(240 / tenths + 2, line => {
    shifted = row.map(at => at + point(0.0, F64(line * tenths) / 10.0))
    turned = shifted.map(at => at.rotate(polar(1.0, F64(@slant))))
    if line % 2 == 0 { turned } else { turned.reversed() }
  })
}

// It's halfway along a row that isn't the last.
fn Wiggles.dot(self, lines: [List<Point>]) -> Point {
  line = lines[Int(@seed % 1000) % (lines.size - 1)]
  line[line.size / 2]
}

test "a fill's own strokes are drawn in turn, though the way to the next runs along others" {
  (seed, slant, gap) = each((0, 214, 33), (67, 67, 38), (542, 60, 42))
  lines = Wiggles { seed: u64(seed), slant: u8(slant) }.lines(gap)
  for i, visit in plan([drawing_of(lines)]).visits() {
    expect is_near(visit.stroke.points[0], lines[i], 1e-6)
  }
}

test "a route into a fill is reported, however its rows wiggle" (
  wiggles: Wiggles,
  gap: FillGap,
  division: Division,
) {
  lines = wiggles.lines(gap)
  dot = wiggles.dot(lines)
  expect_route_keeps_to_last_line(lines, plan_with_dot(lines, division, dot), dot)
}

test "and what isn't reported leaves their sand as it was" (wiggles: Wiggles, gap: FillGap) {
  lines = wiggles.lines(gap)
  expect_fill_unharmed(lines, wiggles.dot(lines))
}

test "lines that are too far apart for a fill are never cut" (pattern: Pattern, gap: OpenGap) {
  lines = pattern.lines(gap)
  expect cuts(plan_with_dot(lines, :one_stroke, pattern.dot(lines))).is_empty()
}

test "two lines don't make a fill" (pattern: Pattern, gap: FillGap) {
  lines = pattern.lines(gap)
  expect cuts(plan_with_dot(lines[..2], :one_stroke, center)).is_empty()
}

type CrossingAngle = Int where 40 <= it <= 140
type SpokeCount = Int where 2 <= it <= 8

// Spokes that are closer than this can make a solid patch round their hub, which buries a groove.
type SpokeAngle = Int where 30 <= it <= 45

test "lines that merely meet are never cut" (count: SpokeCount, degrees: SpokeAngle, slant: u8) {
  tips = List.filled_by(count, i => polar(50.0, F64(slant) + F64(i * degrees).to_radians()))
  spokes = drawing_of(tips.map(tip => segment(center, tip)))
  dots = drawing_of(tips.map(tip => List.filled(1, tip)))
  expect cuts(plan([spokes, dots]).visits()).is_empty()
}

fn expect_crossings_harmless(pattern: Pattern, gap: FillGap, degrees: CrossingAngle) {
  lines = pattern.lines(gap)
  last = lines[lines.size - 1]

  // A longer line inside a tight arc wouldn't merely cross it, but go on to run beside it.
  reach = if pattern.shape is :narrowing_arcs | :widening_arcs { 2.0 } else { 10.0 }
  crossings = [30, 10].map(i => {
    along = (last[i + 1] - last[i]).normalize_or_zero()
    across = along.rotate(polar(reach, F64(degrees).to_radians()))
    segment(last[i] - across, last[i] + across)
  })

  drawings = [drawing_of([lines.join([])]), drawing_of(crossings), drawing_of([[last[0]]])]
  expect cuts(plan(drawings).visits()).is_empty()
}

test "lines that cross a fill's last line don't block it" (
  pattern: Pattern,
  gap: FillGap,
  degrees: CrossingAngle,
) {
  expect_crossings_harmless(pattern, gap, degrees)
}

test "nor do they where a tight arc comes round to run their way" {
  arcs = Pattern { shape: :narrowing_arcs, slant: 251, line_count: 9, dot_line: 0, dot_place: 0 }
  expect_crossings_harmless(arcs, 20, each(120..=140))
}
