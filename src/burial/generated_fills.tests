// These judge generated fills by their reported cuts, by plain geometry and in the sand. They use
// nothing of the planner's map.
import math { tau }
import random
import ../bed { cell_center, side }
import ../drawing { Item }
import ../geometry { Point, center, distance, path_length, point, polar }
import ../network { Footing }
import ../planner { Visit, plan }
import ../report { cuts }
import ../testing/beds { pressed_bed }
import ../testing/designs { design, fills }
import ../testing/measuring { is_near }
import ../testing/plans { reported_paths, segment }
import ../testing/route_judge { expect_no_needless_cut, expect_routes_reported }
import ../testing/typed { drawing_of }

type Shape = straight | wavy | bent | widening_arcs | narrowing_arcs
type Division = one_stroke | many_strokes | many_drawings
type FillGap = Int where 20 <= it <= 60
type OpenGap = Int where 63 <= it <= 100
type LineCount = Int where 6 <= it <= 9
type Percent = Int where 0 <= it <= 100

// Lines side by side, with a dot to be drawn afterward on one that isn't the last.
data Pattern { shape: Shape, slant: u8, line_count: LineCount, dot_line: u8, dot_place: Percent }

// The gap is in tenths of a millimeter. The lines run to and fro, starting where the ball does.
fn Pattern.lines(self, tenths: Int) -> List<List<Point>> {
  gap = F64(tenths) / 10.0
  List.filled_by(@line_count, line => List.filled_by(41, i => {
    share = F64(if line % 2 == 0 { i } else { 40 - i }) / 40.0
    (@place(gap, line, share) - @place(gap, 0, 0.0)).rotate(polar(1.0, F64(@slant)))
  }))
}

fn Pattern.place(self, gap: F64, line: Int, share: F64) -> Point {
  (x, y) = (60.0 * share, gap * F64(line))
  match @shape {
    :straight => point(x, y)
    :wavy => point(x, y + (x / 6.0).sin())
    :bent => point(x, y * F64(2).sqrt() + (x - 30.0).abs())
    :widening_arcs => polar(10.0 + y, 3.0 * share)
    :narrowing_arcs => polar(10.0 + gap * F64(@line_count) - y, 3.0 * share)
  }
}

// It's in the middle half of its line, away from the turns that lead to the last one.
fn Pattern.dot(self, lines: [List<Point>]) -> Point {
  lines[Int(@dot_line) % (@line_count - 1)][10 + @dot_place / 5]
}

// The turn that leads to the last line counts as a part of it.
fn last_line(lines: [List<Point>]) -> List<Point> {
  lines[lines.size - 2].last_items(4) + lines[lines.size - 1]
}

fn plan_with_dot(lines: [List<Point>], division: Division, dot: Point) -> List<Visit> {
  var drawings: List<Item> = match division {
    :one_stroke => [drawing_of([lines.join([])])]
    :many_strokes => [drawing_of(lines)]
    :many_drawings => lines.map(line => drawing_of([line]))
  }

  drawings.push(drawing_of([[dot]]))
  plan(drawings).visits()
}

fn expect_route_keeps_to_last_line(lines: [List<Point>], visits: [Visit], dot: Point) {
  grooves = [last_line(lines)] + reported_paths(visits)
  for move in visits[visits.size - 1].route {
    expect distance(move.to, dot) <= 2.0 or grooves.any(groove => is_near(move.to, groove, 1.0))
  }
}

test "a route into a fill is reported from where it leaves the last line" (
  pattern: Pattern,
  gap: FillGap,
  division: Division,
) {
  lines = pattern.lines(gap)
  dot = pattern.dot(lines)
  visits = plan_with_dot(lines, division, dot)
  expect_route_keeps_to_last_line(lines, visits, dot)

  // It takes one cut, unless the groove of an earlier one lies on the way.
  made = reported_paths(visits.last_items(1))
  expect made.size == 1 or cuts(visits).size > made.size

  // The search goes in eight directions, so a cut may be 9% over the shortest, and a site long.
  var least = 0.0
  for cut in made { least += path_length(cut) / 1.09 - 1.5 }
  expect not is_near(dot, lines[lines.size - 1], least)
}

fn expect_fill_unharmed(lines: [List<Point>], dot: Point) {
  visits = plan_with_dot(lines, :one_stroke, dot)
  (real, reported) = (pressed_bed(visits, Footing.all), pressed_bed(visits, [:cut]))

  // A ball in the last line moves the sand under it, and a cut can carry some of that along.
  excused = [last_line(lines)] + reported_paths(visits)
  for cell, height in real.cells {
    if height == reported.cells[cell] { continue }
    expect excused.any(path => is_near(cell_center(cell % side, cell / side), path, 7.0))
  }
}

test "in the sand, a route that isn't reported leaves a fill as it was" (
  pattern: Pattern,
  gap: FillGap,
) {
  lines = pattern.lines(gap)
  expect_fill_unharmed(lines, pattern.dot(lines))
}

// Rows that wiggle in any way, with corners or without, and are all alike.
data Wiggles { seed: u64, slant: u8 }

// The gap is in tenths of a millimeter. The rows run to and fro, and fill 24 mm or more.
fn Wiggles.lines(self, tenths: Int) -> List<List<Point>> {
  var rng = random.new(@seed)
  (period, slope, shape) = (4.0 + 16.0 * rng.float(), 0.5 + rng.float(), rng.below(3))
  row = List.filled_by(rng.between(50, 70) * 2, i => {
    share = F64(i) / 2.0 / period % 1.0
    point(
      F64(i) / 2.0,
      slope * period * match shape {
        0 => min(share, 1.0 - share)
        1 => (1.0 - (tau * share).cos()) / tau
        else => share * (1.0 - share)
      },
    )
  })

  List.filled_by(240 / tenths + 2, line => {
    shifted = row.map(at => at + point(0.0, F64(line * tenths) / 10.0))
    turned = shifted.map(at => at.rotate(polar(1.0, F64(@slant))))
    if line % 2 == 0 { turned } else { turned.reversed() }
  })
}

// It's halfway along a row that isn't the last.
fn Wiggles.dot(self, lines: [List<Point>]) -> Point {
  line = lines[Int(@seed % 1000) % (lines.size - 1)]
  line[line.size / 2]
}

test "a fill's own strokes are drawn in turn, though the way to the next runs along others" {
  (seed, slant, gap) = each((0, 214, 33), (67, 67, 38), (542, 60, 42))
  lines = Wiggles { seed: u64(seed), slant: u8(slant) }.lines(gap)
  for i, visit in plan([drawing_of(lines)]).visits() {
    expect is_near(visit.stroke.points[0], lines[i], 1e-6)
  }
}

test "a route into a fill is reported, however its rows wiggle" (
  wiggles: Wiggles,
  gap: FillGap,
  division: Division,
) {
  lines = wiggles.lines(gap)
  dot = wiggles.dot(lines)
  expect_route_keeps_to_last_line(lines, plan_with_dot(lines, division, dot), dot)
}

test "in the sand, a route that isn't reported leaves wiggly rows as they were" (
  wiggles: Wiggles,
  gap: FillGap,
) {
  lines = wiggles.lines(gap)
  expect_fill_unharmed(lines, wiggles.dot(lines))
}

test "lines that are too far apart for a fill are never cut" (pattern: Pattern, gap: OpenGap) {
  lines = pattern.lines(gap)
  expect cuts(plan_with_dot(lines, :one_stroke, pattern.dot(lines))).is_empty()
}

test "two lines don't make a fill" (pattern: Pattern, gap: FillGap) {
  lines = pattern.lines(gap)
  expect cuts(plan_with_dot(lines[..2], :one_stroke, center)).is_empty()
}

type CrossingAngle = Int where 40 <= it <= 140
type SpokeCount = Int where 2 <= it <= 8

// Spokes that are closer than this can make a solid patch round their hub, which buries a groove.
type SpokeAngle = Int where 30 <= it <= 45

test "lines that merely meet are never cut" (count: SpokeCount, degrees: SpokeAngle, slant: u8) {
  tips = List.filled_by(count, i => polar(50.0, F64(slant) + F64(i * degrees).to_radians()))
  spokes = drawing_of(tips.map(tip => segment(center, tip)))
  dots = drawing_of(tips.map(tip => List.filled(1, tip)))
  expect cuts(plan([spokes, dots]).visits()).is_empty()
}

fn expect_crossings_harmless(pattern: Pattern, gap: FillGap, degrees: CrossingAngle) {
  lines = pattern.lines(gap)
  last = lines[lines.size - 1]

  // A longer line inside a tight arc wouldn't merely cross it, but go on to run beside it.
  reach = if pattern.shape is :narrowing_arcs | :widening_arcs { 2.0 } else { 10.0 }
  crossings = [30, 10].map(i => {
    along = (last[i + 1] - last[i]).normalize_or_zero()
    across = along.rotate(polar(reach, F64(degrees).to_radians()))
    segment(last[i] - across, last[i] + across)
  })

  drawings = [drawing_of([lines.join([])]), drawing_of(crossings), drawing_of([[last[0]]])]
  expect cuts(plan(drawings).visits()).is_empty()
}

test "lines that cross a fill's last line don't block it" (
  pattern: Pattern,
  gap: FillGap,
  degrees: CrossingAngle,
) {
  expect_crossings_harmless(pattern, gap, degrees)
}

test "lines that cross a fill's last arc don't block it where it comes round to run their way" {
  arcs = Pattern { shape: :narrowing_arcs, slant: 251, line_count: 9, dot_line: 0, dot_place: 0 }
  expect_crossings_harmless(arcs, 20, each(120..=140))
}

test "a route among fills, or between a fill's own strokes, is reported unless it's harmless" (
  seed: u64,
) {
  expect_routes_reported(design(seed, fills, 3))
}

test "no cut among fills has a harmless way round, or is longer than it need be" (seed: u64) {
  expect_no_needless_cut(design(seed, fills, 3))
}
