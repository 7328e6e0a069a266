// These judge the routes that a later fill or wipe covers. It levels a groove that crosses its
// lines, but one that ran along them is left as a band in its ripples.
import math { tau }
import random
import ./bed { cell_center, side }
import ./geometry { center, distance, polar, subdivided }
import ./network { Footing }
import ./planner { Visit }
import ./report { cuts }
import ./testing/beds { pressed_bed }
import ./testing/measuring { Place }
import ./testing/plans { plan_of }
import ./testing/typed { line_through }

fn spiral(gap: F64, turns: Size) -> List<Point> {
  List.filled_by(96 * turns + 1, i => polar(gap * F64(i) / 96.0, tau * F64(i) / 96.0))
}

test "in the sand, a route under a later fill leaves no band in it" {
  visits = plan_of(["line 13,-75\nline 70,-10", line_through(spiral(2.0, 48))])
  expect cuts(visits).is_empty()
  (real, lifted) = (pressed_bed(visits, Footing.all), pressed_bed(visits, []))

  // These are half a millimeter lower than a lifted ball would leave them, away from the fill's
  // edge and its middle, where routes may turn.
  var sunken_cells = 0
  for cell, height in real.cells {
    is_inside = 18.0 < cell_center(cell % side, cell / side).length() < 82.0
    if is_inside and Int(lifted.cells[cell]) - Int(height) >= 20 { sunken_cells += 1 }
  }

  expect sunken_cells == 0
}

type Shape = spiral | rings | hatching | wipe

// A round or square fill, with `count` gaps from its middle to its outermost lines.
data Overlay { shape: Shape, middle: Point, slant: F64, gap: F64, count: Size }

const wipe = Overlay { shape: :wipe, middle: center, slant: 0.0, gap: 2.0, count: 100 }

fn Overlay.reach(self) -> F64 { @gap * F64(@count) }

fn Overlay.text(self) -> Text {
  match @shape {
    :spiral => @stroke(spiral(@gap, @count))
    :rings =>
      List.filled_by(@count, i => "circle {@middle.x},{@middle.y} {@gap * F64(i + 1)}").join("\n")
    :hatching => @stroke(List.filled_by(4 * @count + 2, i => {
      point(if (i + 1) / 2 % 2 == 0 { -@reach() } else { @reach() }, @gap * F64(i / 2 - @count))
    }))
    :wipe => "wipe"
  }
}

fn Overlay.stroke(self, points: [Point]) -> Text {
  line_through(points.map(at => @middle + at.rotate(polar(1.0, @slant))))
}

// Returns how far across the lines a place is, unless it's among the outermost ones or beyond them.
fn Overlay.level(self, at: Point) -> F64? {
  upright = (at - @middle).rotate(polar(1.0, -@slant))
  (level, out) = match @shape {
    :hatching => (upright.y, max(upright.x.abs(), upright.y.abs()))
    else => (upright.length(), upright.length())
  }

  if out < @reach() - @gap - 2.0 { level } else { none }
}

// Returns the furthest that a covered route gets while it stays within a groove's width of one
// line.
fn Overlay.longest_band(self, visits: [Visit]) -> F64 {
  var longest = 0.0
  for visit in visits {
    for moves in visit.route.split_where(move => move.footing is not :covered) {
      path = moves.flat_map(move => subdivided([move.from, move.to], 1.0))
      for start, from in path {
        level = @level(from) else continue
        for to in path[start..] {
          if not (@level(to) is some(other) and (other - level).abs() <= 6.0) { break }
          longest = max(longest, distance(from, to))
        }
      }
    }
  }

  longest
}

// A route that crosses the middle of a spiral or of rings can seem to follow them for 25 mm.
fn expect_no_band(under: Str, overlay: Overlay, on_top: Str) {
  Log.line("{overlay} is drawn over {under}")
  visits = plan_of([under, overlay.text(), on_top])
  expect overlay.longest_band(visits[..visits.size - on_top.lines().size]) < 30.0
}

test "a route under a later fill or wipe crosses its lines, and follows only the outermost" (
  seed: u64,
  shape: Shape,
) {
  var rng = random.new(seed)
  (middle, gap) = (polar(40.0 * rng.float(), tau * rng.float()), 1.5 + 3.5 * rng.float())
  count = (70.0 / gap).to_int() else panic("it's small")
  overlay = if shape is :wipe {
    wipe
  } else {
    Overlay { shape, middle, slant: tau * rng.float(), gap, count }
  }

  dots = List.filled_by(3, _ => {
    overlay.stroke([polar(0.9 * overlay.reach() * rng.float().sqrt(), tau * rng.float())])
  })

  expect_no_band(dots.join("\n"), overlay, if rng.chance(0.5) { "line 0,0" } else { "" })
}

test "the way between two dots that are wiped crosses the wipe's turns" {
  expect_no_band("line 27,-170\nline 150,-20", wipe, "line 0,0")
}

// A route along them would leave a band in the wipe's ripples.
fn expect_way_across_turns(place: Place, is_inward: Bool) {
  ball = place.point()
  visits = plan_of(["line {ball.x},{ball.y}", "wipe", if is_inward { "line 0,0" } else { "" }])
  var inside = 0.0
  for move in visits[1].route {
    if move.to.length() < 199.0 { inside += distance(move.from, move.to) }
  }

  // From near the center, the shortest way to the edge's start may be straight through it.
  is_through = is_inward and ball.length() < 40.0 and inside <= 1.09 * (ball.length() + 200.0)
  expect is_through
    or inside <= 1.25 * (visits[1].stroke.points[0].length() - ball.length()).abs() + 3.0
}

test "the way to a wipe crosses its turns, and follows only the edge" (
  place: Place,
  is_inward: Bool,
) {
  expect_way_across_turns(place, is_inward)
}

test "the way to a wipe goes straight on where its grain changes direction on the map" {
  expect_way_across_turns(Place { x: -1287, y: -12624 }, false)
}
