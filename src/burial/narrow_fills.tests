// These judge designs that are too narrow to be a solid patch. One line that wiggles isn't a fill,
// and long lines side by side are.
import math { tau }
import random
import ../drawing { Item }
import ../geometry { Point, center, distance, point, polar }
import ../planner { Move, plan }
import ../report { cuts }
import ../testing/plans { cuts_in, plan_of }
import ../testing/typed { drawing_of, line_through }

// Whether there's any cut in some drawings and then a dot.
fn is_cut(drawings: [Item], dot: Point) -> Bool {
  not cuts(plan(drawings + [drawing_of([[dot]])]).visits()).is_empty()
}

// A strip starts at the center, and runs straight or bends by so much for each millimeter.
data Strip { slant: F64, bend: F64 }

fn Strip.place(self, along: F64, aside: F64) -> Point {
  upright = if @bend == 0.0 {
    point(along, aside)
  } else {
    point(0.0, 1.0 / @bend) + polar(1.0 / @bend - aside, along * @bend - tau / 4.0)
  }

  upright.rotate(polar(1.0, @slant))
}

type Wiggle = zigzag | sawtooth | square | sine | coil | beads

// Returns one period, which is 1 long and 1 high, without its last point.
fn Wiggle.period(self, height_in_periods: F64) -> List<Point> {
  turns = List.filled_by(40, i => F64(i) / 40.0)
  match self {
    :zigzag => [point(0.0, 0.0), point(0.5, 1.0)]
    :sawtooth => [point(0.0, 0.0), point(0.0, 1.0)]
    :square => [point(0.0, 0.0), point(0.0, 1.0), point(0.5, 1.0), point(0.5, 0.0)]
    :sine => turns.map(t => point(t, (1.0 - (tau * t).cos()) / 2.0))
    :coil => turns.map(t => {
      point(t + (tau * t).sin() * height_in_periods / 2.0, (1.0 - (tau * t).cos()) / 2.0)
    })
    :beads => turns.map(t => point(0.5, 0.0) - polar(0.5, tau * t))
  }
}

test "one line that wiggles within 10 mm is never cut, whatever its shape" (
  wiggle: Wiggle,
  seed: u64,
) {
  var rng = random.new(seed)
  strip = Strip { slant: tau * rng.float(), bend: if rng.chance(0.5) { 0.0 } else { 0.02 } }
  height = 1.0 + 9.0 * rng.float()
  period = if wiggle is :beads { height } else { 1.0 + 9.0 * rng.float().powi(2) }
  periods = List.filled_by((80.0 / period).to_int() else panic("it's small"), i => {
    wiggle.period(height / period).map(at => strip.place((F64(i) + at.x) * period, at.y * height))
  })

  Log.line("{wiggle} is {height} high, and repeats every {period}")
  line = drawing_of(
    if wiggle is :beads { periods.map(bead => bead + [bead[0]]) } else { [periods.join([])] }
  )

  var drawings = List.filled(rng.between(1, 2), line)
  if rng.chance(0.1) { drawings.insert(0, :wipe("test")) }
  expect not is_cut(drawings, center)
}

test "a pair of long lines is never cut, with a row of beads between or beside them" (seed: u64) {
  var rng = random.new(seed)
  strip = Strip { slant: tau * rng.float(), bend: 0.0 }
  (radius, gap) = (1.0 + rng.float(), 3.0 + 3.0 * rng.float())
  aside = if rng.chance(0.5) { gap + radius } else { radius }
  beads = List.filled_by(20, i => List.filled_by(41, j => {
    strip.place(F64(2 * i) * radius, aside) + polar(radius, tau * F64(j % 40) / 40.0)
  }))

  pair = [(0.0, 0.0), (80.0, 0.0), (80.0, gap), (0.0, gap)].map(((x, y)) => strip.place(x, y))
  var drawings = [drawing_of([pair]), drawing_of(beads)]
  if rng.chance(0.5) { drawings.reverse() }
  expect not is_cut(drawings, strip.place(20.0, 0.0))
}

test "three lines side by side for 22 mm or more are a fill, however narrow the band" (seed: u64) {
  var rng = random.new(seed)
  strip = Strip { slant: tau * rng.float(), bend: if rng.chance(0.5) { 0.0 } else { 0.05 } }
  (length, gap) = (rng.between(22, 90), 3.2 + 2.8 * rng.float())
  sway = if rng.chance(0.5) { 0.0 } else { rng.float() }
  rows = List.filled_by(3, row => {
    points = List.filled_by(
      length + 1,
      x => strip.place(F64(x), sway * (F64(x) / 4.0).sin() - F64(row) * gap),
    )
    if row == 1 { points.reversed() } else { points }
  })

  // The rows are one stroke, or a stroke for each millimeter.
  whole = rows.join([])
  pieces = if rng.chance(0.5) {
    [whole]
  } else {
    List.filled_by(whole.size - 1, i => copy whole[i..=i + 1])
  }

  Log.line(
    "the rows are {length} long, {gap} apart, bend by {strip.bend}, sway by {sway}, and are in {pieces.size} pieces"
  )
  expect is_cut([drawing_of(pieces)], rows[0][length / 2])
}

// Rows of 5 mm zigzags in one stroke, 4 mm apart.
fn zigzags(row_count: Size) -> Text {
  corners = List.filled_by(row_count * 21, i => {
    (row, column) = (i / 21, if i / 21 % 2 == 0 { i % 21 } else { 20 - i % 21 })
    "{5 * column},{4 * row + 5 * (column % 2)}"
  })

  "line " + corners.join(" ")
}

test "a strip of zigzags under 18 mm across isn't a fill" {
  expect cuts_in(plan_of([zigzags(4), "line 50,4"])).is_empty()
}

test "the way back into a fill of zigzags is one cut" {
  [cut] = cuts_in(plan_of([zigzags(12), "line 50,12"])) else panic("one cut")
  expect distance(cut.from, point(50.0, 44.0)) < 1.0 and cut.to == point(50.0, 12.0)
}

// Returns the corners of a Koch curve, without its last.
fn koch(from: Point, to: Point, level: Int) -> List<Point> {
  if level == 0 { return [from] }
  third = (to - from).scale(1.0 / 3.0)
  corners = [from, from + third, from + third + third.rotate(polar(1.0, tau / 6.0)), to - third, to]
  List.filled_by(4, i => koch(corners[i], corners[i + 1], level - 1)).join([])
}

test "the ball goes back along a narrow zigzag, a row of beads or a Koch curve" {
  end = point(180.0, 0.0)
  wiggle = each(
    line_through(List.filled_by(21, i => point(F64(2 * i), F64(5 * (i % 2))))),
    line_through(List.filled_by(18, i => point(F64(i / 2 * 5), F64((i + 1) / 2 % 2 * 10)))),
    List.filled_by(35, i => "circle {2 + 4 * i},0 2").join("\n"),
    line_through(koch(center, end, 4) + [end]),
    line_through(koch(center, end, 5) + [end]),
  )
  expect cuts_in(plan_of([wiggle, "line 0,0 -30,0"])).is_empty()
}

test "a ring with small teeth isn't cut" {
  ring = List.filled_by(301, i => polar(F64(100 + 4 * (i % 2)), F64(i % 300) * tau / 300.0))
  expect cuts_in(plan_of(["line 0,0 100,0\n{line_through(ring)}\nline -100,0 -150,0"])).is_empty()
}

test "a narrow band of long lines is still a fill" {
  band = "line 0,0 100,0 100,4 0,4 0,8 100,8 100,12 0,12"
  expect cuts_in(plan_of([band, "line 50,0 50,-30"]))
    == [Move { from: point(50.0, 12.0), to: point(50.0, 0.0), footing: :cut }]
}

test "squares that are too narrow for a fill don't make one at their corners" {
  squares = [13.0, 10.5, 8.0].map(r => "line {-r},{-r} {r},{-r} {r},{r} {-r},{r} {-r},{-r}")
  visits = plan_of(["line 0,0 0,-13", squares.join("\n"), "line 0,0 0,-13", "line 0,13"])
  expect cuts_in(visits).is_empty()
}
