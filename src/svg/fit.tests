import math { tau }
import ../geometry { point, polar, subdivided }
import ../testing/measuring { Place, passes_in_order }
import ./path_data

fn in_unit_circle_from(data: Str) -> List<ShapeOutline> {
  in_unit_circle(path_data.parse(data).map(pieces => ShapeOutline { pieces, line: 1 }))
}

fn fitted(data: Str, middle: Point = center, radius: F64 = 190.0) -> List<List<Point>> {
  in_unit_circle_from(data).map(outline => placed(outline, middle, radius))
}

test "artwork is moved and scaled onto the circle, and stays the way up that a browser shows it" {
  expect fitted("M5 5h6v8h-6", point(45.0, 60.0), 75.0)
    == [[point(0.0, 120.0), point(90.0, 120.0), point(90.0, 0.0), point(0.0, 0.0)]]
}

test "the circle is the smallest, and not the one round a box" {
  expect fitted("M0 -5L4 3H-4", radius: 5.0)
    == [[point(0.0, 5.0), point(4.0, -3.0), point(-4.0, -3.0)]]
  expect fitted("M0 0L2 1L10 0", radius: 5.0)
    == [[point(-5.0, 0.0), point(-3.0, -1.0), point(5.0, 0.0)]]
}

test "the file's units don't matter" {
  data = each("M0 0h6e-90v8e-90", "M0 0h6e90v8e90", "M1e9 -1e9h6v8")
  expect fitted(data) == [[point(-114.0, 152.0), point(114.0, 152.0), point(114.0, -152.0)]]
}

test "one point, and numbers that overflow, are refused" {
  expect fitted(each("M0 0z", "M3 4h0M3 4c0 0 0 0 0 0", "M.3 0zM.1 0m.2 0z")) fails :one_point
  expect fitted(
    each("M-1e308 0H1e308", "M0 0h1e-320", "M0 0A1e300 1 0 1 1 1 0")
  ) fails :out_of_range
}

// Whether the smallest circle round some points has that radius, and is within `slack` of the
// center.
fn is_smallest(points: [Point], radius: F64, slack: F64) -> Bool {
  if points.any(at => at.length() > radius + 1e-4) { return false }
  List.filled_by(360, i => polar(1.0, tau * F64(i) / 360.0)).all(way => {
    // Moving its middle by the slack, in any direction, doesn't bring everything nearer.
    points.any(at => distance(at, way.scale(slack)) >= radius - 1e-6)
  })
}

type Step = line(Place) | curve(Place, Place, Place) | arc(Place, u8, Bool, Bool, Place)

fn Place.text(self) -> Text { "{@x} {@y}" }

test "any path is fitted to within a tenth of a millimeter" (start: Place, steps: List<Step>) {
  var data = "M{start.text()}z"
  for step in steps.first_items(5) {
    data.add(match step {
      :line(to) => "L{to.text()}"
      :curve(a, b, to) => "C{a.text()} {b.text()} {to.text()}"
      :arc(radii, tilt, is_large, is_clockwise, to) =>
        "A{radii.text()} {tilt} {Int(is_large)} {Int(is_clockwise)} {to.text()}"
    })
  }

  outlines = in_unit_circle_from(data) catch :one_point { return }
  var points = List<Point>()
  for piece in outlines.flat_map(outline => copy outline.pieces) {
    points.append(peaks_of(piece).map(at => at.scale(190.0)))
  }

  expect is_smallest(points, 190.0, 0.1)
}

// Returns a piece's ends, and the outermost point of each short stretch that's near the unit
// circle.
fn peaks_of(piece: Piece) -> List<Point> {
  var points: List<Point> = [piece.from, piece.to]
  for i in 0..=200 {
    if piece.at(F64(i) / 200.0).length() < 0.95 { continue }
    near =
      List.filled_by(201, j => piece.at(((F64(i) + F64(j - 100) / 200.0) / 200.0).clamp(0.0, 1.0)))
    points.push(near.max_by(at => at.length()) else panic("there are some"))
  }

  points
}

test "a tiny curve is as true as a typed one when it's enlarged" {
  // This is the parabola y = x * x / 100, from one side of the circle to the other.
  [points] = fitted("M-1e-6 -1e-6Q0 1e-6 1e-6 -1e-6", point(0.0, 100.0), 100.0) else panic("one")
  shape = List.filled_by(2001, i => F64(i - 1000) / 10.0).map(x => point(x, x * x / 100.0))
  expect passes_in_order(points, shape, 0.025)
  expect passes_in_order(shape, subdivided(points, 0.1), 0.025)
}
