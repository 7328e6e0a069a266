import ../geometry { distance, polar, subdivided }
import ../testing/measuring { Place, passes_in_order }
import ./outline { points_of }
import ./transform

fn strokes_of(text: Str) -> List<List<Point>> { parse(text).map(points_of) }

fn corners_of(text: Str) -> Text {
  strokes_of(text).map(points => points.map(at => "{at.x},{at.y}").join(" ")).join(" | ")
}

test "each subpath that's more than a move is a stroke" {
  cases = [
    ("", ""),
    ("none", ""),
    ("M1 2 m3 4", ""),
    ("M1 2 3 4,5 6 L7 8 H9 10 V1 M0 0", "1,2 3,4 5,6 7,8 9,8 10,8 10,1"),
    ("m1 2 3 4l1-1h1v.5.5m1 1 1 1", "1,2 4,6 5,5 6,5 6,5.5 6,6 | 7,7 8,8"),
    ("M1 1h2v2z l0 5 Zz m1 0h1", "1,1 3,1 3,3 1,1 | 1,1 1,6 1,1 | 2,1 3,1"),
    ("M1 1z M2 2h0 M3 3a5 5 0 1 1 0 0", "1,1 | 2,2 | 3,3"),
    ("M0 0A0 5 0 1 1 4 4", "0,0 4,4"),
  ]

  for (text, corners) in cases { expect corners_of(text) == corners }
}

test "a subpath that comes back to its start is a loop, despite rounding" {
  [points] = strokes_of("m0 0 .1 1 .2 0 -.3 -1{each("", "z")}") else panic("it's one stroke")
  expect points.size == 4 and points[3] == points[0]
}

test "relative and smooth curves are the same as those written in full" {
  cases = [
    ("M3 3c0 3 3 3 3 0s3-3 3 0 3 3 3 0", "M3 3C3 6 6 6 6 3 6 0 9 0 9 3 9 6 12 6 12 3"),
    ("M3 3q3 6 6 0t6 0 6 0", "M3 3Q6 9 9 3 12 -3 15 3 18 9 21 3"),
    ("M0 0Q3 6 6 0S9 9 12 0T18 0", "M0 0C2 4 4 4 6 0 6 0 9 9 12 0 12 0 14 0 18 0"),
    ("M0 0C1 1 2 1 3 0h1S9 9 12 0", "M0 0C1 1 2 1 3 0h1C4 0 9 9 12 0"),
    ("M0 0C1 1 2 1 3 0zS9 9 12 0", "M0 0C1 1 2 1 3 0zC0 0 9 9 12 0"),
    ("M1 1a-2 2 0 01.5.5 2,2,0,1,0,1,1", "M1 1A2 2 0 0 1 1.5 1.5A2 2 0 1 0 2.5 2.5"),
  ]

  for (short, full) in cases { expect strokes_of(short) == strokes_of(full) }
}

test "an arc that's too small to reach grows into half an ellipse" {
  [[piece]] = parse("M0 0A1 2 0 {each(0, 1)} 1 10 0") else panic("it's one piece")
  expect distance(piece.at(0.5), point(5.0, -10.0)) < 1e-9
}

test "an arc that's nearly straight keeps its bulge" {
  [[piece]] = parse("M-100 0A1e17 1e17 0 0 1 100 0") else panic("it's one piece")
  expect piece.at(0.5).x.abs() < 1e-9 and piece.at(0.5).y.is_near(-5e-14, 1e-16)
}

type Degrees = Int where -359 <= it <= 359

// The true arc is made from its center, which the path's data doesn't give.
test "any arc is followed as closely as a typed circle, even when it's skewed" (
  size: Place,
  tilt: Degrees,
  start: Degrees,
  turn: Degrees,
) {
  if turn == 0 { return }
  radii = size.point().abs() + point(0.1, 0.1)
  shape = List.filled_by(2001, i => {
    angle = (F64(start) + F64(turn) * F64(i) / 2000.0).to_radians()
    polar(1.0, angle).times(radii).rotate(polar(1.0, F64(tilt).to_radians()))
  })

  flags = "{Int(turn.abs() > 180)} {Int(turn > 0)}"
  (from, to) = (shape[0], shape[2000])
  [[piece]] = parse("M{from.x} {from.y}A{radii.x} {radii.y} {tilt} {flags} {to.x} {to.y}")
    else panic("it's one piece")

  skew = transform.parse(each("", "matrix(-1 .3 .8 .5 7 9)"))
  (points, skewed) = (points_of([piece.transformed(skew)]), shape.map(at => skew.apply(at)))
  expect passes_in_order(points, skewed, 0.025)
  expect passes_in_order(skewed, subdivided(points, 0.5), 0.025)
}

test "broken path data is refused" {
  cases = [
    "L1 1", "1 1", "M1", "M,1 1", "M1 1,", "M1 1L", "M1 1 2", "M1 1X2 2", "M1 1z2 2", "M1 1é",
    "M1 1h1e999", "M1 1L2,,2", "M1 1C1 2 3 4 5", "M1 1A1 1 0 2 0 3 3", "M1 1h5mm",
  ]

  for text in cases { expect parse(text) fails :bad_path }
}
