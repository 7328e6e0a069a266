// Plain geometry for tests to judge by.
import ../geometry { Point, point }

pub type Hundredths = Int where -14_000 <= it <= 14_000

// A generated place on the table. Small numbers are common, so many are near the center.
pub data Place { x: Hundredths, y: Hundredths }

pub fn Place.point(self) -> Point { point(F64(@x) / 100.0, F64(@y) / 100.0) }

// Returns points a millimeter apart, from x = -20 to 20.
pub fn row_of_points(y: Int) -> List<Point> { List.filled_by(41, i => point(F64(i - 20), F64(y))) }

pub fn distance_to_segment(at: Point, from: Point, to: Point) -> F64 {
  along = to - from
  if along.length_squared() == 0.0 { return (at - from).length() }
  share = ((at - from).dot(along) / along.length_squared()).clamp(0.0, 1.0)
  (at - from.mix(to, share)).length()
}

pub fn is_near(at: Point, path: [Point], reach: F64) -> Bool {
  for i, to in path {
    if distance_to_segment(at, path[max(i - 1, 0)], to) <= reach { return true }
  }

  false
}

// Whether a path passes within reach of each of the points, and in their order.
pub fn passes_in_order(path: [Point], points: [Point], reach: F64) -> Bool {
  var i = 0
  for at in points {
    while distance_to_segment(at, path[max(i - 1, 0)], path[i]) > reach {
      i += 1
      if i == path.size { return false }
    }
  }

  true
}

// Whether two segments cross, or come within a fiftieth of a millimeter.
pub fn segments_meet(a: Point, b: Point, c: Point, d: Point) -> Bool {
  if (b - a).cross(c - a) * (b - a).cross(d - a) < 0.0
      and (d - c).cross(a - c) * (d - c).cross(b - c) < 0.0 {
    return true
  }

  [(a, c, d), (b, c, d), (c, a, b), (d, a, b)].any(
    ((at, from, to)) => distance_to_segment(at, from, to) <= 0.02
  )
}
