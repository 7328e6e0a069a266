// Places on the table, in millimeters from its center. x runs to the right, and y runs up.
import vectors { Vec2, vec2 }

pub type Point = Vec2<F64>

// Every drawing stays this close to the center.
pub const drawing_radius = 200.0

pub const center: Point = vec2(0.0, 0.0)

pub fn point(x: F64, y: F64) -> Point { vec2(x, y) }

// The angle is in radians, counterclockwise from the x axis.
pub fn polar(radius: F64, angle: F64) -> Point { vec2(radius * angle.cos(), radius * angle.sin()) }

pub fn distance(a: Point, b: Point) -> F64 { (b - a).length() }

pub fn path_length(path: [Point]) -> F64 {
  var length = 0.0
  for i in 1..path.size { length += distance(path[i - 1], path[i]) }
  length
}

// Returns how many equal pieces a length has to be split into, for none to be over `longest`.
pub fn piece_count(length: F64, longest: F64) -> Int {
  (length / longest).ceil().to_int() else panic("lengths on the table are finite")
}

// Visits evenly spaced points after `from`, the last of which is exactly `to`.
pub fn walk<E>(from: Point, to: Point, longest: F64, visit: fn(Point) fails E) {
  pieces = piece_count(distance(from, to), longest)
  for i in 1..pieces { visit(from.mix(to, F64(i) / F64(pieces))) }
  if pieces > 0 { visit(to) }
}

// Returns the same path with points added, so that none is further than `longest` from the next.
pub fn subdivided(path: [Point], longest: F64) -> List<Point> {
  var points = copy path.first_items(1)
  for i in 1..path.size { walk(path[i - 1], path[i], longest, at => points.push(at)) }
  points
}

test "a walk ends exactly at its goal, and goes nowhere if it starts there" {
  var visited = List<Point>()
  walk(center, point(3.0, 0.0), 2.0, at => visited.push(at))
  walk(center, center, 2.0, at => visited.push(at))
  expect visited == [point(1.5, 0.0), point(3.0, 0.0)]
}
