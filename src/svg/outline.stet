// A stroke of an SVG, as true curves. It's only made into chords once its size is known.
import math { tau }
import ../chords
import ../geometry { Point, distance, point }
import ./transform { Transform, rotation, scaling }

// Part of an ellipse. `radius` runs from its center to where the arc starts, and `ahead` to where
// it would be after a quarter turn. So any transform of those gives the same transform of the arc.
pub data Arc { radius: Point, ahead: Point, angle: F64 }

pub type Bend = straight | cubic(first: Point, second: Point) | arc(Arc)

pub data Piece { from: Point, bend: Bend, to: Point }

// Each piece starts where the one before it ends.
pub type Outline = List<Piece> where it.size > 0

// An outline, and the line of the file where its shape's tag starts.
pub data ShapeOutline { pieces: Outline, line: Int }

pub fn ShapeOutline.transformed(self, by: Transform) -> ShapeOutline {
  ShapeOutline { pieces: @pieces.map(piece => piece.transformed(by)), line: @line }
}

// In millimeters. Points that are this close differ only by rounding.
const same_place = 1e-6

// `t` runs from 0 to 1.
pub fn Piece.at(self, t: F64) -> Point {
  match @bend {
    :straight => @from.mix(@to, t)
    :cubic(first, second) => chords.bezier([@from, first, second, @to], t)

    // This goes from the start, and not from the center, which may be too far off to be exact.
    :arc(arc) => {
      half_sine = (arc.angle * t / 2.0).sin()
      @from + arc.ahead.scale((arc.angle * t).sin()) - arc.radius.scale(2.0 * half_sine * half_sine)
    }
  }
}

pub fn Piece.transformed(self, by: Transform) -> Piece {
  bend: Bend = match @bend {
    :straight => :straight
    :cubic(first, second) => :cubic(by.apply(first), by.apply(second))
    :arc(arc) => :arc(Arc {
      radius: by.apply_to_vector(arc.radius),
      ahead: by.apply_to_vector(arc.ahead),
      angle: arc.angle,
    })
  }

  Piece { from: by.apply(@from), bend, to: by.apply(@to) }
}

// Returns the furthest that a part of it can be from its chord, where `t` changes by `span`.
pub fn Piece.bulge(self, span: F64) -> F64 {
  acceleration = match @bend {
    :straight => 0.0
    :cubic(a, b) => 12.0 * max(distance(a, @from.mix(b, 0.5)), distance(b, a.mix(@to, 0.5)))
    :arc(arc) => arc.longer_radius() * arc.angle * arc.angle
  }

  acceleration * span * span / 8.0
}

// Whether its numbers can be squared and added up. Not-a-number isn't in range.
pub fn Piece.is_in_range(self) -> Bool {
  (a, b) = match @bend {
    :straight => (@from, @to)
    :cubic(first, second) => (first, second)
    :arc(arc) => (arc.radius, arc.ahead)
  }

  [@from, a, b, @to].all(at => at.x.abs() < 1e150 and at.y.abs() < 1e150)
}

fn Arc.longer_radius(self) -> F64 {
  (a, b) = (@radius, @ahead)
  ((a.x + b.y).hypot(a.y - b.x) + (a.x - b.y).hypot(a.y + b.x)) / 2.0
}

// Makes the arc that a path's `A` command describes. Clockwise is as a browser shows it.
pub fn arc_between(
  from: Point,
  to: Point,
  radii: Point,
  tilt_degrees: F64,
  is_large: Bool,
  is_clockwise: Bool,
) -> Bend {
  if from == to or radii.x == 0.0 or radii.y == 0.0 { return :straight }

  // Work on a circle of radius 1. If that's too small to reach, it grows.
  half = rotation(-tilt_degrees).apply((to - from).scale(0.5)).over(radii.abs())
  reach = half.x.hypot(half.y)
  way = if is_clockwise { 1.0 } else { -1.0 }
  sine = min(reach, 1.0)
  depth = (1.0 - sine * sine).sqrt() * if is_large { -way } else { way }
  radius = -half - half.over(point(reach, reach)).perpendicular().scale(depth)

  ellipse = rotation(tilt_degrees).after(scaling(radii.x.abs(), radii.y.abs()))
  :arc(Arc {
    radius: ellipse.apply(radius),
    ahead: ellipse.apply(radius.perpendicular().scale(way)),
    angle: if is_large { tau - 2.0 * sine.asin() } else { 2.0 * sine.asin() },
  })
}

// In millimeters. No piece that's fitted to the table comes near this.
const longest_piece = 10_000.0

// Returns the ends of its chords. The outline has to be in millimeters.
pub fn points_of(outline: Outline) -> List<Point> {
  require outline.all(piece => distance(piece.from, piece.to) + piece.bulge(1.0) < longest_piece)

  var points: List<Point> = [outline[0].from]
  for piece in outline {
    for at in piece.points_after_start() {
      if distance(points[points.size - 1], at) > same_place { points.push(at) }
    }
  }

  // A stroke is a loop only if its last point is exactly its first.
  last = points.size - 1
  if distance(points[0], points[last]) <= same_place { points[last] = points[0] }
  points
}

fn Piece.points_after_start(self) -> List<Point> {
  match @bend {
    :straight => [@to]
    :cubic(first, second) => copy chords.along_cubic([@from, first, second, @to])[1..]
    :arc(arc) => {
      sides = chords.arc_sides(arc.longer_radius(), arc.angle)
      List.filled_by(sides, i => if i + 1 < sides { @at(F64(i + 1) / F64(sides)) } else { @to })
    }
  }
}
