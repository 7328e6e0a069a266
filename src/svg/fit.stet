// Finds the smallest circle that holds some artwork, and moves the artwork onto another.
import ../geometry { Point, center, distance }
import ./outline { Piece, ShapeOutline, points_of }
import ./refusal { Cause }
import ./transform { Transform, scaling, translation }

data Circle { middle: Point, radius: F64 }

// Artwork may reach this far beyond its circle, when its size is about 1. The circle's middle is
// then out by no more than the square root, which is about 0.03 mm on the table.
const tolerance = 1e-8

// Points are only apart by rounding if they differ by this share of their distance from the origin.
const rounding = 1e-13

// Returns the outlines with their smallest circle at the origin, and of radius 1.
pub fn in_unit_circle(outlines: [ShapeOutline]) -> List<ShapeOutline> fails Cause {
  require not outlines.is_empty()

  // The search needs a size of about 1, whatever the file's units.
  start = outlines[0].pieces[0].from
  near = moved(outlines, translation(-start))
  size = rough_size(near)
  if size <= start.max_abs_component() * rounding { fail Cause.one_point }
  small = moved(near, scaling(1.0 / size, 1.0 / size))

  circle = smallest_circle(small)
  moved(small, scaling(1.0 / circle.radius, 1.0 / circle.radius).after(translation(-circle.middle)))
}

// Takes an outline from `in_unit_circle` to a circle on the table, where y runs up and not down.
// Rounding gives a corner the very numbers that the maker would have typed, and so the same routes.
pub fn placed(outline: ShapeOutline, middle: Point, radius: F64) -> List<Point> {
  onto_table = translation(middle).after(scaling(radius, -radius))
  points = points_of(outline.transformed(onto_table).pieces)
  points.map(at => at.map(value => value.round_to(9)))
}

fn moved(outlines: [ShapeOutline], by: Transform) -> List<ShapeOutline> fails Cause {
  var result = List<ShapeOutline>()
  for outline in outlines {
    transformed = outline.transformed(by)
    if not transformed.pieces.all(piece => piece.is_in_range()) { fail Cause.out_of_range }
    result.push(transformed)
  }

  result
}

// Four points fix a cubic or an arc, so it can't go many times further out than they do.
fn rough_size(outlines: [ShapeOutline]) -> F64 {
  var size = 0.0
  for outline in outlines {
    for piece in outline.pieces {
      for at in [piece.from, piece.at(0.3), piece.at(0.7), piece.to] {
        size = max(size, at.max_abs_component())
      }
    }
  }

  size
}

// Grows a circle round the furthest point that's outside it, until there's none. The outlines have
// to start at the origin.
fn smallest_circle(outlines: [ShapeOutline]) -> Circle {
  var outermost: List<Point> = [center]
  loop {
    circle = circle_round(outermost)
    var furthest = Furthest { middle: circle.middle, at: circle.middle, distance: circle.radius }
    for outline in outlines {
      for piece in outline.pieces { furthest.search(piece, 0.0, piece.from, 1.0, piece.to) }
    }

    if furthest.distance <= circle.radius + tolerance { return circle }
    outermost.insert(0, furthest.at)
  }
}

// The point that's furthest from `middle`, so far.
data Furthest { middle: Point, at: Point, distance: F64 }

// Searches the part of a piece from `start` to `end`, and halves it if it could hold a further
// point.
fn Furthest.search(edit self, piece: Piece, start: F64, from: Point, end: F64, to: Point) {
  reach = max(@consider(from), @consider(to)) + piece.bulge(end - start)
  if reach <= @distance + tolerance { return }

  half = (start + end) / 2.0
  between = piece.at(half)
  @search(piece, start, from, half, between)
  @search(piece, half, between, end, to)
}

fn Furthest.consider(edit self, at: Point) -> F64 {
  away = distance(@middle, at)
  if away > @distance { self = Furthest { middle: @middle, at, distance: away } }
  away
}

// Welzl's method: a point that's outside the circle round the earlier ones is on the next circle.
fn circle_round(points: [Point]) -> Circle {
  var circle = Circle { middle: points[0], radius: 0.0 }
  for i, a in points {
    if circle.holds(a) { continue }
    circle = Circle { middle: a, radius: 0.0 }
    for j, b in points[..i] {
      if circle.holds(b) { continue }
      circle = Circle { middle: a.mix(b, 0.5), radius: distance(a, b) / 2.0 }
      for c in points[..j] {
        if not circle.holds(c) { circle = circle_through(a, b, c) }
      }
    }
  }

  // It has to hold them all despite rounding, or the search could find one of them again.
  for at in points {
    circle.radius = max(circle.radius, distance(circle.middle, at))
  }

  circle
}

fn Circle.holds(self, at: Point) -> Bool { distance(@middle, at) <= @radius + rounding }

fn circle_through(a: Point, b: Point, c: Point) -> Circle {
  (u, v) = (b - a, c - a)
  offset = (v.scale(u.length_squared()) - u.scale(v.length_squared())).perpendicular()
    .scale(-0.5 / u.cross(v))
  Circle { middle: a + offset, radius: offset.length() }
}
