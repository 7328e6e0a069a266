// The outlines of SVG's shapes. Each starts where SVG says, and runs the same way.
import math { tau }
import ../geometry { Point, point }
import ./numbers
import ./outline { Arc, Outline, Piece, arc_between }
import ./path_data
import ./refusal { Cause }
import ./xml { Element }

pub type Shape = path | line | polyline | polygon | rect | circle | ellipse

// A shape with no size has no outline, since a browser shows nothing of it.
pub fn Shape.outlines(self, element: Element) -> List<Outline> fails Cause {
  match self {
    :path => path_data.parse(element.attributes.get("d") else "")
    :line => through([place(element, "x1", "y1"), place(element, "x2", "y2")])
    :polyline => through(corners(element))
    :polygon => {
      points = corners(element)
      through(points + points.first_items(1))
    }
    :rect => rectangle(element)
    :circle => ellipse(place(element, "cx", "cy"), place(element, "r", "r"))
    :ellipse => ellipse(place(element, "cx", "cy"), radii_of(element))
  }
}

// Reads two lengths, which are 0 unless they're given.
pub fn place(element: Element, x: Str, y: Str) -> Point fails Cause {
  point(length(element, x) else 0.0, length(element, y) else 0.0)
}

fn length(element: Element, name: Str) -> F64? fails Cause {
  written = (try element.attributes.get(name)).trim().lower_ascii()
  if written.is_empty() or written == "auto" { return none }
  written.trim_suffix("px").to_float() else fail Cause.bad_length
}

// A radius that's missing or negative is the same as the other.
fn radii_of(element: Element) -> Point fails Cause {
  given = [length(element, "rx"), length(element, "ry")].filter_map(r => r).filter(r => r >= 0.0)
  point(given.first() else 0.0, given.last() else 0.0)
}

fn corners(element: Element) -> List<Point> fails Cause {
  list = numbers.list(element.attributes.get("points") else "") else fail Cause.bad_points
  if list.size % 2 != 0 { fail Cause.bad_points }
  list.chunks(2).map(pair => point(pair[0], pair[1]))
}

fn through(points: [Point]) -> List<Outline> {
  if points.size < 2 { return [] }
  [
    List.filled_by(points.size - 1, i => Piece {
      from: points[i],
      bend: :straight,
      to: points[i + 1],
    }),
  ]
}

fn ellipse(middle: Point, radii: Point) -> List<Outline> {
  if radii.x <= 0.0 or radii.y <= 0.0 { return [] }
  arc = Arc { radius: point(radii.x, 0.0), ahead: point(0.0, radii.y), angle: tau }
  [[Piece { from: middle + arc.radius, bend: :arc(arc), to: middle + arc.radius }]]
}

fn rectangle(element: Element) -> List<Outline> fails Cause {
  (low, size) = (place(element, "x", "y"), place(element, "width", "height"))
  if size.x <= 0.0 or size.y <= 0.0 { return [] }
  asked = radii_of(element).min(size.scale(0.5))
  radii = if asked.x == 0.0 or asked.y == 0.0 { point(0.0, 0.0) } else { asked }

  // Sides and corners take turns, clockwise from the top.
  high = low + size
  ends = [
    point(low.x + radii.x, low.y),
    point(high.x - radii.x, low.y),
    point(high.x, low.y + radii.y),
    point(high.x, high.y - radii.y),
    point(high.x - radii.x, high.y),
    point(low.x + radii.x, high.y),
    point(low.x, high.y - radii.y),
    point(low.x, low.y + radii.y),
  ]

  [
    List.filled_by(8, i => {
      (from, to) = (ends[i], ends[(i + 1) % 8])
      bend = if i % 2 == 1 { arc_between(from, to, radii, 0.0, false, true) } else { :straight }
      Piece { from, bend, to }
    }),
  ]
}
