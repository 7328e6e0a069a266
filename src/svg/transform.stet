// Moving, turning, scaling and skewing, as an SVG's `transform` attribute writes them.
import ../geometry { Point, center, point, polar }
import ./numbers
import ./refusal { Cause }

// Its fields are where it takes the two unit vectors and the origin.
pub data Transform {
  x_axis: Point = point(1.0, 0.0),
  y_axis: Point = point(0.0, 1.0),
  origin: Point = center,
}

pub fn Transform.apply(self, at: Point) -> Point { @apply_to_vector(at) + @origin }

pub fn Transform.apply_to_vector(self, vector: Point) -> Point {
  @x_axis.scale(vector.x) + @y_axis.scale(vector.y)
}

// Returns the transform that does `inner` first, and then this one.
pub fn Transform.after(self, inner: Transform) -> Transform {
  Transform {
    x_axis: @apply_to_vector(inner.x_axis),
    y_axis: @apply_to_vector(inner.y_axis),
    origin: @apply(inner.origin),
  }
}

// Whether it squashes everything into a line or a point, but for the rounding of its own numbers.
pub fn Transform.is_flat(self) -> Bool {
  area = @x_axis.cross(@y_axis).abs()
  area == 0.0 or area < 4.0 * F64.epsilon() * (@x_axis.x * @y_axis.y).abs()
}

pub fn translation(by: Point) -> Transform { Transform { origin: by } }

pub fn scaling(x: F64, y: F64) -> Transform {
  Transform { x_axis: point(x, 0.0), y_axis: point(0.0, y) }
}

pub fn rotation(degrees: F64) -> Transform {
  x_axis = polar(1.0, radians(degrees))
  Transform { x_axis, y_axis: x_axis.perpendicular() }
}

fn radians(degrees: F64) -> F64 { degrees.floor_mod(360.0).to_radians() }

pub fn parse(text: Str) -> Transform fails Cause {
  var whole = Transform {}, rest = text.trim()
  if rest == "none" { return whole }
  while not rest.is_empty() {
    (call, some(later)) = rest.cut(')') else fail Cause.bad_transform
    (name, some(arguments)) = call.cut('(') else fail Cause.bad_transform
    next = named(name.trim(), numbers.list(arguments) else fail Cause.bad_transform)

    // What's flat doesn't show, so it's shrunk to a point, which no rounding can give an area.
    whole = if next.is_flat() { scaling(0.0, 0.0) } else { whole.after(next) }
    rest = later.trim()
    if rest.size > 1 { rest = rest.trim_prefix(",") }
  }

  whole
}

fn named(name: Str, arguments: [F64]) -> Transform fails Cause {
  match (name, arguments) {
    ("matrix", [a, b, c, d, e, f]) => Transform {
      x_axis: point(a, b),
      y_axis: point(c, d),
      origin: point(e, f),
    }
    ("translate", [x]) => translation(point(x, 0.0))
    ("translate", [x, y]) => translation(point(x, y))
    ("scale", [both]) => scaling(both, both)
    ("scale", [x, y]) => scaling(x, y)
    ("rotate", [angle]) => rotation(angle)
    ("rotate", [angle, x, y]) =>
      translation(point(x, y)).after(rotation(angle)).after(translation(point(-x, -y)))
    ("skewX", [angle]) => Transform { y_axis: point(radians(angle).tan(), 1.0) }
    ("skewY", [angle]) => Transform { x_axis: point(1.0, radians(angle).tan()) }
    else => fail Cause.bad_transform
  }
}
