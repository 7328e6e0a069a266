import ../geometry { distance }

test "every kind of transform moves a point as SVG says, and the last in a list goes first" {
  cases = [
    ("", 2.0, 3.0),
    ("none", 2.0, 3.0),
    ("matrix(1 2 3 4 5 6)", 16.0, 22.0),
    ("translate(10)", 12.0, 3.0),
    ("translate( 10 , -1e1 )", 12.0, -7.0),
    ("scale(2)", 4.0, 6.0),
    ("scale(2-1)", 4.0, -3.0),
    ("rotate(90)", -3.0, 2.0),
    ("rotate(-450)", 3.0, -2.0),
    ("rotate(90 1 1)", -1.0, 2.0),
    ("skewX(45)", 5.0, 3.0),
    ("skewY (-45)", 2.0, 1.0),
    ("translate(10)scale(2)", 14.0, 6.0),
    ("\nscale(2) , translate(10) rotate(180) ", 16.0, -6.0),
  ]

  for (text, x, y) in cases {
    expect distance(parse(text).apply(point(2.0, 3.0)), point(x, y)) < 1e-12
  }
}

test "a broken transform is refused" {
  text = each("spin(1)", "scale", "scale(", "scale()", "scale(1 2 3)", "scale(1,)", "scale(1),")
  expect parse(text) fails :bad_transform
  expect parse(each("rotate(1 2)", "rotate(9deg)", "matrix(1 0 0 1 0)")) fails :bad_transform
}

type Tenths = Int where -99 <= it <= 99
type Degrees = Int where -80 <= it <= 80

type Part =
  | rotate(Degrees)
  | skew(Degrees)
  | scale(Tenths, Tenths)
  | matrix([Tenths; 4])
  | squash([Tenths; 4])

type Parts = List<Part> where it.size <= 4

// A squash is a matrix whose columns point the same way.
fn Part.text(self) -> Text {
  match self {
    :rotate(degrees) => "rotate({degrees} 3 4)"
    :skew(degrees) => "skewX({degrees})"
    :scale(x, y) => "scale({x}e-1 {y}e-1)"
    :matrix([a, b, c, d]) => "matrix({a}e-1 {b}e-1 {c}e-1 {d}e-1 5 6)"
    :squash([x, y, m, n]) => "matrix({x * m}e-2 {y * m}e-2 {x * n}e-2 {y * n}e-2 5 6)"
  }
}

// This is worked out in whole numbers, so nothing is rounded.
fn Part.leaves_no_area(self) -> Bool {
  match self {
    :rotate(_) | :skew(_) => false
    :scale(x, y) => x * y == 0
    :matrix([a, b, c, d]) => a * d == b * c
    :squash(_) => true
  }
}

test "a list of transforms is flat just if one of them leaves no area" (parts: Parts) {
  text = parts.map(part => part.text()).join(" ")
  expect parse(text).is_flat() == parts.any(part => part.leaves_no_area())
}

test "a transform that only makes a shape very thin isn't flat" {
  expect not parse(each("rotate(30) scale(1 1e-9) rotate(17)", "matrix(1 1 1 1.000001 0 0)"))
    .is_flat()
}
