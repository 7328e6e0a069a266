import ../geometry { distance }

test "every kind of transform moves a point as SVG says, and the last in a list goes first" {
  cases = [
    ("", 2.0, 3.0),
    ("none", 2.0, 3.0),
    ("matrix(1 2 3 4 5 6)", 16.0, 22.0),
    ("translate(10)", 12.0, 3.0),
    ("translate( 10 , -1e1 )", 12.0, -7.0),
    ("scale(2)", 4.0, 6.0),
    ("scale(2-1)", 4.0, -3.0),
    ("rotate(90)", -3.0, 2.0),
    ("rotate(-450)", 3.0, -2.0),
    ("rotate(90 1 1)", -1.0, 2.0),
    ("skewX(45)", 5.0, 3.0),
    ("skewY (-45)", 2.0, 1.0),
    ("translate(10)scale(2)", 14.0, 6.0),
    ("\nscale(2) , translate(10) rotate(180) ", 16.0, -6.0),
  ]

  for (text, x, y) in cases {
    expect distance(parse(text).apply(point(2.0, 3.0)), point(x, y)) < 1e-12
  }
}

test "a broken transform is refused" {
  text = each("spin(1)", "scale", "scale(", "scale()", "scale(1 2 3)", "scale(1,)", "scale(1),")
  expect parse(text) fails :bad_transform
  expect parse(each("rotate(1 2)", "rotate(9deg)", "matrix(1 0 0 1 0)")) fails :bad_transform
}
