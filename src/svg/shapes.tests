import ../geometry { distance, subdivided }
import ../testing/measuring { passes_in_order }
import ../testing/typed { parse }
import ./outline { points_of }

fn strokes_of(tag: Str) -> List<List<Point>> {
  element = xml.parse("<{tag}/>").elements[0]
  shape = Shape.from_name(element.name) else panic("it's a shape")
  shape.outlines(element).map(points_of)
}

test "each shape runs as the path that SVG gives for it" {
  rounded = "M3 2H9A2 2 0 0 1 11 4V6A2 2 0 0 1 9 8H3A2 2 0 0 1 1 6V4A2 2 0 0 1 3 2"
  oval = "M5 0A5 3 0 0 1 5 6A5 3 0 0 1 5 0"
  cases = [
    ("line x1='1px' y1=' 2 ' x2='3e0PX'", "M1 2 3 0"),
    ("line", "M0 0z"),
    ("polyline points='1,2 3-4 5 6'", "M1 2 3-4 5 6"),
    ("polygon points='1,2 3-4 5 6'", "M1 2 3-4 5 6z"),
    ("rect x='1' y='2' width='10' height='6'", "M1 2h10v6H1z"),
    ("rect x='1' y='2' width='10' height='6' rx='2' ry='0'", "M1 2h10v6H1z"),
    ("rect x='1' y='2' width='10' height='6' rx='2'", rounded),
    ("rect x='1' y='2' width='10' height='6' rx='auto' ry='2'", rounded),
    ("rect x='1' y='2' width='10' height='6' rx='2' ry='-1'", rounded),
    ("rect width='10' height='6' rx='99'", oval),
    ("circle cx='1' cy='2' r='9'", "M10 2A9 9 0 0 1 -8 2A9 9 0 0 1 10 2"),
    ("ellipse cx='1' cy='2' ry='9'", "M10 2A9 9 0 0 1 -8 2A9 9 0 0 1 10 2"),
    ("ellipse rx='40' ry='3'", "M40 0A40 3 0 0 1 -40 0A40 3 0 0 1 40 0"),
  ]

  for (tag, data) in cases {
    ([shape], [path]) = (strokes_of(tag), strokes_of("path d='{data}'")) else panic("one each")
    expect shape.first() == path.first() and shape.last() == path.last()
    expect passes_in_order(shape, subdivided(path, 0.5), 0.025)
    expect passes_in_order(path, subdivided(shape, 0.5), 0.025)
  }
}

test "a circle has the same chords as a typed one" {
  radius = each(0.3, 7.0, 200.0)
  [:strokes([typed])] = parse("a", "circle 0,0 {radius}") else panic("it's one stroke")
  [points] = strokes_of("circle r='{radius}'") else panic("it's one stroke")
  expect points.size == typed.points.size
  for i, at in points { expect distance(at, typed.points[i]) < 1e-9 }
}

test "a shape with no size isn't a stroke" {
  tags = [
    "path",
    "polygon",
    "polyline points='1 2'",
    "rect width='5'",
    "rect width='-5' height='5'",
    "circle",
    "circle r='-1'",
    "ellipse",
    "ellipse rx='5' ry='0'",
  ]

  for tag in tags { expect strokes_of(tag).is_empty() }
}

test "other units and broken points are refused" {
  expect strokes_of("line x2='{each("5mm", "50%", "2em", "five", "1 2")}'") fails :bad_length
  expect strokes_of("polygon points='{each("1 2 3", "1 2 3 4px", "1 2,")}'") fails :bad_points
}
