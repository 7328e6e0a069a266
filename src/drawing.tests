fn strokes_of(text: Str) -> List<Stroke> {
  [:strokes(strokes)] = parse("a", text) else panic("it's one drawing")
  strokes
}

fn only_stroke(text: Str) -> List<Point> { strokes_of(text)[0].points }

test "each line is a stroke, apart from comments and blank lines" {
  strokes = strokes_of("# title\n\n line 0,0 10,-2.5  # note\r\nline\t1 2\n")
  expect strokes == [
    Stroke { points: [center, point(10.0, -2.5)], source: "a:3" },
    Stroke { points: [point(1.0, 2.0)], source: "a:4" },
  ]
}

test "a wipe splits a file into drawings" {
  expect parse("a", "wipe\nline 0,0\nline 1,1\nwipe # again\nline 2,2")
    is [:wipe("a:1"), :strokes([_, _]), :wipe("a:4"), :strokes([_])]
}

test "a circle is a loop at its radius" {
  points = only_stroke("circle 10 20 30")
  expect points.first() == points.last()
  expect points.all(at => distance(at, point(10.0, 20.0)).is_near(30.0, 1e-9))
  expect (path_length(points) - tau * 30.0).abs() < 0.05
}

test "a curve follows its control points" {
  // This cubic is the parabola y = x * x / 30.
  points = only_stroke("curve 0,0 10,0 20,10 30,30")
  expect points.first() == center and points.last() == point(30.0, 30.0)
  expect points.all(at => (at.y - at.x * at.x / 30.0).abs() < 1e-9)
  for i in 1..points.size { expect distance(points[i - 1], points[i]) <= 1.5 }
}

test "strokes may touch the edge, and control points may be beyond it" {
  expect strokes_of("circle 0 0 200\ncurve -90,0 -90,250 90,250 90,0").size == 2
}

test "a mistake names its line" {
  cases: List<(Str, Problem)> = [
    ("square 1 2", :unknown_shape),
    ("line 1 x", :not_a_number),
    ("line 1 nan", :not_a_number),
    ("line 1 1e999", :not_a_number),
    ("line", :bad_line),
    ("line 1 2 3", :bad_line),
    ("circle 1 2", :bad_circle),
    ("circle 1 2 0", :bad_circle),
    ("curve 0,0 1,1 2,2", :bad_curve),
    ("wipe 1", :bad_wipe),
    ("line 150 150", :off_the_table),
    ("circle 1 0 200", :off_the_table),
    ("circle 0 0 1e300", :off_the_table),
    ("curve -9,0 -9,280 9,280 9,0", :off_the_table),
    ("curve 0,0 1e308,0 -1e308,0 1,1", :off_the_table),
  ]

  for (text, problem) in cases {
    expect parse("a", "line 0 0\n{text}") fails Mistake { source: "a:2", problem }
  }
}

test "whatever the numbers, a stroke is refused or is on the table" (numbers: List<F64>) {
  text = "{each("line", "circle", "curve")} {numbers.map(number => "{number}").join(" ")}"
  points = only_stroke(text) catch _ { return }
  expect points.all(at => at.length() <= 200.01)
}
