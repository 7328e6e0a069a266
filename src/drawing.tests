import ./arm { Arm }
import ./geometry { path_length, subdivided }
import ./testing/measuring { Place, passes_in_order }
import ./testing/typed { parse }

fn strokes_of(text: Str) -> List<Stroke> {
  [:strokes(strokes)] = parse("a", text) else panic("it's one drawing")
  strokes
}

fn only_stroke(text: Str) -> List<Point> { strokes_of(text)[0].points }

test "each line is a stroke, apart from comments and blank lines" {
  strokes = strokes_of("# title\n\n line 0,0 10,-2.5  # note\r\nline\t1 2\n")
  expect strokes == [
    Stroke { points: [center, point(10.0, -2.5)], source: "a:3" },
    Stroke { points: [point(1.0, 2.0)], source: "a:4" },
  ]
}

test "a comment ends at a carriage return" {
  expect parse("a", "# title\rline 1,2\r") == parse("a", "# title\nline 1,2\n")
}

type Content = stroke | remarked_stroke | remark
type Ending = line_feed | carriage_return | both

test "no stroke is lost or misnumbered, however the lines end" (lines: List<(Content, Ending)>) {
  var text = "line 0,0\n", sources: List<Text> = ["a:1"]
  for i, (content, ending) in lines {
    text.add(["line 1,2", "line 1,2 # note", "# note"][Int(content)])
    text.add(["\n", "\r", "\r\n"][Int(ending)])
    if content is not :remark { sources.push("a:{i + 2}") }
  }

  expect strokes_of(text).map(stroke => stroke.source) == sources
}

test "a wipe splits a file into drawings" {
  expect parse("a", "wipe\nline 0,0\nline 1,1\nwipe # again\nline 2,2")
    is [:wipe("a:1"), :strokes([_, _]), :wipe("a:4"), :strokes([_])]
}

test "a pause splits a file into drawings" {
  expect parse("a", "pause 1\nline 0,0\nline 1,1\n pause\t86400 # a day\npause 090\nline 2,2")
    is [:pause(1), :strokes([_, _]), :pause(86_400), :pause(90), :strokes([_])]
}

test "a pause takes one whole number from 1 to 86400, and nothing else" {
  seconds = each("", "0", "86401", "-5", "+5", "1.5", "5.0", "1e3", "1,000", "5 5", "5s", "# 5")
  expect parse("a", "line 0 0\npause {seconds}") fails Mistake {
    source: "a:2",
    problem: :bad_pause,
  }
}

test "a circle is a loop at its radius" {
  points = only_stroke("circle 10 20 30")
  expect points.first() == points.last()
  expect points.all(at => distance(at, point(10.0, 20.0)).is_near(30.0, 1e-9))
  expect (path_length(points) - tau * 30.0).abs() < 0.05
}

test "a curve follows its control points" {
  // This cubic is the parabola y = x * x / 30.
  points = only_stroke("curve 0,0 10,0 20,10 30,30")
  expect points.first() == center and points.last() == point(30.0, 30.0)
  expect points.all(at => (at.y - at.x * at.x / 30.0).abs() < 1e-9)
  for i in 1..points.size { expect distance(points[i - 1], points[i]) <= 1.5 }
}

test "strokes may touch the edge, and control points may be beyond it" {
  expect strokes_of("circle 0 0 200\ncurve -90,0 -90,250 90,250 90,0").size == 2
}

test "an svg line's strokes join its drawing, in their place, under the name that's typed" {
  (typed, name) = each(
    ("svg 45,60 75 a.svg", "a.svg"),
    ("  svg\t45 60 , 75  2 boats,  again.svg  # a comment", "2 boats,  again.svg"),
    ("svg 45,\u{c}60,75,../art/a", "../art/a"),
  )
  [before, box, after] = strokes_of("line 1,1\n{typed}\nline 2,2") else panic("there are three")
  expect (before.source, box.source, after.source) == ("a:1", "{name}:2", "a:3")
  expect box.points == only_stroke("line 0,120 90,120 90,0 0,0 0,120")
}

test "an svg's circle may reach the edge, or go past it where no stroke does" {
  expect strokes_of("svg 0,0 200 a.svg\nsvg 140,0 75 a.svg").size == 2
}

test "a mistake names its line" {
  cases: List<(Str, Problem)> = [
    ("square 1 2", :unknown_shape),
    ("line 1 x", :not_a_number),
    ("line 1 nan", :not_a_number),
    ("line 1 1e999", :not_a_number),
    ("line", :bad_line),
    ("line 1 2 3", :bad_line),
    ("circle 1 2", :bad_circle),
    ("circle 1 2 0", :bad_circle),
    ("curve 0,0 1,1 2,2", :bad_curve),
    ("wipe 1", :bad_wipe),
    ("pause 18446744073709551617", :bad_pause),
    ("svg", :bad_svg),
    ("svg 0,0 5", :bad_svg),
    ("svg 0,0 5 # a.svg", :bad_svg),
    ("svg 0,0 0 a.svg", :bad_svg),
    ("svg 0,0 -5 a.svg", :bad_svg),
    ("svg 0,0 a.svg", :not_a_number),
    ("svg 150,0 75 a.svg", :off_the_table),
    ("svg 0,0 1e300 a.svg", :off_the_table),
    ("svg 1e308,0 5 a.svg", :off_the_table),
    ("line 150 150", :off_the_table),
    ("circle 1 0 200", :off_the_table),
    ("circle 0 0 1e300", :off_the_table),
    ("curve -9,0 -9,280 9,280 9,0", :off_the_table),
    ("curve 0,0 1e308,0 -1e308,0 1,1", :off_the_table),
  ]

  for (text, problem) in cases {
    expect parse("a", "line 0 0\n{text}") fails Mistake { source: "a:2", problem }
  }
}

test "whatever the numbers, a stroke is refused or is on the table" (numbers: List<F64>) {
  text = "{each("line", "circle", "curve")} {numbers.map(number => "{number}").join(" ")}"
  points = only_stroke(text) catch _ { return }
  expect points.all(at => at.length() <= 200.01)
}

test "wherever an svg is placed, it's refused or is on the table" (x: F64, y: F64, radius: F64) {
  points = only_stroke("svg {x},{y} {radius} a.svg") catch _ { return }
  expect points.all(at => at.length() <= 200.01)
}

// The shape is the true one, as points that are much closer together than any chord's ends. The arm
// may stray by 0.17 mm on its own, which leaves the chords little of the 0.2 mm that's promised.
fn expect_faithful(text: Str, shape: [Point]) {
  ends = only_stroke(text)
  expect passes_in_order(ends, shape, 0.025)
  expect passes_in_order(shape, subdivided(ends, 0.1), 0.025)

  var arm = Arm(50, 90, 120), trail: List<Point> = [center]
  arm.move_to(ends[0], (_, tip) => trail[0] = tip)
  for goal in ends { arm.move_to(goal, (_, tip) => trail.push(tip)) }
  expect passes_in_order(trail, shape, 0.2) and passes_in_order(shape, trail, 0.2)
}

fn expect_faithful_curve(controls: [Point]) {
  shape = List.filled_by(2001, i => {
    (t, u) = (F64(i) / 2000.0, F64(2000 - i) / 2000.0)
    controls[0].scale(u * u * u)
      + controls[1].scale(3.0 * u * u * t)
      + controls[2].scale(3.0 * u * t * t)
      + controls[3].scale(t * t * t)
  })

  expect_faithful("curve " + controls.map(at => "{at.x},{at.y}").join(" "), shape)
}

test "the arm goes right into a curve's hairpin" {
  expect_faithful_curve(pairs([2.14, 3.19, 33.71, 4.94, -0.17, -1.79, 21.29, 1.53]))
}

test "the arm follows any curve, however small" (a: Place, b: Place, c: Place, d: Place) {
  size = each(1.0, 0.1, 0.01)
  expect_faithful_curve([a, b, c, d].map(place => place.point().scale(size)))
}

type Radius = Int where 1 <= it <= 1000

// The arm strays most at the center, so each circle goes through it.
test "the arm follows any circle, however small" (hundredths: Radius, slant: u8) {
  radius = F64(hundredths) / 100.0 * each(1.0, 10.0)
  middle = polar(radius, F64(slant))
  shape = List.filled_by(2001, i => middle + polar(radius, tau * F64(i) / 2000.0))
  expect_faithful("circle {middle.x},{middle.y} {radius}", shape)
}
