// Reads a maker's drawing, which has one stroke on each line. README.md describes the format.
import math { tau }
import ./geometry {
  Point, center, distance, drawing_radius, path_length, piece_count, point, polar,
}

pub type Points = List<Point> where it.size > 0

// `source` names the file and the line, for the report.
pub data Stroke { points: Points, source: Text }

// The strokes of one drawing may be drawn in any order, and in either direction.
pub type Drawing = strokes(List<Stroke>) | wipe(source: Text)

pub table Problem | message: Str {
  unknown_shape   | "expected line, circle, curve or wipe"
  not_a_number    | "expected a number"
  bad_line        | "a line takes an x and a y for each of its points"
  bad_circle      | "a circle takes an x, a y and a radius above 0"
  bad_curve       | "a curve takes a first point, and then three points for each bend"
  bad_wipe        | "a wipe takes no numbers"
  off_the_table   | "this goes more than 200 mm from the center"
}

pub data Mistake { source: Text, problem: Problem }

// Curves become chords of about this many millimeters.
const chord_length = 1.0

// Where a curve is tight, its points are closer, so that it's within this many millimeters of the
// chords between them. Leaving out some of those points may add as much again.
const chord_error = 0.01

// A circle with this many sides, none longer than a chord, is within 0.02 mm of them.
const fewest_sides = 40

// Keeps rounding from refusing a stroke that runs along the very edge.
const edge_allowance = 0.01

// A wipe ends one drawing, and the strokes after it are the next.
pub fn parse(file_name: Str, text: Str) -> List<Drawing> fails Mistake {
  var drawings = List<Drawing>(), strokes = List<Stroke>()
  for index, line in text.replace("\r\n", "\n").replace("\r", "\n").lines() {
    (statement, _) = line.cut('#')
    [shape, ..] = statement.words().list() else continue
    source = "{file_name}:{index + 1}"
    arguments = statement.trim()[shape.size..]
    if shape == "wipe" {
      if not arguments.is_empty() { fail Mistake { source, problem: :bad_wipe } }
      if not strokes.is_empty() { drawings.push(:strokes(replace(edit strokes, []))) }
      drawings.push(:wipe(source))
      continue
    }

    points = parse_shape(shape, arguments) catch problem { fail Mistake { source, problem } }

    strokes.push(Stroke { points, source })
  }

  if not strokes.is_empty() { drawings.push(:strokes(strokes)) }
  drawings
}

fn parse_shape(shape: Str, arguments: Str) -> Points fails Problem {
  points = match shape {
    "line" => line_points(parse_numbers(arguments))
    "circle" => circle_points(parse_numbers(arguments))
    "curve" => curve_points(parse_numbers(arguments))
    else => fail Problem.unknown_shape
  }

  if not points.all(is_on_table) { fail Problem.off_the_table }
  points
}

fn parse_numbers(text: Str) -> List<F64> fails Problem {
  var numbers = List<F64>()
  for word in text.replace(",", " ").words() {
    number = word.to_float() else fail Problem.not_a_number
    if not number.is_finite() { fail Problem.not_a_number }
    numbers.push(number)
  }

  numbers
}

fn is_on_table(at: Point) -> Bool { distance(center, at) <= drawing_radius + edge_allowance }

fn pairs(numbers: [F64]) -> List<Point> {
  List.filled_by(numbers.size / 2, i => point(numbers[2 * i], numbers[2 * i + 1]))
}

fn line_points(numbers: [F64]) -> List<Point> fails Problem {
  if numbers.is_empty() or numbers.size % 2 != 0 { fail Problem.bad_line }
  pairs(numbers)
}

fn circle_points(numbers: [F64]) -> List<Point> fails Problem {
  [x, y, radius] = numbers else fail Problem.bad_circle
  if radius <= 0.0 { fail Problem.bad_circle }
  if radius > drawing_radius + edge_allowance { fail Problem.off_the_table }

  // The last point is exactly the first, which is what marks a stroke as a loop.
  sides = max(piece_count(tau * radius, chord_length), fewest_sides)
  List.filled_by(sides + 1, i => point(x, y) + polar(radius, tau * F64(i % sides) / F64(sides)))
}

// A chain of cubic Bézier curves. Their control points may lie off the table.
fn curve_points(numbers: [F64]) -> List<Point> fails Problem {
  if numbers.size < 8 or numbers.size % 6 != 2 { fail Problem.bad_curve }
  controls = pairs(numbers)
  var points: List<Point> = [controls[0]]
  for start in 0..controls.size - 1 by 3 {
    bend = controls[start..start + 4]

    // Four points fix a cubic, so this bounds its length before any memory is spent on it.
    if not [0.0, 0.3, 0.7, 1.0].all(t => is_on_table(bezier(bend, t))) {
      fail Problem.off_the_table
    }

    points.extend(thinned(points_along(bend))[1..])
  }

  points
}

// Returns points at equal steps along a cubic, with both of its ends.
fn points_along(bend: [Point]) -> List<Point> {
  // No part of it is traced faster than three times its control polygon's length, or speeds up or
  // turns by more than six times that. A chord then misses by an eighth of that, over steps
  // squared.
  length = path_length(bend)
  steps = max(
    piece_count(3.0 * length, chord_length),
    piece_count((0.75 * length).sqrt(), chord_error.sqrt()),
  )

  var points: List<Point> = [bend[0]]
  for i in 1..steps { points.push(bezier(bend, F64(i) / F64(steps))) }
  points + [bend[3]]
}

// Leaves out the points that would make short chords, except where the path needs them to turn.
fn thinned(path: [Point]) -> List<Point> {
  var kept: List<Point> = [path[0]], last = 0
  for i in 1..path.size - 1 {
    is_needed = distance(path[last], path[i]) >= chord_length / 2.0
      or path[last + 1..=i].any(at => distance_to_chord(at, path[last], path[i + 1]) > chord_error)
    if is_needed {
      kept.push(path[i])
      last = i
    }
  }

  kept + path.last_items(1)
}

fn distance_to_chord(at: Point, from: Point, to: Point) -> F64 {
  heading = (to - from).normalize_or_zero()
  distance(at, from + heading.scale((at - from).dot(heading).clamp(0.0, distance(from, to))))
}

fn bezier(controls: [Point], t: F64) -> Point {
  require controls.size == 4

  middle = controls[1].mix(controls[2], t)
  controls[0]
    .mix(controls[1], t)
    .mix(middle, t)
    .mix(middle.mix(controls[2].mix(controls[3], t), t), t)
}
