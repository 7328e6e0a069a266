// Reads a maker's drawing, which has one stroke on each line. README.md describes the format.
import math { tau }
import scan
import ./chords
import ./geometry { Point, center, distance, drawing_radius, point, polar }
import ./svg/artwork { Artwork }

pub type Points = List<Point> where it.size > 0

// `source` names the file and the line, for the report.
pub data Stroke { points: Points, source: Text }

pub type Seconds = Int where 1 <= it <= 86_400

// One item of a playlist: a drawing, a wipe or a pause. Items keep their order, but the strokes of
// one drawing may be drawn in any order, and in either direction.
pub type Item = strokes(List<Stroke>) | wipe(source: Text) | pause(Seconds)

pub table Problem | message: Str {
  unknown_shape   | "expected line, circle, curve, svg, wipe or pause"
  not_a_number    | "expected a number"
  bad_line        | "a line takes an x and a y for each of its points"
  bad_circle      | "a circle takes an x, a y and a radius above 0"
  bad_curve       | "a curve takes a first point, and then three points for each bend"
  bad_svg         | "an svg takes an x, a y, a radius above 0 and a file's name"
  bad_wipe        | "a wipe takes no numbers"
  bad_pause       | "a pause takes one whole number of seconds, from 1 to 86400"
  off_the_table   | "this goes more than 200 mm from the center"
}

pub data Mistake { source: Text, problem: Problem }

// Keeps rounding from refusing a stroke that runs along the very edge.
const edge_allowance = 0.01

// An SVG that's a drawing by itself is fitted to a circle of this many millimeters.
const artwork_radius = 190.0

pub fn from_artwork(file_name: Str, art: Artwork) -> Item {
  :strokes(placed(file_name, art, center, artwork_radius))
}

fn placed(file_name: Str, art: Artwork, middle: Point, radius: F64) -> List<Stroke> {
  art.placed(middle, radius).map(stroke => {
    Stroke { points: stroke.points, source: "{file_name}:{stroke.line}" }
  })
}

// What an `svg` line asks for.
data Placement { middle: Point, radius: F64, name: Text }

// `load` is given the source of each `svg` line, and the name on it.
pub fn from_text<E>(file_name: Str, text: Str, load: fn(Str, Str) -> Artwork fails E) -> List<Item>
    fails Mistake | E {
  var items = List<Item>()
  for index, line in text.replace("\r\n", "\n").replace("\r", "\n").lines() {
    (statement, _) = line.cut('#')
    [shape, ..] = statement.words().list() else continue
    source = "{file_name}:{index + 1}"
    arguments = statement.trim()[shape.size..]
    match shape {
      "wipe" => {
        if not arguments.is_empty() { fail Mistake { source, problem: :bad_wipe } }
        items.push(:wipe(source))
      }
      "pause" => {
        seconds = parse_seconds(arguments) else fail Mistake { source, problem: :bad_pause }
        items.push(:pause(seconds))
      }
      "svg" => {
        placement = parse_placement(arguments) catch problem { fail Mistake { source, problem } }
        art = load(source, placement.name)
        strokes = placement.strokes_of(art) else fail Mistake { source, problem: :off_the_table }
        add_strokes(edit items, strokes)
      }
      else => {
        points = parse_shape(shape, arguments) catch problem { fail Mistake { source, problem } }
        add_strokes(edit items, [Stroke { points, source }])
      }
    }
  }

  items
}

// Strokes join the drawing that's just before them. After a wipe or a pause, they begin a new one.
fn add_strokes(edit items: List<Item>, take strokes: List<Stroke>) {
  if edit items.last() is some(:strokes(drawing)) {
    drawing.append(strokes)
  } else {
    items.push(:strokes(strokes))
  }
}

fn parse_seconds(arguments: Str) -> Seconds? { Seconds.of(try arguments.trim().parse_digits(10)) }

const separators = ascii_set_where(byte => byte == ',' or byte.is_space())

fn parse_placement(arguments: Str) -> Placement fails Problem {
  var input = scan.new(arguments)
  for _ in 0..3 {
    input.skip_while(separators)
    _ = input.eat_until_one_of(separators)
  }

  [x, y, radius] = parse_numbers(input.text_since(0)) else fail Problem.bad_svg
  _ = input.eat(",")
  name = input.rest.trim()
  if radius <= 0.0 or name.is_empty() { fail Problem.bad_svg }
  Placement { middle: point(x, y), radius, name }
}

// Returns none if a stroke would be off the table.
fn Placement.strokes_of(self, art: Artwork) -> List<Stroke>? {
  claim if result is some(strokes) {
    every stroke in strokes {
      every at in stroke.points { is_on_table(at) }
    }
  }

  // Strokes on the table have a smallest circle that's no larger than it, with its middle on it.
  if @radius > drawing_radius + edge_allowance or not is_on_table(@middle) { return none }
  strokes = placed(@name, art, @middle, @radius)
  if strokes.all(stroke => stroke.points.all(is_on_table)) { strokes } else { none }
}

fn parse_shape(shape: Str, arguments: Str) -> Points fails Problem {
  points = match shape {
    "line" => line_points(parse_numbers(arguments))
    "circle" => circle_points(parse_numbers(arguments))
    "curve" => curve_points(parse_numbers(arguments))
    else => fail Problem.unknown_shape
  }

  if not points.all(is_on_table) { fail Problem.off_the_table }
  points
}

fn parse_numbers(text: Str) -> List<F64> fails Problem {
  var numbers = List<F64>()
  for word in text.replace(",", " ").words() {
    number = word.to_float() else fail Problem.not_a_number
    if not number.is_finite() { fail Problem.not_a_number }
    numbers.push(number)
  }

  numbers
}

fn is_on_table(at: Point) -> Bool { distance(center, at) <= drawing_radius + edge_allowance }

fn pairs(numbers: [F64]) -> List<Point> {
  List.filled_by(numbers.size / 2, i => point(numbers[2 * i], numbers[2 * i + 1]))
}

fn line_points(numbers: [F64]) -> List<Point> fails Problem {
  if numbers.is_empty() or numbers.size % 2 != 0 { fail Problem.bad_line }
  pairs(numbers)
}

fn circle_points(numbers: [F64]) -> List<Point> fails Problem {
  [x, y, radius] = numbers else fail Problem.bad_circle
  if radius <= 0.0 { fail Problem.bad_circle }
  if radius > drawing_radius + edge_allowance { fail Problem.off_the_table }

  // The last point is exactly the first, which is what marks a stroke as a loop.
  sides = chords.arc_sides(radius, tau)
  List.filled_by(sides + 1, i => point(x, y) + polar(radius, tau * F64(i % sides) / F64(sides)))
}

// A chain of cubic Bézier curves. Their control points may lie off the table.
fn curve_points(numbers: [F64]) -> List<Point> fails Problem {
  if numbers.size < 8 or numbers.size % 6 != 2 { fail Problem.bad_curve }
  controls = pairs(numbers)
  var points: List<Point> = [controls[0]]
  for start in 0..controls.size - 1 by 3 {
    bend = controls[start..start + 4]

    // Four points fix a cubic, so this bounds its length before any memory is spent on it.
    if not [0.0, 0.3, 0.7, 1.0].all(t => is_on_table(chords.bezier(bend, t))) {
      fail Problem.off_the_table
    }

    points.extend(chords.along_cubic(bend)[1..])
  }

  points
}
