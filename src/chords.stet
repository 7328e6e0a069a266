// Turns curves into chords that the arm can follow. Lengths are in millimeters on the table.
import math { tau }
import ./geometry { Point, distance, path_length, piece_count }

// Curves become chords of about this many millimeters.
const chord_length = 1.0

// Where a curve is tight, its points are closer, so that it's within this many millimeters of the
// chords between them. Leaving out some of those points may add as much again.
const chord_error = 0.01

// A circle with this many sides, none longer than a chord, is within 0.02 mm of them.
const fewest_sides = 40.0

// A wider arc is so nearly straight that its chords can be longer, and still be as close to it.
const widest_radius = 400.0

// Returns how many chords an arc needs. For an ellipse, give its longer radius.
pub fn arc_sides(radius: F64, angle: F64) -> Int {
  length = angle * (radius * min(radius, widest_radius)).sqrt()
  max(piece_count(length, chord_length), piece_count(angle, tau / fewest_sides))
}

// Returns the ends of a cubic Bézier curve's chords, from its first point to its last.
pub fn along_cubic(bend: [Point]) -> List<Point> { thinned(points_along(bend)) }

// Returns points at equal steps along a cubic, with both of its ends.
fn points_along(bend: [Point]) -> List<Point> {
  // No part of it is traced faster than three times its control polygon's length, or speeds up or
  // turns by more than six times that. A chord then misses by an eighth of that, over steps
  // squared.
  length = path_length(bend)
  steps = max(
    piece_count(3.0 * length, chord_length),
    piece_count((0.75 * length).sqrt(), chord_error.sqrt()),
  )

  var points: List<Point> = [bend[0]]
  for i in 1..steps { points.push(bezier(bend, F64(i) / F64(steps))) }
  points + [bend[3]]
}

// Leaves out the points that would make short chords, except where the path needs them to turn.
fn thinned(path: [Point]) -> List<Point> {
  var kept: List<Point> = [path[0]], last = 0
  for i in 1..path.size - 1 {
    is_needed = distance(path[last], path[i]) >= chord_length / 2.0
      or path[last + 1..=i].any(at => distance_to_chord(at, path[last], path[i + 1]) > chord_error)
    if is_needed {
      kept.push(path[i])
      last = i
    }
  }

  kept + path.last_items(1)
}

fn distance_to_chord(at: Point, from: Point, to: Point) -> F64 {
  heading = (to - from).normalize_or_zero()
  distance(at, from + heading.scale((at - from).dot(heading).clamp(0.0, distance(from, to))))
}

pub fn bezier(controls: [Point], t: F64) -> Point {
  require controls.size == 4

  middle = controls[1].mix(controls[2], t)
  controls[0]
    .mix(controls[1], t)
    .mix(middle, t)
    .mix(middle.mix(controls[2].mix(controls[3], t), t), t)
}
