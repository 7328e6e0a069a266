// Measures how far a line goes on in a bundle without turning back. The legs of a narrow zigzag are
// in a bundle too, but not for long.
import ../geometry { Point }
import ./tracks { Track, longest_turn }

// In millimeters, how far each line of a bundle has to go on for it to be a fill.
const shortest_line = 18.0

// In millimeters. A line that bends more tightly than this on average, as a string of beads does,
// keeps turning back too.
const tightest_radius = 3.5

// These are cosines. Two headings are much the same if they're within 37°, and a line can go on
// round a square corner.
const same_heading = 0.8
const sharpest_corner = -0.1

// Returns the first and last tracks of the stretch through this one, if it's long enough for a
// fill. `onward` is the way that the ball is taken to have gone.
pub fn long_through(index: Int, onward: Point, tracks: [Track]) -> (Int, Int)? {
  (behind, ahead) = (follow(index, -1, -onward, tracks), follow(index, 1, onward, tracks))
  least = max(shortest_line, (behind.bend + ahead.bend) * tightest_radius)
  if behind.length + ahead.length < least { none } else { (behind.end, ahead.end) }
}

// A part of a line, as far as the track `end`, where it has this heading. `bend` is in radians, and
// counts both ways.
data Stretch {
  end: Int,
  heading: Point,
  heading_at_last_bend: Point,
  length: F64 = 0.0,
  bend: F64 = 0.0,
}

// Follows a line back or on in time, while it's in a bundle and doesn't turn back. It may leave the
// bundle for the length of a turn. This goes far enough to take in a short part beyond one.
fn follow(start: Int, direction: Int, heading: Point, tracks: [Track]) -> Stretch {
  var stretch = Stretch { end: start, heading, heading_at_last_bend: heading }, index = start
  while stretch.length < 2.0 * shortest_line {
    index += direction
    track = tracks.get(index) else break
    if (track.time - tracks[stretch.end].time).abs() > longest_turn { break }

    from_end = track.at - tracks[stretch.end].at
    if stretch.turns_back(track.at - tracks[index - direction].at, from_end) { break }
    if track.is_bundled and stretch.heading_onto(track, from_end) is some(next_heading) {
      stretch.extend(index, from_end.length(), next_heading)
    }
  }

  stretch
}

// A line that's made of tiny strokes may have some drawn backward. So the ball hasn't turned back
// if it loses no more than this many millimeters of its way, and stays this near its line.
const longest_backstep = 4.0
const widest_backstep = 0.3

// Whether the ball turns back by making a step, which leaves it so far from the stretch's end.
fn Stretch.turns_back(self, step: Point, from_end: Point) -> Bool {
  is_backstep = from_end.dot(@heading) >= -longest_backstep
    and from_end.cross(@heading).abs() <= widest_backstep
  step.normalize_or_zero().dot(@heading) < sharpest_corner and not is_backstep
}

// Returns the heading that the stretch would have at a track, or none if it doesn't lead there. It
// takes the track's own heading if it arrives along that, and otherwise can only go straight on.
fn Stretch.heading_onto(self, track: Track, from_end: Point) -> Point? {
  (toward, along_track) = (from_end.normalize_or_zero(), track.across.perpendicular())
  if toward.dot(along_track).abs() > same_heading and toward.dot(@heading) > sharpest_corner {
    return if toward.dot(along_track) > 0.0 { along_track } else { -along_track }
  }

  if toward.dot(@heading) > same_heading { @heading } else { none }
}

fn Stretch.extend(edit self, end: Int, length: F64, heading: Point) {
  @end = end
  @length += length
  @heading = heading

  // A smaller change of heading is only the line's shake.
  before = @heading_at_last_bend
  if heading.dot(before) < same_heading {
    @bend += heading.cross(before).abs().atan2(heading.dot(before))
    @heading_at_last_bend = heading
  }
}
