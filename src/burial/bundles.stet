// Finds fills of long lines, by looking straight across the line that's being drawn. A bundle is
// three or more lines side by side, with no wide gap between them.
import ../geometry { Point }
import ../sites { nearest_site }
import ./flanks { Flanked, Flanks }
import ./stretch
import ./tracks { Tracks, same_groove, widest_gap }

// A track that a look across a line has found, and how far along the look it is.
data Neighbor { track: Int, offset: F64 }

// Notes the bundles that a new track has made, and buries the lines that are now inside a fill.
pub fn bury_across(at: Point, across: Point, edit tracks: Tracks, edit flanks: Flanks) {
  lines = side_by_side(at, across, tracks)
  for line in lines {
    if tracks.unburied_at(line.track) is none { continue }
    gap = gap_to_later_line(line, lines) else continue
    bundle = bundle_round(line, lines, tracks)
    if bundle.is_empty() { continue }

    // Lines that are too short for a fill of their own still make one in a solid patch.
    flanked = Flanked { track: u32(line.track), radius: radius_for(gap) }
    flanks.mark(nearest_site(tracks.all[line.track].at), flanked)
    for member in bundle { mark_bundled(member.track, edit tracks) }
  }

  bury_long_lines(lines, edit tracks)
}

// Notes that a track is in a bundle. If that makes its line long enough, each earlier part of it
// may now have a fill next to it.
fn mark_bundled(index: Int, edit tracks: Tracks) {
  if tracks.all[index].is_long or replace(edit tracks.all[index].is_bundled, true) { return }

  // A track doesn't say which way along its line the ball went.
  heading = tracks.all[index].across.perpendicular()
  for onward in [heading, -heading] {
    (first, last) = stretch.long_through(index, onward, tracks.all) else continue
    for i in first..=last {
      if replace(edit tracks.all[i].is_long, true) or i == tracks.all.size - 1 { continue }
      bury_long_lines(side_by_side(tracks.all[i].at, tracks.all[i].across, tracks), edit tracks)
    }
  }
}

// Buries those of some lines side by side that are in a bundle of long ones, next to a later one.
fn bury_long_lines(take lines: List<Neighbor>, edit tracks: Tracks) {
  lines.retain(line => tracks.all[line.track].is_long)
  for line in lines {
    if tracks.unburied_at(line.track) is none { continue }
    gap = gap_to_later_line(line, lines) else continue
    if not bundle_round(line, lines, tracks).is_empty() { tracks.bury(line.track, radius_for(gap)) }
  }
}

// Older grooves under a fill are buried too, a little beyond halfway to its next line.
fn radius_for(gap: F64) -> F64 { (gap + same_groove) / 2.0 }

// A look goes this many steps each way, which takes in two gaps.
const look_steps = 13

// Returns the lines that are side by side with the one at this point, from one side to the other.
fn side_by_side(at: Point, across: Point, tracks: Tracks) -> List<Neighbor> {
  var lines = List<Neighbor>()
  lines.reserve(2 * look_steps + 1)
  for step in -look_steps..=look_steps {
    index = tracks.on_top[nearest_site(at + across.scale(F64(step)))] else continue
    if lines.last()?.track == Int(index) { continue }
    track = tracks.all[index]
    if track.is_side_by_side(at, across) {
      lines.push(Neighbor { track: index, offset: (track.at - at).dot(across) })
    }
  }

  lines
}

fn gap_to_later_line(line: Neighbor, lines: [Neighbor]) -> F64? {
  var nearest: F64? = none
  for other in lines {
    gap = (other.offset - line.offset).abs()
    if other.track > line.track and is_fill_gap(gap) { nearest = min(gap, nearest else gap) }
  }

  nearest
}

fn is_fill_gap(gap: F64) -> Bool { same_groove < gap <= widest_gap }

// Returns the lines that no wide gap parts from this one, or none if they're too narrow for a
// bundle. That's wider than one gap, so two lines never make one.
fn bundle_round(line: Neighbor, lines: [Neighbor], tracks: Tracks) -> List<Neighbor> {
  began = tracks.all[line.track].fill_began
  members = lines.filter(other => tracks.all[other.track].time >= began)
  var low = line.offset, high = line.offset
  for other in members {
    if is_fill_gap(other.offset - high) { high = other.offset }
  }

  for other in reverse members {
    if is_fill_gap(low - other.offset) { low = other.offset }
  }

  if high - low <= widest_gap { return [] }
  members.filter(other => low - same_groove <= other.offset <= high + same_groove)
}
