// Finds where lines run side by side to make a solid fill. Each line of a fill pushes sand into the
// one before, so only the last is still a groove.
//
// The map's sites only serve to find lines. Gaps are measured between the lines themselves, or a
// fill near the limit would be buried in some places and not in others.
import ./geometry { Point, point }
import ./sites { disc, for_sites_near, nearest_site, site_count }

// In millimeters, the widest gap between the lines of a fill. It's a groove's width, and a little
// for rounding. A fill is wider than one such gap, so two lines never make one.
const widest_gap = 6.1

// Lines that are closer than this share one groove.
const same_groove = 1.0

// Lines are side by side if they part by less than this for each millimeter along them.
const steepest_parting = 1.0 / 3.0

// Lines only make a fill once each has gone on abreast of the others for this many millimeters,
// without turning back. The legs of a narrow zigzag are abreast too, but not for so long.
const shortest_line = 18.0

// A line that's made of tiny strokes may have some drawn backward. So the ball hasn't turned back
// if it loses no more than this many millimeters of its way, and stays this near its line.
const longest_backstep = 4.0
const widest_backstep = 0.3

// These are cosines. A line leads on to a place that's within 37° of its heading, or that's round a
// square corner.
const widest_lead = 0.8
const sharpest_corner = -0.1

// In millimeters. A line that bends more tightly than this on average, as a string of beads does,
// keeps turning back too. Changes of heading under 37° are only its shake.
const tightest_radius = 3.5

// A line is recorded at the sites this near it, so a look across it in 1 mm steps can't miss it.
const record_radius = 0.9

// A look goes this many steps each way, which takes in two gaps.
const look_steps = 13

// Any line within the widest gap of a point is recorded at one of these sites round it.
const within_gap: List<Int> = disc(6.5)

// At a fill's turns and corners, a line has no neighbor straight across from it. Up to this many
// millimeters between two buried stretches are buried with them. That's enough to go round a square
// corner, two gaps outside the line that's being drawn.
const longest_turn = 28.0

// The tracks of this many millimeters before a point are its own line's, and not one that it
// retraces.
const own_length = 3.0

// A line that wiggles comes back beside itself, so a point doesn't flank the tracks of this many
// millimeters before it.
const wiggle_length = 14.0

// A line that merely crosses a curve is soon past the part that runs its way. So a line only flanks
// others once it has been alongside them for this many millimeters, with no break longer than this.
const shortest_flank = 6.0
const longest_break = 3.0

// Older grooves this near a flanked line are buried with it.
const flanked_radius = 2.0

// One moment of a line's drawing. `across` is a unit vector, or zero for a dot. Times are readings
// of the ground's odometer, and lines from before `fill_began` are only a background to this one.
// `retraces` is the earlier track in the same groove, which this one hides from a look. A long
// track is on a line that's been abreast of others for long enough to be part of a fill.
data Track {
  at: Point,
  across: Point,
  time: F64,
  fill_began: F64,
  retraces: u32?,
  is_abreast: Bool = false,
  is_long: Bool = false,
  is_buried: Bool = false,
}

fn Track.is_parallel(self, across: Point) -> Bool {
  @across.cross(across).abs() < @across.dot(across).abs() * steepest_parting
}

// The track has to be level with the point, or a line that cuts across a tight curve would count
// as beside some further part of it.
fn Track.runs_beside(self, at: Point, across: Point) -> Bool {
  (heading, apart) = (point(@across.y, -@across.x), at - @at)
  @is_parallel(across)
    and heading.dot(apart).abs() <= @across.dot(apart).abs() * steepest_parting + same_groove
}

// Whether this runs the same way as an earlier track and within a gap of it, level with it or not.
fn Track.is_alongside(self, earlier: Track) -> Bool {
  apart = earlier.at - @at
  @time - earlier.time > wiggle_length
    and earlier.is_parallel(@across)
    and apart.dot(@across).abs() > same_groove
    and apart.length_squared() <= widest_gap * widest_gap
}

// A track that a look across a line has found, and how far along the look it is.
data Neighbor { track: Int, offset: F64 }

// A track that a later line has flanked, and how near it older grooves would be buried with it.
data Flank { track: u32, radius: F64 = flanked_radius }

// A part of a line, as far as the track `end`. `bend` is in radians, and counts both ways.
data Stretch { end: Int, length: F64 = 0.0, bend: F64 = 0.0 }

pub type Fills {
  // In order of time.
  tracks: List<Track> = [],

  // For each site, the latest track there, and the time of the latest that's buried, or -1.
  on_top: List<u32?> = List.filled(site_count, none),
  buried: List<F64> = List.filled(site_count, -1.0),

  // For each site, a track there that a later line has flanked, until a solid patch buries it.
  flanked: List<Flank?> = List.filled(site_count, none),

  // When the ball came alongside an open groove, and when it last was.
  alongside_since: F64 = 0.0,
  last_alongside: F64 = 0.0,
}

pub fn Fills.new() -> Fills { Fills {} }

// Whether the groove that was made at this site and time has been lost in a fill.
pub fn Fills.has_buried(self, site: Int, time: F64) -> Bool { time <= @buried[site] }

// Records a point of a line, and buries the lines beside it that are now inside a fill.
// `oldest_ground` is when the ball was last on the least recent part of the ground under it.
pub fn Fills.add(
  edit self,
  at: Point,
  across: Point,
  time: F64,
  drawing_began: F64,
  oldest_ground: F64,
) {
  retraces = @track_in_groove(at, across, time)
  var newest = Track { at, across, time, fill_began: drawing_began, retraces }
  newest.fill_began = @flank(newest, oldest_ground)
  for_sites_near(at, record_radius, site => @on_top[site] = u32(@tracks.size))
  @tracks.push(newest)

  lines = @side_by_side(at, across)
  for line in lines {
    if @unburied_at(line.track) is none { continue }
    gap = gap_to_later_line(line, lines) else continue
    band = @band_round(line, lines)
    if band.is_empty() { continue }

    // Lines that are too short for a fill of their own still make one in a solid patch.
    @flanked[nearest_site(@tracks[line.track].at)] = Flank {
      track: u32(line.track),
      radius: radius_for(gap),
    }

    for member in band { @come_abreast(member.track) }
  }

  @bury_among(lines)
}

// Notes that a track is in a band of lines. If that makes its line long enough, each earlier part
// of it may now have a fill beside it.
fn Fills.come_abreast(edit self, index: Int) {
  if @tracks[index].is_long or replace(edit @tracks[index].is_abreast, true) { return }

  // A track doesn't say which way along its line the ball went.
  heading = @tracks[index].across.perpendicular()
  for onward in [heading, -heading] {
    (behind, ahead) = (@stretch_from(index, -1, -onward), @stretch_from(index, 1, onward))
    length = behind.length + ahead.length
    if length < max(shortest_line, (behind.bend + ahead.bend) * tightest_radius) { continue }
    for i in behind.end..=ahead.end {
      if replace(edit @tracks[i].is_long, true) or i == @tracks.size - 1 { continue }
      @bury_among(@side_by_side(@tracks[i].at, @tracks[i].across))
    }
  }
}

// Follows a line back or on in time, while it's abreast of others and doesn't turn back. It may
// leave them for the length of a turn. This goes far enough to take in a short part beyond one.
fn Fills.stretch_from(self, start: Int, direction: Int, heading: Point) -> Stretch {
  var stretch = Stretch { end: start }, index = start, way = heading, course = heading
  while stretch.length < 2.0 * shortest_line {
    index += direction
    track = @tracks.get(index) else break
    if (track.time - @tracks[stretch.end].time).abs() > longest_turn { break }

    step = track.at - @tracks[stretch.end].at
    move = (track.at - @tracks[index - direction].at).normalize_or_zero()
    is_backstep = step.dot(way) >= -longest_backstep and step.cross(way).abs() <= widest_backstep
    if move.dot(way) < sharpest_corner and not is_backstep { break }
    if not track.is_abreast { continue }

    (lead, own) = (step.normalize_or_zero(), track.across.perpendicular())
    if lead.dot(own).abs() > widest_lead and lead.dot(way) > sharpest_corner {
      way = if lead.dot(own) > 0.0 { own } else { -own }
    } else if lead.dot(way) <= widest_lead {
      continue
    }

    stretch.end = index
    stretch.length += step.length()
    if way.dot(course) < widest_lead {
      stretch.bend += way.cross(course).abs().atan2(way.dot(course))
      course = way
    }
  }

  stretch
}

// Buries those of some lines side by side that are inside a fill of long ones.
fn Fills.bury_among(edit self, take lines: List<Neighbor>) {
  lines.retain(line => @tracks[line.track].is_long)
  for line in lines {
    unburied = @unburied_at(line.track) else continue
    gap = gap_to_later_line(line, lines) else continue
    if not @band_round(line, lines).is_empty() { @bury_groove(unburied, radius_for(gap)) }
  }
}

// Older grooves under a fill are buried too, a little beyond halfway to its next line.
fn radius_for(gap: F64) -> F64 { (gap + same_groove) / 2.0 }

// Returns when the fill that's being drawn was begun, which may be in an earlier drawing.
pub fn Fills.began(self) -> F64 { @tracks[@tracks.size - 1].fill_began }

// Where lines wiggle or fan out, no look straight across finds a fill's whole width. So any that
// are flanked are buried too, at each site of a patch that's solid.
pub fn Fills.bury_flanked(edit self, site: Int) {
  flank = @flanked[site].take() else return
  if @unburied_at(flank.track) is some(unburied) { @bury_groove(unburied, flank.radius) }
}

// Marks the grooves that a new track flanks, and returns when its fill began. It carries on the
// fill of any line alongside it, if it takes in ground which that fill hadn't reached.
fn Fills.flank(edit self, newest: Track, oldest_ground: F64) -> F64 {
  middle = nearest_site(newest.at)
  var began = newest.fill_began
  for offset in within_gap {
    index = @on_top[middle + offset] else continue
    track = @tracks[index]
    if oldest_ground < track.fill_began < began and newest.is_alongside(track) {
      began = track.fill_began
    }

    if track.is_buried or not newest.is_alongside(track) { continue }
    if newest.time - @last_alongside > longest_break { @alongside_since = newest.time }
    @last_alongside = newest.time
    if newest.time - @alongside_since > shortest_flank {
      @flanked[middle + offset] = Flank { track: index }
    }
  }

  began
}

// This looks a step each way along the line, since the line itself has hidden what's behind it.
fn Fills.track_in_groove(self, at: Point, across: Point, time: F64) -> u32? {
  for ahead in [at + across.perpendicular(), at - across.perpendicular()] {
    index = @on_top[nearest_site(ahead)] else continue
    track = @tracks[index]
    if time - track.time > own_length
        and (track.at - at).dot(across).abs() <= same_groove
        and track.runs_beside(ahead, across) {
      return index
    }
  }

  none
}

// Returns the lines that run the same way as the one at this point, from one side to the other.
fn Fills.side_by_side(self, at: Point, across: Point) -> List<Neighbor> {
  var lines = List<Neighbor>()
  lines.reserve(2 * look_steps + 1)
  for step in -look_steps..=look_steps {
    index = @on_top[nearest_site(at + across.scale(F64(step)))] else continue
    if lines.last()?.track == Int(index) { continue }
    track = @tracks[index]
    if track.runs_beside(at, across) {
      lines.push(Neighbor { track: index, offset: (track.at - at).dot(across) })
    }
  }

  lines
}

fn gap_to_later_line(line: Neighbor, lines: [Neighbor]) -> F64? {
  var nearest: F64? = none
  for other in lines {
    gap = (other.offset - line.offset).abs()
    if other.track > line.track and is_fill_gap(gap) { nearest = min(gap, nearest else gap) }
  }

  nearest
}

fn is_fill_gap(gap: F64) -> Bool { same_groove < gap <= widest_gap }

// Returns the lines that no wide gap parts from this one, or none if they're too narrow for a fill.
fn Fills.band_round(self, line: Neighbor, lines: [Neighbor]) -> List<Neighbor> {
  began = @tracks[line.track].fill_began
  members = lines.filter(other => @tracks[other.track].time >= began)
  var low = line.offset, high = line.offset
  for other in members {
    if is_fill_gap(other.offset - high) { high = other.offset }
  }

  for other in reverse members {
    if is_fill_gap(low - other.offset) { low = other.offset }
  }

  if high - low <= widest_gap { return [] }
  members.filter(other => low - same_groove <= other.offset <= high + same_groove)
}

// Returns a track, or else the one that it retraces, if that isn't buried yet.
fn Fills.unburied_at(self, index: Int) -> Int? {
  if not @tracks[index].is_buried { return index }
  under = try @tracks[index].retraces
  if @tracks[under].is_buried { none } else { Int(under) }
}

// A groove that was drawn more than once has different turns each time.
fn Fills.bury_groove(edit self, top: Int, radius: F64) {
  var index = top
  loop {
    @bury_with_turns(index, radius)
    index = @unburied_at(index) else return
  }
}

fn Fills.bury_with_turns(edit self, index: Int, radius: F64) {
  for i in @end_of_turn(index, -1)..=@end_of_turn(index, 1) {
    edit track = @tracks[i]
    track.is_buried = true
    for_sites_near(track.at, radius, site => @buried[site] = max(@buried[site], track.time))
  }
}

// Returns the next buried track in one direction, if it's only a turn away, and otherwise `start`.
fn Fills.end_of_turn(self, start: Int, direction: Int) -> Int {
  var index = start
  loop {
    index += direction
    track = @tracks.get(index) else return start
    if (track.time - @tracks[start].time).abs() > longest_turn { return start }
    if track.is_buried { return index }
  }
}
