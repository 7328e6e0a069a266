// Finds where lines run side by side to make a solid fill. Each line of a fill pushes sand into the
// one before, so only the last is still a groove.
//
// The map's sites only serve to find lines. Gaps are measured between the lines themselves, or a
// fill near the limit would be buried in some places and not in others.
import ./geometry { Point, point }
import ./ground { for_sites_near, nearest_site, site_count }

// In millimeters, the widest gap between the lines of a fill. It's a groove's width, and a little
// for rounding. A fill is wider than one such gap, so two lines never make one.
const widest_gap = 6.1

// Lines that are closer than this share one groove.
const same_groove = 1.0

// Lines are side by side if they part by less than this for each millimeter along them.
const steepest_parting = 1.0 / 3.0

// A line is recorded at the sites this near it, so a look across it in 1 mm steps can't miss it.
const record_radius = 0.9

// A look goes this many steps each way, which takes in two gaps.
const look_steps = 13

// At a fill's turns and corners, a line has no neighbor straight across from it. Up to this many
// millimeters between two buried stretches are buried with them. That's enough to go round a square
// corner, two gaps outside the line that's being drawn.
const longest_turn = 28.0

// The tracks of this many millimeters before a point are its own line's, and not one that it
// retraces.
const own_length = 3.0

// One moment of a line's drawing. `across` is a unit vector, or zero for a dot. Times are readings
// of the ground's odometer, and lines from before `fill_began` are only a background to this one.
// `retraces` is the earlier track in the same groove, which this one hides from a look.
data Track {
  at: Point,
  across: Point,
  time: F64,
  fill_began: F64,
  retraces: u32?,
  buried_at: F64? = none,
}

fn Track.is_buried(self) -> Bool { @buried_at is not none }

// The track has to be level with the point, or a line that cuts across a tight curve would count
// as beside some further part of it.
fn Track.runs_beside(self, at: Point, across: Point) -> Bool {
  (heading, apart) = (point(@across.y, -@across.x), at - @at)
  heading.dot(across).abs() < @across.dot(across).abs() * steepest_parting
    and heading.dot(apart).abs() <= @across.dot(apart).abs() * steepest_parting + same_groove
}

// A track that a look across a line has found, and how far along the look it is.
data Neighbor { track: Int, offset: F64 }

pub type Fills {
  // In order of time.
  tracks: List<Track> = [],

  // For each site, the latest track there, and the time of the latest that's buried, or -1.
  on_top: List<u32?> = List.filled(site_count, none),
  buried: List<F64> = List.filled(site_count, -1.0),
}

pub fn Fills.new() -> Fills { Fills {} }

// Whether the groove that was made at this site and time has been lost in a fill.
pub fn Fills.has_buried(self, site: Int, time: F64) -> Bool { time <= @buried[site] }

// Records a point of a line, and buries the lines beside it that are now inside a fill.
pub fn Fills.add(edit self, at: Point, across: Point, time: F64, drawing_began: F64) {
  newest = @tracks.size
  retraces = @track_in_groove(at, across, time)
  @tracks.push(Track { at, across, time, fill_began: drawing_began, retraces })
  for_sites_near(at, record_radius, site => @on_top[site] = u32(newest))

  lines = @side_by_side(at, across)
  if lines.first_where(line => @is_carried_on(line, lines, drawing_began)) is some(line) {
    @tracks[newest].fill_began = @tracks[line.track].fill_began
  }

  for line in lines {
    unburied = @unburied_at(line.track) else continue
    gap = gap_to_later_line(line, lines) else continue

    // Older grooves under the fill go too, a little beyond halfway to the next line.
    if @fill_width(line, lines) > widest_gap {
      @bury_groove(unburied, (gap + same_groove) / 2.0, time)
    }
  }
}

// This looks a step each way along the line, since the line itself has hidden what's behind it.
fn Fills.track_in_groove(self, at: Point, across: Point, time: F64) -> u32? {
  for ahead in [at + across.perpendicular(), at - across.perpendicular()] {
    index = @on_top[nearest_site(ahead)] else continue
    track = @tracks[index]
    if time - track.time > own_length
        and (track.at - at).dot(across).abs() <= same_groove
        and track.runs_beside(ahead, across) {
      return index
    }
  }

  none
}

// Returns the lines that run the same way as the one at this point, from one side to the other.
fn Fills.side_by_side(self, at: Point, across: Point) -> List<Neighbor> {
  var lines = List<Neighbor>()
  lines.reserve(2 * look_steps + 1)
  for step in -look_steps..=look_steps {
    index = @on_top[nearest_site(at + across.scale(F64(step)))] else continue
    if lines.last()?.track == Int(index) { continue }
    track = @tracks[index]
    if track.runs_beside(at, across) {
      lines.push(Neighbor { track: index, offset: (track.at - at).dot(across) })
    }
  }

  lines
}

// Whether an earlier drawing left this line as a groove, and the newest one has been added beside
// it with nothing beyond. The two then belong to one fill.
fn Fills.is_carried_on(self, line: Neighbor, lines: [Neighbor], drawing_began: F64) -> Bool {
  track = @tracks[line.track]
  if track.time >= drawing_began or not is_fill_gap(line.offset.abs()) { return false }
  if track.buried_at is some(time) and time <= drawing_began { return false }
  not lines.any(other => other.offset * line.offset < 0.0 and is_fill_gap(other.offset.abs()))
}

fn gap_to_later_line(line: Neighbor, lines: [Neighbor]) -> F64? {
  var nearest: F64? = none
  for other in lines {
    gap = (other.offset - line.offset).abs()
    if other.track > line.track and is_fill_gap(gap) { nearest = min(gap, nearest else gap) }
  }

  nearest
}

fn is_fill_gap(gap: F64) -> Bool { same_groove < gap <= widest_gap }

// Returns the distance between the outermost lines that no wide gap parts from this one.
fn Fills.fill_width(self, line: Neighbor, lines: [Neighbor]) -> F64 {
  began = @tracks[line.track].fill_began
  members = lines.filter(other => @tracks[other.track].time >= began)
  var low = line.offset, high = line.offset
  for other in members {
    if is_fill_gap(other.offset - high) { high = other.offset }
  }

  for other in reverse members {
    if is_fill_gap(low - other.offset) { low = other.offset }
  }

  high - low
}

// Returns a track, or else the one that it retraces, if that isn't buried yet.
fn Fills.unburied_at(self, index: Int) -> Int? {
  if not @tracks[index].is_buried() { return index }
  under = try @tracks[index].retraces
  if @tracks[under].is_buried() { none } else { Int(under) }
}

// A groove that was drawn more than once has different turns each time.
fn Fills.bury_groove(edit self, top: Int, radius: F64, now: F64) {
  var index = top
  loop {
    @bury_with_turns(index, radius, now)
    index = @unburied_at(index) else return
  }
}

fn Fills.bury_with_turns(edit self, index: Int, radius: F64, now: F64) {
  for i in @end_of_turn(index, -1)..=@end_of_turn(index, 1) {
    edit track = @tracks[i]
    track.buried_at = track.buried_at else now
    for_sites_near(track.at, radius, site => @buried[site] = max(@buried[site], track.time))
  }
}

// Returns the next buried track in one direction, if it's only a turn away, and otherwise `start`.
fn Fills.end_of_turn(self, start: Int, direction: Int) -> Int {
  var index = start
  loop {
    index += direction
    track = @tracks.get(index) else return start
    if (track.time - @tracks[start].time).abs() > longest_turn { return start }
    if track.is_buried() { return index }
  }
}
