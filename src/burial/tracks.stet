// The record of the lines that have been drawn, in which fills are looked for. A track is one point
// of a line.
//
// The map's sites only serve to find tracks. Gaps are measured between the lines themselves, or a
// fill near the limit would be buried in some places and not in others.
import ../geometry { Point, point }
import ../sites { for_sites_near, nearest_site, site_count }

// In millimeters, the widest gap between the lines of a fill. It's a groove's width, and a little
// for rounding.
pub const widest_gap = 6.1

// Lines that are closer than this share one groove.
pub const same_groove = 1.0

// Lines run the same way if they part by less than this for each millimeter along them.
const steepest_parting = 1.0 / 3.0

// At a fill's turns and corners, a line has no neighbor straight across from it. Up to this many
// millimeters between two buried stretches are buried with them. That's enough to go round a square
// corner, two gaps outside the line that's being drawn.
pub const longest_turn = 28.0

pub data Track {
  at: Point,
  across: Point,  // A unit vector, or zero for a dot.
  time: F64,

  // Lines from before this time are only a background to this one, and no part of its fill.
  fill_began: F64,

  // The earlier track in the same groove, which this one hides on the map.
  retraces: u32?,

  // Whether it's in a bundle, and whether its line has stayed in one for long enough to be a fill.
  is_bundled: Bool = false,
  is_long: Bool = false,
  is_buried: Bool = false,
}

pub fn Track.is_parallel(self, across: Point) -> Bool {
  @across.cross(across).abs() < @across.dot(across).abs() * steepest_parting
}

// Side by side is parallel and level, or a line that cuts across a tight curve would count as next
// to some further part of it.
pub fn Track.is_side_by_side(self, at: Point, across: Point) -> Bool {
  (heading, apart) = (point(@across.y, -@across.x), at - @at)
  @is_parallel(across)
    and heading.dot(apart).abs() <= @across.dot(apart).abs() * steepest_parting + same_groove
}

pub type Tracks {
  // In order of time.
  pub all: List<Track> = [],

  // For each site, the latest track there, and the time of the latest that's buried, or -1.
  pub readonly on_top: List<u32?> = List.filled(site_count, none),
  buried: List<F64> = List.filled(site_count, -1.0),
}

pub fn Tracks.new() -> Tracks { Tracks {} }

// Returns the track for the ball's next point, without recording it.
pub fn Tracks.next_track(self, at: Point, across: Point, time: F64, drawing_began: F64) -> Track {
  Track { at, across, time, fill_began: drawing_began, retraces: @retraced(at, across, time) }
}

// The tracks of this many millimeters before a point are its own line's, and not one that it
// retraces.
const own_length = 3.0

// This looks a step each way along the line, since the line itself has hidden what's behind it.
fn Tracks.retraced(self, at: Point, across: Point, time: F64) -> u32? {
  for ahead in [at + across.perpendicular(), at - across.perpendicular()] {
    index = @on_top[nearest_site(ahead)] else continue
    track = @all[index]
    if time - track.time > own_length
        and (track.at - at).dot(across).abs() <= same_groove
        and track.is_side_by_side(ahead, across) {
      return index
    }
  }

  none
}

// A line is recorded at the sites this near it, so a look across it in 1 mm steps can't miss it.
const record_radius = 0.9

pub fn Tracks.push(edit self, track: Track) {
  for_sites_near(track.at, record_radius, site => @on_top[site] = u32(@all.size))
  @all.push(track)
}

// Whether the groove that was made at this site and time has been lost in a fill.
pub fn Tracks.has_buried(self, site: Int, time: F64) -> Bool { time <= @buried[site] }

// Returns a track, or else the one that it retraces, if that isn't buried yet.
pub fn Tracks.unburied_at(self, index: Int) -> Int? {
  if not @all[index].is_buried { return index }
  under = try @all[index].retraces
  if @all[under].is_buried { none } else { Int(under) }
}

// Buries a track of a fill, with any turn that leads from it to another buried one, and the older
// grooves within a radius of those. A groove that was drawn more than once has different turns each
// time.
pub fn Tracks.bury(edit self, top: Int, radius: F64) {
  var index = top
  while @unburied_at(index) is some(unburied) {
    index = unburied
    for i in @end_of_turn(index, -1)..=@end_of_turn(index, 1) {
      edit track = @all[i]
      track.is_buried = true
      for_sites_near(track.at, radius, site => @buried[site] = max(@buried[site], track.time))
    }
  }
}

// Returns the next buried track in one direction, if it's only a turn away, and otherwise `start`.
fn Tracks.end_of_turn(self, start: Int, direction: Int) -> Int {
  var index = start
  loop {
    index += direction
    track = @all.get(index) else return start
    if (track.time - @all[start].time).abs() > longest_turn { return start }
    if track.is_buried { return index }
  }
}
