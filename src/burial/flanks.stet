// Finds fills of short or wiggly lines, where no look straight across takes in a fill's whole
// width. A later line flanks a track if it runs the same way within a gap of it, level with it or
// not. A flanked track is buried once it's in a solid patch.
import ../geometry { Point, center }
import ../sites { disc, map_side, nearest_site, site_count }
import ./rolled { Rolled }
import ./tracks { Track, Tracks, same_groove, widest_gap }

// A line that wiggles comes back beside itself, so a point doesn't flank the tracks of this many
// millimeters before it.
const wiggle_length = 14.0

fn flanks(later: Track, earlier: Track) -> Bool {
  apart = earlier.at - later.at
  later.time - earlier.time > wiggle_length
    and earlier.is_parallel(later.across)
    and apart.dot(later.across).abs() > same_groove
    and apart.length_squared() <= widest_gap * widest_gap
}

// A track that's been flanked, and how near it older grooves would be buried with it.
pub data Flanked { track: u32, radius: F64 = 2.0 }

pub type Flanks {
  // For each site, a track there that's waiting for a solid patch to bury it.
  flanked: List<Flanked?> = List.filled(site_count, none),

  // When the ball began to flank open grooves, and when it last did.
  flanking_since: F64 = 0.0,
  last_flanking: F64 = 0.0,

  // Where and when the ball was, as it last looked for solid patches.
  looked_from: Point = center,
  looked_at: F64 = 0.0,
}

pub fn Flanks.new() -> Flanks { Flanks {} }

pub fn Flanks.mark(edit self, site: Int, flanked: Flanked) { @flanked[site] = flanked }

// Any line within the widest gap of a point is recorded at one of these sites round it.
const within_gap: List<Int> = disc(6.5)

// A line that merely crosses a curve is soon past the part that runs its way. So a line only counts
// once it has flanked others for this many millimeters, with no break longer than this.
const shortest_flank = 6.0
const longest_break = 3.0

// Marks the grooves that a new track flanks. It also makes the track a part of their fill, which
// may be from an earlier drawing, if it takes in ground that the fill hadn't reached.
// `oldest_ground` is when the ball was last on the least recent part of the ground under it.
pub fn Flanks.add(edit self, edit newest: Track, oldest_ground: F64, tracks: Tracks) {
  middle = nearest_site(newest.at)
  for offset in within_gap {
    index = tracks.on_top[middle + offset] else continue
    track = tracks.all[index]
    if oldest_ground < track.fill_began < newest.fill_began and flanks(newest, track) {
      newest.fill_began = track.fill_began
    }

    if track.is_buried or not flanks(newest, track) { continue }
    if newest.time - @last_flanking > longest_break { @flanking_since = newest.time }
    @last_flanking = newest.time
    if newest.time - @flanking_since > shortest_flank {
      @mark(middle + offset, Flanked { track: index })
    }
  }
}

// A solid patch is 18 mm across, which a pair of lines can't make, even where another crosses it.
// Such patches are looked for all round the ball, each time that it has rolled this many
// millimeters. One buries the flanked tracks in it, and just round it.
const patch: List<Int> = disc(9.0)
const round_patch: List<Int> = disc(11.0)
const patch_middles = [(9, 0), (6, 6), (0, 9), (-6, 6), (-9, 0), (-6, -6), (0, -9), (6, -6)]
const patch_spacing = 4.0

// This looks round a place behind the ball, since the ground ahead of it isn't solid yet.
pub fn Flanks.bury_in_patches(edit self, newest: Track, rolled: Rolled, edit tracks: Tracks) {
  if newest.time - @looked_at < patch_spacing { return }
  site = nearest_site(replace(edit @looked_from, newest.at))
  @looked_at = newest.time
  for (x, y) in patch_middles {
    middle = site + y * map_side + x
    if not rolled.is_solid(middle, patch, newest.fill_began) { continue }
    for offset in round_patch {
      flanked = @flanked[middle + offset].take() else continue
      tracks.bury(flanked.track, flanked.radius)
    }
  }
}
