// The grooves that the ball has made, and which of them are buried. A route may go back along an
// open groove, but along a buried one it would leave a new mark.
//
// Each line of a fill pushes sand into the one before, so only the last is still a groove. In all,
// a groove gets buried in four ways:
// 1. In a fill of long lines. It's in a *bundle* of three or more lines side by side, which have
//    gone on so for 18 mm, and a later one is next to it (bundles.stet).
// 2. In a fill of short or wiggly lines. A later line *flanks* it, by running the same way nearby,
//    and it's in a solid patch 18 mm across (flanks.stet).
// 3. Along with the lines of either kind of fill. It's an older groove under them, or a short turn
//    between two of them (`Tracks.bury`, in tracks.stet).
// 4. Under later strokes of any shape, which have rolled over it and a solid patch on each side
//    (`Grooves.is_buried`, below).
//
// In this folder, a time is a reading of the odometer, which counts the ball's millimeters.
import ../geometry { Point, center, distance, point }
import ../sites { disc, groove_radius, nearest_site }
import ./bundles
import ./flanks { Flanks }
import ./rolled { Rolled }
import ./tracks { Tracks }

// Ground beside a line is solid if all of a patch there has been rolled over. Both patches are
// wider than a groove, so a mere crossing doesn't count. Their middles are this many millimeters
// from the line.
const wearing_patch: List<Int> = disc(4.2)
const burying_patch: List<Int> = disc(7.0)
const patch_distance = 5.0

// A ball has left a site behind once it has rolled this many millimeters past it.
const passing_length = groove_radius + 1.5

// One point of a groove: the site that was under the ball, and the middles of the patches on its
// left and right.
pub data Imprint { site: u32, sides: [u32; 2], time: F64, drawing_began: F64 }

pub type Grooves {
  rolled: Rolled = Rolled(),
  tracks: Tracks = Tracks(),
  flanks: Flanks = Flanks(),
  odometer: F64 = 0.0,
  ball: Point = center,
  drawing_began: F64 = 0.0,
}

pub fn Grooves.new() -> Grooves { Grooves {} }

pub fn Grooves.begin_drawing(edit self) { @drawing_began = @odometer }

// Takes the ball to the next point of a line, and buries what's now inside a fill. `heading` points
// along the line, either way.
pub fn Grooves.roll(edit self, at: Point, heading: Point) -> Imprint {
  @odometer += distance(@ball, at)
  @ball = at
  (time, across) = (@odometer, point(heading.y, -heading.x).normalize_or_zero())
  oldest_ground = @rolled.roll(at, time)

  var track = @tracks.next_track(at, across, time, @drawing_began)
  @flanks.add(edit track, oldest_ground, @tracks)
  @tracks.push(track)
  bundles.bury_across(at, across, edit @tracks, edit @flanks)
  @flanks.bury_in_patches(track, @rolled, edit @tracks)

  aside = across.scale(patch_distance)
  sides = [u32(nearest_site(at + aside)), u32(nearest_site(at - aside))]
  Imprint { site: u32(nearest_site(at)), sides, time, drawing_began: @drawing_began }
}

pub fn Grooves.is_buried(self, imprint: Imprint) -> Bool {
  if @tracks.has_buried(imprint.site, imprint.time) { return true }
  @is_rolled_over(imprint)
    and imprint.sides.all(side => @rolled.is_solid(side, burying_patch, imprint.time))
}

// Whether a groove has been rolled over where lines crowd together, in its own drawing or later.
// It may still be open, but routes prefer another way.
pub fn Grooves.is_worn(self, imprint: Imprint) -> Bool {
  @is_rolled_over(imprint)
    and imprint.sides.any(side => @rolled.is_solid(side, wearing_patch, imprint.drawing_began))
}

fn Grooves.is_rolled_over(self, imprint: Imprint) -> Bool {
  @rolled.time_at(imprint.site) > imprint.time + passing_length
}
