// The ground that the ball has rolled over, and which of its grooves are buried.
import ./fills { Fills }
import ./geometry { Point, center, distance, point }
import ./sites { disc, for_sites_near, groove_radius, map_side, nearest_site, site_count }

// Ground beside a line is solid if all of a patch there has been rolled over. Both patches are
// wider than a groove, so a mere crossing doesn't count. Their middles are this many millimeters
// from the line.
const small_patch: List<Int> = disc(4.2)
const large_patch: List<Int> = disc(7.0)
const patch_distance = 5.0

// Lines side by side make a fill in a solid patch 18 mm across, which a pair of them can't make,
// even where another crosses it. Such patches are looked for all round the ball, each time that it
// has rolled this many millimeters. One buries the flanked lines in it, and just round it.
const fill_patch: List<Int> = disc(9.0)
const round_fill_patch: List<Int> = disc(11.0)
const fill_patch_middles = [(9, 0), (6, 6), (0, 9), (-6, 6), (-9, 0), (-6, -6), (0, -9), (6, -6)]
const fill_patch_spacing = 4.0

// A ball has left a site behind once it has rolled this many millimeters past it.
const passing_length = groove_radius + 1.5

// One moment of a groove's cutting: the site under the ball, and the middles of the patches on its
// left and right. Times here are readings of the ground's odometer.
pub data Pass { site: u32, sides: [u32; 2], time: F64, drawing_began: F64 }

pub type Ground {
  // When each site was last rolled over, or -1.
  rolled: List<F64> = List.filled(site_count, -1.0),

  fills: Fills = Fills(),
  odometer: F64 = 0.0,
  ball: Point = center,
  drawing_began: F64 = 0.0,

  // Where and when the ball was, as it last looked for a fill's patches.
  looked_from: Point = center,
  looked_at: F64 = 0.0,
}

pub fn Ground.new() -> Ground { Ground {} }

pub fn Ground.begin_drawing(edit self) { @drawing_began = @odometer }

// `heading` points along the line, either way.
pub fn Ground.roll(edit self, at: Point, heading: Point) -> Pass {
  @odometer += distance(@ball, at)
  @ball = at
  time = @odometer
  var oldest = time
  for_sites_near(at, groove_radius, site => oldest = min(oldest, replace(edit @rolled[site], time)))
  across = point(heading.y, -heading.x).normalize_or_zero()
  @fills.add(at, across, time, @drawing_began, oldest)
  if time - @looked_at >= fill_patch_spacing { @bury_in_patches() }

  aside = across.scale(patch_distance)
  sides = [u32(nearest_site(at + aside)), u32(nearest_site(at - aside))]
  Pass { site: u32(nearest_site(at)), sides, time, drawing_began: @drawing_began }
}

// This looks round a place behind the ball, since the ground ahead of it isn't solid yet.
fn Ground.bury_in_patches(edit self) {
  site = nearest_site(replace(edit @looked_from, @ball))
  @looked_at = @odometer
  for (x, y) in fill_patch_middles {
    middle = site + y * map_side + x
    if not @is_solid(middle, fill_patch, @fills.began()) { continue }
    for offset in round_fill_patch { @fills.bury_flanked(middle + offset) }
  }
}

// Whether a groove has been lost, in a fill or under a solid patch of later strokes of any shape.
// The ball would leave a new mark if it went that way again.
pub fn Ground.is_buried(self, pass: Pass) -> Bool {
  if @fills.has_buried(pass.site, pass.time) { return true }
  @is_rolled_over(pass) and pass.sides.all(side => @is_solid(side, large_patch, pass.time))
}

// Whether a groove has been rolled over where lines crowd together, in its own drawing or later.
pub fn Ground.is_worn(self, pass: Pass) -> Bool {
  @is_rolled_over(pass) and pass.sides.any(side => @is_solid(side, small_patch, pass.drawing_began))
}

fn Ground.is_rolled_over(self, pass: Pass) -> Bool {
  @rolled[pass.site] > pass.time + passing_length
}

fn Ground.is_solid(self, middle: Int, patch: [Int], since: F64) -> Bool {
  patch.all(offset => @rolled[middle + offset] >= since)
}
