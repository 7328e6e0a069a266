// The planner's map of the table: which ground the ball has rolled over, and which it still will.
// It has a site at each whole millimeter, in rows from the bottom left.
import ./fills { Fills }
import ./geometry { Point, center, distance, drawing_radius, point }

// There's a margin round the drawings, so that no look around a site leaves the map.
pub const map_side = 440
pub const site_count = map_side * map_side

// In millimeters, half the width of a groove in flat sand.
const groove_radius = 3.0

// Routes go this far out, so that they can reach every site beside a stroke on the edge.
const route_radius = drawing_radius + 1.0

// Ground counts as covered if all of these are. They stop 0.76 mm short of a groove's edge, so
// that every later stroke has an unbroken line of covered sites along it.
const under_ball: List<Int> = disc(5)

// Ground beside a line is solid if all of a patch there has been rolled over. Both patches are
// wider than a groove, so a mere crossing doesn't count. Their middles are this many millimeters
// from the line.
const small_patch: List<Int> = disc(17)
const large_patch: List<Int> = disc(49)
const patch_distance = 5.0

// Lines side by side make a fill in a solid patch 18 mm across, which a pair of them can't make,
// even where another crosses it. Such patches are looked for all round the ball, each time that it
// has rolled this many millimeters. One buries the flanked lines in it, and just round it.
const fill_patch: List<Int> = disc(81)
const round_fill_patch: List<Int> = disc(121)
const fill_patch_middles = [(9, 0), (6, 6), (0, 9), (-6, 6), (-9, 0), (-6, -6), (0, -9), (6, -6)]
const fill_patch_spacing = 4.0

// A ball has left a site behind once it has rolled this many millimeters past it.
const passing_length = groove_radius + 1.5

// Returns the offsets of the sites in a disc, with the furthest first.
pub fn disc(radius_squared: Int) -> List<Int> {
  radius = radius_squared.isqrt()
  var offsets = List<(Int, Int)>()
  for y in -radius..=radius {
    for x in -radius..=radius {
      if x * x + y * y <= radius_squared { offsets.push((x, y)) }
    }
  }

  offsets.sorted_by(((x, y)) => -x * x - y * y).map(((x, y)) => y * map_side + x)
}

pub fn site_point(site: Int) -> Point {
  point(F64(site % map_side - map_side / 2), F64(site / map_side - map_side / 2))
}

pub fn nearest_site(at: Point) -> Int { line_below(at.y + 0.5) * map_side + line_below(at.x + 0.5) }

fn line_below(mm: F64) -> Int {
  (mm + F64(map_side / 2)).floor().to_int(0, map_side - 1) else panic("strokes are on the table")
}

pub fn for_sites_near(at: Point, radius: F64, visit: fn(Int)) {
  for row in line_below(at.y - radius)..=line_below(at.y + radius) {
    for column in line_below(at.x - radius)..=line_below(at.x + radius) {
      offset = point(F64(column - map_side / 2), F64(row - map_side / 2)) - at
      if offset.length_squared() <= radius * radius { visit(row * map_side + column) }
    }
  }
}

const sites_in_reach: List<Bool> = List.filled_by(site_count, site => {
  site_point(site).length_squared() <= route_radius * route_radius
})

pub fn is_in_reach(site: Int) -> Bool { sites_in_reach[site] }

// The way that lines run, to the nearest of the map's directions, so that a route can go straight
// across them. `near` leads to a site just beside a line, and `far` to one beyond its groove.
table Grain  | x: F64 | y: F64 | near: Int    | far: Int {
  east       | 1.0    | 0.0    | 2 * map_side | 5 * map_side
  north_east | 0.707  | 0.707  | map_side - 1 | 4 * (map_side - 1)
  north      | 0.0    | 1.0    | 2            | 5
  north_west | -0.707 | 0.707  | map_side + 1 | 4 * (map_side + 1)
}

fn Grain.length_along(self, step: Point) -> F64 { step.dot(point(@x, @y)).abs() }

// One moment of a groove's cutting: the site under the ball, and the middles of the patches on its
// left and right. Times here are readings of the ground's odometer.
pub data Pass { site: u32, sides: [u32; 2], time: F64, drawing_began: F64 }

pub type Ground {
  // For each site, how many promised passes will roll over it, and how many of the sites under a
  // ball there have any.
  promised: List<u32> = List.filled(site_count, u32(0)),
  covered_under_ball: List<u8> = List.filled(site_count, u8(0)),

  // For each site, the way that the last promised line over it runs, and that line's drawing.
  grain: List<Grain?> = List.filled(site_count, none),
  grain_drawing: List<Int> = List.filled(site_count, -1),

  // When each site was last rolled over, or -1.
  rolled: List<F64> = List.filled(site_count, -1.0),

  fills: Fills = Fills(),
  odometer: F64 = 0.0,
  ball: Point = center,
  drawing_began: F64 = 0.0,

  // Where and when the ball was, as it last looked for a fill's patches.
  looked_from: Point = center,
  looked_at: F64 = 0.0,
}

pub fn Ground.new() -> Ground { Ground {} }

pub fn Ground.begin_drawing(edit self) { @drawing_began = @odometer }

// Records that a stroke will take the ball over this point.
pub fn Ground.promise(edit self, at: Point) {
  for_sites_near(at, groove_radius, site => {
    @promised[site] += 1
    if @promised[site] == 1 {
      for offset in under_ball { @covered_under_ball[site + offset] += 1 }
    }
  })
}

// Records which way a promised line runs. Later lines replace the grain of earlier ones.
pub fn Ground.lay_grain(edit self, points: [Point], drawing: Int) {
  for i in 1..points.size {
    step = points[i] - points[i - 1]
    grain = Grain.all.max_by(grain => grain.length_along(step)) else panic("there are four")
    for_sites_near(points[i], groove_radius, site => {
      @grain[site] = grain
      @grain_drawing[site] = drawing
    })
  }
}

// Returns the number of the last drawing that has a line over a place, or -1.
pub fn Ground.last_drawing_over(self, at: Point) -> Int { @grain_drawing[nearest_site(at)] }

// Returns how far a step from a site runs along the lines of a fill or a wipe that's still to come.
// Their outermost line doesn't count, since it has no ripples beyond it, and nor do lines that
// merely cross.
pub fn Ground.length_along_grain(self, site: Int, step: Point) -> F64 {
  grain = @grain[site] else return 0.0
  is_inside = [site + grain.near, site - grain.near].all(side => @is_covered_later(side))
    and [site + grain.far, site - grain.far].any(side => {
      @is_covered_later(side) and @grain[side] == grain
    })

  if is_inside { grain.length_along(step) } else { 0.0 }
}

// Takes back one call of `promise` for this point.
pub fn Ground.release(edit self, at: Point) {
  for_sites_near(at, groove_radius, site => {
    @promised[site] -= 1
    if @promised[site] == 0 {
      for offset in under_ball { @covered_under_ball[site + offset] -= 1 }
    }
  })
}

// Whether later strokes will roll over the mark that the ball would leave at this site.
pub fn Ground.is_covered_later(self, site: Int) -> Bool {
  Int(@covered_under_ball[site]) == under_ball.size
}

// `heading` points along the line, either way.
pub fn Ground.roll(edit self, at: Point, heading: Point) -> Pass {
  @odometer += distance(@ball, at)
  @ball = at
  time = @odometer
  var oldest = time
  for_sites_near(at, groove_radius, site => oldest = min(oldest, replace(edit @rolled[site], time)))
  across = point(heading.y, -heading.x).normalize_or_zero()
  @fills.add(at, across, time, @drawing_began, oldest)
  if time - @looked_at >= fill_patch_spacing { @bury_in_patches() }

  aside = across.scale(patch_distance)
  sides = [u32(nearest_site(at + aside)), u32(nearest_site(at - aside))]
  Pass { site: u32(nearest_site(at)), sides, time, drawing_began: @drawing_began }
}

// This looks round a place behind the ball, since the ground ahead of it isn't solid yet.
fn Ground.bury_in_patches(edit self) {
  site = nearest_site(replace(edit @looked_from, @ball))
  @looked_at = @odometer
  for (x, y) in fill_patch_middles {
    middle = site + y * map_side + x
    if not @is_solid(middle, fill_patch, @fills.began()) { continue }
    for offset in round_fill_patch { @fills.bury_flanked(middle + offset) }
  }
}

// Whether a groove has been lost, in a fill or under a solid patch of later strokes of any shape.
// The ball would leave a new mark if it went that way again.
pub fn Ground.is_buried(self, pass: Pass) -> Bool {
  if @fills.has_buried(pass.site, pass.time) { return true }
  @is_rolled_over(pass) and pass.sides.all(side => @is_solid(side, large_patch, pass.time))
}

// Whether a groove has been rolled over where lines crowd together, in its own drawing or later.
pub fn Ground.is_worn(self, pass: Pass) -> Bool {
  @is_rolled_over(pass) and pass.sides.any(side => @is_solid(side, small_patch, pass.drawing_began))
}

fn Ground.is_rolled_over(self, pass: Pass) -> Bool {
  @rolled[pass.site] > pass.time + passing_length
}

fn Ground.is_solid(self, middle: Int, patch: [Int], since: F64) -> Bool {
  patch.all(offset => @rolled[middle + offset] >= since)
}
