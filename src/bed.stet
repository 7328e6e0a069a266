// The sand: one byte of height for each cell, and what the ball does to the cells under it.
import ./geometry { Point, point }

pub const cells_per_mm = 2
pub const levels_per_mm = 40

// The bed is a square of cells in rows, from the bottom left. The table's center is the middle of
// the cell whose row and column are both side / 2.
pub const side = 880
pub const cell_count = side * side

pub const flat_level = 64

// In cells, so the ball is 12 mm across. Its lowest point is 0.8 mm below flat sand, which makes a
// groove 6 mm wide.
pub const ball_radius = 12
const ball_bottom = 32

// Sand that's been disturbed slides until neighbors differ by this many levels, which is 31°.
const repose = 12

// The ball's position is kept to a quarter of a cell, or slanted grooves would be jagged.
const phases = 4

type Coordinate = Int where ball_radius * phases <= it < (side - ball_radius - 1) * phases

// Where the ball is, in quarters of a cell.
pub data Spot { x: Coordinate, y: Coordinate }

pub fn Spot.nearest(at: Point) -> Spot { Spot { x: coordinate(at.x), y: coordinate(at.y) } }

fn coordinate(mm: F64) -> Coordinate {
  quarters = mm * F64(cells_per_mm * phases) + F64(side / 2 * phases) + 0.5
  quarters.floor().to_int() else panic("the ball is within the arm's reach")
}

// The offsets are from the ball, in quarters of a cell.
fn is_under_ball(dx: Int, dy: Int) -> Bool {
  dx * dx + dy * dy <= ball_radius * phases * ball_radius * phases
}

pub fn cell_center(column: Int, row: Int) -> Point {
  point(F64(column - side / 2), F64(row - side / 2)).scale(1.0 / F64(cells_per_mm))
}

pub type Bed { pub readonly cells: List<u8> } where cells.size == cell_count
  // The total amount of sand never changes.
  claim @cells.sum() == cell_count * flat_level

pub fn Bed.flat() -> Bed { Bed { cells: List.filled(cell_count, u8(flat_level)) } }

// Sets the ball down at a spot. The sand in its way is pushed outward, and what's too steep slides.
pub fn Bed.press(edit self, spot: Spot) {
  origin = spot.y / phases * side + spot.x / phases
  for link in footprints[spot.y % phases * phases + spot.x % phases] {
    inner = origin + link.inner
    outer = origin + link.outer
    moved = flow(@cells[inner], @cells[outer], link.ceiling, link.share)
    @cells[inner] = u8(Int(@cells[inner]) - moved)
    @cells[outer] = u8(Int(@cells[outer]) + moved)
  }
}

type Share = Int where 0 <= it <= 256

// Two neighboring cells under the ball, as offsets from the cell that it's in. `ceiling` is the
// height of the ball's surface over the inner one, and `share` is how many 256ths of the sand above
// that go to the outer one.
data Link { inner: Int, outer: Int, ceiling: u8, share: Share }

// Returns how much sand goes from the inner cell to the outer, which is negative if it slides back.
fn flow(inner: u8, outer: u8, ceiling: u8, share: Share) -> Int {
  claim 0 <= Int(inner) - result <= 255 and 0 <= Int(outer) + result <= 255

  drop = Int(inner) - Int(outer)
  slide = (drop - drop.clamp(-repose, repose)) / 2
  excess = Int(inner) - Int(ceiling)
  pushed = if excess > 0 { (excess * share + 128) >> 8 } else { excess }
  min(max(slide, pushed), 255 - Int(outer))
}

const footprints: List<List<Link>> =
  List.filled_by(phases * phases, i => { footprint(i % phases, i / phases) })

// Links each cell under the ball to its neighbors further out. The middle comes first, so that one
// pass carries sand all the way to the ball's outline.
fn footprint(phase_x: Int, phase_y: Int) -> List<Link> {
  var cells = List<(Int, Int)>()
  for row in -ball_radius..=ball_radius + 1 {
    for column in -ball_radius..=ball_radius + 1 {
      cells.push((column * phases - phase_x, row * phases - phase_y))
    }
  }

  cells.sort_by_int(((dx, dy)) => dx * dx + dy * dy)
  var links = List<Link>()
  for (dx, dy) in cells {
    inner = (dy + phase_y) / phases * side + (dx + phase_x) / phases
    ways = outward_ways(dx, dy)
    var weight_left = ways.sum(way => way.weight)
    for way in ways {
      share = 256 * way.weight / weight_left
      weight_left -= way.weight
      links.push(Link { inner, outer: inner + way.step, ceiling: ceiling_at(dx, dy), share })
    }
  }

  links
}

data Way { step: Int, weight: Int }

// Weighing each way by how much further out it leads makes the sand spread evenly in all
// directions, and not along the rows and columns.
fn outward_ways(dx: Int, dy: Int) -> List<Way> {
  var ways = List<Way>()
  for (x, y) in [(1, 0), (-1, 0), (0, 1), (0, -1)] {
    weight = 2 * (dx * x + dy * y) + phases
    if weight > 0 and is_under_ball(dx + x * phases, dy + y * phases) {
      ways.push(Way { step: y * side + x, weight })
    }
  }

  ways
}

fn ceiling_at(dx: Int, dy: Int) -> u8 {
  radius = ball_radius * phases
  rise = F64(radius) - F64(radius * radius - dx * dx - dy * dy).sqrt()
  height = F64(ball_bottom) + rise * F64(levels_per_mm) / F64(phases * cells_per_mm)

  // Near its outline, the ball is higher than a cell can be.
  u8(height.round().to_int_clamped(0, 255))
}
