// The sand: one byte of height for each cell, and what the ball does to the cells under it.
part footprint

import ./geometry { Point, point }

pub const cells_per_mm = 2
pub const levels_per_mm = 40

// The bed is a square of cells in rows, from the bottom left. The table's center is the middle of
// the cell whose row and column are both side / 2.
pub const side = 880
pub const cell_count = side * side

pub const flat_level = 64

// In cells, so the ball is 12 mm across. Its lowest point is 0.8 mm below flat sand, which makes a
// groove 6 mm wide.
pub const ball_radius = 12
const ball_bottom = 32

// Sand that's been disturbed slides until neighbors differ by this many levels, which is 31°.
const repose = 12

// The ball's position is kept to a quarter of a cell, or slanted grooves would be jagged.
const phases = 4

type Coordinate = Int where (ball_radius + 1) * phases <= it < (side - ball_radius - 1) * phases

// Where the ball is, in quarters of a cell.
pub data Spot { x: Coordinate, y: Coordinate }

pub fn Spot.nearest(at: Point) -> Spot { Spot { x: coordinate(at.x), y: coordinate(at.y) } }

fn coordinate(mm: F64) -> Coordinate {
  quarters = mm * F64(cells_per_mm * phases) + F64(side / 2 * phases) + 0.5
  quarters.floor().to_int() else panic("the ball is within the arm's reach")
}

fn Spot.cell(self) -> Int { @y / phases * side + @x / phases }

fn Spot.phase(self) -> Phase { @y % phases * phases + @x % phases }

// Whether any part of the ball is over the middle of a cell.
pub spec fn touches(ball: Spot, cell: Int) -> Bool {
  is_within(cell % side * phases - ball.x, cell / side * phases - ball.y, ball_radius * phases)
}

spec fn is_within(dx: Int, dy: Int, radius: Int) -> Bool { dx * dx + dy * dy <= radius * radius }

pub fn cell_center(column: Int, row: Int) -> Point {
  point(F64(column - side / 2), F64(row - side / 2)).scale(1.0 / F64(cells_per_mm))
}

pub type Bed { pub readonly cells: List<u8> } where cells.size == cell_count
  // The total amount of sand never changes.
  claim @cells.sum() == cell_count * flat_level

pub fn Bed.flat() -> Bed { Bed { cells: List.filled(cell_count, u8(flat_level)) } }

// Returns the height of the cell that's nearest to a place within the ball's reach.
pub fn Bed.height_at(self, at: Point) -> Int {
  half_cell = 0.5 / F64(cells_per_mm)
  @cells[Spot.nearest(at + point(half_cell, half_cell)).cell()]
}

// Sets the ball down at a spot. The sand in its way is pushed outward, and what's too steep slides.
pub simd fn Bed.press(edit self, spot: Spot) {
  // Only cells that touch the ball change.
  claim every cell in 0..cell_count { touches(spot, cell) or @cells[cell] == (old @cells)[cell] }

  origin = spot.cell()
  footprint = footprints[spot.phase()]
  for strip in footprint.along_rows { exchange(edit @cells, origin, 2, 1, strip, footprint.phase) }

  for strip in footprint.along_columns {
    exchange(edit @cells, origin, 1, side, strip, footprint.phase)
  }

  prove every cell in 0..cell_count {
    touches(spot, cell) or not covers(footprint.phase, cell - origin)
  } by {
    offsets_agree(spot, cell)
  }
}

spec fn is_same_beyond(phase: Phase, origin: Int, now: [u8], before: [u8]) -> Bool {
  now.size == before.size
    and every cell in 0..now.size { covers(phase, cell - origin) or now[cell] == before[cell] }
}

// The ball is far enough from the sides that an offset under it never wraps round to another row.
proof fn offsets_agree(spot: Spot, cell: Int) {
  require 0 <= cell < cell_count
  claim if covers(spot.phase(), cell - spot.cell()) { touches(spot, cell) }

  (phase, offset) = (spot.phase(), cell - spot.cell())
  if covers(phase, offset) {
    prove -ball_radius * phases <= across(phase, offset) <= ball_radius * phases

    // So the tables and the claim measure from the ball to the same cell.
    prove across(phase, offset) == cell % side * phases - spot.x
    prove up(phase, offset) == cell / side * phases - spot.y
  }
}

// Moves sand within each of a strip's pairs of cells. Each pair is `stride` after the one before,
// and its second cell is `gap` after its first. The three loops become a few vector instructions.
inline fn exchange(
  edit cells: [u8],
  origin: Int,
  stride: Int,
  gap: Int,
  strip: Strip,
  phase: Phase,
) {
  require (stride == 2 and gap == 1) or (stride == 1 and gap == side)
  require 0 <= origin + strip.start, origin + strip.start + (lanes - 1) * stride + gap < cells.size
  proved require strip.keeps_under_ball(phase, stride, gap)
  claim cells.sum() == (old cells).sum()
  claim is_same_beyond(phase, origin, cells, old cells)

  start = origin + strip.start
  var first = [u8(0); lanes], second = [u8(0); lanes]
  for k in 0..lanes {
    first[k] = cells[start + k * stride]
    second[k] = cells[start + k * stride + gap]
  }

  var moved = [i16(0); lanes]
  for k in 0..lanes {
    moved[k] = transfer(first[k], second[k], strip.outward[k], strip.ceiling[k], strip.share[k])
  }

  for k in 0..lanes {
    cells[start + k * stride] = u8(i16(first[k]) - moved[k])
    cells[start + k * stride + gap] = u8(i16(second[k]) + moved[k])
  }
}

// Returns how much sand goes from the first cell of a pair to the second, which may be negative.
inline fn transfer(first: u8, second: u8, outward: i8, ceiling: u8, share: Share) -> i16 {
  claim 0 <= Int(first) - result <= 255 and 0 <= Int(second) + result <= 255
  claim if outward == 0 { result == 0 }

  inner = i16(if outward > 0 { first } else { second })
  outer = i16(if outward > 0 { second } else { first })
  drop = inner - outer
  slide = (drop - drop.clamp(-repose, repose)) / 2

  // Below the ball's surface the excess is negative, and limits how much can slide back in.
  excess = inner - i16(ceiling)
  pushed = min(excess, (max(excess, 0) * i16(share) + whole_share / 2) >> share_bits)
  flow = min(max(slide, pushed), 255 - outer)
  if outward > 0 { flow } else if outward < 0 { -flow } else { 0 }
}
