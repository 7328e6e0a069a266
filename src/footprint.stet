// The ball's shape, as tables of the pairs of neighboring cells that are under it. They're made at
// build time, for each phase, which is the ball's place within its own cell.
part of bed

const lanes = 16
const share_bits = 7
const whole_share = 1 << share_bits

type Share = u8 where it <= whole_share
type Phase = Int where 0 <= it < phases * phases
type Offset = Int where -ball_radius * side - ball_radius - 1 <= it <= ball_radius * side

// A vector of pairs. `start` is the offset of the first cell from the ball's own cell.
data Strip {
  start: Offset,

  // 1 if a pair's second cell is further from the ball's center, and -1 if its first is. It's 0 if
  // either isn't under the ball, and then the pair is left alone.
  outward: [i8; lanes] = [0; lanes],

  // The height of the ball's surface over the inner cell, and how much of the sand above that goes
  // to the outer one.
  ceiling: [u8; lanes] = [0; lanes],
  share: [Share; lanes] = [0; lanes],
}

type Footprint { phase: Phase, along_rows: List<Strip>, along_columns: List<Strip> }
  claim every strip in @along_rows { strip.keeps_under_ball(@phase, 2, 1) }
  claim every strip in @along_columns { strip.keeps_under_ball(@phase, 1, side) }

type Footprints = List<Footprint>
  where it.size == phases * phases and every i in 0..it.size { it[i].phase == i }

spec fn Strip.keeps_under_ball(self, phase: Phase, stride: Int, gap: Int) -> Bool {
  every k in 0..lanes {
    @outward[k] == 0
      or (covers(phase, @start + k * stride) and covers(phase, @start + k * stride + gap))
  }
}

// Whether the ball is over the cell at an offset from its own.
spec fn covers(phase: Phase, offset: Int) -> Bool {
  opaque
  is_within(across(phase, offset), up(phase, offset), ball_radius * phases)
}

spec fn across(phase: Phase, offset: Int) -> Int {
  ((offset + side / 2).floor_mod(side) - side / 2) * phases - phase % phases
}

spec fn up(phase: Phase, offset: Int) -> Int {
  (offset + side / 2).floor_div(side) * phases - phase / phases
}

const footprints: Footprints = List.filled_by(phases * phases, phase => footprint_of(phase))

// A cell can't be in two pairs at once, so each direction takes two rounds of alternate pairs.
fn footprint_of(phase: Phase) -> Footprint {
  var along_rows = List<Strip>(), along_columns = List<Strip>()
  for round in 0..2 {
    for row in -ball_radius..=ball_radius {
      along_rows.push(strip_of(phase, row * side - ball_radius - round, 2, 1))
    }

    for row in -ball_radius + round..ball_radius by 2 {
      for column in [-ball_radius, lanes - ball_radius] {
        along_columns.push(strip_of(phase, row * side + column, 1, side))
      }
    }
  }

  Footprint { phase, along_rows, along_columns }
}

fn strip_of(phase: Phase, start: Offset, stride: Int, gap: Int) -> Strip {
  claim result.keeps_under_ball(phase, stride, gap)

  var strip = Strip { start }
  for k in 0..lanes {
    offset = start + k * stride
    if not is_under_ball(phase, offset) or not is_under_ball(phase, offset + gap) { continue }

    (first, second) = (from_ball(phase, offset), from_ball(phase, offset + gap))
    is_outward = second.length_squared() > first.length_squared()
    inner = if is_outward { first } else { second }
    strip.outward[k] = if is_outward { 1 } else { -1 }
    strip.ceiling[k] = inner.ceiling()

    // Neither way is outward if the ball's center is between the two.
    if first.length_squared() == second.length_squared() { continue }

    // Sharing by how nearly the pair points away from the center makes the sand spread evenly in
    // all directions, and not along the rows and columns.
    along = (if gap == 1 { inner.x } else { inner.y }).abs() + phases / 2
    strip.share[k] = u8(whole_share * along / (max(inner.x.abs(), inner.y.abs()) + phases / 2))
  }

  strip
}

// From the ball's center to a cell's, in quarters of a cell.
data Reach { x: Int, y: Int }

fn from_ball(phase: Phase, offset: Int) -> Reach {
  row = (offset + side / 2).floor_div(side)
  Reach { x: (offset - row * side) * phases - phase % phases, y: row * phases - phase / phases }
}

const outline_squared = ball_radius * phases * ball_radius * phases

fn Reach.length_squared(self) -> Int { @x * @x + @y * @y }

fn is_under_ball(phase: Phase, offset: Int) -> Bool {
  claim result == covers(phase, offset)

  from_ball(phase, offset).length_squared() <= outline_squared
}

fn Reach.ceiling(self) -> u8 {
  rise = F64(ball_radius * phases) - F64(outline_squared - @length_squared()).sqrt()
  height = F64(ball_bottom) + rise * F64(levels_per_mm) / F64(phases * cells_per_mm)

  // Near its outline, the ball is higher than a cell can be.
  u8(height.round().to_int_clamped(0, 255))
}
