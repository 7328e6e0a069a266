// Shades the bed as it looks from above, under a low light from the top left. A cell is a pixel.
import splitmix
import ./bed { Bed, ball_radius, cell_center, cells_per_mm, levels_per_mm, side }
import ./geometry { Point, distance }
import ./png { Color }

// Each material has a run of the palette, from its color in the dark to its color in full light.
table Material | first: Int | shades: Int | dark: Int | light: Int {
  sand         | 0          | 160         | 0x3a2c22  | 0xfff4da
  wood         | 160        | 48          | 0x120b07  | 0x7a5232
  steel        | 208        | 48          | 0x14171c  | 0xffffff
}

// In millimeters. The rim is clear of any sand that the ball can move.
const rim_inside = 210.0
const rim_outside = 219.0

// The light comes from 25° above the table. `light_across` is its part along each of x and y.
const light_across = 0.641
const light_down = 0.423

// Shadows are looked for this many cells along the diagonal, over each of which a ray from the
// light drops by `ray_drop` levels.
const longest_shadow = 6
const ray_drop = 13

pub fn render(bed: Bed, ball: Point) -> List<u8> {
  png.encode(side, pixels(bed.cells, ball), palette())
}

fn pixels(cells: [u8], ball: Point) -> List<u8> {
  var shaded = List.filled(side * side, u8(0))
  for row in 0..side {
    for column in 0..side {
      shaded[(side - 1 - row) * side + column] = pixel(cells, column, row, ball)
    }
  }

  shaded
}

fn pixel(cells: [u8], column: Int, row: Int, ball: Point) -> u8 {
  at = cell_center(column, row)
  radius = at.length()
  if radius > rim_inside { return Material.wood.shade(rim_light(at, radius)) }

  from_ball = (at - ball).scale(F64(cells_per_mm) / F64(ball_radius))
  if from_ball.length_squared() <= 1.0 { return Material.steel.shade(ball_light(from_ball)) }

  // The sand dims toward the rim and in the ball's shadow.
  dimming = min(0.55 + (rim_inside - radius) / 8.0, 1.0)
    * min(0.3 + 0.45 * distance(from_ball, Point { x: 0.6, y: -0.6 }), 1.0)
  Material.sand.shade(sand_light(cells, row * side + column) * dimming)
}

fn sand_light(cells: [u8], cell: Int) -> F64 {
  // Each slope is measured over two cells.
  per_level = F64(cells_per_mm) / F64(2 * levels_per_mm)
  slope_x = F64(Int(cells[cell + 1]) - Int(cells[cell - 1])) * per_level
  slope_y = F64(Int(cells[cell + side]) - Int(cells[cell - side])) * per_level
  facing = (light_down + light_across * (slope_x - slope_y))
    / (1.0 + slope_x * slope_x + slope_y * slope_y).sqrt()

  var shadow_depth = 0
  for steps in 1..=longest_shadow {
    blocker = Int(cells[cell + steps * (side - 1)]) - steps * ray_drop
    shadow_depth = max(shadow_depth, blocker - Int(cells[cell]))
  }

  sunlit = max(1.0 - F64(shadow_depth) / 12.0, 0.0)
  grain = F64(splitmix.mix(u64(cell)) >> 56) / 255.0 - 0.5

  // Less of the room's light gets into a hollow, so even a groove that points at the lamp shows.
  room_light = 0.02 + 0.004 * F64(min(cells[cell], 80))
  room_light + 0.95 * max(facing, 0.0) * sunlit + 0.07 * grain
}

// The rim is rounded, and there's darkness beyond it.
fn rim_light(at: Point, radius: F64) -> F64 {
  across = (2.0 * radius - rim_inside - rim_outside) / (rim_outside - rim_inside)
  if across >= 1.0 { return 0.0 }
  0.15 + 0.5 * (1.0 - across * across).sqrt() + 0.25 * across * (at.y - at.x) / radius
}

// The offset is from the ball's center, in radii.
fn ball_light(offset: Point) -> F64 {
  height = (1.0 - offset.length_squared()).sqrt()
  glint = max(0.35 * (offset.y - offset.x) + 0.869 * height, 0.0)
  0.1 + 0.45 * glint * glint + 0.6 * glint.powi(40)
}

fn Material.shade(self, brightness: F64) -> u8 {
  u8(@first + (brightness * F64(@shades)).to_int_clamped(0, @shades - 1))
}

fn palette() -> List<Color> {
  Material.all.flat_map(material => List.filled_by(material.shades, shade => Color {
    red: material.channel(16, shade),
    green: material.channel(8, shade),
    blue: material.channel(0, shade),
  }))
}

fn Material.channel(self, shift: Int, shade: Int) -> u8 {
  (dark, light) = ((@dark >> shift) & 255, (@light >> shift) & 255)
  u8(dark + (light - dark) * shade / (@shades - 1))
}
