fn Bed.total(self) -> Int { @cells.sum(height => Int(height)) }

fn Bed.level_at(self, x: F64, y: F64) -> u8 {
  spot = Spot.nearest(point(x, y))
  @cells[spot.y / phases * side + spot.x / phases]
}

test "a rolling ball leaves a groove between two ridges" {
  var bed = Bed.flat()
  for i in -80..=80 { bed.press(Spot.nearest(point(F64(i) / 4.0, 0.0))) }
  expect bed.level_at(0.0, 0.0) == ball_bottom
  expect bed.level_at(0.0, 4.0) > flat_level + 15 and bed.level_at(0.0, -4.0) > flat_level + 15
  expect bed.level_at(0.0, 6.5) == flat_level
  expect bed.total() == cell_count * flat_level
}

test "a press changes only the cells under the ball, and keeps their sand" {
  // This bed is as rough as a bed can be, with full cells beside empty ones.
  rough = List.filled_by(cell_count, i => if i % 4 == 0 { u8(255) } else { u8(Int(i % 4 == 2)) })
  low = ball_radius * phases
  high = (side - ball_radius - 1) * phases - 1
  spot = Spot { x: each(low, 1761, 1762, high), y: each(low, 1761, 1762, high) }
  var bed = Bed { cells: rough }
  bed.press(spot)
  expect bed.total() == cell_count * flat_level
  expect bed.cells != rough
  for cell in 0..cell_count {
    if bed.cells[cell] != rough[cell] {
      under = point(F64(spot.x - 1760), F64(spot.y - 1760)).scale(0.125)
      expect (cell_center(cell % side, cell / side) - under).length() <= 6.0
    }
  }
}
