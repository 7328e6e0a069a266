import ./testing/measuring { Place }

fn Bed.total(self) -> Int { @cells.sum(height => Int(height)) }

fn Bed.level_at(self, x: F64, y: F64) -> u8 {
  spot = Spot.nearest(point(x, y))
  @cells[spot.y / phases * side + spot.x / phases]
}

test "a rolling ball leaves a groove between two ridges" {
  var bed = Bed.flat()
  for i in -80..=80 { bed.press(Spot.nearest(point(F64(i) / 4.0, 0.0))) }
  expect bed.level_at(0.0, 0.0) == ball_bottom
  expect bed.level_at(0.0, 4.0) > flat_level + 15 and bed.level_at(0.0, -4.0) > flat_level + 15
  expect bed.level_at(0.0, 6.5) == flat_level
  expect bed.total() == cell_count * flat_level
}

test "a press changes only the cells under the ball, and keeps their sand" {
  // This bed is as rough as a bed can be, with full cells beside empty ones.
  rough = List.filled_by(cell_count, i => if i % 4 == 0 { u8(255) } else { u8(Int(i % 4 == 2)) })
  low = (ball_radius + 1) * phases
  high = (side - ball_radius - 1) * phases - 1
  spot = Spot { x: each(low, 1761, 1762, high), y: each(low, 1761, 1762, high) }
  var bed = Bed { cells: rough }
  bed.press(spot)
  expect bed.total() == cell_count * flat_level
  expect bed.cells != rough
  for cell in 0..cell_count {
    if bed.cells[cell] != rough[cell] {
      under = point(F64(spot.x - 1760), F64(spot.y - 1760)).scale(0.125)
      expect (cell_center(cell % side, cell / side) - under).length() <= 6.0
    }
  }
}

// Takes the pairs one at a time, and works out each from the ball's shape, with no tables.
fn press_plainly(edit cells: [u8], spot: Spot) {
  for (step_x, step_y, parity) in [(1, 0, 0), (1, 0, 1), (0, 1, 0), (0, 1, 1)] {
    for row in -13..=13 {
      for column in -13..=13 {
        if (column * step_x + row * step_y).floor_mod(2) != parity { continue }
        pair = [(column, row), (column + step_x, row + step_y)].map(((x, y)) => {
          (x * 4 - spot.x % 4, y * 4 - spot.y % 4, (spot.y / 4 + y) * side + spot.x / 4 + x)
        })

        if pair.any(((x, y, _)) => x * x + y * y > 48 * 48) { continue }
        by_distance = pair.reversed().sorted_by(((x, y, _)) => x * x + y * y)
        ((x, y, inner), (outer_x, outer_y, outer)) = (by_distance[0], by_distance[1])
        ceiling = min(32.0 + 5.0 * (48.0 - F64(48 * 48 - x * x - y * y).sqrt()), 255.0)
        excess = Int(cells[inner]) - ceiling.round().to_int_clamped(0, 255)
        var share = 128 * ((x * step_x + y * step_y).abs() + 2) / (max(x.abs(), y.abs()) + 2)
        if x * x + y * y == outer_x * outer_x + outer_y * outer_y { share = 0 }
        drop = Int(cells[inner]) - Int(cells[outer])
        var flow = drop.sign() * (max(drop.abs() - 12, 0) / 2)
        flow = max(flow, if excess > 0 { (excess * share + 64) / 128 } else { excess })
        flow = min(flow, 255 - Int(cells[outer]))
        cells[inner] = u8(Int(cells[inner]) - flow)
        cells[outer] = u8(Int(cells[outer]) + flow)
      }
    }
  }
}

test "pressing matches a plain version, in every phase" {
  // Each two cells hold as much as two flat ones.
  var bed = Bed {
    cells: List.filled_by(cell_count, i => u8(64 + (i / 2 * 37 % 65) * (i % 2 * 2 - 1))),
  }

  var plain = copy bed.cells
  for i in 0..160 {
    spot = Spot { x: 1700 + i, y: 1800 - i / 4 }
    bed.press(spot)
    press_plainly(edit plain, spot)
  }

  expect bed.cells == plain
}

test "a spot is within a sixteenth of a millimeter of the ball, each way" (place: Place) {
  spot = Spot.nearest(place.point())
  offset = point(F64(spot.x - 1760), F64(spot.y - 1760)).scale(0.125) - place.point()
  expect offset.max_abs_component() <= 0.0625
}
