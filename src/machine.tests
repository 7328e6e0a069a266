import ./bed { cell_center, cell_count, flat_level, side }
import ./geometry { point }
import ./measuring { distance_to_segment }

fn lag_at(speed: Int) -> F64 {
  var machine = Machine(Arm(speed, 100_000, 100_000))
  machine.follow([point(30.0, 0.0)], _ => {})
  distance(machine.sand.ball, point(30.0, 0.0))
}

test "the ball lags more at speed, and is never left behind" {
  expect 0.2 < lag_at(5) < 0.35
  expect 0.45 < lag_at(50) < 0.65
  expect 0.7 < lag_at(100_000) < 0.85
}

test "a journey leaves an unbroken groove, and moves no other sand" {
  (corner, end) = (point(-20.0, 13.0), point(31.0, 2.0))
  var machine = Machine(Arm(each(10, 5000), 900, 900))
  machine.follow([corner, end], _ => {})
  cells = machine.sand.bed.cells
  expect cells.sum(height => Int(height)) == cell_count * flat_level
  for cell, height in cells {
    if height == flat_level and cell / side is not 400..=480 { continue }
    at = cell_center(cell % side, cell / side)
    if distance_to_segment(at, corner, end) < 0.5 { expect height < flat_level - 20 }
    if height != flat_level {
      expect min(distance_to_segment(at, center, corner), distance_to_segment(at, corner, end))
        < 6.75
    }
  }
}
