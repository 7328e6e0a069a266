import ./bed { cell_center, cell_count, flat_level, side }
import ./geometry { point }
import ./testing/measuring { Place, distance_to_segment }

fn lag_at(speed: Int) -> F64 {
  var machine = Machine(Arm(speed, 100_000, 100_000))
  machine.follow([point(30.0, 0.0)], _ => {})
  distance(machine.sand.ball, point(30.0, 0.0))
}

test "the ball lags more at speed, and is never left behind" {
  expect 0.2 < lag_at(5) < 0.35
  expect 0.45 < lag_at(50) < 0.65
  expect 0.7 < lag_at(100_000) < 0.85
}

test "a journey leaves an unbroken groove, and moves no other sand" {
  (corner, end) = (point(-20.0, 13.0), point(31.0, 2.0))
  var machine = Machine(Arm(each(10, 5000), 900, 900))
  machine.follow([corner, end], _ => {})
  cells = machine.sand.bed.cells
  expect cells.sum(height => Int(height)) == cell_count * flat_level
  for cell, height in cells {
    if height == flat_level and cell / side is not 400..=480 { continue }
    at = cell_center(cell % side, cell / side)
    if distance_to_segment(at, corner, end) < 0.5 { expect height < flat_level - 20 }
    if height != flat_level {
      expect min(distance_to_segment(at, center, corner), distance_to_segment(at, corner, end))
        < 6.75
    }
  }
}

// The slow ball sets its own pace, and the fast one is held back by the joints.
test "a pause puts off every later step by its length, and changes nothing else" (
  a: Place,
  b: Place,
  seconds: u16,
) {
  speed = each(20, 100_000)
  var plain = Machine(Arm(speed, 90, 120)), paused = Machine(Arm(speed, 90, 120))
  var expected = List<Pulse>(), pulses = List<Pulse>()
  for i, place in [a, b] {
    delay = (i + 1) * Int(seconds) * 1_000_000
    plain.follow([place.point()], pulse => expected.push(Pulse {
      ..pulse,
      time: pulse.time + delay,
    }))

    paused.pause(seconds)
    paused.follow([place.point()], pulse => pulses.push(pulse))
  }

  expect pulses == expected
  expect paused.sand.ball == plain.sand.ball and paused.sand.bed.cells == plain.sand.bed.cells
}
