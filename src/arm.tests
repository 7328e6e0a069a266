import ./testing/measuring { Place, distance_to_segment }

// Replays the pulses with no help from the arm, and checks each one's timing and where it leads.
fn check_path(path: [Point], shoulder_limit: SpeedLimit, elbow_limit: SpeedLimit) {
  var arm = Arm(200, shoulder_limit, elbow_limit)
  var shoulder = 0, elbow = 0, shoulder_time = 0, elbow_time = 0, from = center, reached = center
  degrees_per_step = 360.0 / 12_800.0
  for goal in path {
    arm.move_to(goal, (pulse, magnet) => {
      if pulse.shoulder != 0 {
        expect degrees_per_step * 1e6 <= F64(shoulder_limit) * F64(pulse.time - shoulder_time)
        shoulder_time = pulse.time
      }

      if pulse.elbow != 0 {
        expect degrees_per_step * 1e6 <= F64(elbow_limit) * F64(pulse.time - elbow_time)
        elbow_time = pulse.time
      }

      shoulder += pulse.shoulder
      elbow += pulse.elbow
      upper_arm = F64(shoulder) * degrees_per_step
      forearm = upper_arm + 180.0 - F64(elbow) * degrees_per_step
      reached = polar(102.5, upper_arm.to_radians()) + polar(102.5, forearm.to_radians())
      expect distance(reached, magnet) < 1e-6
      expect distance_to_segment(reached, from, goal) < 0.17
    })

    expect distance(reached, goal) < 0.1
    from = goal
  }
}

test "any path is followed within the limits" (a: Place, b: Place, shoulder: u8, elbow: u8) {
  check_path([a.point(), b.point()], Int(shoulder) + 1, Int(elbow) + 1)
}

test "a line through the center, or just past it, is followed within the limits" {
  miss = each(0.0, 0.01, -0.03, 0.1, 0.5, -2.0)
  check_path([point(-5.0, miss), point(5.0, miss), center, point(0.0, -3.0)], 90, 120)
}

test "any turn at the center is followed within the limits" (a: Place, b: Place, c: Place) {
  size = each(0.002, 0.01, 1.0)
  check_path([a.point().scale(size), center, b.point().scale(size), c.point().scale(size)], 90, 120)
}

test "the edge of the table is followed within the limits" {
  check_path(List.filled_by(700, i => polar(200.01, F64(i) / 100.0)), 90, 120)
}

fn seconds_to_cross(y: F64) -> F64 {
  var arm = Arm(50, 90, 120)
  arm.move_to(point(-25.0, y), (_, _) => {})
  start = arm.motors.now
  arm.move_to(point(25.0, y), (_, _) => {})
  F64(arm.motors.now - start) / 1e6
}

test "the tip keeps its speed, except where the shoulder has to swing round the center" {
  expect (seconds_to_cross(100.0) - 1.0).abs() < 0.01
  expect 2.0 < seconds_to_cross(0.1) < 3.1
}
