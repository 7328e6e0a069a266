// The whole table. Each pulse of the motors moves the magnet, which drags the ball, which plows the
// sand.
import ./arm { Arm }
import ./bed { Bed, Spot, cell_count, touches }
import ./geometry { Point, center, distance }
import ./motors { Motors, Pulse }

// In millimeters. The magnet doesn't move a ball that's within the slack, and pulls too hard to let
// it fall further behind than the longest lag.
const slack = 0.25
const longest_lag = 0.75

// In microseconds, how slowly the sand lets the ball catch up.
const drag_time = 6000.0

// The sand is pressed each time that the ball has gone this many quarters of a cell.
const press_spacing = 2

pub type Machine { pub readonly arm: Arm, pub readonly sand: Sand }

// What's above the table top. `pressed` is where the ball last pressed the bed, and `time` is when
// the magnet last moved, plus any pauses since.
pub type Sand { pub readonly bed: Bed, pub readonly ball: Point, pressed: Spot, time: Int }

// The ball starts at the center of a flat bed.
pub fn Machine.new(take arm: Arm) -> Machine {
  var sand = Sand { bed: Bed.flat(), ball: center, pressed: Spot.nearest(center), time: 0 }
  sand.bed.press(sand.pressed)
  Machine { arm, sand }
}

// Drags the ball from where it is through each point of the path.
pub fn Machine.follow<E>(edit self, path: [Point], on_pulse: fn(Pulse) fails E) {
  claim @arm.motors.now >= old @arm.motors.now

  for goal in path {
    @arm.move_to(goal, (pulse, magnet) => {
      on_pulse(pulse)
      @sand.drag_ball(magnet, pulse.time)
    })
  }
}

// Stops the whole table. The ball doesn't catch up with the magnet, since that would move sand.
pub fn Machine.pause(edit self, seconds: Size) {
  claim @arm.motors.now == old @arm.motors.now + seconds * 1_000_000
  claim Motors.pulse never called
  claim identical(@sand.bed, old @sand.bed) and identical(@sand.ball, old @sand.ball)

  start = @arm.motors.now
  @arm.pause(seconds)
  @sand.time += @arm.motors.now - start
}

fn Sand.drag_ball(edit self, magnet: Point, time: Int) {
  // Sand only moves under the place where the ball now is.
  claim every cell in 0..cell_count {
    touches(Spot.nearest(@ball), cell) or @bed.cells[cell] == (old @bed).cells[cell]
  }

  @ball = dragged(@ball, magnet, F64(time - @time))
  @time = time
  spot = Spot.nearest(@ball)
  if max((spot.x - @pressed.x).abs(), (spot.y - @pressed.y).abs()) >= press_spacing {
    @bed.press(spot)
    @pressed = spot
  }
}

// Returns where the ball is after the magnet has pulled on it for some microseconds.
fn dragged(ball: Point, magnet: Point, elapsed: F64) -> Point {
  lag = distance(ball, magnet)
  if lag <= slack { return ball }
  lag_left = min(slack + (lag - slack) * drag_time / (drag_time + elapsed), longest_lag)
  magnet.mix(ball, lag_left / lag)
}
