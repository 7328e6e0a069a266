// The two-jointed arm under the table, which turns straight moves into motor steps.
//
// Its links are equally long, so its tip reaches the center when the elbow is folded shut. Both
// motors count from there, with the upper arm along the x axis. The shoulder's steps turn the arm
// counterclockwise, and the elbow's open it.
import math { tau }
import ./geometry { Point, center, distance, point, polar, walk }
import ./motors { Motors, Pulse, SpeedLimit, Step, steps_per_turn }

// The reach is a little more than drawings need, so the elbow never has to lock straight.
const link_length = 102.5

// The joints turn evenly over each piece of a move, which bends it. Pieces of this many
// millimeters keep the bend too small to see, even around the center.
const piece_length = 0.25

// In millimeters a second.
pub type Speed = Int where it >= 1, "must be at least 1"

// `goal` is where the tip was last sent, and `spare_time` is the microseconds that moves have
// earned but no pulse has spent yet.
pub type Arm {
  pub readonly motors: Motors,
  pub readonly goal: Point = center,
  speed: Speed,
  spare_time: F64 = 0.0,
}

pub fn Arm.new(speed: Speed, shoulder_limit: SpeedLimit, elbow_limit: SpeedLimit) -> Arm {
  claim result.motors.has_limits(shoulder_limit, elbow_limit) and result.motors.given.is_empty()
  claim result.motors.now == 0

  Arm { motors: Motors(shoulder_limit, elbow_limit), speed }
}

// Moves the tip in a straight line, at its speed or as near to that as the joints allow. `on_pulse`
// gets each pulse, and where it leaves the tip.
pub fn Arm.move_to<E>(edit self, goal: Point, on_pulse: fn(Pulse, Point) fails E) {
  start = @goal
  walk(start, goal, piece_length, next => @move_piece(next, on_pulse))
}

pub fn Arm.pause(edit self, seconds: Size) { @motors.pause(seconds) }

fn Arm.move_piece<E>(edit self, goal: Point, on_pulse: fn(Pulse, Point) fails E) {
  @spare_time += distance(@goal, goal) / F64(@speed) * 1e6
  @goal = goal
  (shoulder, elbow) = steps_to(goal, @motors.shoulder.position, @motors.elbow.position)
  pulses = max(shoulder.abs(), elbow.abs())
  if pulses == 0 { return }

  wait = whole(@spare_time / F64(pulses))
  @spare_time = max(@spare_time - F64(wait * pulses), 0.0)
  var shoulder_error = pulses / 2, elbow_error = pulses / 2
  for _ in 0..pulses {
    pulse = @motors.pulse(
      next_step(edit shoulder_error, shoulder, pulses),
      next_step(edit elbow_error, elbow, pulses),
      wait,
    )

    on_pulse(pulse, tip(@motors.shoulder.position, @motors.elbow.position))
  }
}

// Spreads a joint's steps evenly over the pulses, as in Bresenham's line algorithm.
fn next_step(edit error: Int, steps: Int, pulses: Int) -> Step {
  error += steps.abs()
  if error < pulses { return 0 }
  error -= pulses
  steps.sign()
}

// Returns the steps that each joint needs to reach the goal. The shoulder takes the shorter way
// round, and stays still if the goal is the center, where every angle is as good as any other.
fn steps_to(goal: Point, shoulder: Int, elbow: Int) -> (Int, Int) {
  opening = 2.0 * (goal.length() / (2.0 * link_length)).asin()
  elbow_goal = to_steps(opening)
  if elbow_goal == 0 { return (0, -elbow) }

  shoulder_goal = to_steps(goal.y.atan2(goal.x) + opening / 2.0 - tau / 4.0)
  half_turn = steps_per_turn / 2
  ((shoulder_goal - shoulder + half_turn).floor_mod(steps_per_turn) - half_turn, elbow_goal - elbow)
}

fn to_steps(radians: F64) -> Int { whole(radians * (F64(steps_per_turn) / tau) + 0.5) }

fn whole(number: F64) -> Int {
  number.floor().to_int() else panic("the goal is within reach")
}

// A link's length and direction, at each step of a turn.
const links: List<Point> = List.filled_by(steps_per_turn, step => {
  polar(link_length, tau * F64(step) / F64(steps_per_turn))
})

fn tip(shoulder: Int, elbow: Int) -> Point {
  links[shoulder.floor_mod(steps_per_turn)] - links[(shoulder - elbow).floor_mod(steps_per_turn)]
}
