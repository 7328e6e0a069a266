// The two stepping motors and their clock. Nothing outside this module can turn a motor, and
// `pulse` holds each step back until its joint may take it.

pub const steps_per_turn = 12_800
const microseconds_per_second = 1_000_000

// In degrees a second.
pub type SpeedLimit = Int where it >= 1, "must be at least 1"

pub type Step = Int where -1 <= it <= 1

// One moment at which either motor or both take a step. The time is in microseconds from the start.
pub data Pulse { time: Int, shoulder: Step, elbow: Step }

// The times at which a pause began and ended.
pub data Rest { start: Int, end: Int }

// Whether one step in this many microseconds is within the limit.
pub spec fn is_within_limit(microseconds: Int, limit: Int) -> Bool {
  360 * microseconds_per_second <= microseconds * limit * steps_per_turn
}

// `gap` is the least time between two steps, and `ready` is the earliest time for the next.
pub data Motor { limit: SpeedLimit, gap: Size, position: Int = 0, ready: Int }

fn Motor.new(limit: SpeedLimit) -> Motor {
  gap = (360 * microseconds_per_second / steps_per_turn).ceil_div(limit)
  Motor { limit, gap, ready: gap }
}

fn Motor.earliest(self, step: Step, wanted: Int) -> Int {
  if step == 0 { wanted } else { max(wanted, @ready) }
}

fn Motor.turn(edit self, step: Step, time: Int) {
  @position += step
  if step != 0 { @ready = time + @gap }
}

// It's unique, so that no copy of it can step the same joints on a clock of its own.
pub unique type Motors {
  pub readonly shoulder: Motor,
  pub readonly elbow: Motor,
  pub readonly now: Int = 0,
  pub readonly given: ProofOnly<List<Pulse>> = proof_only([]),
  pub readonly rests: ProofOnly<List<Rest>> = proof_only([]),
}
  // Neither joint exceeds its speed limit, between any two of all the pulses ever given.
  claim every later in 0..@given.size {
    every earlier in 0..later {
      is_safe_pair(@given[earlier], @given[later], @shoulder.limit, @elbow.limit)
    }
  }

  // No pulse ever comes during a pause.
  claim every rest in @rests {
    every pulse in @given { pulse.time <= rest.start or rest.end <= pulse.time }
  }

  // These are why the next pulse or pause will be safe too.
  claim every pulse in @given { pulse.time <= @now }
  claim every rest in @rests { rest.end <= @now }
  claim is_within_limit(@shoulder.gap, @shoulder.limit), is_within_limit(@elbow.gap, @elbow.limit)
  claim every pulse in @given {
    (pulse.shoulder == 0 or pulse.time + @shoulder.gap <= @shoulder.ready)
      and (pulse.elbow == 0 or pulse.time + @elbow.gap <= @elbow.ready)
  }

pub spec fn is_safe_pair(
  earlier: Pulse,
  later: Pulse,
  shoulder_limit: Int,
  elbow_limit: Int,
) -> Bool {
  apart = later.time - earlier.time
  (earlier.shoulder == 0 or later.shoulder == 0 or is_within_limit(apart, shoulder_limit))
    and (earlier.elbow == 0 or later.elbow == 0 or is_within_limit(apart, elbow_limit))
}

pub spec fn Motors.has_limits(self, shoulder_limit: Int, elbow_limit: Int) -> Bool {
  @shoulder.limit == shoulder_limit and @elbow.limit == elbow_limit
}

pub fn Motors.new(shoulder_limit: SpeedLimit, elbow_limit: SpeedLimit) -> Motors {
  claim result.has_limits(shoulder_limit, elbow_limit) and result.given.is_empty()
  claim result.now == 0

  Motors { shoulder: Motor(shoulder_limit), elbow: Motor(elbow_limit) }
}

// Takes the steps together, `wait` microseconds after the last pulse, or later if a joint needs it.
pub fn Motors.pulse(edit self, shoulder: Step, elbow: Step, wait: Size) -> Pulse {
  claim @given == old @given + [result]
  claim result.shoulder == shoulder and result.elbow == elbow
  claim result.time == @now and @now >= old @now + wait
  claim @shoulder.position == old @shoulder.position + shoulder
  claim @elbow.position == old @elbow.position + elbow
  claim @shoulder.limit == old @shoulder.limit and @elbow.limit == old @elbow.limit

  @now = @elbow.earliest(elbow, @shoulder.earliest(shoulder, @now + wait))
  @shoulder.turn(shoulder, @now)
  @elbow.turn(elbow, @now)
  pulse = Pulse { time: @now, shoulder, elbow }
  @given = proof_only(@given + [pulse])
  pulse
}

// Puts off all later steps by this long. The time doesn't count toward a joint's next step.
pub fn Motors.pause(edit self, seconds: Size) {
  claim @now == old @now + seconds * 1_000_000
  claim @rests == old @rests + [Rest { start: old @now, end: @now }]
  claim @given == old @given
  claim @shoulder.position == old @shoulder.position and @elbow.position == old @elbow.position
  claim @shoulder.limit == old @shoulder.limit and @elbow.limit == old @elbow.limit

  length = seconds * microseconds_per_second
  @now += length
  @shoulder.ready += length
  @elbow.ready += length
  @rests = proof_only(@rests + [Rest { start: @now - length, end: @now }])
}

test "a step waits for its own joint, and no longer" {
  // These limits allow a step every 1,125 and 282 microseconds.
  var motors = Motors(25, 100)
  expect motors.pulse(1, 1, 0).time == 1125
  expect motors.pulse(0, -1, 0).time == 1125 + 282
  expect motors.pulse(1, 0, 10).time == 2250
  expect motors.pulse(1, 0, 5000).time == 7250
  expect motors.shoulder.position == 3 and motors.elbow.position == 0
}
