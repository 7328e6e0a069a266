// Carries out a plan on the machine, and looks at the sand that each wipe leaves.
import ./faint
import ./machine { Machine }
import ./motors { Pulse }
import ./planner { Stage }

spec fn stages_begun() -> Int { Machine.follow.calls.size + Machine.pause.calls.size }

pub spec fn seconds_paused(stages: [Stage]) -> Int {
  stages.sum(stage => if stage is :pause(seconds) { seconds } else { 0 })
}

// Returns the source of each faint stroke in a finished design.
pub fn perform<E>(
  edit machine: Machine,
  stages: [Stage],
  on_pulse: fn(Pulse) fails E,
) -> List<Text> {
  // Each stage is carried out once, in full and in its turn.
  claim before Machine.follow(_, path, _) {
    stages.get(stages_begun()) is some(:strokes(visits) | :wipe(visits))
      and identical(path, visits.flat_map(visit => visit.path()))
  }

  claim before Machine.pause(_, seconds) {
    stages.get(stages_begun()) is some(:pause(planned)) and seconds == planned
  }

  claim if succeeds { stages_begun() == stages.size }

  // The sand is looked at once after each wipe, before anything else moves it, and nothing that's
  // found is lost.
  claim before faint.strokes(_, later) {
    stages.get(stages_begun() - 1) is some(:wipe(_)) and identical(later, stages[stages_begun()..])
  }

  claim if succeeds {
    faint.strokes.calls.size == stages.count(stage => stage is :wipe(_))
  }

  claim if succeeds {
    every faint.strokes(_, _) returned found {
      every source in found { result.has(source) }
    }
  }

  // The motors keep their limits, and their clock gains at least the time of all the pauses.
  claim machine.arm.motors.has_limits(
    old machine.arm.motors.shoulder.limit,
    old machine.arm.motors.elbow.limit,
  )

  claim if succeeds {
    machine.arm.motors.now >= old machine.arm.motors.now + 1_000_000 * seconds_paused(stages)
  }

  var faint_strokes = List<Text>()
  for i, stage in stages {
    match stage {
      :strokes(visits) | :wipe(visits) =>
        machine.follow(visits.flat_map(visit => visit.path()), on_pulse)
      :pause(seconds) => machine.pause(seconds)
    }

    if stage is :wipe(_) {
      faint_strokes.append(faint.strokes(machine.sand.bed, stages[i + 1..]))
    }
  }

  faint_strokes
}
