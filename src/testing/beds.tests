// The sand that a plan leaves.
import ../arm { Arm }
import ../bed { Bed, Spot }
import ../geometry { Point, subdivided }
import ../machine { Machine }
import ../network { Footing }
import ../planner { Visit }

// The whole machine draws the plan.
pub fn finished_bed(visits: [Visit]) -> Bed {
  var machine = Machine(Arm(50, 90, 120))
  for visit in visits {
    machine.follow(visit.path(), _ => {})
  }

  machine.sand.bed
}

// The ball is pressed along each stroke, and along the moves that have one of these footings. It's
// lifted over the others, as only a test can do.
pub fn pressed_bed(visits: [Visit], footings: [Footing]) -> Bed {
  var bed = Bed.flat()
  for visit in visits {
    for move in visit.route {
      if footings.has(move.footing) { press_along(edit bed, [move.from, move.to]) }
    }

    press_along(edit bed, visit.stroke.points)
  }

  bed
}

pub fn press_along(edit bed: Bed, path: [Point]) {
  for at in subdivided(path, 0.25) { bed.press(Spot.nearest(at)) }
}
