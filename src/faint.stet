// Finds the strokes that a wipe has left too little sand for.
import ./bed { Bed, ball_radius, cells_per_mm, levels_per_mm }
import ./drawing { Stroke }
import ./geometry { Point, distance, path_length, point }
import ./planner { Stage, visits_in }

// A groove has a bank on each side, made of the sand that's under that side of the ball. With fewer
// millimeters than this, of a flat bed's 1.6, the groove is under about 0.4 mm deep.
const least_sand = 0.975

const least_levels = (least_sand * F64(levels_per_mm)).round().to_int() else panic("it's small")

expect least_levels == 39

// Whether no other wipe comes before a stage, and it's then seen, in a pause or at the end.
spec fn is_shown(stages: [Stage], i: Int) -> Bool {
  every wipe in 0..stages.size {
    if stages[wipe] is :wipe(_) {
      any pause in i + 1..wipe { stages[pause] is :pause(_) }
    }
  }
}

// Returns how many of the stages after a wipe are seen before the next one.
fn shown_count(stages: [Stage]) -> Int {
  claim 0 <= result <= stages.size
  claim every i in 0..stages.size { (i < result) == is_shown(stages, i) }

  wipe = stages.find_where(stage => stage is :wipe(_)) else return stages.size
  stages[..wipe].find_last_where(stage => stage is :pause(_)) else 0
}

// Returns the source of each faint stroke that's shown on a bed which has just been wiped. `later`
// is the rest of the plan.
pub fn strokes(bed: Bed, later: [Stage]) -> List<Text> {
  claim identical(
    result,
    later[..shown_count(later)]
      .flat_map(stage => visits_in(stage))
      .filter(visit => is_faint(visit.stroke, bed))
      .map(visit => visit.stroke.source),
  )

  planner.visits_of(later[..shown_count(later)])
    .filter(visit => is_faint(visit.stroke, bed))
    .map(visit => visit.stroke.source)
}

// A planned stroke's points are at most a millimeter apart. A dot has no sides, so it's judged both
// ways.
fn is_faint(stroke: Stroke, bed: Bed) -> Bool {
  points = stroke.points
  if points.size == 1 {
    return [point(1.0, 0.0), point(0.0, 1.0)].all(heading => lacks_sand(bed, points[0], heading))
  }

  var lacking = 0.0
  for i in 1..points.size {
    (from, to) = (points[i - 1], points[i])
    if lacks_sand(bed, from.mix(to, 0.5), to - from) { lacking += distance(from, to) }
  }

  lacking > path_length(points) / 2.0
}

// The sand is averaged from the line out to the ball's outline, which evens out a wipe's ripples.
fn lacks_sand(bed: Bed, at: Point, heading: Point) -> Bool {
  step = heading.normalize_or_zero().perpendicular().scale(1.0 / F64(cells_per_mm))
  [-1, 1].any(side => {
    var sand = 0
    for i in 0..=ball_radius { sand += bed.height_at(at + step.scale(F64(side * i))) }
    sand < least_levels * (ball_radius + 1)
  })
}
