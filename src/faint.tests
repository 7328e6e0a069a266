import math { tau }
import ./bed
import ./geometry { polar, subdivided }
import ./planner { Visit }
import ./testing/beds { press_along }

// A tight spiral outward, which leaves next to no sand within 25 mm of the center.
fn hollowed_bed() -> Bed {
  var bed = Bed.flat()
  spiral = List.filled_by(96 * 60, i => polar(F64(i) / 192.0, tau * F64(i) / 96.0))
  press_along(edit bed, spiral)
  bed
}

fn visit_to(path: [Point], source: Str) -> Visit {
  Visit { route: [], stroke: Stroke { points: subdivided(path, 1.0), source } }
}

// Returns a line through points on the x axis.
fn along_axis(xs: [F64]) -> List<Point> { xs.map(x => point(x, 0.0)) }

test "a stroke is faint if more than half of its length lacks sand, however its points are spaced" {
  dense = List.filled_by(200, i => F64(i) / 20.0)
  visits = [
    visit_to(along_axis([0.0]), "dot in the hollow"),
    visit_to(along_axis([90.0]), "dot outside"),
    visit_to(along_axis([0.0, 50.0]), "mostly inside"),
    visit_to(along_axis([0.0, 70.0]), "mostly outside"),
    visit_to(along_axis(dense + [70.0]), "most points inside"),
    visit_to(along_axis([5.0, -5.0]), "all inside"),
  ]

  expect strokes(hollowed_bed(), [:strokes(visits)])
    == ["dot in the hollow", "mostly inside", "all inside"]
  expect strokes(Bed.flat(), [:strokes(visits)]).is_empty()
}

type Kind = drawing | wipe | pause

test "just the strokes that are seen before the next wipe are listed, in order" {
  bed = hollowed_bed()
  for number in 0..3.pow(5) {
    var stages = List<Stage>(), unseen = List<Text>(), seen = List<Text>(), is_wiped = false
    for i in 0..5 {
      dot = visit_to([point(0.0, 0.0)], "{i}")
      match Kind.all[number / 3.pow(i) % 3] {
        :drawing => {
          stages.push(:strokes([dot]))
          unseen.push("{i}")
        }
        :wipe => {
          stages.push(:wipe([dot]))
          is_wiped = true
        }
        :pause => {
          stages.push(:pause(1))
          if not is_wiped { seen.append(replace(edit unseen, [])) }
        }
      }
    }

    expect strokes(bed, stages) == if is_wiped { seen } else { seen + unseen }
  }
}
