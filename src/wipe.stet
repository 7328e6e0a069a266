// A wipe is a tight spiral over the whole table, which erases all that was there.
import math { tau }
import ./drawing { Drawing }
import ./geometry { Point, drawing_radius, polar, subdivided }

// In millimeters. The turns are a third of a groove apart.
const pitch = 2.0
const chord_length = 0.9

// Runs inward or outward, to leave the ball as near as it can to the drawings before the next wipe.
// They all count, since a route may go under the later ones.
pub fn path_before(later: [Drawing]) -> List<Point> {
  var nearest = drawing_radius, furthest = 0.0
  for drawing in later {
    :strokes(strokes) = drawing else break
    for stroke in strokes {
      for at in subdivided(stroke.points, chord_length) {
        nearest = min(nearest, at.length())
        furthest = max(furthest, at.length())
      }
    }
  }

  is_inward = later.first() is some(:strokes(_)) and nearest <= drawing_radius - furthest
  if is_inward { outward_spiral().reversed() } else { outward_spiral() }
}

// It ends with a whole turn round the edge.
fn outward_spiral() -> List<Point> {
  last_angle = (drawing_radius / pitch + 1.0) * tau
  var path = List<Point>(), angle = 0.0
  while angle < last_angle {
    radius = min(angle / tau * pitch, drawing_radius)
    path.push(polar(radius, angle))
    angle += chord_length / max(radius, pitch)
  }

  path.push(polar(drawing_radius, last_angle))
  path
}
