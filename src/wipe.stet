// A wipe is a tight spiral over the whole table, which erases all that was there.
import math { tau }
import ./drawing { Drawing }
import ./geometry { Point, drawing_radius, polar, subdivided }

// In millimeters. The turns are a third of a groove apart.
const pitch = 2.0
const chord_length = 0.9

// Runs inward or outward, to leave the ball as near as it can to the next drawing.
pub fn path_before(next: read Drawing?) -> List<Point> {
  var path = outward_spiral()
  if next is some(:strokes(strokes)) {
    var nearest = drawing_radius, furthest = 0.0
    for stroke in strokes {
      for at in subdivided(stroke.points, chord_length) {
        nearest = min(nearest, at.length())
        furthest = max(furthest, at.length())
      }
    }

    if nearest <= drawing_radius - furthest { path.reverse() }
  }

  path
}

// A wipe levels a groove that crosses its turns, but one that ran along them leaves a band in its
// ripples. So routes keep off all but the turn round the edge, which has no ripples beyond it.
pub fn is_inner_turn(at: Point) -> Bool { at.length() < drawing_radius - pitch / 4.0 }

// It ends with a whole turn round the edge.
fn outward_spiral() -> List<Point> {
  last_angle = (drawing_radius / pitch + 1.0) * tau
  var path = List<Point>(), angle = 0.0
  while angle < last_angle {
    radius = min(angle / tau * pitch, drawing_radius)
    path.push(polar(radius, angle))
    angle += chord_length / max(radius, pitch)
  }

  path.push(polar(drawing_radius, last_angle))
  path
}
