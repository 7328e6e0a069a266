// A wipe erases the table with a pass, which is a tight spiral over all of it. A pass carries sand
// the way that it runs, so the next one has to run the other way, and carry it back.
import math { tau }
import ./drawing { Item }
import ./geometry { Point, drawing_radius, polar, subdivided }

// In millimeters. The turns are a third of a groove apart.
const pitch = 2.0
const chord_length = 0.9

pub type Direction = inward | outward

fn Direction.opposite(self) -> Direction {
  if self is :inward { :outward } else { :inward }
}

spec fn take_turns(run: [Direction]) -> Bool {
  every i in 1..run.size { run[i] != run[i - 1] }
}

spec fn has_only_pauses_before_strokes(later: [Item]) -> Bool {
  any i in 0..later.size {
    later[i] is :strokes(_) and every before in 0..i { later[before] is :pause(_) }
  }
}

// Returns the passes that each item makes. Only a wipe makes any, and it makes a second if its
// first would end at the wrong place for the strokes after it. Pauses change no pass.
pub fn passes(items: [Item]) -> List<List<Direction>> {
  // Two passes in a row never run the same way, whatever is drawn between them.
  claim take_turns(result.flat_map(own => own))

  // Every wipe makes a pass, and only one that has strokes next can make two.
  claim result.size == items.size
  claim every i, own in result {
    if items[i] is :wipe(_) {
      own.size == 1 or (own.size == 2 and has_only_pauses_before_strokes(items[i + 1..]))
    } else {
      own.size == 0
    }
  }

  // The last pass before any strokes runs the way that they decide.
  claim every i, own in result {
    if items[i] is :wipe(_) and has_only_pauses_before_strokes(items[i + 1..]) {
      own.last() == direction_before(items[i + 1..])
    }
  }

  var made = List<List<Direction>>(), next = first_direction(items)
  for i, item in items {
    if item is not :wipe(_) {
      made.push([])
    } else if are_strokes_next(items[i + 1..]) and next != direction_before(items[i + 1..]) {
      made.push([next, next.opposite()])
    } else {
      made.push([next])
      next = next.opposite()
    }
  }

  made
}

fn are_strokes_next(later: [Item]) -> Bool {
  claim result == has_only_pauses_before_strokes(later)

  next = later.find_where(item => item is not :pause(_)) else return false
  later[next] is :strokes(_)
}

// The first row of wipes starts whichever way saves it a second pass.
fn first_direction(items: [Item]) -> Direction {
  start = items.find_where(item => item is :wipe(_)) else return :outward
  end = start + (items[start..].find_where(item => item is :strokes(_)) else return :outward)
  last = direction_before(items[end..])
  if items[start..end].count(item => item is :wipe(_)) % 2 == 1 { last } else { last.opposite() }
}

// Returns the direction that leaves the ball as near as it can to the drawings before the next
// wipe. They all count, since a route may go under the later ones.
fn direction_before(later: [Item]) -> Direction {
  var nearest = drawing_radius, furthest = 0.0
  for item in later {
    if item is :wipe(_) { break }
    :strokes(strokes) = item else continue
    for stroke in strokes {
      for at in subdivided(stroke.points, chord_length) {
        nearest = min(nearest, at.length())
        furthest = max(furthest, at.length())
      }
    }
  }

  if nearest <= drawing_radius - furthest { :inward } else { :outward }
}

pub fn spiral(direction: Direction) -> List<Point> {
  if direction is :inward { outward_spiral().reversed() } else { outward_spiral() }
}

// It ends with a whole turn round the edge.
fn outward_spiral() -> List<Point> {
  last_angle = (drawing_radius / pitch + 1.0) * tau
  var path = List<Point>(), angle = 0.0
  while angle < last_angle {
    radius = min(angle / tau * pitch, drawing_radius)
    path.push(polar(radius, angle))
    angle += chord_length / max(radius, pitch)
  }

  path.push(polar(drawing_radius, last_angle))
  path
}
