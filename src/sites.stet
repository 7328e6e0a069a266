// The planner's map of the table. It has a site at each whole millimeter, in rows from the bottom
// left.
import ./geometry { Point, drawing_radius, point }

// There's a margin round the drawings, so that no look around a site leaves the map.
pub const map_side = 440
pub const site_count = map_side * map_side

// In millimeters, half the width of a groove in flat sand.
pub const groove_radius = 3.0

// Routes go this far out, so that they can reach every site beside a stroke on the edge.
const route_radius = drawing_radius + 1.0

// Returns the offsets of the sites within so many millimeters of one, with the furthest first.
pub fn disc(radius: F64) -> List<Int> {
  reach = radius.floor().to_int() else panic("a disc fits on the map")
  var offsets = List<(Int, Int)>()
  for y in -reach..=reach {
    for x in -reach..=reach {
      if F64(x * x + y * y) <= radius * radius { offsets.push((x, y)) }
    }
  }

  offsets.sorted_by(((x, y)) => -x * x - y * y).map(((x, y)) => y * map_side + x)
}

pub fn site_point(site: Int) -> Point {
  point(F64(site % map_side - map_side / 2), F64(site / map_side - map_side / 2))
}

pub fn nearest_site(at: Point) -> Int { line_below(at.y + 0.5) * map_side + line_below(at.x + 0.5) }

fn line_below(mm: F64) -> Int {
  (mm + F64(map_side / 2)).floor().to_int(0, map_side - 1) else panic("strokes are on the table")
}

pub fn for_sites_near(at: Point, radius: F64, visit: fn(Int)) {
  for row in line_below(at.y - radius)..=line_below(at.y + radius) {
    for column in line_below(at.x - radius)..=line_below(at.x + radius) {
      offset = point(F64(column - map_side / 2), F64(row - map_side / 2)) - at
      if offset.length_squared() <= radius * radius { visit(row * map_side + column) }
    }
  }
}

const sites_in_reach: List<Bool> = List.filled_by(site_count, site => {
  site_point(site).length_squared() <= route_radius * route_radius
})

pub fn is_in_reach(site: Int) -> Bool { sites_in_reach[site] }
