// The grain is the way that promised lines run. A fill or a wipe levels a groove that crosses its
// lines, but one that ran along them leaves a band in its ripples.
import ./cover { Cover }
import ./geometry { Point, point }
import ./sites { for_sites_near, groove_radius, map_side, nearest_site, site_count }

// The grain is kept to the nearest of the map's directions, so that a route can go straight across
// it. `near` leads to a site just beside a line, and `far` to one beyond its groove.
table Axis   | x: F64 | y: F64 | near: Int    | far: Int {
  east       | 1.0    | 0.0    | 2 * map_side | 5 * map_side
  north_east | 0.707  | 0.707  | map_side - 1 | 4 * (map_side - 1)
  north      | 0.0    | 1.0    | 2            | 5
  north_west | -0.707 | 0.707  | map_side + 1 | 4 * (map_side + 1)
}

fn Axis.length_along(self, step: Point) -> F64 { step.dot(point(@x, @y)).abs() }

// For each site, the way that the last promised line over it runs, and that line's drawing.
pub type Grain {
  axes: List<Axis?> = List.filled(site_count, none),
  drawings: List<Int> = List.filled(site_count, -1),
}

pub fn Grain.new() -> Grain { Grain {} }

// Records which way a promised line runs. Later lines replace the grain of earlier ones.
pub fn Grain.lay(edit self, points: [Point], drawing: Int) {
  for i in 1..points.size {
    step = points[i] - points[i - 1]
    axis = Axis.all.max_by(axis => axis.length_along(step)) else panic("there are four")
    for_sites_near(points[i], groove_radius, site => {
      @axes[site] = axis
      @drawings[site] = drawing
    })
  }
}

// Returns the number of the last drawing that has a line over a place, or -1.
pub fn Grain.last_drawing_over(self, at: Point) -> Int { @drawings[nearest_site(at)] }

// Returns how far a step from a site runs along the lines of a fill or a wipe that's still to come.
// Their outermost line doesn't count, since it has no ripples beyond it, and nor do lines that
// merely cross.
pub fn Grain.length_along(self, site: Int, step: Point, cover: Cover) -> F64 {
  axis = @axes[site] else return 0.0
  is_inside = [site + axis.near, site - axis.near].all(side => cover.is_covered_later(side))
    and [site + axis.far, site - axis.far].any(side => {
      cover.is_covered_later(side) and @axes[side] == axis
    })

  if is_inside { axis.length_along(step) } else { 0.0 }
}
