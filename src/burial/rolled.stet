// The ground that the ball has rolled over.
import ../geometry { Point }
import ../sites { for_sites_near, groove_radius, site_count }

// When each site was last rolled over, or -1.
pub type Rolled { times: List<F64> = List.filled(site_count, -1.0) }

pub fn Rolled.new() -> Rolled { Rolled {} }

// Returns when the ball was last on the least recent part of the ground that's now under it.
pub fn Rolled.roll(edit self, at: Point, time: F64) -> F64 {
  var oldest = time
  for_sites_near(at, groove_radius, site => oldest = min(oldest, replace(edit @times[site], time)))
  oldest
}

pub fn Rolled.time_at(self, site: Int) -> F64 { @times[site] }

// Whether all of a patch has been rolled over since a time. The patch is offsets from its middle.
pub fn Rolled.is_solid(self, middle: Int, patch: [Int], since: F64) -> Bool {
  patch.all(offset => @times[middle + offset] >= since)
}
