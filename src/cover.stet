// The ground that strokes have promised to roll over. A route may cross it, since its mark will be
// covered.
import ./geometry { Point }
import ./sites { disc, for_sites_near, groove_radius, site_count }

// Ground counts as covered if all of these are. They stop 0.76 mm short of a groove's edge, so
// that every later stroke has an unbroken line of covered sites along it.
const under_ball: List<Int> = disc(2.24)

// For each site, how many promised points will roll over it, and how many of the sites under a ball
// there have any.
pub type Cover {
  promised: List<u32> = List.filled(site_count, u32(0)),
  covered_under_ball: List<u8> = List.filled(site_count, u8(0)),
}

pub fn Cover.new() -> Cover { Cover {} }

// Records that a stroke will take the ball over this point.
pub fn Cover.promise(edit self, at: Point) {
  for_sites_near(at, groove_radius, site => {
    @promised[site] += 1
    if @promised[site] == 1 {
      for offset in under_ball { @covered_under_ball[site + offset] += 1 }
    }
  })
}

// Takes back one call of `promise` for this point.
pub fn Cover.release(edit self, at: Point) {
  for_sites_near(at, groove_radius, site => {
    @promised[site] -= 1
    if @promised[site] == 0 {
      for offset in under_ball { @covered_under_ball[site + offset] -= 1 }
    }
  })
}

// Whether later strokes will roll over the mark that the ball would leave at this site.
pub fn Cover.is_covered_later(self, site: Int) -> Bool {
  Int(@covered_under_ball[site]) == under_ball.size
}
