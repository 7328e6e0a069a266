// The knots that a search can go to from one site.
//
// Detailed artwork can put thousands of knots there, and most of them lead to the same places. So
// once a junction is crowded, it keeps just enough of them to lead everywhere that they all did,
// and offers its entrances one at a time.
import ./knots { Knots, for_joined_sites }

// A junction that has more knots than this is crowded.
const crowd_size = 100

// `waiting` has the entrances that were taken out of the crowd, and the last is the one on offer.
// It's boxed since few junctions need it, and searches are quicker if they're all small.
type Crowding = never_crowded | thinned(waiting: Box<List<u32>>)

pub type Junction { joined: List<u32> = [], crowding: Crowding = :never_crowded }

pub fn Junction.new() -> Junction { Junction {} }

pub fn Junction.add(edit self, knot: Int) { @joined.push(u32(knot)) }

pub fn Junction.is_empty(self) -> Bool { @joined.is_empty() and @crowding is :never_crowded }

// A crowd may have let this knot go, and needs it now that it's the latest groove.
pub fn Junction.note_drawn(edit self, knot: Int) {
  if @crowding is :thinned(_) { @add(knot) }
}

// Visits the knots that are on offer. Call `prune` first.
pub fn Junction.for_knots(self, visit: fn(Int)) {
  if @crowding is :thinned(waiting) and waiting.last() is some(entrance) { visit(entrance) }
  for knot in @joined { visit(knot) }
}

// Forgets the knots that are buried or not needed, and the waiting entrances that have been drawn.
pub fn Junction.prune(edit self, edit knots: Knots) {
  if @joined.size > crowd_size { @thin_crowd(edit knots) }
  if edit @crowding is :thinned(waiting) {
    while waiting.last() is some(knot) and not knots.is_entrance(knot) { _ = waiting.pop() }
  }

  @joined.retain(knot => knots.is_open(knot))
}

// Of the knots that lead to the same sites, this keeps the latest.
fn Junction.thin_crowd(edit self, edit knots: Knots) {
  var kept = List<u32>(), entrances = List<u32>(), reached = List<Int>()
  for knot in reverse replace(edit @joined, []) {
    if knots.is_entrance(knot) {
      entrances.push(knot)
    } else if knots.is_open(knot) {
      known = reached.size
      for near in knots.before(knot)..=knots.after(knot) {
        if not knots.is_open(near) { continue }
        for_joined_sites(knots.point(near), site => _ = reached.push_unique(site))
      }

      if reached.size > known { kept.push(knot) }
    }
  }

  @joined = kept.reversed()
  if edit @crowding is :thinned(waiting) {
    waiting.append(entrances)
  } else {
    @crowding = :thinned(Box.of(entrances))
  }
}
