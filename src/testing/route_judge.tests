// Judges a design's routes, by the plain model in burial_model.tests and in the sand. The tests
// here show that it notices a bad route.
import math { tau }
import ../bed { Bed, cell_center, side }
import ../geometry { Point, distance, polar, subdivided }
import ../planner { Move, Visit }
import ./beds { finished_bed, pressed_bed }
import ./burial_model { Burials, Marks }
import ./measuring { segments_meet }
import ./plans { cuts_in, drawing_number, plan_of }

// The way to one stroke. Its cuts' marks begin at the time `leaves`, and the stroke's at `arrives`.
data Trip { visit: Visit, leaves: Int, arrives: Int }

// All that happens after the last wipe. `is_stroke` tells a stroke's marks from a cut's.
type Journey { trips: List<Trip>, marks: Marks, is_stroke: List<Bool> }

fn Journey.new(texts: [Text], visits: [Visit]) -> Journey {
  var journey = Journey { trips: [], marks: Marks(), is_stroke: [] }
  wipe = visits.find_last_where(visit => texts[drawing_number(visit)] == "wipe")
  if wipe is some(i) {
    // Of a wipe and all before it, only its last few turns could still be a groove.
    spiral = visits[i].stroke.points
    end = spiral[spiral.size - 1].length()
    journey.add_line(spiral.filter(at => (at.length() - end).abs() < 9.0), visits[i], false)
  }

  for visit in visits[(wipe else -1) + 1..] {
    leaves = journey.marks.all.size
    for cut in cuts_in([visit]) {
      journey.add_line(subdivided([cut.from, cut.to], 1.0), visit, false)
    }

    journey.trips.push(Trip { visit, leaves, arrives: journey.marks.all.size })
    journey.add_line(visit.stroke.points, visit, true)
  }

  journey
}

fn Journey.add_line(edit self, points: [Point], visit: Visit, is_stroke: Bool) {
  @marks.add_line(points, drawing_number(visit))
  @is_stroke.grow_by(points.size, is_stroke)
}

fn Journey.is_to_come(self, mark: Int, now: Int) -> Bool { mark >= now and @is_stroke[mark] }

// The middle 4 mm of the ball's mark has to be inside later grooves, which are 6 mm wide. The map
// can't see a sliver that's under a millimeter wide, so they get half of that on each side.
fn Journey.is_covered(self, at: Point, now: Int) -> Bool {
  [0, 1, 2, 3, 4, 5, 6, 7].all(spoke => {
    edge = at + polar(2.0, F64(spoke * 45).to_radians())
    @marks.lines_near(edge, 3.5).any(mark => @is_to_come(mark, now))
  })
}

fn Journey.is_in_groove(self, burials: Burials, trip: Trip, at: Point) -> Bool {
  @marks.lines_near(at, 1.0).any(mark => {
    if mark >= trip.leaves { return mark < trip.arrives }
    [mark, @marks.next(mark)].any(end => not burials.is_buried(@marks, end, trip.leaves))
  })
}

fn Journey.is_harmless(self, burials: Burials, trip: Trip, at: Point) -> Bool {
  @is_in_groove(burials, trip, at)
    or @marks.lines_near(at, 1.0).any(mark => @is_to_come(mark, trip.leaves))
    or @is_covered(at, trip.leaves)
}

fn place_text(at: Point, visit: Visit) -> Text {
  "{at.x.round_to(1)},{at.y.round_to(1)} on the way to {visit.stroke.source}"
}

// Returns the first place on each route that shows and isn't reported.
fn Journey.unreported(self) -> List<Text> {
  burials = Burials(@marks, :surely)
  @trips.filter_map(trip => {
    path = trip.visit.route.flat_map(move => subdivided([move.from, move.to], 0.5))
    at = try path.first_where(at => not @is_harmless(burials, trip, at))
    place_text(at, trip.visit)
  })
}

fn journey_of(texts: [Text]) -> Journey { Journey(texts, plan_of(texts)) }

pub fn expect_routes_reported(texts: [Text]) {
  Log.line("the design is {texts}")
  expect journey_of(texts).unreported() == []
}

test "the judge sees a cut that's left out of the report" {
  under = each("line 0,0 60,0", "line 0,0 60,0 60,4 0,4 0,8 60,8 60,12 0,12", "wipe")
  texts: List<Text> = [under, "line 30,4"]
  var visits = plan_of(texts)
  for edit move in visits[1].route { move.footing = :groove }
  expect Journey(texts, visits).unreported().size == 1
}

// At one time, the marks that the ball can surely go over without a cut.
data Ways { is_open: List<Bool>, now: Int }

fn Journey.ways_at(self, burials: Burials, now: Int) -> Ways {
  is_open = List.filled_by(@marks.all.size, mark => {
    if mark >= now { @is_stroke[mark] } else { not burials.is_buried(@marks, mark, now) }
  })

  Ways { is_open, now }
}

// Returns all the marks that harmless ways lead to from the given ones.
fn Journey.reach(self, ways: Ways, starts: [Int]) -> Set<Int> {
  var waiting = starts.filter(mark => ways.is_open[mark])
  var reached = Set.of(waiting)
  while waiting.pop() is some(mark) {
    for other in @marks.near(@marks.all[mark].at, 6.0) {
      if ways.is_open[other] and not reached.has(other) and @are_joined(ways, mark, other) {
        reached.add(other)
        waiting.push(other)
      }
    }
  }

  reached
}

// The ball can go along a line, change to one that meets it, or hop to one over covered ground.
fn Journey.are_joined(self, ways: Ways, a: Int, b: Int) -> Bool {
  (marks, after_a, after_b) = (@marks.all[..], @marks.next(a), @marks.next(b))
  if after_a == b or after_b == a { return true }

  do_meet = segments_meet(marks[a].at, marks[after_a].at, marks[b].at, marks[after_b].at)
  if do_meet and ways.is_open[after_a] and ways.is_open[after_b] { return true }

  marks[a].line != marks[b].line
    and subdivided([marks[a].at, marks[b].at], 0.5).all(at => @is_surely_covered(at, ways.now))
}

// A later groove runs right through this place, or they take in all of the ball's mark there.
fn Journey.is_surely_covered(self, at: Point, now: Int) -> Bool {
  if @marks.lines_near(at, 0.5).any(mark => @is_to_come(mark, now)) { return true }
  for radius in [3.0, 2.0, 1.0] {
    for spoke in 0..16 {
      edge = at + polar(radius, F64(spoke) * tau / 16.0)
      if not @marks.near(edge, 2.7).any(mark => @is_to_come(mark, now)) { return false }
    }
  }

  true
}

// Returns the marks where the strokes that are left in a trip's drawing may be started.
fn Journey.entrances(self, index: Int) -> List<Int> {
  drawing = drawing_number(@trips[index].visit)
  @trips[index..].filter(trip => drawing_number(trip.visit) == drawing).flat_map(trip => {
    points = trip.visit.stroke.points
    marks = List.filled_by(points.size, i => trip.arrives + i)
    if points.first() == points.last() { marks } else { marks.first_items(1) + marks.last_items(1) }
  })
}

// Returns what's wrong with a trip's cuts, if there was a harmless way round or a shorter cut.
fn Journey.better_way(self, burials: Burials, index: Int) -> Text? {
  trip = @trips[index]
  cuts = cuts_in([trip.visit])
  if cuts.is_empty() { return none }

  (ball, ways) = (trip.visit.route[0].from, @ways_at(burials, trip.leaves))
  near_side = @reach(ways, @marks.near(ball, 0.02))
  far_side = @reach(ways, @entrances(index))
  if near_side.has_any(far_side) { return "a harmless way leads to {trip.visit.stroke.source}" }

  // The search goes in eight directions, so a cut may be 9% over the shortest, and a site further
  // at each end. It may also be carried on over covered ground, to join a line.
  var least = 0.0
  for cut in cuts {
    bare = subdivided([cut.from, cut.to], 0.5).count(at => not @is_covered(at, trip.leaves))
    least += F64(bare) * 0.5 / 1.09 - 3.5
  }

  shore = [ball] + near_side.map(mark => @marks.all[mark].at)
  if least > 0.0 and shore.any(at => @marks.near(at, least).any(mark => far_side.has(mark))) {
    return "a shorter cut leads to {trip.visit.stroke.source}"
  }

  none
}

fn Journey.needless_cuts(self) -> List<Text> {
  burials = Burials(@marks, :maybe)
  List.filled_by(@trips.size, index => @better_way(burials, index)).filter_map(found => found)
}

pub fn expect_no_needless_cut(texts: [Text]) {
  Log.line("the design is {texts}")
  expect journey_of(texts).needless_cuts() == []
}

test "the judge finds the way that a planner missed" {
  (texts, complaint): (List<Text>, Str) = each(
    (["line 0,0 40,0 40,30", "line 60,20 0,20"], "a harmless way leads to 1:1"),
    (["line 0,0 40,0", "line 0,20", "line 20,-5 20,30 0,30 0,20"], "a harmless way leads to 1:1"),
    (["line 0,0 40,0", "line 0,20"], "a shorter cut leads to 1:1"),
  )
  var visits = plan_of(texts)
  (from, to) = (visits[1].route[0].from, visits[1].stroke.points[0])
  visits[1].route = [Move { from, to, footing: :cut }]
  expect Journey(texts, visits).needless_cuts() == [complaint]
}

// Returns the most levels of sand that are in the way of the ball's middle 4 mm, if it's set down
// here. Its lowest point is at level 32.
fn depth_in_way(bed: Bed, at: Point) -> F64 {
  nearest = [at.x, at.y].map(mm => (2.0 * mm).round().to_int_clamped(-420, 420) + side / 2)
  var depth = 0.0
  for row in nearest[1] - 4..=nearest[1] + 4 {
    for column in nearest[0] - 4..=nearest[0] + 4 {
      apart = distance(cell_center(column, row), at)
      if apart > 2.0 { continue }
      surface = 32.0 + 40.0 * (6.0 - (36.0 - apart * apart).sqrt())
      depth = max(depth, F64(bed.cells[row * side + column]) - surface)
    }
  }

  depth
}

// Returns the routes whose own groove is still in the sand at the end, where there's no line and
// no cut. A covered route may leave a notch in the side of a later line, but no more than 4 mm.
fn grooves_left(texts: [Text], visits: [Visit]) -> List<Text> {
  // For `lifted`, the ball is lifted over every route that isn't reported.
  (journey, real, lifted) =
    (Journey(texts, visits), finished_bed(visits), pressed_bed(visits, [:cut]))
  burials = Burials(journey.marks, :surely)
  var found = List<Text>()
  for visit in visits {
    trip = journey.trips.first_where(trip => trip.visit.stroke.source == visit.stroke.source)
    path = subdivided(visit.route.map(move => move.from) + [visit.stroke.points[0]], 0.5)
    var length = 0.0
    for i in 1..path.size {
      at = path[i]
      shows = depth_in_way(real, at) <= 6.0
        and depth_in_way(lifted, at) >= 20.0
        and not journey.marks.lines_near(at, 1.0)
          .any(mark => journey.is_to_come(mark, trip?.leaves else 0))
        and not (trip is some(known) and journey.is_in_groove(burials, known, at))
      length = if shows { length + distance(path[i - 1], at) } else { 0.0 }
      if length > 4.0 {
        found.push(place_text(at, visit))
        break
      }
    }
  }

  found
}

pub fn expect_no_groove_left(texts: [Text]) {
  Log.line("the design is {texts}")
  expect grooves_left(texts, plan_of(texts)) == []
}

test "the sand shows a cut that's left out of the report" {
  under = each("line 0,0 60,0", "line 0,0 60,0 60,4 0,4 0,8 60,8 60,12 0,12 0,16 60,16 60,20 0,20")
  texts: List<Text> = [under, "line 30,-20"]
  var visits = plan_of(texts)
  for edit move in visits[1].route { move.footing = :groove }
  expect grooves_left(texts, visits).size == 1
}
