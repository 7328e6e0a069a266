// These judge the routes of generated designs, by the plain model in grooves.tests.
import ./designs { Figure, design, drawings_in, fills, outlines }
import ./geometry { Point, center, distance, polar, subdivided }
import ./grooves { Burials, Marks }
import ./planner { Move, Visit, plan }

// The way to one stroke. Its cuts' marks begin at the time `leaves`, and the stroke's at `arrives`.
data Trip { visit: Visit, leaves: Int, arrives: Int }

// All that happens after the last wipe. `is_stroke` tells a stroke's marks from a cut's.
type Journey { trips: List<Trip>, marks: Marks, is_stroke: List<Bool> }

fn drawing_number(visit: Visit) -> Int {
  visit.stroke.source.cut(':').0.to_int() else panic("drawings are named by number")
}

fn cuts_in(visit: Visit) -> List<Move> { visit.route.filter(move => move.footing is :cut) }

fn Journey.new(texts: [Text], visits: [Visit]) -> Journey {
  var journey = Journey { trips: [], marks: Marks(), is_stroke: [] }
  wipe = visits.find_last_where(visit => texts[drawing_number(visit)] == "wipe")
  if wipe is some(i) {
    // Of a wipe and all before it, only its last few turns could still be a groove.
    spiral = visits[i].stroke.points
    end = spiral[spiral.size - 1].length()
    journey.add_line(spiral.filter(at => (at.length() - end).abs() < 9.0), visits[i], false)
  }

  for visit in visits[(wipe else -1) + 1..] {
    leaves = journey.marks.all.size
    for cut in cuts_in(visit) {
      journey.add_line(subdivided([cut.from, cut.to], 1.0), visit, false)
    }

    journey.trips.push(Trip { visit, leaves, arrives: journey.marks.all.size })
    journey.add_line(visit.stroke.points, visit, true)
  }

  journey
}

fn Journey.add_line(edit self, points: [Point], visit: Visit, is_stroke: Bool) {
  @marks.add_line(points, drawing_number(visit))
  @is_stroke.grow_by(points.size, is_stroke)
}

fn Journey.is_to_come(self, mark: Int, now: Int) -> Bool { mark >= now and @is_stroke[mark] }

// The middle 4 mm of the ball's mark has to be inside later grooves, which are 6 mm wide. The map
// can't see a sliver that's under a millimeter wide, so they get half of that on each side.
fn Journey.is_covered(self, at: Point, now: Int) -> Bool {
  [0, 1, 2, 3, 4, 5, 6, 7].all(spoke => {
    edge = at + polar(2.0, F64(spoke * 45).to_radians())
    @marks.lines_near(edge, 3.5).any(mark => @is_to_come(mark, now))
  })
}

fn Journey.is_harmless(self, burials: Burials, trip: Trip, at: Point) -> Bool {
  @marks.lines_near(at, 1.0).any(mark => {
    if mark >= trip.leaves { return mark < trip.arrives or @is_stroke[mark] }
    not burials.is_buried(@marks, mark, trip.leaves)
      or not burials.is_buried(@marks, @marks.next(mark), trip.leaves)
  }) or @is_covered(at, trip.leaves)
}

// Returns the first place on each route that shows and isn't reported.
fn Journey.unreported(self) -> List<Text> {
  burials = Burials(@marks, :surely)
  @trips.filter_map(trip => {
    path = trip.visit.route.flat_map(move => subdivided([move.from, move.to], 0.5))
    at = try path.first_where(at => not @is_harmless(burials, trip, at))
    "{at.x.round_to(1)},{at.y.round_to(1)} on the way to {trip.visit.stroke.source}"
  })
}

fn journey_of(texts: [Text]) -> Journey { Journey(texts, plan(drawings_in(texts))) }

fn expect_routes_reported(texts: [Text]) {
  Log.line("the design is {texts}")
  expect journey_of(texts).unreported() == []
}

test "a route among outlines is reported, unless it's in an open groove or covered" (seed: u64) {
  expect_routes_reported(design(seed, outlines, 8))
}

test "so is a route among fills, and between a fill's own strokes" (seed: u64) {
  expect_routes_reported(design(seed, fills, 3))
}

test "so is a route among both" (seed: u64) { expect_routes_reported(design(seed, Figure.all, 6)) }

test "so is a route after a wipe" (seed: u64) {
  expect_routes_reported(design(seed, Figure.all, 4, has_wipe: true))
}

test "the judge sees a cut that's left out of the report" {
  under = each("line 0,0 60,0", "line 0,0 60,0 60,4 0,4 0,8 60,8 60,12 0,12", "wipe")
  texts: List<Text> = [under, "line 30,4"]
  var visits = plan(drawings_in(texts))
  for edit move in visits[1].route { move.footing = :groove }
  expect Journey(texts, visits).unreported().size == 1
}
