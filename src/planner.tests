import math { tau }
import random
import ./geometry { distance, path_length, point, polar }
import ./testing/plans { cuts_in, plan_of }
import ./testing/typed { line_through }

fn order(visits: [Visit]) -> Text { visits.map(visit => visit.stroke.source).join(" ") }

test "nothing to draw makes an empty plan" { expect plan_of(["", "# nothing"]).is_empty() }

test "strokes are reordered and reversed to follow on from each other" {
  visits = plan_of(["line 20,20 40,20\nline 20,20 20,0\nline 0,0 20,0"])
  expect order(visits) == "0:3 0:2 0:1"
  expect visits.all(visit => visit.route.is_empty())
}

test "drawings keep their order" {
  expect order(plan_of(["line 30,0 60,0", "line 0,0 30,0"])) == "0:1 1:1"
}

test "a loop is entered at its nearest point, and drawn all the way round" {
  visits = plan_of(["line 50,50 10,50 10,-50 50,-50 50,50"])
  expect cuts_in(visits) == [Move { from: center, to: point(10.0, 0.0), footing: :cut }]
  points = visits[0].stroke.points
  expect points.first() == points.last() and path_length(points).round() == 280.0
}

test "the ball goes back along its grooves" {
  visits = plan_of(["line 0,0 50,7\nline 0,0 -50,31\nline 0,0 3,-50\nline -25,-20 -25,40"])
  expect visits.size == 4 and cuts_in(visits).is_empty()
}

test "a route uses the grooves of an earlier drawing, and the lines of a later one" {
  (bridge, islands) = ("line -60,-21 60,21", "circle -70,-21 10\ncircle 70,21 10")
  expect cuts_in(plan_of([bridge, islands])).is_empty()
  expect cuts_in(plan_of([islands, bridge])).is_empty()
}

test "islands are joined by the shortest cuts, and each cut is made once" {
  cuts = cuts_in(plan_of(["circle 0,0 20\ncircle 60,0 10\ncircle -65,0 10\ncircle 90,0 10"]))
  expect cuts.size == 4

  // The map's sites are a millimeter apart, so each end may be half of that from the best place.
  for i, gap in [20.0, 30.0, 10.0, 35.0] {
    expect gap - 0.1 < distance(cuts[i].from, cuts[i].to) < gap + 1.0
  }
}

test "the ball can go through a crowd of tiny strokes, from any line to any other" (seed: u64) {
  var rng = random.new(seed)
  (hub, slant) = (polar(20.0 + rng.float(), tau * rng.float()), tau * rng.float())
  tips = [center]
    + List.filled_by(3, i => hub + hub.rotate(polar(1.0, F64(i - 1) * (1.2 + slant / 9.0))))
  specks = List.filled_by(30, _ => {
    (radius, angle) = (0.05 + rng.float(), tau * rng.float())
    middle = hub + polar(radius, angle)
    "circle {middle.x},{middle.y} {radius}"
  })

  var strokes = specks + tips.map(tip => line_through([hub, tip]))
  rng.shuffle(edit strokes)
  dots = tips.map(tip => line_through([tip]))
  visits = plan_of([strokes.join("\n"), dots.join("\n")])
  expect Set.of(visits.map(visit => visit.stroke.source)).size == 38 and cuts_in(visits).is_empty()
}

test "nothing before a wipe is a cut" {
  visits = plan_of(["circle 90,0 10\nline -200,0\nline 0,200\nwipe"])
  expect visits.size == 4 and cuts_in(visits).is_empty()
}

test "a wipe ends near the next drawing, and leaves no groove to follow but its last" {
  (radius, from) = each((20.0, 0.0), (180.0, 200.0))
  [cut] = cuts_in(plan_of(["circle 0,0 {radius}\nwipe\ncircle 0,0 {radius}"])) else panic("one cut")
  expect (cut.from.length() - from).abs() < 3.0 and (cut.to.length() - radius).abs() < 0.1
}

test "a design that's all in one piece isn't cut after a wipe, though it's in two drawings" {
  expect cuts_in(plan_of(["wipe", "line 150,0 160,0", "line 0,0 150,0"])).is_empty()
}

// A wipe can end at the center or the edge, so the nearer of those is all that there is to cross.
test "after a wipe, a design in one piece is cut no more than it must be, in any drawings" (
  seed: u64,
) {
  var rng = random.new(seed)
  (angle, radii) = (7.0 * rng.float(), List.filled_by(4, _ => F64(rng.below(201))).sorted())
  var pieces = List.filled_by(3, i => {
    (from, to) = (polar(radii[i], angle), polar(radii[i + 1], angle))
    "line {from.x},{from.y} {to.x},{to.y}"
  })

  rng.shuffle(edit pieces)
  var length = 0.0
  for cut in cuts_in(plan_of(["wipe", pieces[0], pieces[1], pieces[2]])) {
    length += distance(cut.from, cut.to)
  }

  // The search goes in eight directions, so a cut may be 9% over the shortest, and a site long.
  // It may also be carried on for 3 mm under a later piece, to join the one that it leads to.
  expect length <= 1.09 * min(radii[0], 200.0 - radii[3]) + 1.5 + 3.0
}

test "a pause ends a drawing, so no stroke is moved across it" {
  expect order(plan_of(["line 30,0 60,0\npause 1\nline 0,0 30,0"])) == "0:1 0:3"
}

test "a route that would show during a pause is a cut, whatever covers it afterward" {
  cover = each("wipe", "line 0,0 50,0")
  expect cuts_in(plan_of(["line 50,0", cover, "pause 1"])).is_empty()
  expect cuts_in(plan_of(["line 50,0", "pause 1", cover]))
    == [Move { from: center, to: point(50.0, 0.0), footing: :cut }]
}

test "the ball goes round a design that a pause will show, and under a wipe only after it" {
  horseshoe = "line 0,0 0,150 10,150 150,0 10,0"
  visits = plan_of([horseshoe, "line 0,0", "pause 1", "wipe"])
  expect visits[1].route.all(move => move.footing is :groove)
  expect visits[2].route.is_empty() and cuts_in(visits).is_empty()
  expect cuts_in(plan_of([horseshoe, "pause 1", "line -90,0", "wipe"])).is_empty()
}
