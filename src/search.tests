import ./geometry { Point, center, distance, point, polar, subdivided }
import ./knots { knot_spacing }
import ./network { Footing }
import ./sites { nearest_site }
import ./testing/measuring { Place }

// Adds a line, and returns its first and last vertices.
fn add(edit network: Network, path: [Point], is_drawn: Bool) -> (Int, Int) {
  points = subdivided(path, knot_spacing)
  for at in points { network.cover.promise(at) }
  first = network.add_line(points)
  if is_drawn {
    for i in 0..points.size { network.draw(first + i) }
  }

  (first, first + points.size - 1)
}

// Returns the millimeters of each footing on the way from the start to the goal.
fn lengths(edit network: Network, start: Int, goal: Int) -> Map<Footing, F64> {
  network.set_entrance(goal, true)
  var search = Search()
  way = search.way_from(start, edit network).vertices
  expect way.first() == start and way.last() == goal
  var totals = Map.of(Footing.all, footing => (footing, 0.0))
  for i in 1..way.size {
    length = distance(network.point(way[i - 1]), network.point(way[i]))
    totals.get_or_insert(network.footing(way[i - 1], way[i]), 0.0) += length
  }

  totals
}

test "bare ground has to be cut" {
  var network = Network()
  (goal, _) = add(edit network, [point(30.0, 0.0)], false)
  expect lengths(edit network, nearest_site(center), goal).get(:cut) == 30.0
}

test "a long way round by a groove is better than a short cut" {
  var network = Network()
  hairpin = [center, point(150.0, 0.0), point(150.0, 3.0), point(0.0, 3.0)]
  (start, goal) = add(edit network, hairpin, true)
  totals = lengths(edit network, start, goal)
  expect totals.get(:cut) == 0.0 and totals.get(:groove) is some(length) and length > 295.0
}

test "a worn groove is only taken if there's no way round" {
  has_way_round = each(false, true)
  var network = Network()
  (west, east) = (point(-40.0, 0.0), point(40.0, 0.0))
  (start, goal) = add(edit network, [west, east], true)
  for x in [-4.0, 0.0, 4.0] {
    for y in [2.0, 6.0, 10.0] { _ = add(edit network, [point(x, y)], true) }
  }

  if has_way_round { _ = add(edit network, [west, point(0.0, -90.0), east], true) }
  totals = lengths(edit network, start, goal)
  expect totals.get(:cut) == 0.0
  expect totals.get(:groove) is some(length) and (length > 100.0) == has_way_round
}

test "ground under a later stroke is free" (angle: u8) {
  var network = Network()
  end = polar(30.0, F64(angle))
  for at in subdivided([center, end], knot_spacing) { network.cover.promise(at) }
  (goal, _) = add(edit network, [end, end.scale(1.2)], false)
  expect lengths(edit network, nearest_site(center), goal).get(:cut) == 0.0
}

test "grooves that cross are joined" (place: Place, first_angle: u8, second_angle: u8) {
  var network = Network()
  (at, a, b) =
    (place.point().scale(0.8), polar(9.3, F64(first_angle)), polar(9.7, F64(second_angle)))
  (start, _) = add(edit network, [at - a, at + a.scale(0.9)], true)
  (goal, _) = add(edit network, [at - b, at + b.scale(0.8)], true)
  expect lengths(edit network, start, goal).get(:cut) == 0.0
}

test "the frontier gives up its entries in order of cost" (steps: List<(u8, Bool)>) {
  var frontier = Frontier {}, waiting = List<Int>(), reached = 0
  for (choice, pops) in steps {
    edge_cost = [straight_cut_cost, diagonal_cut_cost, Int(choice)][choice % 3]
    frontier.push(Entry { cost: reached + edge_cost, vertex: 0 }, edge_cost)
    waiting.push(reached + edge_cost)
    if pops {
      waiting.sort()
      reached = waiting.remove(0)
      expect frontier.pop()?.cost == reached
    }
  }
}
