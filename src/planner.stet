// Orders the strokes and connects them. The ball always goes next to the stroke that it can reach
// with the least cutting, and among those to the nearest.
import ./drawing { Item, Seconds, Stroke }
import ./geometry { Point, center, subdivided }
import ./knots { knot_spacing }
import ./network { Footing, Network, is_site }
import ./rerouting { Budget }
import ./search { Search, Way }
import ./sites { nearest_site }
import ./wipe

// A straight part of a route.
pub data Move { from: Point, to: Point, footing: Footing }

// The route to a stroke, and then the stroke's points in the order that the ball takes them.
pub data Visit { route: List<Move>, stroke: Stroke }

pub fn Visit.path(self) -> List<Point> { @route.map(move => move.to) + @stroke.points }

// What the ball does for one item.
pub type Stage = strokes(List<Visit>) | wipe(passes: List<Visit>) | pause(Seconds)

pub data Plan { stages: List<Stage> }

pub spec fn visits_in(stage: Stage) -> [Visit] {
  match stage {
    :strokes(visits) | :wipe(visits) => visits
    :pause(_) => []
  }
}

pub fn Plan.visits(self) -> List<Visit> {
  // The report is made from these, so none is lost, added or out of order.
  claim identical(result, @stages.flat_map(stage => visits_in(stage)))

  visits_of(@stages)
}

pub fn visits_of(stages: [Stage]) -> List<Visit> {
  stages.flat_map(stage => if stage is :strokes(visits) | :wipe(visits) { copy visits } else { [] })
}

// `ball` is a vertex of the network.
type Planner { network: Network, search: Search, ball: Int }

// A stroke, as the vertices of its first and last knots.
data Span { first: Int, last: Int, is_loop: Bool }

pub fn plan(items: [Item]) -> Plan {
  // Each drawing, wipe and pause keeps its place, and each pause its length.
  claim result.stages.size == items.size
  claim every i, stage in result.stages {
    match stage {
      :pause(seconds) => items[i] is :pause(asked) and seconds == asked
      :strokes(_) => items[i] is :strokes(_)
      :wipe(_) => items[i] is :wipe(_)
    }
  }

  passes = wipe.passes(items)
  layers = List.filled_by(items.size, i => layers_of(items[i], i, passes[i]))
  var planner = Planner { network: Network(), search: Search(), ball: nearest_site(center) }
  var stages = List<Stage>()
  for i, item in items {
    if begins_design(items, i) { planner.promise(layers[i..design_end(items, i)]) }
    stages.push(match item {
      :strokes(_) => :strokes(planner.visits_for(layers[i]))
      :wipe(_) => :wipe(planner.visits_for(layers[i]))
      :pause(seconds) => :pause(seconds)
    })
  }

  Plan { stages }
}

// A design is finished by a pause, or by the end of the run. A pause shows the table as it is, so
// only the rest of its own design can cover a route.
fn begins_design(items: [Item], i: Int) -> Bool { i == 0 or items[i - 1] is :pause(_) }

fn design_end(items: [Item], start: Int) -> Int {
  size = items[start..].find_where(item => item is :pause(_)) else return items.size
  start + size
}

// A drawing, or one pass of a wipe, whose points are close enough together to be knots. `number` is
// its item's place in the run.
data Layer { number: Int, strokes: List<Stroke>, is_wipe: Bool }

fn layers_of(item: Item, number: Int, passes: [wipe.Direction]) -> List<Layer> {
  match item {
    :strokes(strokes) => {
      knotted_strokes = strokes.map(stroke => knotted(stroke.points, stroke.source))
      [Layer { number, strokes: knotted_strokes, is_wipe: false }]
    }
    :wipe(source) => passes.map(direction => {
      Layer { number, strokes: [knotted(wipe.spiral(direction), source)], is_wipe: true }
    })
    :pause(_) => []
  }
}

fn knotted(path: [Point], source: Str) -> Stroke {
  Stroke { points: subdivided(path, knot_spacing), source }
}

// Lets routes go over the ground that a design's items will cover.
fn Planner.promise(edit self, design: [List<Layer>]) {
  for layers in design {
    for layer in layers {
      for stroke in layer.strokes {
        for at in stroke.points { @network.cover.promise(at) }
        @network.grain.lay(stroke.points, layer.number)
      }
    }
  }
}

fn Planner.visits_for(edit self, layers: [Layer]) -> List<Visit> {
  var visits = List<Visit>()
  for layer in layers { @draw(layer, edit visits) }
  visits
}

fn Planner.draw(edit self, layer: Layer, edit visits: List<Visit>) {
  @network.begin_drawing()
  var spans = List<Span>()
  for stroke in layer.strokes { spans.push(@add_stroke(stroke.points, layer.is_wipe)) }

  var budget = Budget()
  for turn in 0..spans.size {
    way = @way_to_next_stroke(layer, turn == 0, edit budget)
    route = route_along(way.vertices, @network)
    for move in route {
      if move.footing is :cut { @add_cut(move) }
    }

    index = spans.partition_point(span => span.last < way.entrance())
    points = @trace(spans[index], way.entrance())
    visits.push(Visit { route, stroke: Stroke { points, source: layer.strokes[index].source } })
  }
}

// Takes the cheapest way, unless that runs along the grain, where it would leave a band.
fn Planner.way_to_next_stroke(edit self, layer: Layer, is_first: Bool, edit budget: Budget) -> Way {
  cheapest = @search.way_from(@ball, edit @network)
  along = @network.length_along_grain(cheapest.vertices)
  if not budget.allows(along) { return cheapest }

  // A fill that's been begun has to be drawn in turn, unless a later drawing will cover it.
  last_drawing = @network.grain.last_drawing_over(@network.point(cheapest.entrance()))
  goal: Int? = if is_first or last_drawing > layer.number { none } else { cheapest.entrance() }
  across = @search.way_from(@ball, edit @network, goal, minds_grain: true)
  budget.charge(along, across.effort)
  across
}

// A loop may be started anywhere, and any other stroke at either end, unless it's a wipe.
fn Planner.add_stroke(edit self, knots: [Point], is_wipe: Bool) -> Span {
  first = @network.add_line(knots)
  span = Span { first, last: first + knots.size - 1, is_loop: knots.first() == knots.last() }
  for vertex in span.first..=span.last {
    is_other_way_in = span.is_loop or vertex == span.last
    @network.set_entrance(vertex, vertex == span.first or (is_other_way_in and not is_wipe))
  }

  span
}

// Once a cut has been made, later routes can use its groove and do no more harm.
fn Planner.add_cut(edit self, cut: Move) {
  knots = subdivided([cut.from, cut.to], knot_spacing)
  for at in knots { @network.cover.promise(at) }
  first = @network.add_line(knots)
  for vertex in first..first + knots.size { @network.draw(vertex) }
}

// Draws a stroke from one of its entrances, and returns its points in that order.
fn Planner.trace(edit self, span: Span, entrance: Int) -> List<Point> {
  var points = List<Point>()
  for vertex in span.vertices_from(entrance) {
    @network.draw(vertex)
    points.push(@network.point(vertex))
    @ball = vertex
  }

  points
}

fn Span.vertices_from(self, entrance: Int) -> List<Int> {
  forward = List.filled_by(@last - @first + 1, i => @first + i)
  if entrance == @first { return forward }
  if not @is_loop { return forward.reversed() }
  forward[entrance - @first..] + forward[..=entrance - @first]
}

// Turns a way through the network into moves. The sites of a cut make a staircase, which is
// replaced by one straight move.
fn route_along(way: [Int], network: Network) -> List<Move> {
  var route = List<Move>(), from = network.point(way[0])
  for i, footing in footings_along(way, network) {
    // Where lines meet, the ball hops straight from knot to knot, and not by way of the site.
    if not is_site(way[i]) and is_site(way[i + 1]) and not is_site(way[i + 2]) { continue }

    to = network.point(way[i + 1])
    if footing is :cut and route.last()?.footing == :cut {
      route[route.size - 1].to = to
    } else if to != from {
      route.push(Move { from, to, footing })
    }

    from = to
  }

  route
}

// A cut that stops within this many edges of a line is carried on to it, so that their grooves
// join.
const cut_overrun = 3

fn footings_along(way: [Int], network: Network) -> List<Footing> {
  edges = List.filled_by(way.size - 1, i => network.footing(way[i], way[i + 1]))
  var footings = copy edges
  for i, edge in edges {
    if edge is not :cut { continue }
    if way[i + 2..].first_items(cut_overrun).find_where(vertex => not is_site(vertex))
        is some(ahead) {
      footings[i + 1..=i + 1 + ahead].fill(:cut)
    }

    start = max(i - cut_overrun, 0)
    if way[start..i].find_last_where(vertex => not is_site(vertex)) is some(behind) {
      footings[start + behind..i].fill(:cut)
    }
  }

  footings
}
