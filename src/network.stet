// The ways that the ball can go between strokes, as a graph.
//
// Its vertices are the sites of the map, and after those the knots, which are points along lines.
// A knot is joined to the next one on its line, and to the sites beside it. So lines that touch or
// cross meet at a site.
import ./cover { Cover }
import ./geometry { Point, distance }
import ./grain { Grain }
import ./junction { Junction }
import ./knots { Knots, for_joined_sites }
import ./sites { is_in_reach, map_side, nearest_site, site_count, site_point }

// What a part of a route runs on. Only a cut shows in the finished design.
pub type Footing = groove | covered | cut

pub type Network {
  pub cover: Cover = Cover(),
  pub grain: Grain = Grain(),
  knots: Knots = Knots(),
  junctions: List<Junction> = List.filled_by(site_count, _ => Junction()),
}

pub fn Network.new() -> Network { Network {} }

pub fn Network.vertex_count(self) -> Size { site_count + @knots.count() }

pub fn is_site(vertex: Int) -> Bool { vertex < site_count }

fn knot_at(vertex: Int) -> Int { vertex - site_count }

pub fn Network.point(self, vertex: Int) -> Point {
  if is_site(vertex) { site_point(vertex) } else { @knots.point(knot_at(vertex)) }
}

// Adds an undrawn line whose points have been promised to the cover, and are at most
// `knot_spacing` apart. Returns the vertex of the first, which the others follow.
pub fn Network.add_line(edit self, points: [Point]) -> Int {
  first = @vertex_count()
  @knots.add_line(points)
  for i, at in points {
    for_joined_sites(at, site => @junctions[site].add(knot_at(first + i)))
  }

  first
}

pub fn Network.set_entrance(edit self, vertex: Int, is_entrance: Bool) {
  @knots.set_entrance(knot_at(vertex), is_entrance)
}

pub fn Network.is_entrance(self, vertex: Int) -> Bool {
  not is_site(vertex) and @knots.is_entrance(knot_at(vertex))
}

pub fn Network.begin_drawing(edit self) { @knots.begin_drawing() }

// Rolls the ball over a knot, which keeps its promise and makes it part of a groove.
pub fn Network.draw(edit self, vertex: Int) {
  knot = knot_at(vertex)
  at = @knots.point(knot)
  if not @knots.is_drawn(knot) { @cover.release(at) }
  @knots.draw(knot)
  for_joined_sites(at, site => @junctions[site].note_drawn(knot))
}

// Returns the footing of the edge between two vertices.
pub fn Network.footing(self, from: Int, to: Int) -> Footing {
  vertex = max(from, to)
  if not is_site(vertex) {
    return if @knots.is_drawn(knot_at(vertex)) { :groove } else { :covered }
  }

  if @is_covered(from, to) { :covered } else { :cut }
}

fn Network.is_covered(self, from: Int, to: Int) -> Bool {
  @cover.is_covered_later(from) and @cover.is_covered_later(to)
}

// Returns how far a way runs along the inner lines of a fill or a wipe that will cover it.
pub fn Network.length_along_grain(self, way: [Int]) -> F64 {
  var length = 0.0
  for i in 1..way.size { length += @edge_along_grain(way[i - 1], way[i]) }
  length
}

fn Network.edge_along_grain(self, from: Int, to: Int) -> F64 {
  if @footing(from, to) is not :covered { return 0.0 }

  // Where the grain turns, a step is across it if that's so at either end.
  (a, b) = (@point(from), @point(to))
  min(
    @grain.length_along(nearest_site(a), b - a, @cover),
    @grain.length_along(nearest_site(b), b - a, @cover),
  )
}

// Costs are lengths in hundredths of a millimeter, times these. No detour on the table costs as
// much as the shortest cut. Lines are preferred to covered ground, since a mark there shows until
// it's covered.
const line_weight = 1
const join_weight = 2
const covered_weight = 10
const cut_weight = 1 << 32

// A search that minds the grain adds this cost for each millimeter along it.
const grain_cost = 20_000.0

// Each worn knot costs this much more, which makes its groove the last resort before a cut.
const worn_cost = 1 << 24

const straight_steps = [1, -1, map_side, -map_side]
const diagonal_steps = [map_side + 1, map_side - 1, 1 - map_side, -1 - map_side]
const straight_length = 100
const diagonal_length = 141

// These are the only costs that an edge which cuts can have.
pub const straight_cut_cost = straight_length * cut_weight
pub const diagonal_cut_cost = diagonal_length * cut_weight

// Visits each neighbor of a vertex, with the cost of going there.
pub inline fn Network.for_edges(edit self, vertex: Int, visit: fn(Int, Int)) {
  at = @point(vertex)
  if is_site(vertex) {
    for step in straight_steps { @cross_ground(vertex, vertex + step, straight_length, visit) }
    for step in diagonal_steps { @cross_ground(vertex, vertex + step, diagonal_length, visit) }
    if @junctions[vertex].is_empty() { return }  // Most are, and this saves time.

    @junctions[vertex].prune(edit @knots)
    @junctions[vertex].for_knots(knot => @go_to_knot(at, knot, join_weight, visit))
    return
  }

  for_joined_sites(at, site => visit(site, hundredths(at, site_point(site)) * join_weight))
  knot = knot_at(vertex)
  for next in [@knots.after(knot), @knots.before(knot)] {
    if next != knot and @knots.is_open(next) { @go_to_knot(at, next, line_weight, visit) }
  }
}

// Does the same as `for_edges`, with the cost of the grain added.
pub fn Network.for_edges_with_grain(edit self, vertex: Int, visit: fn(Int, Int)) {
  var edges = List<(Int, Int)>()
  @for_edges(vertex, (next, cost) => edges.push((next, cost)))
  for (next, cost) in edges {
    extra = (@edge_along_grain(vertex, next) * grain_cost).to_int() else panic("edges are short")
    visit(next, cost + extra)
  }
}

inline fn Network.cross_ground(self, from: Int, to: Int, length: Int, visit: fn(Int, Int)) {
  if not is_in_reach(to) { return }
  visit(to, length * if @is_covered(from, to) { covered_weight } else { cut_weight })
}

inline fn Network.go_to_knot(self, from: Point, knot: Int, weight: Int, visit: fn(Int, Int)) {
  wear = if @knots.is_worn(knot) { worn_cost } else { 0 }
  visit(site_count + knot, hundredths(from, @knots.point(knot)) * weight + wear)
}

fn hundredths(a: Point, b: Point) -> Int {
  (distance(a, b) * 100.0).ceil().to_int() else panic("neighbors are close together")
}
