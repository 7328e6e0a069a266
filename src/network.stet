// The ways that the ball can go between strokes, as a graph.
//
// Its vertices are the sites of the map, and after those the knots, which are points along
// lines. A knot is joined to the next one on its line, and to the sites beside it. So lines that
// touch or cross meet at a site.
import ./burial/grooves { Grooves, Imprint }
import ./cover { Cover }
import ./geometry { Point, distance }
import ./grain { Grain }
import ./sites { for_sites_near, is_in_reach, map_side, nearest_site, site_count, site_point }

// In millimeters. Where two lines cross, some site is within 0.87 of a knot of each.
pub const knot_spacing = 1.0
const join_radius = 0.9

// A line has a corner where it turns aside by more than this for each millimeter, which is 27°.
const sharpest_bend = 0.5

// A site that has more knots than this beside it is crowded. Detailed artwork can put thousands
// there, and most of them lead to the same places.
const crowd_size = 100

// What a part of a route runs on. Only a cut shows in the finished design.
pub type Footing = groove | covered | cut

type State = undrawn | drawn(Imprint) | buried

// A search ends at an entrance, which is a knot where an undrawn stroke may be started.
data Knot { at: Point, continues: Bool, is_entrance: Bool = false, state: State = :undrawn }

pub type Network {
  pub cover: Cover = Cover(),
  pub grain: Grain = Grain(),
  pub grooves: Grooves = Grooves(),
  knots: List<Knot> = [],
  knots_beside: List<List<u32>> = List.filled(site_count, List<u32>()),

  // For each site that's been crowded, the entrances that were taken from beside it.
  waiting: List<List<u32>?> = List.filled(site_count, none),
}

pub fn Network.new() -> Network { Network {} }

pub fn Network.vertex_count(self) -> Size { site_count + @knots.size }

pub fn is_site(vertex: Int) -> Bool { vertex < site_count }

pub fn Network.point(self, vertex: Int) -> Point {
  if is_site(vertex) { site_point(vertex) } else { @knots[vertex - site_count].at }
}

// Adds an undrawn line whose points have been promised to the cover, and are at most
// `knot_spacing` apart. Returns the vertex of the first, which the others follow.
pub fn Network.add_line(edit self, points: [Point]) -> Int {
  first = @vertex_count()
  for i, at in points {
    @knots.push(Knot { at, continues: i + 1 < points.size })
    for_sites_near(at, join_radius, site => @knots_beside[site].push(u32(first + i)))
  }

  first
}

pub fn Network.set_entrance(edit self, vertex: Int, is_entrance: Bool) {
  @knots[vertex - site_count].is_entrance = is_entrance
}

pub fn Network.is_entrance(self, vertex: Int) -> Bool {
  not is_site(vertex) and @knots[vertex - site_count].is_entrance
}

// Rolls the ball over a knot, which makes it part of a groove.
pub fn Network.draw(edit self, vertex: Int) {
  index = vertex - site_count
  (before, after) = (@index_before(index), @index_after(index))
  heading = heading_through(@knots[before].at, @knots[index].at, @knots[after].at)

  edit knot = @knots[index]
  if knot.state is :undrawn { @cover.release(knot.at) }
  knot.state = :drawn(@grooves.roll(knot.at, heading))
  knot.is_entrance = false

  // A crowded site may have let this knot go, and needs it now that it's the latest groove.
  for_sites_near(knot.at, join_radius, site => {
    if @waiting[site] is not none { @knots_beside[site].push(u32(vertex)) }
  })
}

// At a corner, neither side runs the way that's halfway between them, and a line that does mustn't
// count as beside it.
fn heading_through(before: Point, at: Point, after: Point) -> Point {
  (inward, outward) = (at - before, after - at)
  is_corner = inward.cross(outward).abs() > inward.dot(outward) * sharpest_bend
  if is_corner { outward } else { after - before }
}

fn Network.has_previous(self, index: Int) -> Bool { index > 0 and @knots[index - 1].continues }

// At a line's end, these return the knot itself.
fn Network.index_before(self, index: Int) -> Int {
  if @has_previous(index) { index - 1 } else { index }
}

fn Network.index_after(self, index: Int) -> Int {
  if @knots[index].continues { index + 1 } else { index }
}

// Returns the footing of the edge between two vertices.
pub fn Network.footing(self, from: Int, to: Int) -> Footing {
  knot = max(from, to)
  if not is_site(knot) {
    return if @knots[knot - site_count].state is :undrawn { :covered } else { :groove }
  }

  if @is_covered(from, to) { :covered } else { :cut }
}

fn Network.is_covered(self, from: Int, to: Int) -> Bool {
  @cover.is_covered_later(from) and @cover.is_covered_later(to)
}

// Returns how far an edge runs along the inner lines of a fill or a wipe that will cover it.
pub fn Network.length_along_grain(self, from: Int, to: Int) -> F64 {
  if @footing(from, to) is not :covered { return 0.0 }

  // Where the grain turns, a step is across it if that's so at either end.
  (a, b) = (@point(from), @point(to))
  min(
    @grain.length_along(nearest_site(a), b - a, @cover),
    @grain.length_along(nearest_site(b), b - a, @cover),
  )
}

// Costs are lengths in hundredths of a millimeter, times these. No detour on the table costs as
// much as the shortest cut. Lines are preferred to covered ground, since a mark there shows until
// it's covered.
const line_weight = 1
const join_weight = 2
const covered_weight = 10
const cut_weight = 1 << 32

// A search that minds the grain adds this cost for each millimeter along it.
const grain_cost = 20_000.0

// Each worn knot costs this much more, which makes its groove the last resort before a cut.
const worn_cost = 1 << 24

const straight_steps = [1, -1, map_side, -map_side]
const diagonal_steps = [map_side + 1, map_side - 1, 1 - map_side, -1 - map_side]
const straight_length = 100
const diagonal_length = 141

// These are the only costs that an edge which cuts can have.
pub const straight_cut_cost = straight_length * cut_weight
pub const diagonal_cut_cost = diagonal_length * cut_weight

// Visits each neighbor of a vertex, with the cost of going there.
pub fn Network.for_edges(edit self, vertex: Int, visit: fn(Int, Int)) {
  at = @point(vertex)
  if is_site(vertex) {
    for step in straight_steps { @cross_ground(vertex, vertex + step, straight_length, visit) }
    for step in diagonal_steps { @cross_ground(vertex, vertex + step, diagonal_length, visit) }
    if @knots_beside[vertex].size > crowd_size { @thin_crowd(vertex) }
    if @next_waiting(vertex) is some(knot) { visit(knot, @cost_to_knot(at, knot, join_weight)) }
    if @knots_beside[vertex].is_empty() { return }

    @knots_beside[vertex].retain(knot => is_open(edit @knots[knot - site_count], @grooves))
    for knot in @knots_beside[vertex] { visit(knot, @cost_to_knot(at, knot, join_weight)) }
    return
  }

  for_sites_near(
    at,
    join_radius,
    site => visit(site, hundredths(at, site_point(site)) * join_weight),
  )
  index = vertex - site_count
  if @knots[index].continues and is_open(edit @knots[index + 1], @grooves) {
    visit(vertex + 1, @cost_to_knot(at, vertex + 1, line_weight))
  }

  if @has_previous(index) and is_open(edit @knots[index - 1], @grooves) {
    visit(vertex - 1, @cost_to_knot(at, vertex - 1, line_weight))
  }
}

// Leaves beside a site just enough knots to lead everywhere that they all did, and prefers the
// latest. Its entrances wait, to be offered one at a time.
fn Network.thin_crowd(edit self, site: Int) {
  var entrances = @waiting[site].take() else List<u32>(), kept = List<u32>(), reached = List<Int>()
  for vertex in reverse replace(edit @knots_beside[site], []) {
    index = Int(vertex) - site_count
    if @knots[index].is_entrance {
      entrances.push(vertex)
    } else if is_open(edit @knots[index], @grooves) {
      known = reached.size
      for near in @index_before(index)..=@index_after(index) {
        if not is_open(edit @knots[near], @grooves) { continue }
        for_sites_near(@knots[near].at, join_radius, other => _ = reached.push_unique(other))
      }

      if reached.size > known { kept.push(vertex) }
    }
  }

  @knots_beside[site] = kept.reversed()
  @waiting[site] = entrances
}

// Returns an entrance that's waiting at a site, and forgets those before it that have been drawn.
fn Network.next_waiting(edit self, site: Int) -> u32? {
  edit entrances = try @waiting[site]
  while entrances.last() is some(vertex) and not @knots[vertex - site_count].is_entrance {
    _ = entrances.pop()
  }

  entrances.last()
}

// Does the same as `for_edges`, with the cost of the grain added.
pub fn Network.for_edges_with_grain(edit self, vertex: Int, visit: fn(Int, Int)) {
  var edges = List<(Int, Int)>()
  @for_edges(vertex, (next, cost) => edges.push((next, cost)))
  for (next, cost) in edges {
    extra = (@length_along_grain(vertex, next) * grain_cost).to_int() else panic("edges are short")
    visit(next, cost + extra)
  }
}

inline fn Network.cross_ground(self, from: Int, to: Int, length: Int, visit: fn(Int, Int)) {
  if not is_in_reach(to) { return }
  visit(to, length * if @is_covered(from, to) { covered_weight } else { cut_weight })
}

fn Network.cost_to_knot(self, from: Point, vertex: Int, weight: Int) -> Int {
  knot = @knots[vertex - site_count]
  is_worn = knot.state is :drawn(imprint) and @grooves.is_worn(imprint)
  hundredths(from, knot.at) * weight + if is_worn { worn_cost } else { 0 }
}

// A buried groove never opens again, so that's remembered.
fn is_open(edit knot: Knot, grooves: Grooves) -> Bool {
  if knot.state is :drawn(imprint) and grooves.is_buried(imprint) { knot.state = :buried }
  knot.state is not :buried
}

fn hundredths(a: Point, b: Point) -> Int {
  (distance(a, b) * 100.0).ceil().to_int() else panic("neighbors are close together")
}
