// Knots are the points along lines, whether those are still to be drawn or are grooves already.
import ./burial/grooves { Grooves, Imprint }
import ./geometry { Point }
import ./sites { for_sites_near }

// In millimeters. Where two lines cross, some site is within 0.87 of a knot of each.
pub const knot_spacing = 1.0
const join_radius = 0.9

// A line has a corner where it turns aside by more than this for each millimeter, which is 27°.
const sharpest_bend = 0.5

type State = undrawn | drawn(Imprint) | buried

// A search ends at an entrance, which is a knot where an undrawn stroke may be started.
data Knot { at: Point, continues: Bool, is_entrance: Bool = false, state: State = :undrawn }

pub type Knots { all: List<Knot> = [], grooves: Grooves = Grooves() }

pub fn Knots.new() -> Knots { Knots {} }

// Visits the sites that a knot at this point is joined to.
pub fn for_joined_sites(at: Point, visit: fn(Int)) { for_sites_near(at, join_radius, visit) }

pub fn Knots.count(self) -> Size { @all.size }

pub fn Knots.point(self, index: Int) -> Point { @all[index].at }

pub fn Knots.add_line(edit self, points: [Point]) {
  for i, at in points { @all.push(Knot { at, continues: i + 1 < points.size }) }
}

// These return a knot's neighbors on its line. At the line's end, they return the knot itself.
pub fn Knots.before(self, index: Int) -> Int {
  if index > 0 and @all[index - 1].continues { index - 1 } else { index }
}

pub fn Knots.after(self, index: Int) -> Int {
  if @all[index].continues { index + 1 } else { index }
}

pub fn Knots.set_entrance(edit self, index: Int, is_entrance: Bool) {
  @all[index].is_entrance = is_entrance
}

pub fn Knots.is_entrance(self, index: Int) -> Bool { @all[index].is_entrance }

pub fn Knots.is_drawn(self, index: Int) -> Bool { @all[index].state is not :undrawn }

pub fn Knots.is_worn(self, index: Int) -> Bool {
  @all[index].state is :drawn(imprint) and @grooves.is_worn(imprint)
}

// Whether a route may go over a knot. A buried groove never opens again, so that's remembered.
pub fn Knots.is_open(edit self, index: Int) -> Bool {
  edit knot = @all[index]
  if knot.state is :drawn(imprint) and @grooves.is_buried(imprint) { knot.state = :buried }
  knot.state is not :buried
}

pub fn Knots.begin_drawing(edit self) { @grooves.begin_drawing() }

// Rolls the ball over a knot, which makes it part of a groove.
pub fn Knots.draw(edit self, index: Int) {
  heading = heading_through(@point(@before(index)), @point(index), @point(@after(index)))
  edit knot = @all[index]
  knot.state = :drawn(@grooves.roll(knot.at, heading))
  knot.is_entrance = false
}

// At a corner, neither side runs the way that's halfway between them, and a line that does mustn't
// count as side by side with it.
fn heading_through(before: Point, at: Point, after: Point) -> Point {
  (inward, outward) = (at - before, after - at)
  is_corner = inward.cross(outward).abs() > inward.dot(outward) * sharpest_bend
  if is_corner { outward } else { after - before }
}
