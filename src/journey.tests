// These judge a whole plan as the maker would, from the drawings and the reported cuts alone. They
// use nothing of the planner's map.
import ./bed { cell_center, side }
import ./drawing { Item, Stroke }
import ./geometry { Point, center, distance, path_length, point, polar, subdivided }
import ./planner { plan }
import ./report { cuts }
import ./testing/beds { finished_bed, pressed_bed }
import ./testing/designs { Figure, design }
import ./testing/measuring { is_near }
import ./testing/plans { drawing_number, reported_paths }
import ./testing/typed { items_in, parse }

// There are few places, so that strokes often touch, cross and repeat.
type Tick = Int where -6 <= it <= 6
data Corner { x: Tick, y: Tick }
type Corners = List<Corner> where 1 <= it.size <= 4
data Sketch { corners: Corners, is_loop: Bool, starts_drawing: Bool }
type Sketches = List<Sketch> where it.size <= 8

fn drawings_of(sketches: [Sketch]) -> List<Item> {
  var groups: List<List<Stroke>> = [[]]
  for i, sketch in sketches {
    if sketch.starts_drawing { groups.push([]) }
    var points = sketch.corners.map(corner => point(F64(corner.x) * 4.3, F64(corner.y) * 3.7))
    if sketch.is_loop { points.push(points[0]) }
    groups[groups.size - 1].push(Stroke { points, source: "{groups.size}:{i}" })
  }

  groups.map(group => Item.strokes(group))
}

fn strokes_in(items: [Item]) -> List<Stroke> {
  items.flat_map(item => if item is :strokes(strokes) { copy strokes } else { [] })
}

fn expect_whole_journey(items: [Item]) {
  (strokes, visits) = (strokes_in(items), plan(items).visits())
  expect visits.size == strokes.size + items.count(item => item is :wipe(_))
  expect visits.map(drawing_number).is_sorted()
  for stroke in strokes {
    visit = visits.first_where(visit => visit.stroke.source == stroke.source) else panic("missing")
    drawn = visit.stroke.points
    expect (path_length(drawn) - path_length(stroke.points)).abs() < 1e-6
    expect subdivided(stroke.points, 2.0).all(at => is_near(at, drawn, 1e-6))
    expect subdivided(drawn, 0.6).all(at => is_near(at, stroke.points, 1e-6))
  }

  var ball = center
  for visit in visits {
    for move in visit.route {
      expect move.from == ball
      ball = move.to
    }

    expect visit.stroke.points[0] == ball
    ball = visit.stroke.points[visit.stroke.points.size - 1]
  }
}

test "every stroke is drawn once and whole, in one unbroken journey" (sketches: Sketches) {
  expect_whole_journey(drawings_of(sketches))
}

test "every stroke of any generated design is drawn once and whole" (seed: u64) {
  expect_whole_journey(items_in(design(seed, Figure.all, 5, has_wipe: seed % 4 == 0)))
}

test "the ball is always on a line, a reported cut, or ground covered later" (sketches: Sketches) {
  drawings = drawings_of(sketches)
  visits = plan(drawings).visits()
  lines = reported_paths(visits) + strokes_in(drawings).map(stroke => copy stroke.points[..])
  for i, visit in visits {
    for at in subdivided(visit.route.map(move => move.from) + [visit.stroke.points[0]], 0.5) {
      if lines.any(line => is_near(at, line, 1.0)) { continue }

      // The middle 4 mm of the ball's mark has to be inside later grooves, which are 6 mm wide. The
      // map can't see a sliver that's under a millimeter wide, so they get half of that on each
      // side.
      for spoke in 0..8 {
        edge = at + polar(2.0, F64(spoke * 45).to_radians())
        expect visits[i..].any(later => is_near(edge, later.stroke.points, 3.5))
      }
    }
  }
}

type Branches = List<(u8, Tick)> where it.size <= 8

// Each branch leaves an earlier line at a right angle. They're on a slanted grid, since lines that
// crowd together make a fill, where a groove may be buried and a cut is right.
test "a design that's all in one piece is never cut" (branches: Branches, slant: u8) {
  var lines: List<(Point, Point)> = [(center, polar(12.0, F64(slant)))]
  var strokes: List<Stroke> = [Stroke { points: [center, lines[0].1.scale(3.0)], source: "trunk" }]
  for (choice, length) in branches {
    (start, step) = lines[Int(choice) % lines.size]
    (root, across) =
      (start + step, point(-step.y, step.x).scale(if length < 0 { -1.0 } else { 1.0 }))
    lines.push((root, across))
    strokes.push(Stroke {
      points: [root, root + across.scale(F64(length.abs() + 1))],
      source: "branch",
    })
  }

  expect cuts(plan([:strokes(strokes)]).visits()).is_empty()
}

test "in the sand, no groove shows but the last drawing's lines and the reported cuts" {
  erased = "line 0,0 -22,-12\nline 14,-15 22,12\ncircle -12,12 6"
  fill = "line " + List.filled_by(21, i => "{3 * i - 31},-25 {3 * i - 30},25").join(" ")
  on_top = parse("c", "line -22,-12 -22,5\nline 22,12 8,12\ncircle 5,-8 6")
  visits = plan(parse("a", erased) + parse("b", fill) + on_top).visits()
  (ideal, reported) = (pressed_bed(visits, []), cuts(visits))
  filled = visits.first_where(visit => visit.stroke.source == "b:1") else panic("it's drawn")
  first_line = filled.stroke.points.first_items(51)
  var explained = 0
  for cell, height in finished_bed(visits).cells {
    // This is a cell at the bottom of a groove, where the design has none.
    if height > 36 or ideal.cells[cell] < 50 { continue }
    at = cell_center(cell % side, cell / side)

    // A ball that's set down leaves more sand behind it than one that has rolled in.
    if visits.any(visit => distance(at, visit.stroke.points[0]) < 6.5) { continue }

    // Nor is the fill's first line a route's groove, though it's deeper where a route has joined
    // it.
    if is_near(at, first_line, 1.0) { continue }

    is_reported = reported.any(cut => is_near(at, [cut.move.from, cut.move.to], 3.0))
    expect is_reported or strokes_in(on_top).any(stroke => is_near(at, stroke.points, 3.0))
    if is_reported { explained += 1 }
  }

  expect explained > 40
}
