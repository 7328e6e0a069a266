// These judge the routes that a later fill or wipe covers. It levels a groove that crosses its
// lines, but one that ran along them is left as a band in its ripples.
import math { tau }
import ./bed { Bed, Spot, cell_center, side }
import ./designs { drawings_in }
import ./geometry { Point, polar, subdivided }
import ./planner { plan }
import ./report { cuts }

fn line_text(points: [Point]) -> Text { "line " + points.map(at => "{at.x},{at.y}").join(" ") }

fn spiral(gap: F64, turns: Size) -> List<Point> {
  List.filled_by(96 * turns + 1, i => polar(gap * F64(i) / 96.0, tau * F64(i) / 96.0))
}

fn press_along(edit bed: Bed, path: [Point]) {
  for at in subdivided(path, 0.25) { bed.press(Spot.nearest(at)) }
}

test "in the sand, a route under a later fill leaves no band in it" {
  visits = plan(drawings_in(["line 13,-75\nline 70,-10", line_text(spiral(2.0, 48))]))
  expect cuts(visits).is_empty()
  var real = Bed.flat(), lifted = Bed.flat()
  for visit in visits {
    for move in visit.route { press_along(edit real, [move.from, move.to]) }
    press_along(edit real, visit.stroke.points)
    press_along(edit lifted, visit.stroke.points)
  }

  // These are half a millimeter lower than a lifted ball would leave them, well inside the fill.
  var sunken_cells = 0
  for cell, height in real.cells {
    is_inside = cell_center(cell % side, cell / side).length() < 82.0
    if is_inside and Int(lifted.cells[cell]) - Int(height) >= 20 { sunken_cells += 1 }
  }

  expect sunken_cells == 0
}
