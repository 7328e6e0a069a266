import ./geometry { point }
import ./sites { nearest_site }
import ./testing/measuring { row_of_points }

fn Cover.covers(self, y: Int) -> Bool { @is_covered_later(nearest_site(point(0.0, F64(y)))) }

test "a promised stroke covers its own line, until each promise is released" {
  var cover = Cover()
  for at in row_of_points(0) + row_of_points(0) { cover.promise(at) }
  expect cover.covers(0) and cover.covers(-1) and not cover.covers(2)
  for at in row_of_points(0) { cover.release(at) }
  expect cover.covers(0)
  for at in row_of_points(0) { cover.release(at) }
  expect cover.covered_under_ball.all(count => count == 0)
}

test "strokes cover the ground between them only if their grooves meet" {
  gap = each(6, 8)
  var cover = Cover()
  for at in row_of_points(0) + row_of_points(gap) { cover.promise(at) }
  expect cover.covers(gap / 2) == (gap == 6)
}
