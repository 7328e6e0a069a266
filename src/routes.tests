// These judge the routes of generated designs.
import ./planner { plan }
import ./testing/designs { Figure, design, outlines }
import ./testing/route_judge {
  expect_no_groove_left, expect_no_needless_cut, expect_routes_reported,
}
import ./testing/typed { items_in }

test "a route among outlines is reported, unless it's in an open groove or covered" (seed: u64) {
  expect_routes_reported(design(seed, outlines, 8))
}

test "a route among outlines and fills is reported, unless it's harmless" (seed: u64) {
  expect_routes_reported(design(seed, Figure.all, 6))
}

test "a route after a wipe is reported, unless it's in an open groove or covered" (seed: u64) {
  expect_routes_reported(design(seed, Figure.all, 4, has_wipe: true))
}

// So all that's found here about the last design holds for the others too.
test "a design that a pause shows has the routes that it would as the last of a run" (seed: u64) {
  shown = design(seed, Figure.all, 4)
  later = design(seed +% 1, Figure.all, 3, has_wipe: seed % 4 == 0)
  alone = plan(items_in(shown)).stages
  expect plan(items_in(shown + ["pause 1"] + later)).stages[..alone.size] == alone
}

test "a route after a pause is reported, unless it's in an open groove or covered" (seed: u64) {
  (shown, later) = (design(seed, Figure.all, 3), design(seed +% 1, Figure.all, 3))
  expect_routes_reported(shown + ["pause 1"] + later)
}

test "no cut among outlines has a harmless way round, or is longer than it need be" (seed: u64) {
  expect_no_needless_cut(design(seed, outlines, 8))
}

test "no cut among outlines and fills, or after a wipe, has a better way" (seed: u64) {
  expect_no_needless_cut(design(seed, Figure.all, 6, has_wipe: seed % 4 == 1))
}

test "in the sand, a route that isn't reported leaves no groove of its own" (seed: u64) {
  expect_no_groove_left(design(seed, Figure.all, 4))
}

test "in the sand, an unreported route before or after a wipe leaves no groove of its own" {
  set_time_limit(120s)
  expect_no_groove_left(design(u64(each(0..3)), Figure.all, 4, has_wipe: true))
}
