import ./testing/measuring { Place }

test "the nearest site is the nearest" (place: Place) {
  offset = site_point(nearest_site(place.point())) - place.point()
  expect offset.x.abs() <= 0.5 and offset.y.abs() <= 0.5
}

test "a disc has the sites that are within its radius, with the furthest first" {
  expect disc(1.0) == [-map_side, -1, 1, map_side, 0]
  expect [2.24, 4.2, 6.5, 7.0, 9.0, 11.0].map(radius => disc(radius).size)
    == [21, 57, 137, 149, 253, 377]
}
