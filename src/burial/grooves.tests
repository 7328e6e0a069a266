import ../geometry { polar }
import ../testing/measuring { row_of_points }

fn Grooves.roll_row(edit self, y: Int) -> Imprint {
  var imprints = List<Imprint>()
  for at in row_of_points(y) { imprints.push(@roll(at, point(1.0, 0.0))) }
  imprints[20]
}

test "a crossing doesn't bury a groove, at any angle" {
  (heading, x) = (polar(1.0, F64(each(0..18) * 10).to_radians()), F64(each(0..6)) * 0.9)
  var grooves = Grooves()
  imprint = grooves.roll_row(0)
  for along in -20..=20 {
    _ = grooves.roll(point(x, 0.0) + heading.scale(F64(along)), heading)
  }

  expect not grooves.is_buried(imprint)
}

test "a fill buries what was there and its own lines, but not what's drawn on it" {
  var grooves = Grooves()
  before = grooves.roll_row(1)
  grooves.begin_drawing()
  var fill = List<Imprint>()
  for y in -10..=10 by 2 { fill.push(grooves.roll_row(y)) }
  expect grooves.is_buried(before) and fill[..10].all(imprint => grooves.is_buried(imprint))
  expect not grooves.is_buried(fill[10])

  grooves.begin_drawing()
  after = grooves.roll_row(0)
  for y in -20..=20 { _ = grooves.roll(point(0.0, F64(y)), point(0.0, 1.0)) }
  expect not grooves.is_buried(after)
}

test "a solid patch of dots buries a groove, though no lines run side by side" {
  var grooves = Grooves()
  imprint = grooves.roll_row(0)
  for y in -12..=12 by 4 {
    for x in -8..=8 by 4 { _ = grooves.roll(point(F64(x), F64(y)), center) }
  }

  expect grooves.is_buried(imprint)
}
