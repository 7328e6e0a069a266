import ./geometry { polar }
import ./measuring { row_of_points }

fn Ground.roll_row(edit self, y: Int) -> Pass {
  var passes = List<Pass>()
  for at in row_of_points(y) { passes.push(@roll(at, point(1.0, 0.0))) }
  passes[20]
}

test "a crossing doesn't bury a groove, at any angle" {
  (heading, x) = (polar(1.0, F64(each(0..18) * 10).to_radians()), F64(each(0..6)) * 0.9)
  var ground = Ground()
  pass = ground.roll_row(0)
  for along in -20..=20 {
    _ = ground.roll(point(x, 0.0) + heading.scale(F64(along)), heading)
  }

  expect not ground.is_buried(pass)
}

test "a fill buries what was there and its own lines, but not what's drawn on it" {
  var ground = Ground()
  before = ground.roll_row(1)
  ground.begin_drawing()
  var fill = List<Pass>()
  for y in -10..=10 by 2 { fill.push(ground.roll_row(y)) }
  expect ground.is_buried(before) and fill[..10].all(pass => ground.is_buried(pass))
  expect not ground.is_buried(fill[10])

  ground.begin_drawing()
  after = ground.roll_row(0)
  for y in -20..=20 { _ = ground.roll(point(0.0, F64(y)), point(0.0, 1.0)) }
  expect not ground.is_buried(after)
}

test "a solid patch of dots buries a groove, though no lines run side by side" {
  var ground = Ground()
  pass = ground.roll_row(0)
  for y in -12..=12 by 4 {
    for x in -8..=8 by 4 { _ = ground.roll(point(F64(x), F64(y)), center) }
  }

  expect ground.is_buried(pass)
}
