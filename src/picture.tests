import ./bed { Spot }
import ./geometry { point }

test "the materials share out the palette" {
  var next = 0
  for material in Material.all {
    expect material.first == next
    next += material.shades
  }

  expect next == 256 and palette().size == 256
}

// Averages the middle of a row, since the grain moves a single pixel by several shades.
fn brightness(shaded: [u8], row: Int) -> Int {
  shaded[row * side + 430..row * side + 450].sum(shade => Int(shade)) / 20
}

test "y runs up, and a groove's wall is bright where it faces the light" {
  var bed = Bed.flat()
  for i in -40..=40 { bed.press(Spot.nearest(point(F64(i) / 4.0, 100.0))) }
  shaded = pixels(bed.cells, point(50.0, -50.0))

  // The groove is along row 239, and the ball is on row 539.
  flat = brightness(shaded, 200)
  expect brightness(shaded, 234) < flat - 25
  expect brightness(shaded, 244) > flat + 25
  expect shaded[539 * side + 540] >= Material.steel.first
}
