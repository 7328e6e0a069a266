// These measure the sand itself after several wipes: how deep new grooves come out, and what's left
// of old ones. Which strokes the report lists as faint is tested in faint.tests.
import ./bed { Bed, cells_per_mm, side }
import ./geometry { Point, distance, polar, subdivided }
import ./testing/beds { finished_bed }
import ./testing/plans { plan_of }
import ./testing/typed { parse }

const boat: Str = embed "../examples/boat.txt"
const flower: Str = embed "../examples/flower.txt"

// In levels of sand, of which the ball sinks 32 into a flat bed. A plain groove is half as deep as
// that for half of its length, and has this least depth for nine tenths. A wipe's ripples have
// neither.
const usual_depth = 16
const least_depth = 10

// In millimeters. This near another stroke, a groove has no bank, even in a flat bed.
const junction_radius = 5.0

fn height(bed: Bed, at: Point) -> Int { bed.cells[cell_line(at.y) * side + cell_line(at.x)] }

fn cell_line(mm: F64) -> Int {
  side / 2 + ((mm * F64(cells_per_mm)).round().to_int() else panic("it's on the table"))
}

// Returns how far a place is below the lower of its two banks, which are within the ball's radius.
fn depth(bed: Bed, at: Point, heading: Point) -> Int {
  step = heading.normalize_or_zero().perpendicular().scale(0.5)
  var left = 0, right = 0
  for i in 1..=12 {
    left = max(left, height(bed, at + step.scale(F64(i))))
    right = max(right, height(bed, at - step.scale(F64(i))))
  }

  min(left, right) - height(bed, at)
}

// Plays one text and then a drawing, and returns the depths along each of that drawing's strokes,
// least first.
pub fn groove_depths(before: Str, last: Str) -> List<List<Int>> {
  [:strokes(strokes)] = parse("last", last) else panic("it's one drawing")
  paths = strokes.map(stroke => subdivided(stroke.points, 1.0))
  bed = finished_bed(plan_of([before + last]))
  List.filled_by(paths.size, own => {
    (path, others) = (paths[own], (paths[..own] + paths[own + 1..]).join([]))
    var depths = List<Int>()
    for i in 1..path.size {
      if others.any(other => distance(other, path[i]) < junction_radius) { continue }
      depths.push(depth(bed, path[i], path[i] - path[i - 1]))
    }

    depths.sorted()
  })
}

fn is_plain(depths: [Int]) -> Bool {
  depths[depths.size / 2] >= usual_depth and depths[depths.size / 10] >= least_depth
}

// Returns the numbers of the last drawing's strokes that have faded.
fn faded_strokes(before: Str, last: Str) -> List<Int> {
  var faded = List<Int>()
  for i, depths in groove_depths(before, last) {
    if not is_plain(depths) { faded.push(i + 1) }
  }

  faded
}

test "the seventh boat has all its strokes, with a wipe after each of the others" {
  set_time_limit(400s)
  expect faded_strokes("{boat}wipe\n".repeat(6), boat) == []
}

test "the fifth flower has all its strokes, with a wipe after each of the others" {
  set_time_limit(400s)
  expect faded_strokes("{flower}wipe\n".repeat(4), flower) == []
}

// The spoke takes the last wipe to the center or to the edge.
test "after six wipes, rings all over the table leave plain grooves, wherever those wipes led" {
  set_time_limit(400s)
  (between, spoke) = (each("", "line 0,0", "line 200,0"), each("line 0,0 0,190", "line 0,15 0,200"))
  rings = [15, 30, 100, 175, 190].map(radius => "circle 0,0 {radius}\n").join("")
  expect faded_strokes("wipe\n{between}\n".repeat(5) + "wipe\n", rings + spoke) == []
}

// A spiral's ripples cancel out on the way round.
fn mean_height(bed: Bed, radius: F64) -> Int {
  List.filled_by(1000, i => height(bed, polar(radius, F64(i)))).sum() / 1000
}

// Returns the most levels that a wiped circle leaves the sand above or below where it would be.
fn ring_left(wipes: Str) -> Int {
  wiped = finished_bed(plan_of(["circle 0,0 150\n{wipes}"]))
  blank = finished_bed(plan_of([wipes]))
  var most = 0
  for radius in 130..=170 {
    most = max(most, (mean_height(wiped, F64(radius)) - mean_height(blank, F64(radius))).abs())
  }

  most
}

test "a second wipe takes away the ring that one leaves" {
  set_time_limit(200s)

  // Four levels are a tenth of a millimeter, which is lost in the ripples.
  expect ring_left("wipe\nwipe") <= 4 < ring_left("wipe")
}
