// A plain model of which grooves are buried, by the rules in NOTES.md. It measures between the
// lines themselves, and uses nothing of the planner's map.
//
// That map is only good to a millimeter, so the rules are read in two ways. A route must keep off
// what's surely buried, and mustn't miss a way that isn't even maybe buried.
import ../geometry { Point, distance, point }
import ./measuring { distance_to_segment }

// In millimeters, but for `parting`, which is how fast lines that are side by side may part.
// `rolled` is half of a groove's width.
pub table Reading | least: F64 | most: F64 | width: F64 | parting: F64 | turn: F64 | rolled: F64 {
  surely          | 1.2        | 6.05      | 6.3        | 0.15         | 20.0      | 2.2
  maybe           | 0.7        | 6.6       | 5.5        | 0.45         | 30.0      | 3.8
}

fn Reading.is_fill_gap(self, gap: F64) -> Bool { @least < gap <= @most }

fn Reading.are_parallel(self, a: Mark, b: Mark) -> Bool {
  a.heading.cross(b.heading).abs() < a.heading.dot(b.heading).abs() * @parting
}

// A point of a stroke or a cut. `line` counts those, and `odometer` is how far the ball has come.
pub data Mark { at: Point, heading: Point, line: Int, drawing: Int, odometer: F64 }

// A mark's index is its time. `squares` only serves to find the marks near a place.
pub type Marks { pub readonly all: List<Mark> = [], squares: Map<(Int, Int), List<Int>> = Map() }

pub fn Marks.new() -> Marks { Marks {} }

fn square_of(mm: F64) -> Int { (mm / 5.0).floor().to_int() else panic("it's on the table") }

// The points are at most a millimeter apart.
pub fn Marks.add_line(edit self, points: [Point], drawing: Int) {
  line = (@all.last()?.line else 0) + 1
  for i, at in points {
    // A loop's last point is its first again.
    ahead = if i + 1 < points.size { i + 1 } else if at == points[0] { min(i, 1) } else { i }
    heading = (points[ahead] - points[max(ahead - 1, 0)]).normalize_or_zero()
    odometer = if @all.last() is some(last) { last.odometer + distance(last.at, at) } else { 0.0 }
    @squares.get_or_insert((square_of(at.x), square_of(at.y)), []).push(@all.size)
    @all.push(Mark { at, heading, line, drawing, odometer })
  }
}

pub fn Marks.near(self, at: Point, reach: F64) -> List<Int> {
  var found = List<Int>()
  for y in square_of(at.y - reach)..=square_of(at.y + reach) {
    for x in square_of(at.x - reach)..=square_of(at.x + reach) {
      for i in @squares.get((x, y)) else continue {
        (dx, dy) = (@all[i].at.x - at.x, @all[i].at.y - at.y)
        if dx * dx + dy * dy <= reach * reach { found.push(i) }
      }
    }
  }

  found
}

// Returns the mark that follows this one on its line, or itself at the end.
pub fn Marks.next(self, i: Int) -> Int {
  if @all.get(i + 1)?.line == @all[i].line { i + 1 } else { i }
}

// Returns the marks whose lines pass within reach before their next marks.
pub fn Marks.lines_near(self, at: Point, reach: F64) -> List<Int> {
  @near(at, reach + 1.0)
    .filter(i => distance_to_segment(at, @all[i].at, @all[@next(i)].at) <= reach)
}

// For each mark, the time when a fill buries it.
pub type Burials { reading: Reading, times: List<Int> }

pub fn Burials.is_buried(self, marks: Marks, i: Int, now: Int) -> Bool {
  @times[i] < now or is_under_patch(marks, i, now, @reading)
}

// Whether later lines have rolled over all the ground for 14 mm along a mark and 12 mm to each
// side. A round patch on each side may be enough.
fn is_under_patch(marks: Marks, i: Int, now: Int, reading: Reading) -> Bool {
  mark = marks.all[i]
  (ahead, aside) = if mark.heading.normalize() is some(way) {
    (way, 5)
  } else {
    (point(1.0, 0.0), 0)
  }

  for across in -13..=13 {
    for along in -8..=8 {
      if reading is :maybe and along.pow(2) + (across.abs() - aside).pow(2) > 36 { continue }
      at = mark.at + point(F64(along), F64(across)).rotate(ahead)
      if not marks.near(at, reading.rolled).any(other => i < other < now) { return false }
    }
  }

  true
}

const never_buried = Int.max_value()

pub fn Burials.new(marks: Marks, reading: Reading) -> Burials {
  beside = List.filled_by(marks.all.size, i => lines_beside(marks, i, reading))
  in_bands = List.filled_by(marks.all.size, i => time_in_band(i, beside[i], reading))
  abreast = times_abreast(beside, in_bands, reading)
  long = if reading is :surely { surely_long(marks, abreast) } else { maybe_long(marks, abreast) }

  // A fill is a band of long lines.
  in_fills = List.filled_by(marks.all.size, i => {
    lines = beside[i].map(other => Beside { ..other, since: max(other.mark, long[other.mark]) })
    max(long[i], time_in_band(i, lines.sorted_by(other => other.since), reading))
  })

  times = match reading {
    :surely =>
      with_grooves_between(marks, beside, with_turns(marks, sustained(marks, in_fills), reading))
    :maybe =>
      with_grooves_near(marks, with_turns(marks, with_patches(marks, in_bands, in_fills), reading))
  }

  Burials { reading, times }
}

// Returns when each mark is first inside a band, or next to a mark that is.
fn times_abreast(beside: [List<Beside>], in_bands: [Int], reading: Reading) -> List<Int> {
  reach = if reading is :surely { reading.most } else { 2.0 * reading.most }
  var times = copy in_bands
  for i, time in in_bands {
    for other in beside[i] {
      if other.offset.abs() > reach { continue }
      times[other.mark] = min(times[other.mark], max(time, other.mark))
    }
  }

  times
}

// A line is surely long once 22 mm of one stroke are all abreast, with no corner or tight curve.
fn surely_long(marks: Marks, abreast: [Int]) -> List<Int> {
  var times = List.filled(abreast.size, never_buried)
  for start, first in marks.all {
    var end = start, time = abreast[start]
    while time < never_buried and marks.all[end].odometer - first.odometer < 22.0 {
      next = marks.next(end)
      heading = marks.all[next].heading
      goes_on = next > end
        and heading.dot(marks.all[end].heading) > 0.9
        and heading.dot(first.heading) > -0.9
      time = if goes_on { max(time, abreast[next]) } else { never_buried }
      end = next
    }

    for edit known in times[start..=end] { known = min(known, time) }
  }

  times
}

// It may be if it's abreast now and then for 15 mm, and doesn't turn back in between.
fn maybe_long(marks: Marks, abreast: [Int]) -> List<Int> {
  var times = List.filled(abreast.size, never_buried), first = 0, last = 0
  for i, mark in marks.all {
    has_ended = mark.odometer - marks.all[last].odometer > Reading.maybe.turn
      or mark.heading.dot(marks.all[last].heading) < -0.5
    if has_ended { (first, last) = (i, i) }
    if abreast[i] == never_buried { continue }
    if abreast[first] == never_buried { first = i }
    last = i
    if mark.odometer - marks.all[first].odometer < 15.0 { continue }
    for j in reverse first..=i {
      if times[j] < never_buried { break }
      times[j] = abreast[j]
    }
  }

  times
}

// Lines that are side by side only for a moment, as tight curves can be, needn't count.
fn sustained(marks: Marks, times: [Int]) -> List<Int> {
  List.filled_by(times.size, i => {
    if i < 2 or marks.all[i - 2].line != marks.all.get(i + 2)?.line { return never_buried }
    times[i - 2..=i + 2].max() else never_buried
  })
}

// In a solid patch, a line may also be buried once it's in a band of any length, or once a later
// one flanks it, level with it or not.
fn with_patches(marks: Marks, in_bands: [Int], times: [Int]) -> List<Int> {
  solid = times_in_patches(marks)
  List.filled_by(times.size, i => {
    mark = marks.all[i]
    in_patch = solid.get(peg_of(mark.at)) else return times[i]
    flanked =
      marks.near(mark.at, Reading.maybe.most).filter(j => j > i and flanks(marks.all[j], mark))
    min(times[i], max(in_patch, min(in_bands[i], flanked.min() else never_buried)))
  })
}

fn flanks(later: Mark, mark: Mark) -> Bool {
  later.odometer - mark.odometer > 13.0
    and later.heading.cross(mark.at - later.at).abs() > Reading.maybe.least
    and Reading.maybe.are_parallel(later, mark)
}

// Patches are measured by pegs, which are 2 mm apart.
type Peg = (Int, Int)

fn peg_of(at: Point) -> Peg { (square_of(at.x * 2.5 + 2.5), square_of(at.y * 2.5 + 2.5)) }

fn pegs_round(peg: Peg, mm: Int) -> List<Peg> {
  var pegs = List<Peg>()
  for y in -mm / 2..=mm / 2 {
    for x in -mm / 2..=mm / 2 {
      if 4 * (x * x + y * y) <= mm * mm { pegs.push((peg.0 + x, peg.1 + y)) }
    }
  }

  pegs
}

// Returns the time when each peg is first in or near a solid patch that may be 18 mm across.
fn times_in_patches(marks: Marks) -> Map<Peg, Int> {
  var rolled = Map<Peg, Int>(), solid = Map<Peg, Int>()
  for i, mark in marks.all {
    for peg in pegs_round(peg_of(mark.at), 5) {
      at = point(F64(2 * peg.0), F64(2 * peg.1))
      if distance(at, mark.at) <= Reading.maybe.rolled and not rolled.has(peg) { rolled[peg] = i }
    }
  }

  for middle, _ in rolled {
    time =
      pegs_round(middle, 8).map(peg => rolled.get(peg) else never_buried).max() else never_buried
    if time == never_buried { continue }
    for peg in pegs_round(middle, 14) { solid[peg] = min(time, solid.get(peg) else time) }
  }

  solid
}

// What was drawn between two buried stretches is buried too.
fn with_turns(marks: Marks, times: [Int], reading: Reading) -> List<Int> {
  var sooner = copy times
  for start, mark in marks.all {
    if times[start] == never_buried { continue }
    var end = start
    while marks.all.get(end + 1) is some(next) and next.odometer - mark.odometer <= reading.turn {
      end += 1
    }

    var other_side = never_buried
    for i in reverse start..=end {
      other_side = min(other_side, times[i])
      sooner[i] = min(sooner[i], max(times[start], other_side))
    }
  }

  sooner
}

// An older groove is surely under a fill if it's between two of its buried lines.
fn with_grooves_between(marks: Marks, beside: [List<Beside>], times: [Int]) -> List<Int> {
  var sooner = copy times
  for i, mark in marks.all {
    if times[i] == never_buried { continue }
    older = marks.near(mark.at, 6.0).filter(j => j < i)
    for other in beside[i] {
      if other.mark < i or other.offset.abs() > Reading.surely.most { continue }
      for j in older {
        if distance_to_segment(marks.all[j].at, mark.at, marks.all[other.mark].at) <= 0.6 {
          sooner[j] = min(sooner[j], max(times[i], times[other.mark]))
        }
      }
    }
  }

  sooner
}

// It may be if it's anywhere near one.
fn with_grooves_near(marks: Marks, times: [Int]) -> List<Int> {
  var sooner = copy times
  for i, mark in marks.all {
    if times[i] == never_buried { continue }
    for j in marks.near(mark.at, 4.6) {
      if j <= i + 2 { sooner[j] = min(sooner[j], times[i]) }
    }
  }

  sooner
}

// The mark counts from the time `since`.
data Beside { mark: Int, offset: F64, since: Int }

// Returns the marks that are straight across from one, on lines that run the same way, oldest
// first.
fn lines_beside(marks: Marks, i: Int, reading: Reading) -> List<Beside> {
  mark = marks.all[i]
  marks.near(mark.at, 2.0 * reading.most + 1.0).sorted().filter_map(j => {
    other = marks.all[j]
    apart = other.at - mark.at
    offset = mark.heading.cross(apart)
    level = if reading is :surely { 0.5 } else { 1.6 + offset.abs() * reading.parting }
    is_beside = mark.heading.dot(apart).abs() <= level
      and reading.are_parallel(mark, other)
      and (reading is :maybe or other.drawing >= mark.drawing)
    if is_beside { Beside { mark: j, offset, since: j } } else { none }
  })
}

// Returns when a later line first runs beside this one, in a band that's wide enough for a fill.
fn time_in_band(i: Int, beside: [Beside], reading: Reading) -> Int {
  var offsets = List<F64>(), has_later = false
  for other in beside {
    offsets.insert(offsets.partition_point(offset => offset < other.offset), other.offset)
    has_later = has_later or (other.mark > i and reading.is_fill_gap(other.offset.abs()))
    if has_later and width_around_zero(offsets, reading) > reading.width { return other.since }
  }

  never_buried
}

fn width_around_zero(sorted: [F64], reading: Reading) -> F64 {
  // Lines that share a groove needn't make a fill any wider.
  least = if reading is :surely { reading.least } else { 0.0 }
  var low = 0.0, high = 0.0
  for offset in sorted {
    if least < offset - high <= reading.most { high = offset }
  }

  for offset in reverse sorted {
    if least < low - offset <= reading.most { low = offset }
  }

  high - low
}
