// Makes designs of every kind, as the text that a maker would write, anywhere on the table.
import math { tau }
import random { Rng }
import ../geometry { Point, center, point, polar, subdivided }
import ./typed { parse }

pub type Figure = dot | line | loop_of_lines | circle | curve | hatching | rings | spiral

pub const outlines: List<Figure> = [:dot, :line, :loop_of_lines, :circle, :curve]
pub const fills: List<Figure> = [:hatching, :rings, :spiral]

// Returns a design of up to `most` figures, which are of the given kinds.
pub fn design(seed: u64, kinds: [Figure], most: Int, has_wipe: Bool = false) -> List<Text> {
  var rng = random.new(seed)
  middle = polar([0.0, 200.0 * rng.float(), 190.0][rng.below(3)], tau * rng.float())
  reach = [20.0, 40.0, 70.0, 200.0][rng.below(4)]
  var maker = Maker { rng, middle, reach, on_lines: [center] }

  count = maker.rng.between(2, most)
  wipe_before = if has_wipe { maker.rng.below(count) } else { -1 }
  var texts: List<Text> = [""]
  for i in 0..count {
    if i == wipe_before { texts.extend(["wipe", ""]) }
    if maker.rng.chance(0.4) { texts.push("") }
    text = maker.figure(kinds[maker.rng.below(kinds.size)])
    texts[texts.size - 1].add(text + "\n")
    maker.note_lines(text)
  }

  texts.filter(text => not text.is_empty())
}

// The figures crowd within `reach` of the middle, so that they meet.
type Maker { rng: Rng, middle: Point, reach: F64, on_lines: List<Point> }

fn Maker.note_lines(edit self, text: Str) {
  [:strokes(strokes)] = parse("figure", text) else panic("it's one drawing")
  for stroke in strokes { @on_lines.extend(subdivided(stroke.points, 3.0)) }
}

fn Maker.between(edit self, low: F64, high: F64) -> F64 { low + (high - low) * @rng.float() }

fn Maker.direction(edit self) -> Point {
  polar(1.0, if @rng.chance(0.3) { tau / 8.0 * F64(@rng.below(8)) } else { @between(0.0, tau) })
}

// Half of the places are on a line that's already there.
fn Maker.place(edit self) -> Point {
  if @rng.chance(0.5) { return @on_lines[@rng.below(@on_lines.size)] }
  on_table(@middle + @direction().scale(@between(0.0, @reach)))
}

fn Maker.places(edit self, count: Size) -> List<Point> { List.filled_by(count, _ => @place()) }

fn Maker.figure(edit self, kind: Figure) -> Text {
  match kind {
    :dot => stroke("line", @places(1))
    :line => stroke("line", @places(@rng.between(2, 4)))
    :loop_of_lines => {
      corners = @places(@rng.between(3, 4))
      stroke("line", corners + [corners[0]])
    }
    :circle => {
      radius = @between(0.2, min(@reach, 100.0))
      circle(@place() + @direction().scale(radius), radius)
    }
    :curve => stroke("curve", @places(1 + 3 * @rng.between(1, 2)))
    :hatching => @hatching()
    :rings => @rings()
    :spiral => @spiral()
  }
}

// Most gaps make a fill, and some are too wide for one.
fn Maker.gap(edit self) -> F64 {
  if @rng.chance(0.2) { 6.0 } else { @between(0.8, 7.0) }
}

// It's one stroke to and fro, or a stroke for each line, and then it may have a frame.
fn Maker.hatching(edit self) -> Text {
  (corner, along, gap, count) = (@place(), @direction(), @gap(), @rng.between(3, 10))
  (length, step) = (along.scale(@between(15.0, 60.0)), along.perpendicular().scale(gap))
  lines: List<List<Point>> = List.filled_by(count, i => {
    start = corner + step.scale(F64(i))
    if i % 2 == 0 { [start, start + length] } else { [start + length, start] }
  })

  if @rng.chance(0.4) { return stroke("line", lines.join([])) }
  var strokes = lines.map(line => stroke("line", line))
  far = corner + step.scale(F64(count - 1))
  if @rng.chance(0.4) {
    strokes.push(stroke("line", [corner, far, far + length, corner + length, corner]))
  }

  @rng.shuffle(edit strokes)
  strokes.join("\n")
}

// They're closed circles or squares, one inside another.
fn Maker.rings(edit self) -> Text {
  (middle, gap, hole, slant) = (@place(), @gap(), @between(1.0, 15.0), @direction())
  is_round = @rng.chance(0.6)
  corners = [
    point(1.0, 1.0),
    point(-1.0, 1.0),
    point(-1.0, -1.0),
    point(1.0, -1.0),
    point(1.0, 1.0),
  ]
  List
    .filled_by(@rng.between(3, 7), i => {
      radius = hole + gap * F64(i)
      if is_round { return circle(middle, radius) }
      stroke("line", corners.map(corner => middle + corner.rotate(slant).scale(radius)))
    })
    .join("\n")
}

fn Maker.spiral(edit self) -> Text {
  (middle, gap, steps) = (@place(), @gap(), @rng.between(3 * 48, 7 * 48))
  stroke("line", List.filled_by(steps, i => {
    turns = F64(i) / 48.0
    middle + polar(gap * turns, tau * turns)
  }))
}

// What would be off the table is moved onto its very edge.
fn on_table(at: Point, margin: F64 = 0.0) -> Point {
  room = 200.0 - margin
  if at.length() <= room { at } else { at.scale(room / at.length()) }
}

fn stroke(word: Str, points: [Point]) -> Text {
  "{word} " + points.map(at => point_text(on_table(at))).join(" ")
}

fn circle(middle: Point, radius: F64) -> Text {
  "circle {point_text(on_table(middle, radius))} {radius.round_to(3)}"
}

fn point_text(at: Point) -> Text { "{at.x.round_to(3)},{at.y.round_to(3)}" }
