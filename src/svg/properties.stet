// The properties that can change which lines show, and the values that a browser takes for them.
import ./paint { is_paint, parse_opacity }
import ./shapes { Shape }

// These can be attributes too.
pub const presentation = [
  "display", "visibility", "opacity", "fill", "stroke", "fill-opacity", "stroke-opacity",
  "clip-path", "mask", "marker", "marker-start", "marker-mid", "marker-end", "transform-origin",
]

pub const markers = ["marker-start", "marker-mid", "marker-end"]
pub const moves = ["transform", "translate", "rotate", "scale", "offset", "offset-path", "all"]

pub table geometry_of(shape: Shape) -> Str {
  :rect                          => "x y width height rx ry"
  :circle                        => "cx cy r"
  :ellipse                       => "cx cy rx ry"
  :path                          => "d"
  :line or :polyline or :polygon => ""
}

const geometry: List<Text> =
  Shape.all.flat_map(shape => geometry_of(shape).words().map(word => copy word))

pub fn matters(property: Str) -> Bool {
  presentation.has(property)
    or moves.has(property)
    or geometry.has(property)
    or property == "transform-box"
}

// Whether a child takes its parent's value, unless it has one of its own.
pub inline fn is_inherited(property: Str) -> Bool {
  property is "visibility" | "fill" | "stroke" | "fill-opacity" | "stroke-opacity" | "marker"
    or markers.has(property)
}

// For the properties that aren't named here, `none` stands for having no effect.
pub table initial_value(property: Str) -> Str {
  "display"    => "inline"
  "visibility" => "visible"
  "fill"       => "black"
  "opacity" or "fill-opacity" or "stroke-opacity" => "1"
  else         => "none"
}

const displays = [
  "none", "contents", "inline", "block", "flex", "grid", "table", "flow", "list-item", "ruby",
]

// Others are made from those, as `inline-block` and `table-row` are.
fn is_display(word: Str) -> Bool { displays.has(word) or displays.has(word.cut('-').0) }

// A browser passes over a value that it doesn't know. Keywords aren't judged here.
pub fn is_valid(property: Str, value: Str) -> Bool {
  if value.contains("var(") { return true }
  if property is "fill" | "stroke" { return is_paint(value) }
  if value.has('(') { return true }
  match property {
    "display" => not value.is_empty() and value.words().all(is_display)
    "visibility" => value is "visible" | "hidden" | "collapse"
    "opacity" | "fill-opacity" | "stroke-opacity" => parse_opacity(value) is not none
    else => not value.is_empty()
  }
}
