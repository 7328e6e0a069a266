// Whether an element shows, given its style and what it inherits.
import ./paint { parse_opacity }
import ./properties { Style, markers }

// What a color or an opacity leaves to be seen. A variable might stand for `none`, or for 0.
pub type Paint = bare | painted | variable

// The properties that are inherited, and that a child can therefore override.
pub data Look {
  is_visible: Bool = true,
  fill: Paint = :painted,
  stroke: Paint = :bare,
  fill_opacity: Paint = :painted,
  stroke_opacity: Paint = :painted,
  has_marker: [Bool; 3] = [false, false, false],
}

// Whether a style hides its element and everything inside, whatever their own styles say.
pub fn hides_all(style: Style) -> Bool {
  style.get("display") == "none" or is_clear(style.get("opacity") else "1")
}

fn is_clear(opacity: Str) -> Bool { parse_opacity(opacity) is some(share) and share <= 0.0 }

// Returns the look of a child that has this style.
pub fn Look.with_style(self, style: Style) -> Look {
  var look = self
  if own_value(style, "visibility") is some(value) {
    look.is_visible = value is not "hidden" | "collapse"
  }

  if own_value(style, "fill") is some(value) { look.fill = ink_of_paint(value, Look {}.fill) }
  if own_value(style, "stroke") is some(value) { look.stroke = ink_of_paint(value, Look {}.stroke) }
  if own_value(style, "fill-opacity") is some(value) { look.fill_opacity = paint_at(value) }
  if own_value(style, "stroke-opacity") is some(value) { look.stroke_opacity = paint_at(value) }
  for i, marker in markers {
    if own_value(style, marker) is some(value) {
      look.has_marker[i] = value is not "none" | "initial"
    }
  }

  look
}

// Returns none if the value is inherited.
fn own_value(style: Style, property: Str) -> Text? {
  value = try style.get(property)
  if value is "inherit" | "unset" | "revert" { none } else { value }
}

fn ink_of_paint(value: Str, initial: Paint) -> Paint {
  if value == "initial" { return initial }
  if value.starts_with("var(") or value.starts_with("context-") { return :variable }
  if value is "none" | "transparent" { :bare } else { :painted }
}

fn paint_at(opacity: Str) -> Paint {
  if opacity.has('(') { return :variable }
  if is_clear(opacity) { :bare } else { :painted }
}

table seen(color: Paint, opacity: Paint) -> Paint {
  :bare    | _        => :bare
  _        | :bare    => :bare
  :painted | :painted => :painted
  _        | _        => :variable
}

fn Look.paints(self) -> [Paint; 2] { [seen(@fill, @fill_opacity), seen(@stroke, @stroke_opacity)] }

pub fn Look.has_ink(self) -> Bool {
  @is_visible and @paints().any(seen_paint => seen_paint is not :bare)
}

// Whether it has ink, whatever any variables stand for.
pub fn Look.has_sure_ink(self) -> Bool { @is_visible and @paints().has(:painted) }
