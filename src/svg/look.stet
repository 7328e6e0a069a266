// Whether an element shows, given its style and what it inherits.
import ./paint { Ink, combined, ink_of_opacity, ink_of_paint }
import ./properties { markers }
import ./style { Style, value_of }

// The properties that are inherited, and that a child can therefore override.
pub data Look {
  is_visible: Bool = true,
  fill: Ink = :present,
  stroke: Ink = :absent,
  fill_opacity: Ink = :present,
  stroke_opacity: Ink = :present,
  has_marker: [Bool; 3] = [false, false, false],
}

// Whether a style hides its element and everything inside, whatever their own styles say.
pub fn hides_all(style: Style) -> Bool {
  value_of(style, "display") == "none"
    or (value_of(style, "opacity") is some(opacity) and ink_of_opacity(opacity) is :absent)
}

// Returns the look of a child that has this style.
pub fn Look.with_style(self, style: Style) -> Look {
  var look = self
  if value_of(style, "visibility") is some(value) {
    look.is_visible = value is not "hidden" | "collapse"
  }

  if value_of(style, "fill") is some(value) { look.fill = ink_of_paint(value) }
  if value_of(style, "stroke") is some(value) { look.stroke = ink_of_paint(value) }
  if value_of(style, "fill-opacity") is some(value) { look.fill_opacity = ink_of_opacity(value) }
  if value_of(style, "stroke-opacity") is some(value) {
    look.stroke_opacity = ink_of_opacity(value)
  }

  for i, marker in markers {
    if value_of(style, marker) is some(value) { look.has_marker[i] = value != "none" }
  }

  look
}

fn Look.inks(self) -> [Ink; 2] {
  [combined(@fill, @fill_opacity), combined(@stroke, @stroke_opacity)]
}

pub fn Look.has_ink(self) -> Bool { @is_visible and @inks().any(ink => ink is not :absent) }

// Whether it has ink, whatever any variables stand for.
pub fn Look.has_sure_ink(self) -> Bool { @is_visible and @inks().has(:present) }
