// Whether an element shows, given its style and what it inherits.
import ./css { Style, markers }

// A variable might stand for `none`.
pub type Paint = bare | painted | variable

// The properties that are inherited, and that a child can therefore override.
pub data Look {
  is_visible: Bool = true,
  fill: Paint = :painted,
  stroke: Paint = :bare,
  has_marker: [Bool; 3] = [false, false, false],
}

// Whether a style hides its element and everything inside, whatever their own styles say.
pub fn hides_all(style: Style) -> Bool {
  opacity = (style.get("opacity") else "1").trim_suffix("%").to_float()
  style.get("display") == "none" or (opacity is some(share) and share <= 0.0)
}

// Returns the look of a child that has this style.
pub fn Look.with_style(self, style: Style) -> Look {
  var look = self
  if own_value(style, "visibility") is some(value) {
    look.is_visible = value is not "hidden" | "collapse"
  }

  if own_value(style, "fill") is some(value) { look.fill = paint(value, Look {}.fill) }
  if own_value(style, "stroke") is some(value) { look.stroke = paint(value, Look {}.stroke) }
  for i, marker in markers {
    if own_value(style, marker) is some(value) {
      look.has_marker[i] = value is not "none" | "initial"
    }
  }

  look
}

// Returns none if the value is inherited.
fn own_value(style: Style, property: Str) -> Text? {
  value = try style.get(property)
  if value is "inherit" | "unset" | "revert" { none } else { value }
}

fn paint(value: Str, initial: Paint) -> Paint {
  if value == "initial" { return initial }
  if value.starts_with("var(") or value.starts_with("context-") { return :variable }
  if value == "none" { :bare } else { :painted }
}

pub fn Look.has_ink(self) -> Bool { @is_visible and not (@fill is :bare and @stroke is :bare) }
