// Paints and opacities: which values a browser takes for them, and what those leave to be seen.
import colors
import html/css_syntax { cut_outside }

// What a paint or an opacity leaves to be seen. A variable might stand for `none`, or for 0.
pub type Ink = absent | present | variable

pub fn ink_of_paint(paint: Str) -> Ink {
  if paint.starts_with("var(") or paint.starts_with("context-") { return :variable }
  if paint is "none" | "transparent" { :absent } else { :present }
}

pub fn ink_of_opacity(opacity: Str) -> Ink {
  if opacity.has('(') { return :variable }
  if parse_opacity(opacity) is some(share) and share <= 0.0 { :absent } else { :present }
}

pub table combined(paint: Ink, opacity: Ink) -> Ink {
  :absent  | _        => :absent
  _        | :absent  => :absent
  :present | :present => :present
  _        | _        => :variable
}

// An opacity may be a percentage. Only its sign matters here, so that isn't scaled.
pub fn parse_opacity(value: Str) -> F64? { value.trim_suffix("%").to_float() }

// Tells a fill or a stroke from what a browser passes over, such as `null`. The value is trimmed,
// and in lower case.
pub fn is_paint(value: Str) -> Bool {
  if value is "context-fill" | "context-stroke" { return true }
  address = value.strip_prefix("url(") else return is_flat_paint(value)
  fallback = (cut_outside(address, ")").1 else "").trim()
  fallback.is_empty() or is_flat_paint(fallback)
}

// Inkscape may put a printer's color after the screen's.
fn is_flat_paint(value: Str) -> Bool {
  value == "none" or is_color(value.cut_text("icc-color(").0.trim())
}

fn is_color(value: Str) -> Bool {
  (name, some(rest)) =
    value.cut('(') else return colors.parse(value) is not none or page_colors.words().has(value)

  // CSS closes a bracket that's left open. What a browser has to work out isn't looked into.
  (arguments, after) = cut_outside(rest, ")")
  if not (after else "").is_empty() { return false }
  if name is "color-mix" | "light-dark" | "contrast-color" { return true }
  if arguments.has('(') or arguments.trim().starts_with("from") {
    return name is "rgb" | "rgba" | "hsl" | "hsla" | "hwb" | "lab" | "lch" | "oklab" | "oklch"
      | "color"
  }

  colors.parse("{name}({arguments})") is not none
}

// These depend on the page or the system.
const page_colors = """
  currentcolor accentcolor accentcolortext activetext buttonborder buttonface buttontext canvas
  canvastext field fieldtext graytext highlight highlighttext linktext mark marktext selecteditem
  selecteditemtext visitedtext activeborder activecaption appworkspace background buttonhighlight
  buttonshadow captiontext inactiveborder inactivecaption inactivecaptiontext infobackground infotext
  menu menutext scrollbar threeddarkshadow threedface threedhighlight threedlightshadow threedshadow
  window windowframe windowtext
  """
