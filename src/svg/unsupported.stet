// Finds the parts of SVG that change which lines show, in ways that the table can't follow.
import ./cascade { style_of }
import ./css { Sheet }
import ./look { Look, hides_all }
import ./properties { geometry_of, moves }
import ./refusal { Cause }
import ./shapes { Shape }
import ./style { Style, value_of }
import ./xml { Element, svg_namespace, xhtml_namespace }

// Returns why the strokes in an element can't be drawn as they are. If none of them shows, that
// doesn't matter.
pub fn obstacle(element: Element, style: Style) -> Cause? {
  if is_set(style, "clip-path") { return :clipping }
  if is_set(style, "mask") { return :mask }
  if element.name == "symbol" { return :symbol }
  if element.attributes.has("systemLanguage") { return :choice }
  if is_moved_by_style(element, style) { return :styled_place }
  if style.get("display") == "contents" { return :styled_place }
  if ["display", "visibility", "opacity"].any(property => style.get(property)?.has('(') == true) {
    return :variable
  }

  none
}

// A value that's taken from the parent might be anything.
fn is_set(style: Style, property: Str) -> Bool {
  style.has(property) and value_of(style, property) != "none"
}

fn is_moved_by_style(element: Element, style: Style) -> Bool {
  if moves.any(property => is_set(style, property)) or style.has("all") { return true }
  if element.name == "use" and (style.has("x") or style.has("y")) { return true }
  if not element.attributes.has("transform") { return false }

  origin = (style.get("transform-origin") else "0 0").words().list()
  is_about_origin =
    origin.size >= 2 and origin.all(word => word is "0" | "0px" | "0%" | "left" | "top")
  style.has("transform") or is_set(style, "transform-box") or not is_about_origin
}

// Such a shape may show though its attributes give it no size.
pub fn is_sized_by_style(shape: Shape, style: Style) -> Bool {
  geometry_of(shape).words().any(property => style.has(property))
}

// Markers show even if their shape has no stroke or fill, but only on shapes that have corners.
pub fn shows_markers(shape: Shape, look: Look) -> Bool {
  look.is_visible and look.has_marker.has(true) and shape is :path | :line | :polyline | :polygon
}

// Whether any letters show in a text that has this look.
pub fn shows_text(text: Element, look: Look, elements: [Element], sheet: Sheet) -> Bool {
  if look.has_ink() and not text.text.is_blank() { return true }

  var spans = text.children.map(child => (child, look))
  while spans.pop() is some((index, inherited)) {
    span = elements[index]
    style = style_of(span, sheet)
    if span.name is "title" | "desc" | "metadata" or hides_all(style) { continue }
    own = inherited.with_style(style)
    if own.has_ink() and not span.text.is_blank() { return true }
    for child in span.children { spans.push((child, own)) }
  }

  false
}

pub fn is_animation(element: Element) -> Bool {
  element.namespace == svg_namespace
    and element.name is "set" | "animate" | "animateMotion" | "animateTransform" | "discard"
}

// Whether an animation could show what `hides_all` hides.
pub fn can_reveal(animation: Element) -> Bool {
  (animation.attributes.get("attributeName") else "") is "display" | "opacity" | "class"
}

// Returns how an element could change any part of the file, even from where it's hidden itself.
pub fn act_from_afar(element: Element) -> Cause? {
  is_xhtml = element.namespace == xhtml_namespace
  if not is_xhtml and element.namespace != svg_namespace { return none }
  if is_xhtml and has_sheet(element) { return :xhtml_sheet }
  if has_script(element) { return :script }
  if is_animation(element) and element.link() is not none { return :animation }
  none
}

fn has_sheet(element: Element) -> Bool {
  if element.name == "style" { return not element.text.is_blank() }
  relations = (element.attributes.get("rel") else "").lower_ascii()
  element.name == "link" and relations.words().has("stylesheet") and element.link() is not none
}

// These come about with nobody touching the picture.
const events = [
  "onload", "onerror", "onbegin", "onrepeat", "onend", "onanimationstart", "onanimationiteration",
  "onanimationend",
]

fn has_script(element: Element) -> Bool {
  if element.attributes.any((name, script) => events.has(name) and not script.is_blank()) {
    return true
  }

  is_linked = element.link() is not none or element.attributes.has("src")
  element.name == "script" and (is_linked or not element.text.is_blank())
}
