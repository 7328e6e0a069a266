// Works out which value each property has on an element, from its attributes, its `style` and the
// file's class rules. Only the properties that can change which lines show are kept.
import html/css_syntax { cut_outside, find_outside, is_ident_byte, skip_token, split_outside }
import ./paint { is_paint }
import ./refusal { Cause, Refusal }
import ./xml { Document, Element, svg_namespace }

// The values are trimmed, and in lower case.
pub type Style = Map<Text, Text>

// These can be attributes too.
const presentation = [
  "display", "visibility", "opacity", "fill", "stroke", "fill-opacity", "stroke-opacity",
  "clip-path", "mask", "marker", "marker-start", "marker-mid", "marker-end", "transform-origin",
]

pub const markers = ["marker-start", "marker-mid", "marker-end"]
pub const moves = ["transform", "translate", "rotate", "scale", "offset", "offset-path", "all"]
const geometry = ["x", "y", "width", "height", "cx", "cy", "r", "rx", "ry", "d", "transform-box"]

// `order` counts up through the attributes, the rules and then `style`.
data Declaration { property: Text, value: Text, is_important: Bool, order: Int }

pub type Sheet { by_class: Map<Text, List<Declaration>> = Map(), rule_count: Int = 0 }

// A `style` tag applies to the whole file, wherever it is.
pub fn Sheet.new(document: Document) -> Sheet fails Refusal {
  if document.instructions.first_where(found => found.name == "xml-stylesheet") is some(link) {
    fail Refusal { line: link.line, cause: :other_sheet }
  }

  var sheet = Sheet {}
  for element in document.elements {
    if element.name != "style" or element.namespace != svg_namespace { continue }
    if word(element, "type") is "" | "text/css" { sheet.add_rules(element) }
  }

  sheet
}

fn word(element: Element, name: Str) -> Text {
  (element.attributes.get(name) else "").trim().lower_ascii()
}

const at_rule_stops = ascii_set("\{;")

fn Sheet.add_rules(edit self, style: Element) fails Refusal {
  text = without_comments(style.text).replace("<!--", " ").replace("-->", " ")
  is_always_used = word(style, "media") is "" | "all" | "screen"
  var rest = text.trim_start()
  while not rest.is_empty() {
    start = text.size - rest.size
    end = if rest.starts_with("@") {
      find_outside(rest, at_rule_stops)
    } else {
      find_outside(rest, "\{")
    }

    (prelude, after) = (rest[..end].trim(), rest[end..])
    (body, later) = if after.strip_prefix("\{") is some(inside) {
      cut_outside(inside, "}")
    } else {
      ("", after.strip_prefix(";"))
    }

    @add_rule(prelude, body, is_always_used) catch cause {
      line = style.text_line + text[..start].count("\n")
      fail Refusal { line, cause, by_way_of: style.line }
    }

    rest = (later else "").trim_start()
  }
}

fn Sheet.add_rule(edit self, prelude: Str, body: Str, is_always_used: Bool) fails Cause {
  if prelude.strip_prefix("@") is some(rule) and cut_name(rule).0.lower_ascii() == "import" {
    fail Cause.other_sheet
  }

  @rule_count += 1
  selectors = split_outside(prelude, ",")
  classes = selectors.filter_map(class_of)
  is_flat = not body.has('{')
  if is_always_used and is_flat and classes.size == selectors.size {
    found = declarations(body, @rule_count)
    for class in classes { @by_class.get_or_insert(class, []).extend(found) }
    return
  }

  // The rule may have others inside it. The page's size is ignored, however it's set.
  for found in declarations(body.replace("\{", ";").replace("}", ";"), @rule_count) {
    is_page_size = is_flat and prelude is "svg" | ":root" and found.property is "width" | "height"
    if not is_page_size { fail Cause.style_rule }
  }
}

fn class_of(selector: Str) -> Text? {
  written = try selector.strip_prefix(".")
  (name, rest) = cut_name(written)
  if name.is_empty() or written[0].is_digit() or not rest.is_empty() { none } else { name }
}

const hex_digits = ascii_set("0123456789abcdefABCDEF")

// Returns the name that some CSS starts with, and what follows it. An escape in a name is a
// backslash and then a character, or its number in hex.
fn cut_name(css: Str) -> (Text, Str) {
  var name = "", rest = css
  loop {
    size = rest.bytes.find_where(byte => not is_ident_byte(byte)) else rest.size
    name.add(rest[..size])
    escape = rest[size..].strip_prefix("\\") else return (name, rest[size..])
    digits = escape.first_bytes(min(escape.skip(0, hex_digits), 6))
    if digits.parse_digits(16) is some(code) {
      name.push_char(Char.of(u32(code)) else '\u{fffd}')
      rest = escape[digits.size..]
      if rest.get(0)?.is_space() == true { rest = rest[1..] }
    } else {
      (character, width) = escape.decode_char(0) else return (name, rest[size..])
      name.push_char(character)
      rest = escape[width..]
    }
  }
}

// Trims a property or a value, and puts it in lower case, with no escapes if it's one word.
fn plain(written: Str) -> Text {
  (name, rest) = cut_name(written.trim())
  if rest.is_empty() { name.lower_ascii() } else { written.trim().lower_ascii() }
}

// Keeps the comments' line breaks, so that each rule stays on its line.
fn without_comments(css: Str) -> Text {
  var kept = "", start = 0, at = 0
  while at < css.size {
    if css.bytes[at..].starts_with("/*") {
      (comment, after) = css[at + 2..].cut_text("*/")
      kept.add("{css[start..at]} {"\n".repeat(comment.count("\n"))}")
      at = css.size - (after?.size else 0)
      start = at
    } else {
      at = skip_token(css, at)
    }
  }

  kept + css[start..]
}

fn declarations(block: Str, order: Int) -> List<Declaration> {
  var found = List<Declaration>()
  for text in split_outside(block, ";") {
    (written, some(setting)) = text.cut(':') else continue
    name: Text = plain(written).trim_prefix("-webkit-")
    property = if name == "mask-image" { "mask" } else { name }
    (value, priority) = setting.cut('!')
    is_important = priority.map(plain) == "important"
    is_kept = presentation.has(property) or moves.has(property) or geometry.has(property)
    if is_kept and (is_important or priority is none) {
      found.push(Declaration { property, value: plain(value), is_important, order })
    }
  }

  found
}

// What's important wins, and otherwise what comes last. The order of an element's classes doesn't
// matter.
pub fn Sheet.style_of(self, element: Element) -> Style {
  var found = List<Declaration>()
  for property in presentation {
    if not element.attributes.has(property) { continue }
    value = plain(without_comments(word(element, property)))
    found.push(Declaration { property, value, is_important: false, order: 0 })
  }

  for class in (element.attributes.get("class") else "").words() {
    if @by_class.get(class) is some(declared) { found.extend(declared) }
  }

  own = without_comments(element.attributes.get("style") else "")
  found.append(declarations(own, @rule_count + 1))
  found.sort_by(declared => (declared.is_important, declared.order))

  var style = Style()
  for declared in found {
    if not is_valid(declared.property, declared.value) { continue }
    style[declared.property] = declared.value
    if declared.property == "marker" {
      for marker in markers { style[marker] = declared.value }
    }
  }

  style
}

const displays = [
  "none", "contents", "inline", "block", "flex", "grid", "table", "flow", "list-item", "ruby",
]

// Others are made from those, as `inline-block` and `table-row` are.
fn is_display(word: Str) -> Bool { displays.has(word) or displays.has(word.cut('-').0) }

// A browser passes over a value that it doesn't know.
fn is_valid(property: Str, value: Str) -> Bool {
  if value is "inherit" | "initial" | "unset" | "revert" or value.contains("var(") { return true }
  if property is "fill" | "stroke" { return is_paint(value) }
  if value.has('(') { return true }
  match property {
    "display" => not value.is_empty() and value.words().all(is_display)
    "visibility" => value is "visible" | "hidden" | "collapse"
    "opacity" | "fill-opacity" | "stroke-opacity" => value.trim_suffix("%").to_float() is not none
    else => not value.is_empty()
  }
}
