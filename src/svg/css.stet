// Reads the file's style rules. Plain class rules are kept, and any other that matters is refused.
import html/css_syntax { cut_outside, find_outside, split_outside }
import ./css_text { cut_name, plain, without_comments }
import ./properties
import ./refusal { Cause, Refusal }
import ./xml { Document, Element, svg_namespace }

// `order` counts up through the attributes, the rules and then `style`.
pub data Declaration { property: Text, value: Text, is_important: Bool, order: Int }

pub type Sheet {
  pub readonly by_class: Map<Text, List<Declaration>> = Map(),
  pub readonly rule_count: Int = 0,
}

// A `style` tag applies to the whole file, wherever it is.
pub fn Sheet.new(document: Document) -> Sheet fails Refusal {
  if document.instructions.first_where(found => found.name == "xml-stylesheet") is some(link) {
    fail Refusal { line: link.line, cause: :other_sheet }
  }

  var sheet = Sheet {}
  for element in document.elements {
    if element.name != "style" or element.namespace != svg_namespace { continue }
    if word(element, "type") is "" | "text/css" { sheet.add_rules(element) }
  }

  sheet
}

// Returns an attribute's value, trimmed and in lower case.
pub fn word(element: Element, name: Str) -> Text {
  (element.attributes.get(name) else "").trim().lower_ascii()
}

const at_rule_stops = ascii_set("\{;")

fn Sheet.add_rules(edit self, style: Element) fails Refusal {
  text = without_comments(style.text).replace("<!--", " ").replace("-->", " ")
  is_always_used = word(style, "media") is "" | "all" | "screen"
  var rest = text.trim_start()
  while not rest.is_empty() {
    start = text.size - rest.size
    end = if rest.starts_with("@") {
      find_outside(rest, at_rule_stops)
    } else {
      find_outside(rest, "\{")
    }

    (prelude, after) = (rest[..end].trim(), rest[end..])
    (body, later) = if after.strip_prefix("\{") is some(inside) {
      cut_outside(inside, "}")
    } else {
      ("", after.strip_prefix(";"))
    }

    @add_rule(prelude, body, is_always_used) catch cause {
      line = style.text_line + text[..start].count("\n")
      fail Refusal { line, cause, by_way_of: style.line }
    }

    rest = (later else "").trim_start()
  }
}

fn Sheet.add_rule(edit self, prelude: Str, body: Str, is_always_used: Bool) fails Cause {
  if prelude.strip_prefix("@") is some(rule) and cut_name(rule).0.lower_ascii() == "import" {
    fail Cause.other_sheet
  }

  @rule_count += 1
  selectors = split_outside(prelude, ",")
  classes = selectors.filter_map(class_of)
  is_flat = not body.has('{')
  if is_always_used and is_flat and classes.size == selectors.size {
    found = declarations(body, @rule_count)
    for class in classes { @by_class.get_or_insert(class, []).extend(found) }
    return
  }

  // The rule may have others inside it. The page's size is ignored, however it's set.
  for found in declarations(body.replace("\{", ";").replace("}", ";"), @rule_count) {
    is_page_size = is_flat and prelude is "svg" | ":root" and found.property is "width" | "height"
    if not is_page_size { fail Cause.style_rule }
  }
}

fn class_of(selector: Str) -> Text? {
  written = try selector.strip_prefix(".")
  (name, rest) = cut_name(written)
  if name.is_empty() or written[0].is_digit() or not rest.is_empty() { none } else { name }
}

// Leaves out the properties that can't change which lines show.
pub fn declarations(block: Str, order: Int) -> List<Declaration> {
  var found = List<Declaration>()
  for text in split_outside(block, ";") {
    (written, some(setting)) = text.cut(':') else continue
    full_name = plain(written)
    name = full_name.trim_prefix("-webkit-")
    property = if name == "mask-image" { "mask" } else { name }
    (value, priority) = setting.cut('!')
    is_important = priority.map(plain) == "important"
    if properties.matters(property) and (is_important or priority is none) {
      found.push(Declaration { property, value: plain(value), is_important, order })
    }
  }

  found
}
