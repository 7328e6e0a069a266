// Works out which value each property has on an element, from its attributes, its `style` and the
// file's class rules.
import ./css { Declaration, Sheet, declarations, word }
import ./css_text { plain, without_comments }
import ./properties { is_valid, markers, presentation }
import ./style { Style, is_keyword }
import ./xml { Element }

// What's important wins, and otherwise what comes last. The order of an element's classes doesn't
// matter.
pub fn style_of(element: Element, sheet: Sheet) -> Style {
  var found = List<Declaration>()
  for property in presentation {
    if not element.attributes.has(property) { continue }
    value = plain(without_comments(word(element, property)))
    found.push(Declaration { property, value, is_important: false, order: 0 })
  }

  for class in (element.attributes.get("class") else "").words() {
    if sheet.by_class.get(class) is some(declared) { found.extend(declared) }
  }

  if element.attributes.get("style") is some(own) {
    found.append(declarations(without_comments(own), sheet.rule_count + 1))
  }

  found.sort_by(declared => (declared.is_important, declared.order))

  var style = Style()
  for declared in take found {
    if not is_keyword(declared.value) and not is_valid(declared.property, declared.value) {
      continue
    }

    if declared.property == "marker" {
      for marker in markers { style[marker] = declared.value }
    }

    style[declared.property] = declared.value
  }

  style
}
