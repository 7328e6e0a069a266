// Finds the strokes that show in an SVG. README.md and NOTES.md say what's drawn and refused.
import ../geometry { Point }
import ./cascade { style_of }
import ./css { Sheet }
import ./fit
import ./look { Look, hides_all }
import ./outline { ShapeOutline }
import ./refusal { Cause, Refusal }
import ./shapes { Shape }
import ./style { Style }
import ./transform { Transform, translation }
import ./unsupported {
  act_from_afar, can_reveal, is_animation, is_sized_by_style, shows_markers, shows_text,
}
import ./xml { Element, svg_namespace }

const most_strokes = 10_000

// The outlines are in the file's order, and in a circle of radius 1.
pub type Artwork { outlines: List<ShapeOutline> }
  claim 1 <= @outlines.size <= 10_000

pub data PlacedStroke { points: List<Point>, line: Int }

pub fn read(bytes: [u8]) -> Artwork fails Refusal {
  document = xml.parse(bytes)
  root = document.elements[0]
  if root.name != "svg" or root.namespace != svg_namespace {
    fail Refusal { line: root.line, cause: :not_svg }
  }

  for element in document.elements {
    if act_from_afar(element) is some(cause) { fail Refusal { line: element.line, cause } }
  }

  var walk = Walk {
    elements: document.elements,
    sheet: Sheet(document),
    ids: ids_of(document.elements),
  }

  walk.run()
  if walk.outlines.is_empty() { fail Refusal { line: root.line, cause: :nothing_to_draw } }
  outlines = fit.in_unit_circle(walk.outlines) catch cause {
    fail Refusal { line: root.line, cause }
  }

  Artwork { outlines }
}

// The circle can't be larger than the table.
pub fn Artwork.placed(self, middle: Point, radius: F64) -> List<PlacedStroke> {
  @outlines.map(outline => {
    PlacedStroke { points: fit.placed(outline, middle, radius), line: outline.line }
  })
}

// Where two elements have one id, the first counts.
fn ids_of(elements: [Element]) -> Map<Text, Int> {
  var ids = Map<Text, Int>()
  for index, element in reverse elements {
    if element.attributes.get("id") is some(id) { ids[id] = index }
  }

  ids
}

type Kind = group | reference | shape(Shape) | text | image | passed_over

// Whatever is only a definition is passed over, with all that's in it.
fn kind_of(element: Element) -> Kind {
  if element.namespace != svg_namespace or needs_extension(element) { return :passed_over }
  if Shape.from_name(element.name) is some(shape) { return :shape(shape) }
  match element.name {
    "svg" | "g" | "a" | "switch" | "symbol" => :group
    "use" => :reference
    "text" | "flowRoot" => :text
    "image" | "foreignObject" => :image
    else => :passed_over
  }
}

// Illustrator marks its private data in this way. Browsers know only the W3C's extensions.
fn needs_extension(element: Element) -> Bool {
  needed = element.attributes.get("requiredExtensions") else return false
  not needed.contains("www.w3.org")
}

// An element, with what it inherits. A `use` is the parent of what it copies.
data Visit { index: Int, look: Look, transform: Transform, use_line: Int? }

type Step = enter(Visit) | leave(Visit, strokes_before: Int, obstacle: Cause?)

// It keeps its own stack, so that groups can nest to any depth.
type Walk {
  elements: [Element],
  sheet: Sheet,
  ids: Map<Text, Int>,
  steps: List<Step> = [],
  open: Set<Int> = Set(),

  // These drew nothing, and aren't tried again, or copies of copies of them could take for ever.
  blanks: Set<(Int, Look)> = Set(),
  outlines: List<ShapeOutline> = [],
}
  claim @outlines.size <= most_strokes

fn Walk.run(edit self) fails Refusal {
  @steps.push(:enter(Visit { index: 0, look: Look {}, transform: Transform {}, use_line: none }))
  while @steps.pop() is some(step) {
    match step {
      :enter(visit) => @enter(visit) catch cause { fail @refusal(visit, cause) }
      :leave(visit, strokes_before, obstacle) => {
        _ = @open.swap_remove(visit.index)
        if @outlines.size == strokes_before {
          @blanks.add((visit.index, visit.look))
        } else if obstacle is some(cause) {
          fail @refusal(visit, cause)
        }
      }
    }
  }
}

fn Walk.refusal(self, visit: Visit, cause: Cause) -> Refusal {
  Refusal { line: @elements[visit.index].line, cause, by_way_of: visit.use_line }
}

fn Walk.enter(edit self, visit: Visit) fails Cause {
  element = @elements[visit.index]
  kind = kind_of(element)
  if kind is :passed_over or @blanks.has((visit.index, visit.look)) { return }
  style = style_of(element, @sheet)
  animations = element.children.filter(child => is_animation(@elements[child]))
  if hides_all(style) and not animations.any(child => can_reveal(@elements[child])) { return }
  if not animations.is_empty() { fail Cause.animation }
  own = transform.parse(element.attributes.get("transform") else "")
  if own.is_flat() and not style.has("transform") { return }

  @open.add(visit.index)
  @steps.push(:leave(visit, @outlines.size, @obstacle(visit.index, style)))
  inner = Visit {
    ..visit,
    look: visit.look.with_style(style),
    transform: visit.transform.after(own),
  }

  match kind {
    :group => for child in reverse @members_of(element) {
      @steps.push(:enter(Visit { ..inner, index: child }))
    }
    :reference => {
      moved = inner.transform.after(translation(shapes.place(element, "x", "y")))
      index = @target_of(element)
      @steps.push(:enter(Visit {
        index,
        look: inner.look,
        transform: moved,
        use_line: element.line,
      }))
    }
    :shape(shape) => @add_shape(shape, element, style, inner)
    :text => if shows_text(element, inner.look, @elements, @sheet) { fail Cause.text }
    :image => if inner.look.is_visible { fail Cause.image }
    :passed_over => {}
  }
}

// A symbol only shows where it's used.
fn Walk.members_of(self, group: Element) -> List<Int> {
  group.children.filter(child => {
    kind_of(@elements[child]) is not :passed_over and @elements[child].name != "symbol"
  })
}

fn Walk.obstacle(self, index: Int, style: Style) -> Cause? {
  element = @elements[index]
  if element.name == "svg" and index > 0 { return :inner_svg }
  if element.name == "switch" and @members_of(element).size > 1 { return :choice }
  unsupported.obstacle(element, style)
}

fn Walk.target_of(self, element: Element) -> Int fails Cause {
  link = element.link() else fail Cause.use_nowhere
  (file, fragment) = link.trim().cut('#')
  if not file.is_empty() { fail Cause.use_other_file }
  id = fragment else fail Cause.use_nowhere
  index = @ids.get(id.percent_decode() else id) else fail Cause.use_nowhere
  if @open.has(index) { fail Cause.use_loop }
  index
}

fn Walk.add_shape(edit self, shape: Shape, element: Element, style: Style, visit: Visit)
    fails Cause {
  if shows_markers(shape, visit.look) { fail Cause.marker }
  if not visit.look.has_ink() { return }
  if not visit.look.has_sure_ink() { fail Cause.variable }
  if is_sized_by_style(shape, style) { fail Cause.styled_place }

  for pieces in take shape.outlines(element) {
    if @outlines.size == most_strokes { fail Cause.too_many_strokes }
    @outlines.push(ShapeOutline { pieces, line: element.line }.transformed(visit.transform))
  }
}
