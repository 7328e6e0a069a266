import ../geometry { center }

// The body starts on line 2.
fn strokes_of(body: Str) -> List<PlacedStroke> {
  read("<svg xmlns:ed='urn:editor' viewBox='0 0 1 9'>\n{body}</svg>").placed(center, 5.0)
}

// Its ends fix the circle, so other strokes near the origin keep their numbers, with y turned over.
const ruler = "<path d='M-5 0H5'/>"

fn starts_of(body: Str) -> Text {
  strokes_of(ruler + body)[1..]
    .map(stroke => "{stroke.points[0].x + 0.0},{0.0 - stroke.points[0].y}:{stroke.line}")
    .join(" ")
}

test "strokes come in the file's order, with the line of each shape's own tag" {
  body = """
    <defs><g id='pair'><line
      x1='1'/>
      <path d='M2 0h1M3 0h1'/></g></defs>
    <a><circle r='4'/></a><use href='#pair' y='1'/>
    """
  expect starts_of(body) == "4,0:5 1,1:2 2,1:4 3,1:4"
}

test "inner transforms go first, and a use's x and y go before its transform" {
  body = "<g transform='translate(1)'><g transform='scale(2)'><line id='a' x1='1' "
    + "transform='rotate(90)'/></g><use xlink:href='#a' x='1' transform='scale(-1)'/></g>"
  expect starts_of(body) == "1,2:2 0,-1:2"
}

test "a use takes the first element with its id, by `href` before `xlink:href`" {
  body = "<defs><line id='é' x1='1'/><line id='é' x1='2'/><line id='b' x1='3'/></defs>"
  expect starts_of(body + "<use xlink:href='#b' href=' #%C3%A9 '/>") == "1,0:2"
}

test "what's hidden, unused or an editor's own changes nothing" {
  far = "<circle r='99'/>"
  cases = [
    "<g display='none'><g display='inline' visibility='visible'>{far}</g></g>",
    "<g style='OPACITY: 0%'><g opacity='1'>{far}</g></g>",
    "<g opacity='-1'>{far}</g>",
    "<g visibility='collapse'><g visibility='inherit'>{far}</g></g>",
    "<g fill='None'><g stroke='red'><g stroke='initial' fill='unset'>{far}</g></g></g>",
    "<g fill=' Transparent ' stroke='transparent'><g fill-opacity='1'>{far}</g></g>",
    "<g fill-opacity='0.0'><g fill='red' fill-opacity='inherit'>{far}</g></g>",
    "<g fill-opacity='-1' style='stroke-opacity: 0%'><g stroke='red' opacity='1'>{far}</g></g>",
    "<g fill='var(--a)' fill-opacity='0' stroke-opacity='var(--b)'>{far}</g>",
    "<rect width='90' height='90' fill='none' stroke='null'/>",
    `<style>.md\:hide { display: none }</style><circle class='md:hide' r='99'/>`,
    "<g transform='scale(1 0)'>{far}</g>",
    "<g transform='rotate(30) scale(1 0) rotate(17)'>{far}</g>",
    "<rect width='100%' height='100%' fill='none'/><path d='broken' visibility='hidden'/>",
    "<defs>{far}</defs><clipPath>{far}</clipPath><pattern>{far}</pattern><symbol>{far}</symbol>",
    "<title>{far}</title><metadata>{far}</metadata><unknown>{far}</unknown><!-- {far} -->",
    "<ed:layer>{far}</ed:layer><ed:circle r='99'/><circle xmlns='urn:other' r='99'/>",
    "<circle id='a' r='99' display='none'/><use href='#a' display='inline'/>",
    "<g display='none'><use href='#missing'/></g>",
  ]

  for body in cases { expect strokes_of(body + ruler) == strokes_of(ruler) }
}

test "what a child or a copy shows again is drawn" {
  cases = [
    "<g visibility='hidden'><line visibility='visible'/></g>",
    "<g fill='none'><line stroke='currentColor'/></g>",
    "<g fill='none' opacity='.01'><line fill='initial' stroke-width='0'/></g>",
    "<g fill-opacity='0'><line fill-opacity='initial'/></g>",
    "<g fill='none' stroke='red' stroke-opacity='0'><line stroke-opacity='.1%'/></g>",
    "<g fill-opacity='0'><line id='a'/><use href='#a' fill-opacity='.5'/></g>",
    "<g display='none' fill='none'><line id='a'/></g><use href='#a'/>",
    "<g fill='none'><line id='a'/><use href='#a' stroke='red'/></g>",
    `<line class='a' display='none'/><defs><style>.a { display: inline }</style></defs>`,
  ]

  for body in cases { expect starts_of(body) == "0,0:2" }
}

test "any color but `transparent`, any width, and a line with only a fill are drawn" {
  paint = each(
    "fill='rgba(0,0,0,0)'",
    "fill='#0000'",
    "fill='none' stroke='red' stroke-width='0'",
    "stroke='transparent'",
    "stroke='red' stroke-opacity='0'",
  )
  expect starts_of("<line {paint}/>") == "0,0:2"
}

test "a use that leads nowhere, to another file or back to itself is refused" {
  cases: List<(Str, Cause)> = [
    ("\n<use/>", :use_nowhere),
    ("\n<use href='#a'/>", :use_nowhere),
    ("<line id='a'/>\n<use href='b.svg#a'/>", :use_other_file),
    ("\n<use id='a' href='#a'/>", :use_loop),
    ("<g id='a'><g>\n<use href='#a'/></g></g>", :use_loop),
    ("<g id='a'><use href='#b'/></g>\n<g id='b'><use href='#a'/></g>", :use_loop),
  ]

  for (body, cause) in cases {
    expect strokes_of(ruler + body) fails Refusal { line: 3, cause, .. }
  }
}

test "a fault in a copy names the shape, and the use" {
  expect strokes_of("<defs><path id='a' d='M1'/></defs>\n<use href='#a'/>") fails Refusal {
    line: 2,
    cause: :bad_path,
    by_way_of: 3,
  }
}

test "artwork with nothing to draw or only one point is refused" {
  expect strokes_of("<path d='M1 1'/>") fails Refusal { line: 1, cause: :nothing_to_draw, .. }
  expect strokes_of("<line/><path d='M0 0z'/>") fails Refusal { line: 1, cause: :one_point, .. }
  expect read("\n<html/>") fails Refusal { line: 2, cause: :not_svg, .. }
}

// Each level has ten copies of the one before.
fn copies(shape: Str, levels: Int) -> Text {
  var body = "<defs><g id='0'>{shape}</g>"
  for level in 1..=levels {
    body.add("<g id='{level}'>{"<use href='#{level - 1}'/>".repeat(10)}</g>")
  }

  body + "</defs><use href='#{levels}'/>"
}

test "10,000 strokes are drawn, and one more is refused" {
  most = copies("<line x2='1'/>", 4)
  expect strokes_of(most).size == 10_000
  expect strokes_of("{most}\n{ruler}") fails Refusal { line: 3, cause: :too_many_strokes, .. }
}

test "copies of copies are soon dealt with, and groups nest deeply" {
  expect strokes_of(copies("<line/>", 30)) fails Refusal { cause: :too_many_strokes, .. }
  expect starts_of(copies("<line fill='none'/>", 30)) == ""
  expect starts_of("{"<g>".repeat(20_000)}<line/>{"</g>".repeat(20_000)}") == "0,0:2"
}

table Property   | css: Str         | on: Str   | off: Str {
  display        | "display"        | "inline"  | "none"
  opacity        | "opacity"        | "1"       | "0"
  visibility     | "visibility"     | "visible" | "hidden"
  fill           | "fill"           | "red"     | "none"
  stroke         | "stroke"         | "red"     | "none"
  clear_fill     | "fill"           | "blue"    | "transparent"
  clear_stroke   | "stroke"         | "blue"    | "transparent"
  fill_opacity   | "fill-opacity"   | "0.5"     | "0"
  stroke_opacity | "stroke-opacity" | "0.5"     | "0"
}

type Source = attribute | class | style
data Setting { property: Property, is_on: Bool, source: Source }

// A copy is of the latest group that has ended.
type Tag = open(Setting, Setting) | close | line(Setting) | copy_of_group(Setting)

fn Setting.value(self) -> Text {
  if @is_on { @property.on } else { @property.off }
}

fn Setting.attribute(self) -> Text {
  match @source {
    :attribute => "{@property.css}='{@value()}'"
    :class => "class='{@property.name}-{@is_on}'"
    :style => "style='{@property.css}:{@value()}'"
  }
}

// A line, with every setting from the root down to it.
data Lineage { number: Int, settings: List<Setting> }

fn Lineage.shows(self) -> Bool {
  if @settings.any(found => found.property is :display | :opacity and not found.is_on) {
    return false
  }

  is_filled = @is_on("fill") and @is_on("fill-opacity")
  is_stroked = @is_on("stroke") and @is_on("stroke-opacity")
  @is_on("visibility") and (is_filled or is_stroked)
}

// The nearest setting counts, and only the stroke is off to begin with.
fn Lineage.is_on(self, name: Str) -> Bool {
  @settings.last_where(found => found.property.css == name)?.is_on else (name != "stroke")
}

fn all_class_rules() -> Text {
  var rules = ""
  for property in Property.all {
    for is_on in [true, false] {
      value = Setting { property, is_on, source: :class }.value()
      rules.add(".{property.name}-{is_on} \{ {property.css}: {value} }")
    }
  }

  "<style>{rules}</style>"
}

fn numbered_line(number: Int, attribute: Str = "") -> Text {
  "<line x1='{number}' y2='{number * number}' {attribute}/>"
}

test "any nest of groups and copies is drawn just as its lines that show would be" (
  tags: List<Tag>,
) {
  var body = all_class_rules(), lines = List<Lineage>(), outer = List<Setting>()
  var starts = List<(Int, Int)>(), ended: (Int, List<Lineage>)? = none
  for number, tag in tags + List.filled(tags.size, Tag.close) {
    match tag {
      :open(a, b) => {
        body.add("<g id='{number}' {a.attribute()}><g {b.attribute()}>")
        outer.extend([a, b])
        starts.push((number, lines.size))
      }
      :close => if starts.pop() is some((id, first)) {
        body.add("</g></g>")
        outer.truncate(outer.size - 2)
        inside =
          lines[first..].map(line => Lineage { ..line, settings: line.settings[outer.size..] })
        if inside.size < 20 { ended = (id, inside) }
      }
      :line(own) => {
        body.add(numbered_line(number, own.attribute()))
        lines.push(Lineage { number, settings: outer + [own] })
      }
      :copy_of_group(own) => if ended is some((id, inside)) {
        body.add("<use href='#{id}' {own.attribute()}/>")
        lines.append(inside.map(line => Lineage {
          ..line,
          settings: outer + [own] + line.settings,
        }))
      }
    }
  }

  plain = lines.filter(line => line.shows()).map(line => numbered_line(line.number)).join("")
  expect strokes_of(ruler + body) == strokes_of(ruler + plain)
}

const paints = [
  "red",
  "RebeccaPurple",
  "#abc",
  "#12345678",
  "rgb(1, 2, 3)",
  "hsl(9deg 50% 50% / .5)",
  "rgb(1 2 3",
  "currentColor",
  "CanvasText",
  "ButtonFace",
  "rgb(calc(1 + 2) 0 0)",
  "rgb(from red r g b)",
  "color-mix(in srgb, red, blue)",
  "light-dark(red, blue)",
  "rgb(var(--a))",
  "url(#a)",
  "url(#a) none",
  "url(&quot;#a)&quot;) red",
  "#f00 icc-color(ink, 0, 1)",
]

const not_paints = [
  "null", "undefined", "NaN", "0", "ff0000", "#", "#12345", "#ggg", "reddish", "red blue", "'red'",
  "rgb()", "rgb(1, 2)", "rgb(NaN, NaN, NaN)", "rgb(1, 2, 3) 4", "paint(a)", "url(#a) null",
  "none none", "context-null", "[object Object]",
]

// Whether a line shows if it's given this paint, over one that it inherits or has as an attribute.
fn shows_with(property: Str, value: Str, under: Str) -> Bool {
  other = if property == "fill" { "stroke='none'" } else { "fill='none'" }
  (below, set) = ("{other} {property}='{under}'", "{property}: {value}")
  body = each(
    "<g {below}><line {property}=\"{value}\"/></g>",
    "<g {below}><line style=\"{set}\"/></g>",
    "<line {below} style=\"{set}\"/>",
    "<line {below} class='a'/><style>.a \{ {set}</style>",
    "<defs><line id='a' {property}=\"{value}\"/></defs><use href='#a' {below}/>",
  )
  starts_of(body) != ""
}

test "any kind of paint shows a shape" {
  expect shows_with(each("fill", "stroke"), each(paints), "none")
}

test "what's no valid paint neither shows a shape nor hides it" {
  under = each("none", "red")
  expect shows_with(each("fill", "stroke"), each(not_paints), under) == (under == "red")
}

test "a `display` that only starts like a real one doesn't show a hidden shape" {
  expect starts_of("<line display='none' style='display:{each("blocky", "nonesuch", "flex 1")}'/>")
    == ""
  shown = each("block", "inline flow-root", "inline-block", "table-row")
  expect starts_of("<line display='none' style='display:{shown}'/>") == "0,0:2"
}
