import ../geometry { center }
import ./artwork { PlacedStroke }
import ./refusal { Refusal }

// The body starts on line 2.
fn strokes_with(body: Str) -> List<PlacedStroke> {
  artwork.read("<svg><path d='M-5 0H5'/>\n{body}</svg>").placed(center, 5.0)
}

const refused: List<(Str, Cause)> = [
  ("<text>a</text>", :text),
  ("<text fill='none'>\n<a><tspan stroke='red'>a</tspan></a></text>", :text),
  (
    "<flowRoot><flowRegion><rect width='9' height='9'/></flowRegion><flowPara>a</flowPara></flowRoot>",
    :text,
  ),
  ("<image href='a.png' fill='none'/>", :image),
  ("<foreignObject/>", :image),
  ("<g clip-path='url(#a)'>\n<line/></g>", :clipping),
  ("<line style='clip-path: circle(5px)'/>", :clipping),
  ("<line mask='url(#a)'/>", :mask),
  ("<line style='-webkit-mask-image: url(a.png)'/>", :mask),
  ("<g style='marker: url(#a)'><line marker-end='none'/></g>", :marker),
  ("<line fill='none' marker-end='url(#a)'/>", :marker),
  ("<symbol id='a'>\n<line/></symbol><use href='#a'/>", :symbol),
  ("<svg>\n<line/></svg>", :inner_svg),
  ("<rect width='5mm' height='5'/>", :bad_length),
  ("<switch>\n<line/><line/></switch>", :choice),
  ("<line systemLanguage='fr'/>", :choice),
  ("<line><animateTransform/></line>", :animation),
  ("<line opacity='0'><set attributeName='opacity' to='1'/></line>", :animation),
  ("<line style='transform: rotate(9deg)'/>", :styled_place),
  ("<line style='transform: none' transform='scale(0)'/>", :styled_place),
  ("<line transform-origin='center' transform='scale(2)'/>", :styled_place),
  ("<circle style='r: 5px'/>", :styled_place),
  ("<line fill='var(--a)'/>", :variable),
  ("<line fill-opacity='var(--a)'/>", :variable),
  ("<line fill='transparent' stroke='red' stroke-opacity='calc(1 - 1)'/>", :variable),
  ("<line fill-opacity='0'><set attributeName='fill-opacity' to='1'/></line>", :animation),
  ("<line style='opacity: calc(1 - 1)'/>", :variable),
]

test "text, images and whatever else can't be drawn are refused at their line" {
  for (body, cause) in refused {
    expect strokes_with(body) fails Refusal { line: 2, cause, .. }
  }
}

test "what can't be drawn is passed over if it's hidden or unused" {
  (before, after) = each(
    ("<g display='none'>", "</g>"),
    ("<g opacity='0'>", "</g>"),
    ("<g visibility='hidden'>", "</g>"),
    ("<defs>", "</defs>"),
  )
  for (body, cause) in refused {
    if cause is :animation and before.contains("visibility") { continue }  // It might show it.
    expect strokes_with(before + body + after) == strokes_with("")
  }
}

test "what can't be drawn is passed over if it changes no line" {
  cases = [
    "<text> <title>a</title><tspan/><tspan display='none'>a</tspan></text>",
    "<text fill='none'>a</text>",
    "<text fill='transparent'>a<tspan stroke='red' stroke-opacity='0'>b</tspan></text>",
    "<g clip-path='url(#a)'/>",
    "<svg><defs><line/></defs></svg>",
    "<script/>",
  ]

  for body in cases { expect strokes_with(body) == strokes_with("") }
}

test "a shape is drawn if its markers, clipping, variables and the like change nothing" {
  cases = [
    "<circle r='1' style='marker:none; clip-path:none; mask:none; transform:none; width:9em'/>",
    "<circle r='1' marker-end='url(#a)' filter='url(#b)' transform-origin='center'/>",
    "<circle r='1' fill='url(#a)' stroke='var(--b)' transform='scale(1)' transform-origin='0 0'/>",
    "<circle r='1' fill-opacity='var(--a)' stroke='red'/>",
    "<symbol><circle id='a' r='1'/></symbol><use href='#a'/>",
    "<switch><foreignObject requiredExtensions='urn:illustrator'/><g><circle r='1'/></g></switch>",
  ]

  for body in cases { expect strokes_with(body) == strokes_with("<circle r='1'/>") }
}

// Each sits in one place that shows, or in one of several that don't.
fn strokes_around(tag: Str) -> List<PlacedStroke> {
  (before, after) = each(
    ("", ""),
    ("<defs>", "</defs>"),
    ("<g display='none'>", "</g>"),
    ("<metadata>", "</metadata>"),
    ("<foreignObject visibility='hidden'><div {xhtml}>", "</div></foreignObject>"),
    ("<ed:layer xmlns:ed='urn:editor'>", "</ed:layer>"),
  )
  strokes_with(before + tag + after)
}

const xhtml = "xmlns='http://www.w3.org/1999/xhtml'"
const svg = "xmlns='http://www.w3.org/2000/svg'"

test "whatever a browser would load or run by itself is refused, wherever it is" {
  (tag, cause): (Text, Cause) = each(
    ("<link {xhtml} rel='stylesheet' href='a.css'/>", :xhtml_sheet),
    ("<link {xhtml} rel='stylesheet' href='a.css' type='text/css'/>", :xhtml_sheet),
    ("<link {xhtml} rel=' preload StyleSheet ' href='a.css'/>", :xhtml_sheet),
    (
      "<h:link xmlns:h='http://www.w3.org/1999/xhtml' rel='stylesheet' href='a.css'/>",
      :xhtml_sheet,
    ),
    ("<style {xhtml}>.h \{ display: none }</style>", :xhtml_sheet),
    ("<style {xhtml}>@import 'a.css';</style>", :xhtml_sheet),
    ("<style {xhtml}><![CDATA[.a \{ opacity: 0 }]]></style>", :xhtml_sheet),
    ("<script {xhtml}>hide()</script>", :script),
    ("<script {xhtml} src='a.js'/>", :script),
    ("<script {svg}>hide()</script>", :script),
    ("<script>go()</script>", :script),
    ("<script href='a.js'/>", :script),
    ("<g onload='hide()'/>", :script),
    ("<circle {svg} onload='hide()'/>", :script),
    ("<image {svg} href='lost.png' onerror='hide()'/>", :script),
    ("<img {xhtml} src='a.png' onload='hide()'/>", :script),
    ("<set {svg} onbegin='hide()'/>", :script),
    ("<set {svg} href='#a'/>", :animation),
  )
  expect strokes_around(tag) fails Refusal { line: 2, cause, .. }
}

test "a link or a handler that a browser wouldn't load or run by itself is passed over" {
  tag = each(
    "<link {xhtml} rel='license' href='a.html'/>",
    "<link {xhtml} rel='stylesheet'/>",
    "<style {xhtml}> </style>",
    "<script {xhtml}/>",
    "<link xmlns='urn:editor' rel='stylesheet' href='a.css' onload='hide()'/>",
    "<g {svg} onload=' ' onclick='hide()' only='1'/>",
  )
  expect strokes_around(tag) == strokes_with("")
}
