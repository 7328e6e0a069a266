import ./cascade { style_of }
import ./properties { markers }
import ./style { Style }

fn style_with(rules: Str, attributes: Str) -> Style {
  document = xml.parse("<svg><g {attributes}/>\n<style>\n<![CDATA[{rules}]]></style></svg>")
  style_of(document.elements[1], Sheet(document))
}

// Gold wins, and gray loses.
test "a class beats an attribute, `style` beats a class, and what's important beats them all" {
  cases = [
    ("", "fill=' GOLD '"),
    (`.a { fill: gold }`, "class='a' fill='gray'"),
    (`.a { fill: gray }`, "class='a' style='fill:gold'"),
    (`.a { fill: gold !important }`, "class='a' style='fill:gray'"),
    (`.a { fill: gray !important }`, "class='a' style='fill:gold ! IMPORTANT; fill:gray'"),
    (`.a { fill: gray } .b { fill: gold }`, "class='b a'"),
    (`.b { fill: gray } .x, .a { fill: gray; FILL: gold; } .A { fill: gray }`, "class=' a\tb '"),
    (`.a { fill: gold /* ; fill: gray } */ } /* .a { fill: gray }`, "class='a'"),
    (`.é { font: "}/*;fill:gray"; fill: gold }`, "class='é'"),
    (`<!-- .a { fill: gold --> `, "class='a'"),
    ("", "fill='gold' style='fill: ; fill-opacity: 0; fill: gray !maybe; fill'"),
  ]

  for (rules, attributes) in cases { expect style_with(rules, attributes)["fill"] == "gold" }
}

test "a value that a browser doesn't know overrides nothing" {
  hidden = "display='none' visibility='hidden' opacity='0' fill-opacity='0' stroke-opacity='0'"
  unknown = "display:yes; visibility:yes; opacity:yes; fill-opacity:yes; stroke-opacity:yes"
  expect style_with("", "{hidden} style='{unknown}'") == style_with("", hidden)
}

test "`marker` sets all three markers" {
  style = style_with("", "marker-end='url(#a)' style='marker:none; marker-mid:url(#b)'")
  expect markers.map(marker => copy style[marker]) == ["none", "url(#b)", "none"]
}

test "a rule that sets what shows, and isn't a plain class rule, is refused at its line" {
  rule = each(
    `path { fill: none }`,
    `rect { fill-opacity: 0 }`,
    `#a { stroke-opacity: 1 }`,
    `#a { display: none }`,
    `.a, g { stroke: red }`,
    `.a .b { opacity: 0 }`,
    `.a.b { visibility: hidden }`,
    `.a:hover { marker: url(#m) }`,
    `* { transform: scale(2) }`,
    `rect { width: 5px }`,
    `.a { .b { fill: none } }`,
    `; .a { fill: none }`,
    `@media print { .a { display: none } }`,
    `@keyframes fade { to { opacity: 0 } }`,
  )
  expect style_with("/*\n*/ .a \{ fill: red }\n{rule}", "") fails Refusal {
    line: 5,
    cause: :style_rule,
    by_way_of: 2,
  }
}

test "a rule of any kind is passed over if it sets nothing that matters" {
  rules = `@charset "utf-8"; @font-face { src: url(a;b) } svg { width: 9em } g { stroke-width: 2 }`
  expect style_with(rules + ` .a { fill: none }`, "class='a'") == Map.of_pairs([("fill", "none")])
}

test "rules that are elsewhere, or only for some media, are refused" {
  expect style_with("@import url(a.css);", "") fails Refusal { line: 3, cause: :other_sheet, .. }
  expect Sheet(xml.parse("\n<?xml-stylesheet href='a.css'?><svg/>")) fails Refusal {
    line: 2,
    cause: :other_sheet,
    ..,
  }

  expect Sheet(
    xml.parse(`<svg><style media='print'>.a { fill: none }</style></svg>`)
  ) fails Refusal { cause: :style_rule, .. }
}

type Escape = plain | backslash | short_hex | long_hex
type Spelling = List<Escape> where it.size > 0

// Writes a name as CSS may, with each character in one of its ways.
fn spelled(name: Str, spelling: Spelling) -> Text {
  var text = ""
  for i, character in name.char_list() {
    code = Int(character)
    text.add(match spelling[i % spelling.size] {
      :plain if character is 'a'..='z' or code > 127 => "{character}"
      :plain | :backslash if character.to_digit(16) is none => "\\{character}"
      :long_hex => "\\{code.hex(6).upper_ascii()}"
      else => "\\{code.hex(1)} "
    })
  }

  text
}

type Letter = Int where 0 <= it < 20
type Letters = List<Letter> where it.size > 0

test "a rule means the same, however its names are escaped" (letters: Letters, spelling: Spelling) {
  alphabet = `afgZ07-:/.,{}()\@#é😀`.char_list()
  class = letters.map(letter => "{alphabet[letter]}").join("")
  [selector, property, value] = [class[..], "display", "none"].map(name => spelled(name, spelling))
    else panic("there are three")
  rules = ".other, .{selector} \{ {property}: {value} }"
  expect style_with(rules, "class='{class}'") == Map.of_pairs([("display", "none")])
  expect style_with(rules, "class='{class}x'").is_empty()
  expect style_with("@{spelled("import", spelling)} 'a.css';", "") fails Refusal {
    cause: :other_sheet,
    ..,
  }
}
