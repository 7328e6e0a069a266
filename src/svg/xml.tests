fn outline_of(text: [u8]) -> List<Text> {
  parse(text).elements.map(element => "{element.name}:{element.line} {element.children}")
}

test "each element has its children, and the line where its tag starts" {
  text = "<?xml version='1.0'?>\n<!-- <no/> -->\n<a\n  x = '>'><b/>\n<c><d></d ></c></a>\n"
  expect outline_of(text.replace("\n", each("\n", "\r", "\r\n")))
    == ["a:3 [1, 2]", "b:4 []", "c:5 [3]", "d:5 []"]
}

test "references and character data are read as text" {
  root = parse("<a\nx='&lt;&#65;&#x42;&quot;'>1&amp;<![CDATA[<b>&]]><!--\n-->2</a>").elements[0]
  expect root.attributes["x"] == "<AB\"" and root.text == "1&<b>&\n2" and root.text_line == 2
}

test "a prefix has its meaning only inside the tag that declares it" {
  text = "<a xmlns:p='one'><p:b xmlns:p='two' p:x='1'/><p:c/><d xmlns='three'><e/></d><q:f/></a>"
  elements = parse(text).elements
  expect elements.map(element => element.namespace)
    == [svg_namespace, "two", "one", "three", "three", ""]
  expect elements[1].name == "b" and elements[1].attributes["two x"] == "1"
}

test "a doctype's entities are filled in" {
  text = """
    <!DOCTYPE svg PUBLIC "-//W3C//DTD SVG 1.1//EN" "svg11.dtd" [
      <!-- It's a comment ]> -->
      <!ENTITY ns_svg "http://www.w3.org/2000/svg">
      <!ENTITY % unused SYSTEM "a.ent"> %unused;
      <!ENTITY st0 'fill:none;&#32;]>'>
      <!ATTLIST svg a CDATA #FIXED "]>">
    ]>
    <svg xmlns="&ns_svg;" style="&st0;"/>
    """
  [root] = parse(text).elements else panic("there's one element")
  expect root.namespace == svg_namespace and root.attributes["style"] == "fill:none; ]>"
  expect root.line == 8
}

test "other encodings are read" {
  var units: List<u16> = [0xfeff]
  units.extend_utf16("<a>é</a>")
  files: List<List<u8>> = [
    units.flat_map(unit => copy unit.le_bytes()[..]),
    units.flat_map(unit => copy unit.be_bytes()[..]),
    concat([[0xef, 0xbb, 0xbf], "<a>é</a>"]),
    concat(["<?xml version='1.0' encoding='ISO-8859-1'?><a>", [0xe9], "</a>"]),
  ]

  for file in files { expect parse(file).elements[0].text == "é" }
  expect parse(concat(["<a>\r", [0xe9], "</a>"])) fails Refusal {
    line: 2,
    cause: :bad_character,
    ..,
  }
}

test "broken XML is refused at its line" {
  cases: List<(Str, Cause)> = [
    ("<a>\n\u{1}</a>", :bad_character),
    ("<a>\n< b/></a>", :bad_markup),
    ("<a>\n<b x='1'y='2'/></a>", :bad_markup),
    ("<a>\n<b x='1/>\n</a>", :bad_markup),
    ("<a>\n<b", :bad_markup),
    ("<a>\n<!-- \n</a>", :bad_markup),
    ("<a>\n<!-- -- --></a>", :bad_markup),
    ("<a>\n<![CDATA[\n</a>", :bad_markup),
    ("\n<!DOCTYPE a [ <a/>", :bad_markup),
    ("<a>\n<b x=1/></a>", :bad_attribute),
    ("<a>\n<b x/></a>", :bad_attribute),
    ("<a>\n<b x='1' x='1'/></a>", :bad_attribute),
    ("<a>\n<b x='<'/></a>", :bad_attribute),
    ("<a>\nthis & that\n</a>", :bad_entity),
    ("<a>\n&nbsp;</a>", :bad_entity),
    ("<a>\n&#0;</a>", :bad_entity),
    ("<a>\n<b>\n", :unclosed_tag),
    ("<a><b>\n</a>", :wrong_end_tag),
    ("<a/>\n</a>", :wrong_end_tag),
    ("<a/>\n<a/>", :not_one_root),
    ("<a/>\ntext\n", :not_one_root),
    ("<!DOCTYPE a [<!ENTITY e '<b/>'>]><a>\n&e;</a>", :complex_entity),
    ("<!DOCTYPE a [<!ENTITY e '&e;&e;'>]><a>\n&e;</a>", :complex_entity),
    ("<!DOCTYPE a [<!ENTITY e SYSTEM 'b.xml'>]><a>\n&e;</a>", :complex_entity),
  ]

  for (text, cause) in cases { expect parse(text) fails Refusal { line: 2, cause, .. } }
  expect parse("") fails Refusal { line: 1, cause: :not_one_root, .. }
}

test "a file that's cut short is always refused" {
  text = "<!DOCTYPE a [<!ENTITY e 'é'>]><?b c?><a x='&e;'><!-- c --><b/><![CDATA[d]]>&amp;</a>"
  expect parse(text).elements.size == 2
  for size in 0..text.size { expect parse(text.bytes[..size]) fails Refusal { .. } }
}
