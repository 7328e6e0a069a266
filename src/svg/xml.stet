// Reads XML into a list of elements, each of which knows its line.
import scan { LineIndex, Scanner }
import ./refusal { Cause, Refusal }

pub const svg_namespace = "http://www.w3.org/2000/svg"
pub const xhtml_namespace = "http://www.w3.org/1999/xhtml"
const xlink_namespace = "http://www.w3.org/1999/xlink"

pub data Element {
  namespace: Text,
  name: Text,                   // without any prefix
  attributes: Map<Text, Text>,  // A prefix is replaced by its namespace and a space.
  line: Int,                    // where its tag starts
  text_line: Int,               // where its tag ends
  text: Text = "",              // its own, with the line breaks of any comments in it
  children: List<Int> = [],
}

pub fn Element.link(self) -> Text? {
  @attributes.get("href") else @attributes.get("{xlink_namespace} href")
}

// The elements are in the file's order, so the first is the root. An instruction is `<?name …?>`.
pub data Document { elements: List<Element> = [], instructions: List<Instruction> = [] }
pub data Instruction { name: Text, line: Int }

// An element whose end is still to come, with the prefixes that it declares.
data Open { index: Int, tag: Text, prefixes: List<Text> }

type Reader {
  input: Scanner,
  lines: LineIndex,
  document: Document = Document {},
  open: List<Open> = [],
  entities: Map<Text, Text?> = Map(),  // One that's in another file has no text.
  namespaces: Map<Text, List<Text>>,   // each prefix's meanings, with the innermost last
}

const spaces = ascii_set(" \t\n")
const name_ends = ascii_set(" \t\n!\"#$%&'()*+,/;<=>?@[\\]^`\{|}~")
const text_stops = ascii_set("\n<")
const declaration_stops = ascii_set("\"'[>")

pub fn parse(bytes: [u8]) -> Document fails Refusal {
  text = decoded(bytes)
  var reader = Reader {
    input: scan.new(text),
    lines: LineIndex(text),

    // An SVG that was cut from a web page may not declare these.
    namespaces: Map.of_pairs([
      ("", [svg_namespace]),
      ("svg", [svg_namespace]),
      ("xlink", [xlink_namespace]),
    ]),
  }

  while not reader.input.is_at_end() {
    reader.read_next() catch cause { fail Refusal { line: reader.line(), cause } }
  }

  if reader.document.elements.is_empty() { fail Refusal { line: 1, cause: :not_one_root } }
  if reader.open.last() is some(open) {
    fail Refusal { line: reader.document.elements[open.index].line, cause: :unclosed_tag }
  }

  reader.document
}

// Returns the file's text, in which every line ends with a line feed.
fn decoded(bytes: [u8]) -> Text fails Refusal {
  text = match bytes {
    [0xff, 0xfe, ..] => Text.from_utf16(bytes[2..].chunks(2).filter_map(unit => unit.le16(0)))
    [0xfe, 0xff, ..] => Text.from_utf16(bytes[2..].chunks(2).filter_map(unit => unit.be16(0)))
    [0xef, 0xbb, 0xbf, ..] => from_bytes(bytes[3..])
    else => from_bytes(bytes)
  }

  if text.bytes.find_where(byte => byte < ' ' and byte is not '\t' | '\n' | '\r') is some(at) {
    fail bad_character_after(text[..at])
  }

  with_line_feeds(text)
}

// All that's drawn is written in ASCII, so Latin-1 can stand in for any other encoding.
fn from_bytes(bytes: [u8]) -> Text fails Refusal {
  invalid = bytes.find_invalid_utf8() else return bytes.utf8_lossy()
  declaration = bytes[..bytes.find_or_end('>')].lower_ascii()
  if declaration.contains("encoding") and not declaration.contains("utf-8") {
    return Text.from_latin1(bytes)
  }

  fail bad_character_after(bytes[..invalid].utf8_lossy())
}

fn bad_character_after(text: Str) -> Refusal {
  Refusal { line: with_line_feeds(text).count("\n") + 1, cause: :bad_character }
}

fn with_line_feeds(text: Str) -> Text { text.replace("\r\n", "\n").replace("\r", "\n") }

fn Reader.line(self) -> Int { @lines.line_at(@input.offset()) }

// A failure leaves the input on the line that's at fault.
fn Reader.read_next(edit self) fails Cause {
  if @input.eat("<!--") {
    comment = @read_through("-->")
    if comment.contains("--") { fail Cause.bad_markup }
    @add_text("\n".repeat(comment.count("\n")))
  } else if @input.eat("<![CDATA[") {
    @add_text(@read_through("]]>"))
  } else if @input.eat("<?") {
    instruction = Instruction { line: @line(), name: @read_name() }
    @document.instructions.push(instruction)
    _ = @read_through("?>")
  } else if @document.elements.is_empty() and @input.eat("<!DOCTYPE") {
    @read_doctype()
  } else if @input.eat("</") {
    tag = @read_name()
    if @open.last()?.tag != tag { fail Cause.wrong_end_tag }
    if not @input.eat_token(">") { fail Cause.bad_markup }
    @close()
  } else if @input.eat("<") {
    @read_start_tag()
  } else {
    @add_text(expanded(@input.eat_until_one_of(text_stops), @entities))
    if @input.eat("\n") { @add_text("\n") }
  }
}

// Returns what comes before `end`, and goes past both.
fn Reader.read_through(edit self, end: Str) -> Text fails Cause {
  if not @input.rest.contains(end) { fail Cause.bad_markup }
  text: Text = @input.eat_until_text(end)
  _ = @input.eat(end)
  text
}

fn Reader.read_name(edit self) -> Text fails Cause {
  name: Text = @input.eat_until_one_of(name_ends)
  if name.is_empty() or name[0] is '0'..='9' | '-' | '.' { fail Cause.bad_markup }
  name
}

fn Reader.read_quoted(edit self) -> Text? fails Cause {
  if @input.eat_token("\"") { return @read_through("\"") }
  if @input.eat_token("'") { return @read_through("'") }
  none
}

fn Reader.add_text(edit self, text: Str) fails Cause {
  if @open.last() is some(open) {
    @document.elements[open.index].text.add(text)
  } else if not text.is_blank() {
    fail Cause.not_one_root
  }
}

fn Reader.read_start_tag(edit self) fails Cause {
  index = @document.elements.size
  if index > 0 and @open.is_empty() { fail Cause.not_one_root }
  line = @line()
  tag = @read_name()
  written = @read_attributes()
  prefixes = @declare_prefixes(written)

  var attributes = Map<Text, Text>()
  for key, value in written {
    if key.cut(':') is (prefix, some(name)) {
      attributes["{@namespace_of(prefix)} {name}"] = value
    } else {
      attributes[key] = value
    }
  }

  (prefix, name) = if tag.cut(':') is (before, some(after)) {
    (before, after)
  } else {
    ("", tag[..])
  }

  element = Element { namespace: @namespace_of(prefix), name, attributes, line, text_line: @line() }
  @document.elements.push(element)
  if @open.last() is some(parent) { @document.elements[parent.index].children.push(index) }
  @open.push(Open { index, tag, prefixes })
  if @input.eat("/>") { @close() } else if not @input.eat(">") { fail Cause.bad_markup }
}

fn Reader.read_attributes(edit self) -> Map<Text, Text> fails Cause {
  var attributes = Map<Text, Text>()
  while not @input.eat_while(spaces).is_empty() and @input.peek_byte() is not some('/' | '>') {
    name = @read_name()
    if attributes.has(name) or not @input.eat_token("=") { fail Cause.bad_attribute }
    value = @read_quoted() else fail Cause.bad_attribute
    if value.has('<') { fail Cause.bad_attribute }
    attributes[name] = expanded(value, @entities)
  }

  attributes
}

fn Reader.declare_prefixes(edit self, attributes: Map<Text, Text>) -> List<Text> {
  var prefixes = List<Text>()
  for key, value in attributes {
    ("xmlns", named) = key.cut(':') else continue
    prefix = named else ""
    @namespaces.get_or_insert(prefix, []).push(value)
    prefixes.push(prefix)
  }

  prefixes
}

// A prefix that isn't declared is some editor's own.
fn Reader.namespace_of(self, prefix: Str) -> Text {
  if @namespaces.get(prefix) is some([.., innermost]) { innermost } else { "" }
}

fn Reader.close(edit self) {
  open = @open.pop() else panic("the caller found an open tag")
  for prefix in open.prefixes { _ = @namespaces[prefix].pop() }
}

// Only its entities are kept. Illustrator puts namespaces and styles in those.
fn Reader.read_doctype(edit self) fails Cause {
  @skip_declaration()
  if @input.eat("[") {
    while not @input.eat_token("]") { @read_declaration() }
  }

  if not @input.eat_token(">") { fail Cause.bad_markup }
}

fn Reader.read_declaration(edit self) fails Cause {
  for (start, end) in [("<!--", "-->"), ("<?", "?>"), ("%", ";")] {
    if @input.eat(start) {
      _ = @read_through(end)
      return
    }
  }

  if not @input.eat("<!") { fail Cause.bad_markup }
  if @input.eat("ENTITY") and not @input.eat_token("%") {
    name = @read_name()
    text = @read_quoted()
    if not @entities.has(name) { @entities[name] = text }
  }

  @skip_declaration()
  if not @input.eat(">") { fail Cause.bad_markup }
}

fn Reader.skip_declaration(edit self) fails Cause {
  loop {
    _ = @input.eat_until_one_of(declaration_stops)
    if @read_quoted() is none { return }
  }
}

// Replaces each reference, such as `&amp;`, by what it stands for. Entities don't nest, so a few
// lines of them can't fill the memory.
fn expanded(written: Str, entities: Map<Text, Text?>) -> Text fails Cause {
  var text = ""
  for i, part in written.split('&').list() {
    if i == 0 {
      text.add(part)
      continue
    }

    (name, some(rest)) = part.cut(';') else fail Cause.bad_entity
    if character_named(name) is some(character) {
      text.push_char(character)
    } else {
      entity = entities.get(name) else fail Cause.bad_entity
      value = entity else fail Cause.complex_entity
      plain = expanded(value, Map()) catch _ { fail Cause.complex_entity }
      if plain.has('<') { fail Cause.complex_entity }
      text.add(plain)
    }

    text.add(rest)
  }

  text
}

fn character_named(name: Str) -> Char? {
  match name {
    "amp" => '&'
    "lt" => '<'
    "gt" => '>'
    "quot" => '"'
    "apos" => '\''
    else => {
      digits = try name.strip_prefix("#")
      code = try if digits.strip_prefix("x") is some(hex) {
        hex.parse_digits(16)
      } else {
        digits.parse_digits(10)
      }

      if code < 32 and code is not 9 | 10 | 13 { return none }
      Char.of(try u32.of(code))
    }
  }
}
