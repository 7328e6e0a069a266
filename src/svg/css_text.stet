// CSS as it's written, with its escapes and comments.
import html/css_syntax { is_ident_byte, skip_token }

const hex_digits = ascii_set("0123456789abcdefABCDEF")

// Returns the name that some CSS starts with, and what follows it. An escape in a name is a
// backslash and then a character, or its number in hex.
pub fn cut_name(css: Str) -> (Text, Str) {
  var name = "", rest = css
  loop {
    size = rest.bytes.find_where(byte => not is_ident_byte(byte)) else rest.size
    name.add(rest[..size])
    escape = rest[size..].strip_prefix("\\") else return (name, rest[size..])
    digits = escape.first_bytes(min(escape.skip(0, hex_digits), 6))
    if digits.parse_digits(16) is some(code) {
      name.push_char(Char.of(u32(code)) else '\u{fffd}')
      rest = escape[digits.size..]
      if rest.get(0)?.is_space() == true { rest = rest[1..] }
    } else {
      (character, width) = escape.decode_char(0) else return (name, rest[size..])
      name.push_char(character)
      rest = escape[width..]
    }
  }
}

// Trims a property or a value, and puts it in lower case, with no escapes if it's one word.
pub fn plain(written: Str) -> Text {
  (name, rest) = cut_name(written.trim())
  if rest.is_empty() { name.lower_ascii() } else { written.trim().lower_ascii() }
}

// Keeps the comments' line breaks, so that each rule stays on its line.
pub fn without_comments(css: Str) -> Text {
  var kept = "", start = 0, at = 0
  while at < css.size {
    if css.bytes[at..].starts_with("/*") {
      (comment, after) = css[at + 2..].cut_text("*/")
      kept.add("{css[start..at]} {"\n".repeat(comment.count("\n"))}")
      at = css.size - (after?.size else 0)
      start = at
    } else {
      at = skip_token(css, at)
    }
  }

  kept + css[start..]
}
