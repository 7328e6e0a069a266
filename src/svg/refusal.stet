// Why an SVG is refused.
pub table Cause    | message: Str {
  bad_character    | "broken XML: a character that's not allowed, or not in the file's encoding"
  bad_markup       | "broken XML: a tag, a comment or a doctype is malformed"
  bad_attribute    | "broken XML: an attribute needs a name of its own and a quoted value"
  bad_entity       | "broken XML: an & doesn't start a known entity"
  unclosed_tag     | "broken XML: this tag is never closed"
  wrong_end_tag    | "broken XML: this isn't the end of the tag that's open"
  not_one_root     | "broken XML: expected one tag, with everything else inside it"
  complex_entity   | "an entity can only hold plain text"
  bad_transform    | "broken transform"
  bad_path         | "broken path data"
  bad_points       | "broken list of points"
  bad_length       | "a length has to be a plain number, or in px"
  one_point        | "all of the artwork is at one point"
  out_of_range     | "the artwork's numbers are too large or too small to work with"
  style_rule       | "only a plain class rule can set what shows, or where"
  other_sheet      | "a style sheet in another file can't be read"
  xhtml_sheet      | "a style sheet in an XHTML tag can't be read"
  not_svg          | "expected an svg tag"
  nothing_to_draw  | "the artwork has nothing to draw"
  too_many_strokes | "the artwork has over 10,000 strokes"
  use_nowhere      | "this use leads nowhere"
  use_other_file   | "this use leads to another file"
  use_loop         | "this use leads back to itself"
  text             | "text can't be drawn; turn it into paths"
  image            | "an image or a foreign object can't be drawn"
  clipping         | "clipping can't be drawn"
  mask             | "a mask can't be drawn"
  marker           | "markers can't be drawn"
  symbol           | "a symbol can't be drawn"
  inner_svg        | "an svg inside another can't be drawn"
  choice           | "what a switch or a language chooses can't be drawn"
  animation        | "an animation or a script can't be drawn"
  script           | "an animation or a script can't be drawn"
  styled_place     | "a style or a transform-origin can't move or size a shape"
  variable         | "whether this shows depends on a value that isn't written out"
}

// `by_way_of` is the line of a `use` or a `style` tag that led to the fault.
pub data Refusal { line: Int, cause: Cause, by_way_of: Int? = none }

pub fn Refusal.message(self, file_name: Str) -> Text {
  way = if @by_way_of is some(line) { " (by way of {file_name}:{line})" } else { "" }
  "{file_name}:{@line}: {@cause.message}{way}"
}
