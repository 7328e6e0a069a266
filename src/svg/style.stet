// An element's style, and what its values mean. Only this module knows CSS's keywords.
import ./properties { is_inherited, initial_value }

// The value that won the cascade for each property, trimmed and in lower case.
pub type Style = Map<Text, Text>

type Origin = parent | initial

// Any property may be set to one of these. Each says where its value comes from, for a property
// that's inherited and for one that isn't.
table Keyword | if_inherited: Origin | otherwise: Origin {
  inherit     | :parent              | :parent
  initial     | :initial             | :initial
  unset       | :parent              | :initial
  revert      | :parent              | :initial
}

pub fn is_keyword(value: Str) -> Bool { Keyword.from_name(value) is not none }

// Returns a property's value, or none if the element takes its parent's.
pub inline fn value_of(style: Style, property: Str) -> Str? {
  keyword = match style.get(property) {
    some(written) => Keyword.from_name(written) else return written
    none => Keyword.unset
  }

  origin = if is_inherited(property) { keyword.if_inherited } else { keyword.otherwise }
  if origin is :parent { none } else { initial_value(property) }
}

test "a keyword leads to the parent's value or the initial one" {
  (keyword, fill, mask): (Text, Str?, Str?) = each(
    ("inherit", none, none),
    ("initial", "black", "none"),
    ("unset", none, "none"),
    ("revert", none, "none"),
  )
  style: Style = Map.of_pairs([("fill", keyword), ("mask", keyword)])
  expect value_of(style, "fill") == fill and value_of(style, "mask") == mask
}
