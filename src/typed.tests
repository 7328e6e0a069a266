// Text drawings for tests, which have no files.
import ./drawing { Item, Mistake }
import ./svg/artwork

const box = "<svg>\n<rect width='6' height='8'/></svg>"

// Any SVG that it places is a box, 6 wide and 8 high, on line 2.
pub fn parse(file_name: Str, text: Str) -> List<Item> fails Mistake {
  drawing.from_text(file_name, text, (_, _) => artwork.read(box) catch _ { panic("it's sound") })
}
