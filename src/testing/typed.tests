// Drawings for tests, which have no files.
import ../drawing { Item, Mistake, Stroke }
import ../geometry { Point, point }
import ../svg/artwork

const box = "<svg>\n<rect width='6' height='8'/></svg>"

// Any SVG that it places is a box, 6 wide and 8 high, on line 2.
pub fn parse(file_name: Str, text: Str) -> List<Item> fails Mistake {
  drawing.from_text(file_name, text, (_, _) => artwork.read(box) catch _ { panic("it's sound") })
}

// Each text is a file, and is named by its position.
pub fn items_in(texts: [Text]) -> List<Item> {
  List.filled_by(texts.size, i => parse("{i}", texts[i])).join([])
}

pub fn line_through(points: [Point]) -> Text {
  "line " + points.map(at => "{at.x},{at.y}").join(" ")
}

pub fn drawing_of(paths: [List<Point>]) -> Item {
  :strokes(paths.map(points => Stroke { points, source: "test" }))
}

// One stroke from the center, to and fro in rows that go upward.
pub fn hatching(length: Int, gap: F64, rows: Size) -> Text {
  line_through(
    List.filled_by(2 * rows, i => point(F64((i + 1) / 2 % 2 * length), gap * F64(i / 2)))
  )
}
