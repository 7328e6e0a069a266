// Makes plans for tests, and reads them.
import ../geometry { Point }
import ../planner { Move, Visit, plan }
import ../report { cuts }
import ./typed { items_in }

// Each text is a file, and is named by its position.
pub fn plan_of(texts: [Text]) -> List<Visit> { plan(items_in(texts)).visits() }

pub fn cuts_in(visits: [Visit]) -> List<Move> {
  visits.flat_map(visit => visit.route.filter(move => move.footing is :cut))
}

pub fn drawing_number(visit: Visit) -> Int {
  visit.stroke.source.cut(':').0.to_int() else panic("drawings are named by number")
}

pub fn segment(from: Point, to: Point) -> List<Point> { [from, to] }

// Unlike `cuts_in`, this goes by what the maker is told.
pub fn reported_paths(visits: [Visit]) -> List<List<Point>> {
  cuts(visits).map(cut => segment(cut.move.from, cut.move.to))
}
