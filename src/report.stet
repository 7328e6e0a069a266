// What the maker is told about a run.
import ./geometry { Point, distance, path_length }
import ./network { Footing }
import ./planner { Move, Visit }

// `destination` is the source of the stroke that the ball was on its way to.
pub data Cut { move: Move, destination: Text }

spec fn cuts_on_way_to(visit: Visit) -> [Cut] {
  visit.route
    .filter(move => move.footing is :cut)
    .map(move => Cut { move, destination: visit.stroke.source })
}

pub fn cuts(visits: [Visit]) -> List<Cut> {
  // Every move that's marked as a cut is listed once, and nothing else is. They're in the order
  // that the ball makes them, each with the stroke that it leads to.
  claim identical(result, visits.flat_map(visit => cuts_on_way_to(visit)))

  var found = List<Cut>()
  for visit in visits {
    for move in visit.route {
      if move.footing is :cut { found.push(Cut { move, destination: visit.stroke.source }) }
    }
  }

  found
}

// `faint` has the source of each faint stroke.
pub fn text(visits: [Visit], microseconds: Int, faint: [Text]) -> Text {
  claim result.bytes == about_routes(visits, microseconds).bytes + about_sand(faint).bytes

  about_routes(visits, microseconds) + about_sand(faint)
}

fn about_routes(visits: [Visit], microseconds: Int) -> Text {
  // After the totals there's a line for each cut, and nothing else.
  claim result.bytes
    == totals(visits, microseconds).bytes + cuts(visits).flat_map(cut => line_for(cut).bytes)

  var report = totals(visits, microseconds)
  for cut in cuts(visits) { report.add(line_for(cut)) }
  report
}

fn about_sand(faint: [Text]) -> Text {
  // After any heading there's a line for each faint stroke, and nothing else.
  claim result.bytes
    == faint_heading(faint.size).bytes + faint.flat_map(source => faint_line(source).bytes)

  var report = faint_heading(faint.size)
  for source in faint { report.add(faint_line(source)) }
  report
}

fn faint_heading(count: Int) -> Text {
  if count == 0 { "" } else { "Faint strokes, on too little sand: {count}\n" }
}

fn faint_line(source: Str) -> Text { "  {source}\n" }

fn totals(visits: [Visit], microseconds: Int) -> Text {
  var drawn = 0.0
  for visit in visits { drawn += path_length(visit.stroke.points) }

  """
    Strokes: {visits.size}, {drawn.to_fixed(0)} mm
    Routes along grooves: {route_length(visits, :groove).to_fixed(0)} mm
    Routes that are covered later: {route_length(visits, :covered).to_fixed(0)} mm
    Time: {clock_text(microseconds)}
    Cuts across the design: {cuts(visits).size}, {route_length(visits, :cut).to_fixed(0)} mm

    """
}

fn line_for(cut: Cut) -> Text {
  Move { from, to, .. } = cut.move
  ends = "from {point_text(from)} to {point_text(to)}"
  "  {distance(from, to).to_fixed(1)} mm {ends}, on the way to {cut.destination}\n"
}

fn route_length(visits: [Visit], footing: Footing) -> F64 {
  var length = 0.0
  for visit in visits {
    for move in visit.route {
      if move.footing == footing { length += distance(move.from, move.to) }
    }
  }

  length
}

// Adding zero turns -0 into 0.
fn point_text(at: Point) -> Text { "{at.x.round_to(1) + 0.0},{at.y.round_to(1) + 0.0}" }

fn clock_text(microseconds: Int) -> Text {
  seconds = microseconds.ceil_div(1_000_000)
  "{seconds / 3600}:{(seconds / 60 % 60).zero_pad(2)}:{(seconds % 60).zero_pad(2)}"
}

expect clock_text(0) == "0:00:00" and clock_text(3_724_000_001) == "1:02:05"
expect point_text(Point { x: -0.01, y: 12.34 }) == "0,12.3"
