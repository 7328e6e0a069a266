// These judge a run's wipes by where the plan takes the ball, and by the rules in NOTES.md.
import ./geometry { path_length }
import ./planner { Stage, Visit, plan }
import ./report { cuts }
import ./testing/designs { Figure, design }
import ./testing/plans { plan_of }
import ./testing/typed { items_in }

type Radius = Int where 0 <= it <= 200
type Part = wipe | dot(Radius)
type Parts = List<Part> where it.size <= 7

fn Part.text(self) -> Text {
  if self is :dot(radius) { "line {radius},0" } else { "wipe" }
}

// Each part is a file of its own, or they're all in one.
fn plan_parts(parts: [Part], is_one_file: Bool) -> List<Visit> {
  texts = parts.map(part => part.text())
  plan_of(if is_one_file { [texts.join("\n")] } else { texts })
}

// A pass is 64 meters long, and no other stroke here is near that.
fn is_pass(visit: Visit) -> Bool { path_length(visit.stroke.points) > 60_000.0 }

fn is_inward(pass: Visit) -> Bool { pass.stroke.points[0].length() > 100.0 }

// Wipes with no strokes between them, and the radii of the dots from there to the next wipe.
data Row { wipes: Int, dots: List<Int> }

fn rows_of(parts: [Part]) -> List<Row> {
  var rows = List<Row>()
  for i, part in parts {
    if part is :wipe {
      if i == 0 or parts[i - 1] is :dot(_) { rows.push(Row { wipes: 0, dots: [] }) }
      rows[rows.size - 1].wipes += 1
    } else if part is :dot(radius) and not rows.is_empty() {
      rows[rows.size - 1].dots.push(radius)
    }
  }

  rows
}

fn expect_rules_of_rows(parts: [Part], visits: [Visit]) {
  passes = visits.filter(is_pass).map(is_inward)
  for i in 1..passes.size { expect passes[i] != passes[i - 1] }

  rows = rows_of(parts)
  made = visits
    .split_where(visit => not is_pass(visit))
    .map(row => row.map(is_inward))
    .filter(row => not row.is_empty())
  expect made.size == rows.size
  for i, row in rows {
    // Passes take turns, so just one of two counts can end at the right place.
    may_need_more = i > 0 and not row.dots.is_empty()
    expect made[i].size == row.wipes or (may_need_more and made[i].size == row.wipes + 1)
    if (row.dots.min(), row.dots.max()) is (some(nearest), some(furthest)) {
      expect made[i].last() == (nearest <= 200 - furthest)
    } else if i == 0 {
      expect made[i].first() == false
    }
  }
}

test "passes take turns, end near the next strokes, and are no more than that takes" (
  parts: Parts,
  is_one_file: Bool,
) {
  expect_rules_of_rows(parts, plan_parts(parts, is_one_file))
}

test "passes keep their rules where a row is as near the center as the edge, or has no strokes" {
  parts: List<Part> = each(
    [:wipe, :dot(100), :wipe, :dot(30), :dot(170), :wipe],
    [:dot(0), :wipe, :wipe, :wipe, :dot(101), :wipe, :wipe, :dot(0)],
  )
  expect_rules_of_rows(parts, plan_parts(parts, true))
}

test "the runs of test/passes.sh make their passes in these orders" {
  (middle, near, edge) = ("line 0,0 0,75", "line 180,0 150,0", "line 200,0 150,0")
  (texts, order): (List<Text>, Str) = each(
    (["wipe", middle, "wipe", middle], "in out in"),
    (["wipe", near, "wipe", near, "wipe", near], "out in out in out"),
    (["wipe", middle, "wipe", edge], "in out"),
    (["wipe", edge, "wipe"], "out in"),
    (["line 0,0 80,0", "wipe", "wipe", edge], "in out"),
    (["wipe", middle, "wipe", "wipe", edge], "in out in out"),
    (["circle 0,0 150", "wipe", "wipe"], "out in"),
  )
  made = plan_of(texts).filter(is_pass)
  expect made.map(pass => if is_inward(pass) { "in" } else { "out" }).join(" ") == order
}

test "earlier wipes and drawings don't change the cuts after the last wipe" {
  before = each("wipe", "wipe\nline 0,0 0,75", "wipe\ncircle 0,0 200")
  last = ["wipe"] + design(u64(each(0..4)), Figure.all, 3)
  (alone, later) = (plan_of(last), plan_of([before] + last))
  expect cuts(later).map(cut => cut.move) == cuts(alone).map(cut => cut.move)
}

test "pauses change no pass, and each comes just after the strokes and passes above it" (
  parts: Parts,
  pause_bits: u8,
) {
  set_time_limit(120s)
  plain = plan(items_in(parts.map(part => part.text()))).stages
  var texts = List<Text>(), expected = List<Stage>()
  for i in 0..=parts.size {
    if (pause_bits >> i) % 2 == 1 {
      texts.push("pause {i + 1}")
      expected.push(:pause(i + 1))
    }

    if parts.get(i) is some(part) {
      texts.push(part.text())
      expected.push(plain[i])
    }
  }

  expect plan(items_in(texts)).stages.map(summary) == expected.map(summary)
}

// Gives where each stroke or pass starts, and leaves out the routes.
fn summary(stage: Stage) -> Text {
  match stage {
    :strokes(visits) | :wipe(visits) => "{visits.map(visit => visit.stroke.points[0].length())}"
    :pause(seconds) => "pause {seconds}"
  }
}

test "a pause neither breaks a row of wipes, nor hides the strokes that it leads to" {
  (text, stages): (Text, Str) = each(
    ("wipe\npause 1\nwipe\npause 2\nline 0,0", "[0] pause 1 [200] pause 2 [0]"),
    ("wipe\nline 0,0\nwipe\npause 1\nline 0,0", "[200] [0] [0, 200] pause 1 [0]"),
    ("wipe\nline 150,0\npause 1\nline 9,0", "[200] [150] pause 1 [9]"),
  )
  expect plan(items_in([text])).stages.map(summary).join(" ") == stages
}
