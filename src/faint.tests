import math { tau }
import random
import server/scenarios { CommandResult, run_command, write_file }
import ./geometry { polar, subdivided }
import ./main { with_tool }
import ./planner { Visit }
import ./sand_after_wipes { groove_depths }
import ./testing/beds { press_along }

// A tight spiral outward, which leaves next to no sand within 25 mm of the center.
fn hollowed_bed() -> Bed {
  var bed = Bed.flat()
  spiral = List.filled_by(96 * 60, i => polar(F64(i) / 192.0, tau * F64(i) / 96.0))
  press_along(edit bed, spiral)
  bed
}

fn visit_to(path: [Point], source: Str) -> Visit {
  Visit { route: [], stroke: Stroke { points: subdivided(path, 1.0), source } }
}

// Returns a line through points on the x axis.
fn along_axis(xs: [F64]) -> List<Point> { xs.map(x => point(x, 0.0)) }

test "a stroke is faint if more than half of its length lacks sand, however its points are spaced" {
  dense = List.filled_by(200, i => F64(i) / 20.0)
  visits = [
    visit_to(along_axis([0.0]), "dot in the hollow"),
    visit_to(along_axis([90.0]), "dot outside"),
    visit_to(along_axis([0.0, 50.0]), "mostly inside"),
    visit_to(along_axis([0.0, 70.0]), "mostly outside"),
    visit_to(along_axis(dense + [70.0]), "most points inside"),
    visit_to(along_axis([5.0, -5.0]), "all inside"),
  ]

  expect strokes(hollowed_bed(), [:strokes(visits)])
    == ["dot in the hollow", "mostly inside", "all inside"]
  expect strokes(Bed.flat(), [:strokes(visits)]).is_empty()
}

type Kind = drawing | wipe | pause

test "just the strokes that are seen before the next wipe are listed, in order" {
  bed = hollowed_bed()
  for number in 0..3.pow(5) {
    var stages = List<Stage>(), unseen = List<Text>(), seen = List<Text>(), is_wiped = false
    for i in 0..5 {
      dot = visit_to([point(0.0, 0.0)], "{i}")
      match Kind.all[number / 3.pow(i) % 3] {
        :drawing => {
          stages.push(:strokes([dot]))
          unseen.push("{i}")
        }
        :wipe => {
          stages.push(:wipe([dot]))
          is_wiped = true
        }
        :pause => {
          stages.push(:pause(1))
          if not is_wiped { seen.append(replace(edit unseen, [])) }
        }
      }
    }

    expect strokes(bed, stages) == if is_wiped { seen } else { seen + unseen }
  }
}

// A square spiral with turns 1 mm apart, which pushes the sand out from the center.
fn solid_square() -> Text {
  "line 0,0 "
    + List
      .filled_by(30, i => {
        n = i + 1
        "{n},{-i} {n},{n} {-n},{n} {-n},{-n}"
      })
      .join(" ")
}

test "a stroke on too little sand is listed, unless it's wiped before it's shown" with scenarios {
  set_time_limit(200s)
  listed = "Faint strokes, on too little sand: 1\n  plan:3\n"
  (ending, strokes, along, time, faint) = each(
    ("", "5, 68097", 0, "0:24:09", listed),
    ("pause 60\nwipe\n", "6, 132186", 185, "0:47:06", listed),
    ("wipe\n", "6, 132186", 185, "0:46:06", ""),
  )
  with_tool(() => {
    write_file("fill", solid_square())
    write_file("back", "line -30,-30 0,0\n")
    write_file(
      "plan",
      "wipe\nline 200,0 15,0\nline 15,0 15,15 -15,15 -15,-15 15,-15 15,0\n{ending}",
    )
    expect run_command("fill back plan") == CommandResult {
      stdout: """
        Strokes: {strokes} mm
        Routes along grooves: {along} mm
        Routes that are covered later: 0 mm
        Time: {time}
        Cuts across the design: 0, 0 mm
        {faint}
        """,
    }
  })
}

// Rings or short lines, spread over the place where a solid disc was wiped. They're too far apart
// to take each other's sand.
fn over_wiped_disc(seed: u64) -> (Text, Text) {
  var rng = random.new(seed)
  (middle, radius) = (polar(40.0 * rng.float().powi(2), tau * rng.float()), rng.between(40, 60))
  disc = List.filled_by(radius, i => "circle {middle.x},{middle.y} {i + 1}\n").join("")
  (hub, are_rings) = (middle + polar(15.0 * rng.float(), tau * rng.float()), rng.chance(0.5))
  strokes = List.filled_by(5, i => {
    out = 2.0 + 16.0 * F64(i) + 3.0 * rng.float()
    if are_rings { return "circle {hub.x},{hub.y} {out}\n" }
    (at, half) = (hub + polar(out, 2.4 * F64(i)), polar(6.0, tau * rng.float()))
    "line {at.x - half.x},{at.y - half.y} {at.x + half.x},{at.y + half.y}\n"
  })

  // A dot on the edge makes the pass run outward.
  steering = if rng.chance(0.7) { "line 200,0\npause 1\n" } else { "" }
  ("{disc}wipe\n{steering}", strokes.join(""))
}

// In levels of sand. Between these two depths, a stroke is near the limit.
const faded_depth = 12
const clear_depth = 32

test "a stroke that the sand shows to be faint is listed, and a clear one isn't" with scenarios {
  set_time_limit(200s)
  (before, last) = over_wiped_disc(u64(each(0..5)))
  Log.line("{last} is drawn after {before.lines().last_items(4)}")
  with_tool(() => {
    write_file("before", before)
    write_file("last", last)
    report = run_command("before last").stdout
    for i, depths in groove_depths(before, last) {
      is_listed = report.lines().has("  last:{i + 1}")
      if depths[depths.size * 2 / 3] <= faded_depth { expect is_listed }
      if depths[depths.size / 3] >= clear_depth { expect not is_listed }
    }
  })
}
