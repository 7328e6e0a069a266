// These are designs that were written by hand, and the cuts that their fills do or don't need.
import server/scenarios { CommandResult, run_command, write_file }
import ../geometry { distance, point, polar }
import ../main { with_tool }
import ../planner { Move }
import ../testing/plans { cuts_in, plan_of }
import ../testing/typed { hatching, line_through }

fn expect_report(under: Str, top: Str, report: Str) {
  with_tool(() => {
    write_file("under", under)
    write_file("top", top)
    expect run_command("under top") == CommandResult { stdout: report }
  })
}

test "the way back into a fill is one reported cut" with scenarios {
  (gap, rows, top, drawn, along, seconds, length, ends) = each(
    (2.5, 17, "line 50,20", 1740, 50, 40, 20, "50,40 to 50,20"),
    (3.5, 13, "line 60,28", 1342, 40, 31, 14, "60,42 to 60,28"),
    (4.0, 11, "line 50,20", 1140, 50, 27, 20, "50,40 to 50,20"),
    (5.0, 9, "line 50,20 50,0", 960, 50, 23, 20, "50,40 to 50,20"),
  )
  expect_report(hatching(100, gap, rows), top, """
    Strokes: 2, {drawn} mm
    Routes along grooves: {along} mm
    Routes that are covered later: 0 mm
    Time: 0:00:{seconds}
    Cuts across the design: 1, {length} mm
      {length}.0 mm from {ends}, on the way to top:1

    """)
}

test "a fill's last line, lines far apart and lines that cross need no cut" with scenarios {
  (under, top, drawn, along, seconds) = each(
    (hatching(100, 4.0, 11), "line 50,40 50,70", 1170, 50, "27"),
    (hatching(100, 10.0, 5), "line 50,20", 540, 270, "18"),
    ("line 0,0 100,0 100,30 50,30 50,-30", "line 20,0 20,-30", 270, 60, "08"),
  )
  expect_report(under, top, """
    Strokes: 2, {drawn} mm
    Routes along grooves: {along} mm
    Routes that are covered later: 0 mm
    Time: 0:00:{seconds}
    Cuts across the design: 0, 0 mm

    """)
}

test "a groove that a fill has buried can't be used" {
  fill = "line " + List.filled_by(11, i => "{20 + 4 * i},-20 {22 + 4 * i},20").join(" ")
  line = "line 0,0 100,0"
  expect cuts_in(plan_of([line, "line 100,0 100,9", "line 0,0 0,9"])).is_empty()
  expect not cuts_in(plan_of([line, fill, "line 100,0 100,9", "line 0,0 0,9"])).is_empty()
}

test "a fill buries a groove that runs across it, between its lines too" {
  gap = each(2..=6)
  across = "line 0,0 0,-20 30,-20 30,70 30,-20 0,-20 0,0"
  expect cuts_in(plan_of([across, hatching(60, F64(gap), 9), "line 30,{2 * gap}"]))
      .map(cut => (distance(cut.from, cut.to) / F64(gap)).round())
    == [6.0]
}

test "the way back into a square spiral that twists as it grows is one cut" {
  corners = List.filled_by(50, i => polar(F64(i) / 2.0, F64(i) * 1.6))
  spiral = line_through(corners)
  [cut] = cuts_in(plan_of([spiral, "line 1.6,4.1"])) else panic("one cut")
  expect distance(cut.from, cut.to) > 10.0
}

test "a pair of lines isn't a fill where another crosses it, nor on top of a wipe" {
  pair = "line 0,0 60,0 60,6 30,6 30,-15 30,20 30,6 0,6"
  expect cuts_in(plan_of([each("", "wipe"), pair, "line 20,0", "line 45,0"])).is_empty()
}

test "a fill's last line is still a groove where other lines have met it" {
  gap = each(2..=6)
  stems = [10, 30, 50].map(x => "line {x},{8 * gap} {x},80").join("\n")
  expect cuts_in(plan_of([hatching(60, F64(gap), 9), stems])).is_empty()
}

test "the ball can go back through the middle of an asterisk" {
  asterisk = "line -40,0 40,0\nline 0,-40 0,40\nline -30,-30 30,30\nline -30,30 30,-30"
  tips = "line 40,0\nline 0,40\nline 30,30\nline 30,-30"
  expect cuts_in(plan_of([asterisk, tips])).is_empty()
}

test "the hub of a dozen spokes is a fill, and takes short cuts" {
  tips = List.filled_by(12, i => polar(50.0, F64(30 * i).to_radians())).map(at => "{at.x},{at.y}")
  (spokes, dots) = (tips.map(tip => "line 0,0 {tip}"), tips.map(tip => "line {tip}"))
  cuts = cuts_in(plan_of([spokes.join("\n"), dots.join("\n")]))
  expect not cuts.is_empty() and cuts.all(cut => distance(cut.from, cut.to) < 3.0)
}

test "the ball can go on along a comb's back while its teeth make a fill" {
  gap = each(2..=6)
  teeth = List.filled_by(9, i => "line 0,{i * gap} 50,{i * gap}").join("\n")
  expect cuts_in(plan_of(["line 0,0 0,{8 * gap} 0,0", teeth])).is_empty()
}

test "a frame's short side is buried with its long ones, even if one of those was drawn twice" {
  again = each("", "line 0,0 40,0")
  framed = "line 0,0 40,0 40,10 0,10 0,0\n{again}\nline 0,5 40,5"
  expect cuts_in(plan_of([framed, "line 40,10"]))
    == [Move { from: point(40.0, 5.0), to: point(40.0, 10.0), footing: :cut }]
}

test "a sharp tip doesn't make a fill with the lines that pass across it" {
  design = """
    line -2.065,187.367 0,0 3.577,-5.982 -2.065,187.367
    circle -4.751,-7.397 8.791
    line -13.542,-7.397 3.985,-8.381 3.169,-3.583 3.547,-10.3 -13.542,-7.397
    circle 5.311,145.34 39.382
    """
  expect cuts_in(plan_of([design])).is_empty()
}
