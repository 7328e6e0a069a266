// These tests run the real main on a simulated machine.
import server/scenarios { CommandResult, read_file, read_file_bytes, run_command, write_file }

fn with_tool(scene: fn()) {
  files: List<(Str, [u8])> = [("dash", "line 0,0 20,0\n"), ("bad", "line 0,0\nline 300,0\n")]
  scenarios.run(main, autostart: false, files: files, scene)
}

test "the report lists each cut, and the stroke that it leads to" with scenarios {
  with_tool(() => {
    write_file("islands", "line 60,0 70,0\nline 10,30 10,40\n")
    expect run_command("dash islands") == CommandResult {
      stdout: """
        Strokes: 3, 40 mm
        Routes along grooves: 60 mm
        Routes that are covered later: 0 mm
        Time: 0:00:06
        Cuts across the design: 2, 70 mm
          30.0 mm from 10,0 to 10,30, on the way to islands:2
          40.0 mm from 20,0 to 60,0, on the way to islands:1

        """,
    }
  })
}

// One stroke, to and fro in rows that are 100 mm long.
fn hatching(gap: F64, rows: Size) -> Text {
  "line "
    + List
      .filled_by(rows, row => {
        y = gap * F64(row)
        if row % 2 == 0 { "0,{y} 100,{y}" } else { "100,{y} 0,{y}" }
      })
      .join(" ")
}

fn expect_report(under: Str, top: Str, report: Str) {
  with_tool(() => {
    write_file("under", under)
    write_file("top", top)
    expect run_command("under top") == CommandResult { stdout: report }
  })
}

test "the way back into a fill is one reported cut" with scenarios {
  (gap, rows, top, drawn, along, seconds, length, ends) = each(
    (2.5, 17, "line 50,20", 1740, 50, 40, 20, "50,40 to 50,20"),
    (3.5, 13, "line 60,28", 1342, 40, 31, 14, "60,42 to 60,28"),
    (4.0, 11, "line 50,20", 1140, 50, 27, 20, "50,40 to 50,20"),
    (5.0, 9, "line 50,20 50,0", 960, 50, 23, 20, "50,40 to 50,20"),
  )
  expect_report(hatching(gap, rows), top, """
    Strokes: 2, {drawn} mm
    Routes along grooves: {along} mm
    Routes that are covered later: 0 mm
    Time: 0:00:{seconds}
    Cuts across the design: 1, {length} mm
      {length}.0 mm from {ends}, on the way to top:1

    """)
}

test "a fill's last line, lines far apart and lines that cross need no cut" with scenarios {
  (under, top, drawn, along, seconds) = each(
    (hatching(4.0, 11), "line 50,40 50,70", 1170, 50, "27"),
    (hatching(10.0, 5), "line 50,20", 540, 270, "18"),
    ("line 0,0 100,0 100,30 50,30 50,-30", "line 20,0 20,-30", 270, 60, "08"),
  )
  expect_report(under, top, """
    Strokes: 2, {drawn} mm
    Routes along grooves: {along} mm
    Routes that are covered later: 0 mm
    Time: 0:00:{seconds}
    Cuts across the design: 0, 0 mm

    """)
}

test "the steps are saved" with scenarios {
  with_tool(() => {
    expect run_command("dash --steps out").exit_code == 0
    steps = read_file("out") else panic("it was saved")
    expect steps.starts_with("microseconds shoulder elbow\n313 -1 0\n626 -1 0\n")
  })
}

test "the picture is of the sand and the ball as the drawing leaves them" with scenarios {
  var machine = Machine(Arm(50, 90, 120))
  machine.follow(planner.plan(drawing.parse("dash", "line 0,0 20,0"))[0].path(), _ => {})
  with_tool(() => {
    expect run_command("dash --picture out").exit_code == 0
    expect read_file_bytes("out") == picture.render(machine.sand.bed, machine.sand.ball)
  })
}

test "the ball goes at the speed that's asked for" with scenarios {
  (speed, time) = each((1, "0:01:11"), (2, "0:00:36"), (20, "0:00:04"))
  with_tool(() => {
    write_file("long", "line 0,0 0,70.5")
    report = run_command("long --speed {speed} --shoulder-limit 9000").stdout
    expect report.contains("Time: {time}\n")
  })
}

test "an output never replaces a drawing or the other output" with scenarios {
  with_tool(() => {
    expect run_command("dash --steps ./dash")
      == CommandResult { exit_code: 2, stderr: "sand: ./dash would overwrite dash\n" }
    expect run_command("dash --picture dash").exit_code == 2
    expect run_command("dash --steps out --picture ./out").exit_code == 2
    expect read_file("dash") == "line 0,0 20,0\n"
  })
}

test "an output that can't be written is an error" with scenarios {
  with_tool(() => {
    expect run_command("dash --steps nowhere/out").exit_code == 3
  })
}

test "speeds have to be positive" with scenarios {
  option = each("--speed", "--shoulder-limit", "--elbow-limit")
  with_tool(() => { expect run_command("dash {option} 0").exit_code == 2 })
}

test "a bad or missing drawing is refused" with scenarios {
  with_tool(() => {
    expect run_command("dash bad") == CommandResult {
      exit_code: 1,
      stderr: "sand: bad:2: this goes more than 200 mm from the center\n",
    }

    expect run_command("x")
      == CommandResult { exit_code: 2, stderr: "sand: \"x\": no such file or folder\n" }
    expect run_command("").exit_code == 2
  })
}
