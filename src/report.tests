import server/scenarios { CommandResult, read_file, run_command, write_file }
import ./main { unbroken, with_tool }

test "the report lists each cut, and the stroke that it leads to" with scenarios {
  with_tool(() => {
    write_file("islands", "line 60,0 70,0\nline 10,30 10,40\n")
    expect run_command("dash islands") == CommandResult {
      stdout: """
        Strokes: 3, 40 mm
        Routes along grooves: 60 mm
        Routes that are covered later: 0 mm
        Time: 0:00:06
        Cuts across the design: 2, 70 mm
          30.0 mm from 10,0 to 10,30, on the way to islands:2
          40.0 mm from 20,0 to 60,0, on the way to islands:1

        """,
    }
  })
}

test "the report's time has every pause in it, at any speed" with scenarios {
  with_tool(() => {
    write_file("plan", "line 0,0 100,0\npause 90  # a look\nline 100,0 100,75\n")
    expect run_command("plan") == unbroken(2, 175, 95)

    write_file("plan", "pause 86400\npause 3600\nline 0,0 100,0\npause 44\n")
    expect run_command("plan --speed 7") == unbroken(1, 100, 25 * 3600 + 60)

    write_file("plan", "pause 7\n")
    expect run_command("plan --steps out") == unbroken(0, 0, 7)
    expect read_file("out") == "microseconds shoulder elbow\n"
  })
}

test "a route under a later drawing is counted as covered" with scenarios {
  with_tool(() => {
    write_file("arch", "curve 50,0 50,60 110,60 110,0\n")
    write_file("base", "line 0,0 110,0\n")
    expect run_command("arch base") == CommandResult {
      stdout: """
        Strokes: 2, 230 mm
        Routes along grooves: 0 mm
        Routes that are covered later: 50 mm
        Time: 0:00:07
        Cuts across the design: 0, 0 mm

        """,
    }
  })
}

test "cuts are listed in the order that they're made, and not in the file's" with scenarios {
  with_tool(() => {
    write_file("plan", "line 80,0 140,0\nline 50,50 10,50 10,-50 50,-50 50,50\n")
    expect run_command("plan") == CommandResult {
      stdout: """
        Strokes: 2, 340 mm
        Routes along grooves: 140 mm
        Routes that are covered later: 0 mm
        Time: 0:00:13
        Cuts across the design: 2, 40 mm
          10.0 mm from 0,0 to 10,0, on the way to plan:2
          30.0 mm from 50,0 to 80,0, on the way to plan:1

        """,
    }
  })
}

test "a cut that a pause shows is listed, though it's wiped afterward" with scenarios {
  set_time_limit(120s)
  with_tool(() => {
    write_file("plan", "line 50,0\npause 60\nwipe\n")
    expect run_command("plan") == CommandResult {
      stdout: """
        Strokes: 2, 64089 mm
        Routes along grooves: 50 mm
        Routes that are covered later: 0 mm
        Time: 0:22:57
        Cuts across the design: 1, 50 mm
          50.0 mm from 0,0 to 50,0, on the way to plan:1

        """,
    }
  })
}
