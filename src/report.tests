import server/scenarios { CommandResult, read_file, run_command, write_file }
import ./main { unbroken, with_tool }

test "the report lists each cut, and the stroke that it leads to" with scenarios {
  with_tool(() => {
    write_file("islands", "line 60,0 70,0\nline 10,30 10,40\n")
    expect run_command("dash islands") == CommandResult {
      stdout: """
        Strokes: 3, 40 mm
        Routes along grooves: 60 mm
        Routes that are covered later: 0 mm
        Time: 0:00:06
        Cuts across the design: 2, 70 mm
          30.0 mm from 10,0 to 10,30, on the way to islands:2
          40.0 mm from 20,0 to 60,0, on the way to islands:1

        """,
    }
  })
}

test "the report's time has every pause in it, at any speed" with scenarios {
  with_tool(() => {
    write_file("plan", "line 0,0 100,0\npause 90  # a look\nline 100,0 100,75\n")
    expect run_command("plan") == unbroken(2, 175, 95)

    write_file("plan", "pause 86400\npause 3600\nline 0,0 100,0\npause 44\n")
    expect run_command("plan --speed 7") == unbroken(1, 100, 25 * 3600 + 60)

    write_file("plan", "pause 7\n")
    expect run_command("plan --steps out") == unbroken(0, 0, 7)
    expect read_file("out") == "microseconds shoulder elbow\n"
  })
}
