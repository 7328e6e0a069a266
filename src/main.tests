// These tests run the real main on a simulated machine.
import server/scenarios { CommandResult, read_file, run_command, write_file }

fn with_tool(scene: fn()) {
  files: List<(Str, [u8])> = [("dash", "line 0,0 20,0\n"), ("bad", "line 0,0\nline 300,0\n")]
  scenarios.run(main, autostart: false, files: files, scene)
}

test "the report lists each cut, and the stroke that it leads to" with scenarios {
  with_tool(() => {
    write_file("islands", "line 60,0 70,0\nline 10,30 10,40\n")
    expect run_command("dash islands") == CommandResult {
      stdout: """
        Strokes: 3, 40 mm
        Routes along grooves: 60 mm
        Routes that are covered later: 0 mm
        Time: 0:00:06
        Cuts across the design: 2, 70 mm
          30.0 mm from 10,0 to 10,30, on the way to islands:2
          40.0 mm from 20,0 to 60,0, on the way to islands:1

        """,
    }
  })
}

test "the steps are saved" with scenarios {
  with_tool(() => {
    expect run_command("dash --steps out").exit_code == 0
    steps = read_file("out") else panic("it was saved")
    expect steps.starts_with("microseconds shoulder elbow\n313 -1 0\n626 -1 0\n")
  })
}

test "an output never replaces a drawing or the other output" with scenarios {
  with_tool(() => {
    expect run_command("dash --steps ./dash")
      == CommandResult { exit_code: 2, stderr: "sand: ./dash would overwrite dash\n" }
    expect run_command("dash --picture dash").exit_code == 2
    expect run_command("dash --steps out --picture ./out").exit_code == 2
    expect read_file("dash") == "line 0,0 20,0\n"
  })
}

test "an output that can't be written is an error" with scenarios {
  with_tool(() => {
    expect run_command("dash --steps nowhere/out").exit_code == 3
  })
}

test "speeds have to be positive" with scenarios {
  option = each("--speed", "--shoulder-limit", "--elbow-limit")
  with_tool(() => { expect run_command("dash {option} 0").exit_code == 2 })
}

test "a bad or missing drawing is refused" with scenarios {
  with_tool(() => {
    expect run_command("dash bad") == CommandResult {
      exit_code: 1,
      stderr: "sand: bad:2: this goes more than 200 mm from the center\n",
    }

    expect run_command("x")
      == CommandResult { exit_code: 2, stderr: "sand: \"x\": no such file or folder\n" }
    expect run_command("").exit_code == 2
  })
}
