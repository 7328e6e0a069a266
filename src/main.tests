// These tests run the real main on a simulated machine.
import server/scenarios { CommandResult, run_command }

fn with_tool(scene: fn()) {
  files: List<(Str, [u8])> = [("dash", "line 0,0 20,0\n"), ("bad", "line 0,0\nline 300,0\n")]
  scenarios.run(main, autostart: false, files: files, scene)
}

test "a drawing is read" with scenarios {
  with_tool(() => {
    expect run_command("dash") == CommandResult { stdout: "1 stroke\n" }
  })
}

test "a bad or missing drawing is refused" with scenarios {
  with_tool(() => {
    expect run_command("dash bad") == CommandResult {
      exit_code: 1,
      stderr: "sand: bad:2: this goes more than 200 mm from the center\n",
    }

    expect run_command("x")
      == CommandResult { exit_code: 2, stderr: "sand: \"x\": no such file or folder\n" }
    expect run_command("").exit_code == 2
  })
}
