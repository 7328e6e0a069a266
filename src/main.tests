// These tests run the real main on a simulated machine. Other modules' tests use its helpers to do
// the same.
import server/scenarios { CommandResult, read_file, run_command, write_file }

pub fn with_tool(scene: fn()) {
  files: List<(Str, [u8])> = [("dash", "line 0,0 20,0\n"), ("bad", "line 0,0\nline 300,0\n")]
  scenarios.run(main, autostart: false, files: files, scene)
}

// The report of a run that needs no routes.
pub fn unbroken(strokes: Int, length: Int, seconds: Int) -> CommandResult {
  CommandResult {
    stdout: """
      Strokes: {strokes}, {length} mm
      Routes along grooves: 0 mm
      Routes that are covered later: 0 mm
      Time: {seconds / 3600}:{(seconds / 60 % 60).zero_pad(2)}:{(seconds % 60).zero_pad(2)}
      Cuts across the design: 0, 0 mm

      """,
  }
}

pub fn svg_of(body: Str) -> Text {
  "<svg xmlns=\"http://www.w3.org/2000/svg\">\n{body}\n</svg>\n"
}

pub const box = `<rect x="5" y="5" width="6" height="8" fill="blue"/>`

test "the ball goes at the speed that's asked for" with scenarios {
  (speed, time) = each((1, "0:01:11"), (2, "0:00:36"), (20, "0:00:04"))
  with_tool(() => {
    write_file("long", "line 0,0 0,70.5")
    report = run_command("long --speed {speed} --shoulder-limit 9000").stdout
    expect report.contains("Time: {time}\n")
  })
}

test "the joints' limits slow the ball down" with scenarios {
  with_tool(() => {
    write_file("plan", "line 0,0 100,0\n")
    expect run_command("plan --shoulder-limit 45 --elbow-limit 10") == unbroken(1, 100, 8)
  })
}

test "speeds have to be positive" with scenarios {
  option = each("--speed", "--shoulder-limit", "--elbow-limit")
  with_tool(() => {
    refused = run_command("dash {option} 0")
    expect refused.exit_code == 2 and refused.stdout == "" and refused.stderr.contains(option)
  })
}

test "a pause may be a file of its own" with scenarios {
  with_tool(() => {
    write_file("first", "line 0,0 100,0\n")
    write_file("rest", "pause 1\n")
    write_file("second", "line 0,0 0,30\n")
    expect run_command("first rest second") == CommandResult {
      stdout: """
        Strokes: 2, 130 mm
        Routes along grooves: 100 mm
        Routes that are covered later: 0 mm
        Time: 0:00:08
        Cuts across the design: 0, 0 mm

        """,
    }
  })
}

test "the ball waits where its stroke ended, and the route onward comes later" with scenarios {
  with_tool(() => {
    write_file("rest", "pause 2\npause 3\n")
    write_file("up", "line 0,0 0,9\n")
    [first, plain, paused] = ["dash", "dash up", "dash rest up rest"].map(drawings => {
      expect run_command("{drawings} --steps out").exit_code == 0
      read_file("out") else panic("it was saved")
    }) else panic("there are three")

    var expected = copy first
    for line in plain[first.size..].lines() {
      (time, some(steps)) = line.cut(' ') else panic("it has steps")
      expected.add("{(time.to_int() else panic("it has a time")) + 5_000_000} {steps}\n")
    }

    expect paused == expected
  })
}
