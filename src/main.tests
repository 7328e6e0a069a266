// These tests run the real main on a simulated machine.
import math { tau }
import random
import server/scenarios { CommandResult, read_file, read_file_bytes, run_command, write_file }
import ./fading { groove_depths }
import ./geometry { polar }
import ./testing/typed

pub fn with_tool(scene: fn()) {
  files: List<(Str, [u8])> = [("dash", "line 0,0 20,0\n"), ("bad", "line 0,0\nline 300,0\n")]
  scenarios.run(main, autostart: false, files: files, scene)
}

test "the report lists each cut, and the stroke that it leads to" with scenarios {
  with_tool(() => {
    write_file("islands", "line 60,0 70,0\nline 10,30 10,40\n")
    expect run_command("dash islands") == CommandResult {
      stdout: """
        Strokes: 3, 40 mm
        Routes along grooves: 60 mm
        Routes that are covered later: 0 mm
        Time: 0:00:06
        Cuts across the design: 2, 70 mm
          30.0 mm from 10,0 to 10,30, on the way to islands:2
          40.0 mm from 20,0 to 60,0, on the way to islands:1

        """,
    }
  })
}

test "the steps are saved" with scenarios {
  with_tool(() => {
    expect run_command("dash --steps out").exit_code == 0
    steps = read_file("out") else panic("it was saved")
    expect steps.starts_with("microseconds shoulder elbow\n313 -1 0\n626 -1 0\n")
  })
}

test "the picture is of the sand and the ball as the drawing leaves them" with scenarios {
  var machine = Machine(Arm(50, 90, 120))
  machine.follow(planner.plan(typed.parse("dash", "line 0,0 20,0")).visits()[0].path(), _ => {})
  with_tool(() => {
    expect run_command("dash --picture out").exit_code == 0
    expect read_file_bytes("out") == picture.render(machine.sand.bed, machine.sand.ball)
  })
}

test "the ball goes at the speed that's asked for" with scenarios {
  (speed, time) = each((1, "0:01:11"), (2, "0:00:36"), (20, "0:00:04"))
  with_tool(() => {
    write_file("long", "line 0,0 0,70.5")
    report = run_command("long --speed {speed} --shoulder-limit 9000").stdout
    expect report.contains("Time: {time}\n")
  })
}

test "an output never replaces a drawing or the other output" with scenarios {
  with_tool(() => {
    expect run_command("dash --steps ./dash")
      == CommandResult { exit_code: 2, stderr: "sand: ./dash would overwrite dash\n" }
    expect run_command("dash --picture dash").exit_code == 2
    expect run_command("dash --steps out --picture ./out").exit_code == 2
    expect read_file("dash") == "line 0,0 20,0\n"
  })
}

test "an output that can't be written is an error" with scenarios {
  with_tool(() => {
    expect run_command("dash --steps nowhere/out").exit_code == 3
  })
}

test "speeds have to be positive" with scenarios {
  option = each("--speed", "--shoulder-limit", "--elbow-limit")
  with_tool(() => { expect run_command("dash {option} 0").exit_code == 2 })
}

test "a bad or missing drawing is refused" with scenarios {
  with_tool(() => {
    expect run_command("dash bad") == CommandResult {
      exit_code: 1,
      stderr: "sand: bad:2: this goes more than 200 mm from the center\n",
    }

    expect run_command("x")
      == CommandResult { exit_code: 2, stderr: "sand: \"x\": no such file or folder\n" }
    expect run_command("").exit_code == 2
  })
}

test "an SVG is fitted to the table, and the report names its lines" with scenarios {
  with_tool(() => {
    write_file(
      "sail.SVG",
      """
        <svg xmlns="http://www.w3.org/2000/svg" width="24" height="24" viewBox="0 0 24 24" fill="none" stroke="currentColor">
          <title>A sail &amp; a flag</title>
          <path stroke="none" d="M0 0h24v24H0z"/>
          <path d="M10 12v9.5m0,0L5,12l5-9.5 3 2"/>
          <polyline
            points="15,4.5 17,8 16,11"/>
        </svg>

        """,
    )
    expect run_command("sail.SVG") == CommandResult {
      stdout: """
        Strokes: 3, 835 mm
        Routes along grooves: 0 mm
        Routes that are covered later: 0 mm
        Time: 0:00:20
        Cuts across the design: 1, 40 mm
          40.0 mm from 60,150 to 100,150, on the way to sail.SVG:5

        """,
    }
  })
}

// The report of a run that needs no routes.
fn unbroken(strokes: Int, length: Int, seconds: Int) -> CommandResult {
  CommandResult {
    stdout: """
      Strokes: {strokes}, {length} mm
      Routes along grooves: 0 mm
      Routes that are covered later: 0 mm
      Time: {seconds / 3600}:{(seconds / 60 % 60).zero_pad(2)}:{(seconds % 60).zero_pad(2)}
      Cuts across the design: 0, 0 mm

      """,
  }
}

test "an SVG's groups, copies and styles are followed" with scenarios {
  with_tool(() => {
    write_file(
      "hook.svg",
      """
        <?xml version="1.0" encoding="UTF-8"?>
        <!-- A hook. <line x2="900"/> -->
        <svg xmlns="http://www.w3.org/2000/svg" xmlns:xlink="http://www.w3.org/1999/xlink" xmlns:ed="urn:editor" width="210mm" height="297mm" viewBox="0 0 210 297">
          <ed:view zoom="2"/>
          <defs>
            <style>.ink, .pen \{ fill: none; stroke: #000 } .off \{ display: none }</style>
            <line id="side" y1="-19" x2="19"/>
          </defs>
          <g class="off"><text>Sketch</text><rect width="500" height="500"/></g>
          <g class="ink" transform="translate(105,150) scale(3)">
            <path d="m0 0 0-19"/>
            <use xlink:href="#side"/>
            <use href="#side" transform="rotate(90)"/>
            <use href="#side" y="-19" transform="matrix(-.5 0 0 -.5 0 0)"/>
            <circle r="40" class="pen" style="stroke:none"/>
            <g visibility="hidden"><line x2="70"/></g>
          </g>
        </svg>

        """,
    )
    expect run_command("hook.svg") == unbroken(4, 862, 18)
  })
}

fn svg_of(body: Str) -> Text {
  "<svg xmlns=\"http://www.w3.org/2000/svg\">\n{body}\n</svg>\n"
}

test "an invisible square behind an icon isn't drawn" with scenarios {
  icon = svg_of("""
    <style>.clear \{ fill-opacity: 0 }</style>
    <rect width="90" height="90" fill="transparent"/>
    <g class="clear">
      <circle r="70"/>
      <path d="M0 0H19L0 10" stroke="red"/>
      <path d="M0 10L-19 0L0-5" fill-opacity="0.5"/>
    </g>
    <circle r="50" fill="none" stroke="red" style="stroke-opacity:0"/>
    """)
  with_tool(() => {
    write_file("icon.svg", icon)
    expect run_command("icon.svg") == unbroken(2, 816, 18)
  })
}

test "a refused SVG names its line and the cause, and nothing is written" with scenarios {
  (body, message) = each(
    (
      `<circle cx="50" cy="50" r="40"/>` + "\n" + `<text x="30" y="55">Open</text>`,
      "a.svg:3: text can't be drawn; turn it into paths",
    ),
    (
      `<circle r="9"/>` + "\n" + `<g id="a"><circle r="4"/><use href="#a" x="1"/></g>`,
      "a.svg:3: this use leads back to itself",
    ),
    (
      "<symbol id='a'><circle r='9'/></symbol>\n<use href='#a'/>",
      "a.svg:2: a symbol can't be drawn (by way of a.svg:3)",
    ),
  )
  with_tool(() => {
    write_file("a.svg", svg_of(body))
    expect run_command("dash a.svg --steps steps --picture picture")
      == CommandResult { exit_code: 1, stderr: "sand: {message}\n" }
    expect read_file("steps") is none and read_file_bytes("picture") is none
  })
}

const box = `<rect x="5" y="5" width="6" height="8" fill="blue"/>`

test "an SVG has to be readable, and is never replaced" with scenarios {
  with_tool(() => {
    expect run_command("box.svg")
      == CommandResult { exit_code: 2, stderr: "sand: \"box.svg\": no such file or folder\n" }
    write_file("box.svg", svg_of(box))
    expect run_command("box.svg --picture ./box.svg")
      == CommandResult { exit_code: 2, stderr: "sand: ./box.svg would overwrite box.svg\n" }
    expect read_file("box.svg") == svg_of(box)
  })
}

test "a placed SVG is found from its drawing's folder" with scenarios {
  wave = `<path fill="none" stroke="red" `
    + `d="M0 0a.1.1 0 01.2 0q.1.2.2 0t.2 0c0 .1.1.1.2 0s.2-.1.2 0"/>`
  with_tool(() => {
    write_file("art/plan", "line 0,0 20,0\nsvg 90,0 70 my wave.svg  # to the right\n")
    write_file("art/my wave.svg", svg_of(wave))
    expect run_command("art/plan") == unbroken(2, 223, 6)

    write_file("box.svg", svg_of(box))
    write_file("plan", "svg 45,60 75 box.svg\n")
    write_file("art/plan", "svg 45,60 75 ../box.svg\n")
    expect run_command("plan") == unbroken(1, 420, 9)
    expect run_command("art/plan") == unbroken(1, 420, 9)
  })
}

test "a fault in a placed SVG is named as it was typed" with scenarios {
  (plan, exit_code, message) = each(
    (
      "svg 140,0 75 box.svg\nsvg 150,0 75 box.svg\n",
      1,
      "art/plan:2: this goes more than 200 mm from the center",
    ),
    ("svg 0,0 9 bad.svg", 1, "bad.svg:2: broken path data"),
    ("\nsvg 0,0 9 lost.svg", 2, `art/plan:2: "lost.svg": no such file or folder`),
  )
  with_tool(() => {
    write_file("art/plan", plan)
    write_file("art/box.svg", svg_of(box))
    write_file("art/bad.svg", svg_of("<path d='M1'/>"))
    expect run_command("art/plan")
      == CommandResult { exit_code: u8(exit_code), stderr: "sand: {message}\n" }
  })
}

test "an output never replaces a placed SVG, by any name" with scenarios {
  (option, output) = (each("--steps", "--picture"), each("art/box.svg", "./art/../art/box.svg"))
  with_tool(() => {
    write_file("art/plan", "svg 45,60 75 box.svg\n")
    write_file("art/box.svg", svg_of(box))
    expect run_command("art/plan dash {option} {output}")
      == CommandResult { exit_code: 2, stderr: "sand: {output} would overwrite box.svg\n" }
    expect read_file("art/box.svg") == svg_of(box)
    expect run_command("art/plan --steps box.svg").exit_code == 0
  })
}

test "the report's time has every pause in it, at any speed" with scenarios {
  with_tool(() => {
    write_file("plan", "line 0,0 100,0\npause 90  # a look\nline 100,0 100,75\n")
    expect run_command("plan") == unbroken(2, 175, 95)

    write_file("plan", "pause 86400\npause 3600\nline 0,0 100,0\npause 44\n")
    expect run_command("plan --speed 7") == unbroken(1, 100, 25 * 3600 + 60)

    write_file("plan", "pause 7\n")
    expect run_command("plan --steps out") == unbroken(0, 0, 7)
    expect read_file("out") == "microseconds shoulder elbow\n"
  })
}

test "a pause may be a file of its own" with scenarios {
  with_tool(() => {
    write_file("first", "line 0,0 100,0\n")
    write_file("rest", "pause 1\n")
    write_file("second", "line 0,0 0,30\n")
    expect run_command("first rest second") == CommandResult {
      stdout: """
        Strokes: 2, 130 mm
        Routes along grooves: 100 mm
        Routes that are covered later: 0 mm
        Time: 0:00:08
        Cuts across the design: 0, 0 mm

        """,
    }
  })
}

test "the ball waits where its stroke ended, and the route onward comes later" with scenarios {
  with_tool(() => {
    write_file("rest", "pause 2\npause 3\n")
    write_file("up", "line 0,0 0,9\n")
    [first, plain, paused] = ["dash", "dash up", "dash rest up rest"].map(drawings => {
      expect run_command("{drawings} --steps out").exit_code == 0
      read_file("out") else panic("it was saved")
    }) else panic("there are three")

    var expected = copy first
    for line in plain[first.size..].lines() {
      (time, some(steps)) = line.cut(' ') else panic("it has steps")
      expected.add("{(time.to_int() else panic("it has a time")) + 5_000_000} {steps}\n")
    }

    expect paused == expected
  })
}

test "a bad pause names its line" with scenarios {
  (plan, line) =
    each(("pause 5\nline 0,0 100,0\npause 1.5\n", 3), ("pause 86400\npause 86401\n", 2))
  with_tool(() => {
    write_file("plan", plan)
    expect run_command("plan") == CommandResult {
      exit_code: 1,
      stderr: "sand: plan:{line}: a pause takes one whole number of seconds, from 1 to 86400\n",
    }
  })
}

// A square spiral with turns 1 mm apart, which pushes the sand out from the center.
fn solid_square() -> Text {
  "line 0,0 "
    + List
      .filled_by(30, i => {
        n = i + 1
        "{n},{-i} {n},{n} {-n},{n} {-n},{-n}"
      })
      .join(" ")
}

test "a stroke on too little sand is listed, unless it's wiped before it's shown" with scenarios {
  set_time_limit(200s)
  listed = "Faint strokes, on too little sand: 1\n  plan:3\n"
  (ending, strokes, along, time, faint) = each(
    ("", "5, 68097", 0, "0:24:09", listed),
    ("pause 60\nwipe\n", "6, 132186", 185, "0:47:06", listed),
    ("wipe\n", "6, 132186", 185, "0:46:06", ""),
  )
  with_tool(() => {
    write_file("fill", solid_square())
    write_file("back", "line -30,-30 0,0\n")
    write_file(
      "plan",
      "wipe\nline 200,0 15,0\nline 15,0 15,15 -15,15 -15,-15 15,-15 15,0\n{ending}",
    )
    expect run_command("fill back plan") == CommandResult {
      stdout: """
        Strokes: {strokes} mm
        Routes along grooves: {along} mm
        Routes that are covered later: 0 mm
        Time: {time}
        Cuts across the design: 0, 0 mm
        {faint}
        """,
    }
  })
}

// Rings or short lines, spread over the place where a solid disc was wiped. They're too far apart
// to take each other's sand.
fn over_wiped_disc(seed: u64) -> (Text, Text) {
  var rng = random.new(seed)
  (middle, radius) = (polar(40.0 * rng.float().powi(2), tau * rng.float()), rng.between(40, 60))
  disc = List.filled_by(radius, i => "circle {middle.x},{middle.y} {i + 1}\n").join("")
  (hub, are_rings) = (middle + polar(15.0 * rng.float(), tau * rng.float()), rng.chance(0.5))
  strokes = List.filled_by(5, i => {
    out = 2.0 + 16.0 * F64(i) + 3.0 * rng.float()
    if are_rings { return "circle {hub.x},{hub.y} {out}\n" }
    (at, half) = (hub + polar(out, 2.4 * F64(i)), polar(6.0, tau * rng.float()))
    "line {at.x - half.x},{at.y - half.y} {at.x + half.x},{at.y + half.y}\n"
  })

  // A dot on the edge makes the pass run outward.
  steering = if rng.chance(0.7) { "line 200,0\npause 1\n" } else { "" }
  ("{disc}wipe\n{steering}", strokes.join(""))
}

// In levels of sand. Between these two depths, a stroke is near the limit.
const faded_depth = 12
const clear_depth = 32

test "a stroke that the sand shows to be faint is listed, and a clear one isn't" with scenarios {
  set_time_limit(200s)
  (before, last) = over_wiped_disc(u64(each(0..5)))
  Log.line("{last} is drawn after {before.lines().last_items(4)}")
  with_tool(() => {
    write_file("before", before)
    write_file("last", last)
    report = run_command("before last").stdout
    for i, depths in groove_depths(before, last) {
      is_listed = report.lines().has("  last:{i + 1}")
      if depths[depths.size * 2 / 3] <= faded_depth { expect is_listed }
      if depths[depths.size / 3] >= clear_depth { expect not is_listed }
    }
  })
}
