import server/scenarios { CommandResult, read_file, read_file_bytes, run_command, write_file }
import ./main { box, svg_of, unbroken, with_tool }

test "a bad or missing drawing is refused" with scenarios {
  with_tool(() => {
    expect run_command("dash bad") == CommandResult {
      exit_code: 1,
      stderr: "sand: bad:2: this goes more than 200 mm from the center\n",
    }

    expect run_command("x")
      == CommandResult { exit_code: 2, stderr: "sand: \"x\": no such file or folder\n" }
    expect run_command("").exit_code == 2
  })
}

test "a circle may run along the edge, but not a millimeter beyond it" with scenarios {
  with_tool(() => {
    write_file("plan", "circle 0,0 200\ncircle 1,0 200\n")
    expect run_command("plan") == CommandResult {
      exit_code: 1,
      stderr: "sand: plan:2: this goes more than 200 mm from the center\n",
    }
  })
}

test "a bad pause names its line" with scenarios {
  (plan, line) =
    each(("pause 5\nline 0,0 100,0\npause 1.5\n", 3), ("pause 86400\npause 86401\n", 2))
  with_tool(() => {
    write_file("plan", plan)
    expect run_command("plan") == CommandResult {
      exit_code: 1,
      stderr: "sand: plan:{line}: a pause takes one whole number of seconds, from 1 to 86400\n",
    }
  })
}

test "an SVG is fitted to the table, and the report names its lines" with scenarios {
  with_tool(() => {
    write_file(
      "sail.SVG",
      """
        <svg xmlns="http://www.w3.org/2000/svg" width="24" height="24" viewBox="0 0 24 24" fill="none" stroke="currentColor">
          <title>A sail &amp; a flag</title>
          <path stroke="none" d="M0 0h24v24H0z"/>
          <path d="M10 12v9.5m0,0L5,12l5-9.5 3 2"/>
          <polyline
            points="15,4.5 17,8 16,11"/>
        </svg>

        """,
    )
    expect run_command("sail.SVG") == CommandResult {
      stdout: """
        Strokes: 3, 835 mm
        Routes along grooves: 0 mm
        Routes that are covered later: 0 mm
        Time: 0:00:20
        Cuts across the design: 1, 40 mm
          40.0 mm from 60,150 to 100,150, on the way to sail.SVG:5

        """,
    }
  })
}

test "an SVG's groups, copies and styles are followed" with scenarios {
  with_tool(() => {
    write_file(
      "hook.svg",
      """
        <?xml version="1.0" encoding="UTF-8"?>
        <!-- A hook. <line x2="900"/> -->
        <svg xmlns="http://www.w3.org/2000/svg" xmlns:xlink="http://www.w3.org/1999/xlink" xmlns:ed="urn:editor" width="210mm" height="297mm" viewBox="0 0 210 297">
          <ed:view zoom="2"/>
          <defs>
            <style>.ink, .pen \{ fill: none; stroke: #000 } .off \{ display: none }</style>
            <line id="side" y1="-19" x2="19"/>
          </defs>
          <g class="off"><text>Sketch</text><rect width="500" height="500"/></g>
          <g class="ink" transform="translate(105,150) scale(3)">
            <path d="m0 0 0-19"/>
            <use xlink:href="#side"/>
            <use href="#side" transform="rotate(90)"/>
            <use href="#side" y="-19" transform="matrix(-.5 0 0 -.5 0 0)"/>
            <circle r="40" class="pen" style="stroke:none"/>
            <g visibility="hidden"><line x2="70"/></g>
          </g>
        </svg>

        """,
    )
    expect run_command("hook.svg") == unbroken(4, 862, 18)
  })
}

test "an invisible square behind an icon isn't drawn" with scenarios {
  icon = svg_of("""
    <style>.clear \{ fill-opacity: 0 }</style>
    <rect width="90" height="90" fill="transparent"/>
    <g class="clear">
      <circle r="70"/>
      <path d="M0 0H19L0 10" stroke="red"/>
      <path d="M0 10L-19 0L0-5" fill-opacity="0.5"/>
    </g>
    <circle r="50" fill="none" stroke="red" style="stroke-opacity:0"/>
    """)
  with_tool(() => {
    write_file("icon.svg", icon)
    expect run_command("icon.svg") == unbroken(2, 816, 18)
  })
}

test "a refused SVG names its line and the cause, and nothing is written" with scenarios {
  (body, message) = each(
    (
      `<circle cx="50" cy="50" r="40"/>` + "\n" + `<text x="30" y="55">Open</text>`,
      "a.svg:3: text can't be drawn; turn it into paths",
    ),
    (
      `<circle r="9"/>` + "\n" + `<g id="a"><circle r="4"/><use href="#a" x="1"/></g>`,
      "a.svg:3: this use leads back to itself",
    ),
    (
      "<symbol id='a'><circle r='9'/></symbol>\n<use href='#a'/>",
      "a.svg:2: a symbol can't be drawn (by way of a.svg:3)",
    ),
  )
  with_tool(() => {
    write_file("a.svg", svg_of(body))
    expect run_command("dash a.svg --steps steps --picture picture")
      == CommandResult { exit_code: 1, stderr: "sand: {message}\n" }
    expect read_file("steps") is none and read_file_bytes("picture") is none
  })
}

test "a placed SVG is found from its drawing's folder" with scenarios {
  wave = `<path fill="none" stroke="red" `
    + `d="M0 0a.1.1 0 01.2 0q.1.2.2 0t.2 0c0 .1.1.1.2 0s.2-.1.2 0"/>`
  with_tool(() => {
    write_file("art/plan", "line 0,0 20,0\nsvg 90,0 70 my wave.svg  # to the right\n")
    write_file("art/my wave.svg", svg_of(wave))
    expect run_command("art/plan") == unbroken(2, 223, 6)

    write_file("box.svg", svg_of(box))
    write_file("plan", "svg 45,60 75 box.svg\n")
    write_file("art/plan", "svg 45,60 75 ../box.svg\n")
    expect run_command("plan") == unbroken(1, 420, 9)
    expect run_command("art/plan") == unbroken(1, 420, 9)
  })
}

test "a fault in a placed SVG is named as it was typed" with scenarios {
  (plan, exit_code, message) = each(
    (
      "svg 140,0 75 box.svg\nsvg 150,0 75 box.svg\n",
      1,
      "art/plan:2: this goes more than 200 mm from the center",
    ),
    ("svg 0,0 9 bad.svg", 1, "bad.svg:2: broken path data"),
    ("\nsvg 0,0 9 lost.svg", 2, `art/plan:2: "lost.svg": no such file or folder`),
  )
  with_tool(() => {
    write_file("art/plan", plan)
    write_file("art/box.svg", svg_of(box))
    write_file("art/bad.svg", svg_of("<path d='M1'/>"))
    expect run_command("art/plan")
      == CommandResult { exit_code: u8(exit_code), stderr: "sand: {message}\n" }
  })
}
