import server/scenarios { CommandResult, read_file, read_file_bytes, run_command, write_file }
import ./arm { Arm }
import ./machine { Machine }
import ./main { box, svg_of, with_tool }
import ./picture
import ./planner
import ./testing/typed

test "the steps are saved" with scenarios {
  with_tool(() => {
    expect run_command("dash --steps out").exit_code == 0
    steps = read_file("out") else panic("it was saved")
    expect steps.starts_with("microseconds shoulder elbow\n313 -1 0\n626 -1 0\n")
  })
}

test "the picture is of the sand and the ball as the drawing leaves them" with scenarios {
  var machine = Machine(Arm(50, 90, 120))
  machine.follow(planner.plan(typed.parse("dash", "line 0,0 20,0")).visits()[0].path(), _ => {})
  with_tool(() => {
    expect run_command("dash --picture out").exit_code == 0
    expect read_file_bytes("out") == picture.render(machine.sand.bed, machine.sand.ball)
  })
}

test "an output never replaces a drawing or the other output" with scenarios {
  with_tool(() => {
    expect run_command("dash --steps ./dash")
      == CommandResult { exit_code: 2, stderr: "sand: ./dash would overwrite dash\n" }
    expect run_command("dash --picture dash").exit_code == 2
    expect run_command("dash --steps out --picture ./out")
      == CommandResult { exit_code: 2, stderr: "sand: ./out would overwrite out\n" }
    expect read_file("dash") == "line 0,0 20,0\n"
  })
}

test "an output that can't be written is an error" with scenarios {
  with_tool(() => {
    expect run_command("dash --steps nowhere/out")
      == CommandResult { exit_code: 3, stderr: "sand: \"nowhere/out\": no such file or folder\n" }
  })
}

test "an SVG has to be readable, and is never replaced" with scenarios {
  with_tool(() => {
    expect run_command("box.svg")
      == CommandResult { exit_code: 2, stderr: "sand: \"box.svg\": no such file or folder\n" }
    write_file("box.svg", svg_of(box))
    expect run_command("box.svg --picture ./box.svg")
      == CommandResult { exit_code: 2, stderr: "sand: ./box.svg would overwrite box.svg\n" }
    expect read_file("box.svg") == svg_of(box)
  })
}

test "an output never replaces a placed SVG, by any name" with scenarios {
  (option, output) = (each("--steps", "--picture"), each("art/box.svg", "./art/../art/box.svg"))
  with_tool(() => {
    write_file("art/plan", "svg 45,60 75 box.svg\n")
    write_file("art/box.svg", svg_of(box))
    expect run_command("art/plan dash {option} {output}")
      == CommandResult { exit_code: 2, stderr: "sand: {output} would overwrite box.svg\n" }
    expect read_file("art/box.svg") == svg_of(box)
    expect run_command("art/plan --steps box.svg").exit_code == 0
  })
}
