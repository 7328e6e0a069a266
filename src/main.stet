// The command: reads the drawings, runs the table, and writes what came of it. The claims here are
// about how those jobs fit together, and each job's own are in its module.
import cli
import io
import system
import ./arm { Arm, Speed }
import ./bed { Bed }
import ./failure { Failure }
import ./inputs { Input, read_drawings }
import ./machine { Machine, Sand }
import ./motors { Motors, SpeedLimit }
import ./outputs { is_told_apart }
import ./performance { perform, seconds_paused }
import ./picture
import ./planner
import ./report
import ./step_file

type Files = List<cli.File> where it.size > 0

// Draws line drawings on a simulated sand table.
data Options {
  drawings: Files,
  picture: cli.File?,               // save the finished table here, as a PNG
  steps: cli.File?,                 // save the motor steps here
  speed: Speed = 50,                // the ball's speed, in mm a second
  shoulder_limit: SpeedLimit = 90,  // in degrees a second
  elbow_limit: SpeedLimit = 120,    // in degrees a second
}

Options is cli.Cli { drawings as "DRAWING" }

spec fn is_every_pulse_recorded() -> Bool {
  after Motors.pulse(_, _, _, _) returned _ { step_file.Listing.record called }
}

fn run(options: Options) fails Failure {
  // There's one plan. The ball follows it, and the report that's printed is about it.
  claim planner.plan.calls.size <= 1
  claim before perform(_, stages, _) {
    any planner.plan(_) returned plan { identical(stages, plan.stages) }
  }

  claim before report.text(reported, _, _) {
    any planner.plan(_) returned plan { identical(reported, plan.visits()) }
  }

  claim before report.text(_, microseconds, _) {
    any planner.plan(_) returned plan { microseconds >= 1_000_000 * seconds_paused(plan.stages) }
  }

  claim before report.text(_, _, listed) {
    any perform(_, _, _) returned found { identical(listed, found) }
  }

  claim before io.write_stdout(printed) {
    last report.text(_, _, _) returned text and printed == text.bytes
  }

  claim if succeeds { perform.calls.size == 1 and io.write_stdout returned _ }

  // There's one bed.
  claim Machine.new.calls.size <= 1

  // Every pulse comes from one pair of motors, which has the maker's limits.
  claim Motors.new.calls.size <= 1
  claim before Motors.pulse(motors, _, _, _) {
    motors.has_limits(options.shoulder_limit, options.elbow_limit)
  }

  // The steps file is given just those pulses: each once, before the ball or a motor moves on.
  claim before step_file.Listing.record(_, recorded) {
    not is_every_pulse_recorded()
      and last Motors.pulse(_, _, _, _) returned pulse
      and recorded == pulse
  }

  claim before Motors.pulse(_, _, _, _) { options.steps is none or is_every_pulse_recorded() }
  claim before Sand.drag_ball(_, _, _) { options.steps is none or is_every_pulse_recorded() }

  var files_read = List<Input>()
  items = read_drawings(options.drawings, edit files_read)
  outputs.check([options.steps, options.picture], files_read)

  plan = planner.plan(items)
  var machine = Machine(Arm(options.speed, options.shoulder_limit, options.elbow_limit))
  faint_strokes =
    outputs.with_steps_saved(options.steps, record => perform(edit machine, plan.stages, record))

  if options.picture is some(file) {
    // Two names for one new file can only be told once it exists.
    outputs.check([options.steps, options.picture], files_read)
    outputs.save(file, picture.render(machine.sand.bed, machine.sand.ball))
  }

  outputs.print(report.text(plan.visits(), machine.arm.motors.now, faint_strokes))
}

fn main() -> u8 {
  options = cli.read<Options>("sand") catch e { return cli.report(e) }
  run(options) catch failure {
    return io.report(failure.trouble.exit_code, "sand: {system.unquoted_line(failure.message)}")
  }

  0
}

// The rest hold for the whole program.

// Nothing but the ball moves the sand, and nothing levels it once the machine is made.
claim never uses Bed.press except [Machine.new, Sand.drag_ball]
claim never uses Bed.flat except [Machine.new]

// Only the plan sends the ball anywhere, or stops it.
claim never uses Machine.follow except [perform]
claim never uses Machine.pause except [perform]

// The claims on `run` cover every pulse, and every file that's written.
claim never uses Motors.pulse except [run]
claim never uses files except [files.read, io.save_or_print]
claim never uses io.save_or_print except [run]

// Nothing is saved until every drawing has been accepted, and never over an SVG that was read.
claim before io.save_or_print(_, _) { read_drawings returned _ }

claim before io.save_or_print(output, _) {
  if output is some(path) {
    every io.read(input, _) returned _ { is_told_apart(path.bytes, input.bytes) }
  }
}
