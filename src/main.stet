// The command: reads the drawings, runs the table, and writes what came of it.
import cli
import file_details
import io
import system
import ./arm { Arm, Speed }
import ./bed { Bed }
import ./failure { Failure }
import ./inputs { Input, read_drawings }
import ./machine { Machine, Sand }
import ./motors { Motors, SpeedLimit }
import ./performance { perform, seconds_paused }
import ./picture
import ./planner
import ./report
import ./step_file

type Files = List<cli.File> where it.size > 0

// Draws line drawings on a simulated sand table.
data Options {
  drawings: Files,
  picture: cli.File?,               // save the finished table here, as a PNG
  steps: cli.File?,                 // save the motor steps here
  speed: Speed = 50,                // the ball's speed, in mm a second
  shoulder_limit: SpeedLimit = 90,  // in degrees a second
  elbow_limit: SpeedLimit = 120,    // in degrees a second
}

Options is cli.Cli { drawings as "DRAWING" }

spec fn spares(output: cli.File, others: [Input]) -> Bool {
  every other in others { is_told_apart(output.path().bytes, other.path.bytes) }
}

fn refuse_to_overwrite(output: cli.File, others: [Input]) fails Failure {
  claim if succeeds { spares(output, others) }

  for other in others {
    is_same = io.is_same_file(output.path(), other.path) catch e { fail unwritable(e) }
    if is_same or output.path().display() == other.path.display() {
      fail Failure { trouble: :same_file, message: "{output.text()} would overwrite {other.name}" }
    }
  }
}

// A save puts a new file in a plain file's place, so a report that's sent to the old one is lost.
// A pipe, a device or a link to standard output is written in order instead.
fn refuse_to_lose_report(output: cli.File) fails Failure {
  found = file_details.metadata(output.path(), follow: false) catch e { fail unwritable(e) }
  if found?.kind != :file { return }

  is_report = io.is_same_file(output.path(), "/dev/stdout") catch e { fail unwritable(e) }
  if is_report {
    fail Failure { trouble: :same_file, message: "{output.text()} would overwrite the report" }
  }
}

fn unwritable(error: io.Error) -> Failure { Failure { trouble: :unwritable, message: "{error}" } }

fn check_outputs(options: Options, inputs: [Input]) fails Failure {
  claim if succeeds and options.steps is some(file) { spares(file, inputs) }
  claim if succeeds and options.picture is some(file) { spares(file, inputs) }

  if options.steps is some(steps) {
    refuse_to_overwrite(steps, inputs)
    refuse_to_lose_report(steps)
  }

  if options.picture is some(file) {
    refuse_to_overwrite(file, inputs)
    refuse_to_lose_report(file)
    if options.steps is some(steps) { refuse_to_overwrite(file, [Input(steps)]) }
  }
}

// Nothing but the ball moves the sand, and nothing levels it once the machine is made.
claim never uses Bed.press except [Machine.new, Sand.drag_ball]
claim never uses Bed.flat except [Machine.new]

// So the claims on `run` cover every pulse, and every file that's written.
claim never uses Motors.pulse except [run]
claim never uses files except [files.read, io.save_or_print]
claim never uses io.save_or_print except [run]

spec fn is_told_apart(output: [u8], input: [u8]) -> Bool {
  any io.is_same_file(first, second) returned false {
    first.bytes == output and second.bytes == input
  }
}

// Nothing is saved until every drawing has been accepted, and never over an SVG that was read.
claim before io.save_or_print(_, _) { read_drawings returned _ }

claim before io.save_or_print(output, _) {
  if output is some(path) {
    every io.read(input, _) returned _ { is_told_apart(path.bytes, input.bytes) }
  }
}

spec fn is_every_pulse_recorded() -> Bool {
  after Motors.pulse(_, _, _, _) returned _ { step_file.Listing.record called }
}

// Nothing else sends the ball anywhere, or stops it.
claim never uses Machine.follow except [perform]
claim never uses Machine.pause except [perform]

fn run(options: Options) fails Failure {
  // There's one plan. The ball follows it, and the report that's printed is about it.
  claim planner.plan.calls.size <= 1
  claim before perform(_, stages, _) {
    any planner.plan(_) returned plan { identical(stages, plan.stages) }
  }

  claim before report.text(reported, _, _) {
    any planner.plan(_) returned plan { identical(reported, plan.visits()) }
  }

  claim before report.text(_, microseconds, _) {
    any planner.plan(_) returned plan { microseconds >= 1_000_000 * seconds_paused(plan.stages) }
  }

  claim before report.text(_, _, listed) {
    any perform(_, _, _) returned found { identical(listed, found) }
  }

  claim before io.write_stdout(printed) {
    last report.text(_, _, _) returned text and printed == text.bytes
  }

  claim if succeeds { perform.calls.size == 1 and io.write_stdout returned _ }

  // There's one bed.
  claim Machine.new.calls.size <= 1

  // Every pulse comes from one pair of motors, which has the maker's limits.
  claim Motors.new.calls.size <= 1
  claim before Motors.pulse(motors, _, _, _) {
    motors.has_limits(options.shoulder_limit, options.elbow_limit)
  }

  // The steps file is given just those pulses: each once, before the ball or a motor moves on.
  claim before step_file.Listing.record(_, recorded) {
    not is_every_pulse_recorded()
      and last Motors.pulse(_, _, _, _) returned pulse
      and recorded == pulse
  }

  claim before Motors.pulse(_, _, _, _) { options.steps is none or is_every_pulse_recorded() }
  claim before Sand.drag_ball(_, _, _) { options.steps is none or is_every_pulse_recorded() }

  var inputs = List<Input>()
  items = read_drawings(options.drawings, edit inputs)
  check_outputs(options, inputs)

  plan = planner.plan(items)
  var machine = Machine(Arm(options.speed, options.shoulder_limit, options.elbow_limit))
  var faint_strokes = List<Text>()
  if options.steps is some(file) {
    io.save_or_print(file.path(), add => {
      step_file.write(add, record => faint_strokes = perform(edit machine, plan.stages, record))
    }) catch e {
      fail unwritable(e)
    }
  } else {
    faint_strokes = perform(edit machine, plan.stages, _ => {})
  }

  if options.picture is some(file) {
    check_outputs(options, inputs)  // Two names for one new file can only be told once it exists.
    png = picture.render(machine.sand.bed, machine.sand.ball)
    io.save_or_print(file.path(), add => add(png)) catch e { fail unwritable(e) }
  }

  text = report.text(plan.visits(), machine.arm.motors.now, faint_strokes)
  io.write_stdout(text) catch e { fail unwritable(e) }
}

fn main() -> u8 {
  options = cli.read<Options>("sand") catch e { return cli.report(e) }
  run(options) catch failure {
    return io.report(failure.trouble.exit_code, "sand: {system.unquoted_line(failure.message)}")
  }

  0
}
