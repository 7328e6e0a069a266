// Saves the steps and the picture, and checks that doing so would lose nothing.
import cli
import file_details
import io
import ./failure { Failure }
import ./inputs { Input }
import ./motors { Pulse }
import ./step_file

pub spec fn is_told_apart(output: [u8], input: [u8]) -> Bool {
  any io.is_same_file(first, second) returned false {
    first.bytes == output and second.bytes == input
  }
}

spec fn spares(output: cli.File, others: [Input]) -> Bool {
  every other in others { is_told_apart(output.path().bytes, other.path.bytes) }
}

// Fails if an output would replace an input, the report or an earlier output.
pub fn check(outputs: [cli.File?], inputs: [Input]) fails Failure {
  claim if succeeds {
    every output in outputs {
      if output is some(file) { spares(file, inputs) }
    }
  }

  var earlier = List<Input>()
  for output in outputs {
    file = output else continue
    refuse_to_overwrite(file, inputs)
    refuse_to_lose_report(file)
    refuse_to_overwrite(file, earlier)
    earlier.push(Input(file))
  }
}

fn refuse_to_overwrite(output: cli.File, others: [Input]) fails Failure {
  claim if succeeds { spares(output, others) }

  for other in others {
    is_same = io.is_same_file(output.path(), other.path) catch e { fail unwritable(e) }
    if is_same or output.path().display() == other.path.display() {
      fail Failure { trouble: :same_file, message: "{output.text()} would overwrite {other.name}" }
    }
  }
}

// A save puts a new file in a plain file's place, so a report that's sent to the old one is lost.
// A pipe, a device or a link to standard output is written in order instead.
fn refuse_to_lose_report(output: cli.File) fails Failure {
  found = file_details.metadata(output.path(), follow: false) catch e { fail unwritable(e) }
  if found?.kind != :file { return }

  is_report = io.is_same_file(output.path(), "/dev/stdout") catch e { fail unwritable(e) }
  if is_report {
    fail Failure { trouble: :same_file, message: "{output.text()} would overwrite the report" }
  }
}

// Calls `work` with a function that records a pulse, and saves those if there's a file for them.
pub fn with_steps_saved<R>(
  steps: cli.File?,
  work: fn(fn(Pulse) fails io.Error) -> R fails io.Error,
) -> R fails Failure {
  file = steps else return work(_ => {}) catch e { fail unwritable(e) }
  var result: R? = none  // A save has no result of its own to pass this out by.
  io.save_or_print(file.path(), add => {
    step_file.write(add, record => result = work(record))
  }) catch e {
    fail unwritable(e)
  }

  result else panic("a file that's saved has been filled")
}

pub fn save(file: cli.File, bytes: [u8]) fails Failure {
  io.save_or_print(file.path(), add => add(bytes)) catch e { fail unwritable(e) }
}

pub fn print(text: Str) fails Failure {
  io.write_stdout(text) catch e { fail unwritable(e) }
}

fn unwritable(error: io.Error) -> Failure { Failure { trouble: :unwritable, message: "{error}" } }
