// The command: reads the drawings, and says what's in them.
import cli
import io
import system
import ./drawing { Drawing }

type Files = List<cli.File> where it.size > 0

// Draws line drawings on a simulated sand table.
data Options { drawings: Files }

Options is cli.Cli { drawings as "DRAWING" }

table Trouble | exit_code: u8 {
  bad_drawing | 1
  unreadable  | 2
  unwritable  | 3
}

data Failure { trouble: Trouble, message: Text }

fn read_drawings(files: [cli.File]) -> List<Drawing> fails Failure {
  var drawings = List<Drawing>()
  for file in files {
    text = io.read_text(file.path()) catch e {
      fail Failure { trouble: :unreadable, message: "{e}" }
    }

    drawings.push(drawing.parse(file.text(), text) catch mistake {
      fail Failure { trouble: :bad_drawing, message: "{mistake.source}: {mistake.problem.message}" }
    })
  }

  drawings
}

fn run(options: Options) fails Failure {
  drawings = read_drawings(options.drawings)
  strokes = drawings.sum(each_drawing => each_drawing.strokes.size)
  io.write_stdout("{strokes.with_noun("stroke", "strokes")}\n") catch e {
    fail Failure { trouble: :unwritable, message: "the report was lost: {e}" }
  }
}

fn main() -> u8 {
  options = cli.read<Options>("sand") catch e { return cli.report(e) }
  run(options) catch failure {
    return io.report(failure.trouble.exit_code, "sand: {system.unquoted_line(failure.message)}")
  }

  0
}
