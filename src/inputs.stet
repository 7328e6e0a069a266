// Reads the maker's files, and lists them so that no output replaces one.
import cli
import io
import system
import ./drawing { Item }
import ./failure { Failure }
import ./svg/artwork { Artwork }

// A file that no output may replace, with its name as the maker typed it.
pub data Input { path: Path, name: Text }

pub fn Input.new(file: cli.File) -> Input { Input { path: file.path(), name: file.text() } }

spec fn has_every_svg(inputs: [Input]) -> Bool {
  every io.read(path, _) returned _ {
    any input in inputs { input.path.bytes == path.bytes }
  }
}

// Adds to `inputs` each file that it reads.
pub fn read_drawings(files: [cli.File], edit inputs: List<Input>) -> List<Item> fails Failure {
  claim if succeeds { has_every_svg(inputs) }

  var items = List<Item>()
  for file in files {
    invariant has_every_svg(inputs)

    input = Input(file)
    inputs.push(input)
    if input.name.lower_ascii().ends_with(".svg") {
      items.push(drawing.from_artwork(input.name, read_artwork(input)))
      continue
    }

    text = io.read_text(input.path) catch e {
      fail Failure { trouble: :unreadable, message: "{e}" }
    }

    items.append(
      drawing.from_text(input.name, text, (source, name) => {
        placed = Input { path: beside(file, name), name }
        inputs.push(placed)
        read_artwork(placed, svg_line: source)
      }) catch drawing.Mistake(mistake) {
        fail Failure {
          trouble: :bad_drawing,
          message: "{mistake.source}: {mistake.problem.message}",
        }
      }
    )
  }

  items
}

// The maker's artwork may be anywhere, so the name can lead out of the drawing's folder.
fn beside(file: cli.File, name: Str) -> Path {
  "{file.setting().parent_folder().join_path(system.any_setting(name))}"
}

// `svg_line` is the source of the line that places the artwork, unless it's a drawing by itself.
fn read_artwork(input: Input, svg_line: Str? = none) -> Artwork fails Failure {
  bytes = io.read(input.path) catch e {
    error = io.Error { ..e, path: input.name }
    message = if svg_line is some(source) { "{source}: {error}" } else { "{error}" }
    fail Failure { trouble: :unreadable, message }
  }

  artwork.read(bytes) catch refusal {
    fail Failure { trouble: :bad_drawing, message: refusal.message(input.name) }
  }
}
