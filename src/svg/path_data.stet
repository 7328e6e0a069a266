// Reads the `d` attribute of a path.
import scan { Scanner }
import ../geometry { Point, center, point }
import ./numbers
import ./outline { Bend, Outline, Piece, arc_between }
import ./refusal { Cause }

// A smooth curve mirrors the last control point of the piece before, if that's of its own kind.
type Control = no_control | cubic(Point) | quadratic(Point)

type Pen {
  input: Scanner,
  at: Point = center,
  origin: Point = center,  // what the numbers that are being read are measured from
  control: Control = :no_control,
  is_after_close: Bool = false,
  pieces: List<Piece> = [],
  outlines: List<Outline> = [],
}

// Returns each subpath that's more than a move.
pub fn parse(text: Str) -> List<Outline> fails Cause {
  if text.trim() == "none" { return [] }
  var pen = Pen { input: scan.new(text) }
  if pen.input.skip_to_token() is some(first) and first is not 'M' | 'm' { fail Cause.bad_path }
  while pen.input.skip_to_token() is not none {
    letter = pen.input.next() else panic("there's a token")
    pen.follow(letter)
  }

  pen.end_subpath()
  pen.outlines
}

// A command repeats while there are numbers, and a move goes on as a line.
fn Pen.follow(edit self, letter: Char) fails Cause {
  var command = letter.lower_ascii()
  is_relative = command == letter
  if command == 'z' { return @close() }
  @is_after_close = false
  loop {
    @origin = if is_relative { @at } else { center }
    @read_command(command)
    if not numbers.has_more(edit @input) { return }
    if command == 'm' { command = 'l' }
  }
}

fn Pen.read_command(edit self, command: Char) fails Cause {
  before = replace(edit @control, :no_control)
  match command {
    'm' => {
      @end_subpath()
      @at = @first_point()
    }
    'l' => @draw(:straight, @first_point())
    'h' => @draw(:straight, point(@origin.x + @first_number(), @at.y))
    'v' => @draw(:straight, point(@at.x, @origin.y + @first_number()))
    'c' => {
      first = @first_point()
      @read_cubic(first, @next_point())
    }
    's' => {
      first = if before is :cubic(last) { @mirrored(last) } else { @at }
      @read_cubic(first, @first_point())
    }
    'q' => {
      control = @first_point()
      @draw_quadratic(control, @next_point())
    }
    't' => {
      control = if before is :quadratic(last) { @mirrored(last) } else { @at }
      @draw_quadratic(control, @first_point())
    }
    'a' => @read_arc()
    else => fail Cause.bad_path
  }
}

fn Pen.mirrored(self, control: Point) -> Point { @at + (@at - control) }

fn Pen.read_cubic(edit self, first: Point, second: Point) fails Cause {
  @draw(:cubic(first, second), @next_point())
  @control = :cubic(second)
}

fn Pen.draw_quadratic(edit self, control: Point, to: Point) {
  @draw(:cubic(@at.mix(control, 2.0 / 3.0), to.mix(control, 2.0 / 3.0)), to)
  @control = :quadratic(control)
}

fn Pen.read_arc(edit self) fails Cause {
  radii = point(@first_number(), @next_number())
  tilt = @next_number()
  is_large = @next_flag()
  is_clockwise = @next_flag()
  to = @next_point()
  @draw(arc_between(@at, to, radii, tilt, is_large, is_clockwise), to)
}

fn Pen.draw(edit self, bend: Bend, to: Point) {
  @pieces.push(Piece { from: @at, bend, to })
  @at = to
}

fn Pen.close(edit self) {
  if not @is_after_close { @draw(:straight, @pieces.first()?.from else @at) }
  @end_subpath()
  @control = :no_control
  @is_after_close = true
}

fn Pen.end_subpath(edit self) {
  if not @pieces.is_empty() { @outlines.push(replace(edit @pieces, [])) }
}

// No comma may come before a command's first number, and one may before any other.
fn Pen.first_number(edit self) -> F64 fails Cause {
  numbers.read(edit @input) else fail Cause.bad_path
}

fn Pen.next_number(edit self) -> F64 fails Cause {
  _ = @input.eat_token(",")
  @first_number()
}

fn Pen.first_point(edit self) -> Point fails Cause {
  point(@first_number(), @next_number()) + @origin
}

fn Pen.next_point(edit self) -> Point fails Cause {
  _ = @input.eat_token(",")
  @first_point()
}

// A flag is one digit, which may touch the next number.
fn Pen.next_flag(edit self) -> Bool fails Cause {
  _ = @input.eat_token(",")
  if @input.eat_token("0") { return false }
  if @input.eat_token("1") { return true }
  fail Cause.bad_path
}
