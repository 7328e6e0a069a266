// Reads numbers as SVG writes them, which may be with nothing between, as in `1-2.5.5`.
import scan { Scanner }

const digits = ascii_set("0123456789")

// Returns none if there's no number next, or it's too large.
pub fn read(edit input: Scanner) -> F64? {
  _ = input.skip_to_token()
  start = input.offset()
  skip_sign(edit input)
  input.skip_while(digits)
  if input.eat(".") { input.skip_while(digits) }
  if input.eat("e") or input.eat("E") {
    skip_sign(edit input)
    input.skip_while(digits)
  }

  input.text_since(start).to_float()
}

fn skip_sign(edit input: Scanner) { _ = input.eat("+") or input.eat("-") }

// Returns whether a list of numbers goes on, and skips the comma if there's one.
pub fn has_more(edit input: Scanner) -> Bool {
  input.eat_token(",") or input.skip_to_token() is some('0'..='9' | '.' | '+' | '-')
}

// Reads a text that's all numbers.
pub fn list(text: Str) -> List<F64>? {
  if text.is_blank() { return [] }
  var input = scan.new(text)
  var found: List<F64> = [try read(edit input)]
  while has_more(edit input) { found.push(try read(edit input)) }
  if input.is_at_end() { found } else { none }
}

expect list(" 1-2.5.5e1,+3 , 4.E-1\n") == [1.0, -2.5, 5.0, 3.0, 0.4] and list(" ") == []
expect ["1,", ",1", "1,,2", "1e", "1e999", ".", "-", "1 x", "nan"].all(text => list(text) is none)
