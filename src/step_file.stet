// The motor steps as text: a heading, and then a line for each pulse.
import ./motors { Pulse, Step }

const batch_size = 1 << 16

// Calls `run` with a function that records a pulse, and passes the text to `add` in batches.
pub fn write<E>(add: fn([u8]) fails E, run: fn(fn(Pulse) fails E) fails E) {
  var text = copy "microseconds shoulder elbow\n".bytes
  run(pulse => {
    text.extend_number(pulse.time, 10)
    add_step(edit text, pulse.shoulder)
    add_step(edit text, pulse.elbow)
    text.push('\n')
    if text.size >= batch_size {
      add(text)
      text.clear()
    }
  })

  add(text)
}

fn add_step(edit text: List<u8>, step: Step) {
  text.push(' ')
  if step < 0 { text.push('-') }
  text.push(if step == 0 { '0' } else { '1' })
}

test "every pulse is written once, across batches" {
  pulses = List.filled_by(10_000, i => Pulse { time: i * 7, shoulder: i % 3 - 1, elbow: 1 - i % 2 })
  var written = List<u8>()
  write(batch => written.extend(batch), record => for pulse in pulses { record(pulse) })
  lines = pulses.map(pulse => "{pulse.time} {pulse.shoulder} {pulse.elbow}\n")
  expect written == concat(["microseconds shoulder elbow\n", lines.join("")])
}
