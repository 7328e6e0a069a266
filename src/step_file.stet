// The motor steps as text: a heading, and then a line for each pulse.
import ./motors { Pulse, Step }

const batch_size = 1 << 16

const heading = "microseconds shoulder elbow\n"

spec fn line_for(pulse: Pulse) -> [u8] { "{pulse.time} {pulse.shoulder} {pulse.elbow}\n".bytes }

// `sent` is the text of the batches before this one.
type Listing {
  batch: List<u8>,
  sent: ProofOnly<List<u8>> = proof_only([]),
  pulses: ProofOnly<List<Pulse>> = proof_only([]),
}
  // Wherever the batches end, the text is exactly that of the pulses.
  claim @sent + @batch == heading.bytes + @pulses.flat_map(pulse => line_for(pulse))

// Calls `run` with a function that records a pulse, and passes the text to `add` in batches.
pub fn write<E>(add: fn([u8]) fails E, run: fn(fn(Pulse) fails E) fails E) {
  var listing = Listing { batch: copy heading.bytes }
  run(pulse => {
    listing.record(pulse)
    if listing.batch.size >= batch_size { listing.send(add) }
  })

  listing.send(add)
}

fn Listing.record(edit self, pulse: Pulse) {
  claim @pulses == old @pulses + [pulse]

  @batch.extend_number(pulse.time, 10)
  add_step(edit @batch, pulse.shoulder)
  add_step(edit @batch, pulse.elbow)
  @batch.push('\n')
  @pulses = proof_only(@pulses + [pulse])
}

fn Listing.send<E>(edit self, add: fn([u8]) fails E) {
  claim @pulses == old @pulses

  add(@batch)
  @sent = proof_only(@sent + @batch)
  @batch.clear()
}

fn add_step(edit text: List<u8>, step: Step) {
  claim text == old text + " {step}".bytes

  text.push(' ')
  if step < 0 { text.push('-') }
  text.push(if step == 0 { '0' } else { '1' })
}

test "every pulse is written once, across batches" {
  pulses = List.filled_by(10_000, i => Pulse { time: i * 7, shoulder: i % 3 - 1, elbow: 1 - i % 2 })
  var written = List<u8>()
  write(batch => written.extend(batch), record => for pulse in pulses { record(pulse) })
  lines = pulses.map(pulse => "{pulse.time} {pulse.shoulder} {pulse.elbow}\n")
  expect written == concat(["microseconds shoulder elbow\n", lines.join("")])
}
