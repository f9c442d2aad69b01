// The board's one frequency counter. It counts a crystal's ticks during whole cycles of an
// oscillator, so a reading takes time and is only as exact as one tick.
import ./pitch { PitchError }

const crystal_hertz = 2_000_000.0
const min_gate_seconds = 0.01
const timeout = 500ms

// `error` is none if the cycles didn't arrive in time.
pub data Reading { error: PitchError?, takes: Duration }

// Measures an oscillator that should be playing `note`. `frequency` is none if it isn't running.
pub fn measure(frequency: F64?, note: Int) -> Reading {
  timed_out = Reading { error: none, takes: timeout }
  cycles = (pitch.hertz(F64(note)) * min_gate_seconds).ceil()
  seconds = cycles / (frequency else return timed_out)
  if seconds > timeout.float_seconds() { return timed_out }

  ticks = (seconds * crystal_hertz).ceil()
  Reading {
    error: pitch.error(cycles * crystal_hertz / ticks, note),
    takes: Duration.from_float_seconds(seconds) else panic("it's within the timeout"),
  }
}

test "a reading is within a tenth of a cent" {
  note = each(0..133)
  error = measure(pitch.hertz(F64(note) + 0.25), note).error else panic("it timed out")
  expect (error - 25 * pitch.cent).abs() <= 10
}

expect measure(8.0, 0).takes == 125ms
expect measure(1.0, 0) == Reading { error: none, takes: 500ms }
expect measure(none, 60) == Reading { error: none, takes: 500ms }
