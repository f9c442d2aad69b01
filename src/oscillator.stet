// A simulated analog oscillator. The firmware never sees these numbers, and has to measure them.
import random
import ./pitch { Control }

const pivot_note = 60.0  // where an error of scale makes no difference

// Callers can break an oscillator, to see how their editor copes.
pub table Condition | code: u8 {
  healthy           | 0
  dead              | 1  // it doesn't run
  stuck             | 2  // it plays middle C, whatever the control number
  unstable          | 3  // it jumps about, by up to half a semitone
}

pub type Oscillator {
  pub condition: Condition = :healthy,
  noise_seed: u64,
  offset: F64,         // semitones, when it's cold
  offset_drift: F64,   // what warming up adds to that
  scale: F64,          // octaves played for each octave asked for, when it's cold
  scale_drift: F64,    // what warming up adds to that
  reset_seconds: F64,  // the capacitor's discharge, which lengthens each cycle and flattens the top
}

// Picks an oscillator's parts from within their tolerances.
pub fn Oscillator.new(edit rng: random.Rng) -> Oscillator {
  Oscillator {
    offset: spread(edit rng, 0.4),
    offset_drift: 0.15 + spread(edit rng, 0.1),
    scale: 1.0 + spread(edit rng, 0.01),
    scale_drift: spread(edit rng, 0.002),
    reset_seconds: 1.0e-6 + spread(edit rng, 0.5e-6),
    noise_seed: rng.next(),
  }
}

fn spread(edit rng: random.Rng, limit: F64) -> F64 { (2.0 * rng.float() - 1.0) * limit }

// In hertz, or none if it isn't running. `warmth` goes from 0 at power-on toward 1.
pub fn Oscillator.frequency(self, control: Control, warmth: F64, uptime: Duration) -> F64? {
  input = match @condition {
    :healthy => pitch.ideal_note(control)
    :dead => return none
    :stuck => pivot_note
    :unstable => pitch.ideal_note(control) + @noise(uptime)
  }

  scale = @scale + @scale_drift * warmth
  offset = @offset + @offset_drift * warmth
  note = pivot_note + (input - pivot_note) * scale + offset
  1.0 / (1.0 / pitch.hertz(note) + @reset_seconds)
}

// This depends only on the time, so that looking at a voice doesn't change what it does next.
fn Oscillator.noise(self, uptime: Duration) -> F64 {
  var rng = random.stream(@noise_seed, uptime.ms())
  spread(edit rng, 0.5)
}
