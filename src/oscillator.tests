fn made_from(seed: Int) -> Oscillator {
  var rng = random.new(seed)
  Oscillator(edit rng)
}

fn Oscillator.hertz(self, control: Control, warmth: F64) -> F64 {
  @frequency(control, warmth, 0s) else panic("a healthy oscillator runs")
}

fn Oscillator.error(self, note: Int, warmth: F64) -> Int {
  pitch.error(@hertz(pitch.ideal_control(note), warmth), note)
}

test "a higher control number gives a higher pitch" (seed: Int, a: Control, b: Control) {
  oscillator = made_from(seed)
  warmth = each(0.0, 1.0)
  expect (oscillator.hertz(a, warmth) < oscillator.hertz(b, warmth)) == (a < b)
}

test "middle C drifts 5 to 25 cents sharp as it warms up" (seed: Int) {
  oscillator = made_from(seed)
  drift = oscillator.error(60, 1.0) - oscillator.error(60, 0.0)
  expect 499 <= drift <= 2501
}

test "the top octave is narrower than a low one" (seed: Int) {
  oscillator = made_from(seed)
  top = oscillator.error(127, 0.0) - oscillator.error(115, 0.0)
  low = oscillator.error(24, 0.0) - oscillator.error(12, 0.0)
  expect top < low - 4 * pitch.cent
}
