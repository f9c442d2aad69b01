// Notes, pitches, and the control numbers that ask an oscillator for them.

// A MIDI note number. Middle C is 60, and 69 is the A at 440 Hz.
pub type Note = Int where 0 <= it <= 127

// The input of a voice's 16-bit digital-to-analog converter.
pub type Control = Int where 0 <= it <= 65_535

// How sharp a pitch is, in hundredths of a cent. A flat pitch has a negative error.
pub type PitchError = Int

pub const cent = 100
pub const semitone = 100 * cent
pub const controls_per_semitone = 400

// This leaves room for corrections at both ends of the keyboard.
const lowest_note_control = 16 * controls_per_semitone

// The control number at which a perfect oscillator would play a note.
pub fn ideal_control(note: Int) -> Control { lowest_note_control + note * controls_per_semitone }

// The note that a perfect oscillator would play, with its fraction.
pub fn ideal_note(control: Control) -> F64 {
  F64(control - lowest_note_control) / F64(controls_per_semitone)
}

pub fn hertz(note: F64) -> F64 { 440.0 * ((note - 69.0) / 12.0).exp2() }

pub fn error(frequency: F64, note: Int) -> PitchError {
  octaves = (frequency / hertz(F64(note))).log2()
  (octaves * F64(12 * semitone)).round().to_int() else panic("a frequency is positive and finite")
}

expect hertz(57.0) == 220.0
expect ideal_note(ideal_control(60)) == 60.0
expect error(440.0, 69) == 0
expect error(441.0, 69) == 393
expect error(220.0, 69) == -1200 * cent
