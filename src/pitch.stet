// Notes and pitches.

// A MIDI note number. Middle C is 60, and 69 is the A at 440 Hz.
pub type Note = Int where 0 <= it <= 127
