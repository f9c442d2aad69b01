// What the board knows about one voice.
import ./correction { CorrectionTable }
import ./pitch { Note }

// One connection. Its notes and its pedal are let go when it ends.
pub data Caller { id: Int }

pub type Activity =
  | silent
  | held(note: Note, holder: Caller)
  | sustained(note: Note)               // released, and kept by the pedal
  | fading(note: Note, ends: Duration)  // released, and heard until the board's uptime is `ends`

pub data Voice {
  activity: Activity = :silent,
  // Orders the voices by when their activities began. The clock could give two the same time.
  since: Int = 0,
  corrections: CorrectionTable,
}

// The note that can be heard, if there is one.
pub fn Voice.note(self) -> Note? {
  match @activity {
    :held(note, _) | :sustained(note) | :fading(note, _) => note
    :silent => none
  }
}

pub fn Voice.is_sounding(self) -> Bool { @note() is not none }

pub fn Voice.is_holding(self, note: Note) -> Bool { @activity is :held(held, _) and held == note }

// Ranks the harm done by playing `note` on this voice. A new note goes where it's least.
pub fn Voice.cost_to_take(self, note: Note) -> Int {
  if @note() == note { return 0 }
  match @activity {
    :silent => 1
    :fading(_, _) => 2
    :sustained(_) => 3
    :held(_, _) => 4
  }
}
