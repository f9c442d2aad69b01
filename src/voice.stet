// What the board knows about one voice.
import ./calibration { Calibration, Failure }
import ./correction { CorrectionTable }
import ./holders { Caller, Holders }
import ./pitch { Note }
import ./upkeep { Percent, Upkeep }

pub type Activity =
  | silent
  | held(note: Note, holders: Holders)
  | sustained(note: Note)               // released, and kept by the pedal
  | fading(note: Note, ends: Duration)  // released, and heard until the board's uptime is `ends`
  | calibrating(Calibration)
  | retired

// How a voice's latest calibration ended.
pub type Outcome = untried | tuned | interrupted | failed(Failure)

pub data Voice {
  activity: Activity = :silent,
  // Orders the voices by when each one's key last moved, it fell silent or its calibration began.
  // Lifting the pedal doesn't change it. No two calibrations have the same stamp, so it also tells
  // one from the next. It's a count, because the clock could give two voices the same time.
  stamp: Int = 0,
  corrections: CorrectionTable,
  tuned_warmth: Percent? = none,  // at which the calibration that made its table began
  is_requested: Bool = false,     // a caller's request for tuning stands
  outcome: Outcome = :untried,
  failures: Size = 0,  // calibrations that have failed since one last succeeded
}

// The note that can be heard, if there is one.
pub fn Voice.note(self) -> Note? {
  // The board's claims rest on this meaning of "sounding".
  claim (result is not none) == (@activity is :held(_, _) | :sustained(_) | :fading(_, _))

  match @activity {
    :held(note, _) | :sustained(note) | :fading(note, _) => note
    :silent | :calibrating(_) | :retired => none
  }
}

pub fn Voice.is_sounding(self) -> Bool { @note() is not none }

pub fn Voice.is_holding(self, note: Note) -> Bool { @activity is :held(held, _) and held == note }

pub spec fn Voice.is_held_by(self, caller: Caller) -> Bool {
  @activity is :held(_, holders) and holders.has(caller)
}

pub fn Voice.is_held_or_sustained(self) -> Bool { @activity is :held(_, _) | :sustained(_) }

pub fn Voice.is_fading(self) -> Bool { @activity is :fading(_, _) }

pub fn Voice.is_calibrating(self) -> Bool { @activity is :calibrating(_) }

pub fn Voice.is_retired(self) -> Bool { @activity is :retired }

fn Voice.is_stale(self, upkeep: Upkeep) -> Bool {
  if not upkeep.is_on() or @is_retired() { return false }
  tuned_warmth = @tuned_warmth else return true
  @failures > 0 or upkeep.warmth - tuned_warmth >= upkeep.step
}

pub fn Voice.needs_tuning(self, upkeep: Upkeep) -> Bool {
  // The board's claims rest on this meaning of "needs tuning".
  claim if upkeep.step == 0 or @activity is :retired {
    result == @is_requested
  } else if @failures == 0
      and @tuned_warmth is some(tuned)
      and upkeep.warmth < tuned + upkeep.step {
    result == @is_requested
  } else {
    result
  }

  @is_requested or @is_stale(upkeep)
}

pub fn Voice.is_ready_to_tune(self, upkeep: Upkeep) -> Bool {
  @activity is :silent and @needs_tuning(upkeep)
}

pub fn Voice.is_fading_to_tune(self, upkeep: Upkeep) -> Bool {
  @is_fading() and @needs_tuning(upkeep)
}

// Of the voices that pass the test, finds the one with the earliest stamp.
pub fn first_by_stamp(voices: [Voice], passes: fn(Voice) -> Bool) -> Int? {
  index = try voices.find_min_by(voice => (not passes(voice), voice.stamp))
  if passes(voices[index]) { index } else { none }
}
