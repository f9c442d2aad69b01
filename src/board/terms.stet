// The terms that the board's claims use. They check the code, so they're kept apart from it, and
// none of them is ever built into the program.
part of board

// --- Notes ---

// Whatever could be heard before goes on, from the same table.
pub spec fn keeps_playing(before: [Voice], after: [Voice]) -> Bool {
  after.size == before.size and every i, was in before {
    if was.is_sounding() {
      after[i].activity == was.activity and after[i].corrections == was.corrections
    }
  }
}

// The note is held by the caller, by whoever was holding it there already, and by nobody else.
pub spec fn was_pressed(was: Voice, now: Voice, note: Note, caller: Caller) -> Bool {
  now.is_holding(note) and every other: Caller {
    now.is_held_by(other) == (other == caller or (was.is_holding(note) and was.is_held_by(other)))
  }
}

// No voice but the one at `index` is touched, except that one where the note was fading falls
// silent.
spec fn leaves_others_alone(before: [Voice], after: [Voice], note: Note, index: Int) -> Bool {
  after.size == before.size and every i, was in before {
    if i != index and not identical(after[i], was) {
      was.is_fading() and was.note() == note and after[i].activity is :silent
    }
  }
}

// A key or the pedal is keeping another note on this voice, or this note on another voice.
pub spec fn is_busy(voices: [Voice], note: Note, index: Int) -> Bool {
  any i, voice in voices {
    voice.activity is :held(_, _) | :sustained(_)
      and if i == index { voice.note() != note } else { voice.note() == note }
  }
}

// A good voice has no failures, and doesn't need tuning.
spec fn is_silent_and_good(voice: Voice, upkeep: Upkeep) -> Bool {
  voice.activity is :silent and voice.failures == 0 and not voice.needs_tuning(upkeep)
}

// The counter is free, and of the fading voices that need tuning, this one's key came up first.
spec fn is_next_to_tune(voices: [Voice], index: Int, upkeep: Upkeep) -> Bool {
  0 <= index < voices.size
    and voices[index].is_fading()
    and voices[index].needs_tuning(upkeep)
    and every i, other in voices {
      not other.is_calibrating()
        and if i != index and other.is_fading() and other.needs_tuning(upkeep) {
          other.stamp > voices[index].stamp
        }
    }
}

// What becomes of a note whose key is up.
spec fn is_let_go(activity: Activity, note: Note, pedal: Holders?, fade_end: Duration) -> Bool {
  activity == if pedal is none { :fading(note, fade_end) } else { :sustained(note) }
}

// --- The pedal, and callers who leave ---

spec fn has_pedal(pedal: Holders?, caller: Caller) -> Bool {
  pedal is some(holders) and holders.has(caller)
}

// The pedal is held by the caller, by whoever was holding it already, and by nobody else.
pub spec fn has_joined_pedal(was: Holders?, now: Holders?, caller: Caller) -> Bool {
  every other: Caller {
    has_pedal(now, other) == (other == caller or has_pedal(was, other))
  }
}

// A held note is let go if the caller was its only holder. Otherwise the rest go on holding it, and
// it keeps its place in the order of cutting off.
spec fn was_left(
  was: Voice,
  now: Voice,
  caller: Caller,
  pedal: Holders?,
  fade_end: Duration,
) -> Bool {
  :held(note, _) = was.activity else return true
  if any other: Caller { other != caller and was.is_held_by(other) } {
    now.is_holding(note) and now.stamp == was.stamp and every other: Caller {
      now.is_held_by(other) == (other != caller and was.is_held_by(other))
    }
  } else {
    is_let_go(now.activity, note, pedal, fade_end)
  }
}

// --- Tuning ---

// No calibration has touched the voice.
spec fn is_as_new(voice: Voice) -> Bool {
  voice.activity is not :calibrating(_) | :retired
    and voice.outcome is :untried
    and voice.failures == 0
    and voice.tuned_warmth is none
    and voice.corrections == CorrectionTable.untuned()
}

// The probe is of the reading that the voice's present calibration needs next.
pub spec fn Board.is_waiting_for(self, probe: Probe) -> Bool {
  probe.voice < @voices.size
    and @voices[probe.voice].stamp == probe.stamp
    and @voices[probe.voice].activity is :calibrating(calibration)
    and calibration.note() == probe.note
    and calibration.control == probe.control
    and calibration.readings == probe.attempt
}
