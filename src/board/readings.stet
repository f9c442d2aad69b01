// The counter's readings, which give a voice a new table or count against it.
part of board

const failures_to_retire = 3

// One reading that a calibration is waiting for.
pub data Probe {
  voice: Size,
  stamp: Int,  // tells this calibration from the voice's earlier ones
  note: Int,
  control: Control,
  attempt: Int,  // tells this reading from the note's earlier ones
}

// What the counter should be measuring now.
pub fn Board.probe(self) -> Probe? {
  claim (result is none) == not @voices.any(voice => voice.is_calibrating())
  claim if result is some(probe) { @is_waiting_for(probe) }

  for index, voice in @voices {
    :calibrating(calibration) = voice.activity else continue
    return Probe {
      voice: index,
      stamp: voice.stamp,
      note: calibration.note(),
      control: calibration.control,
      attempt: calibration.readings,
    }
  }

  none
}

// Takes the counter's reading of the voice that's being calibrated.
pub fn Board.record_reading(edit self, index: Size, reading: PitchError?) {
  require index < @voices.size and @voices[index].is_calibrating()
  claim keeps_playing(old @voices, @voices)
  claim every i, was in old @voices { i == index or identical(@voices[i], was) }

  // The reading joins that voice's calibration, and no table goes in unless it was read in tune.
  claim if (old @voices)[index].activity is :calibrating(calibration) {
    now = @voices[index]
    if now.activity is :calibrating(next) {
      next.history == calibration.history_after(reading) and next.warmth == calibration.warmth
    } else {
      now.outcome is :failed(_)
        or was_read_in_tune(now.corrections, calibration.history_after(reading))
    }
  }

  // A success installs its whole table, with the warmth at which it began. It clears the failures,
  // settles any request, and is counted even if it found the same table again. Any other reading
  // leaves the old table, and only counts against the voice if the calibration fails.
  claim if (old @voices)[index].activity is :calibrating(calibration) {
    was = (old @voices)[index]
    now = @voices[index]
    progress = calibration.after(reading)
    if progress is :finished(found) {
      now.corrections == found
        and now.tuned_warmth == calibration.warmth
        and now.failures == 0
        and not now.is_requested
        and @successes == old @successes + 1
    } else {
      now.corrections == was.corrections
        and now.tuned_warmth == was.tuned_warmth
        and now.failures == was.failures + (if progress is :failed(_) { 1 } else { 0 })
        and @successes == old @successes
    }
  }

  edit voice = @voices[index]
  :calibrating(calibration) = voice.activity else panic("the voice is being calibrated")
  match calibration.after(reading) {
    :measuring(next) => voice.activity = :calibrating(next)
    :finished(corrections) => {
      voice.corrections = corrections
      voice.tuned_warmth = calibration.warmth
      voice.outcome = :tuned
      voice.failures = 0
      voice.is_requested = false
      begin(edit voice, :silent, edit @last_stamp)
      @successes += 1
    }
    :failed(reason) => {
      voice.outcome = :failed(reason)
      voice.failures += 1
      is_hopeless = voice.failures >= failures_to_retire
      if is_hopeless { voice.is_requested = false }
      begin(edit voice, if is_hopeless { :retired } else { :silent }, edit @last_stamp)
    }
  }
}
