// The counter's readings, which give a voice a new table or count against it.
part of board

const failures_to_retire = 3

// One reading that a calibration is waiting for.
pub data Probe {
  voice: Size,
  stamp: Int,  // tells this calibration from the voice's earlier ones
  note: Int,
  control: Control,
  attempt: Int,  // tells this reading from the note's earlier ones
}

// What the counter should be measuring now.
pub fn Board.probe(self) -> Probe? {
  claim (result is none) == not @voices.any(voice => voice.is_calibrating())
  claim if result is some(probe) { @is_waiting_for(probe) }

  for index, voice in @voices {
    :calibrating(calibration) = voice.activity else continue
    return Probe {
      voice: index,
      stamp: voice.stamp,
      note: calibration.note(),
      control: calibration.control,
      attempt: calibration.readings,
    }
  }

  none
}

// Takes the counter's reading of the voice that's being calibrated.
pub fn Board.record_reading(edit self, index: Size, reading: PitchError?) {
  require index < @voices.size and @voices[index].is_calibrating()
  claim keeps_playing(old @voices, @voices)

  // A finished calibration's table is installed whole. After any other reading, the old one stays.
  claim if (old @voices)[index].activity is :calibrating(calibration) {
    @voices[index].corrections == match calibration.after(reading) {
      :finished(found) => found
      :measuring(_) | :failed(_) => (old @voices)[index].corrections
    }
  }

  // The tuned warmth changes along with the table, to the warmth at which its calibration began.
  claim if (old @voices)[index].activity is :calibrating(calibration) {
    if calibration.after(reading) is :finished(_) {
      @voices[index].tuned_warmth == calibration.warmth
    } else {
      @voices[index].tuned_warmth == (old @voices)[index].tuned_warmth
    }
  }

  // The reading joins that voice's calibration, and no table goes in unless it was read in tune.
  claim every i, was in old @voices { i == index or identical(@voices[i], was) }
  claim if (old @voices)[index].activity is :calibrating(calibration) {
    if @voices[index].activity is :calibrating(next) {
      next.history == calibration.history_after(reading) and next.warmth == calibration.warmth
    } else {
      @voices[index].outcome is :failed(_)
        or was_read_in_tune(@voices[index].corrections, calibration.history_after(reading))
    }
  }

  // A finished calibration settles its request, so only going stale can bring on another.
  claim if (old @voices)[index].activity is :calibrating(calibration) {
    if calibration.after(reading) is :finished(_) { not @voices[index].is_requested }
  }

  // Every success is counted, even one that finds the same table again.
  claim if (old @voices)[index].activity is :calibrating(calibration) {
    @successes == old @successes + if calibration.after(reading) is :finished(_) { 1 } else { 0 }
  }

  // Failures are counted since the last success, and only a calibration that fails adds one.
  claim if (old @voices)[index].activity is :calibrating(calibration) {
    @voices[index].failures == match calibration.after(reading) {
      :measuring(_) => (old @voices)[index].failures
      :finished(_) => 0
      :failed(_) => (old @voices)[index].failures + 1
    }
  }

  edit voice = @voices[index]
  :calibrating(calibration) = voice.activity else panic("the voice is being calibrated")
  match calibration.after(reading) {
    :measuring(next) => voice.activity = :calibrating(next)
    :finished(corrections) => {
      voice.corrections = corrections
      voice.tuned_warmth = calibration.warmth
      voice.outcome = :tuned
      voice.failures = 0
      voice.is_requested = false
      begin(edit voice, :silent, edit @last_stamp)
      @successes += 1
    }
    :failed(reason) => {
      voice.outcome = :failed(reason)
      voice.failures += 1
      is_hopeless = voice.failures >= failures_to_retire
      if is_hopeless { voice.is_requested = false }
      begin(edit voice, if is_hopeless { :retired } else { :silent }, edit @last_stamp)
    }
  }
}
