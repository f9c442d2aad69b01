// The board's firmware, which decides what each voice does.
part board/notes, board/pedal, board/terms

import ./calibration { Calibration, was_read_in_tune }
import ./choice
import ./correction { CorrectionTable }
import ./holders { Caller, Holders }
import ./pitch { Control, Note, PitchError }
import ./upkeep { Percent, Upkeep }
import ./voice { Activity, Voice, first_by_stamp }

pub const max_voices = 64
const failures_to_retire = 3

pub type VoiceCount = Int where 1 <= it <= max_voices

pub type Board {
  pub readonly voices: List<Voice>,
  pub readonly pedal_holders: Holders? = none,
  pub readonly uptime: Duration = 0s,
  pub readonly tuning_starts: Duration,  // the uptime that calibration waits for
  pub readonly upkeep: Upkeep = Upkeep {},
  pub readonly successes: Int = 0,  // calibrations that have succeeded, on any voice
  release_time: Duration,
  last_stamp: Int = 0,  // the highest stamp that any voice has been given
}
  // A note never plays on two voices.
  claim every i in 0..@voices.size {
    every j in 0..@voices.size {
      if i != j and @voices[i].is_sounding() { @voices[i].note() != @voices[j].note() }
    }
  }

  // No note is left sustained once the pedal is up.
  claim @pedal_holders is not none or every voice in @voices { voice.activity is not :sustained(_) }

  // There's one counter, so only one voice is calibrated at a time.
  claim every i in 0..@voices.size {
    every j in 0..@voices.size {
      if i != j and @voices[i].is_calibrating() { not @voices[j].is_calibrating() }
    }
  }

  claim every method { @voices.size == old @voices.size }

  // A sounding voice is never taken for calibration.
  claim every method {
    every i, was in old @voices {
      if was.is_sounding() { not @voices[i].is_calibrating() }
    }
  }

  // Nor is it silenced first: a voice only stops sounding when its fade has run out, or when its
  // fading note is played again on another voice.
  claim every method {
    every i, was in old @voices {
      if was.is_sounding() and not @voices[i].is_sounding() {
        was.activity is :fading(note, ends)
          and (ends <= @uptime or any voice in @voices { voice.is_holding(note) })
      }
    }
  }

  // Only keys and departures can change a held note. Those methods say which notes they change.
  claim every method except [press, audition, release, leave] {
    every i, was in old @voices {
      if was.activity is :held(_, _) { @voices[i].activity == was.activity }
    }
  }

  // For as long as a note stays held, no caller loses its share of it except by leaving.
  claim every method except [leave] {
    every i, was in old @voices {
      if was.activity is :held(note, _) and @voices[i].is_holding(note) {
        every caller: Caller { @voices[i].is_held_by(caller) or not was.is_held_by(caller) }
      }
    }
  }

  // Nor does it lose its share of the pedal, until that's lifted.
  claim every method except [lift_pedal, leave] {
    every caller: Caller {
      has_pedal(@pedal_holders, caller) or not has_pedal(old @pedal_holders, caller)
    }
  }

  // A held or sustained note never moves to another voice.
  claim every method {
    every i, was in old @voices {
      if was.activity is :held(_, _) | :sustained(_) {
        every j, voice in @voices { j == i or voice.note() != was.note() }
      }
    }
  }

  // Unless a press takes its voice or an audition holds it again, a sustained note goes on for as
  // long as the pedal is down, and then fades.
  claim every method except [press, audition] {
    every i, was in old @voices {
      if was.activity is :sustained(note) {
        is_let_go(@voices[i].activity, note, @pedal_holders, @uptime + @release_time)
      }
    }
  }

  // Every fade ends the release time after it began.
  claim every method {
    every i, was in old @voices {
      if @voices[i].activity is :fading(_, ends) and @voices[i].activity != was.activity {
        was.activity is :held(_, _) | :sustained(_) and ends == @uptime + @release_time
      }
    }
  }

  // Only a press or an audition can start a note, or change one that's fading.
  claim every method except [press, audition] {
    every i, was in old @voices {
      if @voices[i].is_sounding() and was.activity is not :held(_, _) | :sustained(_) {
        @voices[i].activity == was.activity
      }
    }
  }

  // Those rules would mean little if any method could move the release time, the clock, the warmth
  // or the pedal.
  claim every method { @release_time == old @release_time }
  claim every method except [advance] { @uptime == old @uptime }
  claim every method except [warm_to] { @upkeep.warmth == (old @upkeep).warmth }
  claim every method except [press_pedal, lift_pedal, leave] {
    @pedal_holders == old @pedal_holders
  }

  // A table only changes when its voice's calibration succeeds.
  claim every method {
    every i, was in old @voices {
      @voices[i].corrections == was.corrections
        or (was.is_calibrating()
          and @voices[i].activity is :silent
          and @voices[i].outcome is :tuned)
    }
  }

  // So whoever follows the count of successes misses no new table.
  claim every method except [record_reading] { @successes == old @successes }
  claim every method {
    @successes > old @successes
      or every i, was in old @voices { @voices[i].corrections == was.corrections }
  }

  // Only a reading can change a table, count for or against a voice, or settle a request.
  claim every method except [record_reading] {
    every i, was in old @voices {
      @voices[i].corrections == was.corrections
        and @voices[i].tuned_warmth == was.tuned_warmth
        and @voices[i].failures == was.failures
        and (@voices[i].is_requested or not was.is_requested)
    }
  }

  // Nothing else adds to a calibration's readings either. A new calibration has none, and notes the
  // warmth that it began at.
  claim every method except [record_reading] {
    every i, was in old @voices {
      if @voices[i].activity is :calibrating(calibration) {
        if was.is_calibrating() {
          identical(@voices[i].activity, was.activity)
        } else {
          calibration.history.is_empty() and calibration.warmth == @upkeep.warmth
        }
      }
    }
  }

  // No two calibrations ever have the same stamp, so a probe can't be taken for an earlier one's.
  claim every voice in @voices { voice.stamp <= @last_stamp }
  claim every method {
    @last_stamp >= old @last_stamp and every i, was in old @voices {
      if @voices[i].is_calibrating() {
        if was.is_calibrating() {
          @voices[i].stamp == was.stamp
        } else {
          @voices[i].stamp > old @last_stamp
        }
      }
    }
  }

  // A voice is only retired by its third failed calibration, and then stays retired.
  claim every method {
    every i, was in old @voices {
      @voices[i].is_retired()
        == (was.is_retired()
          or (was.is_calibrating() and was.failures >= 2 and @voices[i].failures > was.failures))
    }
  }

  // A request for tuning stands until the voice has been tuned or retired.
  claim every method {
    every i, was in old @voices {
      if was.is_requested and not @voices[i].is_requested {
        was.is_calibrating()
          and not @voices[i].is_calibrating()
          and (@voices[i].outcome is :tuned or @voices[i].is_retired())
      }
    }
  }

  // No voice is calibrated unless it's stale or a caller asked.
  claim every voice in @voices { voice.needs_tuning(@upkeep) or not voice.is_calibrating() }
  claim every method except [set_step] { @upkeep.step == (old @upkeep).step }
  claim every method except [request_tuning] {
    every i, was in old @voices { was.is_requested or not @voices[i].is_requested }
  }

  // Until the wait is over, no voice is calibrated, and none is judged or given a new table.
  claim @uptime >= @tuning_starts or every voice in @voices { is_as_new(voice) }
  claim every method { @tuning_starts == old @tuning_starts }

  // Nobody waits for a retired voice to be tuned.
  claim every voice in @voices { not (voice.is_retired() and voice.is_requested) }

pub fn Board.new(
  voice_count: VoiceCount,
  release_time: Duration,
  tuning_starts: Duration = 0s,
) -> Board {
  claim result.voices.size == voice_count and result.release_time == release_time
  claim result.tuning_starts == tuning_starts and result.upkeep == Upkeep { step: 0, warmth: 0 }
  claim every voice in result.voices {
    voice.activity is :silent and voice.failures == 0 and not voice.is_requested
  }

  untuned = Voice { corrections: CorrectionTable.untuned() }
  Board { voices: List.filled(voice_count, untuned), tuning_starts, release_time }
}

// When the wait before tuning will end, or none if it's over.
pub fn Board.wait_end(self) -> Duration? {
  if @uptime < @tuning_starts { @tuning_starts } else { none }
}

// The board never cools.
pub fn Board.warm_to(edit self, warmth: Percent) {
  require warmth >= @upkeep.warmth
  claim @upkeep.warmth == warmth and identical(@voices, old @voices)

  @upkeep.warmth = warmth
}

// This does nothing to a retired voice.
pub fn Board.request_tuning(edit self, index: Size) {
  require index < @voices.size
  claim keeps_playing(old @voices, @voices)
  claim @voices[index].is_requested or @voices[index].is_retired()
  claim every i, was in old @voices { i == index or identical(@voices[i], was) }

  @voices[index].is_requested = not @voices[index].is_retired()
}

pub fn Board.set_step(edit self, step: Percent) {
  claim @upkeep.step == step and keeps_playing(old @voices, @voices)

  // All that it does to the voices is to interrupt a calibration that's no longer needed.
  claim every i, was in old @voices {
    if was.is_calibrating() and not was.needs_tuning(@upkeep) {
      @voices[i].activity is :silent and @voices[i].outcome is :interrupted
    } else {
      identical(@voices[i], was)
    }
  }

  upkeep = Upkeep { ..@upkeep, step }
  unneeded = @voices.find_where(voice => voice.is_calibrating() and not voice.needs_tuning(upkeep))
  if unneeded is some(index) { @interrupt_calibration(index) }
  @upkeep = upkeep
}

// Gives the counter, if it's free, to the waiting voice that has been silent longest. So a caller
// who keeps asking for tuning can't starve the last voices.
pub fn Board.start_calibration(edit self) {
  claim keeps_playing(old @voices, @voices)

  // Once the wait is over, the counter isn't left idle while a silent voice needs it.
  claim if (old @voices).any(voice => voice.needs_tuning(@upkeep) and voice.activity is :silent) {
    @uptime < @tuning_starts or @voices.any(voice => voice.is_calibrating())
  }

  if @wait_end() is not none { return }
  if @voices.any(voice => voice.is_calibrating()) { return }
  index = first_by_stamp(@voices, voice => voice.is_ready_to_tune(@upkeep)) else return
  begin(edit @voices[index], :calibrating(Calibration(@upkeep.warmth)), edit @last_stamp)
}

// If the voice is being calibrated, it goes back to wait behind the others that need tuning.
pub fn Board.interrupt_calibration(edit self, index: Size) {
  require index < @voices.size
  claim keeps_playing(old @voices, @voices)
  claim not @voices[index].is_calibrating()

  edit voice = @voices[index]
  if not voice.is_calibrating() { return }
  voice.outcome = :interrupted
  begin(edit voice, :silent, edit @last_stamp)
}

// One reading that a calibration is waiting for.
pub data Probe {
  voice: Size,
  stamp: Int,  // tells this calibration from the voice's earlier ones
  note: Int,
  control: Control,
  attempt: Int,  // tells this reading from the note's earlier ones
}

// What the counter should be measuring now.
pub fn Board.probe(self) -> Probe? {
  claim (result is none) == not @voices.any(voice => voice.is_calibrating())
  claim if result is some(probe) { @is_waiting_for(probe) }

  for index, voice in @voices {
    :calibrating(calibration) = voice.activity else continue
    return Probe {
      voice: index,
      stamp: voice.stamp,
      note: calibration.note(),
      control: calibration.control,
      attempt: calibration.readings,
    }
  }

  none
}

// Takes the counter's reading of the voice that's being calibrated.
pub fn Board.record_reading(edit self, index: Size, reading: PitchError?) {
  require index < @voices.size and @voices[index].is_calibrating()
  claim keeps_playing(old @voices, @voices)

  // A finished calibration's table is installed whole. After any other reading, the old one stays.
  claim if (old @voices)[index].activity is :calibrating(calibration) {
    @voices[index].corrections == match calibration.after(reading) {
      :finished(found) => found
      :measuring(_) | :failed(_) => (old @voices)[index].corrections
    }
  }

  // The tuned warmth changes along with the table, to the warmth at which its calibration began.
  claim if (old @voices)[index].activity is :calibrating(calibration) {
    if calibration.after(reading) is :finished(_) {
      @voices[index].tuned_warmth == calibration.warmth
    } else {
      @voices[index].tuned_warmth == (old @voices)[index].tuned_warmth
    }
  }

  // The reading joins that voice's calibration, and no table goes in unless it was read in tune.
  claim every i, was in old @voices { i == index or identical(@voices[i], was) }
  claim if (old @voices)[index].activity is :calibrating(calibration) {
    if @voices[index].activity is :calibrating(next) {
      next.history == calibration.history_after(reading) and next.warmth == calibration.warmth
    } else {
      @voices[index].outcome is :failed(_)
        or was_read_in_tune(@voices[index].corrections, calibration.history_after(reading))
    }
  }

  // A finished calibration settles its request, so only going stale can bring on another.
  claim if (old @voices)[index].activity is :calibrating(calibration) {
    if calibration.after(reading) is :finished(_) { not @voices[index].is_requested }
  }

  // Every success is counted, even one that finds the same table again.
  claim if (old @voices)[index].activity is :calibrating(calibration) {
    @successes == old @successes + if calibration.after(reading) is :finished(_) { 1 } else { 0 }
  }

  // Failures are counted since the last success, and only a calibration that fails adds one.
  claim if (old @voices)[index].activity is :calibrating(calibration) {
    @voices[index].failures == match calibration.after(reading) {
      :measuring(_) => (old @voices)[index].failures
      :finished(_) => 0
      :failed(_) => (old @voices)[index].failures + 1
    }
  }

  edit voice = @voices[index]
  :calibrating(calibration) = voice.activity else panic("the voice is being calibrated")
  match calibration.after(reading) {
    :measuring(next) => voice.activity = :calibrating(next)
    :finished(corrections) => {
      voice.corrections = corrections
      voice.tuned_warmth = calibration.warmth
      voice.outcome = :tuned
      voice.failures = 0
      voice.is_requested = false
      begin(edit voice, :silent, edit @last_stamp)
      @successes += 1
    }
    :failed(reason) => {
      voice.outcome = :failed(reason)
      voice.failures += 1
      is_hopeless = voice.failures >= failures_to_retire
      if is_hopeless { voice.is_requested = false }
      begin(edit voice, if is_hopeless { :retired } else { :silent }, edit @last_stamp)
    }
  }
}

// Starts an activity, and puts the voice last in the order of stamps.
fn begin(edit voice: Voice, take activity: Activity, edit last_stamp: Int) {
  last_stamp += 1
  voice.activity = activity
  voice.stamp = last_stamp
}
