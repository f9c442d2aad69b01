// The board's firmware, which decides what each voice does.
//
// The claims below Board are the rules that all of its methods keep. Each heading among them names
// the part that has the code for those rules, and the claims about single methods. board/terms.stet
// defines the terms that the claims use, and choice.stet picks a note's voice.
part board/notes, board/pedal, board/tuning, board/readings, board/terms

import ./calibration { Calibration, was_read_in_tune }
import ./choice
import ./correction { CorrectionTable }
import ./holders { Caller, Holders }
import ./pitch { Control, Note, PitchError }
import ./upkeep { Percent, Upkeep }
import ./voice { Activity, Voice, first_by_stamp }

pub const max_voices = 64

pub type VoiceCount = Int where 1 <= it <= max_voices

pub type Board {
  pub readonly voices: List<Voice>,
  pub readonly pedal_holders: Holders? = none,
  pub readonly uptime: Duration = 0s,
  pub readonly tuning_starts: Duration,  // the uptime that calibration waits for
  pub readonly upkeep: Upkeep = Upkeep {},
  pub readonly successes: Int = 0,  // calibrations that have succeeded, on any voice
  release_time: Duration,
  last_stamp: Int = 0,  // the highest stamp that any voice has been given
}
  // --- Notes (board/notes.stet) ---
  // A note never plays on two voices.
  claim every i in 0..@voices.size {
    every j in 0..@voices.size {
      if i != j and @voices[i].is_sounding() { @voices[i].note() != @voices[j].note() }
    }
  }

  // A held or sustained note never moves to another voice.
  claim every method {
    every i, was in old @voices {
      if was.activity is :held(_, _) | :sustained(_) {
        every j, voice in @voices { j == i or voice.note() != was.note() }
      }
    }
  }

  // Only a press, an audition, a release or a caller's leaving can change a held note. Those
  // methods say which notes they change.
  claim every method except [press, audition, release, leave] {
    every i, was in old @voices {
      if was.activity is :held(_, _) { @voices[i].activity == was.activity }
    }
  }

  // Only a press or an audition can start a note, or change one that's fading.
  claim every method except [press, audition] {
    every i, was in old @voices {
      if @voices[i].is_sounding() and was.activity is not :held(_, _) | :sustained(_) {
        @voices[i].activity == was.activity
      }
    }
  }

  // Every fade ends the release time after it began.
  claim every method {
    every i, was in old @voices {
      if @voices[i].activity is :fading(_, ends) and @voices[i].activity != was.activity {
        was.activity is :held(_, _) | :sustained(_) and ends == @uptime + @release_time
      }
    }
  }

  // A voice only stops sounding when its fade has run out, or when its fading note is played again
  // on another voice. That keeps tuning from silencing a voice in order to take it.
  claim every method {
    every i, was in old @voices {
      if was.is_sounding() and not @voices[i].is_sounding() {
        was.activity is :fading(note, ends)
          and (ends <= @uptime or any voice in @voices { voice.is_holding(note) })
      }
    }
  }

  // --- The pedal, and callers who leave (board/pedal.stet) ---

  // The pedal only changes when it's put down or lifted, or a caller leaves.
  claim every method except [press_pedal, lift_pedal, leave] {
    @pedal_holders == old @pedal_holders
  }

  // Unless a press takes its voice or an audition holds it again, a sustained note goes on for as
  // long as the pedal is down, and then fades.
  claim every method except [press, audition] {
    every i, was in old @voices {
      if was.activity is :sustained(note) {
        is_let_go(@voices[i].activity, note, @pedal_holders, @uptime + @release_time)
      }
    }
  }

  // No note is left sustained once the pedal is up.
  claim @pedal_holders is not none or every voice in @voices { voice.activity is not :sustained(_) }

  // For as long as a note stays held, no caller loses its share of it except by leaving.
  claim every method except [leave] {
    every i, was in old @voices {
      if was.activity is :held(note, _) and @voices[i].is_holding(note) {
        every caller: Caller { @voices[i].is_held_by(caller) or not was.is_held_by(caller) }
      }
    }
  }

  // Until the pedal is lifted, no caller loses its share of it except by leaving.
  claim every method except [lift_pedal, leave] {
    every caller: Caller {
      has_pedal(@pedal_holders, caller) or not has_pedal(old @pedal_holders, caller)
    }
  }

  // --- Which voices are tuned, and when (board/tuning.stet) ---

  // A sounding voice is never taken for calibration.
  claim every method {
    every i, was in old @voices {
      if was.is_sounding() { not @voices[i].is_calibrating() }
    }
  }

  // There's one counter, so only one voice is calibrated at a time.
  claim every i in 0..@voices.size {
    every j in 0..@voices.size {
      if i != j and @voices[i].is_calibrating() { not @voices[j].is_calibrating() }
    }
  }

  // No voice is calibrated unless it's stale or a caller asked.
  claim every voice in @voices { voice.needs_tuning(@upkeep) or not voice.is_calibrating() }

  // Only `request_tuning` makes a request for tuning.
  claim every method except [request_tuning] {
    every i, was in old @voices { was.is_requested or not @voices[i].is_requested }
  }

  // A request for tuning stands until the voice has been tuned or retired.
  claim every method {
    every i, was in old @voices {
      if was.is_requested and not @voices[i].is_requested {
        was.is_calibrating()
          and not @voices[i].is_calibrating()
          and (@voices[i].outcome is :tuned or @voices[i].is_retired())
      }
    }
  }

  // Nobody waits for a retired voice to be tuned.
  claim every voice in @voices { not (voice.is_retired() and voice.is_requested) }

  // Until the wait before tuning is over, no voice is calibrated, judged or given a new table.
  claim @uptime >= @tuning_starts or every voice in @voices { is_as_new(voice) }

  // --- Readings, tables and retirement (board/readings.stet) ---

  // A table only changes when its voice's calibration succeeds.
  claim every method {
    every i, was in old @voices {
      @voices[i].corrections == was.corrections
        or (was.is_calibrating()
          and @voices[i].activity is :silent
          and @voices[i].outcome is :tuned)
    }
  }

  // Only a reading can change a table, count for or against a voice, or settle a request.
  claim every method except [record_reading] {
    every i, was in old @voices {
      @voices[i].corrections == was.corrections
        and @voices[i].tuned_warmth == was.tuned_warmth
        and @voices[i].failures == was.failures
        and (@voices[i].is_requested or not was.is_requested)
    }
  }

  // Only a reading adds to a calibration's history. A new calibration has none, and notes the
  // warmth that it began at.
  claim every method except [record_reading] {
    every i, was in old @voices {
      if @voices[i].activity is :calibrating(calibration) {
        if was.is_calibrating() {
          identical(@voices[i].activity, was.activity)
        } else {
          calibration.history.is_empty() and calibration.warmth == @upkeep.warmth
        }
      }
    }
  }

  // The count of successes only changes at a reading, and whoever follows it misses no new table.
  claim every method except [record_reading] { @successes == old @successes }
  claim every method {
    @successes > old @successes
      or every i, was in old @voices { @voices[i].corrections == was.corrections }
  }

  // A voice is only retired by its third failed calibration, and then stays retired.
  claim every method {
    every i, was in old @voices {
      @voices[i].is_retired()
        == (was.is_retired()
          or (was.is_calibrating() and was.failures >= 2 and @voices[i].failures > was.failures))
    }
  }

  // No two calibrations ever have the same stamp, so a probe can't be taken for an earlier one's.
  claim every voice in @voices { voice.stamp <= @last_stamp }
  claim every method {
    @last_stamp >= old @last_stamp and every i, was in old @voices {
      if @voices[i].is_calibrating() {
        if was.is_calibrating() {
          @voices[i].stamp == was.stamp
        } else {
          @voices[i].stamp > old @last_stamp
        }
      }
    }
  }

  // --- Settings and surroundings ---

  // The number of voices, the release time and the length of the wait never change.
  claim every method { @voices.size == old @voices.size }
  claim every method { @release_time == old @release_time }
  claim every method { @tuning_starts == old @tuning_starts }

  // The clock, the warmth and upkeep's step are each changed by just one method.
  claim every method except [advance] { @uptime == old @uptime }
  claim every method except [warm_to] { @upkeep.warmth == (old @upkeep).warmth }
  claim every method except [set_step] { @upkeep.step == (old @upkeep).step }

pub fn Board.new(
  voice_count: VoiceCount,
  release_time: Duration,
  tuning_starts: Duration = 0s,
) -> Board {
  claim result.voices.size == voice_count and result.release_time == release_time
  claim result.tuning_starts == tuning_starts and result.upkeep == Upkeep { step: 0, warmth: 0 }
  claim every voice in result.voices {
    voice.activity is :silent and voice.failures == 0 and not voice.is_requested
  }

  untuned = Voice { corrections: CorrectionTable.untuned() }
  Board { voices: List.filled(voice_count, untuned), tuning_starts, release_time }
}

// Starts an activity, and puts the voice last in the order of stamps.
fn begin(edit voice: Voice, take activity: Activity, edit last_stamp: Int) {
  last_stamp += 1
  voice.activity = activity
  voice.stamp = last_stamp
}
