// What callers can see of the board.
import ./oscillator { Condition }
import ./pitch { Note, PitchError }
import ./simulator { Simulator }
import ./upkeep { Percent }
import ./voice { Activity, Outcome }

pub table VoiceState | code: u8 {
  silent             | 0
  held               | 1
  fading             | 2
  sustained          | 3
  calibrating        | 4
  retired            | 5
}

pub data VoiceStatus {
  state: VoiceState,
  note: Note?,
  pitch_error: PitchError?,
  needs_tuning: Bool,
  outcome: Outcome,
  failures: Size,
  condition: Condition,
}

pub data Status { warmth: Percent, is_pedal_down: Bool, voices: List<VoiceStatus> }

pub fn Status.of(simulator: Simulator) -> Status {
  // Callers are shown the warmth that upkeep goes by, and just the voices that need tuning.
  claim result.warmth == simulator.board.upkeep.warmth
  claim result.voices.size == simulator.board.voices.size
  claim every i, voice in simulator.board.voices {
    result.voices[i].needs_tuning == voice.needs_tuning(simulator.board.upkeep)
  }

  // With upkeep on, no voice that has failed is left looking as if it needed nothing.
  claim if simulator.board.upkeep.step > 0 {
    every i, voice in simulator.board.voices {
      voice.failures == 0 or result.voices[i].state is :retired or result.voices[i].needs_tuning
    }
  }

  Status {
    warmth: simulator.board.upkeep.warmth,
    is_pedal_down: simulator.board.is_pedal_down(),
    voices: List.filled_by(simulator.board.voices.size, index => voice_status(simulator, index)),
  }
}

// Blanks the readings that move all the time, so that two statuses can be compared for news.
pub fn Status.without_drift(self) -> Status {
  Status {
    ..self,
    warmth: 0,
    voices: @voices.map(voice => VoiceStatus { ..voice, pitch_error: none }),
  }
}

fn voice_status(simulator: Simulator, index: Size) -> VoiceStatus {
  voice = simulator.board.voices[index]
  VoiceStatus {
    state: state_of(voice.activity),
    note: voice.note(),
    pitch_error: simulator.pitch_error(index),
    needs_tuning: voice.needs_tuning(simulator.board.upkeep),
    outcome: voice.outcome,
    failures: voice.failures,
    condition: simulator.oscillators[index].condition,
  }
}

table state_of(activity: Activity) -> VoiceState {
  :silent         => :silent
  :held(_, _)     => :held
  :fading(_, _)   => :fading
  :sustained(_)   => :sustained
  :calibrating(_) => :calibrating
  :retired        => :retired
}
