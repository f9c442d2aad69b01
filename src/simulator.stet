// The whole circuit board: the firmware, wired to simulated analog parts.
import random
import ./board { Board, VoiceCount }
import ./oscillator { Oscillator }
import ./pitch { Control, PitchError }

pub type ReleaseTime = Duration where it >= 0s, "can't be negative"
pub type WarmUpTime = Duration where it > 0s, "has to be more than 0s"

pub data Design { voices: VoiceCount, seed: Int, release: ReleaseTime, warm_up: WarmUpTime }

pub type Simulator { pub board: Board, oscillators: List<Oscillator>, warm_up: WarmUpTime }

pub fn Simulator.new(design: Design) -> Simulator {
  var rng = random.new(design.seed)
  Simulator {
    board: Board(design.voices, design.release),
    oscillators: List.filled_by(design.voices, _ => Oscillator(edit rng)),
    warm_up: design.warm_up,
  }
}

// Lets time pass until the board has been on for `uptime`.
pub fn Simulator.advance(edit self, uptime: Duration) { @board.advance(uptime) }

// From 0 at power-on toward 1.
pub fn Simulator.warmth(self) -> F64 {
  1.0 - (-@board.uptime.float_seconds() / @warm_up.float_seconds()).exp()
}

// What a perfect tuner would show for the voice's note, or none if there's nothing to hear.
pub fn Simulator.pitch_error(self, index: Size) -> PitchError? {
  voice = @board.voices[index]
  note = try voice.note()
  pitch.error(@frequency(index, voice.corrections.control(note)), note)
}

fn Simulator.frequency(self, index: Size, control: Control) -> F64 {
  @oscillators[index].frequency(control, @warmth())
}
