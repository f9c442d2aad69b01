// The whole circuit board: the firmware, wired to simulated analog parts.
import random
import ./board { Board, VoiceCount }
import ./counter
import ./oscillator { Condition, Oscillator }
import ./pitch { Control, PitchError }

pub type ReleaseTime = Duration where it >= 0s, "can't be negative"
pub type WarmUpTime = Duration where it > 0s, "has to be more than 0s"

pub data Design { voices: VoiceCount, seed: Int, release: ReleaseTime, warm_up: WarmUpTime }

// What the counter is busy with. The firmware gets the reading when the uptime reaches `ends`.
data Measurement { voice: Size, reading: PitchError?, ends: Duration }

pub type Simulator {
  pub readonly board: Board,
  pub readonly oscillators: List<Oscillator>,
  warm_up: WarmUpTime,
  measurement: Measurement? = none,
}

pub fn Simulator.new(design: Design) -> Simulator {
  var rng = random.new(design.seed)
  Simulator {
    board: Board(design.voices, design.release),
    oscillators: List.filled_by(design.voices, _ => Oscillator(edit rng)),
    warm_up: design.warm_up,
  }
}

// Has the firmware do something now. That may start a calibration, or interrupt one.
pub fn Simulator.operate<R: Owned>(edit self, action: fn(edit Board) -> R) -> R {
  answer = action(edit @board)
  @connect_counter()
  answer
}

// A measurement that has already begun isn't affected.
pub fn Simulator.set_condition(edit self, index: Size, condition: Condition) {
  @oscillators[index].condition = condition
}

// The uptime at which something next happens by itself.
pub fn Simulator.next_event(self) -> Duration? {
  [@board.next_fade_end(), @measurement?.ends].filter_map(time => time).min()
}

// Lets time pass until the board has been on for `uptime`. Each event happens at its own time, so
// the result doesn't depend on how often this is called.
pub fn Simulator.advance(edit self, uptime: Duration) {
  while @next_event() is some(due) and due <= uptime {
    @board.advance(due)
    if @measurement is some(measurement) and measurement.ends == due {
      @board.record_reading(measurement.voice, measurement.reading)
      @measurement = none
    }

    @connect_counter()
  }

  @board.advance(uptime)
}

// Keeps the counter on the voice that's being calibrated, and drops an interrupted measurement.
fn Simulator.connect_counter(edit self) {
  @board.start_calibration()
  for index, voice in @board.voices {
    :calibrating(calibration) = voice.activity else continue
    if @measurement?.voice == index { return }
    reading = counter.measure(@frequency(index, calibration.control), calibration.note())
    ends = @board.uptime + reading.takes
    @measurement = Measurement { voice: index, reading: reading.error, ends }
    return
  }

  @measurement = none
}

// From 0 at power-on toward 1.
pub fn Simulator.warmth(self) -> F64 {
  1.0 - (-@board.uptime.float_seconds() / @warm_up.float_seconds()).exp()
}

// What a perfect tuner would show for the voice's note, or none if there's nothing to hear.
pub fn Simulator.pitch_error(self, index: Size) -> PitchError? {
  voice = @board.voices[index]
  note = try voice.note()
  pitch.error(try @frequency(index, voice.corrections.control(note)), note)
}

fn Simulator.frequency(self, index: Size, control: Control) -> F64? {
  @oscillators[index].frequency(control, @warmth(), @board.uptime)
}
