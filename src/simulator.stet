// The whole circuit board: the firmware, wired to simulated analog parts.
import random
import ./board { Board, Probe, VoiceCount }
import ./counter
import ./oscillator { Condition, Oscillator }
import ./pitch { PitchError }
import ./upkeep { Percent }
import ./voice { Voice }

pub type ReleaseTime = Duration where it >= 0s, "can't be negative"
pub type WarmUpTime = Duration where it > 0s, "has to be more than 0s"

pub data Design { voices: VoiceCount, seed: Int, release: ReleaseTime, warm_up: WarmUpTime }

// What the counter is busy with. The firmware gets the reading when the uptime reaches `ends`.
data Measurement { probe: Probe, reading: PitchError?, ends: Duration }

pub type Simulator {
  pub readonly board: Board,
  pub readonly oscillators: List<Oscillator>,
  warm_up: WarmUpTime,
  warms_at: Duration?,  // when the firmware's warmth next goes up
  measurement: Measurement? = none,
}
  claim @oscillators.size == @board.voices.size

  // Once the wait is over, the counter is never idle while a silent voice needs tuning.
  claim if @board.uptime >= @board.tuning_starts and @measurement is none {
    every voice in @board.voices { not voice.is_ready_to_tune(@board.upkeep) }
  }

  // The wait is as long as README.md says, so that it can't excuse an idle counter for longer.
  claim @board.tuning_starts == if @warm_up >= 15s { 0s } else { min(10s, @warm_up * 10) }

  // The counter measures just what the firmware is waiting for, and is only idle if there's
  // nothing.
  claim if @measurement is some(measurement) {
    @board.is_waiting_for(measurement.probe)
  } else {
    every voice in @board.voices { not voice.is_calibrating() }
  }

  // No calibration outlasts a break or a repair, or it would judge the voice by how it used to be.
  claim every method {
    @oscillators.size == old @oscillators.size and every i, was in old @oscillators {
      if @oscillators[i].condition != was.condition {
        has_started_over((old @board).voices[i], @board.voices[i])
      }
    }
  }

// If the voice is being calibrated, that's a new calibration, which has yet to be given a reading.
spec fn has_started_over(was: Voice, now: Voice) -> Bool {
  if now.activity is :calibrating(calibration) {
    now.stamp != was.stamp and calibration.history.is_empty()
  }
}

// Early in a fast warm-up, a healthy oscillator drifts so quickly that it would fail as unsteady,
// or be out of tune again by the time that its calibration finished.
fn wait_before_tuning(warm_up: WarmUpTime) -> Duration {
  if warm_up < 15s { min(warm_up * 10, 10s) } else { 0s }
}

pub fn Simulator.new(design: Design) -> Simulator {
  var rng = random.new(design.seed)
  Simulator {
    board: Board(design.voices, design.release, wait_before_tuning(design.warm_up)),
    oscillators: List.filled_by(design.voices, _ => Oscillator(edit rng)),
    warm_up: design.warm_up,
    warms_at: next_warming(0s, design.warm_up),
  }
}

// Has the firmware do something now. That may start a calibration, or interrupt one.
pub fn Simulator.operate<R: Owned>(edit self, action: fn(edit Board) -> R) -> R {
  answer = action(edit @board)
  connect_counter(edit @board, edit @measurement, @oscillators, @warm_up)
  answer
}

// A break or a repair interrupts the voice's calibration, whose readings would no longer be true.
pub fn Simulator.set_condition(edit self, index: Size, condition: Condition) {
  claim @oscillators[index].condition == condition

  if @oscillators[index].condition == condition { return }
  @oscillators[index].condition = condition
  @board.interrupt_calibration(index)
  connect_counter(edit @board, edit @measurement, @oscillators, @warm_up)
}

// The uptime at which something next happens by itself.
pub fn Simulator.next_event(self) -> Duration? {
  claim every voice in @board.voices {
    if voice.activity is :fading(_, ends) { result is some(due) and due <= ends }
  }

  claim if @measurement is some(measurement) { result is some(due) and due <= measurement.ends }
  claim if @board.uptime < @board.tuning_starts {
    result is some(due) and due <= @board.tuning_starts
  }

  claim if @warms_at is some(rises) { result is some(due) and due <= rises }

  // Warming counts even with upkeep off, so that turning it on can't bring this time forward
  // without changing a voice record. Nothing else would wake the server's timer.
  [@board.next_fade_end(), @board.wait_end(), @measurement?.ends, @warms_at]
    .filter_map(time => time)
    .min()
}

// Lets time pass until the board has been on for `uptime`. Each event happens at its own time, so
// the result doesn't depend on how often this is called.
pub fn Simulator.advance(edit self, uptime: Duration) {
  claim @board.uptime == uptime and has_no_overdue_fade(@board)
  claim if @warms_at is some(rises) { rises > uptime }

  // However many calibrations come and go meanwhile, time ends no note but those that fade out.
  claim keeps_lasting_notes((old @board).voices, @board.voices, uptime)
  claim @board.pedal_holders == (old @board).pedal_holders

  while @next_event() is some(due) and due <= uptime { @step_to(due) }

  @board.advance(uptime)  // Nothing else is due, so the counter needs no attention.
}

fn Simulator.step_to(edit self, now: Duration) {
  claim @board.uptime == now and @board.pedal_holders == (old @board).pedal_holders
  claim keeps_lasting_notes((old @board).voices, @board.voices, now)
  claim has_no_overdue_fade(@board)

  @board.advance(now)
  if @warms_at == now {
    @board.warm_to(percent_after(now, @warm_up))
    @warms_at = next_warming(now, @warm_up)
  }

  if @measurement is some(measurement) and measurement.ends == now {
    deliver(edit @board, measurement)
    @measurement = none
  }

  connect_counter(edit @board, edit @measurement, @oscillators, @warm_up)
}

spec fn has_no_overdue_fade(board: Board) -> Bool {
  every voice in board.voices {
    if voice.activity is :fading(_, ends) { ends > board.uptime }
  }
}

// Each note that should still be heard at `uptime` goes on, from the same table, and no other does.
spec fn keeps_lasting_notes(before: [Voice], after: [Voice], uptime: Duration) -> Bool {
  after.size == before.size and every i, was in before {
    has_faded = was.activity is :fading(_, ends) and ends <= uptime
    if after[i].is_sounding() or (was.is_sounding() and not has_faded) {
      after[i].activity == was.activity and after[i].corrections == was.corrections
    }
  }
}

// The only way that a reading reaches the firmware, as a claim in main.stet makes sure.
fn deliver(edit board: Board, measurement: Measurement) {
  proved require board.is_waiting_for(measurement.probe)

  board.record_reading(measurement.probe.voice, measurement.reading)
}

// Keeps the counter on the voice that's being calibrated, and drops an interrupted measurement.
// It takes the Simulator's fields, because the Simulator's claim doesn't hold until it returns.
fn connect_counter(
  edit board: Board,
  edit measurement: Measurement?,
  oscillators: [Oscillator],
  warm_up: WarmUpTime,
) {
  board.start_calibration()
  wanted = board.probe()
  if measurement?.probe == wanted { return }
  measurement = wanted.map(probe => measure(probe, oscillators[probe.voice], warm_up, board.uptime))
}

fn measure(
  probe: Probe,
  oscillator: Oscillator,
  warm_up: WarmUpTime,
  now: Duration,
) -> Measurement {
  frequency = oscillator.frequency(probe.control, warmth_after(now, warm_up), now)
  reading = counter.measure(frequency, probe.note)
  Measurement { probe, reading: reading.error, ends: now + reading.takes }
}

// From 0 at power-on toward 1.
pub fn Simulator.warmth(self) -> F64 { warmth_after(@board.uptime, @warm_up) }

fn warmth_after(uptime: Duration, warm_up: WarmUpTime) -> F64 {
  1.0 - (-uptime.float_seconds() / warm_up.float_seconds()).exp()
}

fn percent_after(uptime: Duration, warm_up: WarmUpTime) -> Percent {
  (warmth_after(uptime, warm_up) * 100.0).round().to_int(0, 100) else panic("warmth is a fraction")
}

// The first uptime at which the whole percent is higher than it is `now`, if it ever will be. This
// is a search, because a logarithm would sometimes round to the wrong microsecond.
fn next_warming(now: Duration, warm_up: WarmUpTime) -> Duration? {
  present = percent_after(now, warm_up)
  var early = now, late = warm_up * 6  // By then it rounds to 100.
  if percent_after(late, warm_up) <= present { return none }
  while late - early > 1us {
    middle = early + (late - early) / 2
    if percent_after(middle, warm_up) > present { late = middle } else { early = middle }
  }

  late
}

// What a perfect tuner would show for the voice's note, or none if there's nothing to hear.
pub fn Simulator.pitch_error(self, index: Size) -> PitchError? {
  voice = @board.voices[index]
  note = try voice.note()
  control = voice.corrections.control(note)
  pitch.error(try @oscillators[index].frequency(control, @warmth(), @board.uptime), note)
}
