import ./calibration { Failure }
import ./holders { Caller }
import ./pitch { Note, cent }

const ann: Caller = Caller { id: 1 }

pub fn powered_on(
  voices: VoiceCount = 1,
  seed: Int = 1,
  release: ReleaseTime = 1s,
  warm_up: WarmUpTime = 5m,
) -> Simulator {
  Simulator(Design { voices, seed, release, warm_up })
}

fn Simulator.play(edit self, note: Note) -> PitchError {
  given = @operate((edit board) => board.press(note, ann)) else panic("no voice is left")
  @pitch_error(given.voice) else panic("the voice is dead")
}

test "a held note drifts as the board warms up, and then settles" (seed: Int) {
  var simulator = powered_on(seed: seed)
  cold = simulator.play(60)
  simulator.advance(1h)
  warm = simulator.pitch_error(0) else panic("the note ended")
  expect warm > cold + 4 * cent
  simulator.advance(24h * 365)
  expect (simulator.play(60) - warm).abs() <= 1
}

fn Simulator.check_warmth(self) {
  expect F64(@board.upkeep.warmth) == (@warmth() * 100.0).round()
}

test "the firmware's warmth is the nearest whole percent, just before and after each rise" (
  length: u8,
) {
  warm_up = each(each(1us, 1ms, 1s, 1h) * (1 + Int(length)), 231h)  // A logarithm gets 231h wrong.
  var simulator = powered_on(warm_up: warm_up)
  while simulator.next_event() is some(due) {
    simulator.advance(due - 1us)
    simulator.check_warmth()
    simulator.advance(due)
    simulator.check_warmth()
  }

  expect simulator.board.upkeep.warmth == 100
}

test "the longest warm-up goes on for as long as the clock does" {
  longest = 1us * (1 << 60)
  var simulator = powered_on(warm_up: longest)
  simulator.advance(longest)
  expect simulator.board.upkeep.warmth == 63 and simulator.next_event() is none
}

test "the seed decides the oscillators" {
  errors = [1, 1, 2].map(seed => {
    var simulator = powered_on(seed: seed)
    simulator.play(60)
  })

  expect errors[0] == errors[1] and errors[0] != errors[2]
}

fn Simulator.tune(edit self, index: Size) { @operate((edit board) => board.request_tuning(index)) }

fn Simulator.wait(edit self, time: Duration) { @advance(@board.uptime + time) }

// How far out the voice's worst note would be, if it were played now. Each is worked out from the
// table and the oscillator, and has to be what a copy of the board reports on playing it.
pub fn worst_error(simulator: Simulator, index: Size = 0) -> PitchError {
  corrections = simulator.board.voices[index].corrections
  oscillator = simulator.oscillators[index]
  var played = copy simulator, worst = 0
  for note in 0..128 {
    hertz =
      oscillator.frequency(corrections.control(note), simulator.warmth(), simulator.board.uptime)
    error = pitch.error(hertz else panic("the voice is dead"), note)
    played.operate((edit board) => {
      board.lift_pedal()
      for held in board.voices.filter_map(voice => voice.note()) { _ = board.release(held) }
      _ = board.audition(note, index, ann)
    })

    expect played.pitch_error(index) == error
    worst = max(worst, error.abs())
  }

  worst
}

test "within two seconds, tuning puts every note within three cents" (seed: Int, minutes: u8) {
  var simulator = powered_on(seed: seed)
  simulator.wait(1m * minutes)
  simulator.tune(0)
  simulator.wait(2s)
  expect simulator.board.voices[0].outcome is :tuned
  expect worst_error(simulator) <= 3 * cent
}

test "a voice that was tuned cold needs tuning again when it's warm" (seed: Int) {
  var simulator = powered_on(seed: seed)
  simulator.tune(0)
  simulator.wait(1h)
  expect worst_error(simulator) > 3 * cent
  simulator.tune(0)
  simulator.wait(2s)
  expect worst_error(simulator) <= 3 * cent
}

test "an interrupted calibration starts again once its note has ended" {
  var simulator = powered_on(voices: 2)
  _ = simulator.play(60)
  simulator.tune(0)
  simulator.tune(1)
  simulator.wait(300ms)
  _ = simulator.play(64)
  simulator.wait(10s)
  expect simulator.board.voices.map(voice => voice.outcome) == [:untried, :interrupted]
  expect simulator.measurement is none and simulator.next_event() == simulator.warms_at

  simulator.operate((edit board) => board.leave(ann))
  simulator.wait(5s)
  expect simulator.board.voices.map(voice => voice.outcome) == [:tuned, :tuned]
}

// The note is over at once, so the new calibration begins before the old one's reading was due.
test "a calibration that's begun again tunes as if it had never been interrupted" (
  seed: Int,
  moment: u8,
) {
  var interrupted = powered_on(seed: seed, release: 0s)
  var fresh = copy interrupted
  interrupted.tune(0)
  interrupted.wait(2ms * moment)
  _ = interrupted.play(60)
  expect interrupted.board.voices[0].outcome is :interrupted
  interrupted.operate((edit board) => board.leave(ann))
  fresh.advance(interrupted.board.uptime)
  fresh.tune(0)

  for _ in 0..200 {
    interrupted.wait(10ms)
    fresh.wait(10ms)
    expect interrupted.board.voices[0].activity == fresh.board.voices[0].activity
  }

  expect interrupted.board.voices[0].corrections == fresh.board.voices[0].corrections
  expect worst_error(interrupted) <= 3 * cent
}

test "a reading is dropped even if its calibration is interrupted and begun again in one action" {
  var simulator = powered_on(release: 0s)
  simulator.set_condition(0, :dead)
  simulator.tune(0)
  simulator.wait(400ms)
  simulator.operate((edit board) => {
    _ = board.press(60, ann)
    _ = board.release(60)
    board.advance(board.uptime)
  })

  simulator.wait(499ms)
  expect simulator.board.voices[0].failures == 0
  simulator.wait(1ms)
  expect simulator.board.voices[0].failures == 1
}

test "time has the same effect in one step as in many" (steps: List<u8>) {
  var stepped = powered_on(voices: 3, warm_up: each(5m, 50ms, 3s))
  _ = stepped.play(60)
  for index in 0..3 { stepped.tune(index) }
  stepped.operate((edit board) => board.leave(ann))
  upkeep_step = Percent(each(0, 1))
  stepped.operate((edit board) => board.set_step(upkeep_step))

  var jumped = copy stepped
  for step in steps { stepped.wait(7ms * step) }
  jumped.advance(stepped.board.uptime)
  expect jumped == stepped
}

test "tuning is quick and close after 10 s of any warm-up, and at once in one of 15 s or more" (
  seed: Int,
  tenths: u8,
) {
  (warm_up, delay) = each((1ms + 100ms * tenths, 10s), (15s + 100ms * tenths, 0s))
  var simulator = powered_on(seed: seed, warm_up: warm_up)
  simulator.wait(delay)
  simulator.tune(0)
  while simulator.measurement is some(measurement) { simulator.advance(measurement.ends) }

  expect simulator.board.uptime - delay < 2s
  expect simulator.board.voices[0].outcome is :tuned
  expect worst_error(simulator) <= 3 * cent
}

// Runs a board with one healthy voice to the moment that its tuning is over, and judges it then.
fn Simulator.check_tunes_well(edit self) {
  failures = @board.voices[0].failures
  deadline = @board.uptime + 12s  // the longest wait, and then one calibration
  while @board.voices[0].is_requested {
    @advance(@next_event() else panic("the request was lost"))
    expect @board.voices[0].failures <= failures and @board.uptime <= deadline
  }

  expect @board.voices[0].outcome is :tuned
  expect worst_error(self) <= 3 * cent
}

test "a voice that's tuned at the start of a fast warm-up doesn't fail, or finish out of tune" {
  warm_up = each(2s, 3s)
  var simulator = powered_on(seed: each(1..=40), warm_up: warm_up)
  simulator.tune(0)
  simulator.check_tunes_well()
}

test "a voice that's repaired early in a fast warm-up is tuned, and not retired" {
  var simulator = powered_on(seed: 6, warm_up: 3s)
  simulator.set_condition(0, :dead)
  simulator.tune(0)
  simulator.wait(1100ms)
  simulator.set_condition(0, :healthy)
  simulator.check_tunes_well()
}

// The warm-ups run from a millisecond to four hours. Tuning is asked for while the drift is at its
// fastest, and also at any time in the first five warm-up times.
test "at any warm-up, a healthy voice doesn't fail its calibration, and finishes in tune" (
  seed: Int,
  earlier: Condition,
  length: u8,
  moment: u8,
) {
  warm_up = each(each(1ms, 20ms, 200ms, 1m) * (1 + Int(length)), 1ms + 100ms * length)
  var simulator = powered_on(seed: seed, warm_up: warm_up)
  simulator.set_condition(0, earlier)
  if each(true, false) { simulator.tune(0) }
  simulator.wait(each(0s, 5ms, warm_up / 50) * moment)
  if simulator.board.voices[0].is_retired() {
    expect earlier is not :healthy
    return
  }

  simulator.set_condition(0, :healthy)
  simulator.tune(0)
  simulator.check_tunes_well()
}

// A voice is at its worst just before each event, since one of those makes it stale.
test "with upkeep on, a voice that doesn't need tuning is within 3 cents and 0.4 for each step" (
  seed: Int,
  step: Percent,
  length: u8,
) {
  warm_up = each(200ms * (1 + Int(length)), 15s, 5m)
  var simulator = powered_on(seed: seed, warm_up: warm_up)
  chosen = Percent(each(1, max(step, 1)))
  simulator.operate((edit board) => board.set_step(chosen))
  loop {
    due = simulator.next_event()
    simulator.advance((due else 24h) - 1us)
    if not simulator.board.voices[0].needs_tuning(simulator.board.upkeep) {
      expect worst_error(simulator) <= 300 + 40 * chosen
    }

    simulator.advance(due else break)
  }

  expect not simulator.board.voices[0].needs_tuning(simulator.board.upkeep)
  expect simulator.board.voices[0].outcome is :tuned
}

test "a request during the wait only marks its voice, whose calibration starts as the wait ends" (
  condition: Condition,
  moment: u8,
) {
  (warm_up, wait) =
    each((1ms, 10ms), (100ms, 1s), (999ms, 9990ms), (1s, 10s), (1001ms, 10s), (14_999ms, 10s))
  var simulator = powered_on(warm_up: warm_up)
  marked = Voice { ..simulator.board.voices[0], is_requested: true }
  simulator.set_condition(0, condition)
  simulator.advance(wait * moment / 256)
  simulator.tune(0)
  simulator.advance(wait - 1us)
  expect simulator.board.voices[0] == marked
  simulator.advance(wait)
  expect simulator.board.voices[0].is_calibrating()
}

test "a broken voice is retired with its old table, and the other is tuned" (seed: Int) {
  (condition, failure) = each(
    (Condition.dead, Failure.no_signal),
    (Condition.stuck, Failure.out_of_range),
    (Condition.unstable, Failure.unsteady),
  )
  var simulator = powered_on(voices: 2, seed: seed)
  simulator.tune(0)
  simulator.wait(1h)
  tuned_cold = simulator.board.voices[0].corrections

  simulator.tune(0)
  simulator.tune(1)
  simulator.wait(each(0s, 600ms))
  simulator.set_condition(0, condition)
  simulator.wait(1m)
  broken = simulator.board.voices[0]
  expect broken.is_retired() and broken.outcome == :failed(failure)
  expect broken.corrections == tuned_cold
  expect simulator.board.voices[1].outcome is :tuned
}

test "a voice that recovers before its third failure is tuned" {
  var simulator = powered_on()
  simulator.set_condition(0, :dead)
  simulator.tune(0)
  simulator.wait(700ms)
  expect simulator.board.voices[0].failures == 1
  simulator.set_condition(0, :healthy)
  simulator.wait(3s)
  expect simulator.board.voices[0].outcome is :tuned
}

test "a voice that's repaired during its third calibration is tuned, and not retired" {
  var simulator = powered_on()
  simulator.set_condition(0, :dead)
  simulator.tune(0)
  simulator.wait(1200ms)
  simulator.set_condition(0, :healthy)
  simulator.wait(3s)
  expect simulator.board.voices[0].outcome is :tuned
}

// By the time of the repair, this oscillator's lowest point has twice read in tune by luck.
test "a repaired voice's table has no point that was found while it was unstable" {
  var simulator = powered_on(seed: 25)
  simulator.set_condition(0, :unstable)
  simulator.tune(0)
  simulator.wait(5860ms)
  simulator.set_condition(0, :healthy)
  simulator.wait(2s)
  expect simulator.board.voices[0].outcome is :tuned
  expect worst_error(simulator) <= 3 * cent
}

test "a voice that's broken or repaired during any reading is judged as it is afterward" (
  seed: Int,
  before: Condition,
  after: Condition,
) {
  var simulator = powered_on(seed: seed)
  untuned = simulator.board.voices[0].corrections
  simulator.set_condition(0, before)
  simulator.tune(0)
  while simulator.measurement?.ends is some(due) {
    var changed = copy simulator
    changed.set_condition(0, after)
    changed.wait(if after is :healthy { 2s } else { 1m })
    voice = changed.board.voices[0]
    if after is :healthy {
      expect voice.outcome is :tuned and worst_error(changed) <= 3 * cent
    } else {
      expect voice.is_retired() and voice.corrections == untuned
    }

    simulator.advance(due)
  }
}
