const ann: Caller = Caller { id: 1 }
const bob: Caller = Caller { id: 2 }

fn playing(voice_count: VoiceCount, notes: [Note]) -> Board {
  var board = Board(voice_count, 1s)
  for note in notes { _ = board.press(note, ann) }
  board
}

fn Board.notes(self) -> List<Note?> { @voices.map(voice => voice.note()) }

test "a released note is heard for the release time" {
  var board = playing(2, [60, 64])
  expect board.release(64) == 1
  expect board.next_fade_end() == 1s
  board.advance(999ms)
  expect board.notes() == [60, 64]
  board.advance(1s)
  expect board.notes() == [60, none]
}

test "a note takes the voice that has been silent longest" {
  var board = playing(3, [60])
  _ = board.release(60)
  board.advance(1s)
  expect board.press(60, ann) == Assignment { voice: 1, stolen: none }
}

test "with upkeep off, a note that's still sounding keeps its voice when it's pressed again" {
  var board = playing(3, [60, 64])
  if each(true, false) { _ = board.release(64) }
  expect board.press(64, ann) == Assignment { voice: 1, stolen: none }
  board.advance(1h)
  expect board.notes() == [60, 64, none]
}

test "released notes are taken in the order of their release, and then the oldest held note" {
  var board = playing(3, [60, 64, 67])
  _ = board.release(67)
  _ = board.release(64)
  expect board.press(70, ann) == Assignment { voice: 2, stolen: 67 }
  expect board.press(71, ann) == Assignment { voice: 1, stolen: 64 }
  expect board.press(72, ann) == Assignment { voice: 0, stolen: 60 }
}

test "releasing a note that lost its voice leaves the new note alone" {
  var board = playing(1, [60, 64])
  expect board.release(60) is none
  board.advance(1h)
  expect board.notes() == [64]
}

test "the pedal keeps released notes until it's lifted, and doesn't catch a fading one" {
  var board = playing(3, [60, 64, 67])
  _ = board.release(60)
  board.press_pedal(ann)
  _ = board.release(64)
  board.advance(10s)
  expect board.notes() == [none, 64, 67]
  board.lift_pedal()
  expect board.notes() == [none, 64, 67]
  board.advance(11s)
  expect board.notes() == [none, none, 67]
}

test "a sustained note is taken after a fading one, and before a held one" {
  var board = playing(3, [60, 64, 67])
  _ = board.release(67)
  board.press_pedal(ann)
  _ = board.release(64)
  expect board.press(70, ann)?.stolen == 67
  expect board.press(71, ann)?.stolen == 64
  expect board.press(72, ann)?.stolen == 60
}

test "a caller who leaves lets go of just the notes that nobody else is holding" {
  var board = playing(3, [60, 64, 67])
  _ = board.press(64, bob)
  board.press_pedal(ann)
  board.leave(ann)
  board.advance(1s)
  expect board.notes() == [none, 64, none]
}

test "a shared note is still cut off in its turn after one of its holders has left" {
  var board = playing(2, [60])
  _ = board.press(60, bob)
  _ = board.press(64, ann)
  board.leave(bob)
  expect board.press(67, ann)?.stolen == 60
}

test "another caller's pedal sustains the notes of one who leaves" {
  var board = playing(1, [60])
  board.press_pedal(bob)
  board.leave(ann)
  expect board.voices[0].activity == :sustained(60)
}

fn Board.calibrating(self) -> Int? { @voices.find_where(voice => voice.is_calibrating()) }

fn Board.tune_all(edit self) {
  for index in 0..@voices.size { @request_tuning(index) }
  @start_calibration()
}

// Reads a voice as ten cents sharp, and then as in tune until just one more reading is needed.
fn Board.almost_calibrate(edit self, index: Size) {
  @record_reading(index, 1000)
  for _ in 0..23 { @record_reading(index, 0) }
}

test "held, sustained and fading voices wait for tuning until they're silent" {
  var board = playing(3, [60, 64, 67])
  _ = board.release(67)
  board.press_pedal(ann)
  _ = board.release(64)
  board.tune_all()
  expect board.calibrating() is none
  board.advance(1s)
  board.start_calibration()
  expect board.calibrating() == 2
}

test "a table is replaced at a calibration's last reading" {
  var board = playing(1, [])
  board.tune_all()
  board.almost_calibrate(0)
  expect board.voices[0].corrections == CorrectionTable.untuned()
  board.record_reading(0, 0)
  expect board.voices[0].corrections.control(60) == pitch.ideal_control(60) - 40
  expect board.voices[0].outcome is :tuned and not board.voices[0].is_requested
}

test "a calibration that fails at its last reading keeps the old table" {
  var board = playing(1, [])
  board.tune_all()
  board.almost_calibrate(0)
  board.record_reading(0, none)
  expect board.voices[0].outcome is :failed(:no_signal)
  expect board.voices[0].corrections == CorrectionTable.untuned()
}

test "a note interrupts a calibration only to avoid cutting off another note" {
  var board = playing(3, [60])
  _ = board.release(60)
  board.tune_all()
  board.almost_calibrate(1)
  expect board.press(64, ann) == Assignment { voice: 2, stolen: none }
  expect board.press(67, ann) == Assignment { voice: 1, stolen: none }
  expect board.voices[1].outcome is :interrupted and board.voices[1].is_requested
  expect board.voices[1].corrections == CorrectionTable.untuned()
}

test "repeated requests don't starve the last voice" {
  var board = playing(3, [])
  for turn in 0..6 {
    board.tune_all()
    expect board.calibrating() == turn % 3
    board.almost_calibrate(turn % 3)
    board.record_reading(turn % 3, 0)
  }
}

fn Board.finish_calibration(edit self, index: Size) {
  @almost_calibrate(index)
  @record_reading(index, 0)
  @start_calibration()
}

fn Board.needs(self) -> List<Bool> { @voices.map(voice => voice.needs_tuning(@upkeep)) }

test "a tuned voice is stale from just a step above the warmth where its calibration began" {
  (began, step) = each((0, 1), (7, 10), (0, 100), (99, 1))
  var board = playing(1, [])
  board.warm_to(began)
  board.set_step(step)
  board.start_calibration()
  board.warm_to(began + step - 1)
  board.finish_calibration(0)
  expect board.needs() == [false]
  board.warm_to(began + step)
  expect board.needs() == [true]
  board.set_step(0)
  expect board.needs() == [false]
}

test "a voice that's stale again as it finishes gets its table, and waits behind the others" {
  var board = playing(2, [])
  board.set_step(1)
  board.start_calibration()
  board.warm_to(1)
  board.finish_calibration(0)
  expect board.voices[0].corrections != CorrectionTable.untuned()
  expect board.needs() == [true, true] and board.calibrating() == 1
  board.finish_calibration(1)
  expect board.needs() == [true, false] and board.calibrating() == 0
}

test "a new step interrupts a calibration only if its voice is then neither stale nor asked for" {
  var board = playing(1, [])
  board.tune_all()
  board.finish_calibration(0)
  board.warm_to(10)
  board.set_step(5)
  board.start_calibration()
  board.set_step(10)
  expect board.calibrating() == 0

  is_asked_for = each(true, false)
  if is_asked_for { board.request_tuning(0) }
  board.set_step(11)
  expect board.needs() == [is_asked_for] and board.voices[0].is_calibrating() == is_asked_for
  expect board.voices[0].outcome == if is_asked_for { :tuned } else { :interrupted }
}

test "a stale voice's failed calibration neither makes a request nor settles one" {
  var board = playing(1, [])
  board.set_step(10)
  is_asked_for = each(true, false)
  if is_asked_for { board.request_tuning(0) }
  board.start_calibration()
  board.record_reading(0, none)
  expect board.needs() == [true]
  board.set_step(0)
  expect board.needs() == [is_asked_for] and board.voices[0].failures == 1
}

fn Board.fail_calibrations(edit self, index: Size, times: Int) {
  @request_tuning(index)
  for _ in 0..times {
    @start_calibration()
    @record_reading(index, none)
  }
}

test "a failed calibration is retried, and the third failure retires the voice" {
  var board = playing(2, [])
  board.fail_calibrations(0, 3)
  expect board.voices[0].is_retired()
  expect board.press(60, ann) == Assignment { voice: 1, stolen: none }
  expect board.press(64, ann) == Assignment { voice: 1, stolen: 60 }
  board.tune_all()
  expect board.calibrating() is none
}

test "a success clears earlier failures, and an interruption isn't one" {
  var board = playing(1, [])
  board.fail_calibrations(0, 2)
  board.start_calibration()
  _ = board.press(60, ann)
  board.leave(ann)
  board.advance(1s)
  expect board.voices[0].failures == 2

  board.start_calibration()
  board.almost_calibrate(0)
  board.record_reading(0, 0)
  board.fail_calibrations(0, 2)
  expect not board.voices[0].is_retired()
}

test "with upkeep on, silent voices go tuned first, then with an old table, then untuned" {
  var board = playing(3, [])
  for index in [1, 2] {
    board.request_tuning(index)
    board.start_calibration()
    board.finish_calibration(index)
    board.warm_to(5)
  }

  board.set_step(5)
  expect board.needs() == [true, true, false]
  expect [60, 62, 64].map(note => board.press(note, ann)?.voice) == [2, 1, 0]
}

test "the spared voice is the fading one whose key came up first, of those that need tuning" {
  var board = playing(4, [60])
  board.request_tuning(1)
  board.start_calibration()
  board.finish_calibration(1)
  for note in [62, 64, 65] { _ = board.press(note, ann) }
  expect board.notes() == [60, 65, 62, 64]

  // Only 65 is on a tuned voice. The pedal makes the fades begin together.
  board.press_pedal(ann)
  for note in [65, 64, 60, 62] { _ = board.release(note) }
  board.lift_pedal()
  board.set_step(10)
  expect [70, 71, 72, 73].map(note => board.press(note, ann)?.stolen) == [65, 60, 62, 64]
}

test "a fading note keeps its voice, even a spared one, while no tuned voice is silent" {
  var board = playing(2, [60])
  _ = board.release(60)
  board.set_step(10)
  expect board.press(60, ann) == Assignment { voice: 0, stolen: none }
}

test "a fading note moves to the tuned voice that's been silent longest, and its own waits in line" {
  var board = playing(5, [60])
  _ = board.release(60)
  board.set_step(10)
  board.start_calibration()
  for index in [1, 2] { board.finish_calibration(index) }
  expect board.press(60, ann) == Assignment { voice: 1, stolen: none }
  expect board.notes() == [none, 60, none, none, none]
  for index in [3, 4, 0] {
    expect board.calibrating() == index
    board.finish_calibration(index)
  }
}

test "with upkeep on, a silent voice with failures goes after the spared one, and before a sustained one" {
  var board = playing(3, [60, 62])
  board.fail_calibrations(2, 1)
  _ = board.release(60)
  board.press_pedal(ann)
  _ = board.release(62)
  board.set_step(10)
  expect [70, 71, 72].map(note => board.press(note, ann)?.voice) == [0, 2, 1]
}

test "an audition of a voice's own note presses it again, for the new caller" {
  var board = playing(2, [60])
  if each(true, false) { board.press_pedal(ann) }
  if each(true, false) { _ = board.release(60) }
  expect board.audition(60, 0, bob) == Assignment { voice: 0, stolen: none }
  board.leave(ann)
  expect board.voices[0].activity == :held(60, Holders(bob))
}

test "an audition neither cuts off a held or sustained note, nor plays it on a second voice" {
  var board = playing(2, [60])
  board.tune_all()
  board.press_pedal(ann)
  if each(true, false) { _ = board.release(60) }
  before = copy board
  expect board.audition(62, 0, ann) is none
  expect board.audition(60, 1, ann) is none
  expect board == before and board.calibrating() == 1
}

test "an audition moves its note from the voice where it's fading, which is then the last silent" {
  var board = playing(3, [60, 62])
  board.leave(ann)
  expect board.audition(60, 1, bob) == Assignment { voice: 1, stolen: 62 }
  expect board.notes() == [none, 60, none] and board.next_fade_end() is none
  expect board.press(64, bob)?.voice == 2
}

test "an audition takes the spared voice, whether it's fading or being calibrated" {
  var board = playing(3, [60])
  _ = board.release(60)
  board.set_step(10)
  expect board.audition(62, 0, ann) == Assignment { voice: 0, stolen: 60 }

  board.start_calibration()
  board.almost_calibrate(1)
  expect board.audition(64, 1, ann) == Assignment { voice: 1, stolen: none }
  expect board.voices[1].outcome is :interrupted and board.voices[1].failures == 0
  expect board.voices[1].corrections == CorrectionTable.untuned()
}
