// Plays long random sessions, and compares the notes that sound with a model of the keyboard. They
// also check what becomes of each voice's table.
import random
import ./board { VoiceCount }
import ./calibration { Failure }
import ./correction { CorrectionTable }
import ./oscillator { Condition }
import ./pitch { Note }
import ./simulator { powered_on, worst_error }
import ./status { VoiceState }
import ./upkeep { Percent }
import ./voice { Outcome, Voice }

// The model knows nothing of voices or tuning, since neither should change what a player hears.
data Sound { note: Note, state: VoiceState, holders: List<Int> = [], fade_left: Duration = 1s }

type Keyboard {
  sounds: List<Sound> = [],  // in the order that their keys last moved
  pedal_holders: List<Int> = [],
}

// The note that has to make way for this one with upkeep off, if only `room` can sound at once.
fn Keyboard.note_to_cut_off(self, note: Note, room: Int) -> Note? {
  if @sounds.size < room or @sounds.any(sound => sound.note == note) { return none }
  (@notes_in(:fading) + @notes_in(:sustained) + @notes_in(:held)).first()
}

// From the one whose key moved longest ago.
fn Keyboard.notes_in(self, state: VoiceState) -> List<Note> {
  @sounds.filter(sound => sound.state == state).map(sound => sound.note)
}

fn Keyboard.press(edit self, note: Note, holder: Int, cut_off: Note?) {
  others = @sounds.filter(sound => sound.note == note).flat_map(sound => sound.holders)
  @sounds.retain(sound => sound.note != note and sound.note != cut_off)
  @sounds.push(Sound { note, state: :held, holders: others + [holder] })
}

fn Keyboard.release(edit self, note: Note) {
  at = @sounds.find_where(sound => sound.note == note and sound.state is :held) else return
  sound = @sounds.remove(at)
  @sounds.push(Sound { note, state: if @pedal_holders.is_empty() { :fading } else { :sustained } })
}

fn Keyboard.set_pedal(edit self, holder: Int?) {
  if holder is some(id) { @pedal_holders.push(id) } else { @pedal_holders.clear() }
  for edit sound in @sounds {
    if holder is none and sound.state is :sustained { sound.state = :fading }
  }
}

// A departing caller's keys all come up at once, and `order` breaks the tie.
fn Keyboard.leave(edit self, holder: Int, order: [Note]) {
  for edit sound in @sounds { sound.holders.retain(other => other != holder) }
  for note in order {
    if @sounds.any(sound => sound.note == note and sound.holders.is_empty()) { @release(note) }
  }

  @pedal_holders.retain(other => other != holder)
  if @pedal_holders.is_empty() { @set_pedal(none) }
}

fn Keyboard.wait(edit self, time: Duration) {
  for edit sound in @sounds {
    if sound.state is :fading { sound.fade_left -= time }
  }

  @sounds.retain(sound => sound.fade_left > 0s)
}

fn check_audition(note: Note, index: Size, keyboard: Keyboard, voices: [Voice], reply: Reply) {
  if index >= voices.size {
    expect reply is :refused(:no_such_voice)
    return
  }

  occupant = voices[index].note()
  lasting = keyboard.notes_in(:held) + keyboard.notes_in(:sustained)
  if voices[index].is_retired() {
    expect reply is :refused(:voice_retired)
  } else if occupant != note and lasting.any(other => other == note or other == occupant) {
    expect reply is :refused(:busy)
  } else {
    expect reply is :pressed(_, given, _) and given.voice == index
  }
}

// Sends a request to both the board and the keyboard, and checks the reply. It leaves the choice of
// a PRESS's voice for its caller to check, since that depends on upkeep.
fn send(
  request: Request,
  caller: Caller,
  edit simulator: Simulator,
  edit keyboard: Keyboard,
) -> Reply {
  before = copy simulator
  voices = before.board.voices
  reply = run(edit simulator, caller, request)
  if reply is :refused(_) { expect simulator == before }
  match request {
    :press(_) if voices.all(voice => voice.is_retired()) => expect reply is :refused(:no_voice_left)
    :press(_) => expect reply is :pressed(_, _, _)
    :audition(note, index) => check_audition(note, index, keyboard, voices, reply)
    :release(note) => keyboard.release(note)
    :set_pedal(is_down) => keyboard.set_pedal(if is_down { caller.id } else { none })
    else => {}
  }

  if request is :press(note) | :audition(note, _) and reply is :pressed(_, given, _) {
    occupant = voices[given.voice].note()
    expect given.stolen == if occupant == note { none } else { occupant }
    keyboard.press(note, caller.id, cut_off: given.stolen)
  }

  reply
}

fn random_request(edit rng: random.Rng) -> Request {
  note = Note(60 + rng.below(6))
  voice = Size(rng.below(5))
  match rng.below(23) {
    0..=5 => :press(note)
    6..=13 => :release(note)
    14..=16 => :set_pedal(rng.chance(0.4))
    17 => :tune_all
    18 => :tune_voice(voice)
    19..=21 => :audition(note, voice)
    else =>
      :set_condition(voice, if rng.chance(0.5) { :healthy } else { Condition.all[rng.below(4)] })
  }
}

fn take_random_step(edit simulator: Simulator, edit keyboard: Keyboard, edit rng: random.Rng) {
  caller = Caller { id: rng.below(3) }
  voices = Status.of(simulator).voices
  if rng.chance(0.3) {
    time = 100ms * rng.below(20)
    simulator.advance(simulator.board.uptime + time)
    return keyboard.wait(time)
  }

  if rng.chance(0.05) {
    simulator.operate((edit board) => board.leave(caller))
    return keyboard.leave(caller.id, voices.filter_map(voice => voice.note))
  }

  room = voices.count(voice => voice.state is not :retired)
  request = random_request(edit rng)
  expected = if request is :press(note) { keyboard.note_to_cut_off(note, room) } else { none }
  reply = send(request, caller, edit simulator, edit keyboard)
  if request is :press(_) and reply is :pressed(_, given, _) { expect given.stolen == expected }
}

test "tuning and faults never change which notes sound, until a voice is retired" (seed: Int) {
  var rng = random.new(seed), keyboard = Keyboard {}
  warm_up = each(1m, 3s)  // With the second, the session begins during the wait before tuning.
  var simulator = powered_on(voices: 1 + rng.below(4), seed: seed, warm_up: warm_up)
  for _ in 0..300 {
    take_random_step(edit simulator, edit keyboard, edit rng)
    voices = Status.of(simulator).voices
    expect Status.of(simulator).is_pedal_down == not keyboard.pedal_holders.is_empty()
    heard = voices.filter_map(voice => (try voice.note, voice.state.code))
    expect heard.sorted() == keyboard.sounds.map(sound => (sound.note, sound.state.code)).sorted()
  }

  // Once everyone has gone, no note hangs and all of the tuning gets done.
  for id in 0..3 {
    simulator.operate((edit board) => board.leave(Caller { id }))
  }

  simulator.advance(simulator.board.uptime + 5m)
  for voice in Status.of(simulator).voices {
    expect voice.state is :silent | :retired and not voice.needs_tuning
  }
}

// Checks what one step did to a voice.
fn check_tuning(was: Voice, simulator: Simulator, index: Size) {
  now = simulator.board.voices[index]
  is_broken = simulator.oscillators[index].condition is not :healthy
  was_just_tuned = was.is_requested and not now.is_requested and not now.is_retired()
  if was_just_tuned {
    expect now.outcome is :tuned and now.failures == 0
    expect not is_broken and worst_error(simulator, index) <= 3 * pitch.cent
  } else {
    expect now.corrections == was.corrections
    expect now.failures == was.failures or (is_broken and now.failures > was.failures)
  }

  expect now.is_retired() == (was.is_retired() or now.failures == 3)
}

// Returns how the calibrations ended, of voices that already had a table of their own to lose.
fn play_tuning_session(seed: Int) -> List<Outcome> {
  var rng = random.new(seed), keyboard = Keyboard {}, endings = List<Outcome>()
  var simulator = powered_on(voices: 1 + rng.below(4), seed: seed)
  for _ in 0..300 {
    before = copy simulator.board.voices
    take_random_step(edit simulator, edit keyboard, edit rng)
    for index, now in simulator.board.voices {
      was = before[index]
      check_tuning(was, simulator, index)
      if was.is_calibrating() and not now.is_calibrating() {
        if was.corrections != CorrectionTable.untuned() { endings.push_unique(now.outcome) }
      }
    }
  }

  endings
}

test "only a success changes a table, and only a broken voice fails or is retired" (seed: Int) {
  _ = play_tuning_session(seed)
}

test "the sessions reach each way that a tuned voice's next calibration can end" {
  endings = List.filled_by(100, seed => play_tuning_session(seed)).join([])
  expect endings.has(:tuned) and endings.has(:interrupted)
  for failure in Failure.all { expect endings.has(:failed(failure)) }
}

// A model of upkeep, written from PROTOCOL.md. It sees each calibration begin and end, and works
// out which voices need tuning, which of them is next, and which voice a note takes.
data Tuning { is_asked_for: Bool = false, began_at: Int? = none, tuned_at: Int? = none }

type Technician {
  tunings: List<Tuning>,
  silent: List<Int>,  // the silent voices, from the one that has been so longest
  step: Int = 0,
  warmth: Int = 0,
}

fn Technician.needs_tuning(self, index: Int, voices: [Voice]) -> Bool {
  tuning = @tunings[index]
  is_recent = tuning.tuned_at is some(warmth) and @warmth < warmth + @step
  is_stale = @step != 0 and (not is_recent or voices[index].failures != 0)
  not voices[index].is_retired() and (tuning.is_asked_for or is_stale)
}

// Follows one event or request, and checks the board afterward.
fn Technician.follow(edit self, before: [Voice], simulator: Simulator) {
  voices = simulator.board.voices
  @warmth = (simulator.warmth() * 100.0).round().to_int() else panic("it's a fraction")
  for index, was in before {
    if was.is_sounding() and not voices[index].is_sounding() { @silent.push(index) }
  }

  if before.find_where(was => was.is_calibrating()) is some(index) {
    if voices[index].stamp != before[index].stamp {
      @silent.push(index)
      if voices[index].outcome is :tuned {
        @tunings[index] = Tuning { tuned_at: @tunings[index].began_at }
      }
    }
  }

  @silent.retain(index => not voices[index].is_sounding() and not voices[index].is_retired())
  next = @silent.first_where(index => @needs_tuning(index, voices))
  if voices.find_where(voice => voice.is_calibrating()) is some(index) {
    expect @needs_tuning(index, voices)
    if voices[index].stamp != before[index].stamp {
      expect next == index
      @tunings[index].began_at = @warmth
    }
  } else {
    expect next is none or simulator.board.wait_end() is not none
  }

  @silent.retain(index => voices[index].activity is :silent)
  for index, shown in Status.of(simulator).voices {
    expect shown.needs_tuning == @needs_tuning(index, voices)
    expect voices[index].tuned_warmth == @tunings[index].tuned_at
  }
}

// The voices whose notes are in `state`, from the one whose key moved longest ago.
fn voices_in(state: VoiceState, keyboard: Keyboard, voices: [Voice]) -> List<Int> {
  keyboard.notes_in(state).filter_map(note => voices.find_where(voice => voice.note() == note))
}

fn Technician.voice_for(self, note: Note, keyboard: Keyboard, voices: [Voice]) -> Int? {
  fading = voices_in(:fading, keyboard, voices)
  faultless = @silent.filter(index => voices[index].failures == 0)
  tuned = faultless.first_where(index => not @needs_tuning(index, voices))
  if voices.find_where(voice => voice.note() == note) is some(own) {
    may_move = @step != 0 and fading.has(own) and @needs_tuning(own, voices)
    return if may_move { tuned else own } else { own }
  }

  last_resorts = voices_in(:sustained, keyboard, voices) + voices_in(:held, keyboard, voices)
  calibrating = voices.find_where(voice => voice.is_calibrating())
  if @step == 0 {
    return @silent.first() else calibrating else (fading + last_resorts).first()
  }

  spared = calibrating else fading.first_where(index => @needs_tuning(index, voices))
  tuned
    else faultless.first_where(index => @tunings[index].tuned_at is not none)
    else faultless.first()
    else fading.first_where(index => spared != index)
    else spared
    else (@silent + last_resorts).first()
}

fn Technician.send(
  edit self,
  request: Request,
  edit simulator: Simulator,
  edit keyboard: Keyboard,
) {
  before = copy simulator.board.voices
  expected = if request is :press(note) { @voice_for(note, keyboard, before) } else { none }
  reply = send(request, Caller { id: 1 }, edit simulator, edit keyboard)
  match request {
    :press(_) if expected is none => expect reply is :refused(:no_voice_left)
    :press(_) => expect reply is :pressed(_, given, _) and given.voice == expected
    :set_upkeep(step) => @step = step
    :tune_all => {
      for edit tuning in @tunings { tuning.is_asked_for = true }
    }
    :tune_voice(index) if index < before.size => @tunings[index].is_asked_for = true
    else => {}
  }

  @follow(before, simulator)
  if reply is :tuning(waiting) {
    expect waiting == Status.of(simulator).voices.count(voice => voice.needs_tuning)
  }
}

test "in random sessions, upkeep tunes and assigns voices as its model does" (seed: Int) {
  var rng = random.new(seed), keyboard = Keyboard {}
  voices = VoiceCount(1 + rng.below(5))
  var simulator = powered_on(voices: voices, seed: seed, warm_up: each(3s, 15s, 1m))
  var model = Technician {
    tunings: List.filled(voices, Tuning {}),
    silent: List.filled_by(voices, index => Int(index)),
  }

  steps: [Percent; 6] = [0, 1, 2, 5, 20, 100]
  for _ in 0..300 {
    if rng.chance(0.8) {
      request = if rng.chance(0.1) {
        :set_upkeep(steps[rng.below(6)])
      } else {
        random_request(edit rng)
      }

      model.send(request, edit simulator, edit keyboard)
      continue
    }

    time = 100ms * rng.below(20)
    until = simulator.board.uptime + time
    keyboard.wait(time)
    while simulator.board.uptime < until {
      before = copy simulator.board.voices
      simulator.advance(min(until, simulator.next_event() else until))
      model.follow(before, simulator)
    }
  }
}

test "upkeep tunes all eight voices, with no interruption, under a note every 60 ms" (seed: Int) {
  var simulator = powered_on(voices: 8, seed: each(1, seed), release: 500ms)
  player = Caller { id: 1 }
  for ms in 0..22_000 by 4 {
    simulator.advance(1ms * ms)
    note = Note(48 + 5 * (ms / 60) % 24)
    if ms % 60 == 0 { _ = run(edit simulator, player, :press(note)) }
    if ms % 60 == 48 { _ = run(edit simulator, player, :release(note)) }
    if ms == 2000 { _ = run(edit simulator, player, :set_upkeep(10)) }
    expect simulator.board.voices.all(voice => voice.outcome is :untried | :tuned)
  }

  for voice in Status.of(simulator).voices {
    expect voice.outcome is :tuned and not voice.needs_tuning
  }
}

test "any frame is either malformed or answered, and a refusal changes nothing" (fields: [u8; 2]) {
  before = powered_on(voices: 2, warm_up: 1m)
  for kind in 0..14 {
    for size in 1..=3 {
      parsed = protocol.parse_frame([0, u8(size), u8(kind), fields[0], fields[1]])
      expect parsed is not :incomplete
      :request(request, consumed) = parsed else continue
      expect consumed == 2 + size

      var simulator = copy before
      reply = run(edit simulator, Caller { id: 1 }, request).frame()
      expect reply.be16(0) == u16.of(reply.size - 2)
      if reply[2] == 0xFE { expect simulator == before }
    }
  }
}
