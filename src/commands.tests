// Plays long random sessions, and compares the notes that sound with a model of the keyboard.
import random
import ./oscillator { Condition }
import ./pitch { Note }
import ./simulator { Design }
import ./status { VoiceState }

// The model knows nothing of voices or tuning, since neither should change what a player hears.
data Sound { note: Note, state: VoiceState, holder: Int, fade_left: Duration = 1s }

type Keyboard {
  sounds: List<Sound> = [],  // in the order that their keys last moved
  pedal_holder: Int? = none,
}

// Returns the note that had to make room.
fn Keyboard.press(edit self, note: Note, holder: Int, room: Int) -> Note? {
  @sounds.retain(sound => sound.note != note)
  @sounds.push(Sound { note, state: :held, holder })
  if @sounds.size <= room { return none }
  oldest = @sounds.find_where(sound => sound.state is :fading)
    else @sounds.find_where(sound => sound.state is :sustained)
    else 0
  @sounds.remove(oldest).note
}

fn Keyboard.release(edit self, note: Note) {
  at = @sounds.find_where(sound => sound.note == note and sound.state is :held) else return
  sound = @sounds.remove(at)
  @sounds.push(Sound { ..sound, state: if @pedal_holder is none { :fading } else { :sustained } })
}

fn Keyboard.set_pedal(edit self, holder: Int?) {
  @pedal_holder = holder
  for edit sound in @sounds {
    if holder is none and sound.state is :sustained { sound.state = :fading }
  }
}

// A departing caller's keys all come up at once, and `order` breaks the tie.
fn Keyboard.leave(edit self, holder: Int, order: [Note]) {
  for note in order {
    if @sounds.any(sound => sound.note == note and sound.holder == holder) { @release(note) }
  }

  if @pedal_holder == holder { @set_pedal(none) }
}

fn Keyboard.wait(edit self, time: Duration) {
  for edit sound in @sounds {
    if sound.state is :fading { sound.fade_left -= time }
  }

  @sounds.retain(sound => sound.fade_left > 0s)
}

fn random_request(edit rng: random.Rng) -> Request {
  note = Note(60 + rng.below(6))
  voice = Size(rng.below(5))
  match rng.below(20) {
    0..=5 => :press(note)
    6..=13 => :release(note)
    14..=16 => :set_pedal(rng.chance(0.4))
    17 => :tune_all
    18 => :tune_voice(voice)
    else =>
      :set_condition(voice, if rng.chance(0.5) { :healthy } else { Condition.all[rng.below(4)] })
  }
}

fn take_random_step(edit simulator: Simulator, edit keyboard: Keyboard, edit rng: random.Rng) {
  caller = Caller { id: rng.below(2) }
  voices = Status.of(simulator).voices
  if rng.chance(0.3) {
    time = 100ms * rng.below(20)
    simulator.advance(simulator.board.uptime + time)
    return keyboard.wait(time)
  }

  if rng.chance(0.05) {
    simulator.operate((edit board) => board.leave(caller))
    return keyboard.leave(caller.id, voices.filter_map(voice => voice.note))
  }

  room = voices.count(voice => voice.state is not :retired)
  request = random_request(edit rng)
  reply = run(edit simulator, caller, request)
  match request {
    :press(_) if room == 0 => expect reply is :refused(:no_voice_left)
    :press(note) => {
      stolen = keyboard.press(note, caller.id, room)
      expect reply is :pressed(_, given, _) and given.stolen == stolen
    }
    :release(note) => keyboard.release(note)
    :set_pedal(is_down) => keyboard.set_pedal(if is_down { caller.id } else { none })
    else => {}
  }
}

test "tuning and faults never change which notes sound, until a voice is retired" (seed: Int) {
  var rng = random.new(seed), keyboard = Keyboard {}
  var simulator = Simulator(Design { voices: 1 + rng.below(4), seed, release: 1s, warm_up: 1m })
  for _ in 0..300 {
    take_random_step(edit simulator, edit keyboard, edit rng)
    voices = Status.of(simulator).voices
    heard = voices.filter_map(voice => (try voice.note, voice.state.code))
    expect heard.sorted() == keyboard.sounds.map(sound => (sound.note, sound.state.code)).sorted()
  }

  // Once everyone has gone, no note hangs and all of the tuning gets done.
  for id in 0..2 {
    simulator.operate((edit board) => board.leave(Caller { id }))
  }

  simulator.advance(simulator.board.uptime + 5m)
  for voice in Status.of(simulator).voices {
    expect voice.state is :silent | :retired and not voice.needs_tuning
  }
}

test "any frame is either malformed or answered, and a refusal changes nothing" (fields: [u8; 2]) {
  before = Simulator(Design { voices: 2, seed: 1, release: 1s, warm_up: 1m })
  for kind in 0..12 {
    for size in 1..=3 {
      parsed = protocol.parse_frame([0, u8(size), u8(kind), fields[0], fields[1]])
      expect parsed is not :incomplete
      :request(request, consumed) = parsed else continue
      expect consumed == 2 + size

      var simulator = copy before
      reply = run(edit simulator, Caller { id: 1 }, request).frame()
      expect reply.be16(0) == u16.of(reply.size - 2)
      if reply[2] == 0xFE { expect simulator == before }
    }
  }
}
