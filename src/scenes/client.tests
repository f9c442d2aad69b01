// The caller that the scenes share. It spells out the bytes of PROTOCOL.md, and doesn't use the
// server's own encoder.
import cursor
import server/listener { Connection }
import server/scenarios { wait, write_bytes, write_bytes_until }

// --- Frames ---

pub fn frame(body: [u8]) -> List<u8> { concat([u16(body.size).be_bytes(), body]) }

// Sends one request on the named connection, and returns the body of the one frame that comes back.
// That takes 100 ms.
pub fn ask(connection: Str, request: [u8]) -> List<u8> {
  reply = write_bytes(connection, frame(request), 1s).bytes()
  expect reply.be16(0) == u16.of(reply.size - 2)
  reply[2..]
}

// Like `ask`, for a caller that has to keep time. It returns as soon as the reply has arrived.
pub fn ask_quickly(edit caller: Connection, request: [u8]) -> List<u8> {
  caller.send(frame(request))
  receive(edit caller)
}

pub fn receive(edit caller: Connection) -> List<u8> {
  size = caller.read_exact(2).be16(0) else panic("two bytes were read")
  caller.read_exact(size)
}

pub const note_and_pedal: List<u8> = frame([0x02, 60]) + frame([0x04, 1])

// --- Decoding replies ---

// The cases of these three are in the order of their codes.
pub type VoiceState = silent | held | fading | sustained | calibrating | retired
pub type LastCalibration = untried | tuned | interrupted | no_signal | out_of_range | unsteady
pub type Condition = healthy | dead | stuck | unstable

// The fields of a voice record that say how far its tuning has got.
pub data Tuning {
  state: VoiceState = :silent,
  is_needed: Bool = false,
  last: LastCalibration = :untried,
  failures: u8 = 0,
}

pub const awaiting_first_try: Tuning = Tuning { is_needed: true }
pub const awaiting_retry_as_dead: Tuning = Tuning { is_needed: true, last: :no_signal, failures: 1 }
pub const tuned: Tuning = Tuning { last: :tuned }
pub const retired_as_dead: Tuning = Tuning { state: :retired, last: :no_signal, failures: 3 }

pub data VoiceRecord { note: u8?, pitch_error: Int?, tuning: Tuning, condition: Condition }

pub fn VoiceRecord.state(self) -> VoiceState { @tuning.state }

// The voice records of a STATUS or a CHANGED.
pub fn records(status: [u8]) -> List<VoiceRecord> {
  status[4..].chunks(10).map(bytes => {
    [state, note, _, _, _, _, needs_tuning, last, failures, condition] =
      bytes else panic("a voice record has ten bytes")
    expect needs_tuning <= 1
    VoiceRecord {
      note: optional_note(note),
      pitch_error: optional_error(bytes[2..6]),
      tuning: Tuning {
        state: VoiceState.all[state],
        is_needed: needs_tuning == 1,
        last: LastCalibration.all[last],
        failures,
      },
      condition: Condition.all[condition],
    }
  })
}

fn optional_note(byte: u8) -> u8? {
  if byte == 0xFF { none } else { byte }
}

fn optional_error(bytes: [u8]) -> Int? {
  bits = bytes.be32(0) else panic("a pitch error has four bytes")
  if bits == 0x8000_0000 { none } else { Int(i32.wrap(bits)) }
}

// The pitch error in a PRESSED, of a note that can be heard.
pub fn error_in(pressed: [u8]) -> Int { optional_error(pressed[4..]) else panic("it has no pitch") }

// The voice that a note got, and the note that it cut off there.
pub data Pressed { voice: u8, cut_off: u8? = none }

fn pressed_from(reply: [u8], note: u8) -> Pressed {
  expect reply[..2] == [0x82, note]
  Pressed { voice: reply[2], cut_off: optional_note(reply[3]) }
}

// --- Looking at the board ---

pub fn voice_records() -> List<VoiceRecord> { records(ask("observer", [0x01])) }

pub fn states() -> List<VoiceState> { voice_records().map(record => record.state()) }

// Each voice's state and note.
pub fn sounds() -> List<(VoiceState, u8?)> {
  voice_records().map(record => (record.state(), record.note))
}

pub fn tunings() -> List<Tuning> { voice_records().map(record => record.tuning) }

pub fn tuning_of(voice: Int) -> Tuning { tunings()[voice] }

pub fn is_pedal_down() -> Bool { ask("observer", [0x01])[2] == 1 }

pub fn tuned_warmths() -> List<u8> { ask("a", [0x0B])[4..] }

// The whole TABLE reply.
pub fn table_of(voice: u8) -> List<u8> { ask("a", [0x05, voice]) }

// The TABLE of a voice that has never been tuned.
pub fn untuned_table(voice: u8) -> List<u8> {
  var reply: List<u8> = [0x85, voice]
  for octave in 0..12 { reply.put_be16(u16(6400 + 4800 * octave)) }
  reply
}

// --- Playing and tuning ---
// Each request has to be accepted. `by` names the connection, which is otherwise "a".

pub fn press(note: u8, by: Str = "a") -> Pressed { pressed_from(ask(by, [0x02, note]), note) }

pub fn error_at_press(note: u8) -> Int { error_in(ask("a", [0x02, note])) }

pub fn audition(note: u8, voice: u8, by: Str = "a") -> Pressed {
  pressed_from(ask(by, [0x0C, note, voice]), note)
}

pub fn release(note: u8) { expect ask("a", [0x03, note])[..2] == [0x83, note] }

pub fn press_pedal(by: Str = "a") { expect ask(by, [0x04, 1]) == [0x84, 1] }

pub fn lift_pedal(by: Str = "a") { expect ask(by, [0x04, 0]) == [0x84, 0] }

pub fn tune_all(by: Str = "a") { expect ask(by, [0x06])[0] == 0x86 }

pub fn tune_voice(voice: u8) { expect ask("a", [0x07, voice])[0] == 0x86 }

pub fn set_condition(voice: u8, condition: Condition) {
  code = u8(Int(condition))
  expect ask("a", [0x08, voice, code]) == [0x88, voice, code]
}

pub fn set_upkeep(step: u8) { expect ask("a", [0x0A, step])[..2] == [0x8A, step] }

// Plays middle C on each voice in turn, and returns their pitch errors.
pub fn play_each_voice(voices: Int) -> List<Int> {
  List.filled_by(voices, voice => {
    pressed = ask("a", [0x02, 60])
    expect Int(pressed[2]) == voice
    expect voice_records()[voice].pitch_error == error_in(pressed)
    release(60)
    wait(500ms)
    error_in(pressed)
  })
}

// --- Watching ---

// This also reads the CHANGED that comes at once.
pub fn watch(connection: Str) {
  expect write_bytes(connection, frame([0x09]), 1s).bytes().starts_with(frame([0x89]))
}

// Reads a watcher's connection for a while, and returns the voices' states from each CHANGED.
pub fn changes(connection: Str, time: Duration) -> List<List<VoiceState>> {
  input = write_bytes_until(connection, [], time, _ => false).bytes()
  var reader = cursor.new(input), seen = List<List<VoiceState>>()
  while not reader.is_at_end() {
    size = reader.be16()
    body = reader.bytes(size)
    expect body[0] == 0xC1
    seen.push(records(body).map(record => record.state()))
  }

  seen
}
