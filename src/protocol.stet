// The frames that PROTOCOL.md describes.
import ./board { Assignment }
import ./correction { CorrectionTable }
import ./oscillator { Condition }
import ./pitch { Note, PitchError }
import ./status { Status, VoiceStatus }
import ./upkeep { Percent, Upkeep }
import ./voice { Outcome }

pub const header_size = 2
pub const max_request_size = 3
const absent: u8 = 0xFF  // stands for no note, no voice or no tuned warmth

pub type Request =
  | get_status
  | press(Note)
  | release(Note)
  | set_pedal(is_down: Bool)
  | get_table(voice: Size)
  | tune_all
  | tune_voice(voice: Size)
  | set_condition(voice: Size, condition: Condition)
  | watch
  | set_upkeep(step: Percent)
  | get_upkeep
  | audition(note: Note, voice: Size)

pub type Reply =
  | status(Status)
  | pressed(note: Note, assignment: Assignment, pitch_error: PitchError?)
  | released(note: Note, voice: Size?)
  | pedal_set(is_down: Bool)
  | corrections(voice: Size, corrections: CorrectionTable)
  | tuning(waiting: Size)
  | condition_set(voice: Size, condition: Condition)
  | watching
  | upkeep(upkeep: Upkeep, tuned_warmths: List<Percent?>)
  | changed(Status)
  | refused(Refusal)
  | goodbye(Goodbye)

pub table Refusal | code: u8 {
  no_voice_left   | 1
  no_such_voice   | 2
  voice_retired   | 3
  busy            | 4
}

pub table Goodbye | code: u8 {
  malformed       | 1
  full            | 2
  shutting_down   | 3
  too_slow        | 4
}

// What the start of a connection's unread input holds. `size` includes the header.
pub type Parsed = request(request: Request, size: Size) | incomplete | malformed

pub fn parse_frame(input: [u8]) -> Parsed {
  body_size = input.be16(0) else return :incomplete
  if body_size > max_request_size { return :malformed }
  size = header_size + Size(body_size)
  body = input.slice(header_size, size) else return :incomplete
  request = parse_request(body) else return :malformed
  :request(request, size)
}

fn parse_request(body: [u8]) -> Request? {
  match body {
    [0x01] => :get_status
    [0x02, note] => :press(try Note.of(note))
    [0x03, note] => :release(try Note.of(note))
    [0x04, position] if position <= 1 => :set_pedal(position == 1)
    [0x05, voice] => :get_table(voice)
    [0x06] => :tune_all
    [0x07, voice] => :tune_voice(voice)
    [0x08, voice, code] => {
      :set_condition(voice, try Condition.all.first_where(condition => condition.code == code))
    }
    [0x09] => :watch
    [0x0A, step] => :set_upkeep(try Percent.of(step))
    [0x0B] => :get_upkeep
    [0x0C, note, voice] => :audition(try Note.of(note), voice)
    else => none
  }
}

pub fn Reply.frame(self) -> List<u8> {
  body = @body()
  concat([u16(body.size).be_bytes(), body])
}

fn Reply.body(self) -> List<u8> {
  match self {
    :status(status) => [0x81] + status_bytes(status)
    :pressed(note, given, error) => {
      [0x82, u8(note), u8(given.voice), optional_byte(given.stolen)] + error_bytes(error)
    }
    :released(note, voice) => [0x83, u8(note), optional_byte(voice)]
    :pedal_set(is_down) => [0x84, flag(is_down)]
    :corrections(voice, corrections) => {
      [0x85, u8(voice)] + corrections.points.flat_map(control => u16(control).be_bytes())
    }
    :tuning(waiting) => [0x86, u8(waiting)]
    :condition_set(voice, condition) => [0x88, u8(voice), condition.code]
    :watching => [0x89]
    :upkeep(upkeep, tuned_warmths) => {
      [0x8A, u8(upkeep.step), u8(upkeep.warmth), u8(tuned_warmths.size)]
        + tuned_warmths.map(warmth => optional_byte(warmth))
    }
    :changed(status) => [0xC1] + status_bytes(status)
    :refused(reason) => [0xFE, reason.code]
    :goodbye(reason) => [0xFF, reason.code]
  }
}

fn status_bytes(status: Status) -> List<u8> {
  [u8(status.warmth), flag(status.is_pedal_down), u8(status.voices.size)]
    + status.voices.flat_map(voice_bytes)
}

fn voice_bytes(voice: VoiceStatus) -> List<u8> {
  [voice.state.code, optional_byte(voice.note)] + error_bytes(voice.pitch_error) + [
    flag(voice.needs_tuning),
    outcome_code(voice.outcome),
    u8(voice.failures),
    voice.condition.code,
  ]
}

table outcome_code(outcome: Outcome) -> u8 {
  :untried               => 0
  :tuned                 => 1
  :interrupted           => 2
  :failed(:no_signal)    => 3
  :failed(:out_of_range) => 4
  :failed(:unsteady)     => 5
}

fn error_bytes(error: PitchError?) -> List<u8> {
  signed = if error is some(known) { i32(known) } else { i32.min_value() }
  u32.wrap(signed).be_bytes()  // two's complement
}

fn flag(is_set: Bool) -> u8 {
  if is_set { 1 } else { 0 }
}

fn optional_byte(number: Int?) -> u8 { u8(number else return absent) }
