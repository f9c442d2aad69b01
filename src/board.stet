// The board's firmware, which decides what each voice does.
import ./voice { Voice }

pub const max_voices = 64

pub type VoiceCount = Int where 1 <= it <= max_voices

pub type Board { pub readonly voices: List<Voice> }

pub fn Board.new(voice_count: VoiceCount) -> Board {
  Board { voices: List.filled(voice_count, Voice {}) }
}
