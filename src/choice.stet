// Which voice a PRESS takes, in the order that PROTOCOL.md gives for upkeep on, and README.md for
// upkeep off. The claims on Board.press check it.
import ./pitch { Note }
import ./upkeep { Upkeep }
import ./voice { Voice, first_by_stamp }

// A note that isn't sounding takes the first of these that there is. Among voices of the same rank,
// it takes the one with the earliest stamp.
type Rank =
  | silent                 // with upkeep on, one with no failures that doesn't need tuning
  | silent_with_old_table  // only with upkeep on
  | silent_and_untuned     // only with upkeep on
  | calibrating            // only with upkeep off, since otherwise it's spared
  | fading
  | spared                // only with upkeep on
  | silent_with_failures  // only with upkeep on
  | sustained
  | held

// A retired voice has no rank.
inline fn rank(voice: Voice, upkeep: Upkeep, is_spared: Bool) -> Rank? {
  match voice.activity {
    :silent if not upkeep.is_on() => :silent
    :silent if voice.failures == 0 and not voice.needs_tuning(upkeep) => :silent
    :silent if voice.failures == 0 and voice.tuned_warmth is not none => :silent_with_old_table
    :silent if voice.failures == 0 => :silent_and_untuned
    :calibrating(_) if not is_spared => :calibrating
    :fading(_, _) if not is_spared => :fading
    :calibrating(_) | :fading(_, _) => :spared
    :silent => :silent_with_failures
    :sustained(_) => :sustained
    :held(_, _) => :held
    :retired => none
  }
}

// A voice that a note could take. `place` is the position of its Rank.
data Candidate { index: Size, place: Int, stamp: Int }

// Returns none if every voice is retired.
pub fn voice_for(note: Note, voices: [Voice], upkeep: Upkeep) -> Int? {
  spared = spared_voice(voices, upkeep)
  var best: Candidate? = none
  for index, voice in voices {
    // No earlier voice has the note, and `best` has the first rank among them.
    invariant every i in 0..index { voices[i].note() != note }
    invariant if best is some(chosen) {
      chosen.index < index
        and rank(voices[chosen.index], upkeep, spared == chosen.index) is some(its)
        and Int(its) == chosen.place
    }

    invariant every i in 0..index {
      if rank(voices[i], upkeep, spared == i) is some(its) {
        best is some(chosen) and chosen.place <= Int(its)
      }
    }

    if voice.note() == note { return voice_for_sounding_note(index, voices, upkeep) }
    place = Int(rank(voice, upkeep, is_spared: spared == index) else continue)
    if best is some(other) and (other.place, other.stamp) <= (place, voice.stamp) { continue }
    best = Candidate { index, place, stamp: voice.stamp }
  }

  best?.index
}

// A sounding note keeps its own voice. But with upkeep on, one that's only fading leaves a voice
// that needs tuning for one of the first rank, or a repeating note would never let it be tuned.
fn voice_for_sounding_note(own: Int, voices: [Voice], upkeep: Upkeep) -> Int {
  if not (upkeep.is_on() and voices[own].is_fading_to_tune(upkeep)) { return own }
  first_by_stamp(voices, voice => rank(voice, upkeep, is_spared: false) is some(:silent)) else own
}

// The voice that upkeep keeps from new notes if it can, so that steady playing can't stop tuning.
fn spared_voice(voices: [Voice], upkeep: Upkeep) -> Int? {
  if not upkeep.is_on() { return none }
  voices.find_where(voice => voice.is_calibrating())
    else first_by_stamp(voices, voice => voice.is_fading_to_tune(upkeep))
}
