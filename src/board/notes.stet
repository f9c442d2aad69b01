// Pressing, auditioning and releasing notes, and ending their fades.
part of board

// Where a note went, and the other note that it cut off there.
pub data Assignment { voice: Size, stolen: Note? }

// Holds the note on the voice that choice.stet picks. Returns none if every voice is retired.
pub fn Board.press(edit self, note: Note, caller: Caller) -> Assignment? {
  claim (result is none) == (old @voices).all(voice => voice.is_retired())
  claim if result is none { self == old self }

  // The note is held on the voice that's reported, and leaves any other where it was fading.
  claim if result is some(given) {
    given.voice < @voices.size
      and was_pressed((old @voices)[given.voice], @voices[given.voice], note, caller)
      and leaves_others_alone(old @voices, @voices, note, given.voice)
  }

  // The note that's reported as cut off is the one that was.
  claim if result is some(given) {
    was = (old @voices)[given.voice].note()
    if given.stolen is some(other) {
      was == other and other != note
    } else {
      was is none or was == note
    }
  }

  // Another held note is only cut off if there's no silent or released voice.
  claim if result is some(given) and (old @voices)[given.voice].activity is :held(other, _) {
    other == note or every voice in old @voices { voice.activity is :held(_, _) | :retired }
  }

  // No held or sustained note is cut off while a voice is silent, calibrating or fading.
  claim if result is some(given) and given.stolen is not none {
    (old @voices)[given.voice].activity is :fading(_, _)
      or every voice in old @voices { voice.activity is :held(_, _) | :sustained(_) | :retired }
  }

  // No note at all is cut off while a working voice has none, unless upkeep is on and that voice is
  // being calibrated, or has failures and is due to be tried again.
  claim if result is some(given) and (old @voices)[given.voice].note() is some(other) {
    other == note or every voice in old @voices {
      voice.is_sounding()
        or voice.is_retired()
        or (@upkeep.step > 0
          and voice.needs_tuning(@upkeep)
          and (voice.is_calibrating() or voice.failures > 0))
    }
  }

  // With upkeep on, a note takes a good silent voice if there is one. It only stays on its own
  // instead if a key or the pedal is keeping it there, or that voice doesn't need tuning.
  claim if @upkeep.step > 0 and result is some(given) {
    taken = (old @voices)[given.voice]
    is_silent_and_good(taken, @upkeep)
      or (taken.note() == note
        and (taken.activity is :held(_, _) | :sustained(_) or not taken.needs_tuning(@upkeep)))
      or every voice in old @voices { not is_silent_and_good(voice, @upkeep) }
  }

  // A sounding note only changes voices if upkeep is on and it's fading on one that needs tuning.
  // It then takes the good voice that has been silent longest.
  claim every i, was in old @voices {
    if was.note() == note and result is some(given) and given.voice != i {
      @upkeep.step > 0
        and was.is_fading()
        and was.needs_tuning(@upkeep)
        and is_silent_and_good((old @voices)[given.voice], @upkeep)
        and every voice in old @voices {
          if is_silent_and_good(voice, @upkeep) { (old @voices)[given.voice].stamp <= voice.stamp }
        }
    }
  }

  // With upkeep on, no calibration is interrupted while a voice is fading, or is silent with no
  // failures.
  claim if @upkeep.step > 0
      and result is some(given)
      and (old @voices)[given.voice].is_calibrating() {
    every voice in old @voices {
      not voice.is_fading() and (voice.activity is not :silent or voice.failures > 0)
    }
  }

  // With upkeep on, the fading note whose voice is next to be tuned isn't cut off while another
  // note is fading.
  claim if @upkeep.step > 0 and result is some(given) and given.stolen is not none {
    if is_next_to_tune(old @voices, given.voice, @upkeep) {
      every i, was in old @voices { i == given.voice or not was.is_fading() }
    }
  }

  index = try choice.voice_for(note, @voices, @upkeep)
  hold(edit @voices, index, note, caller, edit @last_stamp)
}

// Presses the note on a voice of the caller's choice.
pub fn Board.audition(edit self, note: Note, index: Size, caller: Caller) -> Assignment? {
  require index < @voices.size and not @voices[index].is_retired()

  // An audition is refused just when it would cut off or move a held or sustained note.
  claim (result is none) == is_busy(old @voices, note, index)
  claim if result is none { identical(self, old self) }

  // The note is held on that voice, and the one that's reported as cut off is the one that was.
  claim if result is some(given) {
    was = (old @voices)[index]
    given.voice == index
      and given.stolen == (if was.note() == note { none } else { was.note() })
      and was_pressed(was, @voices[index], note, caller)
      and @voices[index].outcome == if was.is_calibrating() { :interrupted } else { was.outcome }
  }

  claim leaves_others_alone(old @voices, @voices, note, index)

  if @voices[index].note() != note {
    if @voices[index].is_held_or_sustained() { return none }
    if @voices.any(voice => voice.note() == note and voice.is_held_or_sustained()) { return none }
  }

  hold(edit @voices, index, note, caller, edit @last_stamp)
}

// Holds the note on the voice at `index`. A note never plays on two voices, so any other that had
// it falls silent.
fn hold(
  edit voices: [Voice],
  index: Size,
  note: Note,
  caller: Caller,
  edit last_stamp: Int,
) -> Assignment {
  if voices.find_where(voice => voice.note() == note) is some(other) and other != index {
    begin(edit voices[other], :silent, edit last_stamp)
  }

  edit voice = voices[index]
  previous = voice.note()
  if voice.is_calibrating() { voice.outcome = :interrupted }
  holders = match voice.activity {
    :held(held, others) if held == note => others.including(caller)
    else => Holders(caller)
  }

  begin(edit voice, :held(note, holders), edit last_stamp)
  Assignment { voice: index, stolen: if previous == note { none } else { previous } }
}

// Returns the voice that was holding the note, if one was.
pub fn Board.release(edit self, note: Note) -> Size? {
  claim every voice in @voices { not voice.is_holding(note) }
  claim every i, was in old @voices { was.is_holding(note) or @voices[i] == was }
  claim every i, was in old @voices {
    if was.is_holding(note) {
      result == i and is_let_go(@voices[i].activity, note, @pedal_holders, @uptime + @release_time)
    }
  }

  index = try @voices.find_where(voice => voice.is_holding(note))
  released: Activity = if @is_pedal_down() {
    :sustained(note)
  } else {
    :fading(note, @uptime + @release_time)
  }

  begin(edit @voices[index], released, edit @last_stamp)
  index
}

// When the next released note will fall silent.
pub fn Board.next_fade_end(self) -> Duration? {
  claim every voice in @voices {
    if voice.activity is :fading(_, ends) { result is some(first) and first <= ends }
  }

  @voices.filter_map(voice => if voice.activity is :fading(_, ends) { ends } else { none }).min()
}

pub fn Board.advance(edit self, uptime: Duration) {
  require uptime >= @uptime
  claim @uptime == uptime
  claim every i, was in old @voices {
    (was.activity is :fading(_, ends) and ends <= uptime) or identical(@voices[i], was)
  }

  claim every voice in @voices {
    if voice.activity is :fading(_, ends) { ends > uptime }
  }

  @uptime = uptime
  for edit voice in @voices {
    if voice.activity is :fading(_, ends) and ends <= uptime {
      begin(edit voice, :silent, edit @last_stamp)
    }
  }
}
