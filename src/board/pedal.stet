// The sustain pedal, and what a caller lets go of when it leaves.
part of board

pub fn Board.is_pedal_down(self) -> Bool { @pedal_holders is not none }

pub fn Board.press_pedal(edit self, caller: Caller) {
  claim has_joined_pedal(old @pedal_holders, @pedal_holders, caller)

  @pedal_holders = @pedal_holders?.including(caller) else Holders(caller)
}

pub fn Board.lift_pedal(edit self) {
  claim @pedal_holders is none

  // Each voice keeps its stamp, so the note whose key came up first is still taken first.
  for edit voice in @voices {
    if voice.activity is :sustained(note) {
      voice.activity = :fading(note, @uptime + @release_time)
    }
  }

  @pedal_holders = none
}

// Lets go of the keys and the pedal that only a departed caller was holding.
pub fn Board.leave(edit self, caller: Caller) {
  claim @is_pedal_down()
    == any other: Caller { other != caller and has_pedal(old @pedal_holders, other) }
  claim every other: Caller {
    has_pedal(@pedal_holders, other) == (other != caller and has_pedal(old @pedal_holders, other))
  }

  claim every voice in @voices { not voice.is_held_by(caller) }
  claim every i, was in old @voices {
    was_left(was, @voices[i], caller, @pedal_holders, @uptime + @release_time)
  }

  if @pedal_holders?.without(caller) is some(rest) { @pedal_holders = rest } else { @lift_pedal() }
  spec before = @voices  // The proof is slow without this and the invariant.
  for index in 0..@voices.size {
    invariant every i, was in before {
      if i < index and was.activity is :held(_, _) {
        was_left(was, @voices[i], caller, @pedal_holders, @uptime + @release_time)
      } else {
        identical(@voices[i], was)
      }
    }

    :held(note, holders) = @voices[index].activity else continue
    if holders.without(caller) is some(rest) {
      @voices[index].activity = :held(note, rest)
    } else {
      _ = @release(note)
    }
  }
}
