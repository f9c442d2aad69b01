// Carries out each request. Nothing here waits.
import ./board { Board, has_joined_pedal, is_busy, keeps_playing, was_pressed }
import ./holders { Caller }
import ./pitch { Note }
import ./protocol { Refusal, Reply, Request }
import ./simulator { Simulator }
import ./status { Status }

pub fn run(edit simulator: Simulator, caller: Caller, request: Request) -> Reply {
  // No request changes a table, a count of failures or a retirement. Only readings do.
  claim every i, was in (old simulator.board).voices {
    simulator.board.voices[i].corrections == was.corrections
      and simulator.board.voices[i].failures == was.failures
      and simulator.board.voices[i].is_retired() == was.is_retired()
  }

  // Only the keys and the pedal affect what can be heard.
  claim if request is not :press(_) | :audition(_, _) | :release(_) | :set_pedal(_) {
    keeps_playing((old simulator.board).voices, simulator.board.voices)
  }

  // A held note only ends at its own RELEASE, or at a PRESS that names it as cut off and that found
  // no silent or released voice.
  claim every i, was in (old simulator.board).voices {
    if was.activity is :held(note, _) and not simulator.board.voices[i].is_holding(note) {
      request == :release(note)
        or (result is :pressed(_, given, _)
          and given.stolen == note
          and (old simulator.board).voices.all(voice => voice.activity is :held(_, _) | :retired))
    }
  }

  claim request is :set_pedal(_)
    or simulator.board.pedal_holders == (old simulator.board).pedal_holders

  // Only SET_UPKEEP changes the step, and no request changes the warmth.
  claim simulator.board.upkeep.warmth == (old simulator.board).upkeep.warmth
  claim simulator.board.upkeep.step
    == if request is :set_upkeep(step) { step } else { (old simulator.board).upkeep.step }

  // A voice is only asked for by a request that names it, and no later one takes that back.
  claim every i, was in (old simulator.board).voices {
    if simulator.board.voices[i].is_requested != was.is_requested {
      not was.is_requested
        and (request is :tune_all or (request is :tune_voice(named) and named == i))
    }
  }

  // A note is held on the voice that the reply names, and the caller joins any who were holding it.
  claim if request is :press(note) {
    before = (old simulator.board).voices
    if before.all(voice => voice.is_retired()) {
      result is :refused(:no_voice_left)
    } else {
      result is :pressed(played, given, _)
        and played == note
        and given.voice < simulator.board.voices.size
        and was_pressed(before[given.voice], simulator.board.voices[given.voice], note, caller)
    }
  }

  // An audition holds its note in the same way, on the voice that was asked for, or says why not.
  claim if request is :audition(note, index) {
    before = (old simulator.board).voices
    if index >= before.size {
      result is :refused(:no_such_voice)
    } else if before[index].is_retired() {
      result is :refused(:voice_retired)
    } else if is_busy(before, note, index) {
      result is :refused(:busy)
    } else {
      result is :pressed(played, given, _)
        and played == note
        and given.voice == index
        and given.stolen == (if before[index].note() == note { none } else { before[index].note() })
        and was_pressed(before[index], simulator.board.voices[index], note, caller)
    }
  }

  claim if request is :audition(_, _) and result is :refused(_) {
    identical(simulator, old simulator)
  }

  claim if request is :release(note) {
    every voice in simulator.board.voices { not voice.is_holding(note) }
  }

  claim if request is :set_pedal(is_down) {
    if is_down {
      has_joined_pedal((old simulator.board).pedal_holders, simulator.board.pedal_holders, caller)
    } else {
      simulator.board.pedal_holders is none
    }
  }

  claim if request is :tune_all {
    every voice in simulator.board.voices { voice.is_requested or voice.is_retired() }
  }

  claim if request is :tune_voice(index) and index < simulator.board.voices.size {
    simulator.board.voices[index].is_requested or simulator.board.voices[index].is_retired()
  }

  if voice_refusal(simulator.board, request) is some(reason) { return :refused(reason) }
  match request {
    :get_status => :status(Status.of(simulator))
    :press(note) => {
      given = simulator.operate((edit board) => board.press(note, caller))
        else return :refused(:no_voice_left)
      :pressed(note, given, simulator.pitch_error(given.voice))
    }
    :release(note) => :released(note, simulator.operate((edit board) => board.release(note)))
    :set_pedal(is_down) => {
      simulator.operate((edit board) => {
        if is_down { board.press_pedal(caller) } else { board.lift_pedal() }
      })

      :pedal_set(is_down)
    }
    :get_table(index) => :corrections(index, simulator.board.voices[index].corrections)
    :tune_all => simulator.operate(tune_all)
    :tune_voice(index) => simulator.operate((edit board) => tune_voice(edit board, index))
    :set_condition(index, condition) => {
      simulator.set_condition(index, condition)
      :condition_set(index, condition)
    }
    :watch => :watching
    :set_upkeep(step) => {
      simulator.operate((edit board) => board.set_step(step))
      upkeep_reply(simulator.board)
    }
    :get_upkeep => upkeep_reply(simulator.board)
    :audition(note, index) => {
      given = simulator.operate((edit board) => board.audition(note, index, caller))
        else return :refused(:busy)
      :pressed(note, given, simulator.pitch_error(index))
    }
  }
}

// Why a request can't have the voice that it names. A retired voice can't be played or tuned, but
// its table can still be read, and its oscillator broken or repaired.
fn voice_refusal(board: Board, request: Request) -> Refusal? {
  (index, accepts_retired) = match request {
    :get_table(named) | :set_condition(named, _) => (named, true)
    :tune_voice(named) | :audition(_, named) => (named, false)
    :get_status | :press(_) | :release(_) | :set_pedal(_) | :tune_all => return none
    :watch | :set_upkeep(_) | :get_upkeep => return none
  }

  voice = board.voices.get(index) else return :no_such_voice
  if voice.is_retired() and not accepts_retired { :voice_retired } else { none }
}

fn tune_all(edit board: Board) -> Reply {
  for index in 0..board.voices.size { board.request_tuning(index) }
  tuning_reply(board)
}

fn tune_voice(edit board: Board, index: Size) -> Reply {
  board.request_tuning(index)
  tuning_reply(board)
}

fn tuning_reply(board: Board) -> Reply {
  :tuning(board.voices.count(voice => voice.needs_tuning(board.upkeep)))
}

fn upkeep_reply(board: Board) -> Reply {
  :upkeep(board.upkeep, board.voices.map(voice => voice.tuned_warmth))
}
