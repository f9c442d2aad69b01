// Carries out each request. Nothing here waits.
import ./board { Board }
import ./protocol { Reply, Request }
import ./simulator { Simulator }
import ./status { Status }
import ./voice { Caller }

pub fn run(edit simulator: Simulator, caller: Caller, request: Request) -> Reply {
  match request {
    :get_status => :status(Status.of(simulator))
    :press(note) => {
      given = simulator.operate((edit board) => board.press(note, caller))
        else return :refused(:no_voice_left)
      :pressed(note, given, simulator.pitch_error(given.voice))
    }
    :release(note) => :released(note, simulator.operate((edit board) => board.release(note)))
    :set_pedal(is_down) => {
      simulator.operate((edit board) => {
        if is_down { board.press_pedal(caller) } else { board.lift_pedal() }
      })

      :pedal_set(is_down)
    }
    :get_table(index) => {
      voice = simulator.board.voices.get(index) else return :refused(:no_such_voice)
      :corrections(index, voice.corrections)
    }
    :tune_all => simulator.operate(tune_all)
    :tune_voice(index) => simulator.operate((edit board) => tune_voice(edit board, index))
    :set_condition(index, condition) => {
      if index >= simulator.board.voices.size { return :refused(:no_such_voice) }
      simulator.set_condition(index, condition)
      :condition_set(index, condition)
    }
    :watch => :watching
  }
}

fn tune_all(edit board: Board) -> Reply {
  for index in 0..board.voices.size { board.request_tuning(index) }
  tuning_reply(board)
}

fn tune_voice(edit board: Board, index: Size) -> Reply {
  if index >= board.voices.size { return :refused(:no_such_voice) }
  if board.voices[index].is_retired() { return :refused(:voice_retired) }
  board.request_tuning(index)
  tuning_reply(board)
}

fn tuning_reply(board: Board) -> Reply { :tuning(board.voices.count(voice => voice.needs_tuning)) }
