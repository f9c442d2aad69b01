// Carries out each request. Nothing here waits.
import ./protocol { Reply, Request }
import ./simulator { Simulator }
import ./status { Status }
import ./voice { Caller }

pub fn run(edit simulator: Simulator, caller: Caller, request: Request) -> Reply {
  match request {
    :get_status => :status(Status.of(simulator))
    :press(note) => {
      given = simulator.board.press(note, caller) else return :refused(:no_voice_left)
      :pressed(note, given, simulator.pitch_error(given.voice))
    }
    :release(note) => :released(note, simulator.board.release(note))
    :set_pedal(is_down) => {
      if is_down { simulator.board.press_pedal(caller) } else { simulator.board.lift_pedal() }
      :pedal_set(is_down)
    }
    :get_table(index) => {
      voice = simulator.board.voices.get(index) else return :refused(:no_such_voice)
      :corrections(index, voice.corrections)
    }
  }
}
