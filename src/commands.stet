// Carries out each request. Nothing here waits.
import ./board { Board }
import ./protocol { Reply, Request }
import ./voice { Caller }

pub fn run(edit board: Board, caller: Caller, request: Request) -> Reply {
  match request {
    :get_status => :status(board.voices)
    :press(note) => :pressed(note, board.press(note, caller) else return :refused(:no_voice_left))
    :release(note) => :released(note, board.release(note))
    :set_pedal(is_down) => {
      if is_down { board.press_pedal(caller) } else { board.lift_pedal() }
      :pedal_set(is_down)
    }
  }
}
