// The one board that all connections share, kept in step with the clock.
import shared_state { SharedState }
import ./board { Board }

pub shared port Shared = SharedState<State>

pub type State { board: Board, powered_on: MonotonicTime }

pub fn new(take board: Board) -> SharedState<State> {
  shared_state.new(State { board, powered_on: Clock.monotonic() })
}

// Brings the board up to the present, and then applies `action` before anyone else can act.
pub fn change<R: Owned>(action: pure fn(edit Board) -> R) -> R {
  shared_state.change(Shared, (state, _) => {
    state.board.advance(Clock.monotonic() - state.powered_on)
    action(edit state.board)
  })
}
