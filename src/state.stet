// The one board that all connections share, kept in step with the clock.
import shared_state { SharedState }
import ./simulator { Simulator }
import ./voice { Caller }

pub shared port Shared = SharedState<State>

pub type State { simulator: Simulator, powered_on: MonotonicTime, callers_seen: Int = 0 }

pub fn new(take simulator: Simulator) -> SharedState<State> {
  shared_state.new(State { simulator, powered_on: Clock.monotonic() })
}

// Brings the board up to the present, and then applies `action` before anyone else can act.
pub fn change<R: Owned>(action: pure fn(edit Simulator) -> R) -> R {
  shared_state.change(Shared, (state, _) => {
    state.simulator.advance(Clock.monotonic() - state.powered_on)
    action(edit state.simulator)
  })
}

// However a connection ends, even in a panic, its Session is dropped and its notes are let go.
pub unique type Session { pub readonly caller: Caller } cleanup leave(caller)

pub fn join() -> Session {
  id = shared_state.change(Shared, (state, _) => {
    state.callers_seen += 1
    state.callers_seen
  })

  Session { caller: Caller { id } }
}

fn leave(caller: Caller) {
  change((edit simulator) => simulator.operate((edit board) => board.leave(caller)))
}
