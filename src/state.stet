// The one board that all connections share, kept in step with the clock.
import shared_state { SharedState, Tx }
import tasks
import ./holders { Caller }
import ./simulator { Simulator }
import ./status { Status }

pub shared port Shared = SharedState<State>

pub const board_changed: tasks.Notify = tasks.Notify.new()

// Watchers are owed a CHANGED whenever this changes. The status has no tables, so only the count of
// successful calibrations is sure to show a new one.
data News { status: Status, successes: Int }

fn News.of(simulator: Simulator) -> News {
  News { status: Status.of(simulator).without_drift(), successes: simulator.board.successes }
}

pub type State {
  simulator: Simulator,
  powered_on: MonotonicTime,
  callers_seen: Int = 0,
  announced: News,  // as of `revision`
  revision: Int = 0,
}

fn State.new(take simulator: Simulator) -> State {
  announced = News.of(simulator)
  State { simulator, powered_on: Clock.monotonic(), announced }
}

pub fn new(take simulator: Simulator) -> SharedState<State> { shared_state.new(State(simulator)) }

// Brings the board up to the present, and then applies `action` before anyone else can act.
pub fn change<R: Owned>(action: pure fn(edit Simulator) -> R) -> R {
  shared_state.change(Shared, (state, tx) => {
    state.simulator.advance(Clock.monotonic() - state.powered_on)
    answer = action(edit state.simulator)
    state.announce(edit tx)
    answer
  })
}

fn State.announce(edit self, edit tx: Tx) {
  latest = News.of(@simulator)
  if latest == @announced { return }
  @announced = latest
  @revision += 1
  tx.wake_all(board_changed)
}

// This goes up, and `board_changed` is woken, whenever a calibration succeeds or the status changes
// in more than its drift.
pub fn revision() -> Int { shared_state.read(Shared, state => state.revision) }

pub fn revision_and_status() -> (Int, Status) {
  shared_state.read(Shared, state => (state.revision, Status.of(state.simulator)))
}

// Ends fades, measurements and the wait before tuning on time, and warms the board, so that
// watchers hear what comes of those while no requests arrive.
pub fn keep_time() {
  while not tasks.is_canceled() {
    delay = change((edit simulator) => {
      simulator.next_event().map(due => due - simulator.board.uptime)
    })

    seen = revision()
    _ = board_changed.wait_until(delay else forever, () => revision() != seen)
  }
}

// However a connection ends, even in a panic, its Session is dropped and its notes are let go.
pub unique type Session { pub readonly caller: Caller } cleanup leave(caller)

pub fn join() -> Session {
  id = shared_state.change(Shared, (state, _) => {
    state.callers_seen += 1
    state.callers_seen
  })

  Session { caller: Caller { id } }
}

fn leave(caller: Caller) {
  change((edit simulator) => simulator.operate((edit board) => board.leave(caller)))
}
