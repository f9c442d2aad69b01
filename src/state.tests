import ./commands
import ./protocol { Request }
import ./simulator { powered_on }

type Requests = List<Request> where it.size <= 8

// Checks that the revision moves exactly if `action` does something that watchers are owed.
fn State.check_news(edit self, action: fn(edit Simulator)) {
  before = copy self
  var tx = Tx.for_test()
  action(edit @simulator)
  @announce(edit tx)

  var is_news = Status.of(@simulator).without_drift() != Status.of(before.simulator).without_drift()
  for index, was in before.simulator.board.voices {
    now = @simulator.board.voices[index]
    if was.is_calibrating() and now.stamp != was.stamp and now.outcome is :tuned { is_news = true }
    if now.corrections != was.corrections or now.tuned_warmth != was.tuned_warmth { is_news = true }
  }

  expect (@revision != before.revision) == is_news
}

test "every change to a record or a table is news, as is every success, and nothing else is" (
  seed: Int,
  requests: Requests,
) {
  var state = State(powered_on(voices: each(1, 2), seed: seed, warm_up: 15s))
  for request in [Request.set_upkeep(1)] + requests {
    state.check_news((edit played) => { _ = commands.run(edit played, Caller { id: 1 }, request) })
    for _ in 0..100 {
      due = state.simulator.next_event() else break
      state.check_news((edit played) => played.advance(due))
    }
  }
}
