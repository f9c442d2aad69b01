// A TCP server that stands in for a board of drifting analog oscillators.
import cli
import net
import tasks
import server/listener
import ./board { Board, VoiceCount }
import ./simulator { Design, ReleaseTime, Simulator, WarmUpTime }
import ./state { Shared }
import ./talk

// No reading reaches the firmware without the proof that it was waiting for that one.
claim never uses Board.record_reading except [simulator.deliver]

// Simulates an analog synthesizer's voice board.
data Options is cli.Cli {
  listen: net.Address,           // where callers connect
  voices: VoiceCount = 8,        // how many voices the board has
  release: ReleaseTime = 500ms,  // how long a released note takes to fall silent
  warm_up: WarmUpTime = 5m,      // how long the board takes to get 63% warm
  seed: Int = 1,                 // picks the oscillators' imperfections
}

// The exit code is 2 for a bad option, and 1 for any other failure.
fn main() {
  Options { listen: address, voices, release, warm_up, seed } = cli.read<Options>("voice-board")
  with Shared = state.new(Simulator(Design { voices, seed, release, warm_up })) {
    has_listened = listener.serve(
      address.host,
      address.port,
      talk.options,
      port => Console.line("listening on {address.line_with_port(port)}"),
      connection => talk.handle_connection(edit connection),
      talk.send_goodbye,
      background: state.keep_time,
    )
    if not has_listened { tasks.quit(1) }
  }
}
