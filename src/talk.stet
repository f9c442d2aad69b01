// Handles one connection: it reads each frame, carries out the request, and sends the reply.
import net
import sockets { Sockets }
import tasks
import server/listener
import ./commands
import ./protocol { Goodbye, Reply }
import ./state

pub const options: listener.Options = listener.Options {
  files_per_connection: 0,
  request_read_timeout: 10s,
  shutdown_timeout: 4s,
  limits: tasks.Limits { cpu: :per_slice(10s), memory: 1 << 20 },
}

// TCP keepalive drops a caller whose machine has vanished, but only if nothing is on its way to it.
// This covers the rest. It's as long as keepalive takes, since less would cut its probes short too.
const unacknowledged_timeout = 190s

// A watcher is owed only the latest status, so the board keeps no queue for it. But frames do pile
// up in a slow reader's connection, and changes are only merged once that's full.
type Watch = off | starting | sent(revision: Int)

fn Watch.has_news(self) -> Bool {
  match self {
    :off => false
    :starting => true
    :sent(revision) => revision != state.revision()
  }
}

pub fn handle_connection(edit connection: listener.Connection) {
  // No caller can hold a note until the system has been asked to drop it 190 s after it misses a
  // frame. The claim spells out its own number, so that a slip in the constant can't change it too.
  claim before state.join() {
    last Sockets.set_option(socket, :user_timeout, limit) returned _
      and socket == (old connection).socket
      and limit == :time(190s)
  }

  // A system that lacks this option keeps its own limit, which is no reason to refuse the caller.
  _ = Sockets.set_option(connection.socket, :user_timeout, :time(unacknowledged_timeout))
  session = state.join()
  var watch = Watch.off
  loop {
    if watch.has_news() {
      (revision, status) = state.revision_and_status()
      watch = :sent(revision)
      connection.send(Reply.changed(status).frame())
    }

    connection.mark_idle()  // A shutdown doesn't wait for a connection that is between requests.

    // A player may hold a chord for any length of time.
    _ = connection.wait_for_more_input_or(state.board_changed, forever, () => watch.has_news())
    match protocol.parse_frame(connection.buffered()) {
      :request(request, size) => {
        connection.skip(size)
        if request is :watch { watch = :starting }
        reply =
          state.change((edit simulator) => commands.run(edit simulator, session.caller, request))
        connection.send(reply.frame())
      }
      :incomplete => {}
      // The caller may be speaking some other protocol, so nothing after this can be trusted.
      :malformed => return connection.send(Reply.goodbye(:malformed).frame())
    }
  }
}

// The listener calls this whenever a connection ends, unless handle_connection returned normally.
pub fn send_goodbye(socket: net.Conn, reason: listener.EndReason) {
  goodbye: Goodbye = match reason {
    :too_long => :malformed
    :full => :full
    :draining => :shutting_down
    :idle => :too_slow
    :stopped(_) | :closed | :aborted => return
  }

  _ = Net.write(socket, Reply.goodbye(goodbye).frame())
}
