// Runs the built server at its largest size and when it's full, with real sockets and the real
// clock. The program's path is in PROGRAM, and a free port is in PORT.
import exec
import net
import settings
import tasks
import unix
import server/listener { Connection }

const voice_count = 64
const record_size = 10
const max_files = 256

fn send(edit connection: Connection, request: [u8]) {
  connection.send(concat([u16(request.size).be_bytes(), request]))
}

fn receive(edit connection: Connection) -> List<u8> {
  size = connection.read_exact(2).be16(0) else panic("two bytes were read")
  connection.read_exact(size)
}

fn ask(edit connection: Connection, request: [u8]) -> List<u8> {
  send(edit connection, request)
  receive(edit connection)
}

// Reads a watcher's frames until one has a status whose voice records all pass the test.
fn watch_until(edit watcher: Connection, is_done: fn([u8]) -> Bool) {
  loop {
    if receive(edit watcher)[4..].chunks(record_size).all(record => is_done(record)) { return }
  }
}

fn check_tuning(port: net.Port) {
  socket = net.connect("127.0.0.1", port)
  var editor = listener.wrap_outgoing(socket.id(), 30s)
  untuned = ask(edit editor, [0x05, 63])
  if ask(edit editor, [0x07, 63]) != [0x86, 1] { panic("tuning wasn't accepted") }
  _ = ask(edit editor, [0x09])
  watch_until(edit editor, record => record[6] == 0)
  tuned = ask(edit editor, [0x05, 63])
  if tuned[0] != 0x85 or tuned == untuned { panic("tuning didn't change the table") }
}

// Each note is pressed by a caller of its own, and they all hang up at the end.
fn check_crowd(port: net.Port) {
  sockets = List.filled_by(128, _ => net.connect("127.0.0.1", port))
  replies = tasks.map_index(128, note => {
    var caller = listener.wrap_outgoing(sockets[note].id(), 30s)
    ask(edit caller, [0x02, u8(note)])
  })

  free_voices = replies.filter(reply => reply[3] == 0xFF).map(reply => Int(reply[2]))
  if free_voices.sorted() != List.filled_by(voice_count, voice => Int(voice)) {
    panic("each voice should have been free for exactly one note")
  }
}

// Many callers hold the pedal and the same note on every voice, and then all but the first leave.
fn check_sharing(port: net.Port) {
  sockets = List.filled_by(300, _ => net.connect("127.0.0.1", port))
  for socket in sockets {
    var caller = listener.wrap_outgoing(socket.id(), 30s)
    _ = ask(edit caller, [0x04, 1])
    for note in 0..voice_count { _ = ask(edit caller, [0x02, u8(note)]) }
  }

  for socket in sockets[1..] {
    var caller = listener.wrap_outgoing(socket.id(), 30s)
    _ = ask(edit caller, [0x7F])
    _ = caller.read_exact(1) catch :closed { continue }
    panic("the connection went on after a malformed frame")
  }

  var first = listener.wrap_outgoing(sockets[0].id(), 30s)
  status = ask(edit first, [0x01])
  if status[2] != 1 or status[4..].chunks(record_size).any(record => record[0] != 1) {
    panic("the callers that left let go of another's notes or pedal")
  }
}

fn check_nothing_hangs(port: net.Port) {
  socket = net.connect("127.0.0.1", port)
  var editor = listener.wrap_outgoing(socket.id(), 30s)
  _ = ask(edit editor, [0x09])
  watch_until(edit editor, record => record[0] == 0)
}

fn check_pipelining(port: net.Port) {
  socket = net.connect("127.0.0.1", port)
  var player = listener.wrap_outgoing(socket.id(), 30s)
  for _ in 0..200 {
    for note in 0..128 { send(edit player, [0x02, u8(note)]) }
    for note in 0..128 {
      if receive(edit player)[..2] != [0x82, u8(note)] { panic("a reply is out of order") }
    }
  }
}

// Only voice 63 has been tuned so far. Upkeep has to prefer it, and then tune another by itself.
fn check_upkeep(port: net.Port) {
  socket = net.connect("127.0.0.1", port)
  var editor = listener.wrap_outgoing(socket.id(), 30s)
  before = ask(edit editor, [0x0A, 100])
  if before[..2] != [0x8A, 100] or before.size != 4 + voice_count {
    panic("upkeep wasn't accepted")
  }

  if ask(edit editor, [0x02, 60])[2] != 63 { panic("a note didn't get the one tuned voice") }
  _ = ask(edit editor, [0x03, 60])
  check_pipelining(port)
  _ = ask(edit editor, [0x09])
  loop {
    status = receive(edit editor)
    if status[4..].chunks(record_size).filter(record => record[6] == 0).size >= 2 { return }
  }
}

// Every note goes down all of the voices, leaving each while it's still fading there.
fn check_auditions(port: net.Port) {
  socket = net.connect("127.0.0.1", port)
  var editor = listener.wrap_outgoing(socket.id(), 30s)
  for note in 0..128 {
    for voice in 0..voice_count {
      if ask(edit editor, [0x0C, u8(note), u8(voice)])[..2] != [0x82, u8(note)] {
        panic("an audition wasn't played")
      }

      if ask(edit editor, [0x03, u8(note)]) != [0x83, u8(note), u8(voice)] {
        panic("an auditioned note wasn't held on its voice")
      }
    }
  }
}

// Callers keep coming until the server, which has only `max_files` descriptors, turns one away.
fn check_full(port: net.Port) {
  first = net.connect("127.0.0.1", port)
  var player = listener.wrap_outgoing(first.id(), 30s)
  _ = ask(edit player, [0x02, 60])

  var sockets = List<net.Conn>()
  loop {
    if sockets.size == max_files { panic("nobody was turned away") }
    socket = net.connect("127.0.0.1", port)
    var caller = listener.wrap_outgoing(socket.id(), 30s)
    reply = ask(edit caller, [0x01])
    if reply == [0xFF, 2] {
      _ = caller.read_exact(1) catch :closed { break }
      panic("the connection went on after GOODBYE")
    }

    if reply[0] != 0x81 { panic("a caller got neither a STATUS nor GOODBYE 2") }
    sockets.push(socket)
  }

  if ask(edit player, [0x01])[4..6] != [1, 60] { panic("the crowd ended a held note") }

  // A real reset lets go of the player's note, and makes room for one more caller.
  var editor = listener.wrap_outgoing(sockets[0].id(), 30s)
  _ = ask(edit editor, [0x09])
  Net.reset_on_close(first.id())
  Net.close(first.id())
  watch_until(edit editor, record => record[0] == 0)
  last = net.connect("127.0.0.1", port)
  var newcomer = listener.wrap_outgoing(last.id(), 30s)
  if ask(edit newcomer, [0x01])[0] != 0x81 { panic("the player's place wasn't given up") }
}

fn with_server<E>(command: exec.Command, checks: fn() fails E) {
  :started(server) = exec.start(command, exec.Start { output: :pipe, error: :inherit })
    else panic("the server didn't start")
  if Exec.stream(server, :output)?.next() is none { panic("the server didn't start") }

  checks()

  // On Windows, :term is a kill.
  stopped = exec.stop(server, :term, 10s)
  if stopped is not :exited(0) and Process.system() is not :windows {
    panic("the server didn't stop cleanly")
  }
}

fn main() {
  program = Env.get("PROGRAM") else panic("PROGRAM isn't set")
  port = settings.port("PORT") else panic("PORT isn't set")
  options: List<Text> = ["--listen", "127.0.0.1:{port}", "--voices", "{voice_count}"]
  with_server(exec.any_program(program, options), () => {
    check_tuning(port)
    check_crowd(port)
    check_pipelining(port)
    check_nothing_hangs(port)
    check_sharing(port)
    check_nothing_hangs(port)
    check_auditions(port)
    check_nothing_hangs(port)
    check_upkeep(port)
  })

  if Process.system() is :windows { return }  // It has no ulimit.
  limited: List<Text> = ["-c", "ulimit -n {max_files} && exec \"$@\"", "sh", copy Str(program)]
  with_server(exec.any_program("sh", limited + options), () => check_full(port))
}
