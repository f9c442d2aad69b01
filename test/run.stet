// Runs the built server at its largest size and when it's full, with real sockets and the real
// clock. The program's path is in PROGRAM, and a free port is in PORT.
import exec
import net
import settings
import tasks
import unix
import server/listener { Connection }

const voice_count = 64
const record_size = 10
const max_files = 256

// A Connection only borrows its socket, so the two are kept together. Dropping this hangs up.
type Caller { socket: net.Conn, connection: Connection }

fn Caller.new(port: net.Port) -> Caller {
  socket = net.connect("127.0.0.1", port)
  connection = listener.wrap_outgoing(socket.id(), 30s)
  Caller { socket, connection }
}

fn Caller.send(edit self, request: [u8]) {
  @connection.send(concat([u16(request.size).be_bytes(), request]))
}

fn Caller.receive(edit self) -> List<u8> {
  size = @connection.read_exact(2).be16(0) else panic("two bytes were read")
  @connection.read_exact(size)
}

fn Caller.ask(edit self, request: [u8]) -> List<u8> {
  @send(request)
  @receive()
}

// Waits for the server to close the connection, or to send more.
fn Caller.is_closed(edit self) -> Bool {
  _ = @connection.read_exact(1) catch :closed { return true }
  false
}

// Reads a watcher's frames until one has a status whose voice records pass the test.
fn Caller.watch_until(edit self, is_done: fn([VoiceRecord]) -> Bool) {
  while not is_done(records(@receive())) {}
}

data VoiceRecord { is_silent: Bool, is_held: Bool, needs_tuning: Bool }

fn records(status: [u8]) -> List<VoiceRecord> {
  status[4..].chunks(record_size).map(bytes => VoiceRecord {
    is_silent: bytes[0] == 0,
    is_held: bytes[0] == 1,
    needs_tuning: bytes[6] != 0,
  })
}

fn check_tuning(port: net.Port) {
  var editor = Caller(port)
  untuned = editor.ask([0x05, 63])
  if editor.ask([0x07, 63]) != [0x86, 1] { panic("tuning wasn't accepted") }
  _ = editor.ask([0x09])
  editor.watch_until(voices => voices.all(voice => not voice.needs_tuning))
  tuned = editor.ask([0x05, 63])
  if tuned[0] != 0x85 or tuned == untuned { panic("tuning didn't change the table") }
}

// Each note is pressed by a caller of its own, and they all hang up at the end.
fn check_crowd(port: net.Port) {
  var callers = List.filled_by(128, _ => Caller(port))
  tasks.each(edit callers, (note, edit caller) => {
    caller.send([0x02, u8(note)])
    caller.connection.flush()
  })

  replies = List.filled_by(128, note => callers[note].receive())
  free_voices = replies.filter(reply => reply[3] == 0xFF).map(reply => Int(reply[2]))
  if free_voices.sorted() != List.filled_by(voice_count, voice => Int(voice)) {
    panic("each voice should have been free for exactly one note")
  }
}

// Many callers hold the pedal and the same note on every voice, and then all but the first leave.
fn check_sharing(port: net.Port) {
  var callers = List.filled_by(300, _ => Caller(port))
  for edit caller in callers {
    _ = caller.ask([0x04, 1])
    for note in 0..voice_count { _ = caller.ask([0x02, u8(note)]) }
  }

  for edit caller in callers[1..] {
    _ = caller.ask([0x7F])
    if not caller.is_closed() { panic("the connection went on after a malformed frame") }
  }

  status = callers[0].ask([0x01])
  if status[2] != 1 or not records(status).all(voice => voice.is_held) {
    panic("the callers that left let go of another's notes or pedal")
  }
}

fn check_nothing_hangs(port: net.Port) {
  var editor = Caller(port)
  _ = editor.ask([0x09])
  editor.watch_until(voices => voices.all(voice => voice.is_silent))
}

fn check_pipelining(port: net.Port) {
  var player = Caller(port)
  for _ in 0..200 {
    for note in 0..128 { player.send([0x02, u8(note)]) }
    for note in 0..128 {
      if player.receive()[..2] != [0x82, u8(note)] { panic("a reply is out of order") }
    }
  }
}

// Only voice 63 has been tuned so far. Upkeep has to prefer it, and then tune another by itself.
fn check_upkeep(port: net.Port) {
  var editor = Caller(port)
  before = editor.ask([0x0A, 100])
  if before[..2] != [0x8A, 100] or before.size != 4 + voice_count {
    panic("upkeep wasn't accepted")
  }

  if editor.ask([0x02, 60])[2] != 63 { panic("a note didn't get the one tuned voice") }
  _ = editor.ask([0x03, 60])
  check_pipelining(port)
  _ = editor.ask([0x09])
  editor.watch_until(voices => voices.count(voice => not voice.needs_tuning) >= 2)
}

// Every note goes down all of the voices, leaving each while it's still fading there.
fn check_auditions(port: net.Port) {
  var editor = Caller(port)
  for note in 0..128 {
    for voice in 0..voice_count {
      if editor.ask([0x0C, u8(note), u8(voice)])[..2] != [0x82, u8(note)] {
        panic("an audition wasn't played")
      }

      if editor.ask([0x03, u8(note)]) != [0x83, u8(note), u8(voice)] {
        panic("an auditioned note wasn't held on its voice")
      }
    }
  }
}

// Callers keep coming until the server, which has only `max_files` descriptors, turns one away.
fn check_full(port: net.Port) {
  var player = Caller(port)
  _ = player.ask([0x02, 60])

  var crowd = List<Caller>()
  loop {
    if crowd.size == max_files { panic("nobody was turned away") }
    var caller = Caller(port)
    reply = caller.ask([0x01])
    if reply == [0xFF, 2] {
      if caller.is_closed() { break }
      panic("the connection went on after GOODBYE")
    }

    if reply[0] != 0x81 { panic("a caller got neither a STATUS nor GOODBYE 2") }
    crowd.push(caller)
  }

  if player.ask([0x01])[4..6] != [1, 60] { panic("the crowd ended a held note") }

  // A real reset lets go of the player's note, and makes room for one more caller.
  edit editor = crowd[0]
  _ = editor.ask([0x09])
  Net.reset_on_close(player.socket.id())
  Net.close(player.socket.id())
  editor.watch_until(voices => voices.all(voice => voice.is_silent))
  var newcomer = Caller(port)
  if newcomer.ask([0x01])[0] != 0x81 { panic("the player's place wasn't given up") }
}

fn check_bad_options(program: Str, port: net.Port) {
  for (option, value) in [("--voices", "0"), ("--voices", "65"), ("--warm-up", "0s")] {
    options: List<Text> = ["--listen", "127.0.0.1:{port}", option, value]
    ended = exec.run(exec.any_program(program, options), timeout: 30s)
    if ended.status is not :exited(2) or not ended.error.contains(option) {
      panic("a bad option didn't exit with code 2, or wasn't named")
    }
  }
}

fn check_second_board(command: exec.Command, port: net.Port) {
  if exec.run(command, timeout: 30s).status is not :exited(1) {
    panic("a second board on the same address didn't exit with code 1")
  }

  var editor = Caller(port)
  if editor.ask([0x01])[0] != 0x81 { panic("the first board stopped answering") }
}

fn with_server<E>(command: exec.Command, checks: fn() fails E) {
  :started(server) = exec.start(command, exec.Start { output: :pipe, error: :inherit })
    else panic("the server didn't start")
  if Exec.stream(server, :output)?.next() is none { panic("the server didn't start") }

  checks()

  // On Windows, :term is a kill.
  stopped = exec.stop(server, :term, 10s)
  if stopped is not :exited(0) and Process.system() is not :windows {
    panic("the server didn't stop cleanly")
  }
}

fn main() {
  program = Env.get("PROGRAM") else panic("PROGRAM isn't set")
  port = settings.port("PORT") else panic("PORT isn't set")
  options: List<Text> = ["--listen", "127.0.0.1:{port}", "--voices", "{voice_count}"]
  check_bad_options(program, port)
  command = exec.any_program(program, options)
  with_server(command, () => {
    check_second_board(command, port)
    check_tuning(port)
    check_crowd(port)
    check_pipelining(port)
    check_nothing_hangs(port)
    check_sharing(port)
    check_nothing_hangs(port)
    check_auditions(port)
    check_nothing_hangs(port)
    check_upkeep(port)
  })

  if Process.system() is :windows { return }  // It has no ulimit.
  limited: List<Text> = ["-c", "ulimit -n {max_files} && exec \"$@\"", "sh", copy Str(program)]
  with_server(exec.any_program("sh", limited + options), () => check_full(port))
}
