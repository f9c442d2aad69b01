// These tests run the real main on a simulated network and clock. They spell out the bytes of
// PROTOCOL.md, and don't use the server's own encoder.
import cursor
import tasks
import server/scenarios { checkpoint, close, send_sigterm, wait, write_bytes, write_bytes_until }

with scenarios

fn with_board(voices: Int, scene: fn()) {
  count = "{voices}"
  scenarios.run(main, settings: ["--listen", "127.0.0.1:8090", "--voices", count], scene)
}

fn frame(body: [u8]) -> List<u8> { concat([u16(body.size).be_bytes(), body]) }

// Sends one request on the named connection, and returns the body of the one frame that comes back.
// That takes 100 ms.
fn ask(connection: Str, request: [u8]) -> List<u8> {
  reply = write_bytes(connection, frame(request), 1s).bytes()
  expect reply.be16(0) == u16.of(reply.size - 2)
  reply[2..]
}

// These are in the order of their codes.
type VoiceState = silent | held | fading | sustained | calibrating | retired

// The voice records of a STATUS.
fn records(status: [u8]) -> List<List<u8>> { status[4..].chunks(10).map(record => copy record) }

fn states() -> List<VoiceState> {
  records(ask("observer", [0x01])).map(record => VoiceState.all[record[0]])
}

fn signed_at(bytes: [u8], at: Int) -> Int { i32.wrap(bytes.be32(at) else panic("it's too short")) }

test "a new board is cold and silent" {
  with_board(1, () => {
    expect ask("a", [0x01]) == [0x81, 0, 0, 1, 0, 0xFF, 0x80, 0, 0, 0, 0, 0, 0, 0]
  })
}

test "a note's pitch error is reported when it's pressed, and as it drifts" {
  with_board(1, () => {
    cold = signed_at(ask("a", [0x02, 60]), 4)
    expect 0 < cold.abs() <= 4000
    wait(5m)
    status = ask("a", [0x01])
    expect status[..6] == [0x81, 63, 0, 1, 1, 60]
    expect 300 < signed_at(status, 6) - cold < 1600
  })
}

test "callers share a keyboard, and are told each note's voice" {
  with_board(2, () => {
    expect ask("a", [0x02, 60])[..4] == [0x82, 60, 0, 0xFF]
    expect ask("b", [0x02, 64])[..4] == [0x82, 64, 1, 0xFF]
    expect ask("a", [0x03, 64]) == [0x83, 64, 1]
    expect states() == [:held, :fading]
    expect ask("b", [0x02, 67])[..4] == [0x82, 67, 1, 64]
    expect ask("b", [0x03, 64]) == [0x83, 64, 0xFF]
    _ = ask("a", [0x03, 60])
    wait(500ms)
    expect states() == [:silent, :held]
  })
}

test "callers who press at the same time share a voice only if they pressed the same note" {
  with_board(4, () => {
    notes: [u8; 3] = [60, 64, 60]
    voices =
      simulate(only: [], () => tasks.map_index(3, i => ask("caller-{i}", [0x02, notes[i]])[2]))
    expect voices[0] == voices[2] and voices[0] != voices[1]
    expect states() == [:held, :held, :silent, :silent]
  })
}

test "the pedal sustains a released note" {
  with_board(1, () => {
    expect ask("a", [0x04, 1]) == [0x84, 1]
    _ = ask("a", [0x02, 60])
    _ = ask("a", [0x03, 60])
    wait(10s)
    expect states() == [:sustained]
    expect ask("a", [0x01])[2] == 1
    expect ask("a", [0x04, 0]) == [0x84, 0]
    expect states() == [:fading]
  })
}

test "a fade takes as long as --release says" {
  scenarios.run(main, settings: ["--listen", "127.0.0.1:8090", "--release", "3s"], () => {
    _ = ask("a", [0x02, 60])
    _ = ask("a", [0x03, 60])
    wait(2800ms)
    expect states()[0] == :fading
    wait(50ms)
    expect states()[0] == :silent
  })
}

test "a caller's notes and pedal are let go, however its connection ends" {
  with_board(2, () => {
    _ = ask("a", [0x02, 60])
    _ = ask("b", [0x02, 64])
    _ = ask("a", [0x04, 1])
    if each(true, false) { close("a") } else { expect ask("a", [0x7F]) == [0xFF, 1] }
    wait(1s)
    expect states() == [:silent, :held]
  })
}

test "an untuned voice's table has a perfect oscillator's control numbers" {
  with_board(2, () => {
    var expected: List<u8> = [0x85, 1]
    for octave in 0..12 { expected.put_be16(u16(6400 + 4800 * octave)) }
    expect ask("a", [0x05, 1]) == expected
    expect ask("a", [0x05, 2]) == [0xFE, 2]
  })
}

test "silent voices are tuned while a note plays, and its voice is tuned after it ends" {
  with_board(2, () => {
    expect signed_at(ask("a", [0x02, 120]), 4).abs() > 300
    untuned = ask("a", [0x05, 0])
    expect ask("b", [0x06]) == [0x86, 2]
    expect states() == [:held, :calibrating]
    wait(5s)
    expect records(ask("b", [0x01])).map(record => (record[6], record[7])) == [(1, 0), (0, 1)]
    expect ask("a", [0x05, 0]) == untuned

    _ = ask("a", [0x03, 120])
    wait(3s)
    expect ask("a", [0x05, 0]) != untuned
    expect signed_at(ask("a", [0x02, 119]), 4).abs() <= 300
    expect signed_at(ask("a", [0x02, 120]), 4).abs() <= 300
  })
}

test "one voice can be tuned by itself" {
  with_board(2, () => {
    expect ask("a", [0x07, 2]) == [0xFE, 2]
    expect ask("a", [0x07, 1]) == [0x86, 1]
    expect states() == [:silent, :calibrating]
  })
}

test "notes that race with a request for tuning all get a voice" {
  with_board(2, () => {
    requests: List<List<u8>> = [[0x02, 60], [0x06], [0x02, 64]]
    replies = simulate(only: [], () => tasks.map_index(3, i => ask("caller-{i}", requests[i])))
    expect replies[0][3] == 0xFF and replies[1] == [0x86, 2] and replies[2][3] == 0xFF
    expect states() == [:held, :held]
  })
}

test "a dead oscillator's note has no pitch" {
  with_board(1, () => {
    expect ask("a", [0x08, 1, 1]) == [0xFE, 2]
    expect ask("a", [0x08, 0, 1]) == [0x88, 0, 1]
    expect ask("a", [0x02, 60]) == [0x82, 60, 0, 0xFF, 0x80, 0, 0, 0]
  })
}

test "the status says why a voice was retired, and a board with none left refuses notes" {
  with_board(1, () => {
    condition: u8 = each(1, 2, 3)
    _ = ask("a", [0x08, 0, condition])
    _ = ask("a", [0x06])
    wait(20s)
    expect records(ask("a", [0x01])) == [[5, 0xFF, 0x80, 0, 0, 0, 0, condition + 2, 3, condition]]

    _ = ask("a", [0x08, 0, 0])
    expect ask("a", [0x07, 0]) == [0xFE, 3]
    expect ask("a", [0x06]) == [0x86, 0]
    expect ask("a", [0x02, 60]) == [0xFE, 1]
  })
}

// Reads a watcher's connection for a while, and returns the voices' states from each CHANGED.
fn changes(connection: Str, time: Duration) -> List<List<VoiceState>> {
  input = write_bytes_until(connection, [], time, _ => false).bytes()
  var reader = cursor.new(input), seen = List<List<VoiceState>>()
  while not reader.is_at_end() {
    size = reader.be16()
    body = reader.bytes(size)
    expect body[0] == 0xC1
    seen.push(records(body).map(record => VoiceState.all[record[0]]))
  }

  seen
}

test "a watcher is sent the status at once, and then each change but drift" {
  with_board(1, () => {
    status = ask("editor", [0x01])
    greeting = write_bytes("editor", frame([0x09]), 1s).bytes()
    expect greeting == frame([0x89]) + frame([0xC1] + status[1..])

    _ = ask("player", [0x02, 60])
    expect changes("editor", 30s) == [[:held]]
    _ = ask("player", [0x01])
    expect changes("editor", 1s).is_empty()

    _ = ask("player", [0x06])
    close("player")
    expect changes("editor", 3s) == [[:held], [:fading], [:calibrating], [:silent]]
  })
}

test "a watcher that stops reading delays nobody, and ends up with the latest status" {
  with_board(64, () => {
    _ = write_bytes("editor", frame([0x09]), 1s)
    for turn in 0..300 { expect ask("player", [0x04, u8(turn % 2)])[0] == 0x84 }
    _ = ask("player", [0x02, 60])
    seen = changes("editor", 1s)
    expect seen.size < 300
    expect seen.last() == states()
  })
}

test "frames are answered in order, however they're split" {
  with_board(1, () => {
    status = frame(ask("a", [0x01]))
    expect write_bytes("a", [0], 200ms).bytes().is_empty()
    expect write_bytes("a", [1], 200ms).bytes().is_empty()
    expect write_bytes("a", [0x01, 0, 1, 0x01, 0], 200ms).bytes() == status + status
  })
}

test "a malformed frame ends the connection, and what follows it is ignored" {
  with_board(1, () => {
    bad: List<u8> = each(
      [0, 0],
      [0, 1, 0x7F],
      [0, 2, 0x01, 0],
      [0, 2, 0x02, 128],
      [0, 2, 0x04, 2],
      [0, 3, 0x08, 0, 4],
      [255, 255],
    )
    reply = write_bytes("a", bad + frame([0x01]), 1s)
    expect reply.bytes() == frame([0xFF, 1])
    expect reply.is_closed()
  })
}

test "a caller may be silent between frames, but not in the middle of one" {
  with_board(1, () => {
    _ = ask("a", [0x01])
    wait(1h)
    expect ask("a", [0x01])[0] == 0x81
    expect write_bytes("a", [0], 15s).bytes() == frame([0xFF, 4])
  })
}

test "a shutdown says goodbye to an idle caller, and doesn't wait for it" {
  with_board(1, () => {
    _ = ask("a", [0x01])
    since = checkpoint()
    send_sigterm()
    expect since.exit_codes() == [0]
    expect checkpoint().at - since.at < 1000
    expect write_bytes("a", [], 1s).bytes() == frame([0xFF, 3])
  })
}
