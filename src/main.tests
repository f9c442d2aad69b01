// These tests run the real main on a simulated network and clock. They spell out the bytes of
// PROTOCOL.md, and don't use the server's own encoder.
import server/scenarios { checkpoint, send_sigterm, wait, write_bytes }

with scenarios

fn with_board(voices: Int, scene: fn()) {
  count = "{voices}"
  scenarios.run(main, settings: ["--listen", "127.0.0.1:8090", "--voices", count], scene)
}

fn frame(body: [u8]) -> List<u8> { concat([u16(body.size).be_bytes(), body]) }

// Sends one request on the named connection, and returns the body of the one frame that comes back.
// That takes 100 ms.
fn ask(connection: Str, request: [u8]) -> List<u8> {
  reply = write_bytes(connection, frame(request), 1s).bytes()
  expect reply.be16(0) == u16.of(reply.size - 2)
  reply[2..]
}

test "a new board's voices are silent" {
  with_board(2, () => { expect ask("a", [0x01]) == [0x81, 2, 0, 0] })
}

test "frames are answered in order, however they're split" {
  with_board(1, () => {
    status = frame(ask("a", [0x01]))
    expect write_bytes("a", [0], 200ms).bytes().is_empty()
    expect write_bytes("a", [1], 200ms).bytes().is_empty()
    expect write_bytes("a", [0x01, 0, 1, 0x01, 0], 200ms).bytes() == status + status
  })
}

test "a malformed frame ends the connection, and what follows it is ignored" {
  with_board(1, () => {
    bad: List<u8> = each([0, 0], [0, 1, 0x7F], [0, 2, 0x01, 0], [255, 255])
    reply = write_bytes("a", bad + frame([0x01]), 1s)
    expect reply.bytes() == frame([0xFF, 1])
    expect reply.is_closed()
  })
}

test "a caller may be silent between frames, but not in the middle of one" {
  with_board(1, () => {
    _ = ask("a", [0x01])
    wait(1h)
    expect ask("a", [0x01])[0] == 0x81
    expect write_bytes("a", [0], 15s).bytes() == frame([0xFF, 4])
  })
}

test "a shutdown says goodbye to an idle caller, and doesn't wait for it" {
  with_board(1, () => {
    _ = ask("a", [0x01])
    since = checkpoint()
    send_sigterm()
    expect since.exit_codes() == [0]
    expect checkpoint().at - since.at < 1000
    expect write_bytes("a", [], 1s).bytes() == frame([0xFF, 3])
  })
}
