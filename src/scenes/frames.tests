// How frames are read, and what becomes of a connection that sends a bad one.
import server/scenarios { wait, write_bytes }
import ../main { with_board }
import ./client { ask, frame, states }

with scenarios

test "frames are answered in order, however they're split" {
  with_board(1, () => {
    status = frame(ask("a", [0x01]))
    expect write_bytes("a", [0], 200ms).bytes().is_empty()
    expect write_bytes("a", [1], 200ms).bytes().is_empty()
    expect write_bytes("a", [0x01, 0, 1, 0x01, 0], 200ms).bytes() == status + status
  })
}

test "a malformed frame ends the connection, and what follows it is ignored" {
  with_board(1, () => {
    bad: List<u8> = each(
      [0, 0],
      [0, 1, 0x7F],
      [0, 2, 0x01, 0],
      [0, 2, 0x02, 128],
      [0, 2, 0x04, 2],
      [0, 3, 0x08, 0, 4],
      [0, 1, 0x0A],
      [0, 2, 0x0A, 101],
      [0, 2, 0x0B, 0],
      [0, 3, 0x0C, 128, 255],
      [0, 4, 0x0C, 60, 0, 0],
      [255, 255],
    )
    reply = write_bytes("a", bad + frame([0x01]), 1s)
    expect reply.bytes() == frame([0xFF, 1])
    expect reply.is_closed()
  })
}

test "a connection that begins as HTTP or STUN does is closed with no GOODBYE, and plays nothing" {
  with_board(1, () => {
    stun: List<u8> = [0, 1, 0, 0, 0x21, 0x12, 0xA4, 0x42] + List.filled(12, u8(0))
    opening = each(copy "POST / HTTP/1.1\r\n\r\n".bytes, stun)
    reply = write_bytes("a", opening + frame([0x02, 60]), 1s)
    expect reply.bytes().is_empty() and reply.is_closed()
    expect states() == [:silent]
  })
}

test "a caller may be silent between frames, but not in the middle of one" {
  with_board(1, () => {
    _ = ask("a", [0x01])
    wait(1h)
    expect ask("a", [0x01])[0] == 0x81
    expect write_bytes("a", [0], 15s).bytes() == frame([0xFF, 4])
  })
}
