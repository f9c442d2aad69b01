// What becomes of a caller's notes and pedal when its connection ends.
import net
import sockets { Sockets }
import tasks
import server/scenarios { close, wait, write_bytes }
import ../main { with_board, with_options }
import ./client {
  Pressed, ask, audition, changes, frame, is_pedal_down, lift_pedal, note_and_pedal, press,
  press_pedal, release, sounds, states, watch,
}

with scenarios

fn is_still_holding() -> Bool { states()[..2] == [:held, :held] and is_pedal_down() }

// In `visit`, a caller sends `note_and_pedal`, and later loses its connection. A bystander's note
// has to outlast that.
fn check_let_go(voices: Int = 2, visit: fn()) {
  with_board(voices, () => {
    _ = press(64, by: "bystander")
    visit()
    wait(1s)
    expect states()[..2] == [:held, :silent] and not is_pedal_down()
  })
}

// Each of these changes the status, and takes 100 ms.
fn make_news(times: Int) {
  for turn in 0..times { _ = ask("bystander", [0x08, 0, u8(1 - turn % 2)]) }
}

test "a caller's notes and pedal are let go when it hangs up, even in the middle of a frame" {
  check_let_go(() => {
    rest: List<u8> = each([], [0, 2, 0x02])
    _ = write_bytes("a", note_and_pedal + rest, 1s)
    expect is_still_holding()
    close("a")
  })
}

test "a caller's notes and pedal are let go after a malformed frame" {
  check_let_go(() => {
    _ = write_bytes("a", note_and_pedal, 1s)
    expect is_still_holding()
    expect ask("a", [0x7F]) == [0xFF, 1]
  })
}

test "a caller's notes and pedal are let go when its connection is reset" {
  check_let_go(() => {
    socket = net.connect("127.0.0.1", 8090)
    expect Net.write(socket.id(), note_and_pedal) is :sent
    wait(1s)
    expect is_still_holding()
    Net.reset_on_close(socket.id())
    Net.close(socket.id())
  })
}

test "a caller's notes and pedal are let go when a frame takes over 10 s, even if it trickles in" {
  check_let_go(() => {
    _ = write_bytes("a", note_and_pedal, 1s)
    for byte in [u8(0), 3, 0x08] { expect write_bytes("a", [byte], 3s).bytes().is_empty() }
    expect is_still_holding()
    reply = write_bytes("a", [0], 1500ms)
    expect reply.bytes() == frame([0xFF, 4]) and reply.is_closed()
  })
}

test "a watcher is let go when a frame takes over 10 s, however much it's sent meanwhile" {
  check_let_go(() => {
    _ = write_bytes("a", note_and_pedal + frame([0x09]) + [0], 1s)
    make_news(90)
    expect is_still_holding()
    make_news(10)
    expect write_bytes("a", [], 1s).bytes().ends_with(frame([0xFF, 4]))
  })
}

test "a caller is let go when its connection is full and it has read nothing for 60 s" {
  check_let_go(voices: 64, () => {
    socket = net.connect("127.0.0.1", 8090)
    if each(true, false) {
      many_requests = List.filled(200, frame([0x01])).join([])
      expect Net.write(socket.id(), note_and_pedal + many_requests) is :sent
    } else {
      expect Net.write(socket.id(), note_and_pedal + frame([0x09])) is :sent
      make_news(110)  // The last few of these don't fit.
    }

    wait(57s)
    expect is_still_holding()
    wait(4s)
    expect not is_pedal_down()
    Net.close(socket.id())
  })
}

// The simulated network can't make a machine vanish, so this checks the limit that the system is
// given, and then a reset stands in for the drop. slow/vanish.py waits for a real one.
test "a watcher that misses a frame is set to be dropped in 190 s, and then just its note fades" {
  with_options("", () => {
    wait(1s)  // The scene makes connections of its own as it starts.
    earlier = Sockets.set_option.calls.size
    watcher = net.connect("127.0.0.1", 8090)
    expect Net.write(watcher.id(), frame([0x09]) + frame([0x02, 60])) is :sent
    wait(1s)
    _ = press(64, by: "player")
    limits = Sockets.set_option.calls[earlier..].filter(call => call.args.what is :user_timeout)
    expect limits.size == 2
    for call in limits {
      expect call.args.value == :time(190s) and call.result == :done
    }

    wait(190s)
    expect states()[..2] == [:held, :held]
    Net.reset_on_close(watcher.id())
    Net.close(watcher.id())
    expect states()[..2] == [:fading, :held]
  })
}

test "a note stays held until all who pressed or auditioned it have hung up" {
  with_options("--voices 2 --release 1h", () => {
    for caller in ["a", "b", "b"] { _ = press(60, by: caller) }
    expect audition(60, 0, by: "c") == Pressed { voice: 0 }
    expect ask("refused", [0x0C, 60, 1]) == [0xFE, 4]
    watch("editor")
    for caller in ["c", "a"] {
      close(caller)
      expect sounds()[0] == (:held, 60) and changes("editor", 1s).is_empty()
    }

    close("b")
    expect sounds()[0] == (:fading, 60)
  })
}

test "a note that's released or cut off ends for all its holders, and the next press starts afresh" {
  with_options("--voices 1 --release 1h", () => {
    for caller in ["a", "b"] { _ = press(60, by: caller) }
    expect ask("b", [0x03, 60]) == [0x83, 60, 0] and sounds() == [(:fading, 60)]
    _ = press(60, by: "b")
    close("b")
    expect sounds() == [(:fading, 60)]

    _ = press(60)
    expect press(62, by: "c") == Pressed { voice: 0, cut_off: 60 }
    close("c")
    expect sounds() == [(:fading, 62)]
  })
}

test "a note outlasts the callers who race its player to it and then lose their connections" {
  with_options("--voices 1 --release 1h", () => {
    _ = simulate(only: [], () => tasks.map_index(3, i => {
      _ = press(60, by: "caller-{i}")
      if i == 1 { close("caller-1") }
      if i == 2 { expect ask("caller-2", [0x7F]) == [0xFF, 1] }
    }))

    expect states() == [:held]
    close("caller-0")
    expect states() == [:fading]
  })
}

test "the pedal belongs to all who put it down since it was last up, and anyone can lift it" {
  with_options("--voices 2 --release 1h", () => {
    _ = write_bytes("a", note_and_pedal + frame([0x03, 60]), 1s)
    press_pedal(by: "b")
    close("b")
    expect is_pedal_down() and sounds()[0] == (:sustained, 60)
    lift_pedal(by: "c")
    expect sounds()[0] == (:fading, 60)
    press_pedal(by: "c")
    close("c")
    expect not is_pedal_down()
  })
}

test "a pedal that callers put down at the same time comes up when the last of them hangs up" {
  with_board(1, () => {
    _ = simulate(only: [], () => tasks.map_index(3, i => press_pedal(by: "caller-{i}")))
    for i in 0..3 {
      expect is_pedal_down()
      close("caller-{i}")
    }

    expect not is_pedal_down()
  })
}
