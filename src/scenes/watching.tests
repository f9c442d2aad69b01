// WATCH, and when a watcher is sent CHANGED.
import net
import tasks
import server/listener
import server/scenarios { close, wait, write_bytes }
import ../main { from_power_on, wait_until, with_board, with_options }
import ./client {
  ask, ask_quickly, audition, changes, error_at_press, frame, press, receive, records, release,
  retired_as_dead, set_condition, set_upkeep, states, table_of, tune_all, tuned, tuned_warmths,
  tuning_of, watch,
}

with scenarios

// Checks that the watcher is sent nothing until `time`, and then is shown a voice calibrating.
fn check_starts_at(time: MonotonicTime) {
  expect changes("editor", time - 10ms - Clock.monotonic()).is_empty()
  expect changes("editor", 20ms) == [[:calibrating]]
}

// An editor that fetches voice 0's table at each CHANGED. It stops at the first frame after `end`.
fn watch_tables(end: MonotonicTime) -> Set<List<u8>> {
  socket = net.connect("127.0.0.1", 8090)
  var editor = listener.wrap_outgoing(socket.id(), 1m), tables = Set<List<u8>>()
  _ = ask_quickly(edit editor, [0x09])
  while Clock.monotonic() < end {
    body = receive(edit editor)
    if body[0] == 0xC1 { editor.send(frame([0x05, 0])) } else { tables.add(body) }
  }

  tables
}

fn poll_tables_with_upkeep(end: MonotonicTime) -> Set<List<u8>> {
  socket = net.connect("127.0.0.1", 8090)
  var poller = listener.wrap_outgoing(socket.id(), 1s), tables = Set<List<u8>>()
  _ = ask_quickly(edit poller, [0x0A, 1])
  while Clock.monotonic() < end {
    tables.add(ask_quickly(edit poller, [0x05, 0]))
    wait(20ms)
  }

  tables
}

test "a watcher is sent the status at once, and then each change but drift" {
  with_board(1, () => {
    status = ask("editor", [0x01])
    greeting = write_bytes("editor", frame([0x09]), 1s).bytes()
    expect greeting == frame([0x89]) + frame([0xC1] + status[1..])

    _ = press(60, by: "player")
    expect changes("editor", 30s) == [[:held]]
    _ = ask("player", [0x01])
    expect changes("editor", 1s).is_empty()

    tune_all(by: "player")
    close("player")
    expect changes("editor", 3s) == [[:held], [:fading], [:calibrating], [:silent]]
  })
}

test "each WATCH gets the status, and a pedal that's put down twice is news just once" {
  with_board(1, () => {
    status = ask("a", [0x01])
    for _ in 0..2 {
      greeting = write_bytes("a", frame([0x09]), 1s).bytes()
      expect greeting == frame([0x89]) + frame([0xC1] + status[1..])
    }

    pedal_down = frame([0xC1, status[1], 1] + status[3..])
    expect write_bytes("a", frame([0x04, 1]), 1s).bytes() == frame([0x84, 1]) + pedal_down
    expect ask("a", [0x04, 1]) == [0x84, 1]
    expect changes("a", 1s).is_empty()
  })
}

test "a watcher that stops reading delays nobody, and ends up with the latest status" {
  with_board(64, () => {
    watch("editor")
    for turn in 0..300 { expect ask("player", [0x04, u8(turn % 2)])[0] == 0x84 }
    _ = press(60, by: "player")
    seen = changes("editor", 1s)
    expect seen.size < 300
    expect seen.last() == states()
  })
}

test "a watcher sees an auditioned note held, sustained once its caller has gone, and then fading" {
  with_options("--voices 4 --release 1h", () => {
    _ = write_bytes("editor", frame([0x09]) + frame([0x04, 1]), 1s)
    _ = audition(69, 3, by: "player")
    expect changes("editor", 1s) == [[:silent, :silent, :silent, :held]]
    close("player")
    expect changes("editor", 1s) == [[:silent, :silent, :silent, :sustained]]
    lifted = write_bytes("editor", frame([0x04, 0]), 1s).bytes()
    expect lifted[..7] == frame([0x84, 0]) + [0, 44, 0xC1]
    record = records(lifted[6..])[3]
    expect record.state() is :fading and record.note == 69
  })
}

test "tuning starts by itself when the wait ends, and a watcher is told" {
  from_power_on("--voices 1 --release 0s --warm-up 3s --seed 35", on => {
    expect ask("a", [0x06]) == [0x86, 1]
    wait_until(on + 1s)
    expect write_bytes("editor", frame([0x09]), 1s).bytes()[..6] == [0, 1, 0x89, 0, 14, 0xC1]
    expect changes("editor", on + 9990ms - Clock.monotonic()).is_empty()
    expect changes("editor", 20ms) == [[:calibrating]]
    expect changes("editor", on + 12s - Clock.monotonic()) == [[:silent]]
    expect tuning_of(0) == tuned
    for note in 0..128 { expect error_at_press(u8(note)).abs() <= 300 }
  })
}

test "a voice goes stale on time while nobody sends anything, and a dead one is then retired" {
  from_power_on("--voices 1 --warm-up 60s", on => {
    _ = write_bytes("editor", frame([0x0A, 10]) + frame([0x09]), 1s)
    expect changes("editor", on + 2s - Clock.monotonic()) == [[:silent]]
    check_starts_at(on + 5990ms)
    expect changes("editor", 2s) == [[:silent]]
    check_starts_at(on + 13_010ms)
    expect changes("editor", on + 16s - Clock.monotonic()) == [[:silent]]
    expect ask("a", [0x0B]) == [0x8A, 10, 0x17, 1, 0x14]

    corrections = table_of(0)
    set_condition(0, :dead)
    wait_until(on + 23s)
    expect tuning_of(0) == retired_as_dead
    expect table_of(0) == corrections and tuned_warmths()[0] == 0x14
  })
}

test "a watcher isn't told of a step that changes no record, but is when the voice goes stale" {
  from_power_on("--voices 1 --warm-up 60s", on => {
    set_upkeep(each(0, 100))
    tune_all()
    wait_until(on + 2s)
    watch("editor")
    set_upkeep(10)
    check_starts_at(on + 5990ms)
  })
}

test "a watcher gets every table, even of a voice that starts over each time that it finishes" {
  with_options("--voices 1 --warm-up 15s", () => {
    end = Clock.monotonic() + 10s
    (watched, polled) = tasks.all(() => watch_tables(end), () => poll_tables_with_upkeep(end))
    expect polled.size >= 10 and polled.difference(watched).size == 0
  })
}

test "a watcher is told of a success that changes no record, table or tuned warmth" {
  from_power_on("--voices 1 --warm-up 10h", on => {
    set_upkeep(1)
    wait_until(on + 178s)
    tune_all()
    wait_until(on + 180s)  // The warmth reaches 1 during the next calibration.
    corrections = table_of(0)
    tune_all()
    watch("editor")
    expect changes("editor", 1s) == [[:calibrating]]
    expect table_of(0) == corrections and ask("a", [0x0B]) == [0x8A, 1, 1, 1, 0]
  })
}
