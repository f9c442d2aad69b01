// A scene runs the real main on a simulated network and clock. This file has the ways to start one.
import net
import sockets { Sockets }
import tasks
import server/listener
import server/scenarios { checkpoint, close, send_sigterm, start, wait, write_bytes }
import ./scenes/client {
  Pressed, Tuning, ask, ask_quickly, audition, awaiting_first_try, awaiting_retry_as_dead, changes,
  error_at_press, frame, is_pedal_down, lift_pedal, note_and_pedal, play_each_voice, press,
  press_pedal, receive, records, release, retired_as_dead, set_condition, set_upkeep, sounds,
  states, table_of, tune_all, tune_voice, tuned, tuned_warmths, tuning_of, tunings, untuned_table,
  voice_records, watch,
}

with scenarios

const listen = "--listen 127.0.0.1:8090"

pub fn with_options(options: Str, scene: fn()) {
  scenarios.run(main, settings: "{listen} {options}".words().list(), scene)
}

fn restart_with(options: Str) { start("{listen} {options}".words().map(word => copy word)) }

pub fn with_board(voices: Int, scene: fn()) { with_options("--voices {voices}", scene) }

// Gives the scene the time at which the board was powered on, which is 60 ms before it begins.
pub fn from_power_on(options: Str, scene: fn(MonotonicTime)) {
  powered_on = Clock.monotonic()
  with_options(options, () => scene(powered_on))
}

pub fn wait_until(time: MonotonicTime) { wait(time - Clock.monotonic()) }

test "a new board is cold and silent" {
  with_board(1, () => {
    expect ask("a", [0x01]) == [0x81, 0, 0, 1, 0, 0xFF, 0x80, 0, 0, 0, 0, 0, 0, 0]
  })
}

test "--warm-up and --seed reach the board" {
  with_options("--warm-up 1m", () => {
    wait(1m)
    expect ask("a", [0x01])[1] == 63

    // Each board has settled by the time that it's played, so only its parts can differ.
    errors = ["1", "1", "2"].map(seed => {
      close("a")
      restart_with("--warm-up 1ms --seed {seed}")
      wait(1s)
      error_at_press(60)
    })

    expect errors[0] == errors[1] and errors[0] != errors[2]
  })
}

fn is_still_holding() -> Bool { states()[..2] == [:held, :held] and is_pedal_down() }

// In `visit`, a caller sends `note_and_pedal`, and later loses its connection. A bystander's note
// has to outlast that.
fn check_let_go(voices: Int = 2, visit: fn()) {
  with_board(voices, () => {
    _ = press(64, by: "bystander")
    visit()
    wait(1s)
    expect states()[..2] == [:held, :silent] and not is_pedal_down()
  })
}

test "a caller's notes and pedal are let go when it hangs up, even in the middle of a frame" {
  check_let_go(() => {
    rest: List<u8> = each([], [0, 2, 0x02])
    _ = write_bytes("a", note_and_pedal + rest, 1s)
    expect is_still_holding()
    close("a")
  })
}

test "a caller's notes and pedal are let go after a malformed frame" {
  check_let_go(() => {
    _ = write_bytes("a", note_and_pedal, 1s)
    expect is_still_holding()
    expect ask("a", [0x7F]) == [0xFF, 1]
  })
}

test "a caller's notes and pedal are let go when its connection is reset" {
  check_let_go(() => {
    socket = net.connect("127.0.0.1", 8090)
    expect Net.write(socket.id(), note_and_pedal) is :sent
    wait(1s)
    expect is_still_holding()
    Net.reset_on_close(socket.id())
    Net.close(socket.id())
  })
}

test "a caller's notes and pedal are let go when a frame takes over 10 s, even if it trickles in" {
  check_let_go(() => {
    _ = write_bytes("a", note_and_pedal, 1s)
    for byte in [u8(0), 3, 0x08] { expect write_bytes("a", [byte], 3s).bytes().is_empty() }
    expect is_still_holding()
    reply = write_bytes("a", [0], 1500ms)
    expect reply.bytes() == frame([0xFF, 4]) and reply.is_closed()
  })
}

// Each of these changes the status, and takes 100 ms.
fn make_news(times: Int) {
  for turn in 0..times { _ = ask("bystander", [0x08, 0, u8(1 - turn % 2)]) }
}

test "a watcher is let go when a frame takes over 10 s, however much it's sent meanwhile" {
  check_let_go(() => {
    _ = write_bytes("a", note_and_pedal + frame([0x09]) + [0], 1s)
    make_news(90)
    expect is_still_holding()
    make_news(10)
    expect write_bytes("a", [], 1s).bytes().ends_with(frame([0xFF, 4]))
  })
}

test "a caller is let go when its connection is full and it has read nothing for 60 s" {
  check_let_go(voices: 64, () => {
    socket = net.connect("127.0.0.1", 8090)
    if each(true, false) {
      many_requests = List.filled(200, frame([0x01])).join([])
      expect Net.write(socket.id(), note_and_pedal + many_requests) is :sent
    } else {
      expect Net.write(socket.id(), note_and_pedal + frame([0x09])) is :sent
      make_news(110)  // The last few of these don't fit.
    }

    wait(57s)
    expect is_still_holding()
    wait(4s)
    expect not is_pedal_down()
    Net.close(socket.id())
  })
}

// The simulated network can't make a machine vanish, so this checks the limit that the system is
// given, and then a reset stands in for the drop. slow/vanish.py waits for a real one.
test "a watcher that misses a frame is set to be dropped in 190 s, and then just its note fades" {
  with_options("", () => {
    wait(1s)  // The scene makes connections of its own as it starts.
    earlier = Sockets.set_option.calls.size
    watcher = net.connect("127.0.0.1", 8090)
    expect Net.write(watcher.id(), frame([0x09]) + frame([0x02, 60])) is :sent
    wait(1s)
    _ = press(64, by: "player")
    limits = Sockets.set_option.calls[earlier..].filter(call => call.args.what is :user_timeout)
    expect limits.size == 2
    for call in limits {
      expect call.args.value == :time(190s) and call.result == :done
    }

    wait(190s)
    expect states()[..2] == [:held, :held]
    Net.reset_on_close(watcher.id())
    Net.close(watcher.id())
    expect states()[..2] == [:fading, :held]
  })
}

test "an untuned voice's table has a perfect oscillator's control numbers" {
  with_board(2, () => {
    expect table_of(1) == untuned_table(1)
    expect ask("a", [0x05, 2]) == [0xFE, 2]
  })
}

test "silent voices are tuned while a note plays, and its voice is tuned after it ends" {
  with_board(2, () => {
    expect error_at_press(120).abs() > 300
    untuned = table_of(0)
    expect ask("b", [0x06]) == [0x86, 2]
    expect states() == [:held, :calibrating]
    wait(5s)
    expect tunings() == [Tuning { state: :held, is_needed: true }, tuned]
    expect table_of(0) == untuned

    release(120)
    wait(3s)
    expect table_of(0) != untuned
    expect error_at_press(119).abs() <= 300
    expect error_at_press(120).abs() <= 300
  })
}

test "each of 64 voices reports its own oscillator's error, and gets a table that cancels it" {
  with_options("--voices 64 --warm-up 1ms", () => {
    wait(1s)
    untuned = play_each_voice(64)
    expect Set.of(untuned).size > 60
    tune_all()
    wait(2s * 64)
    for voice, error in play_each_voice(64) {
      expect error.abs() <= 110  // That's a cent, and the counter's own error.

      // A control number is worth a quarter of a cent, give or take the oscillator's scale.
      control = table_of(u8(voice)).be16(12) else panic("it's too short")
      correction = (Int(control) - 30_400) * 25
      expect (untuned[voice] + correction - error).abs() <= 1 + correction.abs() / 75
    }
  })
}

test "one voice can be tuned by itself" {
  with_board(2, () => {
    expect ask("a", [0x07, 2]) == [0xFE, 2]
    expect ask("a", [0x07, 1]) == [0x86, 1]
    expect states() == [:silent, :calibrating]
  })
}

test "notes that race with a request for tuning all get a voice" {
  with_board(2, () => {
    requests: List<List<u8>> = [[0x02, 60], [0x06], [0x02, 64]]
    replies = simulate(only: [], () => tasks.map_index(3, i => ask("caller-{i}", requests[i])))
    expect replies[0][3] == 0xFF and replies[1] == [0x86, 2] and replies[2][3] == 0xFF
    expect states() == [:held, :held]
  })
}

test "the status says why a voice was retired, and a board with none left refuses notes" {
  with_board(1, () => {
    condition: u8 = each(1, 2, 3)
    _ = ask("a", [0x08, 0, condition])
    tune_all()
    wait(20s)
    expect ask("a", [0x01])[4..] == [5, 0xFF, 0x80, 0, 0, 0, 0, condition + 2, 3, condition]

    set_condition(0, :healthy)
    expect ask("a", [0x07, 0]) == [0xFE, 3]
    expect ask("a", [0x06]) == [0x86, 0]
    expect ask("a", [0x02, 60]) == [0xFE, 1]
  })
}

test "a repair interrupts just its own voice's calibration, and the next voice takes its turn" {
  with_board(2, () => {
    set_condition(0, :unstable)
    set_condition(1, :unstable)
    tune_all()
    set_condition(0, :unstable)  // This is no change.
    set_condition(1, :healthy)
    expect states() == [:calibrating, :silent]

    set_condition(0, :healthy)
    repaired = voice_records()[0]
    expect repaired.tuning == Tuning { is_needed: true, last: :interrupted }
    expect repaired.condition is :healthy
    expect states() == [:silent, :calibrating]
    wait(4s)
    for record in voice_records() {
      expect record.tuning == tuned and record.condition is :healthy
    }
  })
}

test "a watcher is sent the status at once, and then each change but drift" {
  with_board(1, () => {
    status = ask("editor", [0x01])
    greeting = write_bytes("editor", frame([0x09]), 1s).bytes()
    expect greeting == frame([0x89]) + frame([0xC1] + status[1..])

    _ = press(60, by: "player")
    expect changes("editor", 30s) == [[:held]]
    _ = ask("player", [0x01])
    expect changes("editor", 1s).is_empty()

    tune_all(by: "player")
    close("player")
    expect changes("editor", 3s) == [[:held], [:fading], [:calibrating], [:silent]]
  })
}

test "a watcher that stops reading delays nobody, and ends up with the latest status" {
  with_board(64, () => {
    watch("editor")
    for turn in 0..300 { expect ask("player", [0x04, u8(turn % 2)])[0] == 0x84 }
    _ = press(60, by: "player")
    seen = changes("editor", 1s)
    expect seen.size < 300
    expect seen.last() == states()
  })
}

test "a voice that's repaired during the wait is tuned, with no failures" {
  from_power_on("--voices 1 --warm-up 3s --seed 6", on => {
    set_condition(0, :dead)
    tune_all()
    wait_until(on + 1100ms)
    set_condition(0, :healthy)
    wait_until(on + 9900ms)
    expect tuning_of(0) == awaiting_first_try
    wait_until(on + 12s)
    expect tuning_of(0) == tuned
  })
}

test "tuning starts by itself when the wait ends, and a watcher is told" {
  from_power_on("--voices 1 --release 0s --warm-up 3s --seed 35", on => {
    expect ask("a", [0x06]) == [0x86, 1]
    wait_until(on + 1s)
    expect write_bytes("editor", frame([0x09]), 1s).bytes()[..6] == [0, 1, 0x89, 0, 14, 0xC1]
    expect changes("editor", on + 9990ms - Clock.monotonic()).is_empty()
    expect changes("editor", 20ms) == [[:calibrating]]
    expect changes("editor", on + 12s - Clock.monotonic()) == [[:silent]]
    expect tuning_of(0) == tuned
    for note in 0..128 { expect error_at_press(u8(note)).abs() <= 300 }
  })
}

test "a note that's pressed during the wait keeps its voice, which is tuned after it ends" {
  from_power_on("--voices 2 --warm-up 3s", on => {
    tune_all()
    wait_until(on + 1s)
    expect press(60) == Pressed { voice: 0 }
    wait_until(on + 13s)
    expect tuning_of(1) == tuned
    expect tuning_of(0) == Tuning { state: :held, is_needed: true }
    expect table_of(0) == untuned_table(0)
    expect ask("a", [0x03, 60]) == [0x83, 60, 0]
    wait_until(on + 16s)
    expect tuning_of(0) == tuned
  })
}

test "the wait is ten times the warm-up, if that's under 10 s" {
  from_power_on("--voices 1 --warm-up 100ms", on => {
    expect ask("a", [0x07, 0]) == [0x86, 1]
    wait_until(on + 900ms)
    expect states() == [:silent]
    wait_until(on + 1100ms)
    expect states() == [:calibrating]
  })
}

test "a warm-up of 15 s or more has no wait" {
  with_options(each("--warm-up 15s", ""), () => {
    tune_all()
    expect states()[0] == :calibrating
  })
}

test "a warm-up of just under 15 s has a wait" {
  with_options("--warm-up 14999ms", () => {
    expect ask("a", [0x06]) == [0x86, 8]
    for voice in 0..8 { expect tuning_of(voice) == awaiting_first_try }
  })
}

test "a dead voice has no failures during the wait, and is retired after it" {
  from_power_on("--voices 1 --warm-up 3s", on => {
    set_condition(0, :dead)
    tune_all()
    wait_until(on + 9900ms)
    expect tuning_of(0) == awaiting_first_try
    wait_until(on + 12s)
    expect tuning_of(0) == retired_as_dead
    expect table_of(0) == untuned_table(0)
  })
}

test "requests that race during the wait outlast their callers, and are served in the usual order" {
  from_power_on("--voices 3 --warm-up 3s", on => {
    requests: List<List<u8>> = [[0x07, 0], [0x07, 2], [0x07, 1], [0x02, 60]]
    _ = simulate(only: [], () => tasks.map_index(4, i => ask("caller-{i}", requests[i])))
    for i in 0..4 { close("caller-{i}") }
    wait_until(on + 9s)
    watch("editor")

    // Voice 0 played the note, so it has been silent for the shortest time.
    expect changes("editor", 7s).map(seen => seen.find(:calibrating)) == [1, 2, 0, none]
    for voice in 0..3 { expect tuning_of(voice) == tuned }
  })
}

test "a voice's tuned warmth is where its last successful calibration began" {
  from_power_on("--voices 2 --warm-up 60s", on => {
    expect ask("a", [0x0B]) == [0x8A, 0, 0, 2, 0xFF, 0xFF]
    wait_until(on + 6500ms)
    tune_voice(1)
    expect ask("a", [0x0B]) == [0x8A, 0, 10, 2, 0xFF, 0xFF]
    wait_until(on + 16s)
    expect ask("a", [0x0B]) == [0x8A, 0, 23, 2, 0xFF, 10]

    // The first of these calibrations is interrupted, and the others fail.
    tune_voice(1)
    set_condition(1, :dead)
    wait_until(on + 1m)
    expect tuning_of(1) == retired_as_dead
    expect ask("a", [0x0B]) == [0x8A, 0, 63, 2, 0xFF, 10]
  })
}

test "upkeep tunes a new board, and outlasts the caller that turned it on" {
  from_power_on("", on => {
    never_tuned = List.filled(8, u8(0xFF))
    expect ask("a", [0x0B]) == [0x8A, 0, 0, 8] + never_tuned
    expect ask("a", [0x0A, 10]) == [0x8A, 10, 0, 8] + never_tuned
    expect states()[0] == :calibrating
    expect tunings().all(tuning => tuning.is_needed)
    expect ask("a", [0x0A, 0x65]) == [0xFF, 1]

    wait_until(on + 16s)
    upkeep = ask("b", [0x0B])
    expect upkeep[1] == 10 and upkeep[4] == 0
    for voice in 0..8 { expect tuning_of(voice) == tuned }
  })
}

// Checks that the watcher is sent nothing until `time`, and then is shown a voice calibrating.
fn check_starts_at(time: MonotonicTime) {
  expect changes("editor", time - 10ms - Clock.monotonic()).is_empty()
  expect changes("editor", 20ms) == [[:calibrating]]
}

test "a voice goes stale on time while nobody sends anything, and a dead one is then retired" {
  from_power_on("--voices 1 --warm-up 60s", on => {
    _ = write_bytes("editor", frame([0x0A, 10]) + frame([0x09]), 1s)
    expect changes("editor", on + 2s - Clock.monotonic()) == [[:silent]]
    check_starts_at(on + 5990ms)
    expect changes("editor", 2s) == [[:silent]]
    check_starts_at(on + 13_010ms)
    expect changes("editor", on + 16s - Clock.monotonic()) == [[:silent]]
    expect ask("a", [0x0B]) == [0x8A, 10, 0x17, 1, 0x14]

    corrections = table_of(0)
    set_condition(0, :dead)
    wait_until(on + 23s)
    expect tuning_of(0) == retired_as_dead
    expect table_of(0) == corrections and tuned_warmths()[0] == 0x14
  })
}

test "a watcher isn't told of a step that changes no record, but is when the voice goes stale" {
  from_power_on("--voices 1 --warm-up 60s", on => {
    set_upkeep(each(0, 100))
    tune_all()
    wait_until(on + 2s)
    watch("editor")
    set_upkeep(10)
    check_starts_at(on + 5990ms)
  })
}

test "a held note's voice shows that it's stale, and is tuned once the note ends" {
  from_power_on("--voices 2 --warm-up 60s", on => {
    set_upkeep(10)
    wait_until(on + 4500ms)
    expect press(60) == Pressed { voice: 0 }
    corrections = table_of(0)
    expect tuned_warmths() == [0, 2]
    wait_until(on + 9700ms)
    expect tuning_of(0) == Tuning { state: :held, is_needed: true, last: :tuned }
      and table_of(0) == corrections
    expect tuned_warmths() == [0, 12]
    expect ask("a", [0x03, 60]) == [0x83, 60, 0]
    wait_until(on + 12500ms)
    expect tuning_of(0) == tuned and tuned_warmths()[0] == 16
  })
}

test "stale voices wait out a fast warm-up, and turning upkeep off leaves a request standing" {
  from_power_on("--voices 3 --warm-up 3s", on => {
    set_upkeep(5)
    for voice in 0..3 { expect tuning_of(voice) == awaiting_first_try }
    expect ask("a", [0x07, 1]) == [0x86, 3]
    wait_until(on + 1s)
    set_upkeep(0)
    expect tunings().map(tuning => tuning.is_needed) == [false, true, false]
    wait_until(on + 12s)
    expect ask("a", [0x0B]) == [0x8A, 0, 0x62, 3, 0xFF, 0x60, 0xFF]
  })
}

test "turning upkeep off interrupts a calibration that nobody asked for" {
  from_power_on("--voices 1", on => {
    set_upkeep(10)
    wait_until(on + 300ms)
    expect ask("a", [0x0A, 0]) == [0x8A, 0, 0, 1, 0xFF]
    expect tuning_of(0) == Tuning { last: :interrupted }
    expect table_of(0) == untuned_table(0)
  })
}

test "a request for a voice that upkeep is calibrating keeps that going when upkeep is off" {
  from_power_on("--voices 1", on => {
    set_upkeep(10)
    wait_until(on + 200ms)
    tune_voice(0)
    set_upkeep(0)
    expect tuning_of(0) == Tuning { state: :calibrating, is_needed: true }
    wait_until(on + 2s)
    expect tuning_of(0) == tuned
  })
}

test "a request that races with changes of step is never lost" {
  with_board(2, () => {
    requests: List<List<u8>> = [[0x0A, 10], [0x07, 1], [0x0A, 0], [0x0A, 100]]
    replies = simulate(only: [], () => tasks.map_index(4, i => ask("caller-{i}", requests[i])))
    for i in [0, 2, 3] { expect replies[i][..2] == [0x8A, requests[i][1]] }
    set_upkeep(0)
    wait(3s)
    expect tuning_of(1) == tuned
    expect table_of(0) == untuned_table(0)
  })
}

test "with upkeep on, notes take the tuned voice, the untuned, the fading, and then the spared" {
  with_options("--voices 4 --release 1h", () => {
    set_condition(0, :dead)
    set_upkeep(10)
    while states()[2] is not :calibrating {}
    expect tuning_of(0) == awaiting_retry_as_dead and tuning_of(1) == tuned

    expect press(60) == Pressed { voice: 1 } and press(62) == Pressed { voice: 3 }
    release(60)
    expect press(64) == Pressed { voice: 1, cut_off: 60 } and states()[2] == :calibrating
    expect press(65) == Pressed { voice: 2 } and press(67) == Pressed { voice: 0 }
    expect press(69) == Pressed { voice: 3, cut_off: 62 }
  })
}

test "upkeep spares the first fading note's voice, but not at the cost of a sustained note" {
  with_options("--voices 2 --release 1h", () => {
    for note in [u8(60), 62] {
      _ = press(note)
      release(note)
    }

    step: u8 = each(10, 0)
    set_upkeep(step)
    first_released = Pressed { voice: 0, cut_off: 60 }
    last_released = Pressed { voice: 1, cut_off: 62 }
    expect press(64) == if step == 0 { first_released } else { last_released }
    press_pedal()
    release(64)
    expect press(65) == if step == 0 { last_released } else { first_released }
  })
}

test "a watcher sees an auditioned note held, sustained once its caller has gone, and then fading" {
  with_options("--voices 4 --release 1h", () => {
    _ = write_bytes("editor", frame([0x09]) + frame([0x04, 1]), 1s)
    _ = audition(69, 3, by: "player")
    expect changes("editor", 1s) == [[:silent, :silent, :silent, :held]]
    close("player")
    expect changes("editor", 1s) == [[:silent, :silent, :silent, :sustained]]
    lifted = write_bytes("editor", frame([0x04, 0]), 1s).bytes()
    expect lifted[..7] == frame([0x84, 0]) + [0, 44, 0xC1]
    record = records(lifted[6..])[3]
    expect record.state() is :fading and record.note == 69
  })
}

test "upkeep tunes an arpeggio whose notes come round before they've faded, and cuts none off" {
  from_power_on("", on => {
    arpeggio: (List<u8>, Duration) =
      each(([48, 55, 60, 64], 125ms), ([60, 62, 64, 65, 67, 69, 71], 60ms))
    (notes, beat) = arpeggio
    socket = net.connect("127.0.0.1", 8090)
    var player = listener.wrap_outgoing(socket.id(), 1s), played = 0
    while Clock.monotonic() < on + 25s {
      if played == 2 * notes.size { _ = ask_quickly(edit player, [0x0A, 10]) }
      note = notes[played % notes.size]
      expect ask_quickly(edit player, [0x02, note])[3] == 0xFF
      wait(beat * 4 / 5)
      _ = ask_quickly(edit player, [0x03, note])
      wait(beat / 5)
      played += 1
    }

    voices = records(ask_quickly(edit player, [0x01]))
    expect voices.map(record => record.tuning.is_needed) == [false; 8]
    sounding = voices.filter(record => record.note is not none)
    expect sounding.filter_map(record => record.note).sorted() == notes
    for record in sounding {
      expect record.pitch_error is some(error) and error.abs() <= 700
    }
  })
}

test "with upkeep on, a note moves to a tuned voice only if it's fading on one that needs tuning" {
  from_power_on("--voices 2 --release 1h", on => {
    _ = press(60)
    release(60)
    set_upkeep(10)
    expect press(60) == Pressed { voice: 0 } and states() == [:held, :calibrating]
    wait_until(on + 3s)
    expect tuning_of(1) == tuned and press(60) == Pressed { voice: 0 }
    press_pedal()
    release(60)
    expect press(60) == Pressed { voice: 0 }

    lift_pedal()
    release(60)
    expect press(60) == Pressed { voice: 1 }
    expect sounds() == [(:calibrating, none), (:held, 60)]
    release(60)
    wait_until(on + 6s)
    expect tuning_of(0) == tuned and tuning_of(1) == Tuning { state: :fading, last: :tuned }
    expect press(60) == Pressed { voice: 1 }
  })
}

test "a note stays held until all who pressed or auditioned it have hung up" {
  with_options("--voices 2 --release 1h", () => {
    for caller in ["a", "b", "b"] { _ = press(60, by: caller) }
    expect audition(60, 0, by: "c") == Pressed { voice: 0 }
    expect ask("refused", [0x0C, 60, 1]) == [0xFE, 4]
    watch("editor")
    for caller in ["c", "a"] {
      close(caller)
      expect sounds()[0] == (:held, 60) and changes("editor", 1s).is_empty()
    }

    close("b")
    expect sounds()[0] == (:fading, 60)
  })
}

test "a note that's released or cut off ends for all its holders, and the next press starts afresh" {
  with_options("--voices 1 --release 1h", () => {
    for caller in ["a", "b"] { _ = press(60, by: caller) }
    expect ask("b", [0x03, 60]) == [0x83, 60, 0] and sounds() == [(:fading, 60)]
    _ = press(60, by: "b")
    close("b")
    expect sounds() == [(:fading, 60)]

    _ = press(60)
    expect press(62, by: "c") == Pressed { voice: 0, cut_off: 60 }
    close("c")
    expect sounds() == [(:fading, 62)]
  })
}

test "a note outlasts the callers who race its player to it and then lose their connections" {
  with_options("--voices 1 --release 1h", () => {
    _ = simulate(only: [], () => tasks.map_index(3, i => {
      _ = press(60, by: "caller-{i}")
      if i == 1 { close("caller-1") }
      if i == 2 { expect ask("caller-2", [0x7F]) == [0xFF, 1] }
    }))

    expect states() == [:held]
    close("caller-0")
    expect states() == [:fading]
  })
}

test "the pedal belongs to all who put it down since it was last up, and anyone can lift it" {
  with_options("--voices 2 --release 1h", () => {
    _ = write_bytes("a", note_and_pedal + frame([0x03, 60]), 1s)
    press_pedal(by: "b")
    close("b")
    expect is_pedal_down() and sounds()[0] == (:sustained, 60)
    lift_pedal(by: "c")
    expect sounds()[0] == (:fading, 60)
    press_pedal(by: "c")
    close("c")
    expect not is_pedal_down()
  })
}

test "a pedal that callers put down at the same time comes up when the last of them hangs up" {
  with_board(1, () => {
    _ = simulate(only: [], () => tasks.map_index(3, i => press_pedal(by: "caller-{i}")))
    for i in 0..3 {
      expect is_pedal_down()
      close("caller-{i}")
    }

    expect not is_pedal_down()
  })
}

// The scene begins just after voice 0, which was tuned, has died and failed once. Voice 1 holds 70.
fn after_one_failure(scene: fn()) {
  from_power_on("--voices 2 --warm-up 15s", on => {
    tune_voice(0)
    wait_until(on + 2s)
    set_condition(0, :dead)
    _ = audition(70, 1)
    set_upkeep(1)
    while tuning_of(0).failures == 0 {}
    scene()
  })
}

test "whatever the step, upkeep retries a voice with failures until it's tuned or retired" {
  after_one_failure(() => {
    is_repaired = each(true, false)
    if is_repaired { set_condition(0, :healthy) }
    set_upkeep(100)
    release(70)
    expect tuning_of(0).is_needed
    wait(5s)
    if not is_repaired {
      expect tuning_of(0) == retired_as_dead
      return
    }

    for voice in 0..2 { expect tuning_of(voice) == tuned }
    _ = press(60)
    release(60)
    expect press(62) == Pressed { voice: 1 }
  })
}

test "with upkeep off, a voice with failures doesn't need tuning until it's next turned on" {
  after_one_failure(() => {
    set_condition(0, :healthy)
    set_upkeep(0)
    release(70)
    wait(5s)
    expect tuning_of(0) == Tuning { last: :interrupted, failures: 1 }
    set_upkeep(100)
    expect tuning_of(0).is_needed
  })
}

// An editor that fetches voice 0's table at each CHANGED. It stops at the first frame after `end`.
fn watch_tables(end: MonotonicTime) -> Set<List<u8>> {
  socket = net.connect("127.0.0.1", 8090)
  var editor = listener.wrap_outgoing(socket.id(), 1m), tables = Set<List<u8>>()
  _ = ask_quickly(edit editor, [0x09])
  while Clock.monotonic() < end {
    body = receive(edit editor)
    if body[0] == 0xC1 { editor.send(frame([0x05, 0])) } else { tables.add(body) }
  }

  tables
}

fn poll_tables_with_upkeep(end: MonotonicTime) -> Set<List<u8>> {
  socket = net.connect("127.0.0.1", 8090)
  var poller = listener.wrap_outgoing(socket.id(), 1s), tables = Set<List<u8>>()
  _ = ask_quickly(edit poller, [0x0A, 1])
  while Clock.monotonic() < end {
    tables.add(ask_quickly(edit poller, [0x05, 0]))
    wait(20ms)
  }

  tables
}

test "a watcher gets every table, even of a voice that starts over each time that it finishes" {
  with_options("--voices 1 --warm-up 15s", () => {
    end = Clock.monotonic() + 10s
    (watched, polled) = tasks.all(() => watch_tables(end), () => poll_tables_with_upkeep(end))
    expect polled.size >= 10 and polled.difference(watched).size == 0
  })
}

test "a watcher is told of a success that changes no record, table or tuned warmth" {
  from_power_on("--voices 1 --warm-up 10h", on => {
    set_upkeep(1)
    wait_until(on + 178s)
    tune_all()
    wait_until(on + 180s)  // The warmth reaches 1 during the next calibration.
    corrections = table_of(0)
    tune_all()
    watch("editor")
    expect changes("editor", 1s) == [[:calibrating]]
    expect table_of(0) == corrections and ask("a", [0x0B]) == [0x8A, 1, 1, 1, 0]
  })
}

test "a shutdown says goodbye to an idle caller, and doesn't wait for it" {
  with_board(1, () => {
    _ = ask("a", [0x01])
    since = checkpoint()
    send_sigterm()
    expect since.exit_codes() == [0]
    expect checkpoint().at - since.at < 1000
    expect write_bytes("a", [], 1s).bytes() == frame([0xFF, 3])
  })
}
