// A scene runs the real main on a simulated network and clock. This file has the ways to start one.
import net
import tasks
import server/listener
import server/scenarios { checkpoint, close, send_sigterm, start, wait, write_bytes }
import ./scenes/client {
  Pressed, Tuning, ask, ask_quickly, audition, awaiting_first_try, awaiting_retry_as_dead, changes,
  error_at_press, frame, lift_pedal, play_each_voice, press, press_pedal, records, release,
  retired_as_dead, set_condition, set_upkeep, sounds, states, table_of, tune_all, tune_voice, tuned,
  tuned_warmths, tuning_of, tunings, untuned_table, voice_records, watch,
}

with scenarios

const listen = "--listen 127.0.0.1:8090"

pub fn with_options(options: Str, scene: fn()) {
  scenarios.run(main, settings: "{listen} {options}".words().list(), scene)
}

fn restart_with(options: Str) { start("{listen} {options}".words().map(word => copy word)) }

pub fn with_board(voices: Int, scene: fn()) { with_options("--voices {voices}", scene) }

// Gives the scene the time at which the board was powered on, which is 60 ms before it begins.
pub fn from_power_on(options: Str, scene: fn(MonotonicTime)) {
  powered_on = Clock.monotonic()
  with_options(options, () => scene(powered_on))
}

pub fn wait_until(time: MonotonicTime) { wait(time - Clock.monotonic()) }

test "a new board is cold and silent" {
  with_board(1, () => {
    expect ask("a", [0x01]) == [0x81, 0, 0, 1, 0, 0xFF, 0x80, 0, 0, 0, 0, 0, 0, 0]
  })
}

test "--warm-up and --seed reach the board" {
  with_options("--warm-up 1m", () => {
    wait(1m)
    expect ask("a", [0x01])[1] == 63

    // Each board has settled by the time that it's played, so only its parts can differ.
    errors = ["1", "1", "2"].map(seed => {
      close("a")
      restart_with("--warm-up 1ms --seed {seed}")
      wait(1s)
      error_at_press(60)
    })

    expect errors[0] == errors[1] and errors[0] != errors[2]
  })
}

test "an untuned voice's table has a perfect oscillator's control numbers" {
  with_board(2, () => {
    expect table_of(1) == untuned_table(1)
    expect ask("a", [0x05, 2]) == [0xFE, 2]
  })
}

test "silent voices are tuned while a note plays, and its voice is tuned after it ends" {
  with_board(2, () => {
    expect error_at_press(120).abs() > 300
    untuned = table_of(0)
    expect ask("b", [0x06]) == [0x86, 2]
    expect states() == [:held, :calibrating]
    wait(5s)
    expect tunings() == [Tuning { state: :held, is_needed: true }, tuned]
    expect table_of(0) == untuned

    release(120)
    wait(3s)
    expect table_of(0) != untuned
    expect error_at_press(119).abs() <= 300
    expect error_at_press(120).abs() <= 300
  })
}

test "each of 64 voices reports its own oscillator's error, and gets a table that cancels it" {
  with_options("--voices 64 --warm-up 1ms", () => {
    wait(1s)
    untuned = play_each_voice(64)
    expect Set.of(untuned).size > 60
    tune_all()
    wait(2s * 64)
    for voice, error in play_each_voice(64) {
      expect error.abs() <= 110  // That's a cent, and the counter's own error.

      // A control number is worth a quarter of a cent, give or take the oscillator's scale.
      control = table_of(u8(voice)).be16(12) else panic("it's too short")
      correction = (Int(control) - 30_400) * 25
      expect (untuned[voice] + correction - error).abs() <= 1 + correction.abs() / 75
    }
  })
}

test "one voice can be tuned by itself" {
  with_board(2, () => {
    expect ask("a", [0x07, 2]) == [0xFE, 2]
    expect ask("a", [0x07, 1]) == [0x86, 1]
    expect states() == [:silent, :calibrating]
  })
}

test "notes that race with a request for tuning all get a voice" {
  with_board(2, () => {
    requests: List<List<u8>> = [[0x02, 60], [0x06], [0x02, 64]]
    replies = simulate(only: [], () => tasks.map_index(3, i => ask("caller-{i}", requests[i])))
    expect replies[0][3] == 0xFF and replies[1] == [0x86, 2] and replies[2][3] == 0xFF
    expect states() == [:held, :held]
  })
}

test "the status says why a voice was retired, and a board with none left refuses notes" {
  with_board(1, () => {
    condition: u8 = each(1, 2, 3)
    _ = ask("a", [0x08, 0, condition])
    tune_all()
    wait(20s)
    expect ask("a", [0x01])[4..] == [5, 0xFF, 0x80, 0, 0, 0, 0, condition + 2, 3, condition]

    set_condition(0, :healthy)
    expect ask("a", [0x07, 0]) == [0xFE, 3]
    expect ask("a", [0x06]) == [0x86, 0]
    expect ask("a", [0x02, 60]) == [0xFE, 1]
  })
}

test "a repair interrupts just its own voice's calibration, and the next voice takes its turn" {
  with_board(2, () => {
    set_condition(0, :unstable)
    set_condition(1, :unstable)
    tune_all()
    set_condition(0, :unstable)  // This is no change.
    set_condition(1, :healthy)
    expect states() == [:calibrating, :silent]

    set_condition(0, :healthy)
    repaired = voice_records()[0]
    expect repaired.tuning == Tuning { is_needed: true, last: :interrupted }
    expect repaired.condition is :healthy
    expect states() == [:silent, :calibrating]
    wait(4s)
    for record in voice_records() {
      expect record.tuning == tuned and record.condition is :healthy
    }
  })
}

test "a voice that's repaired during the wait is tuned, with no failures" {
  from_power_on("--voices 1 --warm-up 3s --seed 6", on => {
    set_condition(0, :dead)
    tune_all()
    wait_until(on + 1100ms)
    set_condition(0, :healthy)
    wait_until(on + 9900ms)
    expect tuning_of(0) == awaiting_first_try
    wait_until(on + 12s)
    expect tuning_of(0) == tuned
  })
}

test "a note that's pressed during the wait keeps its voice, which is tuned after it ends" {
  from_power_on("--voices 2 --warm-up 3s", on => {
    tune_all()
    wait_until(on + 1s)
    expect press(60) == Pressed { voice: 0 }
    wait_until(on + 13s)
    expect tuning_of(1) == tuned
    expect tuning_of(0) == Tuning { state: :held, is_needed: true }
    expect table_of(0) == untuned_table(0)
    expect ask("a", [0x03, 60]) == [0x83, 60, 0]
    wait_until(on + 16s)
    expect tuning_of(0) == tuned
  })
}

test "the wait is ten times the warm-up, if that's under 10 s" {
  from_power_on("--voices 1 --warm-up 100ms", on => {
    expect ask("a", [0x07, 0]) == [0x86, 1]
    wait_until(on + 900ms)
    expect states() == [:silent]
    wait_until(on + 1100ms)
    expect states() == [:calibrating]
  })
}

test "a warm-up of 15 s or more has no wait" {
  with_options(each("--warm-up 15s", ""), () => {
    tune_all()
    expect states()[0] == :calibrating
  })
}

test "a warm-up of just under 15 s has a wait" {
  with_options("--warm-up 14999ms", () => {
    expect ask("a", [0x06]) == [0x86, 8]
    for voice in 0..8 { expect tuning_of(voice) == awaiting_first_try }
  })
}

test "a dead voice has no failures during the wait, and is retired after it" {
  from_power_on("--voices 1 --warm-up 3s", on => {
    set_condition(0, :dead)
    tune_all()
    wait_until(on + 9900ms)
    expect tuning_of(0) == awaiting_first_try
    wait_until(on + 12s)
    expect tuning_of(0) == retired_as_dead
    expect table_of(0) == untuned_table(0)
  })
}

test "requests that race during the wait outlast their callers, and are served in the usual order" {
  from_power_on("--voices 3 --warm-up 3s", on => {
    requests: List<List<u8>> = [[0x07, 0], [0x07, 2], [0x07, 1], [0x02, 60]]
    _ = simulate(only: [], () => tasks.map_index(4, i => ask("caller-{i}", requests[i])))
    for i in 0..4 { close("caller-{i}") }
    wait_until(on + 9s)
    watch("editor")

    // Voice 0 played the note, so it has been silent for the shortest time.
    expect changes("editor", 7s).map(seen => seen.find(:calibrating)) == [1, 2, 0, none]
    for voice in 0..3 { expect tuning_of(voice) == tuned }
  })
}

test "a voice's tuned warmth is where its last successful calibration began" {
  from_power_on("--voices 2 --warm-up 60s", on => {
    expect ask("a", [0x0B]) == [0x8A, 0, 0, 2, 0xFF, 0xFF]
    wait_until(on + 6500ms)
    tune_voice(1)
    expect ask("a", [0x0B]) == [0x8A, 0, 10, 2, 0xFF, 0xFF]
    wait_until(on + 16s)
    expect ask("a", [0x0B]) == [0x8A, 0, 23, 2, 0xFF, 10]

    // The first of these calibrations is interrupted, and the others fail.
    tune_voice(1)
    set_condition(1, :dead)
    wait_until(on + 1m)
    expect tuning_of(1) == retired_as_dead
    expect ask("a", [0x0B]) == [0x8A, 0, 63, 2, 0xFF, 10]
  })
}

test "upkeep tunes a new board, and outlasts the caller that turned it on" {
  from_power_on("", on => {
    never_tuned = List.filled(8, u8(0xFF))
    expect ask("a", [0x0B]) == [0x8A, 0, 0, 8] + never_tuned
    expect ask("a", [0x0A, 10]) == [0x8A, 10, 0, 8] + never_tuned
    expect states()[0] == :calibrating
    expect tunings().all(tuning => tuning.is_needed)
    expect ask("a", [0x0A, 0x65]) == [0xFF, 1]

    wait_until(on + 16s)
    upkeep = ask("b", [0x0B])
    expect upkeep[1] == 10 and upkeep[4] == 0
    for voice in 0..8 { expect tuning_of(voice) == tuned }
  })
}

test "a held note's voice shows that it's stale, and is tuned once the note ends" {
  from_power_on("--voices 2 --warm-up 60s", on => {
    set_upkeep(10)
    wait_until(on + 4500ms)
    expect press(60) == Pressed { voice: 0 }
    corrections = table_of(0)
    expect tuned_warmths() == [0, 2]
    wait_until(on + 9700ms)
    expect tuning_of(0) == Tuning { state: :held, is_needed: true, last: :tuned }
      and table_of(0) == corrections
    expect tuned_warmths() == [0, 12]
    expect ask("a", [0x03, 60]) == [0x83, 60, 0]
    wait_until(on + 12500ms)
    expect tuning_of(0) == tuned and tuned_warmths()[0] == 16
  })
}

test "stale voices wait out a fast warm-up, and turning upkeep off leaves a request standing" {
  from_power_on("--voices 3 --warm-up 3s", on => {
    set_upkeep(5)
    for voice in 0..3 { expect tuning_of(voice) == awaiting_first_try }
    expect ask("a", [0x07, 1]) == [0x86, 3]
    wait_until(on + 1s)
    set_upkeep(0)
    expect tunings().map(tuning => tuning.is_needed) == [false, true, false]
    wait_until(on + 12s)
    expect ask("a", [0x0B]) == [0x8A, 0, 0x62, 3, 0xFF, 0x60, 0xFF]
  })
}

test "turning upkeep off interrupts a calibration that nobody asked for" {
  from_power_on("--voices 1", on => {
    set_upkeep(10)
    wait_until(on + 300ms)
    expect ask("a", [0x0A, 0]) == [0x8A, 0, 0, 1, 0xFF]
    expect tuning_of(0) == Tuning { last: :interrupted }
    expect table_of(0) == untuned_table(0)
  })
}

test "a request for a voice that upkeep is calibrating keeps that going when upkeep is off" {
  from_power_on("--voices 1", on => {
    set_upkeep(10)
    wait_until(on + 200ms)
    tune_voice(0)
    set_upkeep(0)
    expect tuning_of(0) == Tuning { state: :calibrating, is_needed: true }
    wait_until(on + 2s)
    expect tuning_of(0) == tuned
  })
}

test "a request that races with changes of step is never lost" {
  with_board(2, () => {
    requests: List<List<u8>> = [[0x0A, 10], [0x07, 1], [0x0A, 0], [0x0A, 100]]
    replies = simulate(only: [], () => tasks.map_index(4, i => ask("caller-{i}", requests[i])))
    for i in [0, 2, 3] { expect replies[i][..2] == [0x8A, requests[i][1]] }
    set_upkeep(0)
    wait(3s)
    expect tuning_of(1) == tuned
    expect table_of(0) == untuned_table(0)
  })
}

test "with upkeep on, notes take the tuned voice, the untuned, the fading, and then the spared" {
  with_options("--voices 4 --release 1h", () => {
    set_condition(0, :dead)
    set_upkeep(10)
    while states()[2] is not :calibrating {}
    expect tuning_of(0) == awaiting_retry_as_dead and tuning_of(1) == tuned

    expect press(60) == Pressed { voice: 1 } and press(62) == Pressed { voice: 3 }
    release(60)
    expect press(64) == Pressed { voice: 1, cut_off: 60 } and states()[2] == :calibrating
    expect press(65) == Pressed { voice: 2 } and press(67) == Pressed { voice: 0 }
    expect press(69) == Pressed { voice: 3, cut_off: 62 }
  })
}

test "upkeep spares the first fading note's voice, but not at the cost of a sustained note" {
  with_options("--voices 2 --release 1h", () => {
    for note in [u8(60), 62] {
      _ = press(note)
      release(note)
    }

    step: u8 = each(10, 0)
    set_upkeep(step)
    first_released = Pressed { voice: 0, cut_off: 60 }
    last_released = Pressed { voice: 1, cut_off: 62 }
    expect press(64) == if step == 0 { first_released } else { last_released }
    press_pedal()
    release(64)
    expect press(65) == if step == 0 { last_released } else { first_released }
  })
}

test "upkeep tunes an arpeggio whose notes come round before they've faded, and cuts none off" {
  from_power_on("", on => {
    arpeggio: (List<u8>, Duration) =
      each(([48, 55, 60, 64], 125ms), ([60, 62, 64, 65, 67, 69, 71], 60ms))
    (notes, beat) = arpeggio
    socket = net.connect("127.0.0.1", 8090)
    var player = listener.wrap_outgoing(socket.id(), 1s), played = 0
    while Clock.monotonic() < on + 25s {
      if played == 2 * notes.size { _ = ask_quickly(edit player, [0x0A, 10]) }
      note = notes[played % notes.size]
      expect ask_quickly(edit player, [0x02, note])[3] == 0xFF
      wait(beat * 4 / 5)
      _ = ask_quickly(edit player, [0x03, note])
      wait(beat / 5)
      played += 1
    }

    voices = records(ask_quickly(edit player, [0x01]))
    expect voices.map(record => record.tuning.is_needed) == [false; 8]
    sounding = voices.filter(record => record.note is not none)
    expect sounding.filter_map(record => record.note).sorted() == notes
    for record in sounding {
      expect record.pitch_error is some(error) and error.abs() <= 700
    }
  })
}

test "with upkeep on, a note moves to a tuned voice only if it's fading on one that needs tuning" {
  from_power_on("--voices 2 --release 1h", on => {
    _ = press(60)
    release(60)
    set_upkeep(10)
    expect press(60) == Pressed { voice: 0 } and states() == [:held, :calibrating]
    wait_until(on + 3s)
    expect tuning_of(1) == tuned and press(60) == Pressed { voice: 0 }
    press_pedal()
    release(60)
    expect press(60) == Pressed { voice: 0 }

    lift_pedal()
    release(60)
    expect press(60) == Pressed { voice: 1 }
    expect sounds() == [(:calibrating, none), (:held, 60)]
    release(60)
    wait_until(on + 6s)
    expect tuning_of(0) == tuned and tuning_of(1) == Tuning { state: :fading, last: :tuned }
    expect press(60) == Pressed { voice: 1 }
  })
}

// The scene begins just after voice 0, which was tuned, has died and failed once. Voice 1 holds 70.
fn after_one_failure(scene: fn()) {
  from_power_on("--voices 2 --warm-up 15s", on => {
    tune_voice(0)
    wait_until(on + 2s)
    set_condition(0, :dead)
    _ = audition(70, 1)
    set_upkeep(1)
    while tuning_of(0).failures == 0 {}
    scene()
  })
}

test "whatever the step, upkeep retries a voice with failures until it's tuned or retired" {
  after_one_failure(() => {
    is_repaired = each(true, false)
    if is_repaired { set_condition(0, :healthy) }
    set_upkeep(100)
    release(70)
    expect tuning_of(0).is_needed
    wait(5s)
    if not is_repaired {
      expect tuning_of(0) == retired_as_dead
      return
    }

    for voice in 0..2 { expect tuning_of(voice) == tuned }
    _ = press(60)
    release(60)
    expect press(62) == Pressed { voice: 1 }
  })
}

test "with upkeep off, a voice with failures doesn't need tuning until it's next turned on" {
  after_one_failure(() => {
    set_condition(0, :healthy)
    set_upkeep(0)
    release(70)
    wait(5s)
    expect tuning_of(0) == Tuning { last: :interrupted, failures: 1 }
    set_upkeep(100)
    expect tuning_of(0).is_needed
  })
}

test "a shutdown says goodbye to an idle caller, and doesn't wait for it" {
  with_board(1, () => {
    _ = ask("a", [0x01])
    since = checkpoint()
    send_sigterm()
    expect since.exit_codes() == [0]
    expect checkpoint().at - since.at < 1000
    expect write_bytes("a", [], 1s).bytes() == frame([0xFF, 3])
  })
}
