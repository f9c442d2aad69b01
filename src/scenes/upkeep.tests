// Upkeep: which voices the board tunes by itself, and where notes go meanwhile.
import net
import tasks
import server/listener
import server/scenarios { wait }
import ../main { from_power_on, wait_until, with_board, with_options }
import ./client {
  Pressed, Tuning, ask, ask_quickly, audition, awaiting_retry_as_dead, lift_pedal, press,
  press_pedal, records, release, retired_as_dead, set_condition, set_upkeep, sounds, states,
  table_of, tune_voice, tuned, tuned_warmths, tuning_of, tunings, untuned_table,
}

with scenarios

// The scene begins just after voice 0, which was tuned, has died and failed once. Voice 1 holds 70.
fn after_one_failure(scene: fn()) {
  from_power_on("--voices 2 --warm-up 15s", on => {
    tune_voice(0)
    wait_until(on + 2s)
    set_condition(0, :dead)
    _ = audition(70, 1)
    set_upkeep(1)
    while tuning_of(0).failures == 0 {}
    scene()
  })
}

test "upkeep tunes a new board, and outlasts the caller that turned it on" {
  from_power_on("", on => {
    never_tuned = List.filled(8, u8(0xFF))
    expect ask("a", [0x0B]) == [0x8A, 0, 0, 8] + never_tuned
    expect ask("a", [0x0A, 10]) == [0x8A, 10, 0, 8] + never_tuned
    expect states()[0] == :calibrating
    expect tunings().all(tuning => tuning.is_needed)
    expect ask("a", [0x0A, 0x65]) == [0xFF, 1]

    wait_until(on + 16s)
    upkeep = ask("b", [0x0B])
    expect upkeep[1] == 10 and upkeep[4] == 0
    for voice in 0..8 { expect tuning_of(voice) == tuned }
  })
}

test "a held note's voice shows that it's stale, and is tuned once the note ends" {
  from_power_on("--voices 2 --warm-up 60s", on => {
    set_upkeep(10)
    wait_until(on + 4500ms)
    expect press(60) == Pressed { voice: 0 }
    corrections = table_of(0)
    expect tuned_warmths() == [0, 2]
    wait_until(on + 9700ms)
    expect tuning_of(0) == Tuning { state: :held, is_needed: true, last: :tuned }
      and table_of(0) == corrections
    expect tuned_warmths() == [0, 12]
    expect ask("a", [0x03, 60]) == [0x83, 60, 0]
    wait_until(on + 12500ms)
    expect tuning_of(0) == tuned and tuned_warmths()[0] == 16
  })
}

test "turning upkeep off interrupts a calibration that nobody asked for" {
  from_power_on("--voices 1", on => {
    set_upkeep(10)
    wait_until(on + 300ms)
    expect ask("a", [0x0A, 0]) == [0x8A, 0, 0, 1, 0xFF]
    expect tuning_of(0) == Tuning { last: :interrupted }
    expect table_of(0) == untuned_table(0)
  })
}

test "a request for a voice that upkeep is calibrating keeps that going when upkeep is off" {
  from_power_on("--voices 1", on => {
    set_upkeep(10)
    wait_until(on + 200ms)
    tune_voice(0)
    set_upkeep(0)
    expect tuning_of(0) == Tuning { state: :calibrating, is_needed: true }
    wait_until(on + 2s)
    expect tuning_of(0) == tuned
  })
}

test "a request that races with changes of step is never lost" {
  with_board(2, () => {
    requests: List<List<u8>> = [[0x0A, 10], [0x07, 1], [0x0A, 0], [0x0A, 100]]
    replies = simulate(only: [], () => tasks.map_index(4, i => ask("caller-{i}", requests[i])))
    for i in [0, 2, 3] { expect replies[i][..2] == [0x8A, requests[i][1]] }
    set_upkeep(0)
    wait(3s)
    expect tuning_of(1) == tuned
    expect table_of(0) == untuned_table(0)
  })
}

test "whatever the step, upkeep retries a voice with failures until it's tuned or retired" {
  after_one_failure(() => {
    is_repaired = each(true, false)
    if is_repaired { set_condition(0, :healthy) }
    set_upkeep(100)
    release(70)
    expect tuning_of(0).is_needed
    wait(5s)
    if not is_repaired {
      expect tuning_of(0) == retired_as_dead
      return
    }

    for voice in 0..2 { expect tuning_of(voice) == tuned }
    _ = press(60)
    release(60)
    expect press(62) == Pressed { voice: 1 }
  })
}

test "with upkeep off, a voice with failures doesn't need tuning until it's next turned on" {
  after_one_failure(() => {
    set_condition(0, :healthy)
    set_upkeep(0)
    release(70)
    wait(5s)
    expect tuning_of(0) == Tuning { last: :interrupted, failures: 1 }
    set_upkeep(100)
    expect tuning_of(0).is_needed
  })
}

test "upkeep doesn't notice a voice that dies once the board is warm, but a request retires it" {
  with_options("--voices 2 --warm-up 1ms", () => {
    wait(1s)
    set_upkeep(1)
    wait(4s)
    corrections = table_of(0)
    set_condition(0, :dead)
    wait(3s)
    expect tuning_of(0) == tuned
    expect ask("a", [0x02, 60]) == [0x82, 60, 0, 0xFF, 0x80, 0, 0, 0]

    release(60)
    expect ask("a", [0x07, 0]) == [0x86, 1]
    wait(3s)
    expect tuning_of(0) == retired_as_dead and table_of(0) == corrections
  })
}

test "with upkeep on, notes take the tuned voice, the untuned, the fading, and then the spared" {
  with_options("--voices 4 --release 1h", () => {
    set_condition(0, :dead)
    set_upkeep(10)
    while states()[2] is not :calibrating {}
    expect tuning_of(0) == awaiting_retry_as_dead and tuning_of(1) == tuned

    expect press(60) == Pressed { voice: 1 } and press(62) == Pressed { voice: 3 }
    release(60)
    expect press(64) == Pressed { voice: 1, cut_off: 60 } and states()[2] == :calibrating
    expect press(65) == Pressed { voice: 2 } and press(67) == Pressed { voice: 0 }
    expect press(69) == Pressed { voice: 3, cut_off: 62 }
  })
}

test "upkeep spares the first fading note's voice, but not at the cost of a sustained note" {
  with_options("--voices 2 --release 1h", () => {
    for note in [u8(60), 62] {
      _ = press(note)
      release(note)
    }

    step: u8 = each(10, 0)
    set_upkeep(step)
    first_released = Pressed { voice: 0, cut_off: 60 }
    last_released = Pressed { voice: 1, cut_off: 62 }
    expect press(64) == if step == 0 { first_released } else { last_released }
    press_pedal()
    release(64)
    expect press(65) == if step == 0 { last_released } else { first_released }
  })
}

test "with upkeep on, a note moves to a tuned voice only if it's fading on one that needs tuning" {
  from_power_on("--voices 2 --release 1h", on => {
    _ = press(60)
    release(60)
    set_upkeep(10)
    expect press(60) == Pressed { voice: 0 } and states() == [:held, :calibrating]
    wait_until(on + 3s)
    expect tuning_of(1) == tuned and press(60) == Pressed { voice: 0 }
    press_pedal()
    release(60)
    expect press(60) == Pressed { voice: 0 }

    lift_pedal()
    release(60)
    expect press(60) == Pressed { voice: 1 }
    expect sounds() == [(:calibrating, none), (:held, 60)]
    release(60)
    wait_until(on + 6s)
    expect tuning_of(0) == tuned and tuning_of(1) == Tuning { state: :fading, last: :tuned }
    expect press(60) == Pressed { voice: 1 }
  })
}

test "upkeep tunes an arpeggio whose notes come round before they've faded, and cuts none off" {
  from_power_on("", on => {
    arpeggio: (List<u8>, Duration) =
      each(([48, 55, 60, 64], 125ms), ([60, 62, 64, 65, 67, 69, 71], 60ms))
    (notes, beat) = arpeggio
    socket = net.connect("127.0.0.1", 8090)
    var player = listener.wrap_outgoing(socket.id(), 1s), played = 0
    while Clock.monotonic() < on + 25s {
      if played == 2 * notes.size { _ = ask_quickly(edit player, [0x0A, 10]) }
      note = notes[played % notes.size]
      expect ask_quickly(edit player, [0x02, note])[3] == 0xFF
      wait(beat * 4 / 5)
      _ = ask_quickly(edit player, [0x03, note])
      wait(beat / 5)
      played += 1
    }

    voices = records(ask_quickly(edit player, [0x01]))
    expect voices.map(record => record.tuning.is_needed) == [false; 8]
    sounding = voices.filter(record => record.note is not none)
    expect sounding.filter_map(record => record.note).sorted() == notes
    for record in sounding {
      expect record.pitch_error is some(error) and error.abs() <= 700
    }
  })
}
