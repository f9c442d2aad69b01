// Notes and the pedal, as callers see them.
import tasks
import server/scenarios { wait }
import ../main { from_power_on, wait_until, with_board, with_options }
import ./client {
  Pressed, Tuning, ask, error_at_press, is_pedal_down, press, records, release, set_condition,
  states, tune_all, tuned, tuning_of,
}

with scenarios

test "a note's pitch error is reported when it's pressed, and as it drifts" {
  with_board(1, () => {
    cold = error_at_press(60)
    expect 0 < cold.abs() <= 4000
    wait(5m)
    status = ask("a", [0x01])
    expect status[..6] == [0x81, 63, 0, 1, 1, 60]
    expect records(status)[0].pitch_error is some(warm) and 300 < warm - cold < 1600
  })
}

test "a dead oscillator's note has no pitch" {
  with_board(1, () => {
    expect ask("a", [0x08, 1, 1]) == [0xFE, 2]
    expect ask("a", [0x08, 0, 1]) == [0x88, 0, 1]
    expect ask("a", [0x02, 60]) == [0x82, 60, 0, 0xFF, 0x80, 0, 0, 0]
  })
}

test "a stuck oscillator plays its middle C for every note" {
  with_options("--voices 1 --warm-up 1ms", () => {
    wait(1s)
    expect error_at_press(60) == 3109
    set_condition(0, :stuck)
    expect [u8(60), 72, 48].map(note => error_at_press(note)) == [3109, -116_891, 123_109]
  })
}

test "callers share a keyboard, and are told each note's voice" {
  with_board(2, () => {
    expect press(60) == Pressed { voice: 0 }
    expect press(64, by: "b") == Pressed { voice: 1 }
    expect ask("a", [0x03, 64]) == [0x83, 64, 1]
    expect states() == [:held, :fading]
    expect press(67, by: "b") == Pressed { voice: 1, cut_off: 64 }
    expect ask("b", [0x03, 64]) == [0x83, 64, 0xFF]
    release(60)
    wait(500ms)
    expect states() == [:silent, :held]
  })
}

test "a held note that another caller presses again is the last to be cut off" {
  with_board(2, () => {
    for note in [u8(60), 62] { _ = press(note) }
    _ = press(60, by: "b")
    expect press(64) == Pressed { voice: 1, cut_off: 62 }
    expect ask("a", [0x03, 62]) == [0x83, 62, 0xFF]
  })
}

test "callers who press at the same time share a voice only if they pressed the same note" {
  with_board(4, () => {
    notes: [u8; 3] = [60, 64, 60]
    voices =
      simulate(only: [], () => tasks.map_index(3, i => press(notes[i], by: "caller-{i}").voice))
    expect voices[0] == voices[2] and voices[0] != voices[1]
    expect states() == [:held, :held, :silent, :silent]
  })
}

test "the pedal sustains a released note" {
  with_board(1, () => {
    expect ask("a", [0x04, 1]) == [0x84, 1]
    _ = press(60)
    release(60)
    wait(10s)
    expect states() == [:sustained]
    expect is_pedal_down()
    expect ask("a", [0x04, 0]) == [0x84, 0]
    expect states() == [:fading]
  })
}

test "a fade takes as long as --release says" {
  with_options("--release 3s", () => {
    _ = press(60)
    release(60)
    wait(2800ms)
    expect states()[0] == :fading
    wait(50ms)
    expect states()[0] == :silent
  })
}

test "with upkeep off, a fading note keeps a voice that needs tuning" {
  from_power_on("--voices 2 --release 1h", on => {
    _ = press(60)
    release(60)
    tune_all()
    wait_until(on + 3s)
    expect tuning_of(0) == Tuning { state: :fading, is_needed: true } and tuning_of(1) == tuned
    expect press(60) == Pressed { voice: 0 }
  })
}
