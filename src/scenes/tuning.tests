// Tuning that a caller asks for, and oscillators that are broken or repaired.
import tasks
import server/scenarios { wait }
import ../main { from_power_on, wait_until, with_board, with_options }
import ./client {
  Tuning, ask, error_at_press, play_each_voice, release, retired_as_dead, set_condition, states,
  table_of, tune_all, tune_voice, tuned, tuning_of, tunings, untuned_table, voice_records,
}

with scenarios

test "an untuned voice's table has a perfect oscillator's control numbers" {
  with_board(2, () => {
    expect table_of(1) == untuned_table(1)
    expect ask("a", [0x05, 2]) == [0xFE, 2]
  })
}

test "silent voices are tuned while a note plays, and its voice is tuned after it ends" {
  with_board(2, () => {
    expect error_at_press(120).abs() > 300
    untuned = table_of(0)
    expect ask("b", [0x06]) == [0x86, 2]
    expect states() == [:held, :calibrating]
    wait(5s)
    expect tunings() == [Tuning { state: :held, is_needed: true }, tuned]
    expect table_of(0) == untuned

    release(120)
    wait(3s)
    expect table_of(0) != untuned
    expect error_at_press(119).abs() <= 300
    expect error_at_press(120).abs() <= 300
  })
}

test "each of 64 voices reports its own oscillator's error, and gets a table that cancels it" {
  with_options("--voices 64 --warm-up 1ms", () => {
    wait(1s)
    untuned = play_each_voice(64)
    expect Set.of(untuned).size > 60
    tune_all()
    wait(2s * 64)
    for voice, error in play_each_voice(64) {
      expect error.abs() <= 110  // That's a cent, and the counter's own error.

      // A control number is worth a quarter of a cent, give or take the oscillator's scale.
      control = table_of(u8(voice)).be16(12) else panic("it's too short")
      correction = (Int(control) - 30_400) * 25
      expect (untuned[voice] + correction - error).abs() <= 1 + correction.abs() / 75
    }
  })
}

test "a warm board's pitch error, and the table that corrects it, are the same in every run" {
  with_options("--voices 2 --warm-up 1ms", () => {
    wait(1s)
    expect ask("a", [0x0C, 69, 1]) == [0x82, 69, 1, 0xFF, 0xFF, 0xFF, 0xF9, 0xC2]
    release(69)
    tune_voice(1)
    wait(3s)
    controls: List<u16> = [
      6668, 11430, 16195, 20959, 25724, 30489, 35256, 40025, 44799, 49584, 54389, 59236,
    ]
    expect table_of(1) == [0x85, 1] + controls.flat_map(control => control.be_bytes())
    expect ask("a", [0x0C, 69, 1]) == [0x82, 69, 1, 0xFF, 0, 0, 0, 0x0D]
  })
}

test "one voice can be tuned by itself" {
  with_board(2, () => {
    expect ask("a", [0x07, 2]) == [0xFE, 2]
    expect ask("a", [0x07, 1]) == [0x86, 1]
    expect states() == [:silent, :calibrating]
  })
}

test "notes that race with a request for tuning all get a voice" {
  with_board(2, () => {
    requests: List<List<u8>> = [[0x02, 60], [0x06], [0x02, 64]]
    replies = simulate(only: [], () => tasks.map_index(3, i => ask("caller-{i}", requests[i])))
    expect replies[0][3] == 0xFF and replies[1] == [0x86, 2] and replies[2][3] == 0xFF
    expect states() == [:held, :held]
  })
}

test "a voice's tuned warmth is where its last successful calibration began" {
  from_power_on("--voices 2 --warm-up 60s", on => {
    expect ask("a", [0x0B]) == [0x8A, 0, 0, 2, 0xFF, 0xFF]
    wait_until(on + 6500ms)
    tune_voice(1)
    expect ask("a", [0x0B]) == [0x8A, 0, 10, 2, 0xFF, 0xFF]
    wait_until(on + 16s)
    expect ask("a", [0x0B]) == [0x8A, 0, 23, 2, 0xFF, 10]

    // The first of these calibrations is interrupted, and the others fail.
    tune_voice(1)
    set_condition(1, :dead)
    wait_until(on + 1m)
    expect tuning_of(1) == retired_as_dead
    expect ask("a", [0x0B]) == [0x8A, 0, 63, 2, 0xFF, 10]
  })
}

test "the status says why a voice was retired, and a board with none left refuses notes" {
  with_board(1, () => {
    condition: u8 = each(1, 2, 3)
    _ = ask("a", [0x08, 0, condition])
    tune_all()
    wait(20s)
    expect ask("a", [0x01])[4..] == [5, 0xFF, 0x80, 0, 0, 0, 0, condition + 2, 3, condition]

    set_condition(0, :healthy)
    expect ask("a", [0x07, 0]) == [0xFE, 3]
    expect ask("a", [0x06]) == [0x86, 0]
    expect ask("a", [0x02, 60]) == [0xFE, 1]
  })
}

test "a repair interrupts just its own voice's calibration, and the next voice takes its turn" {
  with_board(2, () => {
    set_condition(0, :unstable)
    set_condition(1, :unstable)
    tune_all()
    set_condition(0, :unstable)  // This is no change.
    set_condition(1, :healthy)
    expect states() == [:calibrating, :silent]

    set_condition(0, :healthy)
    repaired = voice_records()[0]
    expect repaired.tuning == Tuning { is_needed: true, last: :interrupted }
    expect repaired.condition is :healthy
    expect states() == [:silent, :calibrating]
    wait(4s)
    for record in voice_records() {
      expect record.tuning == tuned and record.condition is :healthy
    }
  })
}
