// The wait before any tuning, on a board that warms up in under 15 s.
import tasks
import server/scenarios { close }
import ../main { from_power_on, wait_until, with_options }
import ./client {
  Pressed, Tuning, ask, awaiting_first_try, changes, press, retired_as_dead, set_condition,
  set_upkeep, states, table_of, tune_all, tuned, tuning_of, tunings, untuned_table, watch,
}

with scenarios

test "the wait is ten times the warm-up, if that's under 10 s" {
  from_power_on("--voices 1 --warm-up 100ms", on => {
    expect ask("a", [0x07, 0]) == [0x86, 1]
    wait_until(on + 900ms)
    expect states() == [:silent]
    wait_until(on + 1100ms)
    expect states() == [:calibrating]
  })
}

test "a warm-up of 15 s or more has no wait" {
  with_options(each("--warm-up 15s", ""), () => {
    tune_all()
    expect states()[0] == :calibrating
  })
}

test "a warm-up of just under 15 s has a wait" {
  with_options("--warm-up 14999ms", () => {
    expect ask("a", [0x06]) == [0x86, 8]
    for voice in 0..8 { expect tuning_of(voice) == awaiting_first_try }
  })
}

test "a note that's pressed during the wait keeps its voice, which is tuned after it ends" {
  from_power_on("--voices 2 --warm-up 3s", on => {
    tune_all()
    wait_until(on + 1s)
    expect press(60) == Pressed { voice: 0 }
    wait_until(on + 13s)
    expect tuning_of(1) == tuned
    expect tuning_of(0) == Tuning { state: :held, is_needed: true }
    expect table_of(0) == untuned_table(0)
    expect ask("a", [0x03, 60]) == [0x83, 60, 0]
    wait_until(on + 16s)
    expect tuning_of(0) == tuned
  })
}

test "a dead voice has no failures during the wait, and is retired after it" {
  from_power_on("--voices 1 --warm-up 3s", on => {
    set_condition(0, :dead)
    tune_all()
    wait_until(on + 9900ms)
    expect tuning_of(0) == awaiting_first_try
    wait_until(on + 12s)
    expect tuning_of(0) == retired_as_dead
    expect table_of(0) == untuned_table(0)
  })
}

test "a voice that's repaired during the wait is tuned, with no failures" {
  from_power_on("--voices 1 --warm-up 3s --seed 6", on => {
    set_condition(0, :dead)
    tune_all()
    wait_until(on + 1100ms)
    set_condition(0, :healthy)
    wait_until(on + 9900ms)
    expect tuning_of(0) == awaiting_first_try
    wait_until(on + 12s)
    expect tuning_of(0) == tuned
  })
}

test "requests that race during the wait outlast their callers, and are served in the usual order" {
  from_power_on("--voices 3 --warm-up 3s", on => {
    requests: List<List<u8>> = [[0x07, 0], [0x07, 2], [0x07, 1], [0x02, 60]]
    _ = simulate(only: [], () => tasks.map_index(4, i => ask("caller-{i}", requests[i])))
    for i in 0..4 { close("caller-{i}") }
    wait_until(on + 9s)
    watch("editor")

    // Voice 0 played the note, so it has been silent for the shortest time.
    expect changes("editor", 7s).map(seen => seen.find(:calibrating)) == [1, 2, 0, none]
    for voice in 0..3 { expect tuning_of(voice) == tuned }
  })
}

test "stale voices wait out a fast warm-up, and turning upkeep off leaves a request standing" {
  from_power_on("--voices 3 --warm-up 3s", on => {
    set_upkeep(5)
    for voice in 0..3 { expect tuning_of(voice) == awaiting_first_try }
    expect ask("a", [0x07, 1]) == [0x86, 3]
    wait_until(on + 1s)
    set_upkeep(0)
    expect tunings().map(tuning => tuning.is_needed) == [false, true, false]
    wait_until(on + 12s)
    expect ask("a", [0x0B]) == [0x8A, 0, 0x62, 3, 0xFF, 0x60, 0xFF]
  })
}
