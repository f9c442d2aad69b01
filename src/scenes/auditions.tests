// AUDITION, which presses a note on a voice of the caller's choice.
import tasks
import server/scenarios { close, wait }
import ../main { from_power_on, wait_until, with_board, with_options }
import ./client {
  Pressed, Tuning, ask, audition, awaiting_retry_as_dead, error_in, play_each_voice, press,
  press_pedal, release, set_condition, set_upkeep, sounds, states, table_of, tune_all, tune_voice,
  tuned, tuning_of, untuned_table, voice_records,
}

with scenarios

test "an audition holds its note on the voice that it names, until it's released" {
  with_options("", () => {
    expect audition(60, 5) == Pressed { voice: 5 }
    for voice, sound in sounds() {
      expect sound == if voice == 5 { (:held, 60) } else { (:silent, none) }
    }

    expect press(62) == Pressed { voice: 0 }
    released = Clock.monotonic()
    expect ask("a", [0x03, 60]) == [0x83, 60, 5]
    time = each(499ms, 501ms)
    wait_until(released + time)
    expect states()[5] == if time < 500ms { :fading } else { :silent }
  })
}

test "an audition cuts off a fading note while other voices are silent, and names it" {
  with_options("--voices 3 --release 1h", () => {
    expect press(60) == Pressed { voice: 0 }
    release(60)
    expect audition(64, 0) == Pressed { voice: 0, cut_off: 60 }
    expect states() == [:held, :silent, :silent]
    release(64)
    expect audition(64, 0) == Pressed { voice: 0 }
    expect sounds()[0] == (:held, 64)
  })
}

test "an audition of a busy or missing voice is refused, and a bad one is malformed" {
  with_board(2, () => {
    expect press(60) == Pressed { voice: 0 }
    expect ask("a", [0x0C, 62, 0]) == [0xFE, 4]
    press_pedal()
    release(60)
    expect ask("a", [0x0C, 62, 0]) == [0xFE, 4]
    expect sounds() == [(:sustained, 60), (:silent, none)]
    expect ask("a", [0x0C, 62, 2]) == [0xFE, 2]
    expect ask("a", [0x0C, 0x80, 1]) == [0xFF, 1]
    expect ask("b", [0x0C, 62]) == [0xFF, 1]
  })
}

test "an audition interrupts its voice's calibration, which is done again afterward" {
  from_power_on("--voices 2", on => {
    tune_all()
    wait_until(on + 300ms)
    expect audition(60, 0) == Pressed { voice: 0 }
    expect sounds() == [(:held, 60), (:calibrating, none)]
    expect tuning_of(0) == Tuning { state: :held, is_needed: true, last: :interrupted }
      and table_of(0) == untuned_table(0)
    wait_until(on + 3s)
    release(60)
    wait_until(on + 6s)
    for record in voice_records() {
      expect record.tuning == tuned and record.condition is :healthy
    }

    pressed = ask("a", [0x0C, 72, 0])
    expect pressed[..4] == [0x82, 72, 0, 0xFF] and error_in(pressed).abs() <= 300
  })
}

test "a voice with failures can be auditioned until it's retired" {
  from_power_on("--voices 3", on => {
    set_condition(0, :dead)
    set_upkeep(10)
    while states()[1] is not :calibrating {}
    expect tuning_of(0) == awaiting_retry_as_dead
    expect ask("a", [0x0C, 60, 0]) == [0x82, 60, 0, 0xFF, 0x80, 0, 0, 0]
    expect states() == [:held, :calibrating, :silent]
    release(60)
    wait_until(on + 10s)
    expect states()[0] == :retired
    expect ask("a", [0x0C, 60, 0]) == [0xFE, 3]
  })
}

test "one test note can go down the voices, once it's released, and reports each one's error" {
  with_options("--voices 4 --warm-up 1ms", () => {
    wait(1s)
    for voice, error in play_each_voice(4) {
      pressed = ask("a", [0x0C, 60, u8(voice)])
      expect pressed[..4] == [0x82, 60, u8(voice), 0xFF] and error_in(pressed) == error
      expect ask("a", [0x0C, 60, u8((voice + 1) % 4)]) == [0xFE, 4]
      for other, state in states() {
        expect state == if other == voice { :held } else { :silent }
      }

      release(60)
    }
  })
}

test "another caller's pedal keeps a test note on its voice, which is tuned once the note moves" {
  with_options("--voices 2 --release 1h", () => {
    press_pedal(by: "player")
    _ = audition(69, 0)
    release(69)
    tune_voice(0)
    expect ask("a", [0x0C, 69, 1]) == [0xFE, 4]
    expect ask("a", [0x0C, 69, 2]) == [0xFE, 2]
    close("player")
    expect audition(69, 1) == Pressed { voice: 1 }
    expect sounds()[0] == (:calibrating, none)
  })
}

test "of two auditions that race for a voice or for a note, just one is played" {
  with_board(2, () => {
    requests: List<List<u8>> = [[0x0C, 60, 1], each([0x0C, 62, 1], [0x0C, 60, 0])]
    replies = simulate(only: [], () => tasks.map_index(2, i => ask("caller-{i}", requests[i])))
    loser = replies.find([0xFE, 4]) else panic("neither was refused")
    [_, note, voice] = requests[1 - loser] else panic("it has three bytes")
    expect replies[1 - loser][..4] == [0x82, note, voice, 0xFF]
    close("caller-{loser}")
    expect sounds()[voice] == (:held, note) and states()[1 - voice] == :silent
  })
}
