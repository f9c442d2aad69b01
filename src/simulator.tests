import ./pitch { Note, cent }
import ./voice { Caller }

const ann: Caller = Caller { id: 1 }

fn powered_on(voices: VoiceCount, seed: Int) -> Simulator {
  Simulator(Design { voices, seed, release: 1s, warm_up: 5m })
}

fn Simulator.play(edit self, note: Note) -> PitchError {
  given = @board.press(note, ann) else panic("no voice is left")
  @pitch_error(given.voice) else panic("the voice is dead")
}

test "a held note drifts as the board warms up, and then settles" (seed: Int) {
  var simulator = powered_on(1, seed)
  cold = simulator.play(60)
  simulator.advance(1h)
  warm = simulator.pitch_error(0) else panic("the note ended")
  expect warm > cold + 4 * cent
  simulator.advance(24h * 365)
  expect (simulator.play(60) - warm).abs() <= 1
}

test "the seed decides the oscillators" {
  errors = [1, 1, 2].map(seed => {
    var simulator = powered_on(1, seed)
    simulator.play(60)
  })

  expect errors[0] == errors[1] and errors[0] != errors[2]
}
