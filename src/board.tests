const ann: Caller = Caller { id: 1 }
const bob: Caller = Caller { id: 2 }

fn playing(voice_count: VoiceCount, notes: [Note]) -> Board {
  var board = Board(voice_count, 1s)
  for note in notes { _ = board.press(note, ann) }
  board
}

fn Board.notes(self) -> List<Note?> { @voices.map(voice => voice.note()) }

test "a released note is heard for the release time" {
  var board = playing(2, [60, 64])
  expect board.release(64) == 1
  expect board.next_fade_end() == 1s
  board.advance(999ms)
  expect board.notes() == [60, 64]
  board.advance(1s)
  expect board.notes() == [60, none]
}

test "a note takes the voice that has been silent longest" {
  var board = playing(3, [60])
  _ = board.release(60)
  board.advance(1s)
  expect board.press(60, ann) == Assignment { voice: 1, stolen: none }
}

test "a note that's still sounding keeps its voice when it's pressed again" {
  var board = playing(3, [60, 64])
  if each(true, false) { _ = board.release(64) }
  expect board.press(64, ann) == Assignment { voice: 1, stolen: none }
  board.advance(1h)
  expect board.notes() == [60, 64, none]
}

test "released notes are taken in the order of their release, and then the oldest held note" {
  var board = playing(3, [60, 64, 67])
  _ = board.release(67)
  _ = board.release(64)
  expect board.press(70, ann) == Assignment { voice: 2, stolen: 67 }
  expect board.press(71, ann) == Assignment { voice: 1, stolen: 64 }
  expect board.press(72, ann) == Assignment { voice: 0, stolen: 60 }
}

test "releasing a note that lost its voice leaves the new note alone" {
  var board = playing(1, [60, 64])
  expect board.release(60) is none
  board.advance(1h)
  expect board.notes() == [64]
}

test "the pedal keeps released notes until it's lifted, and doesn't catch a fading one" {
  var board = playing(3, [60, 64, 67])
  _ = board.release(60)
  board.press_pedal(ann)
  _ = board.release(64)
  board.advance(10s)
  expect board.notes() == [none, 64, 67]
  board.lift_pedal()
  expect board.notes() == [none, 64, 67]
  board.advance(11s)
  expect board.notes() == [none, none, 67]
}

test "a sustained note is taken after a fading one, and before a held one" {
  var board = playing(3, [60, 64, 67])
  _ = board.release(67)
  board.press_pedal(ann)
  _ = board.release(64)
  expect board.press(70, ann)?.stolen == 67
  expect board.press(71, ann)?.stolen == 64
  expect board.press(72, ann)?.stolen == 60
}

test "a caller who leaves lets go of just the notes that it pressed last" {
  var board = playing(3, [60, 64, 67])
  _ = board.press(64, bob)
  board.press_pedal(ann)
  board.leave(ann)
  board.advance(1s)
  expect board.notes() == [none, 64, none]
}

test "another caller's pedal sustains the notes of one who leaves" {
  var board = playing(1, [60])
  board.press_pedal(bob)
  board.leave(ann)
  expect board.voices[0].activity == :sustained(60)
}
