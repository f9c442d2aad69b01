# Analog synthesizer voice board

A binary TCP server that stands in for a board of analog oscillators, so that its editor can be
written before the hardware arrives. Each oscillator follows its control number imperfectly, and
drifts as it warms up. Callers press and release notes, use the sustain pedal and request tuning.
The board measures its silent voices against a counter while the others play, builds their
correction tables, retires the hopeless ones, and reports each note's voice and pitch error. It
starts untuned, makes no audio, and saves nothing. Its frames and its oscillators' tolerances are
this program's own, and not a real board's.

[PROTOCOL.md](PROTOCOL.md) has the frames, and [NOTES.md](NOTES.md) has the rules.

## Running it

    stet build
    tmp/main --listen 127.0.0.1:9000

| Option | Default | Meaning |
|-|-|-|
| `--voices` | 8 | how many voices the board has, up to 64 |
| `--release` | 500ms | how long a released note takes to fall silent |
| `--warm-up` | 5m | how long the board takes to get 63% warm |
| `--seed` | 1 | picks the oscillators' imperfections, so the same seed gives the same board |

A board that warms up in under 15 s drifts too fast to be tuned at first. So it starts no
calibration until it has been on for 10 s, or for ten times `--warm-up` if that's sooner. It plays
as usual during that wait, and any tuning that was asked for starts by itself afterward.

There's no sign-in, so anyone who can reach the address can play the board.

This Python client plays middle C before and after tuning, which takes about ten seconds:

```python
import socket, struct, time

board = socket.create_connection(("127.0.0.1", 9000)).makefile("rwb")

def ask(*request):
    board.write(struct.pack(">H", len(request)) + bytes(request))
    board.flush()
    return board.read(struct.unpack(">H", board.read(2))[0])

def play(note):
    _, _, voice, _, error = struct.unpack(">BBBBi", ask(0x02, note))  # PRESS
    print(f"voice {voice}: {error / 100:+.2f} cents")
    ask(0x03, note)  # RELEASE

play(60)
ask(0x06)  # TUNE_ALL
while any(ask(0x01)[10::10]):  # each voice's "needs tuning" in the STATUS
    time.sleep(0.2)
play(60)
```

A new note takes a silent voice if there is one. Failing that, it interrupts a calibration, and
after that it cuts off a fading note, then one that the pedal sustains, and last a held one.

To choose the voice yourself, *audition* it:

```python
ask(0x0C, 69, 5)  # AUDITION: press note 69 on voice 5
ask(0x03, 69)  # RELEASE
```

That's refused as busy if another note is held or sustained on that voice, or if this note is held
or sustained on another. If this note is only fading on another voice, that one falls silent.

## Keeping it in tune

A table goes out of date as the board warms up. With *upkeep* on, the board tunes each voice that
has never been tuned, and retries any that fails. It tunes each again whenever the warmth has risen
by the *step* that you give:

```python
ask(0x0A, 10)  # SET_UPKEEP: tune again after each 10 points of warmth. 0 turns it off.
```

A healthy voice that doesn't show "needs tuning" is then within three cents, plus 0.4 of a cent
times the step. Notes go to tuned voices first, and one voice is spared so that tuning goes on while
you play, even if that cuts off a fading note. [PROTOCOL.md](PROTOCOL.md#upkeep) has the order.

A voice is only tuned while it's silent. So if you press a note that's still fading on a voice that
needs tuning, it moves to a tuned voice, if one is silent. A voice that never falls silent, as when
its note is held or sustained or has nowhere to move, stays stale, and shows that it needs tuning.

## What's proved

The proofs are about what the board does, and not about the bytes that it reads and sends. Decoding
requests, encoding replies, and whatever a reply reports that isn't named below are only tested.
That includes the voices' states, notes, pitch errors and tables as callers are shown them.

A *stale* voice is one that upkeep is due to tune, and *the wait* is the one before tuning on a
board that warms up fast. [PROTOCOL.md](PROTOCOL.md#upkeep) says which voice is *spared*.

These hold of the firmware in src/board.stet and src/calibration.stet, whatever it's asked and
whatever the counter reads.

- A voice whose note is held, sustained or fading is never taken for calibration. But if a press or
  an audition moves a fading note, the voice that it left is silent, and may be taken at once.
- A note is held until it's released or all of its holders have left. It's then sustained for as
  long as the pedal is down, and then fades for exactly the release time. Only a press or an
  audition that takes its voice, or plays that note again, changes that.
- A note's holders are just the callers that have pressed or auditioned it since it became held, and
  haven't left. The pedal's are those that have put it down since it was last up, and haven't left.
  It stays down until it's lifted, or the last of them leaves.
- A table changes only when its voice's calibration succeeds. One that fails or is interrupted
  leaves the old table, and the next starts with no readings.
- A calibration only succeeds if each of the new table's 12 points read within a cent, twice in a
  row. None takes more than 192 readings. That a healthy voice's does succeed, and that the notes
  between the points are in tune, is only tested.
- A note never plays on two voices, and a held or sustained one never moves to another.
- A press gets a voice unless they're all retired, and reports just the note that it cut off. It
  cuts off no held or sustained note while a voice is silent, calibrating or fading, and no held
  note while one is sustained.
- A press cuts off no note at all while a voice is silent or calibrating. The exception is with
  upkeep on, when it may pass over a voice that's calibrating, or has failures and is due a retry.
- With upkeep on, a new note takes a silent voice with no failures that doesn't need tuning, if
  there is one. It doesn't take the spared voice while another is fading, or is silent with no
  failures. The rest of the order, and keeping track of which key came up first, are only tested.
- A press moves a sounding note exactly when upkeep is on, the note is fading on a voice that needs
  tuning, and there's a silent voice with no failures that doesn't. Keeping track of which of those
  has been silent longest is only tested.
- An audition never cuts off a held or sustained note. Neither it nor a press touches any other
  voice than the one that it takes, except to silence one where its own note was fading.
- A released note isn't left held, and nothing is sustained while the pedal is up. Once the board is
  told that a caller has left, that caller holds no key or pedal. Noticing that it has left is only
  tested.
- One voice is calibrated at a time, and only while it's stale or a request to tune it stands. A
  request stands until the voice is tuned or retired, whatever happens to the step.
- A new step interrupts a calibration exactly when its voice no longer needs tuning.
- A voice's tuned warmth is the warmth at which its last successful calibration began.
- During the wait, no voice is calibrated or retired, and each keeps its untuned table, with no
  failures and no last calibration.
- A voice is retired when three calibrations have failed since one last succeeded, and at no other
  time. It then stays retired.

These hold of the firmware together with its counter and the requests that drive it, in
src/simulator.stet, src/commands.stet and src/status.stet.

- The wait lasts just as long as "Running it" says. From then on, the counter is never idle while a
  silent voice needs tuning. That the server wakes for the end of the wait is only tested.
- The status shows that a voice needs tuning exactly when it's stale or a request to tune it stands,
  and gives the warmth that staleness goes by. That this warmth rises on time is only tested.
- With upkeep on, the status shows every voice with failures as retired or as needing tuning.
- A reading only reaches the calibration that it was taken for. That the counter reads the right
  oscillator, and reads it well, is only tested.
- No calibration goes on after its oscillator is broken or repaired. That the next one sees the new
  condition is only tested.
- As time passes, every fade that's due ends, and no other note or its table changes. That the
  board's time follows the real clock is only tested.
- PRESS holds the note on the voice that its reply names, and RELEASE leaves it unheld.
- The only requests that end a held note are its own RELEASE, and a PRESS that reports cutting it
  off and found no silent or released voice.
- AUDITION is refused exactly when its voice is missing or retired, or it's busy as "Running it"
  says, and then gives that reason and changes nothing. Otherwise its caller holds the note on that
  voice, just as after a PRESS, and the reply names any note that it cut off there.
- Only PRESS, AUDITION, RELEASE and SET_PEDAL change which notes sound. It's proved that no other
  request stops or changes a note. That none starts one is only tested.
- SET_PEDAL moves the pedal and SET_UPKEEP sets the step, and no other request does either.
- TUNE_ALL and TUNE_VOICE ask for tuning of just the voices that they name, apart from retired ones.
  No request by itself changes a table or retires a voice.

In src/talk.stet, it's proved that before a caller can play, the operating system has been asked to
drop its connection 190 s after it misses a frame. That it's then dropped is only tested.

## What's only tested

- At any warm-up, a healthy voice's calibration doesn't fail, takes under two seconds and puts all
  128 notes within three cents, even if an earlier try failed or was interrupted.
- A dead, stuck or unstable voice fails its calibrations, and the status says why. One that's
  repaired at any time before it's retired gets tuned.
- In random sessions of notes, tuning and faults, only a success changes a table, only a broken
  voice fails a calibration, and only a healthy one finishes, within three cents.
- The order in which notes are cut off, against a model of a keyboard that three callers share. With
  upkeep, which voice each note takes, which is tuned next and what TUNING counts, against a model
  of that. Both are tried with auditions among the presses.
- With upkeep on, a healthy voice that doesn't need tuning is within three cents, plus 0.4 of a cent
  times the step. Under a note every 60 ms, eight voices are all tuned within 20 s.
- The oscillators, the counter and the options, and that each of 64 voices reports its own pitch
  error and table.
- A caller gives up its notes and pedal when it hangs up, is reset, sends a malformed frame, takes
  over 10 s on a frame or is dropped for not reading. So it does when its machine vanishes. The
  gate checks the 190 s limit that the system is given, but waiting for the drop takes minutes, so
  only `slow/vanish.py tmp/main` does that, on Linux and outside the gate.
- Watchers are told of every successful calibration, and so of every new table, but not of drift.
- The frames, watching, callers that act at once, a full server and shutdown.

Indexes and arithmetic that aren't proved safe are checked at run time.
