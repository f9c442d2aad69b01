# Analog synthesizer voice board

This is a binary TCP server that stands in for a board of analog oscillators, so that the board's
editor can be written before the hardware arrives. Each oscillator follows its control number
imperfectly, and drifts as it warms up. Callers press and release notes, use the sustain pedal and
request tuning. The board measures its silent voices while the others play, builds their correction
tables, retires the hopeless ones, and reports each note's voice and pitch error.

It starts untuned, makes no audio, and saves nothing. Its frames and its oscillators' tolerances are
this program's own, and not a real board's. [PROTOCOL.md](PROTOCOL.md) describes the frames, and
[NOTES.md](NOTES.md) has the rules.

## Running it

Build the server and start it:

```sh
stet build
tmp/main --listen 127.0.0.1:9000
```

Then run this with Python 3 in another terminal. It plays middle C, tunes the board, and plays
middle C again, which takes about ten seconds.

```python
import socket, struct, time

board = socket.create_connection(("127.0.0.1", 9000)).makefile("rwb")

def ask(*request):
    board.write(struct.pack(">H", len(request)) + bytes(request))
    board.flush()
    return board.read(struct.unpack(">H", board.read(2))[0])

def play(note):
    _, _, voice, _, error = struct.unpack(">BBBBi", ask(0x02, note))  # PRESS
    print(f"voice {voice}: {error / 100:+.2f} cents")
    ask(0x03, note)  # RELEASE

play(60)
ask(0x06)  # TUNE_ALL
while any(ask(0x01)[10::10]):  # each voice's "needs tuning" in the STATUS
    time.sleep(0.2)
play(60)
```

It prints something like this. The numbers depend on how long the board has been warming up.

```
voice 0: +15.77 cents
voice 1: +0.42 cents
```

The server takes these options too:

| Option | Default | Meaning |
|-|-|-|
| `--voices` | 8 | how many voices the board has, from 1 to 64 |
| `--release` | 500ms | how long a released note takes to fall silent |
| `--warm-up` | 5m | how long the board takes to get 63% warm |
| `--seed` | 1 | picks the oscillators' imperfections, so the same seed gives the same board |

A board that warms up in under 15 s drifts too fast to be tuned at first. So it waits until it has
been on for 10 s, or for ten times `--warm-up` if that's sooner. It plays as usual meanwhile, and
any tuning that was asked for starts by itself afterward.

## Playing it, and keeping it in tune

A new note takes a silent voice if there is one. Failing that, it interrupts a calibration, and
after that it cuts off a fading note, then one that the pedal sustains, and last a held one. To
choose the voice yourself, *audition* it:

```python
ask(0x0C, 69, 5)  # AUDITION: press note 69 on voice 5
ask(0x03, 69)  # RELEASE
```

A table goes out of date as the board warms up, and at first the board only tunes on request. With
*upkeep* on, it tunes each voice that has never been tuned, and retries any that fails. It tunes
each again whenever the warmth has risen by the *step* that you give:

```python
ask(0x0A, 10)  # SET_UPKEEP: tune again after each 10 points of warmth. 0 turns it off.
```

A healthy voice that doesn't show "needs tuning" is then within three cents, plus 0.4 of a cent
times the step. Upkeep also gives notes to tuned voices first, and spares one voice so that tuning
goes on while you play. [PROTOCOL.md](PROTOCOL.md#upkeep) has that order.

## Limits

- **A watcher has to keep reading.** Changes are only merged once its connection is full. One that
  read five frames a second ran 37 s behind, and on 64 voices one that read a frame every 5 s was
  dropped within 90 s.
- **With upkeep on, voices can go stale faster than they're tuned.** At step 1, all eight had been
  tuned by 8 s, but waiting until none needed tuning, as the example does, took 294 s.
- **Upkeep doesn't notice a voice that breaks once the board is warm.** Ask for tuning to find one.
- **Any caller can retire every voice, until a restart.** There's no sign-in, so listen on an
  address that only people you trust can reach.
- **An unstable voice's try at calibration can take a little over three seconds.** Other voices wait
  for their tuning meanwhile.

## What's proved

The brief's four rules are proved, whatever callers ask and whatever the oscillators do:

1. A sounding voice, whose note is held, sustained or fading, is never taken for calibration. But
   if a fading note moves to another voice, the one that it left is silent, and may be taken.
2. A calibration that fails or is interrupted leaves the voice's old table unchanged.
3. Each note plays on at most one voice.
4. When voices run out, a released note is taken before a held one.

These are proved too:

- A press gets a voice unless they're all retired. It cuts off no held or sustained note while a
  voice is silent, calibrating or fading, and an audition never cuts one off.
- A note is held until it's released or all of its holders have left. It's then sustained while the
  pedal is down, and then fades for the release time. Only a press or an audition that takes its
  voice, or plays that note again, changes that.
- A voice only gets a new table if each of its 12 points read within a cent, twice in a row.
- A voice is retired when three calibrations have failed since one last succeeded, and at no other
  time. It then stays retired.
- A voice is only calibrated while it needs tuning, and the status says exactly which voices do. A
  request for tuning stands until its voice is tuned or retired.
- With upkeep on, a new note takes a silent voice that has no failures and doesn't need tuning, if
  there is one.

`stet prove --list-claims` lists every claim, including the finer ones.

## What's only tested

The proofs are about what the board decides. These things are only tested:

- Requests are decoded and replies are encoded as PROTOCOL.md says, with the right states, pitch
  errors and tables. The options work, and the board follows the real clock.
- At any warm-up, a healthy voice's calibration succeeds in under two seconds, and puts all 128
  notes within three cents. Upkeep then keeps it as close as is promised above.
- A dead, stuck or unstable voice fails its calibrations, and is tuned if it's repaired in time.
- Notes take voices, and voices are tuned, in the whole of the order that the documents give.
- The server notices that a caller has gone, however its connection ends.
- Watchers are told of every change to the status but drift, and of every successful calibration.
- The server copes with callers that act at once, with being full, and with a shutdown.

Indexes and arithmetic that aren't proved safe are checked at run time.

`stet prove` checks the proofs, and `stet test --scripts` runs the tests. Waiting for a machine that
has vanished takes minutes, so that test is run by hand, on Linux, as `slow/vanish.py tmp/main`.
