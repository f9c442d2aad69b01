# The protocol

Each message is a *frame*: a two-byte size, and then that many bytes. The first of those is the
frame's kind. Numbers are big-endian, and a field is one byte unless it says otherwise. Kinds are
given in hex. Voices are numbered from 0, and a note is a MIDI note number from 0 to 127.

A *pitch error* is four bytes, signed, in hundredths of a cent, and is positive if the note is sharp.
It's what a perfect tuner would show at that moment. Hex 80000000 means that there's nothing to hear.

Every request gets one reply, in order. You can send more requests without waiting for it.

## Requests

| Kind | Name | Fields | Reply |
|-|-|-|-|
| 01 | GET_STATUS | | STATUS |
| 02 | PRESS | note | PRESSED, or REFUSED 1 |
| 03 | RELEASE | note | RELEASED |
| 04 | SET_PEDAL | 0 up, 1 down | PEDAL_SET |
| 05 | GET_TABLE | voice | TABLE, or REFUSED 2 |
| 06 | TUNE_ALL | | TUNING |
| 07 | TUNE_VOICE | voice | TUNING, or REFUSED 2 or 3 |
| 08 | SET_CONDITION | voice, condition (see the voice record) | CONDITION_SET, or REFUSED 2 |
| 09 | WATCH | | WATCHING |
| 0A | SET_UPKEEP | step: 0 off, 1 to 100 on | UPKEEP |
| 0B | GET_UPKEEP | | UPKEEP |
| 0C | AUDITION | note, voice | PRESSED, or REFUSED 2, 3 or 4 |

SET_CONDITION breaks or repairs a simulated oscillator, so that you can see how your editor copes.
The board only finds out when it next calibrates that voice. If it's doing so already, a change of
condition interrupts that calibration. A repair doesn't undo earlier failures, or a retirement.

AUDITION presses a note on the voice that you choose. For example, the frame `00 03 0C 3C 05` plays
middle C on voice 5, and gets `00 08 82 3C 05 FF` and a pitch error. From then on it's an ordinary
held note of yours, so `00 02 03 3C` releases it. It works the same with upkeep on or off, and
whether or not the voice is spared, needs tuning or has failures.

- If the voice is being calibrated, that's interrupted.
- If another note is fading on it, that's cut off, even while other voices are silent, and PRESSED
  names it.
- If another note is held or sustained on it, the reply is REFUSED 4.
- A note never plays on two voices. So if this note is held or sustained on another voice, the reply
  is REFUSED 4 too. If it's fading on another, that voice falls silent at once, which PRESSED doesn't
  report.

Callers share one keyboard and one pedal. A held note belongs to every caller that has pressed or
auditioned it since it became held, and a refused audition doesn't count. The pedal belongs to every
caller that has put it down since it was last up. When a connection ends, however it ends, a note or
the pedal is let go only if none of its holders is left. Any caller's RELEASE ends a note for all of
them, and so does its being cut off. Any caller can lift the pedal for all.

## Replies

| Kind | Name | Fields |
|-|-|-|
| 81 | STATUS | warmth from 0 to 100, pedal (0 up, 1 down), the number of voices, and a voice record for each |
| 82 | PRESSED | note, voice, the note that it cut off or FF, pitch error |
| 83 | RELEASED | note, and its voice, or FF if it wasn't held on one |
| 84 | PEDAL_SET | 0 up, 1 down |
| 85 | TABLE | voice, and the two-byte control numbers for notes 0, 12, … 132 |
| 86 | TUNING | how many voices now need tuning |
| 88 | CONDITION_SET | voice, condition |
| 89 | WATCHING | |
| 8A | UPKEEP | step, warmth, the number of voices, and each voice's tuned warmth |
| C1 | CHANGED | the same as STATUS |
| FE | REFUSED | 1 every voice is retired, 2 no such voice, 3 that voice is retired, 4 busy. A refused request changes nothing |
| FF | GOODBYE | 1 malformed request, 2 server full, 3 shutting down, 4 frame took over 10 s |

A note's control number is interpolated from its voice's table. A perfect oscillator would need
6400 + 400 × note, and that's what an untuned table holds.

TUNING comes at once. The voices are then calibrated one at a time, and a sounding voice waits until
it's silent. A calibration that fails or is interrupted is tried again, and a third failure retires
the voice. A healthy voice takes under two seconds, but an unstable one can take a little over three
for each try. Tuning is over when no voice record says that it's needed, which can take minutes with
upkeep on, since voices can go stale faster than they're tuned.

A request for tuning is sure to stand once you've received its TUNING. If you close the connection
sooner, you may lose it.

With a `--warm-up` of under 15 s, no calibration starts until the board has been on for 10 s, or for
ten times the warm-up if that's sooner. TUNING still comes at once during that wait. A voice that it
marks needs tuning but isn't calibrating, and its table, failures and last calibration stay as they
are, even if it's broken. Notes, the pedal and fades work as usual. When the wait ends, calibration
starts by itself, in the usual order, and watchers are sent CHANGED.

After WATCHING, the server sends CHANGED at once, and again whenever anything but warmth or a pitch
error changes. It's also sent whenever a calibration succeeds, even if every voice record is as it
was, so fetching tables at each CHANGED keeps them up to date. It isn't a reply, and may come
between any two frames. To follow drift, poll with GET_STATUS.

A watcher has to keep reading. Changes are only merged once its connection is full, and it may then
miss a brief state, but always gets the latest. So one that reads slowly falls far behind, and one
that reads very slowly is dropped. [README.md](README.md#limits) has examples.

The server closes the connection after GOODBYE. A request is malformed if its kind is unknown, its
size is wrong, or a field is outside the range given here. A caller may stay silent between frames
for as long as it likes, but is dropped if its connection is full and it reads nothing for 60 s.
It's also dropped if its machine stops answering: about 190 s after the first frame that it missed,
or if there was none, 190 s after it was last heard from.

A caller that's dropped in those ways gets no GOODBYE. Nor does a connection that begins with an HTTP
request line, or as TLS or STUN does: it's just closed, so that a web page can't play the board.

## Upkeep

With upkeep on, the board tunes its voices by itself as it warms up. The *step* says how often. It
starts at 0, which is off, is shared by all callers, and outlasts whoever set it. For example, the
frame `00 02 0A 0A` turns upkeep on with a step of 10, and `00 02 0A 00` turns it off.

A voice's *tuned warmth* is the warmth, as STATUS gives it, at which its last successful calibration
began, or FF if there's been none. It's recorded with upkeep off too. With upkeep on, a voice that
isn't retired is *stale* if it has no tuned warmth, or if the warmth is at least the step above it.
So is one that has failures, whatever its tuned warmth, and it's retried until it's tuned or
retired. With upkeep off, nothing is stale.

- A voice needs tuning exactly when it's stale or a caller's request for it stands. It goes stale on
  time even if nobody sends anything, and watchers are sent CHANGED.
- A stale voice is calibrated just as one that was asked for is. If it's already stale again when it
  finishes, it gets its new table and waits behind the others.
- A new step takes effect at once. If a voice then no longer needs tuning, any calibration of it is
  interrupted. Watchers hear of a new step only if a voice record changes.
- A request counts even if the voice was already stale or being calibrated. It stands, whatever the
  step, until that voice next finishes a calibration successfully or is retired.
- A voice that never falls silent stays stale, as when its note is held or sustained, or keeps
  repeating with no tuned voice to move to.

With upkeep on, a PRESS of a note that's only fading, on a voice that needs tuning, moves it to a
silent voice that has no failures and doesn't need tuning. Of those, it takes the one that has been
silent longest. The voice that it leaves falls silent at once, and is tuned in its turn. PRESSED
names nothing as cut off. In every other case, a note that's still sounding keeps its voice.

With upkeep on, the board also *spares* one voice: the one being calibrated or, if there's none, the
one whose key came up first among fading voices that need tuning. Its own note can still be pressed
there. A note that isn't sounding takes the first of these:

1. A silent voice with no failures. First come those that don't need tuning, then those with a tuned
   warmth, and then the rest.
2. A fading voice that isn't spared.
3. The spared voice.
4. A silent voice with failures.
5. A voice that the pedal sustains.
6. A held voice.

So a fading note may be cut off while the spared voice, or one with failures, has no note.

## A voice record

| Bytes | Field | Values |
|-|-|-|
| 1 | state | 0 silent, 1 held, 2 fading, 3 sustained by the pedal, 4 calibrating, 5 retired |
| 1 | note | FF if it has none |
| 4 | pitch error | |
| 1 | needs tuning | 1 if it's stale or a request for it stands, or else 0 |
| 1 | last calibration | 0 none yet, 1 tuned, 2 interrupted by a note, a change of condition or a new step, 3 no signal, 4 out of range, 5 unsteady |
| 1 | failures | how many calibrations have failed since one last succeeded |
| 1 | condition | 0 healthy, 1 dead, 2 stuck near middle C, 3 unstable by half a semitone |
