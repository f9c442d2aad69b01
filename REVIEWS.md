# Reviews

## 2027-01-08, at 305947e

No bug was found.

### What was tried

- 32 random sessions of 40 s on the real build, with 1 to 64 voices, faults, upkeep, auditions and a
  watcher. The replies to PRESS and AUDITION were checked against the STATUS before and after.
- 2.3 million simulated calibrations, a million of them where the drift is fastest: at power-on with
  `--warm-up 15s`. None failed, the slowest took 1.22 s, and the worst note was 2.69 cents out.
- Each option at and beyond its limits, and the examples in README.md.
- Frames that were split, malformed or in another protocol, a half-closed connection, and a million
  requests sent without waiting while another caller played.
- 900 watchers that each pressed a note and hung up, callers that read slowly or not at all, 200 s
  of silence, a server paused for 30 s, and a restart while busy. A machine that vanishes wasn't tried.

### For the owner to decide

Each of these was seen, and is as the documents say, but could hurt a user.

1. **An audition can end a player's held note.** One caller presses 60, on voice 0. A second
   auditions 60 on voice 0, gets PRESSED and hangs up. The note fades, though the player never
   released it. Should a voice be busy when another caller holds that same note on it?
2. **An audition can silence a voice that it didn't name, which may then be tuned at once.** With
   `--voices 2 --release 1h`, press and release 60, send TUNE_VOICE 0, and audition 60 on voice 1.
   The reply is `82 3C 01 FF …`, so it names nothing as cut off, but voice 0 has gone from fading to
   calibrating. This is the open question in NOTES.md.
3. **Anyone's pedal blocks the service page's buttons.** With `--voices 2`, one caller puts the pedal
   down. A second auditions 69 on voice 0 and releases it. Auditioning 69 on voice 1 then gets
   `FE 04`, with that voice silent. This is the same question.
4. **A quick repeating scale defeats upkeep.** With no options, play 60, 62, 64, 65, 67, 69 and 71
   round and round, a note every 60 ms, and send SET_UPKEEP 10 after two rounds. Each note comes back
   before its fade ends, so it keeps its voice. At 25 s those seven voices are still untuned, and up
   to 39 cents out, while the eighth is tuned and silent. They do show that they need tuning. Should
   a repeated note move off a stale voice?
5. **Upkeep doesn't notice a voice that dies once the board is warm.** With
   `--voices 2 --warm-up 1ms`, send SET_UPKEEP 1, let both be tuned, and make voice 0 dead. It never
   goes stale again, so 10 s later it doesn't need tuning, and PRESS 60 takes it and gets
   `82 3C 00 FF 80 00 00 00`. Only a request for tuning would retire it.
6. **A table can change with no word to watchers.** With `--voices 1 --warm-up 15s` and
   SET_UPKEEP 1, GET_TABLE gave 11 different tables in 10 s, while a watcher was sent one CHANGED
   after its first. An editor that fetches tables on CHANGED would show an old one.

## 2027-01-08, at 9e22f05

A second review of the same code, which looked where the first didn't. No bug was found.

### What was tried

- Machines that vanish, with `slow/vanish.py`, which passed.
- The million oscillators that drift most among 200 million seeds, each simulated from power-on with
  `--warm-up 15s`. No calibration failed, and the worst note was 2.72 cents out. With upkeep on,
  5,354 of them stayed over a cent inside its limit throughout, at steps from 1 to 97.
- A million simulated calibrations of unstable voices. None passed. Two took a little over the three
  seconds that PROTOCOL.md gives, and the slowest took 3.25 s.
- 5,832 openings of three requests, in case one passed for STUN or TLS. All were answered.
- 25 s of writes that each end partway through a frame, frames that take 8 s, a first frame after
  70 s of silence, and good requests followed by junk in one write.
- A full server with a player, a watcher and a caller that had yet to speak. SIGTERM and SIGINT with
  those and a half-sent frame. 10,000 idle callers, which slowed a PRESS to 18 ms.
- Fades and tuning with `--release` and `--warm-up` at their extremes, a dead voice under steady
  playing, and eight minutes of playing to slow watchers, with the server's memory under 3 MB.

### For the owner to decide

Each of these was seen on the real build, and could hurt a user. The six above still stand.

7. **A watcher that reads very slowly is dropped, and its notes are let go.** With `--voices 64`,
   one caller holds 127, sends WATCH and reads a frame every 5 s, while another plays ten notes a
   second. At 83 s the first is dropped. PROTOCOL.md says that this takes 60 s of reading nothing,
   but the server library only learns of reading in steps of up to about 360 KB. That's its way of
   holding off callers, so it isn't counted as a bug. At two frames a second, a watcher lasted all
   eight minutes.
8. **A slow watcher falls far behind before any change is merged.** With no options, one caller
   watches and reads five frames a second. Another plays ten notes a second for 10 s, and then puts
   the pedal down. The watcher sees that 49 s later. An editor has to read all that has arrived, and
   can't rely on "you always get the latest" to pace it.
9. **With upkeep on, tuning can take minutes to look finished.** With no options, send SET_UPKEEP 1
   and TUNE_ALL, and wait until no voice needs tuning, as PROTOCOL.md and README.md's client do.
   Every voice has been tuned by 8 s, but the wait takes 294 s. With `--voices 64` and a step of 10,
   it's 60 s and 243 s. Should a voice record tell a request from staleness?
10. **A request can be lost if its caller closes without reading.** Connect, send WATCH, and 2 ms
    later send TUNE_VOICE and close, while another caller moves the pedal. Of 640 such requests, 9
    never marked their voice. Closing with unread frames resets the connection, and none was lost by
    a caller that waited for TUNING. Should rule 8 in NOTES.md say that it starts at that reply?
11. **One caller's hang-up can lift another's pedal.** One caller puts the pedal down, and presses
    and releases 60. A second puts the pedal down too, and hangs up. The pedal is up and 60 fades,
    though the first never lifted it. NOTES.md says that the last to press it owns it.
12. **Any caller can retire the whole board in a tenth of a second.** Make all eight voices stuck,
    and send TUNE_ALL. Repairs then get CONDITION_SET, but PRESS gets `FE 01` until a restart. That
    follows from having no sign-in, and matters if the address isn't a private one.
13. **Upkeep can shun a repaired voice without retrying it.** With `--voices 2 --warm-up 15s`, tune
    voice 0 and make it dead. Audition 70 on voice 1, and send SET_UPKEEP 1. At voice 0's first
    failure, repair it, send SET_UPKEEP 100 and release 70. After 5 s, press and release 60, and
    press 62. That cuts off 60 on voice 1, while voice 0 is healthy, silent and doesn't need tuning.
    NOTES.md says that a new step doesn't clear failures.

## What the owner decided

Cases 1, 4, 6, 11 and 13 were faults, and have been mended. Cases 2 and 10 are now rules in
NOTES.md. The others stay as they are.
