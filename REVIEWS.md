# Reviews

## 2027-01-08, at 305947e

No bug was found.

### What was tried

- 32 random sessions of 40 s on the real build, with 1 to 64 voices, faults, upkeep, auditions and a
  watcher. The replies to PRESS and AUDITION were checked against the STATUS before and after.
- 2.3 million simulated calibrations, a million of them where the drift is fastest: at power-on with
  `--warm-up 15s`. None failed, the slowest took 1.22 s, and the worst note was 2.69 cents out.
- Each option at and beyond its limits, and the examples in README.md.
- Frames that were split, malformed or in another protocol, a half-closed connection, and a million
  requests sent without waiting while another caller played.
- 900 watchers that each pressed a note and hung up, callers that read slowly or not at all, 200 s
  of silence, a server paused for 30 s, and a restart while busy. A machine that vanishes wasn't tried.

### For the owner to decide

Each of these was seen, and is as the documents say, but could hurt a user.

1. **An audition can end a player's held note.** One caller presses 60, on voice 0. A second
   auditions 60 on voice 0, gets PRESSED and hangs up. The note fades, though the player never
   released it. Should a voice be busy when another caller holds that same note on it?
2. **An audition can silence a voice that it didn't name, which may then be tuned at once.** With
   `--voices 2 --release 1h`, press and release 60, send TUNE_VOICE 0, and audition 60 on voice 1.
   The reply is `82 3C 01 FF …`, so it names nothing as cut off, but voice 0 has gone from fading to
   calibrating. This is the open question in NOTES.md.
3. **Anyone's pedal blocks the service page's buttons.** With `--voices 2`, one caller puts the pedal
   down. A second auditions 69 on voice 0 and releases it. Auditioning 69 on voice 1 then gets
   `FE 04`, with that voice silent. This is the same question.
4. **A quick repeating scale defeats upkeep.** With no options, play 60, 62, 64, 65, 67, 69 and 71
   round and round, a note every 60 ms, and send SET_UPKEEP 10 after two rounds. Each note comes back
   before its fade ends, so it keeps its voice. At 25 s those seven voices are still untuned, and up
   to 39 cents out, while the eighth is tuned and silent. They do show that they need tuning. Should
   a repeated note move off a stale voice?
5. **Upkeep doesn't notice a voice that dies once the board is warm.** With
   `--voices 2 --warm-up 1ms`, send SET_UPKEEP 1, let both be tuned, and make voice 0 dead. It never
   goes stale again, so 10 s later it doesn't need tuning, and PRESS 60 takes it and gets
   `82 3C 00 FF 80 00 00 00`. Only a request for tuning would retire it.
6. **A table can change with no word to watchers.** With `--voices 1 --warm-up 15s` and
   SET_UPKEEP 1, GET_TABLE gave 11 different tables in 10 s, while a watcher was sent one CHANGED
   after its first. An editor that fetches tables on CHANGED would show an old one.
