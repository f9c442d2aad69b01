# Notes

## Open questions

None.

## Rules that must always hold

1. Tuning never takes a voice that I can hear.
2. A calibration that fails or is interrupted leaves the voice's old table as it was.
3. A note never plays on two voices.
4. A note that I'm holding is only cut off when there's no silent or released voice to take.
5. A retired voice never plays again. At every warm-up, a voice that's healthy throughout a
   calibration doesn't fail it, so a healthy voice is never retired.
6. No note hangs once its key and the pedal are up, or all their holders have gone. But a caller's
   leaving never ends a note or lifts a pedal that a remaining caller holds.
7. At every warm-up, a healthy voice plays all 128 notes within three cents when its calibration
   finishes.
8. Once its caller has received TUNING, a request for tuning is never lost, even if it's made during
   a fast warm-up's wait, or upkeep's step changes. A caller who closes sooner may lose it.
9. A stale voice always shows that it needs tuning. So with upkeep on, a healthy voice that doesn't
   show it plays every note within three cents, plus 0.4 of a cent times the step.
10. No voice is calibrated unless it's stale or a caller asked.
11. A held or sustained note is never cut off while a voice is silent, calibrating or fading.
12. An auditioned note is released, sustained and let go just as a pressed one is.
13. A refused audition changes nothing.
14. A held or sustained note never moves to another voice.
15. With upkeep on, every voice with failures is retired or shows that it needs tuning.

## Other rules

- The board starts untuned. With upkeep off, it tunes only on request.
- In tune means within three cents.
- Three failed calibrations in a row retire a voice, until the server restarts.
- A note that only the pedal sustains counts as released when voices run out. It's still sounding,
  so its voice isn't calibrated.
- A note that's still sounding keeps its voice at another PRESS. But with upkeep on, one that's only
  fading, on a voice that needs tuning, moves to a silent voice that has no failures and doesn't
  need tuning, if there is one. The voice that it leaves falls silent at once.
- Presses and auditions aren't counted, so one release ends a note.
- A voice isn't busy for its own note: auditioning that there presses it again, and the caller joins
  any who are holding it.
- An audition of a note that's held or sustained on another voice gets REFUSED 4. If it's only
  fading there, that voice falls silent at once and the audition goes ahead.
- An audition of a missing or retired voice gets REFUSED 2 or 3, even if its note is held elsewhere.
- Among silent voices that rank the same, a note takes the one that has been silent longest. Among
  fading, sustained or held notes that do, it cuts off the one whose key moved longest ago.
- A note that loses its voice doesn't come back when another is free, and releasing it does nothing.
- The pedal doesn't catch a note that's already fading.
- Of the voices that need tuning, the one that has been silent longest goes first, whether it's
  stale or was asked for. A request doesn't move a voice that's waiting, or restart its calibration.
- A new step doesn't clear a voice's failures, even if it turns upkeep off.
- A voice takes notes until it's retired, even if it has failed a calibration.
- The frames and the oscillators' tolerances are this program's own, and not a real board's.
- An untuned oscillator is up to 40 cents out at middle C and 1% out in scale, and goes flat at the
  top. Warming up takes middle C 5 to 25 cents sharp, and moves the scale by up to 0.2%.
