# Notes

## Open questions

None.

## Rules that must always hold

1. Tuning never takes a voice that I can hear, whether its note is held, sustained or fading.
2. A calibration that fails or is interrupted leaves the voice's old table as it was.
3. A note never plays on two voices, and a held or sustained one never moves to another.
4. A held or sustained note is never cut off while a voice is silent, calibrating or fading, and a
   held one is never cut off while another is sustained.
5. A retired voice never plays again.
6. No note hangs once its key and the pedal are up, or all their holders have gone. But a caller's
   leaving never ends a note or lifts a pedal that a remaining caller holds.
7. At every warm-up, a voice that's healthy throughout a calibration doesn't fail it, and plays all
   128 notes within three cents when it finishes. So a healthy voice is never retired.
8. Once its caller has received TUNING, a request for tuning is never lost, even if it's made during
   a fast warm-up's wait, or upkeep's step changes.
9. A stale voice always shows that it needs tuning. So with upkeep on, a voice that isn't retired
   and doesn't show it has no failures. If it's healthy, it plays every note within three cents,
   plus 0.4 of a cent times the step.
10. No voice is calibrated unless it's stale or a caller asked.
11. An audition either holds its note just as a press does, or is refused and changes nothing.

## Other rules

- Among silent voices that rank the same, a note takes the one that has been silent longest. Among
  fading, sustained or held notes that do, it cuts off the one whose key moved longest ago.
- A note that loses its voice doesn't come back when another is free, and releasing it does nothing.
- One release ends a note, however often its caller has pressed or auditioned it.
- The pedal doesn't catch a note that's already fading.
- An audition of a missing or retired voice gets REFUSED 2 or 3, even if its note is held elsewhere.
- Of the voices that need tuning, the one that has been silent longest goes first, whether it's
  stale or was asked for. A request doesn't move a voice that's waiting, or restart its calibration.
- An untuned oscillator is up to 40 cents out at middle C and 1% out in scale, and goes flat at the
  top. Warming up takes middle C 5 to 25 cents sharp, and moves the scale by up to 0.2%.
