// Runs a calibration to its end, which has to come within 16 readings for each of 12 points.
fn calibrate(read_counter: fn(Calibration) -> PitchError?) -> Progress {
  var progress = Progress.measuring(Calibration(0))
  for _ in 0..12 * 16 {
    :measuring(calibration) = progress else break
    progress = calibration.after(read_counter(calibration))
  }

  expect progress is not :measuring(_)
  progress
}

// What the counter would read from a perfect oscillator.
fn Calibration.ideal_reading(self) -> PitchError { (@control - 6400) * 25 - @note() * 10_000 }

test "an oscillator that's 30 cents sharp gets a table that's 30 cents lower" {
  :finished(corrections) =
    calibrate(calibration => calibration.ideal_reading() + 3000) else panic("it failed")
  for point, control in corrections.points { expect control == 6400 + 4800 * point - 120 }
}

test "losing the signal fails a calibration, even at its last point" {
  lost_at = each(0, 60, 132)
  ending = calibrate(calibration => {
    if calibration.note() == lost_at { none } else { calibration.ideal_reading() }
  })

  expect ending is :failed(:no_signal)
}

test "an oscillator that can't reach one end of the keyboard is out of range" {
  offset = each(-17, 17) * pitch.semitone
  expect calibrate(calibration => calibration.ideal_reading() + offset) is :failed(:out_of_range)
}

test "an oscillator that's never in tune twice in a row is unsteady" {
  ending = calibrate(calibration => if calibration.was_in_tune { 101 } else { 100 })
  expect ending is :failed(:unsteady)
}

test "a reading is in tune if it's within a cent, sharp or flat" {
  direction = each(-1, 1)
  expect calibrate(_ => 100 * direction) is :finished(_)
  expect calibrate(_ => 101 * direction) is :failed(:unsteady)
}

test "a point may use all 16 of its readings, but no more" {
  expect calibrate(calibration => if calibration.readings < 14 { 101 } else { 0 }) is :finished(_)
  expect calibrate(calibration => if calibration.readings < 15 { 101 } else { 0 })
    is :failed(:unsteady)
}

test "an oscillator that jumps two octaves partway is unsteady" {
  ending = calibrate(calibration => {
    calibration.ideal_reading() + if calibration.note() < 60 { 0 } else { 240_000 }
  })

  expect ending is :failed(:unsteady)
}

test "a calibration ends, whatever the counter reads" (readings: List<PitchError?>) {
  var unread = copy readings
  _ = calibrate(_ => if unread.pop() is some(reading) { reading } else { 0 })
}
