// The search for one voice's new table. It works on points of its own, and never sees the old
// table.
import ./correction { CorrectionTable }
import ./pitch { Control, PitchError }

const tolerance = 1 * pitch.cent
const max_readings = 16  // for each point, and enough to outlast the fastest drift of a good voice

pub type Failure = no_signal | out_of_range | unsteady

pub type Calibration {
  found: List<Control> = [],
  pub readonly control: Control,  // the guess to measure next
  readings: Int = 0,              // how many this point has had
  was_in_tune: Bool = false,      // at the last reading
}

pub type Progress = measuring(Calibration) | finished(CorrectionTable) | failed(Failure)

pub fn Calibration.new() -> Calibration { Calibration { control: pitch.ideal_control(0) } }

// The note that `control` is meant to play.
pub fn Calibration.note(self) -> Int { correction.point_note(@found.size) }

// Takes the counter's reading, which is none if it saw no signal. A point has to read in tune twice
// in a row, since an unstable oscillator may do so once by luck.
pub fn Calibration.after(self, reading: PitchError?) -> Progress {
  error = reading else return :failed(:no_signal)
  is_in_tune = -tolerance <= error <= tolerance
  if is_in_tune and @was_in_tune { return @accept_point() }

  readings = @readings + 1
  if readings == max_readings { return :failed(:unsteady) }
  adjustment = if is_in_tune { 0 } else { error / (pitch.semitone / pitch.controls_per_semitone) }
  control = Control.of(@control - adjustment) else return :failed(:out_of_range)
  :measuring(Calibration { found: @found, control, readings, was_in_tune: is_in_tune })
}

fn Calibration.accept_point(self) -> Progress {
  found = @found + [@control]
  if found.size == correction.point_count {
    // The points can only be out of order if the oscillator jumped between two of them.
    return :finished(CorrectionTable.from_points(found) else return :failed(:unsteady))
  }

  step = correction.point_spacing * pitch.controls_per_semitone
  control = Control.of(@control + step) else return :failed(:out_of_range)
  :measuring(Calibration { found, control })
}
