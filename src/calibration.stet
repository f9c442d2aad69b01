// The search for one voice's new table. It works on points of its own, and never sees the old
// table.
import ./correction { CorrectionTable }
import ./pitch { Control, PitchError }
import ./upkeep { Percent }

const tolerance = 1 * pitch.cent
const max_readings = 16  // for each point, and enough to outlast the fastest drift of a good voice

pub type Failure = no_signal | out_of_range | unsteady

// One reading, with the note and the control number that it was a reading of.
pub data Observation { note: Int, control: Control, error: PitchError? }

// Every reading that a calibration has been given, in order.
pub type History = ProofOnly<List<Observation>>

pub type Calibration {
  pub readonly warmth: Percent,  // the board's, when it began
  found: List<Control> = [],
  pub readonly control: Control,   // the guess to measure next
  pub readonly readings: Int = 0,  // how many this point has had
  was_in_tune: Bool = false,       // at the last reading
  pub readonly history: History = proof_only([]),
}
  claim @found.size < 12 and 0 <= @readings < 16
  claim every point, control in @found { was_confirmed(@history, 12 * point, control) }
  claim if @was_in_tune {
    @history.last() is some(latest) and is_good(latest, 12 * @found.size, @control)
  }

  // A calibration can't go on forever, since each of its 12 points gets at most 16 readings.
  claim @history.size <= 16 * @found.size + @readings

// `==` can't see the history, so a claim that includes it has to say `identical`.
pub Calibration is Equal {
  fn equals(self, other: Calibration) -> Bool {
    Calibration { warmth, found, control, readings, was_in_tune, history: _ } = self
    (warmth, found, control, readings, was_in_tune)
      == (other.warmth, other.found, other.control, other.readings, other.was_in_tune)
  }
}

// The note read within a cent at this control number. The claims spell out their own numbers, so
// that a slip in one of the code's constants can't change them too.
spec fn is_good(seen: Observation, note: Int, control: Control) -> Bool {
  seen.note == note
    and seen.control == control
    and seen.error is some(error)
    and -100 <= error <= 100
}

spec fn was_confirmed(history: [Observation], note: Int, control: Control) -> Bool {
  any at in 1..history.size {
    is_good(history[at - 1], note, control) and is_good(history[at], note, control)
  }
}

// Each C from note 0 to note 132 read in tune twice in a row, at the table's control number for it.
pub spec fn was_read_in_tune(corrections: CorrectionTable, history: [Observation]) -> Bool {
  every point, control in corrections.points { was_confirmed(history, 12 * point, control) }
}

pub spec fn Calibration.history_after(self, reading: PitchError?) -> [Observation] {
  @history + [Observation { note: @note(), control: @control, error: reading }]
}

pub type Progress = measuring(Calibration) | finished(CorrectionTable) | failed(Failure)

pub fn Calibration.new(warmth: Percent) -> Calibration {
  claim result.history.is_empty() and result.warmth == warmth

  Calibration { warmth, control: pitch.ideal_control(0) }
}

// The note that `control` is meant to play.
pub fn Calibration.note(self) -> Int { correction.point_note(@found.size) }

// Takes the counter's reading, which is none if it saw no signal. A point has to read in tune twice
// in a row, since an unstable oscillator may do so once by luck.
pub fn Calibration.after(self, reading: PitchError?) -> Progress {
  claim never panics
  claim if result is :measuring(next) { next.history == @history_after(reading) }
  claim if result is :measuring(next) { next.warmth == @warmth }
  claim if result is :finished(found) { was_read_in_tune(found, @history_after(reading)) }
  claim (result is :failed(:no_signal)) == (reading is none)

  history: History = proof_only(@history_after(reading))
  error = reading else return :failed(:no_signal)
  is_in_tune = -tolerance <= error <= tolerance
  if is_in_tune and @was_in_tune { return @accept_point(history) }

  readings = @readings + 1
  if readings == max_readings { return :failed(:unsteady) }
  adjustment = if is_in_tune { 0 } else { error / (pitch.semitone / pitch.controls_per_semitone) }
  control = Control.of(@control - adjustment) else return :failed(:out_of_range)
  :measuring(Calibration { ..self, control, readings, was_in_tune: is_in_tune, history })
}

fn Calibration.accept_point(self, history: History) -> Progress {
  proved require history.size <= 16 * (@found.size + 1)
  proved require every point, control in @found + [@control] {
    was_confirmed(history, 12 * point, control)
  }

  found = @found + [@control]
  if found.size == correction.point_count {
    // The points can only be out of order if the oscillator jumped between two of them.
    return :finished(CorrectionTable.from_points(found) else return :failed(:unsteady))
  }

  step = correction.point_spacing * pitch.controls_per_semitone
  control = Control.of(@control + step) else return :failed(:out_of_range)
  :measuring(Calibration { warmth: @warmth, found, control, history })
}
