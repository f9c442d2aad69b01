// A voice's correction table, which turns a note into the control number that plays it in tune.
import ./pitch { Control, Note }

// There's a point at each C, from note 0 to note 132, so that every note lies between two.
pub const point_count = 12
pub const point_spacing = 12

pub fn point_note(point: Int) -> Int { point * point_spacing }

pub type CorrectionTable { pub readonly points: List<Control> }
  claim @points.size == point_count and @points.is_sorted()

// The table that a perfect oscillator would need.
pub fn CorrectionTable.untuned() -> CorrectionTable {
  points: List<Control> =
    List.filled_by(point_count, point => pitch.ideal_control(point_note(point)))
  CorrectionTable { points }
}

// Returns none unless there's a control number for every point, and they're in order.
pub fn CorrectionTable.from_points(take points: List<Control>) -> CorrectionTable? {
  if points.size == point_count and points.is_sorted() { CorrectionTable { points } } else { none }
}

pub fn CorrectionTable.control(self, note: Note) -> Control {
  claim never panics
  claim @points[note / 12] <= result <= @points[note / 12 + 1]

  below = @points[note / point_spacing]
  above = @points[note / point_spacing + 1]
  below + ((above - below) * (note % point_spacing) + point_spacing / 2) / point_spacing
}

test "an untuned table corrects nothing" (note: Note) {
  expect CorrectionTable.untuned().control(note) == pitch.ideal_control(note)
}

test "a note between two points gets the nearest control number" {
  corrections = CorrectionTable.from_points(List.filled_by(12, point => Control(point * 100)))
  expect corrections?.control(12) == 100
  expect corrections?.control(13) == 108
  expect corrections?.control(14) == 117
}

expect CorrectionTable.from_points([]) is none
expect CorrectionTable.from_points(CorrectionTable.untuned().points.reversed()) is none
