// Picks the frame to blame in an ordinary report. loop_culprit.stet does that for a loop's core.

import ./marks { Marking }
import ./remaining { remaining_positions, remains }

// Whether this is the lowest owned frame that remains, or else the lowest frame that remains, or
// else none.
pub spec fn is_right_culprit(culprit: Size?, marks: [Marking?]) -> Bool {
  blamed = culprit else return every at in 0..marks.size { not remains(marks, at) }
  remains(marks, blamed) and every other in 0..marks.size {
    if remains(marks, other) {
      if marks[blamed]?.mark == :owned {
        other <= blamed or marks[other]?.mark != :owned
      } else {
        other <= blamed and marks[other]?.mark != :owned
      }
    }
  }
}

pub spec fn owned_among(marks: [Marking?], positions: [Int]) -> [Int] {
  positions.filter(at => 0 <= at < marks.size and marks[at]?.mark == :owned)
}

// Returns the last of these positions whose frame is owned, or else the last of them.
pub fn pick_culprit(marks: [Marking?], positions: [Size]) -> Size? {
  proved require every at in positions { at < marks.size }
  claim result == (owned_among(marks, positions).last() else positions.last())
  claim if positions == remaining_positions(marks) { is_right_culprit(result, marks) }

  positions.last_where(at => marks[at]?.mark == :owned) else positions.last()
}
