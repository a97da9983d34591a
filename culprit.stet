// Decides which frames of a marked chain remain, and which of them to blame.

import ./marks { Marking }

// Whether a frame is neither ignored, nor a boundary, nor above one.
pub spec fn remains(marks: [Marking?], at: Int) -> Bool {
  0 <= at < marks.size
    and marks[at]?.mark != :ignored
    and every below in at..marks.size { marks[below]?.mark != :boundary }
}

pub spec fn remaining_positions(marks: [Marking?]) -> [Int] {
  range_list(0, marks.size).filter(at => remains(marks, at))
}

// The frames that a key is made from: those that remain, or else the whole chain.
pub spec fn keyed_positions(marks: [Marking?]) -> [Int] {
  remaining = remaining_positions(marks)
  if remaining.is_empty() { range_list(0, marks.size) } else { remaining }
}

// Whether this is the lowest frame that's marked as a boundary, or none if no frame is.
pub spec fn is_lowest_boundary(boundary: Size?, marks: [Marking?]) -> Bool {
  lowest = boundary else return every marking in marks { marking?.mark != :boundary }
  lowest < marks.size
    and marks[lowest]?.mark == :boundary
    and every below in lowest + 1..marks.size { marks[below]?.mark != :boundary }
}

pub fn lowest_boundary(marks: [Marking?]) -> Size? {
  claim is_lowest_boundary(result, marks)

  marks.find_last_where(marking => marking?.mark == :boundary)
}

// Returns the positions of the frames that remain, in order.
pub fn remaining_frames(marks: [Marking?]) -> List<Size> {
  claim every at in result { remains(marks, at) }
  claim every at in 0..marks.size {
    if remains(marks, at) { result.has(at) }
  }

  claim every i in 0..result.size {
    every j in 0..i { result[j] < result[i] }
  }

  claim result == remaining_positions(marks)

  var remaining = List<Size>()
  first = if lowest_boundary(marks) is some(boundary) { boundary + 1 } else { 0 }
  for at in first..marks.size {
    if marks[at]?.mark != :ignored { remaining.push(at) }
  }

  remaining
}

pub fn pick_culprit(marks: [Marking?]) -> Size? {
  claim is_right_culprit(result, marks)

  remaining = remaining_frames(marks)
  remaining.last_where(at => marks[at]?.mark == :owned) else remaining.last()
}

// Whether this is the lowest owned frame that remains, or else the lowest frame that remains, or
// else none.
pub spec fn is_right_culprit(culprit: Size?, marks: [Marking?]) -> Bool {
  blamed = culprit else return every at in 0..marks.size { not remains(marks, at) }
  remains(marks, blamed) and every other in 0..marks.size {
    if remains(marks, other) {
      if marks[blamed]?.mark == :owned {
        other <= blamed or marks[other]?.mark != :owned
      } else {
        other <= blamed and marks[other]?.mark != :owned
      }
    }
  }
}
