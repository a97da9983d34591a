// Decides which frames of a marked chain remain, and which of those an overflow keeps.

import ./fold { is_increasing }
import ./marks { Marking }
import ./thirds { bottom_start, find_bottom_start }

// Whether a frame is neither ignored, nor a boundary, nor above one.
pub spec fn remains(marks: [Marking?], at: Int) -> Bool {
  0 <= at < marks.size
    and marks[at]?.mark != :ignored
    and every below in at..marks.size { marks[below]?.mark != :boundary }
}

pub spec fn remaining_among(marks: [Marking?], positions: [Int]) -> [Int] {
  positions.filter(at => remains(marks, at))
}

pub spec fn remaining_positions(marks: [Marking?]) -> [Int] {
  remaining_among(marks, range_list(0, marks.size))
}

// The frames that a key is made from: those that remain, or else the whole chain.
pub spec fn keyed_positions(marks: [Marking?]) -> [Int] {
  remaining = remaining_positions(marks)
  if remaining.is_empty() { range_list(0, marks.size) } else { remaining }
}

// The frames of an overflow that remain, and aren't in its bottom.
pub spec fn kept_positions(marks: [Marking?]) -> [Int] {
  claim every at in 0..bottom_start(marks.size) {
    if remains(marks, at) { result.has(at) }
  }

  remaining_among(marks, range_list(0, bottom_start(marks.size)))
}

// Whether this is the lowest frame that's marked as a boundary, or none if no frame is.
pub spec fn is_lowest_boundary(boundary: Size?, marks: [Marking?]) -> Bool {
  lowest = boundary else return every marking in marks { marking?.mark != :boundary }
  lowest < marks.size
    and marks[lowest]?.mark == :boundary
    and every below in lowest + 1..marks.size { marks[below]?.mark != :boundary }
}

pub fn find_lowest_boundary(marks: [Marking?]) -> Size? {
  claim is_lowest_boundary(result, marks)

  marks.find_last_where(marking => marking?.mark == :boundary)
}

// Returns whether a frame remains. No other code decides that.
fn check_remains(marks: [Marking?], boundary: Size?, at: Size) -> Bool {
  proved require is_lowest_boundary(boundary, marks) and at < marks.size
  claim result == remains(marks, at)

  if boundary is some(lowest) and at <= lowest { return false }
  marks[at]?.mark != :ignored
}

pub fn find_remaining_positions(marks: [Marking?]) -> List<Size> {
  claim result == remaining_positions(marks)

  find_remaining_above(marks, marks.size)
}

pub fn find_kept_positions(marks: [Marking?]) -> List<Size> {
  claim result == kept_positions(marks)
  claim is_increasing(result) and every at in result { remains(marks, at) }

  find_remaining_above(marks, find_bottom_start(marks.size))
}

// Returns those of a loop's copies that are kept. None is in the bottom, so that's all that remain.
pub fn find_core(marks: [Marking?], copies: [Size]) -> List<Size> {
  proved require is_increasing(copies) and every at in copies { at < bottom_start(marks.size) }
  claim result == remaining_among(marks, copies)
  claim is_increasing(result) and every at in result { kept_positions(marks).has(at) }

  boundary = find_lowest_boundary(marks)
  copies.filter(at => check_remains(marks, boundary, at))
}

fn find_remaining_above(marks: [Marking?], end: Size) -> List<Size> {
  proved require end <= marks.size
  claim result == remaining_among(marks, range_list(0, end))

  // Starting at the boundary only saves time.
  boundary = find_lowest_boundary(marks)
  var remaining = List<Size>()
  for at in (boundary else 0)..end {
    if check_remains(marks, boundary, at) { remaining.push(at) }
  }

  remaining
}
