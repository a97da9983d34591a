// Decides which frames of a marked chain remain, and which of them to blame.

import ./fold { is_increasing }
import ./identity { Field, Fields }
import ./marks { Marking }
import ./thirds { bottom_start, find_bottom_start }

// Whether a frame is neither ignored, nor a boundary, nor above one.
pub spec fn remains(marks: [Marking?], at: Int) -> Bool {
  0 <= at < marks.size
    and marks[at]?.mark != :ignored
    and every below in at..marks.size { marks[below]?.mark != :boundary }
}

pub spec fn remaining_positions(marks: [Marking?]) -> [Int] {
  range_list(0, marks.size).filter(at => remains(marks, at))
}

// The frames that a key is made from: those that remain, or else the whole chain.
pub spec fn keyed_positions(marks: [Marking?]) -> [Int] {
  remaining = remaining_positions(marks)
  if remaining.is_empty() { range_list(0, marks.size) } else { remaining }
}

// Whether this is the lowest frame that's marked as a boundary, or none if no frame is.
pub spec fn is_lowest_boundary(boundary: Size?, marks: [Marking?]) -> Bool {
  lowest = boundary else return every marking in marks { marking?.mark != :boundary }
  lowest < marks.size
    and marks[lowest]?.mark == :boundary
    and every below in lowest + 1..marks.size { marks[below]?.mark != :boundary }
}

pub fn lowest_boundary(marks: [Marking?]) -> Size? {
  claim is_lowest_boundary(result, marks)

  marks.find_last_where(marking => marking?.mark == :boundary)
}

fn first_below_boundary(marks: [Marking?]) -> Size {
  if lowest_boundary(marks) is some(boundary) { boundary + 1 } else { 0 }
}

// Returns the positions of the frames that remain, in order.
pub fn remaining_frames(marks: [Marking?]) -> List<Size> {
  claim every at in result { remains(marks, at) }
  claim every at in 0..marks.size {
    if remains(marks, at) { result.has(at) }
  }

  claim every i in 0..result.size {
    every j in 0..i { result[j] < result[i] }
  }

  claim result == remaining_positions(marks)

  var remaining = List<Size>()
  for at in first_below_boundary(marks)..marks.size {
    if marks[at]?.mark != :ignored { remaining.push(at) }
  }

  remaining
}

pub fn pick_culprit(marks: [Marking?]) -> Size? {
  claim is_right_culprit(result, marks)

  pick_among(marks, remaining_frames(marks))
}

// Returns the last of these positions whose frame is owned, or else the last of them.
pub fn pick_among(marks: [Marking?], positions: [Size]) -> Size? {
  proved require every at in positions { at < marks.size }
  claim result == (owned_among(marks, positions).last() else positions.last())

  positions.last_where(at => marks[at]?.mark == :owned) else positions.last()
}

// Whether this is the lowest owned frame that remains, or else the lowest frame that remains, or
// else none.
pub spec fn is_right_culprit(culprit: Size?, marks: [Marking?]) -> Bool {
  blamed = culprit else return every at in 0..marks.size { not remains(marks, at) }
  remains(marks, blamed) and every other in 0..marks.size {
    if remains(marks, other) {
      if marks[blamed]?.mark == :owned {
        other <= blamed or marks[other]?.mark != :owned
      } else {
        other <= blamed and marks[other]?.mark != :owned
      }
    }
  }
}

// The frames of an overflow that remain, and aren't in its bottom.
pub spec fn kept_positions(marks: [Marking?]) -> [Int] {
  claim every at in 0..bottom_start(marks.size) {
    if remains(marks, at) { result.has(at) }
  }

  range_list(0, bottom_start(marks.size)).filter(at => remains(marks, at))
}

pub fn find_kept(marks: [Marking?]) -> List<Size> {
  claim result == kept_positions(marks)
  claim is_increasing(result) and every at in result { remains(marks, at) }

  above_bottom = List<Size>.filled_by(find_bottom_start(marks.size), at => Size(at))
  prove above_bottom == range_list(0, bottom_start(marks.size))
  remaining_among(marks, above_bottom)
}

pub spec fn owned_among(marks: [Marking?], positions: [Int]) -> [Int] {
  positions.filter(at => 0 <= at < marks.size and marks[at]?.mark == :owned)
}

// Returns those of these positions whose frames remain.
pub fn remaining_among(marks: [Marking?], positions: [Size]) -> List<Size> {
  proved require every at in positions { at < marks.size }
  claim result == positions.filter(at => remains(marks, at))

  first = first_below_boundary(marks)
  positions.filter(at => at >= first and marks[at]?.mark != :ignored)
}

// Whether this is the core's first owned frame, or else the lowest owned frame that's kept, or else
// the core's first frame.
pub spec fn is_loop_culprit(
  blamed: Int,
  frames: [List<Field>],
  marks: [Marking?],
  kept: [Int],
  core: [Int],
) -> Bool {
  if not owned_among(marks, core).is_empty() {
    is_first(blamed, frames, owned_among(marks, core))
  } else if owned_among(marks, kept).last() is some(lowest) {
    blamed == lowest
  } else {
    is_first(blamed, frames, core)
  }
}

pub fn pick_loop_culprit(frames: [Fields], marks: [Marking?], kept: [Size], core: [Size]) -> Size? {
  proved require frames.size == marks.size and is_increasing(core)
  proved require (every at in kept { at < marks.size }) and every at in core { at < marks.size }
  claim (result is none) == core.is_empty()
  claim if result is some(blamed) {
    is_loop_culprit(blamed, frames, marks, kept, core) and (kept.has(blamed) or core.has(blamed))
  }

  first_in_core = try first_frame(frames, core)
  first_frame(frames, core.filter(at => marks[at]?.mark == :owned))
    else kept.last_where(at => marks[at]?.mark == :owned)
    else first_in_core
}

// Whether this is the first of these frames by its fields, and the lowest of those that agree with
// it. That doesn't depend on where the chain stopped.
pub spec fn is_first(first: Int, frames: [List<Field>], positions: [Int]) -> Bool {
  positions.has(first) and every other in positions {
    frames.get(first) is some(a)
      and frames.get(other) is some(b)
      and (a < b or (a == b and other <= first))
  }
}

fn first_frame(frames: [Fields], positions: [Size]) -> Size? {
  proved require is_increasing(positions) and every at in positions { at < frames.size }
  claim if result is some(first) {
    is_first(first, frames, positions)
  } else {
    positions.is_empty()
  }

  var first = try positions.first()
  for done, at in positions {
    invariant positions[..max(done, 1)].has(first)
    invariant every other in positions[..done] {
      frames[first] < frames[other] or (frames[first] == frames[other] and other <= first)
    }

    if frames[at] <= frames[first] { first = at }
  }

  first
}
