// Picks the frame to blame in an overflow that has a *core*, which is the kept copies of its loop's
// frames. A cycle has no lowest frame of its own, so the core's frames are compared by their
// fields.

import ./culprit { owned_among }
import ./fold { is_increasing }
import ./identity { Field, Fields }
import ./marks { Marking }

// Whether this is the core's first owned frame, or else the lowest owned frame that's kept, or else
// the core's first frame.
pub spec fn is_loop_culprit(
  blamed: Int,
  frames: [List<Field>],
  marks: [Marking?],
  kept: [Int],
  core: [Int],
) -> Bool {
  if not owned_among(marks, core).is_empty() {
    is_first(blamed, frames, owned_among(marks, core))
  } else if owned_among(marks, kept).last() is some(lowest) {
    blamed == lowest
  } else {
    is_first(blamed, frames, core)
  }
}

pub fn pick_loop_culprit(frames: [Fields], marks: [Marking?], kept: [Size], core: [Size]) -> Size? {
  proved require frames.size == marks.size and is_increasing(core)
  proved require (every at in kept { at < marks.size }) and every at in core { at < marks.size }
  claim (result is none) == core.is_empty()
  claim if result is some(blamed) {
    is_loop_culprit(blamed, frames, marks, kept, core) and (kept.has(blamed) or core.has(blamed))
  }

  first_in_core = try find_first(frames, core)
  find_first(frames, core.filter(at => marks[at]?.mark == :owned))
    else kept.last_where(at => marks[at]?.mark == :owned)
    else first_in_core
}

// Whether this is the first of these frames by its fields, and the lowest of those that agree with
// it. That doesn't depend on where the chain stopped.
pub spec fn is_first(first: Int, frames: [List<Field>], positions: [Int]) -> Bool {
  positions.has(first) and every other in positions {
    frames.get(first) is some(a)
      and frames.get(other) is some(b)
      and (a < b or (a == b and other <= first))
  }
}

fn find_first(frames: [Fields], positions: [Size]) -> Size? {
  proved require is_increasing(positions) and every at in positions { at < frames.size }
  claim if result is some(first) {
    is_first(first, frames, positions)
  } else {
    positions.is_empty()
  }

  var first = try positions.first()
  for done, at in positions {
    invariant positions[..max(done, 1)].has(first)
    invariant every other in positions[..done] {
      frames[first] < frames[other] or (frames[first] == frames[other] and other <= first)
    }

    if frames[at] <= frames[first] { first = at }
  }

  first
}
