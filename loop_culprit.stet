// Picks the frame to blame in an overflow that has a *core*, which is the kept copies of its loop's
// frames. A cycle has no lowest frame of its own, so the core's frames are compared by their
// fields.

import ./culprit { owned_among }
import ./fold { is_increasing }
import ./identity { Field, Fields }
import ./marks { Marking }

// Whether this is the core's first owned frame, or else the lowest owned frame that's kept, or else
// the core's first frame.
pub spec fn is_loop_culprit(
  blamed: Int,
  frames: [List<Field>],
  marks: [Marking?],
  kept: [Int],
  core: [Int],
) -> Bool {
  if not owned_among(marks, core).is_empty() {
    is_first(blamed, frames, owned_among(marks, core))
  } else if owned_among(marks, kept).last() is some(lowest) {
    blamed == lowest
  } else {
    is_first(blamed, frames, core)
  }
}

pub fn pick_loop_culprit(frames: [Fields], marks: [Marking?], kept: [Size], core: [Size]) -> Size {
  proved require frames.size == marks.size and is_increasing(core) and not core.is_empty()
  proved require (every at in kept { at < marks.size }) and every at in core { at < marks.size }
  claim is_loop_culprit(result, frames, marks, kept, core)
  claim kept.has(result) or core.has(result)

  owned_in_core = core.filter(at => marks[at]?.mark == :owned)
  if not owned_in_core.is_empty() { return find_first(frames, owned_in_core) }
  kept.last_where(at => marks[at]?.mark == :owned) else find_first(frames, core)
}

// Whether this is the first of these frames by its fields, and the lowest of those that agree with
// it. That doesn't depend on where the chain stopped.
pub spec fn is_first(first: Int, frames: [List<Field>], positions: [Int]) -> Bool {
  positions.has(first) and every other in positions {
    frames.get(first) is some(a)
      and frames.get(other) is some(b)
      and (a < b or (a == b and other <= first))
  }
}

fn find_first(frames: [Fields], positions: [Size]) -> Size {
  proved require is_increasing(positions) and every at in positions { at < frames.size }
  proved require not positions.is_empty()
  claim is_first(result, frames, positions)

  var first = positions[0]
  for done, at in positions {
    invariant positions[..max(done, 1)].has(first)
    invariant every other in positions[..done] {
      frames[first] < frames[other] or (frames[first] == frames[other] and other <= first)
    }

    if frames[at] <= frames[first] { first = at }
  }

  first
}
