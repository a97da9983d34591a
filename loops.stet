// Finds the loop in an overflow's chain. Its first third is the *top*, as many frames at its end
// are the *bottom*, and the rest is the *middle*. A *loop frame* has a copy in all three parts.

import ./identity { Fields }

pub fn middle_start(size: Size) -> Size { size / 3 }

pub fn bottom_start(size: Size) -> Size { size - size / 3 }

// Returns the positions of the middle copies of loop frames, in order, or nothing if they don't
// fill more than half of the middle.
pub fn find_loop_copies(frames: [Fields]) -> List<Size> {
  start = middle_start(frames.size)
  end = bottom_start(frames.size)
  top = Set.of(frames[..start])
  bottom = Set.of(frames[end..])

  var copies = List<Size>()
  for at in start..end {
    if top.has(frames[at]) and bottom.has(frames[at]) { copies.push(at) }
  }

  if 2 * copies.size > end - start { copies } else { [] }
}

// Of the frames at these positions, which are in order, keeps the lowest copy of each.
pub fn lowest_copies(frames: [Fields], positions: [Size]) -> List<Size> {
  var seen = Set<Fields>(), upward = List<Size>()
  for at in reverse positions {
    if seen.add(frames[at]) { upward.push(at) }
  }

  upward.reversed()
}

// The different frames at these positions.
pub fn frame_set(frames: [Fields], positions: [Size]) -> Set<Fields> {
  var set = Set<Fields>()
  for at in positions { set.add(frames[at]) }
  set
}
