// Finds the loop in an overflow's chain. A *loop frame* has a copy in all three of the chain's
// parts, or else is in a cycle that the chain opens with, whose turns may be too long for each
// part.

import ./fold { is_increasing }
import ./identity { Field, Fields }
import ./prefixes { find_longest_prefixes }
import ./thirds { bottom_start, find_bottom_start, find_middle_start, middle_start }

// The copies of loop frames that count: those in the middle, and for an opening cycle those in the
// top too. Such a cycle has every frame above the bottom. It's empty if there's no loop.
pub spec fn loop_copies(frames: [List<Field>]) -> [Int] {
  middle = range_list(middle_start(frames.size), bottom_start(frames.size))
  copies = middle.filter(at => is_in_top_and_bottom(frames, at))
  if copies.size < middle.size and opens_with_a_cycle(frames) {
    return range_list(0, bottom_start(frames.size))
  }

  if 2 * copies.size > middle.size { copies } else { [] }
}

// Whether the chain repeats one stretch from its first frame on, for at least two whole turns, and
// at least through the bottom's first frame.
pub spec fn opens_with_a_cycle(frames: [List<Field>]) -> Bool {
  bottom = bottom_start(frames.size)
  any turn in 1..frames.size { repeats_up_to(frames, turn, max(2 * turn, bottom + 1)) }
}

// Whether each frame before `end` is in the first turn, or agrees with the one a turn above it.
pub spec fn repeats_up_to(frames: [List<Field>], turn: Int, end: Int) -> Bool {
  0 < turn <= end <= frames.size and every at in turn..end { frames[at] == frames[at - turn] }
}

pub spec fn is_in_top_and_bottom(frames: [List<Field>], at: Int) -> Bool {
  frames.get(at) is some(frame)
    and frames[..middle_start(frames.size)].has(frame)
    and frames[bottom_start(frames.size)..].has(frame)
}

// Those of the positions whose frames agree with one of the wanted ones.
pub spec fn copies_among(frames: [List<Field>], positions: [Int], wanted: [Int]) -> [Int] {
  positions.filter(at => any other in wanted { frames.get(other) == frames.get(at) })
}

// Whether this lists the lowest copy of each frame at these positions, in order.
pub spec fn are_lowest_copies(listed: [Size], frames: [List<Field>], positions: [Int]) -> Bool {
  is_increasing(listed)
    and (every at in listed {
      positions.has(at)
        and every other in positions { other <= at or frames.get(other) != frames.get(at) }
    })
    and every at in positions {
      any lowest in listed { frames.get(lowest) == frames.get(at) }
    }
}

// There are two ways to have a loop. An opening cycle only counts if the frames of all three parts
// leave a gap in the middle, since those may then be just a part of its turn.
pub fn find_loop_copies(frames: [Fields]) -> List<Size> {
  claim result == loop_copies(frames)
  claim is_increasing(result) and every at in result { at < bottom_start(frames.size) }

  middle_size = find_bottom_start(frames.size) - find_middle_start(frames.size)
  in_all_parts = find_copies_in_all_parts(frames)
  if in_all_parts.size < middle_size and find_opening_turn(frames) is some(turn) {
    find_cycle_copies(frames, turn)
  } else if 2 * in_all_parts.size > middle_size {
    in_all_parts
  } else {
    []
  }
}

// Returns the positions in the middle whose frames also have a copy in the top and in the bottom.
fn find_copies_in_all_parts(frames: [Fields]) -> List<Size> {
  spec middle = range_list(middle_start(frames.size), bottom_start(frames.size))
  claim result == middle.filter(at => is_in_top_and_bottom(frames, at))

  start = find_middle_start(frames.size)
  end = find_bottom_start(frames.size)
  top = Set.of(frames[..start])
  bottom = Set.of(frames[end..])

  var copies = List<Size>()
  for at in start..end {
    invariant copies == range_list(start, at).filter(done => is_in_top_and_bottom(frames, done))

    if top.has(frames[at]) and bottom.has(frames[at]) { copies.push(at) }
  }

  copies
}

// Returns how many frames are in a turn of the cycle that the chain opens with, if there is one.
// Every length of turn is tried, since the shortest that reaches the bottom may not come twice.
fn find_opening_turn(frames: [Fields]) -> Size? {
  claim (result is not none) == opens_with_a_cycle(frames)
  claim if result is some(turn) { repeats_up_to(frames, turn, bottom_start(frames.size) + 1) }

  prefixes = find_longest_prefixes(frames)
  for turn in 1..frames.size {
    // With turns of this length, the chain goes round from its first frame to just before this one.
    cycle_end = turn + prefixes[turn]
    has_two_turns = cycle_end >= 2 * turn
    reaches_bottom = cycle_end > find_bottom_start(frames.size)
    if has_two_turns and reaches_bottom { return turn }
  }

  none
}

// Returns the copies of an opening cycle's frames in the top and the middle. The cycle runs from
// the first frame into the bottom with nothing else in it, so that's every position there.
fn find_cycle_copies(frames: [Fields], turn: Size) -> List<Size> {
  proved require repeats_up_to(frames, turn, bottom_start(frames.size) + 1)
  claim result == range_list(0, bottom_start(frames.size))
  claim every at in result { frames[..turn].has(frames[at]) } by {
    a_cycle_has_only_its_first_turn(frames, turn, at)
  }

  List<Size>.filled_by(find_bottom_start(frames.size), at => Size(at))
}

proof fn a_cycle_has_only_its_first_turn(frames: [List<Field>], turn: Int, at: Int) {
  require repeats_up_to(frames, turn, bottom_start(frames.size) + 1)
  require 0 <= at < bottom_start(frames.size)
  claim frames[..turn].has(frames[at])
  decreases at

  if at >= turn { a_cycle_has_only_its_first_turn(frames, turn, at - turn) }
}

pub fn find_lowest_copies(frames: [Fields], positions: [Size]) -> List<Size> {
  proved require is_increasing(positions) and every at in positions { at < frames.size }
  claim are_lowest_copies(result, frames, positions)
  claim every at in result { at < frames.size }

  var seen = Set<Fields>(), upward = List<Size>()
  for left, at in reverse positions {
    invariant every frame in seen {
      any done in upward { frames[done] == frame }
    }

    invariant every i in left..positions.size { seen.has(frames[positions[i]]) }
    invariant every done in upward { positions[left..].has(done) }
    invariant every done in upward {
      every other in positions { other <= done or frames[other] != frames[done] }
    }

    invariant every j in 0..upward.size {
      every i in 0..j { upward[i] > upward[j] }
    }

    if seen.add(frames[at]) { upward.push(at) }
  }

  upward.reversed()
}

pub fn find_copies_among(frames: [Fields], positions: [Size], wanted: [Size]) -> List<Size> {
  proved require every at in positions { at < frames.size }
  proved require every at in wanted { at < frames.size }
  claim result == copies_among(frames, positions, wanted)
  claim every at in result { positions.has(at) }
  claim if is_increasing(positions) { is_increasing(result) }

  var set = Set<Fields>()
  for done, at in wanted {
    invariant every other in wanted[..done] { set.has(frames[other]) }
    invariant every frame in set {
      any other in wanted { frames[other] == frame }
    }

    set.add(frames[at])
  }

  positions.filter(at => set.has(frames[at]))
}
