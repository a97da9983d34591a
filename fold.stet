// Folds the repeats out of a chain, so that `u w v` and `u w w v` give the same result for any
// stretches u, w and v.
//
// Deleting adjacent copies of a stretch isn't enough, because the result depends on which go
// first: "ababcbabc" shrinks to "abc" or to "abcbabc", and neither has a repeat left. But among all
// the chains that repeating and unrepeating can turn into one another, exactly one is the shortest,
// and that's the one that `fold` finds.
//
// It rests on a theorem about free bands (Green and Rees, 1952). Call the shortest start of a
// stretch that has all of its different items its *head*, and the shortest such end its *tail*.
// The stretch is equivalent to its head followed by its tail, whatever lies between them.
// An item that comes back *closes* the longest stretch that ends with it, and has only the items
// that appeared since its previous copy.

part proofs/fold, proofs/stretches

import ./repeats {
  fold_a_stretch, folded_head, folded_head_is, folded_tail, folded_tail_is, folding_is_shortest,
  has_same_letters, head_end, head_ignores_known_letters, is_folded, is_head_end, is_tail_start,
  joined, new_letter_stays, plain_fold, renaming_changes_nothing, stretch_is_folded, tail_start,
}

// Returns the positions of the items that are left, in order. That includes the first copy of each
// item. An item that comes back costs a few passes back to its previous copy, so each different
// item costs a few passes over the list in all.
pub fn fold<Item: Key + Copy>(items: [Item]) -> List<Size> {
  claim every position in result { position < items.size }
  claim is_increasing(result)
  claim result.map(position => items[position]) == plain_fold(items)

  var numbers = Map<Item, Size>(), folded = Folded {}
  for position, item in items {
    invariant folded.pushed.size == position and folded.is_in_stretch.size == numbers.size
    invariant every number, entry in numbers.entry_list() { entry.value == number }
    invariant every at in 0..position { numbers.get(items[at]) == folded.pushed[at] }

    folded.push(numbers.get_or_insert(item, numbers.size), position)
  }

  proof renaming_changes_nothing(items, folded.pushed, folded.positions)
  take folded.positions
}

pub spec fn is_increasing(positions: [Size]) -> Bool {
  every j in 0..positions.size {
    every i in 0..j { positions[i] < positions[j] }
  }
}

// The shortest form of the items so far, which are numbered in the order that they first appeared.
type Folded {
  numbers: List<Size> = [],
  positions: List<Size> = [],
  // Scratch space with a flag for each number. They're all false between calls of `push`.
  is_in_stretch: List<Bool> = [],
  // For each number, where the head ends in the stretch that its next copy would close. A head can
  // be most of the list, even with few different numbers, so it's too slow to search for that.
  head_ends: List<Size> = [],
  // A new number ends the head of every stretch. That's stored once, and overrides earlier ends.
  newest_end: Size = 0,
  // Every number so far, with its repeats.
  pushed: ProofOnly<List<Size>> = proof_only([]),
}
  claim @numbers == plain_fold(@pushed)
  claim @positions.size == @numbers.size
  claim every i, position in @positions {
    position < @pushed.size and @pushed[position] == @numbers[i]
  }
  claim is_increasing(@positions)
  claim every number in @pushed { number < @is_in_stretch.size }
  claim every number, flag in @is_in_stretch { @pushed.has(number) and not flag }
  claim @head_ends.size == @is_in_stretch.size
  claim are_head_ends(@head_ends, @newest_end, @numbers)

fn Folded.push(edit self, number: Size, position: Size) {
  proved require number <= @is_in_stretch.size and position == @pushed.size
  claim @pushed == old @pushed + [number]
  claim @is_in_stretch.size == max(old @is_in_stretch.size, number + 1)

  spec before = @numbers
  proof {
    fold_a_stretch([], @pushed, [])
    fold_a_stretch([], @pushed, [number])
  }

  @pushed = proof_only(@pushed + [number])
  @numbers.push(number)
  @positions.push(position)
  if number == @is_in_stretch.size {
    proof {
      new_letter_stays(before, number)
      new_number_ends_every_head(before, number, @head_ends, @newest_end)
    }

    @is_in_stretch.push(false)
    @head_ends.push(@numbers.size)
    @newest_end = @numbers.size
    return
  }

  // The rest was already as short as it could be, so only the stretch that this closes can shrink.
  head_end = max(@head_ends[number], @newest_end)
  prove @numbers[..before.size] == before
  tail_start = find_tail_start(@numbers, edit @is_in_stretch)
  tail_size = @numbers.size - tail_start
  spec closed = Stretch { start: stretch_of(before, number).start, head_end, tail_start }
  proof {
    the_stretch_is_found(before, number, @head_ends, @newest_end, closed)
    only_the_stretch_shrinks(before, number, closed)
  }

  if head_end <= tail_start {
    shared = overlap(@numbers[..head_end], @numbers[tail_start..])
    @numbers.remove_range(head_end, tail_start + shared)
    @positions.remove_range(head_end, tail_start + shared)
  }

  proof closing_a_stretch(before, number, closed, @numbers)

  tail = @numbers.last_items(tail_size)
  store_head_ends(edit @head_ends, tail, head_end, @numbers.size)
  proof head_ends_are_kept(before, @numbers, closed, tail, old @head_ends, @head_ends, @newest_end)
}

// A tail's first number would close the same stretch again. Its others would close shorter ones,
// which have only one copy of the last number, so their heads end where the tail does.
fn store_head_ends(edit head_ends: [Size], tail: [Size], head_end: Size, tail_end: Size) {
  proved require tail.size > 0 and every number in tail { number < head_ends.size }
  claim are_replaced(old head_ends, head_ends, tail, head_end, tail_end)

  for number in tail { head_ends[number] = tail_end }
  head_ends[tail[0]] = head_end
}

// Finds the shortest end of the list that has every number since the previous copy of the last one.
fn find_tail_start(numbers: [Size], edit is_in_stretch: [Bool]) -> Size {
  proved require numbers.size > 0 and numbers[..numbers.size - 1].has(numbers[numbers.size - 1])
  proved require every number in numbers { number < is_in_stretch.size }
  proved require every flag in is_in_stretch { not flag }
  spec between = age(numbers[..numbers.size - 1], numbers[numbers.size - 1])
  spec after_copy = numbers.size - 1 - between
  claim is_tail_start(numbers[after_copy..], result - after_copy)
  claim every flag in is_in_stretch { not flag }

  var start = numbers.size - 1, tail_start = start
  last = numbers[start]
  is_in_stretch[last] = true
  while numbers[start - 1] != last {
    invariant every number, flag in is_in_stretch { flag == numbers[start..].has(number) }

    start -= 1
    if not replace(edit is_in_stretch[numbers[start]], true) { tail_start = start }
  }

  for number in numbers[tail_start..] { is_in_stretch[number] = false }
  tail_start
}

// Returns how many numbers end the head and also start the tail. A tail has only one copy of its
// first number, so there's only one place where they could overlap.
fn overlap(head: [Size], tail: [Size]) -> Size {
  proved require tail.size > 0 and not tail[1..].has(tail[0])
  claim result <= tail.size and joined(head, tail) == head + tail[result..]

  end = head.last_items(tail.size)
  at = end.find_last_where(number => number == tail[0]) else return 0
  proof only_one_overlap(head, tail, head.size - end.size + at)
  if tail.first_items(end.size - at) == end[at..] { end.size - at } else { 0 }
}
