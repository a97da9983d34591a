// Folds the repeats out of a chain, so that `u w v` and `u w w v` give the same result for any
// stretches u, w and v.
//
// Deleting adjacent copies of a stretch isn't enough, because the result depends on which go
// first: "ababcbabc" shrinks to "abc" or to "abcbabc", and neither has a repeat left. But among all
// the chains that repeating and unrepeating can turn into one another, exactly one is the shortest,
// and that's the one that `fold` finds.
//
// It rests on a theorem about free bands (Green and Rees, 1952). Call the shortest start of a
// stretch that has all of its different items its *head*, and the shortest such end its *tail*.
// The stretch is equivalent to its head followed by its tail, whatever lies between them.

part proofs/fold

import cost

import ./repeats {
  fold_a_stretch, folded_head, folded_head_is, folded_tail, folded_tail_is, folding_is_shortest,
  has_same_letters, head_end, head_ignores_known_letters, is_folded, is_head_end, is_tail_start,
  joined, new_letter_stays, plain_fold, renaming_changes_nothing, stretch_is_folded, tail_start,
}

// Returns the positions of the items that are kept, in order. That includes the first copy of each
// item. An item that has appeared before costs a scan of the stretch that it closes.
pub fn fold(items: [Text]) -> List<Size> {
  claim every position in result { position < items.size }
  claim is_increasing(result)
  claim result.map(position => items[position]) == plain_fold(items)

  // If there are few different items, no arrangement of them makes the work outgrow the list.
  claim cost.steps() <= 8 * items.size * different(items).size + items.sum(item => item.size)

  var numbers = Map<Text, Size>(), folded = Folded {}
  for position, item in items {
    invariant folded.pushed.size == position and folded.is_in_stretch.size == numbers.size
    invariant every number, entry in numbers.entry_list() { entry.value == number }
    invariant every at in 0..position { numbers.get(items[at]) == folded.pushed[at] }

    folded.push(numbers.get_or_insert(item, numbers.size), position)
  }

  proof renaming_changes_nothing(items, folded.pushed, folded.positions)
  take folded.positions
}

// One copy of each item.
spec fn different(items: [Text]) -> [Text] {
  claim has_same_letters(result, items) and result.all_distinct(item => item)

  last = items.last() else return []
  rest = items[..items.size - 1]
  if rest.has(last) { different(rest) } else { different(rest) + [last] }
}

pub spec fn is_increasing(positions: [Size]) -> Bool {
  every j in 0..positions.size {
    every i in 0..j { positions[i] < positions[j] }
  }
}

// The shortest form of the items so far, which are numbered in the order that they first appeared.
type Folded {
  numbers: List<Size> = [],
  positions: List<Size> = [],
  // Scratch space with a flag for each number. They're all false between calls of `push`.
  is_in_stretch: List<Bool> = [],
  // Every number so far, with its repeats.
  pushed: ProofOnly<List<Size>> = proof_only([]),
}
  claim @numbers == plain_fold(@pushed)
  claim @positions.size == @numbers.size
  claim every i, position in @positions {
    position < @pushed.size and @pushed[position] == @numbers[i]
  }
  claim is_increasing(@positions)
  claim every number in @pushed { number < @is_in_stretch.size }
  claim every number, flag in @is_in_stretch { @pushed.has(number) and not flag }

fn Folded.push(edit self, number: Size, position: Size) {
  proved require number <= @is_in_stretch.size and position == @pushed.size
  claim @pushed == old @pushed + [number]
  claim @is_in_stretch.size == max(old @is_in_stretch.size, number + 1)

  proof {
    fold_a_stretch([], @pushed, [])
    fold_a_stretch([], @pushed, [number])
  }

  @pushed = proof_only(@pushed + [number])
  @numbers.push(number)
  @positions.push(position)
  if number == @is_in_stretch.size {
    proof new_letter_stays(old @numbers, number)
    @is_in_stretch.push(false)
    return
  }

  // The rest was already as short as it could be, so only the stretch that this item closes can
  // shrink.
  stretch = last_stretch(@numbers, edit @is_in_stretch)
  proof only_the_stretch_shrinks(@numbers, stretch)
  if stretch.head_end > stretch.tail_start {
    proof only_one_overlap(
      @numbers[stretch.start..stretch.head_end],
      @numbers[stretch.tail_start..],
      stretch.tail_start - stretch.start,
    )
    return
  }

  shared = overlap(@numbers[stretch.start..stretch.head_end], @numbers[stretch.tail_start..])
  @numbers.remove_range(stretch.head_end, stretch.tail_start + shared)
  @positions.remove_range(stretch.head_end, stretch.tail_start + shared)
}

// A stretch that runs to the end of the list.
data Stretch { start: Size, head_end: Size, tail_start: Size }

// Whether the stretch is as long as it can be with its numbers, and its head and tail are right.
// Its head ends before the last number, and its tail has only one copy of that.
spec fn is_last_stretch(stretch: Stretch, numbers: [Size]) -> Bool {
  start = stretch.start
  start < stretch.head_end < numbers.size
    and (start == 0 or not numbers[start..].has(numbers[start - 1]))
    and is_head_end(numbers[start..], stretch.head_end - start)
    and is_tail_start(numbers[start..], stretch.tail_start - start)
    and not numbers[stretch.tail_start..numbers.size - 1].has(numbers[numbers.size - 1])
}

// Finds the longest stretch that has only the numbers that appeared since the previous copy of the
// last one. There has to be such a copy.
fn last_stretch(numbers: [Size], edit is_in_stretch: [Bool]) -> Stretch {
  proved require numbers.size > 0 and numbers[..numbers.size - 1].has(numbers[numbers.size - 1])
  proved require every number in numbers { number < is_in_stretch.size }
  proved require every flag in is_in_stretch { not flag }
  claim is_last_stretch(result, numbers)
  claim every flag in is_in_stretch { not flag }

  var start = numbers.size - 1, tail_start = start, different = 1
  last = numbers[start]
  is_in_stretch[last] = true
  while numbers[start - 1] != last {
    invariant 0 < start <= tail_start < numbers.size
    invariant numbers[..start].has(last) and not numbers[start..numbers.size - 1].has(last)
    invariant every number, flag in is_in_stretch { flag == numbers[start..].has(number) }
    invariant different == is_in_stretch.count(flag => flag)
    invariant is_tail_start(numbers[start..], tail_start - start)

    start -= 1
    if not replace(edit is_in_stretch[numbers[start]], true) {
      different += 1
      tail_start = start
    }
  }

  while start > 0 and is_in_stretch[numbers[start - 1]] {
    invariant 0 <= start <= tail_start
    invariant numbers[max(start - 1, 0)..numbers.size - 1].has(last)
    invariant every number, flag in is_in_stretch { flag == numbers[start..].has(number) }
    invariant is_tail_start(numbers[start..], tail_start - start)

    start -= 1
  }

  // The head ends where the last flag is cleared.
  var head_end = start
  while different > 0 {
    invariant start <= head_end < numbers.size
    invariant every number, flag in is_in_stretch {
      flag == (numbers[start..].has(number) and not numbers[start..head_end].has(number))
    }

    invariant different == is_in_stretch.count(flag => flag)
    invariant different > 0 or is_head_end(numbers[start..], head_end - start)

    if replace(edit is_in_stretch[numbers[head_end]], false) { different -= 1 }
    head_end += 1
  }

  Stretch { start, head_end, tail_start }
}

// Returns how many numbers end the head and also start the tail. A tail has only one copy of its
// first number, so there's only one place where they could overlap.
fn overlap(head: [Size], tail: [Size]) -> Size {
  proved require tail.size > 0 and head.has(tail[0]) and not tail[1..].has(tail[0])
  claim result <= tail.size and joined(head, tail) == head + tail[result..]

  at = head.find_last_where(number => number == tail[0]) else never
  proof only_one_overlap(head, tail, at)
  if tail.first_items(head.size - at) == head[at..] { head.size - at } else { 0 }
}
