// Folds the repeats out of a chain, so that `u w v` and `u w w v` give the same result for any
// stretches u, w and v.
//
// Deleting adjacent copies of a stretch isn't enough, because the result depends on which go
// first: "ababcbabc" shrinks to "abc" or to "abcbabc", and neither has a repeat left. But among all
// the chains that repeating and unrepeating can turn into one another, exactly one is the shortest,
// and that's the one that `fold` finds.
//
// It rests on a theorem about free bands (Green and Rees, 1952). Call the shortest start of a
// stretch that has all of its different items its *head*, and the shortest such end its *tail*.
// The stretch is equivalent to its head followed by its tail, whatever lies between them.

// Returns the positions of the items that are kept, in order. That includes the first copy of each
// item. An item that has appeared before costs a scan of the stretch that it closes.
pub fn fold<Item: Key + Copy>(items: [Item]) -> List<Size> {
  var numbers = Map<Item, Size>(), folded = Folded {}
  for position, item in items {
    folded.push(numbers.get_or_insert(item, numbers.size), position)
  }

  take folded.positions
}

// The shortest form of the items so far, which are numbered in the order that they first appeared.
type Folded {
  numbers: List<Size> = [],
  positions: List<Size> = [],
  // Scratch space with a flag for each number. They're all false between calls of `push`.
  is_in_stretch: List<Bool> = [],
}

fn Folded.push(edit self, number: Size, position: Size) {
  @numbers.push(number)
  @positions.push(position)
  if number == @is_in_stretch.size {
    @is_in_stretch.push(false)
    return
  }

  // The rest was already as short as it could be, so only the stretch that this item closes can
  // shrink.
  stretch = last_stretch(@numbers, edit @is_in_stretch)
  if stretch.head_end > stretch.tail_start { return }

  shared = overlap(@numbers[stretch.start..stretch.head_end], @numbers[stretch.tail_start..])
  @numbers.remove_range(stretch.head_end, stretch.tail_start + shared)
  @positions.remove_range(stretch.head_end, stretch.tail_start + shared)
}

// A stretch that runs to the end of the list.
data Stretch { start: Size, head_end: Size, tail_start: Size }

// Finds the longest stretch that has only the numbers that appeared since the previous copy of the
// last one. There has to be such a copy.
fn last_stretch(numbers: [Size], edit is_in_stretch: [Bool]) -> Stretch {
  var start = numbers.size - 1, tail_start = start, different = 1
  last = numbers[start]
  is_in_stretch[last] = true
  while numbers[start - 1] != last {
    start -= 1
    if not replace(edit is_in_stretch[numbers[start]], true) {
      different += 1
      tail_start = start
    }
  }

  while start > 0 and is_in_stretch[numbers[start - 1]] { start -= 1 }

  // The head ends where the last flag is cleared.
  var head_end = start
  while different > 0 {
    if replace(edit is_in_stretch[numbers[head_end]], false) { different -= 1 }
    head_end += 1
  }

  Stretch { start, head_end, tail_start }
}

// Returns how many numbers end the head and also start the tail. A tail has only one copy of its
// first number, so there's only one place where they could overlap.
fn overlap(head: [Size], tail: [Size]) -> Size {
  at = head.find_last_where(number => number == tail[0])
    else panic("a head and its tail have the same numbers")

  if tail.first_items(head.size - at) == head[at..] { head.size - at } else { 0 }
}
