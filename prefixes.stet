// Finds how far the start of a list comes again at each of its positions, which is how loops.stet
// finds the cycle that a chain opens with. This is the Z algorithm.

// Whether the `size` items from this position on are the list's first ones.
pub spec fn has_prefix_at<Item: Exact>(items: [Item], at: Int, size: Int) -> Bool {
  0 <= at <= at + size <= items.size and every i in at..at + size { items[i] == items[i - at] }
}

pub spec fn is_longest_prefix_at<Item: Exact>(items: [Item], at: Int, size: Int) -> Bool {
  has_prefix_at(items, at, size) and (at + size == items.size or items[at + size] != items[size])
}

// Returns the size of the longest prefix that comes again at each position. Comparing afresh at
// each would take time that grows with the square of the length, as in `a a a … b`.
pub fn find_longest_prefixes<Item: Equal>(items: [Item]) -> List<Size> {
  claim result.size == items.size
  claim every at, size in result { is_longest_prefix_at(items, at, size) }

  // Of the prefixes that came again so far, the one at `start..end` reaches furthest.
  var sizes = List<Size>.filled(items.size, items.size), start = 0, end = 0
  spec var steps = 0
  for at in 1..items.size {
    invariant start < at and has_prefix_at(items, start, end - start)
    invariant every done, size in sizes.first_items(at) { is_longest_prefix_at(items, done, size) }
    invariant steps <= end

    // Up to `end`, the items from here on are a copy of those at an earlier position.
    var size = if at < end { min(sizes[at - start], end - at) } else { 0 }

    // They equal that copy.
    prove every i in at..at + size { items[i] == items[i - start] }

    // And the size that was found for the copy shows that it equals the start.
    prove every i in at..at + size { items[i - start] == items[i - at] }
    while at + size < items.size and items[at + size] == items[size] {
      size += 1
      spec steps += 1
    }

    sizes[at] = size
    if at + size > end {
      start = at
      end = at + size
    }
  }

  // The inner loop takes no more steps in all than there are items, in any arrangement.
  prove steps <= items.size
  sizes
}
