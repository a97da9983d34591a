// The lemmas behind `fold`'s claims.

part of fold

// When a letter is added to a folded word, only the stretch that it closes can shrink.
proof fn only_the_stretch_shrinks(earlier: [Size], letter: Size, found: Stretch) {
  spec word = earlier + [letter]

  require is_last_stretch(found, word), is_folded(earlier)

  spec head = word[found.start..found.head_end]
  spec tail = word[found.tail_start..]
  claim plain_fold(word) == word[..found.start] + joined(head, tail)
  claim plain_fold(word) == joined(word[..found.head_end], tail)
  claim if found.head_end > found.tail_start { is_folded(word) }

  before = word[..found.start]
  stretch = word[found.start..]
  stretch_is_folded(earlier, found.start, found.head_end)
  stretch_is_folded(earlier, found.tail_start, earlier.size)
  new_letter_stays(earlier[found.tail_start..], letter)
  prove tail == earlier[found.tail_start..] + [letter]
  ends_stay(stretch, head.size, found.tail_start - found.start)
  folded = plain_fold(stretch)
  prove folded == joined(head, tail)

  fold_a_stretch([], stretch, [])
  stretch_is_folded(earlier, 0, found.head_end)
  prove before + head == earlier[..found.head_end]
  prove head + folded[head.size..] == folded
  stays_folded(before, head, folded[head.size..])
  fold_a_stretch(before, stretch, [])
  only_the_end_overlaps(word[..found.head_end], tail, found.start)
  if found.head_end > found.tail_start {
    only_one_overlap(head, tail, found.tail_start - found.start)
  }
}

// Two folded words that share a middle make a folded word, if the first has a letter just before
// the middle that the second lacks, and the middle has all of the second's letters.
proof fn stays_folded(before: [Size], middle: [Size], after: [Size]) {
  require is_folded(before + middle), is_folded(middle + after)
  require before.is_empty() or not middle.has(before[before.size - 1])
  require every letter in after { middle.has(letter) }
  claim is_folded(before + middle + after)
  decreases before.size

  if before.is_empty() { return }
  word = before + middle
  end = head_end(word)
  start = tail_start(word)
  stretch_is_folded(word, 0, end)
  stretch_is_folded(word, start, word.size)
  ends_stay(word, end, start)

  stays_folded(before[start + 1..], middle, after)
  folded_tail_is(word + after, start)
  prove folded_tail(word + after) == word[start..] + after
  head_ignores_known_letters(word, after)
  joined_to_longer_tail(word[..end], word[start..], after)
}

// A head and a tail that are folded already stay as they are.
proof fn ends_stay(word: [Size], end: Int, start: Int) {
  require is_head_end(word, end), is_folded(word[..end])
  require is_tail_start(word, start), is_folded(word[start..])
  claim folded_head(word) == word[..end], folded_tail(word) == word[start..]

  stretch_is_folded(word[..end], 0, end - 1)
  folded_head_is(word, end)
  stretch_is_folded(word[start..], 1, word.size - start)
  folded_tail_is(word, start)
}

// An overlap ends with the head's last letter, so it can't reach past the tail's first copy of it.
proof fn joined_to_longer_tail(head: [Size], tail: [Size], more: [Size]) {
  require if head.last() is some(last) { tail.has(last) and not head[..head.size - 1].has(last) }
  claim joined(head, tail + more) == joined(head, tail) + more
  decreases head.size

  if not head.is_prefix_of(tail) { joined_to_longer_tail(head[1..], tail, more) }
}

// An overlap can only start at the head's last copy of the tail's first letter.
proof fn only_one_overlap(head: [Size], tail: [Size], at: Int) {
  require tail.size > 0, not tail[1..].has(tail[0])
  require 0 <= at < head.size, head[at] == tail[0], not head[at + 1..].has(tail[0])
  claim joined(head, tail)
    == if head[at..].is_prefix_of(tail) { head[..at] + tail } else { head + tail }
  decreases at

  if at > 0 { only_one_overlap(head[1..], tail, at - 1) }
}

// An overlap can't be longer than the tail, or have a letter that the tail lacks.
proof fn only_the_end_overlaps(head: [Size], tail: [Size], from: Int) {
  require 0 <= from <= head.size
  require from == 0 or head.size - from >= tail.size or not tail.has(head[from - 1])
  claim joined(head, tail) == head[..from] + joined(head[from..], tail)
  decreases from

  if from > 0 { only_the_end_overlaps(head[1..], tail, from - 1) }
}
