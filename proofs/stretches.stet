// The lemmas that show that `Folded` knows where the head of each stretch ends.

part of fold

// A stretch that runs to the end of a word.
spec data Stretch { start: Int, head_end: Int, tail_start: Int }

// Whether the stretch is as long as it can be with its letters, and its head and tail are right.
spec fn is_stretch(stretch: Stretch, word: [Int]) -> Bool {
  start = stretch.start
  0 <= start < word.size
    and (start == 0 or not word[start..].has(word[start - 1]))
    and is_head_end(word[start..], stretch.head_end - start)
    and is_tail_start(word[start..], stretch.tail_start - start)
}

// Whether it's the stretch that the last letter closes. Its head ends before that letter, and its
// tail has only one copy of it.
spec fn is_last_stretch(stretch: Stretch, word: [Int]) -> Bool {
  is_stretch(stretch, word)
    and stretch.head_end < word.size
    and not word[stretch.tail_start..word.size - 1].has(word[word.size - 1])
}

// Whether each stretch's head ends where it's stored, under the first letter of its tail.
spec fn are_head_ends(head_ends: [Int], newest_end: Int, word: [Int]) -> Bool {
  opaque
  every stretch: Stretch {
    if is_stretch(stretch, word) { is_stored(stretch, head_ends, newest_end, word) }
  }
}

spec fn is_stored(stretch: Stretch, head_ends: [Int], newest_end: Int, word: [Int]) -> Bool {
  word.get(stretch.tail_start) is some(letter)
    and head_ends.get(letter) is some(end)
    and stretch.head_end == max(end, newest_end)
}

// How many letters follow the last copy of this one.
spec fn age(word: [Int], letter: Int) -> Int {
  claim 0 <= result <= word.size and not word[word.size - result..].has(letter)
  claim result == word.size or word[word.size - 1 - result] == letter

  last = word.last() else return 0
  if last == letter { 0 } else { 1 + age(word[..word.size - 1], letter) }
}

// The stretch that another copy of this letter would close.
spec fn stretch_of(word: [Int], letter: Int) -> Stretch {
  opaque

  require word.has(letter)
  claim is_stretch(result, word) and word[result.tail_start] == letter
  claim result.tail_start == word.size - 1 - age(word, letter)

  last_copy = word.size - 1 - age(word, letter)
  start = widened(word, last_copy)
  Stretch { start, head_end: start + head_end(word[start..]), tail_start: last_copy }
}

// Where the longest end of a word starts, of those that have only the letters from here on.
spec fn widened(word: [Int], from: Int) -> Int {
  require 0 <= from < word.size
  claim 0 <= result <= from and (result == 0 or not word[result..].has(word[result - 1]))
  claim every letter in word[result..] { word[from..].has(letter) }
  decreases from

  if from > 0 and word[from..].has(word[from - 1]) { widened(word, from - 1) } else { from }
}

proof fn look_up(stretch: Stretch, head_ends: [Int], newest_end: Int, word: [Int]) {
  require are_head_ends(head_ends, newest_end, word), is_stretch(stretch, word)
  claim is_stored(stretch, head_ends, newest_end, word)
}

// A new letter is the last of every stretch's letters to appear.
proof fn new_number_ends_every_head(word: [Int], number: Int, head_ends: [Int], newest_end: Int) {
  require are_head_ends(head_ends, newest_end, word), number == head_ends.size
  require (every known in word { 0 <= known < number }),
    every known in 0..number { word.has(known) }
  claim are_head_ends(head_ends + [word.size + 1], word.size + 1, word + [number])

  prove every known in 0..number { head_ends[known] <= word.size } by {
    look_up(stretch_of(word, known), head_ends, newest_end, word)
  }

  unfold are_head_ends(head_ends + [word.size + 1], word.size + 1, word + [number])
}

// The stored head end and the tail that was searched for belong to the same stretch.
proof fn the_stretch_is_found(
  word: [Int],
  letter: Int,
  head_ends: [Int],
  newest_end: Int,
  found: Stretch,
) {
  require word.has(letter), 0 <= letter < head_ends.size, are_head_ends(head_ends, newest_end, word)
  require found.start == stretch_of(word, letter).start
  require found.head_end == max(head_ends[letter], newest_end)

  spec after_copy = word.size - age(word, letter)

  require is_tail_start((word + [letter])[after_copy..], found.tail_start - after_copy)

  claim is_last_stretch(found, word + [letter])

  longer = word + [letter]
  prove is_tail_start(longer[found.start..], found.tail_start - found.start)
}

// Whether two words only differ after a stretch's head, where the second ends with this tail.
spec fn has_new_tail(before: [Int], after: [Int], closed: Stretch, tail: [Int]) -> Bool {
  0 <= closed.start < closed.head_end <= min(before.size, after.size)
    and before[..closed.head_end] == after[..closed.head_end]
    and is_head_end(before[closed.start..], closed.head_end - closed.start)
    and is_stretch(Stretch { ..closed, tail_start: after.size - tail.size }, after)
    and tail == after[after.size - tail.size..]
    and not tail[..tail.size - 1].has(tail[tail.size - 1])
}

// Shrinking the stretch that a letter closes leaves it with the same head and tail.
proof fn closing_a_stretch(before: [Size], letter: Size, closed: Stretch, after: [Size]) {
  spec word = before + [letter]
  spec head = word[closed.start..closed.head_end]
  spec tail = word[closed.tail_start..]

  require is_last_stretch(closed, word), after == word[..closed.start] + joined(head, tail)

  claim has_new_tail(before, after, closed, tail)

  prove after[closed.start..] == joined(head, tail)
  prove tail == after[after.size - tail.size..]
}

// Whether the tail's letters have their new head ends, and the other letters have their old ones.
spec fn are_replaced(
  old_ends: [Int],
  new_ends: [Int],
  tail: [Int],
  head_end: Int,
  tail_end: Int,
) -> Bool {
  new_ends.size == old_ends.size and every letter, end in new_ends {
    end
      == if tail.first() == letter {
        head_end
      } else if tail.has(letter) {
        tail_end
      } else {
        old_ends[letter]
      }
  }
}

// Every other stretch is either longer than the closed one, or lies inside its tail.
proof fn head_ends_are_kept(
  before: [Int],
  after: [Int],
  closed: Stretch,
  tail: [Int],
  old_ends: [Int],
  new_ends: [Int],
  newest_end: Int,
) {
  require has_new_tail(before, after, closed, tail), are_head_ends(old_ends, newest_end, before)
  require newest_end <= closed.head_end
  require every letter in tail { 0 <= letter < new_ends.size }
  require are_replaced(old_ends, new_ends, tail, closed.head_end, after.size)
  claim are_head_ends(new_ends, newest_end, after)

  prove every other: Stretch {
    if is_stretch(other, after) { is_stored(other, new_ends, newest_end, after) }
  } by {
    if other.start < closed.start {
      a_longer_stretch_stays(before, after, closed, tail, other)
    } else if other.start > closed.start {
      // This is why the tail's other letters get the end of the word.
      a_shorter_stretch_is_all_head(before, after, closed, tail, other)
    }
  }
}

proof fn a_longer_stretch_stays(
  before: [Int],
  after: [Int],
  closed: Stretch,
  tail: [Int],
  other: Stretch,
) {
  require has_new_tail(before, after, closed, tail),
    is_stretch(other, after),
    other.start < closed.start
  claim is_stretch(other, before)
  claim after[other.tail_start] == before[other.tail_start], not tail.has(after[other.tail_start])

  // Its tail needs the letter just before the closed stretch, which never comes back.
  prove other.tail_start < closed.start
}

proof fn a_shorter_stretch_is_all_head(
  before: [Int],
  after: [Int],
  closed: Stretch,
  tail: [Int],
  other: Stretch,
) {
  require has_new_tail(before, after, closed, tail),
    is_stretch(other, after),
    other.start > closed.start
  claim other.head_end == after.size
  claim tail.has(after[other.tail_start]), after[other.tail_start] != tail[0]

  // The letter before it never comes back, so it's in the tail, which has one copy of its last.
  prove other.start > after.size - tail.size
}
