// A slow, plain definition of folding, and the proof that it ignores repeats. fold.tests compares
// `fold` with it. The package's users can't import this file.

// Joins a word's folded head to its folded tail, overlapping them as far as they allow.
pub spec fn plain_fold(word: [u8]) -> [u8] {
  decreases (word.size, 1)

  joined(folded_head(word), folded_tail(word))
}

// Folds the shortest start of a word that has all of its letters.
spec fn folded_head(word: [u8]) -> [u8] {
  decreases (word.size, 0)

  last = word.last() else return []
  rest = word[..word.size - 1]
  if rest.has(last) { folded_head(rest) } else { plain_fold(rest) + [last] }
}

// Folds the shortest end of a word that has all of its letters.
spec fn folded_tail(word: [u8]) -> [u8] {
  decreases (word.size, 0)

  first = word.first() else return []
  rest = word[1..]
  if rest.has(first) { folded_tail(rest) } else { [first] + plain_fold(rest) }
}

// The shortest word that starts with the head and ends with the tail.
spec fn joined(head: [u8], tail: [u8]) -> [u8] {
  if head.is_prefix_of(tail) { tail } else { [head[0]] + joined(head[1..], tail) }
}

// One more copy of any stretch changes nothing, and so nor does any number of them.
pub proof fn a_repeat_changes_nothing(before: [u8], stretch: [u8], after: [u8]) {
  claim plain_fold(before + stretch + stretch + after) == plain_fold(before + stretch + after)
  decreases (before.size + after.size, 1)

  head_ignores_a_repeat(before, stretch, after)
  tail_ignores_a_repeat(before, stretch, after)
}

proof fn head_ignores_a_repeat(before: [u8], stretch: [u8], after: [u8]) {
  claim folded_head(before + stretch + stretch + after) == folded_head(before + stretch + after)
  decreases (before.size + after.size, 0)

  if after.is_empty() {
    head_ignores_known_letters(before + stretch, stretch)
  } else {
    head_ignores_a_repeat(before, stretch, after[..after.size - 1])
    a_repeat_changes_nothing(before, stretch, after[..after.size - 1])
  }
}

proof fn tail_ignores_a_repeat(before: [u8], stretch: [u8], after: [u8]) {
  claim folded_tail(before + stretch + stretch + after) == folded_tail(before + stretch + after)
  decreases (before.size + after.size, 0)

  if before.is_empty() {
    tail_ignores_known_letters(stretch, stretch + after)
  } else {
    tail_ignores_a_repeat(before[1..], stretch, after)
    a_repeat_changes_nothing(before[1..], stretch, after)
  }
}

proof fn head_ignores_known_letters(word: [u8], more: [u8]) {
  require every letter in more { word.has(letter) }
  claim folded_head(word + more) == folded_head(word)

  if not more.is_empty() { head_ignores_known_letters(word, more[..more.size - 1]) }
}

proof fn tail_ignores_known_letters(more: [u8], word: [u8]) {
  require every letter in more { word.has(letter) }
  claim folded_tail(more + word) == folded_tail(word)

  if not more.is_empty() { tail_ignores_known_letters(more[1..], word) }
}
