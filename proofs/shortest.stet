// The lemmas behind `folding_is_shortest`, and what follows from it about folded words.

part of repeats

// Whether the word's head, which is its shortest start that has all of its letters, ends here.
pub spec fn is_head_end<Letter: Exact>(word: [Letter], end: Int) -> Bool {
  0 < end <= word.size
    and not word[..end - 1].has(word[end - 1])
    and every letter in word { word[..end].has(letter) }
}

// Whether the word's tail, which is its shortest end that has all of its letters, starts here.
pub spec fn is_tail_start<Letter: Exact>(word: [Letter], start: Int) -> Bool {
  0 <= start < word.size
    and not word[start + 1..].has(word[start])
    and every letter in word { word[start..].has(letter) }
}

pub spec fn head_end<Letter: Exact>(word: [Letter]) -> Int {
  require word.size > 0
  claim is_head_end(word, result)

  rest = word[..word.size - 1]
  if rest.has(word[word.size - 1]) { head_end(rest) } else { word.size }
}

pub spec fn tail_start<Letter: Exact>(word: [Letter]) -> Int {
  require word.size > 0
  claim is_tail_start(word, result)

  if word[1..].has(word[0]) { 1 + tail_start(word[1..]) } else { 0 }
}

pub proof fn folded_head_is<Letter: Exact>(word: [Letter], end: Int) {
  require is_head_end(word, end)
  claim folded_head(word) == plain_fold(word[..end - 1]) + [word[end - 1]]
}

pub proof fn folded_tail_is<Letter: Exact>(word: [Letter], start: Int) {
  require is_tail_start(word, start)
  claim folded_tail(word) == [word[start]] + plain_fold(word[start + 1..])
}

// Folding a stretch first doesn't change how the whole word folds.
pub proof fn fold_a_stretch<Letter: Exact>(before: [Letter], stretch: [Letter], after: [Letter]) {
  claim plain_fold(before + plain_fold(stretch) + after) == plain_fold(before + stretch + after)

  folding_only_changes_repeats(stretch)
  in_context(before, stretch, plain_fold(stretch), after)
  repeats_change_nothing(before + stretch + after, before + plain_fold(stretch) + after)
}

proof fn joined_is_shortest<Letter: Exact>(head: [Letter], tail: [Letter], other: [Letter]) {
  require head.is_prefix_of(other), tail.size <= other.size, tail == other[other.size - tail.size..]
  claim joined(head, tail).size < other.size or joined(head, tail) == other
  decreases head.size

  if not head.is_prefix_of(tail) { joined_is_shortest(head[1..], tail, other[1..]) }
}

pub proof fn folding_shortens<Letter: Exact>(word: [Letter]) {
  claim plain_fold(word).size < word.size or is_folded(word)
  decreases word.size

  if word.is_empty() { return }
  end = head_end(word)
  start = tail_start(word)
  front = word[..end - 1]
  back = word[start + 1..]
  folding_shortens(front)
  folding_shortens(back)
  if not is_folded(front) {
    fold_a_stretch([], front, word[end - 1..])
    folding_shortens(plain_fold(front) + word[end - 1..])
  } else if not is_folded(back) {
    fold_a_stretch(word[..start + 1], back, [])
    folding_shortens(word[..start + 1] + plain_fold(back))
  } else {
    folded_head_is(word, end)
    folded_tail_is(word, start)
    joined_is_shortest(folded_head(word), folded_tail(word), word)
  }
}

// If a stretch of a folded word could be shorter, so could the word.
pub proof fn stretch_is_folded<Letter: Exact>(word: [Letter], start: Int, end: Int) {
  require is_folded(word), 0 <= start <= end <= word.size
  claim is_folded(word[start..end])

  fold_a_stretch(word[..start], word[start..end], word[end..])
  folding_shortens(word[..start] + plain_fold(word[start..end]) + word[end..])
}

pub proof fn new_letter_stays<Letter: Exact>(word: [Letter], letter: Letter) {
  require is_folded(word), not word.has(letter)
  claim is_folded(word + [letter])

  // The folding starts with the whole word, and can't be any longer.
  prove folded_head(word + [letter]) == word + [letter]

  folding_shortens(word + [letter])
}
