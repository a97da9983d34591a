// Says what it means for two words to differ only by repeats, and gives a slow, plain definition of
// folding. A *word* is any list, such as a chain's frames, and its items are its *letters*.

part proofs/repeats, proofs/shortest, proofs/renaming

// Whether repeating and unrepeating stretches can turn one word into the other.
pub spec fn differ_only_by_repeats<Letter: Exact>(a: [Letter], b: [Letter]) -> Bool {
  opaque
  any route: Route { leads(route.steps, a, b) }
}

spec data Route { steps: List<Step> }

// Writes the stretch at `start..end` twice, or else removes the copy of it that comes right after.
spec data Step { start: Int, end: Int, is_adding: Bool }

spec fn leads<Letter: Exact>(steps: [Step], from: [Letter], to: [Letter]) -> Bool {
  step = steps.first() else return from == to
  can_take(step, from) and leads(steps[1..], taken(step, from), to)
}

spec fn can_take<Letter: Exact>(step: Step, word: [Letter]) -> Bool {
  0 <= step.start <= step.end <= word.size
    and (step.is_adding or word[step.start..step.end].is_prefix_of(word[step.end..]))
}

spec fn taken<Letter: Exact>(step: Step, word: [Letter]) -> [Letter] {
  require can_take(step, word)

  if step.is_adding {
    word[..step.end] + word[step.start..]
  } else {
    word[..step.start] + word[step.end..]
  }
}

pub spec fn has_same_letters<Letter: Exact>(a: [Letter], b: [Letter]) -> Bool {
  (every letter in a { b.has(letter) }) and every letter in b { a.has(letter) }
}

// Joins a word's folded head to its folded tail, overlapping them as far as they allow.
pub spec fn plain_fold<Letter: Exact>(word: [Letter]) -> [Letter] {
  claim has_same_letters(result, word)
  decreases (word.size, 1)

  joined(folded_head(word), folded_tail(word))
}

// Folds the shortest start of a word that has all of its letters.
pub spec fn folded_head<Letter: Exact>(word: [Letter]) -> [Letter] {
  claim has_same_letters(result, word)
  decreases (word.size, 0)

  last = word.last() else return []
  rest = word[..word.size - 1]
  if rest.has(last) { folded_head(rest) } else { plain_fold(rest) + [last] }
}

// Folds the shortest end of a word that has all of its letters.
pub spec fn folded_tail<Letter: Exact>(word: [Letter]) -> [Letter] {
  claim has_same_letters(result, word)
  decreases (word.size, 0)

  first = word.first() else return []
  rest = word[1..]
  if rest.has(first) { folded_tail(rest) } else { [first] + plain_fold(rest) }
}

// The shortest word that starts with the head and ends with the tail.
pub spec fn joined<Letter: Exact>(head: [Letter], tail: [Letter]) -> [Letter] {
  claim head.is_prefix_of(result)
  claim tail.size <= result.size <= head.size + tail.size
  claim result == head[..result.size - tail.size] + tail

  if head.is_prefix_of(tail) { tail } else { [head[0]] + joined(head[1..], tail) }
}

// Folding ignores repeats, and nothing else.
pub proof fn folds_alike_exactly_by_repeats<Letter: Exact>(a: [Letter], b: [Letter]) {
  claim (plain_fold(a) == plain_fold(b)) == differ_only_by_repeats(a, b)

  if differ_only_by_repeats(a, b) { repeats_change_nothing(a, b) }
  if plain_fold(a) == plain_fold(b) {
    // Each word leads to its folding, so they lead to each other by way of that.
    folding_only_changes_repeats(a)
    folding_only_changes_repeats(b)
    by_way_of(a, plain_fold(a), b)
  }
}

// Whether folding leaves a word as it is.
pub spec fn is_folded<Letter: Exact>(word: [Letter]) -> Bool { plain_fold(word) == word }

// Of the words that differ from this one only by repeats, its folding is the one shortest.
pub proof fn folding_is_shortest<Letter: Exact>(word: [Letter], other: [Letter]) {
  require differ_only_by_repeats(word, other)
  claim plain_fold(word).size < other.size or plain_fold(word) == other

  repeats_change_nothing(word, other)
  folding_shortens(other)
}
