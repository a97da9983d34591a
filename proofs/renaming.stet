// Lemmas that carry a folding over to other letters, or to the opposite direction.

part of repeats

// Replacing each letter by another keeps a repeat a repeat.
pub proof fn translated<Letter: Exact, Other: Exact>(
  a: [Letter],
  b: [Letter],
  translate: fn(Letter) -> Other,
) {
  require differ_only_by_repeats(a, b)
  claim differ_only_by_repeats(a.map(translate), b.map(translate))

  prove every route: Route {
    if leads(route.steps, a, b) { differ_only_by_repeats(a.map(translate), b.map(translate)) }
  } by {
    steps_translated(route.steps, a, b, translate)
  }
}

proof fn steps_translated<Letter: Exact, Other: Exact>(
  steps: [Step],
  a: [Letter],
  b: [Letter],
  translate: fn(Letter) -> Other,
) {
  require leads(steps, a, b)
  claim differ_only_by_repeats(a.map(translate), b.map(translate))
  decreases steps.size

  if steps.first() is some(step) {
    next = taken(step, a)
    steps_translated(steps[1..], next, b, translate)
    one_step_more(step, a.map(translate), next.map(translate), b.map(translate))
  }
}

// The positions that fold a word's names also fold the word, if each letter has its own name.
pub proof fn renaming_changes_nothing<Letter: Exact, Name: Exact>(
  word: [Letter],
  names: [Name],
  left: [Size],
) {
  require names.size == word.size
  require every i in 0..word.size {
    every j in 0..word.size { (word[i] == word[j]) == (names[i] == names[j]) }
  }

  require every at in left { at < word.size }
  require left.map(at => names[at]) == plain_fold(names)
  claim left.map(at => word[at]) == plain_fold(word)

  if word.is_empty() { return }
  letters_left = left.map(at => word[at])
  folding_only_changes_repeats(names)
  first = word[0]
  translated(names, plain_fold(names), name => counterpart(name, names, word) else first)
  folding_is_shortest(word, letters_left)

  // A shorter folding of the word would give a shorter one of the names.
  folding_only_changes_repeats(word)
  first_name = names[0]
  translated(word, plain_fold(word), letter => counterpart(letter, word, names) else first_name)
  folding_is_shortest(
    names,
    plain_fold(word).map(letter => counterpart(letter, word, names) else first_name),
  )
}

// What the other word has where this one first has the letter.
spec fn counterpart<Letter: Exact, Other: Exact>(
  letter: Letter,
  word: [Letter],
  other: [Other],
) -> Other? {
  other.get(try word.find(letter))
}

pub proof fn direction_changes_nothing<Letter: Exact>(word: [Letter]) {
  claim plain_fold(word.reversed()).reversed() == plain_fold(word)

  // Neither direction can give a shorter folding than the other.
  folds_backward(word)
  folds_backward(word.reversed())
}

proof fn folds_backward<Letter: Exact>(word: [Letter]) {
  spec backward = plain_fold(word.reversed())
  claim backward.size < plain_fold(word).size or backward == plain_fold(word).reversed()

  folding_only_changes_repeats(word)
  prove every route: Route {
    if leads(route.steps, word, plain_fold(word)) {
      differ_only_by_repeats(word.reversed(), plain_fold(word).reversed())
    }
  } by {
    steps_reversed(route.steps, word, plain_fold(word))
  }

  folding_is_shortest(word.reversed(), plain_fold(word).reversed())
}

proof fn steps_reversed<Letter: Exact>(steps: [Step], a: [Letter], b: [Letter]) {
  require leads(steps, a, b)
  claim differ_only_by_repeats(a.reversed(), b.reversed())
  decreases steps.size

  if steps.first() is some(step) {
    next = taken(step, a)
    steps_reversed(steps[1..], next, b)
    end = min(a.size, next.size) - step.start
    mirrored = Step { ..step, start: end - (step.end - step.start), end }
    one_step_more(mirrored, a.reversed(), next.reversed(), b.reversed())
  }
}
