// The lemmas behind `folds_alike_exactly_by_repeats`.

part of repeats

// Folding ignores repeats.

pub proof fn repeats_change_nothing<Letter: Exact>(a: [Letter], b: [Letter]) {
  require differ_only_by_repeats(a, b)
  claim plain_fold(a) == plain_fold(b)

  prove every route: Route {
    if leads(route.steps, a, b) { plain_fold(a) == plain_fold(b) }
  } by {
    steps_change_nothing(route.steps, a, b)
  }
}

proof fn steps_change_nothing<Letter: Exact>(steps: [Step], a: [Letter], b: [Letter]) {
  require leads(steps, a, b)
  claim plain_fold(a) == plain_fold(b)
  decreases steps.size

  if steps.first() is some(step) {
    next = taken(step, a)
    steps_change_nothing(steps[1..], next, b)
    before = a[..step.start]
    stretch = a[step.start..step.end]
    after = if step.is_adding { a[step.end..] } else { next[step.end..] }
    a_repeat_changes_nothing(before, stretch, after)
  }
}

proof fn a_repeat_changes_nothing<Letter: Exact>(
  before: [Letter],
  stretch: [Letter],
  after: [Letter],
) {
  claim plain_fold(before + stretch + stretch + after) == plain_fold(before + stretch + after)
  decreases (before.size + after.size, 1)

  head_ignores_a_repeat(before, stretch, after)
  tail_ignores_a_repeat(before, stretch, after)
}

proof fn head_ignores_a_repeat<Letter: Exact>(
  before: [Letter],
  stretch: [Letter],
  after: [Letter],
) {
  claim folded_head(before + stretch + stretch + after) == folded_head(before + stretch + after)
  decreases (before.size + after.size, 0)

  if after.is_empty() {
    head_ignores_known_letters(before + stretch, stretch)
  } else {
    head_ignores_a_repeat(before, stretch, after[..after.size - 1])
    a_repeat_changes_nothing(before, stretch, after[..after.size - 1])
  }
}

proof fn tail_ignores_a_repeat<Letter: Exact>(
  before: [Letter],
  stretch: [Letter],
  after: [Letter],
) {
  claim folded_tail(before + stretch + stretch + after) == folded_tail(before + stretch + after)
  decreases (before.size + after.size, 0)

  if before.is_empty() {
    tail_ignores_known_letters(stretch, stretch + after)
  } else {
    tail_ignores_a_repeat(before[1..], stretch, after)
    a_repeat_changes_nothing(before[1..], stretch, after)
  }
}

pub proof fn head_ignores_known_letters<Letter: Exact>(word: [Letter], more: [Letter]) {
  require every letter in more { word.has(letter) }
  claim folded_head(word + more) == folded_head(word)

  if not more.is_empty() { head_ignores_known_letters(word, more[..more.size - 1]) }
}

proof fn tail_ignores_known_letters<Letter: Exact>(more: [Letter], word: [Letter]) {
  require every letter in more { word.has(letter) }
  claim folded_tail(more + word) == folded_tail(word)

  if not more.is_empty() { tail_ignores_known_letters(more[1..], word) }
}

// Routes can be made, turned around, joined, and put inside a longer word.

proof fn route_shows<Letter: Exact>(route: Route, a: [Letter], b: [Letter]) {
  require leads(route.steps, a, b)
  claim differ_only_by_repeats(a, b)
}

pub proof fn no_repeat<Letter: Exact>(word: [Letter]) { claim differ_only_by_repeats(word, word) }

proof fn one_step_more<Letter: Exact>(step: Step, a: [Letter], next: [Letter], b: [Letter]) {
  require can_take(step, a), next == taken(step, a), differ_only_by_repeats(next, b)
  claim differ_only_by_repeats(a, b)

  unfold differ_only_by_repeats(next, b)
  prove every route: Route {
    if leads(route.steps, next, b) { differ_only_by_repeats(a, b) }
  } by {
    route_shows(Route { steps: [step] + route.steps }, a, b)
  }
}

pub proof fn one_repeat<Letter: Exact>(before: [Letter], stretch: [Letter], after: [Letter]) {
  spec once = before + stretch + after
  spec twice = before + stretch + stretch + after
  claim differ_only_by_repeats(twice, once)

  step = Step { start: before.size, end: before.size + stretch.size, is_adding: false }
  one_step_more(step, twice, once, once)
}

// Two words that each differ only by repeats from a third, in either direction, do from each other.
pub proof fn by_way_of<Letter: Exact>(a: [Letter], between: [Letter], b: [Letter]) {
  require differ_only_by_repeats(a, between) or differ_only_by_repeats(between, a)
  require differ_only_by_repeats(between, b) or differ_only_by_repeats(b, between)
  claim differ_only_by_repeats(a, b)

  no_repeat(b)
  if differ_only_by_repeats(between, b) {
    joined_routes(a, between, b)
  } else {
    joined_routes(between, b, b)  // This turns the second route around.
    joined_routes(a, between, b)  // Then the two join, as above.
  }
}

proof fn joined_routes<Letter: Exact>(a: [Letter], between: [Letter], b: [Letter]) {
  require differ_only_by_repeats(a, between) or differ_only_by_repeats(between, a)
  require differ_only_by_repeats(between, b)
  claim differ_only_by_repeats(a, b)

  prove every route: Route {
    if leads(route.steps, a, between) { differ_only_by_repeats(a, b) }
  } by {
    same_company(route.steps, a, between, b)
  }

  // The first route may run the other way.
  prove every route: Route {
    if leads(route.steps, between, a) { differ_only_by_repeats(a, b) }
  } by {
    same_company(route.steps, between, a, b)  // This holds of either end of a route.
  }
}

// Both ends of a route lead to the same words.
proof fn same_company<Letter: Exact>(steps: [Step], from: [Letter], to: [Letter], other: [Letter]) {
  require leads(steps, from, to)
  claim differ_only_by_repeats(from, other) == differ_only_by_repeats(to, other)
  decreases steps.size

  if steps.first() is some(step) {
    next = taken(step, from)
    same_company(steps[1..], next, to, other)

    // A route from either side of the step serves the other side, by taking or undoing the step.
    if differ_only_by_repeats(next, other) { one_step_more(step, from, next, other) }
    if differ_only_by_repeats(from, other) {
      one_step_more(Step { ..step, is_adding: not step.is_adding }, next, from, other)
    }
  }
}

pub proof fn in_context<Letter: Exact>(
  before: [Letter],
  a: [Letter],
  b: [Letter],
  after: [Letter],
) {
  require differ_only_by_repeats(a, b)
  claim differ_only_by_repeats(before + a + after, before + b + after)

  prove every route: Route {
    if leads(route.steps, a, b) {
      differ_only_by_repeats(before + a + after, before + b + after)
    }
  } by {
    steps_in_context(route.steps, before, a, b, after)
  }
}

proof fn steps_in_context<Letter: Exact>(
  steps: [Step],
  before: [Letter],
  a: [Letter],
  b: [Letter],
  after: [Letter],
) {
  require leads(steps, a, b)
  claim differ_only_by_repeats(before + a + after, before + b + after)
  decreases steps.size

  if steps.first() is some(step) {
    next = taken(step, a)
    steps_in_context(steps[1..], before, next, b, after)
    moved = Step { ..step, start: before.size + step.start, end: before.size + step.end }
    one_step_more(moved, before + a + after, before + next + after, before + b + after)
  }
}

// Folding changes nothing but repeats. This is the theorem of Green and Rees.

// Whatever lies between two copies of a word can go, if it has no other letters.
proof fn between_copies<Letter: Exact>(word: [Letter], middle: [Letter]) {
  require every letter in middle { word.has(letter) }
  claim differ_only_by_repeats(word + middle + word, word)
  decreases middle.size

  if middle.is_empty() {
    one_repeat([], word, [])
  } else {
    shorter = middle[..middle.size - 1]
    at = word.find(middle[middle.size - 1]) else 0
    between_copies(word, shorter)

    // The middle's last letter starts a second copy of this stretch, which `back` finishes.
    stretch = word[at..] + shorter
    back = word[at + 1..] + shorter + word
    one_repeat(word[..at], stretch, word)

    // Without that repeat, only the shorter middle is left, and that can go.
    by_way_of(word + middle + back, word + shorter + word, word)

    // So the second copy of the word can be made to start with a repeat of `word + middle`.
    in_context(word + middle, word + middle + back, word, [])
    one_repeat([], word + middle, back)
    by_way_of(word + middle + word, word + middle + word + middle + back, word + middle + back)

    // That leaves what was just shown to lead to the word.
    by_way_of(word + middle + word, word + middle + back, word)
  }
}

// A start and an end of a word can stand for it if each has all of its letters, even if they
// overlap.
pub proof fn ends_are_enough<Letter: Exact>(word: [Letter], head: [Letter], tail: [Letter]) {
  require head.is_prefix_of(word), tail.size <= word.size, tail == word[word.size - tail.size..]
  require has_same_letters(head, word), has_same_letters(tail, word)
  claim differ_only_by_repeats(word, head + tail)

  middle = word[head.size..] + word[..word.size - tail.size]
  one_repeat([], word, [])

  // The doubled word starts with the head and ends with the tail, with no overlap.
  prove word + word == head + middle + tail

  // The head can grow into `head + tail + head`, which puts a tail on each side of the middle.
  between_copies(head, tail)
  in_context([], head + tail + head, head, middle + tail)

  // All that lies between those two tails can then go.
  between_copies(tail, head + middle)
  in_context(head, tail + head + middle + tail, tail, [])
  by_way_of(head + middle + tail, head + tail + head + middle + tail, head + tail)

  // So the doubled word leads to the head and the tail, and the word does too.
  by_way_of(word, word + word, head + tail)
}

pub proof fn folding_only_changes_repeats<Letter: Exact>(word: [Letter]) {
  claim differ_only_by_repeats(word, plain_fold(word))
  decreases (word.size, 1)

  head = folded_head(word)
  tail = folded_tail(word)

  // Double the word. Its folded head can stand in for one copy, and its folded tail for the other.
  one_repeat([], word, [])
  head_stands_in(word, word)
  tail_stands_in(head, word)
  by_way_of(word, word + word, head + word)

  // So the word leads to its head and its tail.
  by_way_of(word, head + word, head + tail)

  // Its folding has the same two ends, so it leads there too.
  ends_are_enough(plain_fold(word), head, tail)

  // The word and its folding meet there.
  by_way_of(word, head + tail, plain_fold(word))
}

// A word's folded head can take its place, in front of one that has the same letters.
proof fn head_stands_in<Letter: Exact>(word: [Letter], after: [Letter]) {
  require has_same_letters(word, after)
  claim differ_only_by_repeats(word + after, folded_head(word) + after)
  decreases (word.size, 0)

  if word.last() is some(last) {
    rest = word[..word.size - 1]
    if rest.has(last) {
      ends_are_enough(word + after, rest, after)
      head_stands_in(rest, after)
      by_way_of(word + after, rest + after, folded_head(word) + after)
    } else {
      folding_only_changes_repeats(rest)
      in_context([], rest, plain_fold(rest), [last] + after)
    }
  }
}

proof fn tail_stands_in<Letter: Exact>(before: [Letter], word: [Letter]) {
  require has_same_letters(before, word)
  claim differ_only_by_repeats(before + word, before + folded_tail(word))
  decreases (word.size, 0)

  if word.first() is some(first) {
    rest = word[1..]
    if rest.has(first) {
      ends_are_enough(before + word, before, rest)
      tail_stands_in(before, rest)
      by_way_of(before + word, before + rest, before + folded_tail(word))
    } else {
      folding_only_changes_repeats(rest)
      in_context(before + [first], rest, plain_fold(rest), [])
    }
  }
}
