// The lemmas behind the limit on `fold`'s steps.

part of fold

// How many letters follow the last copy of this one.
spec fn age(word: [Int], letter: Int) -> Int {
  claim 0 <= result <= word.size and not word[word.size - result..].has(letter)
  claim result == word.size or word[word.size - 1 - result] == letter

  last = word.last() else return 0
  if last == letter { 0 } else { 1 + age(word[..word.size - 1], letter) }
}

// The sum of the ages of the letters below `count`.
spec fn total_age(word: [Int], count: Int) -> Int {
  claim result >= 0
  decreases count

  if count <= 0 { 0 } else { total_age(word, count - 1) + age(word, count - 1) }
}

// Adding a letter takes its age back to 0, and adds at most 1 to each of the others.
proof fn others_age_by_one(before: [Int], after: [Int], letter: Int, count: Int) {
  require after.last() == letter, letter >= 0, count >= 0
  require every other in 0..count { age(after, other) <= age(before + [letter], other) }
  claim total_age(after, count) + (if letter < count { age(before, letter) + 1 } else { 0 })
    <= total_age(before, count) + count
  decreases count

  if count > 0 { others_age_by_one(before, after, letter, count - 1) }
}

// Each letter's last copy is in the tail or before the stretch, so shrinking adds to no age.
proof fn folding_ages_nothing(
  before: [Int],
  letter: Int,
  closed: Stretch,
  after: [Int],
  count: Int,
) {
  spec word = before + [letter]

  require is_last_stretch(closed, word), after.size <= word.size
  require has_new_tail(before, after, closed, word[closed.tail_start..]), 0 <= letter < count

  claim total_age(after, count) + age(before, letter) < total_age(before, count) + count

  prove every other in 0..count { age(after, other) <= age(word, other) }

  others_age_by_one(before, after, letter, count)
}
