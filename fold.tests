import random

import ./repeats { plain_fold }

fn shortest(word: [u8]) -> List<u8> { fold(word).map(position => word[position]) }

fn folded(word: Str) -> Text { shortest(word).utf8_lossy() }

test folded {
  ""               => ""
  "abc"            => "abc"
  "aaaa"           => "a"
  "mababababz"     => "mabz"
  "mabababaz"      => "mabaz"
  "mabbbcabcabbcz" => "mabcz"
  "aabbaabbccaabb" => "abcab"
  "aba"            => "aba"
  "abcba"          => "abcba"
  "abacaba"        => "abacaba"
  // Deleting adjacent copies would give two results for the first, and leave the second alone.
  "ababcbabc"      => "abc"
  "abcbabc"        => "abc"
}

expect fold("mababz".bytes) == [0, 1, 2, 5]

// With few letters, stretches often share them.
type Letter = u8 where it < 5

test "repeating a stretch changes nothing" (
  before: List<Letter>,
  stretch: List<Letter>,
  after: List<Letter>,
) {
  var word = List<u8>()
  word.extend(before + stretch)
  once = shortest(word + after)
  for _ in 0..4 {
    word.extend(stretch)
    expect shortest(word + after) == once
  }
}

// The plain definition is too slow for so many letters.
test "nested and overlapping repeats of a word with many letters change nothing" (seed: u64) {
  var rng = random.new(seed)
  word = List.filled_by(200, _ => u8(rng.below(60)))
  var longer = copy word
  for _ in 0..20 {
    start = rng.below(longer.size)
    end = min(start + rng.below(100), longer.size)
    longer = longer[..end] + longer[start..]
  }

  expect shortest(longer) == shortest(word)
}

test "it agrees with the plain definition" (word: List<Letter>) {
  claim shortest(word) == plain_fold(word)
}

test "it agrees with the plain definition on every word of seven letters from four" {
  for code in 0..4.pow(7) {
    word = List.filled_by(7, at => u8((code >> (2 * at)) & 3))
    claim shortest(word) == plain_fold(word)
  }
}

test "what's left is in order, and has the first copy of each item" (word: List<Letter>) {
  left = fold(word)
  for at in 1..left.size { expect left[at - 1] < left[at] }
  for letter in word { expect word.find(letter) is some(first) and left.has(first) }
}

// Adds each letter to each folded word, until no new ones turn up.
fn count_folded_words(letters: u8) -> Int {
  var found = Set<List<u8>>(), waiting: List<List<u8>> = [[]]
  while waiting.pop() is some(word) {
    for letter in 0..letters {
      longer = shortest(word + [letter])
      if not found.has(longer) {
        found.add(longer)
        waiting.push(longer)
      }
    }
  }

  found.size
}

// These are the published sizes of the free bands (OEIS A030449). A fold that missed a repeat would
// find more words, and one that merged unrelated words would find fewer.
test count_folded_words {
  1 => 1
  2 => 6
  3 => 159
  4 => 332_380
}
