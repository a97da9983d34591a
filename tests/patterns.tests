// Checks what a pattern matches against a slow model that's written from README.md.
import blame

import ../helpers { calls, rule_for }

fn is_like(text: Str, pattern: Str) -> Bool {
  chain = [Map<Text, Text>.of_pairs([("function", text)])]
  blame.analyze(chain, [rule_for(pattern, :owned)]).marks[0] is not none
}

// It reads characters and not bytes, so a `*` can never stop inside one.
fn plain_is_like(text: [Char], pattern: [Char]) -> Bool {
  match pattern {
    [] => text.is_empty()
    ['*', ..] => plain_is_like(text, pattern[1..])
      or (not text.is_empty() and plain_is_like(text[1..], pattern))
    ['?', ..] => not text.is_empty() and plain_is_like(text[1..], pattern[1..])
    ['\\', literal, ..] => text.first() == literal and plain_is_like(text[1..], pattern[2..])
    [literal, ..] => text.first() == literal and plain_is_like(text[1..], pattern[1..])
  }
}

fn all_texts(letters: Str, longest: Int) -> List<Text> {
  var texts: List<Text> = [""]
  for _ in 0..longest {
    texts = texts.flat_map(text => letters.char_list().map(letter => "{text}{letter}"))
    texts.push("")
  }

  texts
}

test "every short pattern matches just what the model does" {
  texts = all_texts(`a€😀*\`, 3)
  for pattern in all_texts(`a€*?\`, 4) {
    for text in texts {
      expect is_like(text, pattern) == plain_is_like(text.char_list(), pattern.char_list())
    }
  }
}

test "a backslash that ends a pattern matches a literal one" {
  report = blame.analyze(calls(`dir\ dir dir\x`), [rule_for(`dir\`, :owned)])
  expect report.marks.map(marking => marking is not none) == [true, false, false]
  expect report.culprit == 0
}
