fn prefixes_in(letters: Str) -> List<Size> { find_longest_prefixes(letters.bytes) }

test prefixes_in {
  ""        => []
  "a"       => [1]
  "abc"     => [3, 0, 0]
  "aaab"    => [4, 2, 1, 0]
  "abcabca" => [7, 0, 0, 4, 0, 0, 1]
  // The prefix at 4 starts inside the one at 3, and goes past its end.
  "aabaaab" => [7, 1, 0, 2, 3, 1, 0]
}
