fn text_of(fields: List<Field>) -> Text { write_frame(Map.of_pairs(fields), ["line", "address"]) }

// Stored keys depend on each of these details.
test text_of {
  []                                    => ";"
  [("file", "café.py")]                 => "4:file8:café.py;"
  [("function", "price_bundle")]        => "8:function12:price_bundle;"
  [("é", ""), ("b", ""), ("Z", "")]     => "1:Z0:1:b0:2:é0:;"
  [("b", "1"), ("ab", "2"), ("a", "3")] => "1:a1:32:ab1:21:b1:1;"
  [("line", "7"), ("Line", "8")]        => "4:Line1:8;"
  [("line", "7"), ("address", "0x10")]  => "7:address4:0x104:line1:7;"
}

fn comes_first(a: List<Field>, b: List<Field>) -> Bool {
  first = Map.of_pairs(a)
  second = Map.of_pairs(b)
  find_key_fields(first, ["line"]) < find_key_fields(second, ["line"])
}

// A loop's culprit depends on this order, and so does its stored key.
test "frames are ordered by the bytes of their names and values, in order of name" {
  expect comes_first([("f", "ab")], [("f", "b")])
  expect comes_first([("f", "a")], [("f", "ab")])
  expect comes_first([("f", "Z")], [("f", "a")])
  expect comes_first([("f", "z")], [("f", "é")])
  expect comes_first([("f", "10")], [("f", "9")])
  expect comes_first([("a", "z")], [("ab", "a")])
  expect comes_first([("f", "a")], [("f", "a"), ("g", "")])
  expect comes_first([("f", "a"), ("g", "z")], [("f", "a!")])
  expect comes_first([("g", "z"), ("f", "a")], [("g", "a"), ("f", "b")])
  expect comes_first([("line", "9"), ("module", "a")], [("line", "1"), ("module", "b")])
  expect comes_first([("line", "1")], [("line", "2")])
  expect comes_first([], [("", "")])
}
