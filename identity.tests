fn text_of(fields: List<Field>) -> Text { identity(Map.of_pairs(fields), ["line", "address"]) }

// Stored keys depend on each of these details.
test text_of {
  []                                    => ";"
  [("file", "café.py")]                 => "4:file8:café.py;"
  [("function", "price_bundle")]        => "8:function12:price_bundle;"
  [("é", ""), ("b", ""), ("Z", "")]     => "1:Z0:1:b0:2:é0:;"
  [("b", "1"), ("ab", "2"), ("a", "3")] => "1:a1:32:ab1:21:b1:1;"
  [("line", "7"), ("Line", "8")]        => "4:Line1:8;"
  [("line", "7"), ("address", "0x10")]  => "7:address4:0x104:line1:7;"
}
