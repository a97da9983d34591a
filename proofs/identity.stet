// The lemmas behind `a_frame_reads_back`.

part of identity

proof fn starts_with_a_digit(fields: [Field]) {
  claim if fields.first() is some(first) {
    written(fields) == sized(first.0) + sized(first.1) + written(fields[1..])
      and written(fields)[0] != ';'
  }
}

proof fn a_text_reads_back(a: [u8], after_a: [u8], b: [u8], after_b: [u8]) {
  require sized(a) + after_a == sized(b) + after_b
  claim a == b, after_a == after_b

  // Both sizes end at the first colon.
  prove signed_decimal(a.size) == signed_decimal(b.size)
}
