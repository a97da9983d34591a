// The lemmas behind the rules in proved.stet that keep errors apart. They read a key back to its
// hash, and the hashed text back to its frames.

part of proved

proof fn a_key_reads_back(
  key: [u8],
  is_fallback_a: Bool,
  hash_a: [u8],
  is_fallback_b: Bool,
  hash_b: [u8],
) {
  require hash_a.size == 32, hash_b.size == 32
  require key
    == if is_fallback_a { "fallback-" + codec.hex_of(hash_a) } else { codec.hex_of(hash_a) }
  require key
    == if is_fallback_b { "fallback-" + codec.hex_of(hash_b) } else { codec.hex_of(hash_b) }
  claim is_fallback_a == is_fallback_b, hash_a == hash_b

  // A fallback key is longer than any other.
  prove key.size == if is_fallback_a { 73 } else { 64 }

  codec.hex_round_trip(hash_a)
}

proof fn frames_read_back(a: [List<Field>], b: [List<Field>]) {
  require a.flat_map(fields => written(fields)) == b.flat_map(fields => written(fields))
  claim a == b
  decreases a.size

  if a.first() is some(x) and b.first() is some(y) {
    rest_a = a[1..].flat_map(fields => written(fields))
    rest_b = b[1..].flat_map(fields => written(fields))
    a_frame_reads_back(x, rest_a, y, rest_b)
    frames_read_back(a[1..], b[1..])
  }
}

proof fn a_key_ends_with_its_hash(
  chain: [Frame],
  rules: [Rule],
  noise_fields: [Text],
  key_depth: Size,
) {
  spec report = analyze_overflow(chain, rules, noise_fields, key_depth).report
  spec frames = hashed(report.key, fields_at(chain, report.key_frames, noise_fields))
  spec hash = hash_of_text(frames.flat_map(fields => written(fields)))
  claim report.key.size >= 64 and report.key[report.key.size - 64..] == codec.hex_of(hash)

  listed = fields_at(chain, report.key_frames, noise_fields)
  plain = codec.hex_of(hash_of_text(listed.flat_map(fields => written(fields))))
  of_set = codec.hex_of(hash_of_text(as_set(listed).flat_map(fields => written(fields))))
  prove report.key == plain
    or report.key == "fallback-" + plain
    or report.key == "loop-" + of_set
    or report.key == "fallback-loop-" + of_set

  // No hash starts with "loop-" or "fallback-", since "l" isn't a hex digit.
  codec.hex_digits_match_bytes(hash_of_text(listed.flat_map(fields => written(fields))))
  prove plain.size == 64 and plain[0] != 'l' and plain[2] != 'l'
}
