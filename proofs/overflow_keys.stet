// The lemma behind `other_overflows_are_kept_apart`.

part of proved

proof fn a_key_ends_with_its_hash(
  chain: [Frame],
  rules: [Rule],
  noise_fields: [Text],
  key_depth: Size,
) {
  spec report = analyze_overflow(chain, rules, noise_fields, key_depth).report
  spec frames = hashed(report.key, fields_at(chain, report.key_frames, noise_fields))
  spec hash = hash_of_text(frames.flat_map(fields => written(fields)))
  claim report.key.size >= 64 and report.key[report.key.size - 64..] == codec.hex_of(hash)

  listed = fields_at(chain, report.key_frames, noise_fields)
  plain = codec.hex_of(hash_of_text(listed.flat_map(fields => written(fields))))
  of_set = codec.hex_of(hash_of_text(as_set(listed).flat_map(fields => written(fields))))
  prove report.key == plain
    or report.key == "fallback-" + plain
    or report.key == "loop-" + of_set
    or report.key == "fallback-loop-" + of_set

  // No hash starts with "loop-" or "fallback-", since "l" isn't a hex digit.
  codec.hex_digits_match_bytes(hash_of_text(listed.flat_map(fields => written(fields))))
  prove plain.size == 64 and plain[0] != 'l' and plain[2] != 'l'
}
