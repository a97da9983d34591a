// The lemmas behind the rules in proved.stet that are about a key depth.

part of proved

proof fn all_remain_without_rules(chain: [Frame], noise_fields: [Text]) {
  spec report = analyze(chain, [], noise_fields)
  claim report.is_fallback == chain.is_empty()
  claim keyed(chain, report, noise_fields) == chain.map(frame => key_fields(frame, noise_fields))

  prove every at in 0..chain.size { remains(report.marks, at) }
  prove remaining_positions(report.marks) == range_list(0, chain.size)
}

proof fn only_a_core_has_a_loop_key(chain: [Frame], rules: [Rule], noise_fields: [Text]) {
  spec report = analyze_overflow(chain, rules, noise_fields).report
  spec fields = chain.map(frame => key_fields(frame, noise_fields))
  spec core = loop_copies(fields).filter(at => remains(report.marks, at))
  claim if core.is_empty() { not report.key.starts_with("loop-") }

  // No hash starts with "loop-", since "l" isn't a hex digit.
  listed = fields_at(chain, report.key_frames, noise_fields)
  hash = hash_of_text(listed.flat_map(frame => written(frame)))
  codec.hex_digits_match_bytes(hash)
  prove codec.hex_of(hash)[0] != 'l'
}
