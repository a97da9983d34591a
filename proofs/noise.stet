// The lemmas behind `noise_changes_no_key`.

part of proved

proof fn meet_alike(a: Frame, b: Frame, conditions: [Condition], noise_fields: [Text]) {
  require agree(a, b, noise_fields), avoid(conditions, noise_fields)
  claim meets(a, conditions) == meets(b, conditions)
}

proof fn match_alike(a: [Frame], b: [Frame], rule: Rule, at: Int, noise_fields: [Text]) {
  require never_test([rule], noise_fields), 0 <= at < a.size
  require a.size == b.size, every i in 0..a.size { agree(a[i], b[i], noise_fields) }
  claim is_match(rule, a, at) == is_match(rule, b, at)

  unfold is_match(rule, a, at)
  unfold is_match(rule, b, at)
  meet_alike(a[at], b[at], rule.frame, noise_fields)
  if rule.frame_above is some(above) and at > 0 {
    meet_alike(a[at - 1], b[at - 1], above, noise_fields)
  }

  if rule.frame_below is some(below) and at + 1 < a.size {
    meet_alike(a[at + 1], b[at + 1], below, noise_fields)
  }
}

proof fn marked_alike(
  a: [Frame],
  marks_a: [Marking?],
  b: [Frame],
  marks_b: [Marking?],
  rules: [Rule],
  noise_fields: [Text],
) {
  require never_test(rules, noise_fields)
  require a.size == b.size, every at in 0..a.size { agree(a[at], b[at], noise_fields) }
  require are_last_marks(marks_a, a, rules), are_last_marks(marks_b, b, rules)
  claim marks_a == marks_b

  prove every rule in rules {
    every at in 0..a.size { is_match(rule, a, at) == is_match(rule, b, at) }
  } by {
    match_alike(a, b, rule, at, noise_fields)
  }
}

proof fn keyed_alike(a: [Frame], b: [Frame], positions: [Int], noise_fields: [Text]) {
  require a.size == b.size, every at in 0..a.size { agree(a[at], b[at], noise_fields) }
  claim fields_at(a, positions, noise_fields) == fields_at(b, positions, noise_fields)

  prove every at in 0..a.size {
    key_fields(a[at], noise_fields) == key_fields(b[at], noise_fields)
  } by {
    same_fields_exactly_when_agreeing(a[at], b[at], noise_fields)
  }
}
