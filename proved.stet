// The rules that compare two calls of `analyze` or of `analyze_overflow`. Each holds at any key
// depth, including 0, which is none. The package's users can't import this file.
//
// The rules come first, by subject: which errors share a key, which are kept apart, cycles, and the
// key depth. The terms that they use follow them. What's proved of one call is in blame.stet.

part proofs/cycles, proofs/depth, proofs/kept_apart, proofs/local, proofs/noise

import codec

import ./blame { Condition, Frame, Mark, Marking, Report, Rule, analyze, analyze_overflow }
import ./culprit { owned_among }
import ./grouping {
  as_set, fields_at, hash_of_text, key_text, nearest, same_frames_same_text, set_text,
}
import ./identity {
  Field, a_frame_reads_back, agree, key_fields, same_fields_exactly_when_agreeing, written,
}
import ./loop_culprit { is_first, is_loop_culprit }
import ./loops {
  are_lowest_copies, copies_among, is_in_top_and_bottom, loop_copies, opens_with_a_cycle,
  repeats_up_to,
}
import ./marks { are_last_marks, reaches }
import ./remaining { kept_positions, keyed_positions, remaining_positions, remains }
import ./repeats {
  differ_only_by_repeats, folds_alike_exactly_by_repeats, has_same_letters, no_repeat, one_repeat,
  plain_fold,
}
import ./rules { is_match, meets }
import ./thirds { bottom_start, middle_start }

// ---- Which errors share a key (rule 1 in NOTES.md) ----

// Chains whose remaining frames agree get the same key, however many times a stretch repeats, and
// whichever rules each was given. If no frame of either remains, that holds of the whole chains.
pub proof fn agreeing_chains_share_a_key(
  a: [Frame],
  rules_a: [Rule],
  b: [Frame],
  rules_b: [Rule],
  noise_fields: [Text],
  key_depth: Size,
) {
  spec first = analyze(a, rules_a, noise_fields, key_depth)
  spec second = analyze(b, rules_b, noise_fields, key_depth)
  spec frames_a = keyed(a, first, noise_fields)
  spec frames_b = keyed(b, second, noise_fields)
  claim if first.is_fallback == second.is_fallback and differ_only_by_repeats(frames_a, frames_b) {
    first.key == second.key
  }

  folds_alike_exactly_by_repeats(frames_a, frames_b)
}

// Under local rules, one more copy of any stretch changes no key, and so nor does any number.
pub proof fn recursion_changes_no_key(
  shallow: [Frame],
  deep: [Frame],
  before: [Frame],
  stretch: [Frame],
  after: [Frame],
  rules: [Rule],
  noise_fields: [Text],
  key_depth: Size,
) {
  require are_local(rules)
  require identical(shallow, before + stretch + after)
  require identical(deep, before + stretch + stretch + after)
  claim analyze(deep, rules, noise_fields, key_depth).key
    == analyze(shallow, rules, noise_fields, key_depth).key

  keyed_locally(shallow, analyze(shallow, rules, noise_fields, key_depth), rules, noise_fields)
  keyed_locally(deep, analyze(deep, rules, noise_fields, key_depth), rules, noise_fields)
  a_repeat_stays_a_repeat(
    judged(before, rules, noise_fields),
    judged(stretch, rules, noise_fields),
    judged(after, rules, noise_fields),
  )
  agreeing_chains_share_a_key(deep, rules, shallow, rules, noise_fields, key_depth)
}

// Under local rules, taking out an ignored frame changes no key but a fallback one.
pub proof fn an_ignored_frame_changes_no_key(
  longer: [Frame],
  shorter: [Frame],
  at: Size,
  rules: [Rule],
  noise_fields: [Text],
  key_depth: Size,
) {
  require are_local(rules), at < longer.size, identical(shorter, longer[..at] + longer[at + 1..])

  spec with_it = analyze(longer, rules, noise_fields, key_depth)
  spec without_it = analyze(shorter, rules, noise_fields, key_depth)
  claim if with_it.marks[at]?.mark == :ignored {
    with_it.is_fallback == without_it.is_fallback
      and (with_it.is_fallback or with_it.key == without_it.key)
  }

  if with_it.marks[at]?.mark == :ignored {
    keyed_locally(longer, with_it, rules, noise_fields)
    keyed_locally(shorter, without_it, rules, noise_fields)
    marked_locally(longer, with_it.marks, rules, at)
    frames = judged(longer, rules, noise_fields)
    an_ignored_frame_leaves_nothing(frames, at)
    prove judged(shorter, rules, noise_fields) == frames[..at] + frames[at + 1..]
  }
}

// Under any rules that don't test it, noise changes neither a mark nor the key.
pub proof fn noise_changes_no_key(
  a: [Frame],
  b: [Frame],
  rules: [Rule],
  noise_fields: [Text],
  key_depth: Size,
) {
  require never_test(rules, noise_fields)
  require a.size == b.size, every at in 0..a.size { agree(a[at], b[at], noise_fields) }

  spec first = analyze(a, rules, noise_fields, key_depth)
  spec second = analyze(b, rules, noise_fields, key_depth)
  claim first.marks == second.marks, first.key == second.key

  marked_alike(a, first.marks, b, second.marks, rules, noise_fields)
  keyed_alike(a, b, keyed_positions(first.marks), noise_fields)
}

// ---- Which errors are kept apart (rules 2 and 6) ----

// Errors only share a key if their key frames are the same, short of two different texts that have
// the same SHA-256. That holds even if each was given its own depth.
pub proof fn other_key_frames_are_kept_apart(
  a: [Frame],
  rules_a: [Rule],
  depth_a: Size,
  b: [Frame],
  rules_b: [Rule],
  depth_b: Size,
  noise_fields: [Text],
) {
  spec first = analyze(a, rules_a, noise_fields, depth_a)
  spec second = analyze(b, rules_b, noise_fields, depth_b)
  spec frames_a = fields_at(a, first.key_frames, noise_fields)
  spec frames_b = fields_at(b, second.key_frames, noise_fields)
  spec text_a = frames_a.flat_map(fields => written(fields))
  spec text_b = frames_b.flat_map(fields => written(fields))
  claim if first.key == second.key and not collide(text_a, text_b) { frames_a == frames_b }

  if first.key == second.key and not collide(text_a, text_b) {
    hash_a = hash_of_text(text_a)
    hash_b = hash_of_text(text_b)
    a_key_reads_back(first.key, first.is_fallback, hash_a, second.is_fallback, hash_b)
    frames_read_back(frames_a, frames_b)
  }
}

// Chains are only lumped together if both or neither are fallbacks, and the frames in their keys
// differ only by repeats, short of two different texts that have the same SHA-256.
pub proof fn other_chains_are_kept_apart(
  a: [Frame],
  rules_a: [Rule],
  b: [Frame],
  rules_b: [Rule],
  noise_fields: [Text],
  key_depth: Size,
) {
  spec first = analyze(a, rules_a, noise_fields, key_depth)
  spec second = analyze(b, rules_b, noise_fields, key_depth)
  spec frames_a = in_key(a, first, noise_fields, key_depth)
  spec frames_b = in_key(b, second, noise_fields, key_depth)
  claim if first.key == second.key and not collide(key_text(frames_a), key_text(frames_b)) {
    first.is_fallback == second.is_fallback and differ_only_by_repeats(frames_a, frames_b)
  }

  // The key frames are these frames, folded.
  other_key_frames_are_kept_apart(a, rules_a, key_depth, b, rules_b, key_depth, noise_fields)
  folds_alike_exactly_by_repeats(frames_a, frames_b)
}

// Overflows only share a key if their key frames are the same set, short of two different texts
// that have the same SHA-256. That holds whichever kind of key it is, and whichever rules each was
// given.
pub proof fn other_overflows_are_kept_apart(
  a: [Frame],
  rules_a: [Rule],
  b: [Frame],
  rules_b: [Rule],
  noise_fields: [Text],
  key_depth: Size,
) {
  spec first = analyze_overflow(a, rules_a, noise_fields, key_depth).report
  spec second = analyze_overflow(b, rules_b, noise_fields, key_depth).report
  spec frames_a = fields_at(a, first.key_frames, noise_fields)
  spec frames_b = fields_at(b, second.key_frames, noise_fields)
  spec text_a = hashed(first.key, frames_a).flat_map(fields => written(fields))
  spec text_b = hashed(second.key, frames_b).flat_map(fields => written(fields))
  claim if first.key == second.key and not collide(text_a, text_b) {
    has_same_letters(frames_a, frames_b)
  }

  if first.key == second.key and not collide(text_a, text_b) {
    a_key_ends_with_its_hash(a, rules_a, noise_fields, key_depth)
    a_key_ends_with_its_hash(b, rules_b, noise_fields, key_depth)
    codec.hex_round_trip(hash_of_text(text_a))
    codec.hex_round_trip(hash_of_text(text_b))
    frames_read_back(hashed(first.key, frames_a), hashed(second.key, frames_b))
  }
}

// ---- The key and the blame of an overflow's cycle (rule 10) ----

// Under local rules, neither a cycle's depth nor where it stopped changes the key or the frame
// blamed. If it has an owned frame, nor does what lies above it.
pub proof fn a_cycle_has_one_key_and_culprit(
  a: [Frame],
  entry_a: [Frame],
  b: [Frame],
  entry_b: [Frame],
  cycle: [Frame],
  rules: [Rule],
  noise_fields: [Text],
  key_depth: Size,
) {
  spec turn = judged(cycle, rules, noise_fields)
  spec above_a = judged(entry_a, rules, noise_fields)
  spec above_b = judged(entry_b, rules, noise_fields)

  require are_local(rules)
  require overflows(judged(a, rules, noise_fields), above_a, turn)
  require overflows(judged(b, rules, noise_fields), above_b, turn)
  require above_a == above_b or any frame in turn { frame.mark == :owned }

  spec first = analyze_overflow(a, rules, noise_fields, key_depth).report
  spec second = analyze_overflow(b, rules, noise_fields, key_depth).report
  claim first.key == second.key
  claim blamed_fields(a, first, noise_fields) == blamed_fields(b, second, noise_fields)

  // Each chain's loop is the cycle, which then decides its report.
  the_middle_is_the_loop(judged(a, rules, noise_fields), above_a, turn)
  the_middle_is_the_loop(judged(b, rules, noise_fields), above_b, turn)
  reported_by_its_cycle(a, above_a, turn, rules, noise_fields, key_depth)
  reported_by_its_cycle(b, above_b, turn, rules, noise_fields, key_depth)
  if above_a != above_b {
    an_owned_cycle_ignores_its_entry(above_a, above_b, turn, key_depth)
  }
}

// Under local rules, cutting a cycle of different frames down to two turns changes neither the key
// nor the frame blamed, if it has no boundary. The other chain may be as short, or a long one.
pub proof fn two_turns_are_enough(
  short: [Frame],
  other: [Frame],
  cycle: [Frame],
  rules: [Rule],
  noise_fields: [Text],
  key_depth: Size,
) {
  spec turn = judged(cycle, rules, noise_fields)
  spec others = judged(other, rules, noise_fields)

  require are_local(rules), not has_boundary(turn)
  require only_circles(judged(short, rules, noise_fields), turn)
  require only_circles(others, turn) or overflows(others, [], turn)

  spec first = analyze_overflow(short, rules, noise_fields, key_depth).report
  spec second = analyze_overflow(other, rules, noise_fields, key_depth).report
  claim first.key == second.key
  claim blamed_fields(short, first, noise_fields) == blamed_fields(other, second, noise_fields)

  // Each chain's loop is the cycle, whichever way it's found.
  two_turns_are_the_loop(judged(short, rules, noise_fields), turn)
  if only_circles(others, turn) {
    two_turns_are_the_loop(others, turn)
  } else {
    the_middle_is_the_loop(others, [], turn)
  }

  reported_by_its_cycle(short, [], turn, rules, noise_fields, key_depth)
  reported_by_its_cycle(other, [], turn, rules, noise_fields, key_depth)
}

// ---- What a key depth changes (rule 11) ----

// The key at a depth is the one that the nearest frames get as a chain of their own, with no rules
// and no depth. So errors that have the same nearest frames share it.
pub proof fn the_nearest_frames_make_the_key(
  chain: [Frame],
  rules: [Rule],
  alone: [Frame],
  noise_fields: [Text],
  key_depth: Size,
) {
  spec report = analyze(chain, rules, noise_fields, key_depth)
  spec folded = plain_fold(keyed(chain, report, noise_fields))
  spec frames = alone.map(frame => key_fields(frame, noise_fields))
  claim if key_depth > 0 and not report.is_fallback and frames == folded.last_items(key_depth) {
    report.key == analyze(alone, [], noise_fields).key
  }

  all_remain_without_rules(alone, noise_fields)
}

// A key depth changes only a key and its frames, so it never changes which frame is blamed. It
// changes nothing in a fallback, or if it covers all the frames that remain.
pub proof fn a_depth_changes_only_the_key(
  chain: [Frame],
  rules: [Rule],
  noise_fields: [Text],
  key_depth: Size,
) {
  spec whole = analyze(chain, rules, noise_fields)
  spec near = analyze(chain, rules, noise_fields, key_depth)
  claim differ_only_in_key(near, whole)
  claim if whole.is_fallback or remaining_positions(whole.marks).size <= key_depth { near == whole }
}

// The same goes for an overflow, and there it changes neither the loop nor a key that's made from
// it.
pub proof fn a_depth_changes_only_an_ordinary_key(
  chain: [Frame],
  rules: [Rule],
  noise_fields: [Text],
  key_depth: Size,
) {
  spec whole = analyze_overflow(chain, rules, noise_fields)
  spec near = analyze_overflow(chain, rules, noise_fields, key_depth)
  claim near.loop_frames == whole.loop_frames and differ_only_in_key(near.report, whole.report)
  claim if whole.report.is_fallback or whole.report.key.starts_with("loop-") { near == whole }

  a_depth_changes_only_the_key(chain, rules, noise_fields, key_depth)
  only_a_core_has_a_loop_key(chain, rules, noise_fields)
  fields = chain.map(frame => key_fields(frame, noise_fields))
  marks = whole.report.marks
  prove near.report.marks == marks
  if not loop_copies(fields).filter(at => remains(marks, at)).is_empty() {
    prove near == whole
  } else if loop_copies(fields).is_empty() {
    prove if whole.report.is_fallback { near == whole }
  } else if kept_positions(marks).is_empty() {
    prove near == whole
  } else {
    prove not whole.report.is_fallback
  }
}

// ---- Terms for keys and reports ----

// The frames that remain, or else the whole chain, without their noise. Two of these frames are
// equal exactly when the given ones agree (`same_fields_exactly_when_agreeing`).
spec fn keyed(chain: [Frame], report: Report, noise_fields: [Text]) -> [List<Field>] {
  fields_at(chain, keyed_positions(report.marks), noise_fields)
}

// Those of them that are in the key at this depth.
spec fn in_key(
  chain: [Frame],
  report: Report,
  noise_fields: [Text],
  key_depth: Size,
) -> [List<Field>] {
  frames = keyed(chain, report, noise_fields)
  if report.is_fallback { frames } else { nearest(frames, key_depth) }
}

// The key frames, in the order that they're hashed for this kind of key.
spec fn hashed(key: [u8], frames: [List<Field>]) -> [List<Field>] {
  if key.starts_with("loop-") or key.starts_with("fallback-loop-") {
    as_set(frames)
  } else {
    frames
  }
}

spec fn collide(a: [u8], b: [u8]) -> Bool { a != b and hash_of_text(a) == hash_of_text(b) }

spec fn blamed_fields(chain: [Frame], report: Report, noise_fields: [Text]) -> List<Field>? {
  at = report.culprit else return none
  frame = chain.get(at) else return none
  key_fields(frame, noise_fields)
}

spec fn differ_only_in_key(a: Report, b: Report) -> Bool {
  a.culprit == b.culprit
    and a.marks == b.marks
    and a.boundary == b.boundary
    and a.is_fallback == b.is_fallback
}

// ---- Terms for the rules that a user gives ----

// Whether each rule tests no neighbor, and marks only the frame that it matches.
spec fn are_local(rules: [Rule]) -> Bool {
  every rule in rules {
    rule.frame_above is none and rule.frame_below is none and rule.target == :frame
  }
}

// Whether no condition of any rule names one of these fields.
spec fn never_test(rules: [Rule], fields: [Text]) -> Bool {
  every rule in rules {
    avoid(rule.frame, fields)
      and avoid(rule.frame_above else [], fields)
      and avoid(rule.frame_below else [], fields)
  }
}

spec fn avoid(conditions: [Condition], fields: [Text]) -> Bool {
  every condition in conditions {
    match condition {
      :equals(field, _) | :like(field, _) | :unlike(field, _) | :missing(field) =>
        not fields.has(field)
    }
  }
}

// Under local rules, this is all that a key or blame depends on in a frame.
spec data Judged { mark: Mark?, fields: List<Field> }

spec fn judged(chain: [Frame], rules: [Rule], noise_fields: [Text]) -> [Judged] {
  chain.map(frame => Judged {
    mark: local_mark(frame, rules),
    fields: key_fields(frame, noise_fields),
  })
}

spec fn local_mark(frame: Frame, rules: [Rule]) -> Mark? {
  opaque
  rules.last_where(rule => meets(frame, rule.frame))?.mark
}

// ---- Terms for cycles ----

// Whether each part of a chain has all of a cycle's frames, only those lie between the entry and
// the bottom, and the bottom has no other boundary. They may come in any order.
spec fn overflows(frames: [Judged], entry: [Judged], cycle: [Judged]) -> Bool {
  start = middle_start(frames.size)
  end = bottom_start(frames.size)
  not cycle.is_empty()
    and entry.is_prefix_of(frames[..start])
    and (every frame in cycle {
      frames[..start].has(frame) and frames[start..end].has(frame) and frames[end..].has(frame)
    })
    and (every at in entry.size..end { cycle.has(frames[at]) })
    and every at in end..frames.size { frames[at].mark != :boundary or cycle.has(frames[at]) }
}

// Whether a chain goes round just this cycle's frames, for at least two whole turns. It may start
// and stop anywhere in a turn.
spec fn only_circles(frames: [Judged], cycle: [Judged]) -> Bool {
  frames.size >= max(3, 2 * cycle.size)
    and not cycle.is_empty()
    and has_same_letters(frames[..cycle.size], cycle)
    and (every j in 0..cycle.size {
      every i in 0..j { frames[i].fields != frames[j].fields }
    })
    and every at in cycle.size..frames.size { frames[at] == frames[at - cycle.size] }
}

spec fn has_boundary(frames: [Judged]) -> Bool {
  any frame in frames { frame.mark == :boundary }
}
