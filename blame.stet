// Applies ordered rules to a chain of frames, to pick the frame to blame for an error and to give
// the error a grouping key that ignores noise.
//
// A chain is listed from its outermost frame down to the one where the error arose, so a frame's
// callers are above it.

pub module

// It's called while another error is being handled, so a panic would hide that error.
must not panic

import codec

import ./culprit { is_right_culprit, owned_among, pick_culprit }
import ./fold { is_increasing }
import ./grouping { digest, digest_set, fields_at, hash_of_text, key_text, nearest, set_text }
import ./identity { Fields, find_key_fields, key_fields }
import ./loop_culprit { is_loop_culprit, pick_loop_culprit }
import ./loops {
  are_lowest_copies, copies_among, find_copies_among, find_loop_copies, find_lowest_copies,
  loop_copies,
}
import ./marks { apply_rules, are_last_marks }
import ./remaining {
  find_core, find_kept_positions, find_lowest_boundary, find_remaining_positions,
  is_lowest_boundary, kept_positions, keyed_positions, remaining_among, remains,
}
import ./repeats { plain_fold }
import ./rules

pub type Frame = rules.Frame
pub type Condition = rules.Condition
pub type Mark = rules.Mark
pub type Target = rules.Target
pub type Rule = rules.Rule
pub type Marking = marks.Marking

// What an analysis found. Its positions refer to the chain and the rules that it was given.
pub data Report {
  // 64 hex digits, after a prefix that says what they're made from:
  // - With none, it's the frames that remain, or those that an overflow keeps.
  // - With "fallback-", it's the whole chain, since no frame remains.
  // - With "loop-", it's the set of an overflow's core frames and its culprit.
  // - With "fallback-loop-", it's the set of an overflow's loop frames, since no frame is kept.
  key: Text,
  // Whether the key is of either fallback kind. Only then is there no culprit.
  is_fallback: Bool,
  // The frames that the key is made from, in order. It has the lowest copy of each of them, or for
  // an overflow that has a loop, the lowest that's kept. A "fallback-loop-" key has `loop_frames`.
  key_frames: List<Size>,
  // The lowest owned frame that remains, or else the lowest frame that remains. For an overflow
  // that has a loop, it's one of the kept frames, and `analyze_overflow` says which.
  culprit: Size?,
  // The lowest boundary. The frames that remain are those below it that aren't ignored.
  boundary: Size?,
  // For each frame, its mark and the last rule that affected it, or none if no rule did.
  marks: List<Marking?>,
}

// Applies the rules in order, so that a later one overrides an earlier one. Rules can test the
// `noise_fields`, such as a line number, but the key leaves them out of any frame that has others.
//
// `key_depth` is from 0 to 2^56, and 0 asks for no limit. Otherwise the key is made from only that
// many of the remaining frames, which are the nearest to the error once repeats are folded. It
// doesn't affect blame or a fallback key.
pub fn analyze(
  chain: [Frame],
  rules: [Rule],
  noise_fields: [Text] = [],
  key_depth: Size = 0,
) -> Report {
  claim never panics
  claim terminates

  claim are_last_marks(result.marks, chain, rules)
  claim is_lowest_boundary(result.boundary, result.marks)
  claim is_right_culprit(result.culprit, result.marks)

  // An ignored frame is never blamed, and blame never reaches or crosses a boundary.
  claim if result.culprit is some(blamed) {
    blamed < chain.size
      and result.marks[blamed]?.mark != :ignored
      and every at in blamed..chain.size { result.marks[at]?.mark != :boundary }
  }

  // The fallback is used only when it has to be, and no other key has a discarded frame in it.
  claim result.is_fallback == every at in 0..chain.size { not remains(result.marks, at) }
  claim result.is_fallback == result.key.starts_with("fallback-")
  claim result.is_fallback or every at in result.key_frames { remains(result.marks, at) }

  // The key is the hash of the nearest remaining frames, or else of the whole chain, without noise
  // or repeats. `key_frames` lists just the frames that went into it. proved.stet has what follows.
  spec candidates = fields_at(chain, keyed_positions(result.marks), noise_fields)
  spec keyed_frames = if result.is_fallback { candidates } else { nearest(candidates, key_depth) }
  spec hex = codec.hex_of(hash_of_text(key_text(keyed_frames)))
  claim result.key == if result.is_fallback { "fallback-" + hex } else { hex }
  claim is_increasing(result.key_frames) and every at in result.key_frames { at < chain.size }
  claim fields_at(chain, result.key_frames, noise_fields) == plain_fold(keyed_frames)

  marks = apply_rules(chain, rules)
  remaining = find_remaining_positions(marks)
  if remaining.is_empty() {
    whole = digest(chain, List<Size>.filled_by(chain.size, at => Size(at)), noise_fields)
    report_fallback("fallback-{whole.hex}", whole.frames, marks)
  } else {
    report_ordinary(chain, marks, remaining, noise_fields, key_depth)
  }
}

// What `analyze_overflow` found.
pub data Overflow {
  // The lowest copy of each loop frame that's above the bottom, in order. It's empty if there's no
  // loop.
  loop_frames: List<Size>,
  // With no loop, this is the report of `analyze`. With one, it has the same marks and boundary,
  // and `analyze_overflow` says what the rest is.
  report: Report,
}

// Analyzes the chain of a stack overflow, which stops wherever room ran out and may be cut at the
// top. A *loop frame* has a copy in the chain's top third, its middle and its bottom third, and
// there's a loop if those fill more than half of the middle. But if they don't fill all of it, and
// the chain opens with two or more whole turns of a cycle that reaches the bottom, then the loop's
// frames are the cycle's, and copies in the top count as middle copies.
//
// With a loop, a frame is *kept* if it remains and isn't in the bottom, and the *core* is the kept
// middle copies of loop frames.
// - If there's a core, the key is "loop-" and a hash of the set of its frames and the culprit.
//   That's its first owned frame, going by fields, or else the lowest owned frame that's kept, or
//   else its first frame. The key frames are the lowest kept copy of each.
// - If only other frames are kept, it's as if `analyze` had found that just those remain.
// - If nothing is kept, it's a fallback, whose key is "fallback-loop-" and a hash of the set of
//   loop frames. Those are the key frames.
//
// `key_depth` only applies to a key that's made as `analyze` makes it, and not to a loop's.
pub fn analyze_overflow(
  chain: [Frame],
  rules: [Rule],
  noise_fields: [Text] = [],
  key_depth: Size = 0,
) -> Overflow {
  claim never panics
  claim terminates

  spec found = result.report
  claim are_last_marks(found.marks, chain, rules)
  claim is_lowest_boundary(found.boundary, found.marks)

  // An ignored frame is never blamed, and blame never reaches or crosses a boundary.
  claim if found.culprit is some(blamed) {
    blamed < chain.size
      and found.marks[blamed]?.mark != :ignored
      and every at in blamed..chain.size { found.marks[at]?.mark != :boundary }
  }

  // Only a fallback has no culprit, or has a discarded frame in its key.
  claim found.is_fallback == (found.culprit is none)
  claim found.is_fallback or every at in found.key_frames { remains(found.marks, at) }

  spec fields = chain.map(frame => key_fields(frame, noise_fields))
  spec in_loop = loop_copies(fields)
  spec in_kept = kept_positions(found.marks)
  spec in_core = remaining_among(found.marks, in_loop)
  claim are_lowest_copies(result.loop_frames, fields, in_loop)
  claim if in_loop.is_empty() { found == analyze(chain, rules, noise_fields, key_depth) }

  // The three ways to report a loop, in the order that they're described above.
  spec listed = fields_at(chain, found.key_frames, noise_fields)
  spec hex_of_set = codec.hex_of(hash_of_text(set_text(listed)))
  claim if not in_core.is_empty() {
    found.culprit is some(blamed)
      and is_loop_culprit(blamed, fields, found.marks, in_kept, in_core)
      and are_lowest_copies(
        found.key_frames,
        fields,
        copies_among(fields, in_kept, in_core + [blamed]),
      )
      and found.key == "loop-" + hex_of_set
  }

  spec kept_frames = nearest(fields_at(chain, in_kept, noise_fields), key_depth)
  claim if not in_loop.is_empty() and in_core.is_empty() and not in_kept.is_empty() {
    found.culprit == (owned_among(found.marks, in_kept).last() else in_kept.last())
      and is_increasing(found.key_frames)
      and listed == plain_fold(kept_frames)
      and found.key == codec.hex_of(hash_of_text(key_text(kept_frames)))
  }

  claim if not in_loop.is_empty() and in_kept.is_empty() {
    found.is_fallback
      and found.key_frames == result.loop_frames
      and found.key == "fallback-loop-" + hex_of_set
  }

  frames = chain.map(frame => find_key_fields(frame, noise_fields))
  copies = find_loop_copies(frames)
  loop_frames = find_lowest_copies(frames, copies)

  // From here on, what's known of the code's lists is known of those that the claims name.
  prove frames == fields and copies == in_loop
  if copies.is_empty() {
    return Overflow { loop_frames, report: analyze(chain, rules, noise_fields, key_depth) }
  }

  marks = apply_rules(chain, rules)
  kept = find_kept_positions(marks)
  core = find_core(marks, copies)
  report = if not core.is_empty() {
    report_core(frames, marks, kept, core)
  } else if not kept.is_empty() {
    report_ordinary(chain, marks, kept, noise_fields, key_depth)
  } else {
    report_fallback("fallback-loop-{digest_set(frames, loop_frames)}", loop_frames, marks)
  }

  Overflow { loop_frames, report }
}

// Makes the key from the frames at these positions, and blames one of them.
fn report_ordinary(
  chain: [Frame],
  take marks: List<Marking?>,
  positions: [Size],
  noise_fields: [Text],
  key_depth: Size,
) -> Report {
  proved require marks.size == chain.size
  proved require is_increasing(positions) and every at in positions { at < chain.size }
  claim not result.key.starts_with("fallback-")

  hashed = digest(chain, positions, noise_fields, key_depth)

  // A hash can't pass for a fallback key, since "l" isn't a hex digit.
  prove hashed.hex[2] != 'l'
  Report {
    key: hashed.hex,
    is_fallback: false,
    key_frames: hashed.frames,
    culprit: pick_culprit(marks, positions),
    boundary: find_lowest_boundary(marks),
    marks,
  }
}

// Makes the key from the set of the core's frames and the culprit, which may be outside the core.
fn report_core(frames: [Fields], take marks: List<Marking?>, kept: [Size], core: [Size]) -> Report {
  proved require marks.size == frames.size
  proved require is_increasing(kept) and every at in kept { at < frames.size }
  proved require is_increasing(core) and not core.is_empty() and every at in core { kept.has(at) }

  culprit = pick_loop_culprit(frames, marks, kept, core)
  key_frames = find_lowest_copies(frames, find_copies_among(frames, kept, core + [culprit]))
  Report {
    key: "loop-{digest_set(frames, key_frames)}",
    is_fallback: false,
    key_frames,
    culprit,
    boundary: find_lowest_boundary(marks),
    marks,
  }
}

fn report_fallback(
  take key: Text,
  take key_frames: List<Size>,
  take marks: List<Marking?>,
) -> Report {
  Report {
    key,
    is_fallback: true,
    key_frames,
    culprit: none,
    boundary: find_lowest_boundary(marks),
    marks,
  }
}
