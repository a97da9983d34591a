// Applies ordered rules to a chain of frames, to pick the frame to blame for an error and to give
// the error a grouping key that ignores noise.
//
// A chain is listed from its outermost frame down to the one where the error arose, so a frame's
// callers are above it.

pub module

// It's called while another error is being handled, so a panic would hide that error.
must not panic

import codec

import ./culprit {
  is_lowest_boundary, is_right_culprit, keyed_positions, lowest_boundary, pick_culprit,
  remaining_frames, remains,
}
import ./fold { is_increasing }
import ./grouping { digest, fields_at, hash_of_text, key_text }
import ./marks { apply_rules, are_last_marks }
import ./repeats { plain_fold }
import ./rules

pub type Frame = rules.Frame
pub type Condition = rules.Condition
pub type Mark = rules.Mark
pub type Target = rules.Target
pub type Rule = rules.Rule
pub type Marking = marks.Marking

// What `analyze` found. Its positions refer to the chain and the rules that it was given.
pub data Report {
  // 64 hex digits, which follow "fallback-" in a fallback key.
  key: Text,
  // Whether no frame remains, so that the key is made from the whole chain and there's no culprit.
  is_fallback: Bool,
  // The frames that the key is made from, in order. It has the lowest copy of each of them.
  key_frames: List<Size>,
  // The lowest owned frame that remains, or else the lowest frame that remains.
  culprit: Size?,
  // The lowest boundary. The frames that remain are those below it that aren't ignored.
  boundary: Size?,
  // For each frame, its mark and the last rule that affected it, or none if no rule did.
  marks: List<Marking?>,
}

// Applies the rules in order, so that a later one overrides an earlier one. Rules can test the
// `noise_fields`, such as a line number, but the key leaves them out of any frame that has others.
pub fn analyze(chain: [Frame], rules: [Rule], noise_fields: [Text] = []) -> Report {
  claim never panics
  claim terminates

  claim are_last_marks(result.marks, chain, rules)
  claim is_lowest_boundary(result.boundary, result.marks)
  claim is_right_culprit(result.culprit, result.marks)

  // An ignored frame is never blamed, and blame never reaches or crosses a boundary.
  claim if result.culprit is some(blamed) {
    blamed < chain.size
      and result.marks[blamed]?.mark != :ignored
      and every at in blamed..chain.size { result.marks[at]?.mark != :boundary }
  }

  // The fallback is used only when it has to be, and no other key has a discarded frame in it.
  claim result.is_fallback == every at in 0..chain.size { not remains(result.marks, at) }
  claim result.is_fallback == result.key.starts_with("fallback-")
  claim result.is_fallback or every at in result.key_frames { remains(result.marks, at) }

  // The key is the hash of the remaining frames, or else of all of them, without noise or repeats.
  // `key_frames` lists just the frames that went into it. proved.stet has what follows from that.
  spec keyed_frames = fields_at(chain, keyed_positions(result.marks), noise_fields)
  spec hex = codec.hex_of(hash_of_text(key_text(keyed_frames)))
  claim result.key == if result.is_fallback { "fallback-" + hex } else { hex }
  claim is_increasing(result.key_frames) and every at in result.key_frames { at < chain.size }
  claim fields_at(chain, result.key_frames, noise_fields) == plain_fold(keyed_frames)

  marks = apply_rules(chain, rules)
  remaining = remaining_frames(marks)
  is_fallback = remaining.is_empty()
  keyed = if is_fallback { List<Size>.filled_by(chain.size, at => Size(at)) } else { remaining }
  hashed = digest(chain, keyed, noise_fields)

  // A hash can't pass for a fallback key, since "l" isn't a hex digit.
  prove hashed.hex[2] != 'l'
  Report {
    key: if is_fallback { "fallback-{hashed.hex}" } else { hashed.hex },
    is_fallback,
    key_frames: hashed.frames,
    culprit: pick_culprit(marks),
    boundary: lowest_boundary(marks),
    marks,
  }
}
