// Applies ordered rules to a chain of frames, to pick the frame to blame for an error and to give
// the error a grouping key that ignores noise.
//
// A chain is listed from its outermost frame down to the one where the error arose, so a frame's
// callers are above it.

pub module

import ./culprit { is_right_culprit, lowest_boundary, pick_culprit }
import ./marks { apply_rules, are_last_marks }
import ./rules

pub type Frame = rules.Frame
pub type Condition = rules.Condition
pub type Mark = rules.Mark
pub type Target = rules.Target
pub type Rule = rules.Rule
pub type Marking = marks.Marking

// What `analyze` found. Its positions refer to the chain and the rules that it was given.
pub data Report {
  // The lowest owned frame that remains, or else the lowest frame that remains.
  culprit: Size?,
  // The lowest boundary. The frames that remain are those below it that aren't ignored.
  boundary: Size?,
  // For each frame, its mark and the last rule that affected it, or none if no rule did.
  marks: List<Marking?>,
}

// Applies the rules in order, so that a later one overrides an earlier one.
pub fn analyze(chain: [Frame], rules: [Rule]) -> Report {
  claim are_last_marks(result.marks, chain, rules)
  claim is_right_culprit(result.culprit, result.marks)

  // An ignored frame is never blamed, and blame never reaches or crosses a boundary.
  claim if result.culprit is some(blamed) {
    blamed < chain.size
      and result.marks[blamed]?.mark != :ignored
      and every at in blamed..chain.size { result.marks[at]?.mark != :boundary }
  }

  marks = apply_rules(chain, rules)
  Report { culprit: pick_culprit(marks), boundary: lowest_boundary(marks), marks }
}
