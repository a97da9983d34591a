// Applies ordered rules to a chain of frames, to pick the frame to blame for an error and to give
// the error a grouping key that ignores noise.

pub module

import ./marks
import ./rules

pub type Frame = rules.Frame
pub type Condition = rules.Condition
pub type Mark = rules.Mark
pub type Target = rules.Target
pub type Rule = rules.Rule
pub type Marking = marks.Marking
