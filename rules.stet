// Frames, and the rules that match them.

import glob

// A frame's fields, by name. No name has a special meaning.
pub type Frame = Map<Text, Text>

// A test of one field, whose name comes first.
pub type Condition =
  | equals(Text, Text)
  // In the pattern, * matches any text, ? matches one character, and \ makes the next one literal.
  | like(Text, Text)
  // The opposite of `like`, so it also holds if the field is missing.
  | unlike(Text, Text)
  | missing(Text)

// An owned frame is preferred for blame. An ignored one is left out of the key and never blamed,
// and so is a boundary, along with everything above it.
pub type Mark = owned | ignored | boundary

// What a rule marks when it matches a frame. `all_above` and `all_below` leave that frame out.
pub type Target = frame | all_above | all_below

// A rule matches a frame if all of its conditions hold. One that has conditions for a neighbor,
// even an empty list of them, only matches a frame that has that neighbor.
pub data Rule {
  // This is only for explaining a report to people.
  name: Text = "",
  frame: List<Condition> = [],
  frame_above: List<Condition>? = none,
  frame_below: List<Condition>? = none,
  target: Target = :frame,
  mark: Mark,
}

fn Condition.holds(self, frame: Frame) -> Bool {
  match self {
    :equals(field, wanted) => frame.get(field) is some(value) and value == wanted
    :like(field, pattern) => is_like(frame, field, pattern)
    :unlike(field, pattern) => not is_like(frame, field, pattern)
    :missing(field) => not frame.has(field)
  }
}

fn is_like(frame: Frame, field: Str, pattern: Str) -> Bool {
  frame.get(field) is some(value) and glob.matches_wildcard(pattern, value)
}

// Whether the chain has a frame at this position, and it meets all the conditions.
fn has_frame(chain: [Frame], at: Int, conditions: [Condition]) -> Bool {
  chain.get(at) is some(frame) and conditions.all(condition => condition.holds(frame))
}

// Whether a frame meets all of these conditions. What a pattern matches is up to `glob`.
pub spec fn meets(frame: Frame, conditions: [Condition]) -> Bool {
  every condition in conditions {
    match condition {
      :equals(field, wanted) => frame.has(field) and frame[field] == wanted
      :like(field, pattern) => frame.has(field) and glob.matches_wildcard(pattern, frame[field])
      :unlike(field, pattern) =>
        not frame.has(field) or not glob.matches_wildcard(pattern, frame[field])
      :missing(field) => not frame.has(field)
    }
  }
}

// Whether the rule matches the frame at this position. The frame above it comes just before it.
pub spec fn is_match(rule: Rule, chain: [Frame], at: Int) -> Bool {
  opaque
  0 <= at < chain.size
    and meets(chain[at], rule.frame)
    and (if rule.frame_above is some(above) { at > 0 and meets(chain[at - 1], above) })
    and (if rule.frame_below is some(below) { at + 1 < chain.size and meets(chain[at + 1], below) })
}

pub fn Rule.matches(self, chain: [Frame], at: Size) -> Bool {
  claim result == is_match(self, chain, at)

  if not has_frame(chain, at, @frame) { return false }
  if @frame_above is some(above) and not has_frame(chain, at - 1, above) { return false }
  if @frame_below is some(below) and not has_frame(chain, at + 1, below) { return false }
  true
}
