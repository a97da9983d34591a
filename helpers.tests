import ./rules { Condition, Frame, Mark, Rule, Target }

// A chain with a frame for each word, whose only field is "function".
pub fn calls(functions: Str) -> List<Frame> {
  functions.words().map(function => Map<Text, Text>.of_pairs([("function", function)]))
}

pub fn named(pattern: Str) -> List<Condition> { [:like("function", pattern)] }

pub fn rule_for(pattern: Str, mark: Mark, target: Target = :frame) -> Rule {
  Rule { frame: named(pattern), target, mark }
}
