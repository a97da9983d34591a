// What the .tests files share, both here and in tests/.

import ./blame { Condition, Frame, Mark, Overflow, Rule, Target, analyze, analyze_overflow }

// A chain with a frame for each word, whose only field is "function".
pub fn calls(functions: Str) -> List<Frame> {
  functions.words().map(function => Map<Text, Text>.of_pairs([("function", function)]))
}

// Like `calls`, but each frame also has its own "line", which is its position.
pub fn with_lines(functions: Str) -> List<Frame> {
  var chain = calls(functions)
  for at in 0..chain.size { chain[at]["line"] = "{at}" }
  chain
}

pub fn named(pattern: Str) -> List<Condition> { [:like("function", pattern)] }

pub fn rule_for(pattern: Str, mark: Mark, target: Target = :frame) -> Rule {
  Rule { frame: named(pattern), target, mark }
}

// A rule for each word, which gives this mark to the functions that are like it.
pub fn marking(patterns: Str, mark: Mark) -> List<Rule> {
  patterns.words().map(pattern => rule_for(pattern, mark))
}

pub fn ordinary_key(functions: Str, rules: [Rule] = []) -> Text {
  analyze(calls(functions), rules).key
}

pub fn overflow(functions: Str, rules: [Rule] = []) -> Overflow {
  analyze_overflow(calls(functions), rules)
}

pub fn overflow_key(functions: Str, rules: [Rule] = []) -> Text {
  overflow(functions, rules).report.key
}
