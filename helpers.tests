// What the .tests files share, both here and in tests/.

import ./blame { Condition, Frame, Mark, Overflow, Report, Rule, Target, analyze, analyze_overflow }

// A chain with a frame for each word, whose only field is "function". But `b@1` also has "line" 1.
pub fn calls(functions: Str) -> List<Frame> {
  functions.words().map(word => {
    (function, line) = word.cut('@')
    var frame = Map<Text, Text>.of_pairs([("function", function)])
    if line is some(number) { frame["line"] = number }
    frame
  })
}

// Like `calls`, but each frame also has its own "line", which is its position.
pub fn with_lines(functions: Str) -> List<Frame> {
  var chain = calls(functions)
  for at in 0..chain.size { chain[at]["line"] = "{at}" }
  chain
}

// Numbers the frames up from the error, as a debugger does. A `?` has only that and an address.
pub fn numbered(functions: Str) -> List<Frame> {
  var chain = calls(functions)
  for at in 0..chain.size {
    if chain[at]["function"] == "?" { chain[at] = Map.of_pairs([("address", "0x10")]) }
    chain[at]["number"] = "{chain.size - 1 - at}"
  }

  chain
}

pub fn turns(cycle: Str, count: Int) -> Text { "{cycle} ".repeat(count) }

pub fn named(pattern: Str) -> List<Condition> { [:like("function", pattern)] }

pub fn rule_for(pattern: Str, mark: Mark, target: Target = :frame) -> Rule {
  Rule { frame: named(pattern), target, mark }
}

// A rule for each word, which gives this mark to the functions that are like it.
pub fn marking(patterns: Str, mark: Mark) -> List<Rule> {
  patterns.words().map(pattern => rule_for(pattern, mark))
}

pub const all_owned: List<Rule> = [Rule { mark: :owned }]

pub const ignore_unnamed = Rule { frame: [:missing("function")], mark: :ignored }

pub fn ordinary_key(functions: Str, rules: [Rule] = []) -> Text {
  analyze(calls(functions), rules).key
}

pub fn numbered_report(functions: Str, rules: [Rule], key_depth: Size = 0) -> Report {
  analyze(numbered(functions), rules, ["number", "address"], key_depth)
}

pub fn overflow(functions: Str, rules: [Rule] = []) -> Overflow {
  analyze_overflow(calls(functions), rules)
}

pub fn overflow_key(functions: Str, rules: [Rule] = []) -> Text {
  overflow(functions, rules).report.key
}

// This is what `printf '8:function1:a;8:function1:b;8:function1:c;' | sha256sum` prints.
pub const hash_of_a_b_c = "611d5fff3b7013cffd11be92fb8a4745f9bed8ca5609506291485c2ff777a556"
