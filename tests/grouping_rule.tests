// Checks exactly when two chains share a key (rules 1, 2 and 6 in NOTES.md), as a user sees it.
import blame { Condition, Frame, Mark, Report, Rule, Target }

import ../helpers { calls, named, rule_for }

// With few functions and lines, frames often agree and rules often match.
type Function = a | b | c | d
type Line = Int where 0 <= it < 3
data Call { function: Function, line: Line }
type Calls = List<Call> where it.size <= 8

fn chain_of(stack: [Call]) -> List<Frame> {
  stack.map(call => Map<Text, Text>.of_pairs([
    ("function", call.function.name),
    ("line", "{call.line}"),
  ]))
}

// A rule that uses any of a Rule's features, and may test the noise field.
data AnyRule {
  function: Function?,
  line: Line?,
  above: Function?,
  below: Function?,
  target: Target,
  mark: Mark,
}

type AnyRules = List<AnyRule> where it.size <= 5

fn AnyRule.rule(self) -> Rule {
  var frame = named(@function?.name else "*")
  if @line is some(line) { frame.push(:equals("line", "{line}")) }
  Rule {
    frame,
    frame_above: @above.map(function => named(function.name)),
    frame_below: @below.map(function => named(function.name)),
    target: @target,
    mark: @mark,
  }
}

// A rule that only tests a frame's own function, and only marks that frame.
data LocalRule { function: Function, mark: Mark }
type LocalRules = List<LocalRule> where it.size <= 4

fn LocalRule.rule(self) -> Rule { rule_for(@function.name, @mark) }

fn report_on(stack: [Call], rules: [Rule]) -> Report {
  blame.analyze(chain_of(stack), rules, noise_fields: ["line"])
}

fn on_line(stack: [Call], line: Line) -> List<Call> { stack.map(call => Call { ..call, line }) }

fn repeated(stretch: [Call], copies: Int) -> List<Call> {
  List.filled_by(copies * stretch.size, at => stretch[at % stretch.size])
}

test "under any rules, a key is the one that the remaining frames have alone" (
  stack: List<Call>,
  rules: AnyRules,
  line: Line,
) {
  report = report_on(stack, rules.map(rule => rule.rule()))
  var remaining = List<Call>()
  for at, call in stack {
    mark = report.marks[at]?.mark
    if mark == :boundary { remaining.clear() } else if mark != :ignored { remaining.push(call) }
  }

  if remaining.is_empty() {
    whole = report_on(on_line(stack, line), [])
    expect report.key == if stack.is_empty() { whole.key } else { "fallback-{whole.key}" }
  } else {
    expect report.key == report_on(on_line(remaining, line), []).key
  }
}

test "under local rules, recursion changes no key, even at other lines" (
  before: Calls,
  stretch: Calls,
  after: Calls,
  local: LocalRules,
  line: Line,
) {
  rules = local.map(rule => rule.rule())
  deeper = before + stretch + repeated(on_line(stretch, line), each(1, 2)) + after
  expect report_on(deeper, rules).key == report_on(before + stretch + after, rules).key
}

test "under local rules, an ignored frame only changes a fallback key" (
  before: Calls,
  added: Call,
  after: Calls,
  local: LocalRules,
) {
  rules = local.map(rule => rule.rule()) + [rule_for(added.function.name, :ignored)]
  without = report_on(before + after, rules)
  longer = report_on(before + [added] + after, rules)
  expect longer.is_fallback == without.is_fallback
  expect without.is_fallback or longer.key == without.key
}

// The ends of a recursion have other neighbors than its middle, and a mark for all above or below
// a match can then stop in the second copy from either end. The copies between are marked alike.
test "under any rules, identical copies past the fifth change no key" (
  before: Calls,
  stretch: Calls,
  after: Calls,
  any_rules: AnyRules,
) {
  rules = any_rules.map(rule => rule.rule())
  expect report_on(before + repeated(stretch, each(6, 9)) + after, rules).key
    == report_on(before + repeated(stretch, 5) + after, rules).key
}

// The tests below show why the rule stops where it does. In each, other frames remain.

fn key_of(functions: Str, rules: [Rule]) -> Text { blame.analyze(calls(functions), rules).key }

test "a rule that tests a neighbor can tell depths apart" {
  rules = [Rule { frame: named("w"), frame_above: named("main"), mark: :ignored }]
  expect key_of("main w x", rules) == key_of("main x", [])
  expect key_of("main w w x", rules) == key_of("main w x", [])
}

test "a rule that marks all above or below a frame can tell depths apart" {
  below = [rule_for("*", :ignored), rule_for("x", :owned, :all_below)]
  expect key_of("a x b", below) == key_of("b", [])
  expect key_of("a x b a x b", below) == key_of("b a x b", [])

  above = [rule_for("*", :ignored), rule_for("x", :owned, :all_above)]
  expect key_of("a x b", above) == key_of("a", [])
  expect key_of("a x b a x b", above) == key_of("a x b a", [])
}

test "a rule that tests a noise field can tell lines apart" {
  rules = [Rule { frame: [:equals("line", "2")], mark: :ignored }]
  stack = [Call { function: :a, line: 0 }, Call { function: :b, line: 2 }]
  expect report_on(stack, rules).key == key_of("a", [])
  expect report_on(on_line(stack, 1), rules).key == key_of("a b", [])
}

test "ignored frames are in a fallback key" {
  rules = [rule_for("d", :boundary), rule_for("n*", :ignored)]
  expect key_of("my d n1", rules) == "fallback-{key_of("my d n1", [])}"
  expect key_of("my n2 d n1", rules) == "fallback-{key_of("my n2 d n1", [])}"
  expect key_of("my d n1", rules) != key_of("my n2 d n1", rules)
}
