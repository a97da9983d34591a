// Checks on drawn chains exactly when two of them share a key (rules 1, 2, 6 and 11 in NOTES.md),
// as a user sees it. grouping_limits.tests has examples of where rule 1 stops.
import blame { Condition, Frame, Mark, Report, Rule, Target }

import ../helpers { calls, ignore_unnamed, named, numbered_report, ordinary_key, rule_for }

// With few functions and lines, frames often agree and rules often match.
type Function = a | b | c | d
type Line = Int where 0 <= it < 3
data Call { function: Function, line: Line }
type Calls = List<Call> where it.size <= 8

fn chain_of(stack: [Call]) -> List<Frame> {
  stack.map(call => Map<Text, Text>.of_pairs([
    ("function", call.function.name),
    ("line", "{call.line}"),
  ]))
}

// A rule that uses any of a Rule's features, and may test the noise field.
data AnyRule {
  function: Function?,
  line: Line?,
  above: Function?,
  below: Function?,
  target: Target,
  mark: Mark,
}

type AnyRules = List<AnyRule> where it.size <= 5

fn AnyRule.rule(self) -> Rule {
  var frame = named(@function?.name else "*")
  if @line is some(line) { frame.push(:equals("line", "{line}")) }
  Rule {
    frame,
    frame_above: @above.map(function => named(function.name)),
    frame_below: @below.map(function => named(function.name)),
    target: @target,
    mark: @mark,
  }
}

// A rule that only tests a frame's own function, and only marks that frame.
data LocalRule { function: Function, mark: Mark }
type LocalRules = List<LocalRule> where it.size <= 4

fn LocalRule.rule(self) -> Rule { rule_for(@function.name, @mark) }

fn report_on(stack: [Call], rules: [Rule], key_depth: Size = 0) -> Report {
  blame.analyze(chain_of(stack), rules, noise_fields: ["line"], key_depth: key_depth)
}

// No key depth, and then some that a drawn chain often exceeds.
const key_depths: List<Size> = [0, 1, 2, 3, 4, 6]

fn on_line(stack: [Call], line: Line) -> List<Call> { stack.map(call => Call { ..call, line }) }

fn repeated(stretch: [Call], copies: Int) -> List<Call> {
  List.filled_by(copies * stretch.size, at => stretch[at % stretch.size])
}

test "under any rules, a key is the one that the remaining frames have alone" (
  stack: List<Call>,
  rules: AnyRules,
  line: Line,
) {
  report = report_on(stack, rules.map(rule => rule.rule()))
  var remaining = List<Call>()
  for at, call in stack {
    mark = report.marks[at]?.mark
    if mark == :boundary { remaining.clear() } else if mark != :ignored { remaining.push(call) }
  }

  if remaining.is_empty() {
    whole = report_on(on_line(stack, line), [])
    expect report.key == if stack.is_empty() { whole.key } else { "fallback-{whole.key}" }
  } else {
    expect report.key == report_on(on_line(remaining, line), []).key
  }
}

test "under local rules, recursion changes no key, even at other lines" (
  before: Calls,
  stretch: Calls,
  after: Calls,
  local: LocalRules,
  line: Line,
) {
  rules = local.map(rule => rule.rule())
  deeper = before + stretch + repeated(on_line(stretch, line), each(1, 2)) + after
  for key_depth in key_depths {
    expect report_on(deeper, rules, key_depth).key
      == report_on(before + stretch + after, rules, key_depth).key
  }
}

// A call on line 0 stands for a frame that has only noise.
fn with_unnamed(stack: [Call]) -> Text {
  stack.map(call => if call.line == 0 { "?" } else { call.function.name }).join(" ")
}

test "under local rules that ignore frames of only noise, renumbering only changes a fallback key" (
  before: Calls,
  stretch: Calls,
  after: Calls,
  local: LocalRules,
) {
  rules = local.map(rule => rule.rule()) + [ignore_unnamed]
  for key_depth in key_depths {
    shallow = numbered_report(with_unnamed(before + stretch + after), rules, key_depth)
    deep = numbered_report(with_unnamed(before + repeated(stretch, 3) + after), rules, key_depth)
    expect deep.is_fallback == shallow.is_fallback
    expect shallow.is_fallback or deep.key == shallow.key
  }
}

test "under local rules, an ignored frame only changes a fallback key" (
  before: Calls,
  added: Call,
  after: Calls,
  local: LocalRules,
) {
  rules = local.map(rule => rule.rule()) + [rule_for(added.function.name, :ignored)]
  for key_depth in key_depths {
    without = report_on(before + after, rules, key_depth)
    longer = report_on(before + [added] + after, rules, key_depth)
    expect longer.is_fallback == without.is_fallback
    expect without.is_fallback or longer.key == without.key
  }
}

// The ends of a recursion have other neighbors than its middle, and a mark for all above or below
// a match can then stop in the second copy from either end. The copies between are marked alike.
test "under any rules, identical copies past the fifth change no key" (
  before: Calls,
  stretch: Calls,
  after: Calls,
  any_rules: AnyRules,
) {
  rules = any_rules.map(rule => rule.rule())
  deeper = before + repeated(stretch, each(6, 9)) + after
  for key_depth in key_depths {
    expect report_on(deeper, rules, key_depth).key
      == report_on(before + repeated(stretch, 5) + after, rules, key_depth).key
  }
}

// The report, but with the key that the frames at these positions get as a chain of their own.
fn keyed_by(report: Report, stack: [Call], positions: [Size]) -> Report {
  alone = report_on(positions.map(at => stack[at]), [])
  Report { ..report, key: alone.key, key_frames: alone.key_frames.map(at => positions[at]) }
}

// A slow model of "Key depth" in README.md, and of which copies NOTES.md says are listed. It only
// asks for reports without a key depth.
fn model_at_depth(stack: [Call], rules: [Rule], key_depth: Size) -> Report {
  whole = report_on(stack, rules)
  remaining = List<Size>.filled_by(stack.size, at => Size(at)).filter(at => {
    whole.marks[at]?.mark != :ignored
      and whole.marks[at..].all(marking => marking?.mark != :boundary)
  })

  if key_depth == 0 or remaining.size <= key_depth { return whole }
  as_given = keyed_by(whole, stack, remaining.last_items(key_depth))
  folded = keyed_by(whole, stack, whole.key_frames.last_items(key_depth))

  // Rule 1 only overrides the frames as they were given where they have a repeat.
  expect as_given == folded or whole.key_frames != remaining
  if as_given.key == folded.key { as_given } else { folded }
}

test "under any rules, the report at a key depth is the model's" (
  stack: List<Call>,
  any_rules: AnyRules,
) {
  rules = any_rules.map(rule => rule.rule())
  for key_depth in key_depths {
    expect report_on(stack, rules, key_depth) == model_at_depth(stack, rules, key_depth)
  }
}

test "every chain of seven frames from three gets the model's report at every key depth" {
  for code in 0..3.pow(7) {
    stack = List.filled_by(7, at => Call { function: Function.all[code / 3.pow(at) % 3], line: 0 })
    for key_depth in 1..=7 {
      expect report_on(stack, [], key_depth) == model_at_depth(stack, [], key_depth)
    }
  }
}

test "nearest frames that appear nowhere else are the key, whatever repeats above them" (
  above: List<Call>,
) {
  chain = chain_of(above) + calls("total tax")
  report = blame.analyze(chain, [], ["line"], key_depth: 2)
  expect report.key == ordinary_key("total tax")
    and report.key_frames == [above.size, above.size + 1]
}
