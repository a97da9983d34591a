import ./helpers { calls, named, rule_for }

// Writes a word for each frame: its mark and the rule that set it, or "-" if it has none.
fn marked(functions: Str, rules: [Rule]) -> Text {
  marks = apply_rules(calls(functions), rules)
  marks.map(marking => marking.map(last => "{last.mark.name}{last.rule}") else "-").join(" ")
}

expect marked("", [rule_for("*", :owned)]) == ""
expect marked("a b", []) == "- -"

test "a rule marks the frame that it matches, or all those above or below it" {
  expect marked("a b x c d", [rule_for("x", :boundary)]) == "- - boundary0 - -"
  expect marked("a b x c d", [rule_for("x", :owned, :all_above)]) == "owned0 owned0 - - -"
  expect marked("a b x c d", [rule_for("x", :ignored, :all_below)]) == "- - - ignored0 ignored0"
}

test "every match counts, so one match can mark another" {
  expect marked("a x b x c", [rule_for("x", :owned, :all_above)]) == "owned0 owned0 owned0 - -"
  expect marked("a x b x c", [rule_for("x", :owned, :all_below)]) == "- - owned0 owned0 owned0"
}

test "a match at the end of the chain has nothing beyond it to mark" {
  expect marked("x a", [rule_for("x", :owned, :all_above)]) == "- -"
  expect marked("a x", [rule_for("x", :owned, :all_below)]) == "- -"
}

test "a later rule overrides an earlier one" {
  rules = [rule_for("*", :ignored), rule_for("a*", :owned), rule_for("ab", :boundary)]
  expect marked("a ab c", rules) == "owned1 boundary2 ignored0"
  expect marked("a ab c", rules.reversed()) == "ignored2 ignored2 ignored2"
}

test "a rule that repeats a frame's mark is still the last to affect it" {
  expect marked("a b", [rule_for("*", :owned), rule_for("b", :owned)]) == "owned0 owned1"
}

test "an ignored frame is still a neighbor" {
  below_x = Rule { frame_above: named("x"), mark: :owned }
  expect marked("x a b", [rule_for("x", :ignored), below_x]) == "ignored0 owned1 -"
}
