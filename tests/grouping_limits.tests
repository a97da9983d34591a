// Examples that show why rule 1 in NOTES.md stops where it does, as a user sees it.
import blame { Rule }

import ../helpers { calls, ignore_unnamed, named, numbered_report, ordinary_key, rule_for }

test "a rule that tests a neighbor can tell depths apart" {
  rules = [Rule { frame: named("w"), frame_above: named("main"), mark: :ignored }]
  expect ordinary_key("main w x", rules) == ordinary_key("main x")
  expect ordinary_key("main w w x", rules) == ordinary_key("main w x")
}

test "a rule that marks all above or below a frame can tell depths apart" {
  below = [rule_for("*", :ignored), rule_for("x", :owned, :all_below)]
  expect ordinary_key("a x b", below) == ordinary_key("b")
  expect ordinary_key("a x b a x b", below) == ordinary_key("b a x b")

  above = [rule_for("*", :ignored), rule_for("x", :owned, :all_above)]
  expect ordinary_key("a x b", above) == ordinary_key("a")
  expect ordinary_key("a x b a x b", above) == ordinary_key("a x b a")
}

test "a rule that tests a noise field can tell lines apart" {
  rules = [Rule { frame: [:equals("line", "2")], mark: :ignored }]
  expect blame.analyze(calls("a@0 b@2"), rules, ["line"]).key == ordinary_key("a")
  expect blame.analyze(calls("a@1 b@1"), rules, ["line"]).key == ordinary_key("a b")
}

test "a rule that tests a noise field can tell depths apart" {
  rules = [Rule { frame: [:equals("line", "20")], mark: :ignored }]
  shallow = calls("main walk@20 db")
  deep = calls("main walk@10 walk@20 db")
  expect blame.analyze(shallow, rules, ["line"]).key == ordinary_key("main db")
  expect blame.analyze(deep, rules, ["line"]).key == ordinary_key("main walk db")
}

test "a numbered frame that has only noise tells depths apart, unless it's ignored" {
  expect numbered_report("? walk db", []).key != numbered_report("? walk walk db", []).key
  expect numbered_report(each("? walk db", "? walk walk db"), [ignore_unnamed]).key
    == ordinary_key("walk db")
}

test "a numbered frame that has only noise tells depths apart in a fallback key" {
  rules = [ignore_unnamed, rule_for("*", :ignored)]
  expect numbered_report("? walk db", rules).key != numbered_report("? walk walk db", rules).key
}

test "ignored frames are in a fallback key" {
  rules = [rule_for("d", :boundary), rule_for("n*", :ignored)]
  expect ordinary_key("my d n1", rules) == "fallback-{ordinary_key("my d n1")}"
  expect ordinary_key("my n2 d n1", rules) == "fallback-{ordinary_key("my n2 d n1")}"
  expect ordinary_key("my d n1", rules) != ordinary_key("my n2 d n1", rules)
}
