import ./helpers { calls, rule_for }

// A frame's name says how it's marked.
fn rules_by_name() -> List<Rule> {
  [rule_for("my*", :owned), rule_for("noise*", :ignored), rule_for("|", :boundary)]
}

fn report_on(functions: Str) -> Report { analyze(calls(functions), rules_by_name()) }

fn blamed(functions: Str) -> Size? { report_on(functions).culprit }

test blamed {
  "my1 lib my2 lib noise" => 2
  "my lib lib"            => 0
  "lib1 lib2 noise"       => 1
  "my my my"              => 2
  "my1 | my2 lib"         => 2
  "my1 | my2 | lib noise" => 4
  "my | noise"            => none
  "my |"                  => none
  "noise noise"           => none
  ""                      => none
}

test "the lowest boundary is the one that's reported" {
  expect report_on("a | b | c").boundary == 3
  expect report_on("a b").boundary is none
}

test "a later rule can take a boundary away, or bring an ignored frame back" {
  chain = calls("my | noise lib")
  expect analyze(chain, rules_by_name()).culprit == 3
  expect analyze(chain, rules_by_name() + [rule_for("|", :ignored)]).culprit == 0
  expect analyze(chain, rules_by_name() + [rule_for("noise", :owned)]).culprit == 2
}

test "a frame above a boundary still shows the rule that marked it" {
  expect report_on("my | lib").marks
    == [Marking { mark: :owned, rule: 0 }, Marking { mark: :boundary, rule: 2 }, none]
}
