import ./helpers { calls, named }

fn match_positions(rule: Rule, functions: Str) -> List<Int> {
  chain = calls(functions)
  var positions = List<Int>()
  for at in 0..chain.size {
    if rule.matches(chain, at) { positions.push(at) }
  }

  positions
}

fn holds_for_cart(condition: Condition) -> Bool {
  condition.holds(Map.of_pairs([("module", "shop.cart"), ("file", `C:\café\a.py`), ("note", "")]))
}

test holds_for_cart {
  :equals("module", "shop.cart") => true
  :equals("module", "shop")      => false
  :equals("module", "shop.*")    => false
  :equals("note", "")            => true
  :equals("line", "")            => false
  :like("module", "shop.*")      => true
  :like("module", "Shop.*")      => false
  :like("module", "cart")        => false
  :like("file", `C:\\caf?\\*`)   => true
  :like("note", "*")             => true
  :like("line", "*")             => false
  :unlike("module", "shop.*")    => false
  :unlike("module", "web.*")     => true
  :unlike("line", "*")           => true
  :missing("line")               => true
  :missing("note")               => false
}

test "a rule needs all of its conditions to hold" {
  rule = Rule { frame: [:like("function", "a*"), :unlike("function", "*z")], mark: :owned }
  expect match_positions(rule, "ab az b a") == [0, 3]
}

test "a rule with no conditions matches every frame" {
  expect match_positions(Rule { mark: :owned }, "a b") == [0, 1]
}

test "a rule can test the frames just above and below" {
  chain = "a x b a x c x b"
  rule = Rule { frame: named("x"), mark: :owned }
  expect match_positions(Rule { ..rule, frame_above: named("a") }, chain) == [1, 4]
  expect match_positions(Rule { ..rule, frame_below: named("b") }, chain) == [1, 6]

  between = Rule { ..rule, frame_above: named("a"), frame_below: named("b") }
  expect match_positions(between, chain) == [1]
}

test "a neighbor that isn't there meets no conditions, even negative ones" {
  conditions = each(List<Condition>(), [:missing("line")], [:unlike("function", "z")])
  expect match_positions(Rule { frame_above: conditions, mark: :owned }, "a b c") == [1, 2]
  expect match_positions(Rule { frame_below: conditions, mark: :owned }, "a b c") == [0, 1]
}
