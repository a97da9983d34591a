// Examples of how a key depth groups errors ("Key depth" in README.md, and rules 2 and 11 in
// NOTES.md), as a user sees it.
import blame { Overflow, Report, Rule }

import ../helpers { calls, marking, ordinary_key, with_lines }

fn at_depth(key_depth: Size, functions: Str, rules: [Rule] = []) -> Report {
  blame.analyze(calls(functions), rules, key_depth: key_depth)
}

fn without_depth(functions: Str, rules: [Rule] = []) -> Report {
  blame.analyze(calls(functions), rules)
}

test "errors that differ only above the nearest frames share a key" {
  rules = marking("*", :owned)
  chains = ["main web cart total tax", "cron invoice total tax", "main web cart quote tax"]
  [web, cron, quote] = chains.map(chain => at_depth(2, chain, rules)) else panic("three chains")
  expect web.key_frames == [3, 4] and web.culprit == 4 and web.key == ordinary_key("total tax")
  expect cron.key_frames == [2, 3] and cron.key == web.key
  expect quote.key != web.key

  expect Set.of(chains.map(chain => at_depth(1, chain, rules).key)).size == 1
  expect Set.of(chains.map(chain => at_depth(3, chain, rules).key)).size == 3
}

test "a depth of 0, or one that covers the chain, changes nothing" {
  report = at_depth(each(0, 3, 4, 1_000_000, 1 << 56), "main total tax")
  expect report == without_depth("main total tax") and report.key_frames == [0, 1, 2]
}

test "discarded frames don't count toward the depth" {
  rules = marking("wrap log", :ignored) + marking("serve", :boundary)
  chain = "main serve cart total wrap tax log"
  report = at_depth(2, chain, rules)
  expect report.boundary == 1 and report.culprit == 5
  expect report.key_frames == [3, 5] and report.key == ordinary_key("total tax")

  deeper = at_depth(4, chain, rules)
  expect deeper == without_depth(chain, rules) and deeper.key_frames == [2, 3, 5]
}

test "a library's callers are lumped together unless it's ignored, and are blamed either way" {
  rules = marking("save load", :owned)
  save = at_depth(2, "main save query send", rules)
  expect save.culprit == 1 and save.key_frames == [2, 3]
  expect at_depth(2, "main load query send", rules).key == save.key

  ignoring = rules + marking("query send", :ignored)
  saving = at_depth(2, "main save query send", ignoring)
  loading = at_depth(2, "main load query send", ignoring)
  expect saving.key_frames == [0, 1] and loading.key_frames == [0, 1]
  expect saving.key != loading.key
}

test "a fallback key has the whole chain at any depth" {
  rules = marking("*", :ignored)
  for chain in ["a x", "b x"] {
    report = at_depth(1, chain, rules)
    expect report == without_depth(chain, rules)
    expect report.is_fallback and report.key_frames == [0, 1]
  }

  expect at_depth(1, "a x", rules).key != at_depth(1, "b x", rules).key
  expect at_depth(1, "", rules) == without_depth("", rules)
}

test "the nearest frames agree apart from noise" {
  long = with_lines("main cart total tax")
  short = with_lines("cron total tax")
  expect blame.analyze(long, [], ["line"], 2).key == blame.analyze(short, [], ["line"], 2).key
  expect blame.analyze(long, [], [], 2).key != blame.analyze(short, [], [], 2).key
}

test "a recursion doesn't push its callers out of the key" {
  copies = each(1, 2, 3, 50)
  direct = at_depth(2, "cart total {"tax ".repeat(copies)}")
  expect direct.key == ordinary_key("total tax") and direct.key_frames == [1, 1 + copies]

  mutual = with_lines("main cart {"walk visit ".repeat(copies)} tax")
  expect blame.analyze(mutual, [], ["line"], 4).key == ordinary_key("cart walk visit tax")
}

test "the key frames are among the last frames, wherever those give the same key" {
  chain = "main a b c a b c a"
  expect without_depth(chain).key_frames == [0, 1, 5, 6, 7]
  expect at_depth(4, chain).key_frames == [4, 5, 6, 7]
  expect at_depth(4, chain).key == ordinary_key("a b c a")
}

test "frames above the nearest decide what's a repeat" {
  expect at_depth(3, "x a b a").key == ordinary_key("a b a")
  expect at_depth(3, "b a b a").key == ordinary_key("b a")
}

fn overflow_at_depth(key_depth: Size, functions: Str, rules: [Rule]) -> Overflow {
  blame.analyze_overflow(calls(functions), rules, key_depth: key_depth)
}

fn save_into_ignored_loop() -> List<Rule> { marking("save", :owned) + marking("x y", :ignored) }

test "the depth applies to the kept frames of a call into an ignored loop" {
  web = overflow_at_depth(1, "web save {"x y ".repeat(5)}", save_into_ignored_loop())
  expect web.loop_frames == [6, 7] and web.report.culprit == 1
  expect web.report.key_frames == [1] and web.report.key == ordinary_key("save")

  cron = overflow_at_depth(1, "cron job save {"x y ".repeat(6)}", save_into_ignored_loop())
  expect cron.loop_frames == [8, 9] and cron.report.culprit == 2
  expect cron.report.key_frames == [2] and cron.report.key == web.report.key
}

test "neither repeats among the kept frames nor frames in the bottom count toward the depth" {
  found =
    overflow_at_depth(2, "main web save save {"x y ".repeat(9)} log", save_into_ignored_loop())
  expect found.report.key_frames == [1, 3] and found.report.key == ordinary_key("web save")
}

test "an overflow with no loop gets the ordinary report at its depth" {
  found = overflow_at_depth(1, "main cart total tax", save_into_ignored_loop())
  expect found.loop_frames.is_empty() and found.report.key_frames == [3]
  expect found.report.key == ordinary_key("tax")
  expect found.report == at_depth(1, "main cart total tax", save_into_ignored_loop())
}

test "a loop's key is the same at any depth" {
  chain = "main {"a b c ".repeat(4)}"
  found = overflow_at_depth(1, chain, marking("*", :owned))
  expect found == blame.analyze_overflow(calls(chain), marking("*", :owned))
  expect found.loop_frames == [6, 7, 8] and found.report.key_frames == [6, 7, 8]
  expect found.report.culprit == 7 and found.report.key.starts_with("loop-")

  fallback = overflow_at_depth(1, chain, marking("*", :ignored))
  expect fallback == blame.analyze_overflow(calls(chain), marking("*", :ignored))
  expect fallback.report.key.starts_with("fallback-loop-")
}
