// Examples of how overflows are grouped and blamed ("Overflows in detail" in README.md, and rules 2
// and 10 in NOTES.md), as a user sees it. short_overflow.tests has the chains with under three
// turns.
import blame { Overflow, Rule }

import ../helpers {
  all_owned, calls, hash_of_a_b_c, ignore_unnamed, marking, named, numbered, ordinary_key, overflow,
  overflow_key, turns, with_lines,
}

// These are what `printf '8:function4:save;8:function1:x;8:function1:y;' | sha256sum` prints, and
// so on.
const hash_of_save_x_y = "84a113e404bff3c8067488d870831def3c5fe9d312001a07331e69b9d76afefc"
const hash_of_x_y = "87408d5f8e0bbfe684f83648adbf16ee1eb5f3ede1ffae32b2545278a78fa851"

test "a loop has one key and culprit, wherever it was entered, cut or stopped" {
  rules = marking("*", :owned)
  found = overflow("main {turns("a b c", 4)}", rules)
  expect found.loop_frames == [6, 7, 8] and found.report.key_frames == [6, 7, 8]
  expect found.report.culprit == 7 and not found.report.is_fallback
  expect found.report.key == "loop-{hash_of_a_b_c}"

  (functions, culprit) = each(
    ("main {turns("a b c", 4)} a b log", 10),
    (turns("c a b", 5), 7),
    ("cron job {turns("b c a", 300)}", 601),
  )

  report = overflow(functions, rules).report
  expect report.key == found.report.key and report.culprit == culprit
  expect functions.words().get(culprit) == "a"
}

test "the first frame by its fields is blamed, unless another is owned" {
  found = overflow(turns("b ab", 3))
  expect found.loop_frames == [2, 3] and found.report.culprit == 3

  owned = overflow(turns("b ab", 3), marking("b", :owned)).report
  expect owned.culprit == 2 and owned.key == found.report.key
  expect overflow_key(turns("b ab x", 3)) != found.report.key
}

test "two of my functions that overflow the same library loop stay apart" {
  rules = marking("save load get", :owned)
  found = overflow("save {turns("x y", 4)}", rules)
  expect found.loop_frames == [4, 5] and found.report.key_frames == [0, 4, 5]
  expect found.report.culprit == 0 and found.report.key == "loop-{hash_of_save_x_y}"

  in_helper = overflow("save {turns("x y", 4)} get", rules).report
  expect in_helper.key == found.report.key and in_helper.culprit == 0
  expect overflow_key("load {turns("x y", 4)}", rules) != found.report.key
}

test "a loop's key doesn't say whether my frame was in the loop or above it" {
  rules = marking("save", :owned)
  inside = overflow(turns("save x y", 3), rules)
  expect inside.loop_frames == [3, 4, 5] and inside.report.key_frames == [3, 4, 5]
  expect inside.report.culprit == 3 and inside.report.key == "loop-{hash_of_save_x_y}"

  above = overflow("save {turns("x y", 4)}", rules)
  expect above.loop_frames == [4, 5] and above.report.key == inside.report.key
}

test "a call into an ignored loop gets the ordinary key of what's kept" {
  rules = marking("save load get", :owned) + marking("x y", :ignored)
  found = overflow("save {turns("x y", 4)} get", rules)
  expect found.loop_frames == [5, 6] and found.report.key_frames == [0]
  expect found.report.culprit == 0 and not found.report.is_fallback
  expect found.report.key == ordinary_key("save", rules)
}

test "if nothing is kept, a fallback key is made from the loop" {
  rules = marking("*", :ignored)
  found = overflow(turns("x y", 3), rules)
  expect found.report.is_fallback and found.report.culprit is none
  expect found.loop_frames == [2, 3] and found.report.key_frames == [2, 3]
  expect found.report.key == "fallback-loop-{hash_of_x_y}"
  expect overflow_key("y {turns("x y", 3)}", rules) == found.report.key
  expect overflow_key(turns("x z", 3), rules) != found.report.key
}

test "a boundary in the bottom still discards everything above it" {
  rules = marking("x", :boundary) + marking("y get", :owned)
  report = overflow("{turns("x y", 4)} get", rules).report
  expect report.boundary == 6 and report.culprit is none and report.is_fallback
  expect report.key == "fallback-loop-{hash_of_x_y}"
}

test "with no loop, the report is the ordinary one" {
  chain = calls(each("w a w b w c", "main a a", ""))
  found = blame.analyze_overflow(chain, [])
  expect found.loop_frames.is_empty() and found.report == blame.analyze(chain, [])
}

test "copies of a loop frame agree apart from noise" {
  chain = with_lines("v a v r v r v a v a v r")
  found = blame.analyze_overflow(chain, [], noise_fields: ["line"])
  expect found.loop_frames == [5, 6, 7] and found.report.culprit == 7
  expect found.report.key == overflow_key(turns("r a v", 3))
  expect blame.analyze_overflow(chain, []).loop_frames.is_empty()
}

test "a copy that's marked differently in the bottom isn't in the key" {
  rules = [Rule { frame: named("w"), frame_below: named("a"), mark: :ignored }]
  found = overflow("{turns("a w", 4)} log", rules)
  expect found.loop_frames == [4, 5] and found.report.key_frames == [4]
  expect found.report.culprit == 4 and found.report.marks[7] is none
  expect found.report.key == overflow_key("a a a")
}

test "the culprit may be above its frame's lowest kept copy, which is the key frame" {
  rules = [Rule { frame: named("my"), frame_above: named("main"), mark: :owned }]
  report = overflow("main my my {turns("x", 9)}", rules).report
  expect report.culprit == 1 and report.key_frames == [2, 7]
}

test "the same frames looping in another order share a key" {
  expect overflow_key(turns(each("a c b", "a b a c"), 3)) == "loop-{hash_of_a_b_c}"
}

test "overflows that differ only in the bottom share a key, even if that's what ran away" {
  found = overflow(turns("walk", 700) + turns(each("save", "load"), 300), all_owned)
  expect found.loop_frames == [666] and found.report.key_frames == [666]
  expect found.report.culprit == 666 and not found.report.is_fallback
  expect found.report.key == overflow_key(turns("walk", 1000), all_owned)
}

test "a fallback loop key ignores everything outside the loop" {
  mine = each("save", "load")
  stopped_in_mine = overflow_key("{turns("x y", 9)} {mine}", all_owned + marking("x y", :ignored))
  expect stopped_in_mine == "fallback-loop-{hash_of_x_y}"

  entered_from_mine = overflow_key("{mine} {turns("x y", 9)}", all_owned + marking("y", :boundary))
  expect entered_from_mine == "fallback-loop-{hash_of_x_y}"
}

fn numbered_overflow(functions: Str, rules: [Rule]) -> Overflow {
  blame.analyze_overflow(numbered(functions), rules, ["number", "address"])
}

test "a numbered frame of only noise above a loop tells depths apart, unless it's ignored" {
  rules = marking("x y", :ignored)
  shallow = numbered_overflow("? {turns("x y", 4)}", rules)
  deep = numbered_overflow("? {turns("x y", 5)}", rules)
  expect shallow.loop_frames == [4, 5] and deep.loop_frames == [6, 7]
  expect shallow.report.key_frames == [0] and shallow.report.culprit == 0
  expect deep.report.key_frames == [0] and deep.report.culprit == 0
  expect shallow.report.key != deep.report.key

  ignoring = rules + [ignore_unnamed]
  key = numbered_overflow("? {turns("x y", each(4, 5))}", ignoring).report.key
  expect key == "fallback-loop-{hash_of_x_y}"
  expect key == numbered_overflow(turns("x y", 3), ignoring).report.key
}

test "a loop that doesn't reach all three parts isn't found" {
  expect overflow("p q r s {turns("a b", 4)}").loop_frames.is_empty()
  expect overflow("{turns("a b", 4)} p q r s").loop_frames.is_empty()
}
