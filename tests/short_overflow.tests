// Examples of overflows that hold under three turns of their cycle ("Overflows in detail" in
// README.md, and rule 10 in NOTES.md), as a user sees them.
import blame { Overflow, Rule }

import ../helpers {
  all_owned, calls, hash_of_a_b_c, marking, overflow, overflow_key, turns, with_lines,
}

// These are what `printf '8:function1:b;8:function1:c;8:function1:d;' | sha256sum` prints, and so
// on.
const hash_of_b_c_d = "bf7ec82dae7e2d46400e9421d2db279d60836758b2efaf3796052cfb022e1aa8"
const hash_of_a_b_c_d = "f86a59ef64901117f607a50c4ad73512d6cef6738abbcd7800859ffcb0899421"
const hash_of_a_b_c_d_e = "9a81e97acd7fd29a311aa898ef884ec01672d836cfeb626be70d2a598eb57d54"

test "a cycle that was cut short isn't taken for a smaller one" {
  (functions, culprit) =
    each(("{turns("a b c d e", 2)} a b c d", 5), ("{turns("b c d e a", 2)} b c d e", 9))
  found = overflow(functions, all_owned)
  expect found.loop_frames == [5, 6, 7, 8, 9] and found.report.key_frames == found.loop_frames
  expect found.report.culprit == culprit and found.report.key == "loop-{hash_of_a_b_c_d_e}"
  expect found.report.key == overflow_key(turns("a b c d e", 3), all_owned)
}

test "a cycle that was cut short has one key wherever it stopped, at any key depth" {
  (functions, culprit) = each(
    ("{turns("a b c d", 2)} a b", 4),
    ("{turns("a b c d", 2)} log put", 4),
    ("{turns("c d a b", 2)} c d", 6),
  )

  found = blame.analyze_overflow(calls(functions), all_owned, key_depth: each(0, 1))
  expect found.loop_frames == [3, 4, 5, 6] and found.report.key_frames == found.loop_frames
  expect found.report.culprit == culprit and found.report.key == "loop-{hash_of_a_b_c_d}"
  expect found.report.key == overflow_key(turns("a b c d", 3), all_owned)
}

test "a cycle only has to reach the bottom's first frame" {
  found = overflow("{turns("a b c", 2)} a b log put", all_owned)
  expect found.loop_frames == [4, 5, 6] and found.report.culprit == 6
  expect found.report.key == "loop-{hash_of_a_b_c}"
  expect found.report.key == overflow_key(turns("a b c", 3), all_owned)
}

test "an ignored frame is in a short chain's loop, but not in its key" {
  rules = marking("a", :ignored) + marking("d", :owned)
  found = overflow("{turns("a b c d", 2)} a b", rules)
  expect found.loop_frames == [3, 4, 5, 6] and found.report.key_frames == [3, 5, 6]
  expect found.report.culprit == 3 and found.report.key == "loop-{hash_of_b_c_d}"
  expect found.report.key == overflow_key(turns("a b c d", 3), rules)
}

test "a short chain's fallback key is made from its whole loop" {
  rules = marking("*", :ignored)
  report = overflow("{turns("a b c d", 2)} a b", rules).report
  expect report.is_fallback and report.culprit is none and report.key_frames == [3, 4, 5, 6]
  expect report.key == "fallback-loop-{hash_of_a_b_c_d}"
  expect report.key == overflow_key(turns("a b c d", 3), rules)
}

test "a copy in the top of a short chain can be the whole core" {
  rules = [Rule { mark: :ignored }, Rule { frame: [:equals("line", "1")], mark: :owned }]
  found = blame.analyze_overflow(calls("a b@1 c d a b c d a b"), rules, noise_fields: ["line"])
  expect found.loop_frames == [3, 4, 5, 6] and found.report.key_frames == [1]
  expect found.report.culprit == 1 and found.report.key.starts_with("loop-")
  expect found.report.key == overflow_key("b b b")
}

test "a boundary in a short chain's cycle leaves a fallback key of the whole loop" {
  found = overflow("{turns("a b c d", 2)} a b", marking("c", :boundary))
  expect found.loop_frames == [3, 4, 5, 6] and found.report.key_frames == [3, 4, 5, 6]
  expect found.report.boundary == 6 and found.report.is_fallback and found.report.culprit is none
  expect found.report.key == "fallback-loop-{hash_of_a_b_c_d}"
  expect found.report.key == overflow_key(turns("a b c d", 3), marking("*", :ignored))
}

test "a short chain's turns agree apart from noise" {
  chain = with_lines("a b a b")
  found = blame.analyze_overflow(chain, all_owned, noise_fields: ["line"])
  expect found.loop_frames == [1, 2] and found.report.culprit == 2
  expect found.report.key == overflow_key(turns("a b", 3), all_owned)
  expect blame.analyze_overflow(chain, all_owned)
    == Overflow { loop_frames: [], report: blame.analyze(chain, all_owned) }
}

test "a short chain that doesn't open with a cycle has no loop" {
  chain = calls(
    each(
      "{turns("a b c", 2)} a log put get",  // It leaves its cycle before the bottom.
      "a a",                                // It has no bottom.
      "a b c d e a b c d",                  // Its second turn isn't whole.
      "main {turns("a b c d", 2)} a",       // Its cycle doesn't start at its first frame.
    )
  )

  expect blame.analyze_overflow(chain, all_owned)
    == Overflow { loop_frames: [], report: blame.analyze(chain, all_owned) }
}

test "loop frames that fill the middle are the whole loop, even if the chain opens with a cycle" {
  found = overflow(turns("a a a e a a", 2), all_owned)
  expect found.loop_frames == [7] and found.report.key_frames == [7] and found.report.culprit == 7
  expect found.report.key == overflow_key("a a a", all_owned)
}
