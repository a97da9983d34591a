// Runs long chains through the built package.
import blame { Report, Rule }

import ./helpers { check, frame, timed }

const million = 1_000_000

// A chain whose frames are named for these numbers, between a `main` and a `raise`.
fn analyze(numbers: [Int], key_depth: Size = 0) -> Report {
  chain = [frame("main")] + numbers.map(number => frame("f{number}")) + [frame("raise")]
  rules = [
    // These match at nearly every frame, so marking once for each match would take hours.
    Rule { frame: [:like("function", "f*")], target: :all_below, mark: :ignored },
    Rule { frame: [:like("function", "f*")], target: :all_above, mark: :owned },
    Rule { frame_below: [:equals("function", "raise")], mark: :owned },
  ]

  timed(chain, frames => blame.analyze(frames, rules, key_depth: key_depth))
}

// 0 1 0 2 0 1 0 and so on. Each number doubles the length, and nothing in it can be folded.
fn unfoldable(different: Int) -> List<Int> {
  var numbers = List<Int>()
  for number in 0..different { numbers += [number] + copy numbers }
  numbers
}

fn main() {
  for period in [1, 100] {
    shallow = analyze(List.filled_by(period, at => at))
    deep = analyze(List.filled_by(million, at => at % period))
    check("a cycle of {period} folds", deep.key == shallow.key and not deep.is_fallback)
    check("the bottom of a cycle of {period} is blamed", deep.culprit == million)

    near = analyze(List.filled_by(million, at => at % period), key_depth: 2)
    check("it folds at a key depth", near.key == analyze(List.filled_by(period, at => at), 2).key)
  }

  different = analyze(List.filled_by(million, at => at))
  check("different frames are all in the key", different.key_frames.size == million + 1)

  nearest = analyze(List.filled_by(million, at => at), key_depth: million)
  check("a key depth leaves out only `main`", nearest.key_frames == different.key_frames[1..])

  // Each turn of this cycle closes a stretch that reaches through the lower half of `below`.
  below = unfoldable(19)
  once = analyze(List.filled_by(19, at => at) + below)
  often = analyze(List.filled_by(19 * 25_000, at => at % 19) + below)
  check("a cycle above a long chain of the same frames folds", often.key == once.key)
  check("only `main`, one turn and that half stay", often.key_frames.size == 20 + below.size / 2)

  // Folding is slowest when many different frames come back.
  twice = analyze(List.filled_by(20_000, at => at % 10_000))
  check("a long stretch folds", twice.key == analyze(List.filled_by(10_000, at => at)).key)
}
