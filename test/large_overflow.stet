// Runs long overflows through the built package.
import blame { Frame, Overflow, Rule }

import ./helpers { check, frame, timed }

const million = 1_000_000

const owned = Rule { mark: :owned }
const ignored = Rule { frame: [:like("function", "f*")], mark: :ignored }

// A cycle of this many different frames, which stops at this depth.
fn cycle(period: Int, depth: Int) -> List<Frame> {
  List.filled_by(depth, at => frame("f{at % period}"))
}

fn analyze(chain: [Frame], rules: [Rule], key_depth: Size = 0) -> Overflow {
  timed(chain, frames => blame.analyze_overflow(frames, rules, key_depth: key_depth))
}

fn main() {
  turn = [frame("a"), frame("b"), frame("c")]
  chain = turn.repeat(333_333)
  deep = analyze(chain, [owned]).report
  shallow = analyze([frame("main")] + turn.repeat(4), [owned]).report
  check("a deep loop has a shallow one's key", deep.key == shallow.key)
  check("its lowest middle `a` is blamed", deep.culprit == 666_663)

  // A loop isn't folded, so it's quick even if very many different frames come back.
  // The last two cycles are too long for a third of the chain.
  for period in [1, 100, 300_000, 400_000, 500_000] {
    found = analyze(cycle(period, million), [])
    check("a cycle of {period} is found", found.loop_frames.size == period)
    check("its frames are the key's", found.report.key_frames == found.loop_frames)

    fallback = analyze(cycle(period, million), [ignored]).report
    check("an ignored one falls back", fallback.key == "fallback-{found.report.key}")
  }

  saved = analyze([frame("save")] + cycle(100, million), [ignored]).report
  check("a call into an ignored loop is keyed", saved.key == blame.analyze([frame("save")], []).key)

  called = analyze([frame("web"), frame("save")] + cycle(100, million), [ignored], key_depth: 1)
  check("a key depth leaves out its caller", called.report.key == saved.key)

  // Each of these nearly opens with a cycle at many lengths of turn, so trying each would be slow.
  for period in [1, 2, 100] {
    stopped = cycle(period, 666_667) + [frame("save")].repeat(333_333)
    found = analyze(stopped, [owned])
    check("a cycle of {period} that ends above the bottom is no loop", found.loop_frames.is_empty())
    check("it gets the ordinary report", found.report == blame.analyze(stopped, [owned]))
  }

  // Every turn from 400,001 frames up reaches the bottom, but only the longest comes twice.
  long_turn = cycle(1, 400_000) + [frame("save")] + cycle(1, 99_999)
  twice = analyze(long_turn.repeat(2), [])
  check("the turn that comes twice is found", twice.loop_frames == [400_000, 666_666])

  different = analyze(cycle(million, million), [])
  check("different frames have no loop", different.loop_frames.is_empty())
  check("they're all in the key", different.report.key_frames.size == million)
}
