// The lemmas behind the rules in proved.stet that are about local rules. Those mark a frame in the
// same way wherever it is, so what remains of a chain follows from what remains of its parts.

part of proved

spec fn remainder(frames: [Judged]) -> [List<Field>] {
  last = frames.last() else return []
  if last.mark == :boundary { return [] }
  remainder(frames[..frames.size - 1]) + if last.mark == :ignored { [] } else { [last.fields] }
}

spec fn remainder_or_all(frames: [Judged]) -> [List<Field>] {
  if remainder(frames).is_empty() { frames.map(frame => frame.fields) } else { remainder(frames) }
}

proof fn marked_locally(chain: [Frame], marks: [Marking?], rules: [Rule], at: Size) {
  require are_local(rules), are_last_marks(marks, chain, rules), at < chain.size
  claim marks[at]?.mark == local_mark(chain[at], rules)

  // A local rule reaches just the frames that meet its conditions.
  prove every rule in rules { reaches(rule, chain, at) == meets(chain[at], rule.frame) }
}

proof fn keyed_locally(chain: [Frame], report: Report, rules: [Rule], noise_fields: [Text]) {
  require are_local(rules), are_last_marks(report.marks, chain, rules)
  require report.is_fallback == every at in 0..chain.size { not remains(report.marks, at) }

  spec frames = judged(chain, rules, noise_fields)
  claim report.is_fallback == remainder(frames).is_empty()
  claim keyed(chain, report, noise_fields) == remainder_or_all(frames)

  prove every at in 0..chain.size { report.marks[at]?.mark == frames[at].mark } by {
    marked_locally(chain, report.marks, rules, at)
  }

  remainder_is_what_remains(frames, report.marks, chain.size)
  prove remainder(frames) == fields_at(chain, remaining_positions(report.marks), noise_fields)
}

proof fn remainder_is_what_remains(frames: [Judged], marks: [Marking?], end: Int) {
  require frames.size == marks.size, every at, frame in frames { marks[at]?.mark == frame.mark }
  require 0 <= end <= frames.size, every at in end..frames.size { frames[at].mark != :boundary }
  claim remainder(frames[..end])
    == range_list(0, end).filter(at => remains(marks, at)).map(at => frames[at].fields)
  decreases end

  if end > 0 and frames[end - 1].mark != :boundary {
    remainder_is_what_remains(frames, marks, end - 1)
  }
}

proof fn remainder_of_parts(above: [Judged], below: [Judged]) {
  claim remainder(above + below)
    == if has_boundary(below) { remainder(below) } else { remainder(above) + remainder(below) }
  decreases below.size

  if not below.is_empty() { remainder_of_parts(above, below[..below.size - 1]) }
}

proof fn a_repeat_stays_a_repeat(before: [Judged], stretch: [Judged], after: [Judged]) {
  spec once = before + stretch + after
  spec twice = before + stretch + stretch + after
  claim remainder(twice).is_empty() == remainder(once).is_empty()
  claim differ_only_by_repeats(remainder_or_all(twice), remainder_or_all(once))

  remainder_of_parts(before + stretch, stretch)
  if remainder(once).is_empty() {
    one_repeat(
      before.map(frame => frame.fields),
      stretch.map(frame => frame.fields),
      after.map(frame => frame.fields),
    )
  } else if has_boundary(stretch) or has_boundary(after) {
    no_repeat(remainder(once))
  } else {
    one_repeat(remainder(before), remainder(stretch), remainder(after))
  }
}

proof fn an_ignored_frame_leaves_nothing(frames: [Judged], at: Size) {
  require at < frames.size, frames[at].mark == :ignored
  claim remainder(frames) == remainder(frames[..at] + frames[at + 1..])
}
