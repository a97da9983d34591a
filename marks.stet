// Applies rules to a chain in order, and records the last one that marked each frame.

import ./rules { Frame, Mark, Rule, is_match }

// A frame's mark, and the position in the list of rules of the one that set it.
pub data Marking { mark: Mark, rule: Size }

// Returns each frame's marking, or none for a frame that no rule marked.
pub fn apply_rules(chain: [Frame], rules: [Rule]) -> List<Marking?> {
  claim are_last_marks(result, chain, rules)

  var marks = List<Marking?>.filled(chain.size, none)
  for position, rule in rules {
    apply_rule(edit marks, chain, rule, Marking { mark: rule.mark, rule: position })
  }

  marks
}

// Whether each frame is marked by the last rule that reaches it, or by none if none does.
pub spec fn are_last_marks(marks: [Marking?], chain: [Frame], rules: [Rule]) -> Bool {
  marks.size == chain.size and every at, marking in marks {
    if marking is some(last) {
      last.rule < rules.size
        and last.mark == rules[last.rule].mark
        and reaches(rules[last.rule], chain, at)
        and every later in last.rule + 1..rules.size { not reaches(rules[later], chain, at) }
    } else {
      every rule in rules { not reaches(rule, chain, at) }
    }
  }
}

// Whether a rule marks the frame at this position, by matching it or another one.
pub spec fn reaches(rule: Rule, chain: [Frame], at: Int) -> Bool {
  any matched in 0..chain.size {
    is_match(rule, chain, matched) and match rule.target {
      :frame => at == matched
      :all_above => at < matched
      :all_below => at > matched
    }
  }
}

// Takes one pass over the chain, however many frames the rule matches.
fn apply_rule(edit marks: [Marking?], chain: [Frame], rule: Rule, marking: Marking) {
  require marks.size == chain.size
  claim every at in 0..marks.size {
    marks[at] == if reaches(rule, chain, at) { some(marking) } else { (old marks)[at] }
  }

  var has_matched = false
  match rule.target {
    :frame => for at in 0..chain.size {
      if rule.matches(chain, at) { marks[at] = marking }
    }
    :all_above => for at in reverse 0..chain.size {
      invariant has_matched == any done in at..chain.size { is_match(rule, chain, done) }

      if has_matched { marks[at] = marking } else { has_matched = rule.matches(chain, at) }
    }
    :all_below => for at in 0..chain.size {
      invariant has_matched == any done in 0..at { is_match(rule, chain, done) }

      if has_matched { marks[at] = marking } else { has_matched = rule.matches(chain, at) }
    }
  }
}
