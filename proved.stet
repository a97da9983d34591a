// The rules that compare two calls of `analyze`. The package's users can't import this file.

part proofs/laws

import codec

import ./blame { Frame, Report, Rule, analyze }
import ./culprit { keyed_positions }
import ./grouping { fields_at, hash_of_text, key_text }
import ./identity { Field, a_frame_reads_back, written }
import ./repeats { differ_only_by_repeats, folds_alike_exactly_by_repeats, plain_fold }

// The frames that remain, or else the whole chain, without their noise. Two of these frames are
// equal exactly when the given ones agree (`same_fields_exactly_when_agreeing`).
spec fn keyed(chain: [Frame], report: Report, noise_fields: [Text]) -> [List<Field>] {
  fields_at(chain, keyed_positions(report.marks), noise_fields)
}

// Chains whose remaining frames agree get the same key, however many times a stretch repeats, and
// whichever rules each was given. If no frame of either remains, that holds of the whole chains.
pub proof fn agreeing_chains_share_a_key(
  a: [Frame],
  rules_a: [Rule],
  b: [Frame],
  rules_b: [Rule],
  noise_fields: [Text],
) {
  spec first = analyze(a, rules_a, noise_fields)
  spec second = analyze(b, rules_b, noise_fields)
  spec frames_a = keyed(a, first, noise_fields)
  spec frames_b = keyed(b, second, noise_fields)
  claim if first.is_fallback == second.is_fallback and differ_only_by_repeats(frames_a, frames_b) {
    first.key == second.key
  }

  folds_alike_exactly_by_repeats(frames_a, frames_b)
}

// No other chains are lumped together, short of two different texts that have the same SHA-256.
pub proof fn other_chains_are_kept_apart(
  a: [Frame],
  rules_a: [Rule],
  b: [Frame],
  rules_b: [Rule],
  noise_fields: [Text],
) {
  spec first = analyze(a, rules_a, noise_fields)
  spec second = analyze(b, rules_b, noise_fields)
  spec frames_a = keyed(a, first, noise_fields)
  spec frames_b = keyed(b, second, noise_fields)
  claim if first.key == second.key and not collide(key_text(frames_a), key_text(frames_b)) {
    first.is_fallback == second.is_fallback and differ_only_by_repeats(frames_a, frames_b)
  }

  if first.key == second.key and not collide(key_text(frames_a), key_text(frames_b)) {
    hash_a = hash_of_text(key_text(frames_a))
    hash_b = hash_of_text(key_text(frames_b))
    a_key_reads_back(first.key, first.is_fallback, hash_a, second.is_fallback, hash_b)
    frames_read_back(plain_fold(frames_a), plain_fold(frames_b))
    folds_alike_exactly_by_repeats(frames_a, frames_b)
  }
}

spec fn collide(a: [u8], b: [u8]) -> Bool { a != b and hash_of_text(a) == hash_of_text(b) }
