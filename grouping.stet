// Turns frames into a grouping key. Users store keys, so a change to what's hashed here would split
// every group that they have.

import codec
import sha256 { Sha256, sha256_of }

import ./fold { fold, is_increasing }
import ./identity {
  Field, a_frame_reads_back, find_key_fields, write_frame, key_fields, write_fields, written,
}
import ./repeats {
  direction_changes_nothing, fold_a_stretch, folding_shortens, has_same_letters, plain_fold,
  renaming_changes_nothing, stretch_is_folded,
}
import ./rules { Frame }

// A hash in hex, and the positions of the frames that went into it, in order.
pub data Digest { hex: Text, frames: List<Size> }

// The frames at these positions, without their noise.
pub spec fn fields_at(chain: [Frame], positions: [Int], noise_fields: [Text]) -> [List<Field>] {
  positions.map(at => if chain.get(at) is some(frame) {
    key_fields(frame, noise_fields)
  } else {
    []
  })
}

// The text that's hashed for these frames.
pub spec fn key_text(frames: [List<Field>]) -> [u8] {
  plain_fold(frames).flat_map(fields => written(fields))
}

// The frames that are in a key at this depth. Repeats don't count toward it, or else how deep a
// recursion went would decide which frames are in.
pub spec fn nearest(frames: [List<Field>], depth: Size) -> [List<Field>] {
  if depth == 0 { frames } else { plain_fold(frames).last_items(depth) }
}

// Each of these frames once, in the order of their fields.
pub spec fn as_set(frames: [List<Field>]) -> [List<Field>] {
  opaque

  claim has_same_letters(result, frames)
  claim result.strictly_sorted((a, b) => a < b)

  last = frames.last() else return []
  rest = as_set(frames[..frames.size - 1])
  before = rest.filter(other => other < last)
  after = rest.filter(other => last < other)
  prove before.strictly_sorted((a, b) => a < b)
  prove after.strictly_sorted((a, b) => a < b)
  prove every a in before {
    every b in after { a < b and not (b < a) }
  }

  prove (before + [last]).strictly_sorted((a, b) => a < b)
  before + [last] + after
}

// The text that's hashed for the set of these frames.
pub spec fn set_text(frames: [List<Field>]) -> [u8] {
  as_set(frames).flat_map(fields => written(fields))
}

// std only ties its hash to the SHA-256 standard for a text of under 2^60 bytes.
pub spec fn hash_of_text(text: [u8]) -> [u8] {
  opaque

  claim result.size == 32
  claim if text.size < 1 << 60 { result == sha256_of(text) } by {
    Sha256.new().digest_after_new(text)
  }

  Sha256.new().digest_after(text)
}

// Hashes the frames at these positions, with their repeats folded.
pub fn digest(chain: [Frame], positions: [Size], noise_fields: [Text]) -> Digest {
  proved require every at in positions { at < chain.size }
  proved require is_increasing(positions)
  spec given = fields_at(chain, positions, noise_fields)
  claim every at in result.frames { positions.has(at) }
  claim is_increasing(result.frames)
  claim fields_at(chain, result.frames, noise_fields) == plain_fold(given)
  claim result.hex == codec.hex_of(hash_of_text(key_text(given)))
  claim result.hex.size == 64 and every digit in result.hex.bytes { digit is '0'..='9' | 'a'..='f' }

  // Folding from the bottom up keeps the copies that are nearest the error.
  upward = positions.reversed()
  identities = upward.map(at => write_frame(chain[at], noise_fields))
  kept = fold(identities)
  proof same_frames_are_kept(given, identities, kept)

  var hash = Sha256.new(), frames = List<Size>()
  for left, at in reverse kept {
    invariant frames == kept[left..].reversed().map(done => upward[done])
    invariant hash.digest_after(
      plain_fold(given)[frames.size..].flat_map(fields => written(fields))
    ) == hash_of_text(key_text(given))

    spec was = hash
    hash.add(identities[at])
    frames.push(upward[at])
    proof hash.digest_after_add(
      was,
      identities[at],
      plain_fold(given)[frames.size..].flat_map(fields => written(fields)),
    )
  }

  proof codec.hex_digits_match_bytes(hash_of_text(key_text(given)))
  Digest { hex: codec.hex(hash.digest()), frames }
}

// Like `digest`, but hashes only the last `depth` frames that folding leaves, unless `depth` is 0.
pub fn digest_nearest(
  chain: [Frame],
  positions: [Size],
  noise_fields: [Text],
  depth: Size,
) -> Digest {
  proved require every at in positions { at < chain.size }
  proved require is_increasing(positions)
  spec given = fields_at(chain, positions, noise_fields)
  spec wanted = nearest(given, depth)
  claim every at in result.frames { positions.has(at) }
  claim is_increasing(result.frames)
  claim fields_at(chain, result.frames, noise_fields) == plain_fold(wanted)
  claim result.hex == codec.hex_of(hash_of_text(key_text(wanted)))
  claim result.hex.size == 64 and every digit in result.hex.bytes { digit is '0'..='9' | 'a'..='f' }

  proof the_nearest_are_folded(given, depth)
  whole = digest(chain, positions, noise_fields)
  if depth == 0 or positions.size <= depth { return whole }

  // If the last positions fold to the same frames, they're the ones to list, since folding the
  // whole chain may keep higher copies.
  last_folded = whole.frames.last_items(depth)
  prove fields_at(chain, last_folded, noise_fields) == wanted
  lowest = digest(chain, positions.last_items(depth), noise_fields)
  if have_same_fields(chain, lowest.frames, last_folded, noise_fields) { return lowest }
  digest(chain, last_folded, noise_fields)
}

fn have_same_fields(chain: [Frame], a: [Size], b: [Size], noise_fields: [Text]) -> Bool {
  proved require (every at in a { at < chain.size }) and every at in b { at < chain.size }
  claim result == (fields_at(chain, a, noise_fields) == fields_at(chain, b, noise_fields))

  a.map(at => find_key_fields(chain[at], noise_fields))
    == b.map(at => find_key_fields(chain[at], noise_fields))
}

// Hashes the set of the frames at these positions, and returns that in hex.
pub fn digest_set(chain: [Frame], positions: [Size], noise_fields: [Text]) -> Text {
  proved require every at in positions { at < chain.size }
  spec given = fields_at(chain, positions, noise_fields)
  claim result == codec.hex_of(hash_of_text(set_text(given)))

  var frames = positions.map(at => find_key_fields(chain[at], noise_fields))
  prove frames == given
  frames.sort()
  prove every j in 0..frames.size {
    every i in 0..j { not (frames[j] < frames[i]) }
  }

  frames.dedup()
  prove every j in 0..frames.size {
    every i in 0..j { not (frames[j] < frames[i]) }
  }

  proof same_members_sorted(frames, as_set(given), (a, b) => a < b)

  var hash = Sha256.new()
  for at, fields in frames {
    invariant hash.digest_after(frames[at..].flat_map(rest => written(rest)))
      == hash_of_text(set_text(given))

    spec was = hash
    hash.add(write_fields(fields))
    proof hash.digest_after_add(
      was,
      written(fields),
      frames[at + 1..].flat_map(rest => written(rest)),
    )
  }

  codec.hex(hash.digest())
}

// Folding the nearest frames again leaves them as they are, and short chains lose none.
proof fn the_nearest_are_folded(frames: [List<Field>], depth: Size) {
  claim depth == 0 or plain_fold(nearest(frames, depth)) == nearest(frames, depth)
  claim if frames.size <= depth { plain_fold(nearest(frames, depth)) == plain_fold(frames) }

  folded = plain_fold(frames)
  fold_a_stretch([], frames, [])
  folding_shortens(frames)
  stretch_is_folded(folded, max(folded.size - depth, 0), folded.size)
}

// Folding the frames' texts from the bottom up keeps the frames that a plain folding does.
proof fn same_frames_are_kept(frames: [List<Field>], texts: [Text], kept: [Size]) {
  spec upward = frames.reversed()

  require texts.size == frames.size, every at, text in texts { text == written(upward[at]) }
  require every at in kept { at < texts.size }
  require kept.map(at => texts[at]) == plain_fold(texts)

  claim kept.map(at => upward[at]).reversed() == plain_fold(frames)

  prove every i in 0..texts.size {
    every j in 0..texts.size {
      if texts[i] == texts[j] { upward[i] == upward[j] }
    }
  } by {
    a_frame_reads_back(upward[i], [], upward[j], [])
  }

  renaming_changes_nothing(upward, texts, kept)
  direction_changes_nothing(frames)
}

// A set's text doesn't depend on the order or the number of its frames.
pub proof fn same_frames_same_text(a: [List<Field>], b: [List<Field>]) {
  require has_same_letters(a, b)
  claim set_text(a) == set_text(b)

  same_members_sorted(as_set(a), as_set(b), (x, y) => x < y)
}
