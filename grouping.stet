// Turns frames into a grouping key. Users store keys, so a change to what's hashed here would split
// every group that they have.

part proofs/grouping

import codec
import sha256 { Sha256, sha256_of }

import ./fold { fold, is_increasing }
import ./identity {
  Field, Fields, a_frame_reads_back, key_fields, write_fields, write_frame, written,
}
import ./repeats {
  direction_changes_nothing, fold_a_stretch, folding_shortens, has_same_letters, plain_fold,
  renaming_changes_nothing, stretch_is_folded,
}
import ./rules { Frame }

// A hash in hex, and the positions of the frames that went into it, in order.
pub data Digest { hex: Text, frames: List<Size> }

// The frames at these positions, without their noise.
pub spec fn fields_at(chain: [Frame], positions: [Int], noise_fields: [Text]) -> [List<Field>] {
  positions.map(at => if chain.get(at) is some(frame) {
    key_fields(frame, noise_fields)
  } else {
    []
  })
}

// The text that's hashed for these frames.
pub spec fn key_text(frames: [List<Field>]) -> [u8] {
  plain_fold(frames).flat_map(fields => written(fields))
}

// The frames that are in a key at this depth. Repeats don't count toward it, or else how deep a
// recursion went would decide which frames are in.
pub spec fn nearest(frames: [List<Field>], depth: Size) -> [List<Field>] {
  if depth == 0 { frames } else { plain_fold(frames).last_items(depth) }
}

// Each of these frames once, in the order of their fields.
pub spec fn as_set(frames: [List<Field>]) -> [List<Field>] {
  opaque

  claim has_same_letters(result, frames)
  claim result.strictly_sorted((a, b) => a < b)

  last = frames.last() else return []
  rest = as_set(frames[..frames.size - 1])
  before = rest.filter(other => other < last)
  after = rest.filter(other => last < other)
  prove before.strictly_sorted((a, b) => a < b)
  prove after.strictly_sorted((a, b) => a < b)
  prove every a in before {
    every b in after { a < b and not (b < a) }
  }

  prove (before + [last]).strictly_sorted((a, b) => a < b)
  before + [last] + after
}

// The text that's hashed for the set of these frames.
pub spec fn set_text(frames: [List<Field>]) -> [u8] {
  as_set(frames).flat_map(fields => written(fields))
}

// std only ties its hash to the SHA-256 standard for a text of under 2^60 bytes.
pub spec fn hash_of_text(text: [u8]) -> [u8] {
  opaque

  claim result.size == 32
  claim if text.size < 1 << 60 { result == sha256_of(text) } by {
    Sha256.new().digest_after_new(text)
  }

  Sha256.new().digest_after(text)
}

// Chooses the key frames from those at these positions, and hashes them. They're the last `depth`
// frames that folding leaves, or all of those if `depth` is 0.
pub fn digest(chain: [Frame], positions: [Size], noise_fields: [Text], depth: Size = 0) -> Digest {
  proved require every at in positions { at < chain.size }
  proved require is_increasing(positions)
  spec given = fields_at(chain, positions, noise_fields)
  spec wanted = nearest(given, depth)
  claim every at in result.frames { positions.has(at) }
  claim is_increasing(result.frames)
  claim fields_at(chain, result.frames, noise_fields) == plain_fold(wanted)
  claim result.hex == codec.hex_of(hash_of_text(key_text(wanted)))
  claim result.hex.size == 64 and every digit in result.hex.bytes { digit is '0'..='9' | 'a'..='f' }

  // Folding from the error up leaves the copies that are nearest to it.
  upward = positions.reversed()
  texts = upward.map(at => write_frame(chain[at], noise_fields))
  var chosen = fold(texts)
  spec folded = chosen
  if 0 < depth < texts.size { chosen = choose_nearest(texts, chosen, depth) }
  proof the_nearest_are_chosen(given, texts, folded, chosen, depth)

  chosen.reverse()
  proof texts_are_written(texts, chosen, plain_fold(wanted))
  Digest { hex: hash_texts(texts, chosen), frames: chosen.map(at => upward[at]) }
}

// Chooses which copies of the first `depth` folded texts to list. The texts run from the error up.
fn choose_nearest(texts: [Text], folded: [Size], depth: Size) -> List<Size> {
  proved require is_increasing(folded) and every at in folded { at < texts.size }
  claim is_increasing(result) and every at in result { at < texts.size }
  claim result.map(at => texts[at]) == folded.first_items(depth).map(at => texts[at])

  // Folding the whole chain may leave higher copies than it has to. So if the nearest texts alone
  // fold to the same ones, those are the copies to list.
  of_whole = folded.first_items(depth)
  alone = fold(texts.first_items(depth))
  is_same = alone.map(at => texts[at][..]) == of_whole.map(at => texts[at][..])
  if is_same { alone } else { of_whole }
}

// Hashes the set of the frames at these positions, and returns that in hex.
pub fn digest_set(frames: [Fields], positions: [Size]) -> Text {
  proved require every at in positions { at < frames.size }
  spec given = positions.map(at => frames[at])
  claim result == codec.hex_of(hash_of_text(set_text(given)))

  var members = positions.map(at => frames[at][..])
  prove members == given

  // Sorting puts the members in order, and taking out their copies leaves them so. Only one list
  // has those members in that order.
  members.sort()
  prove every j in 0..members.size {
    every i in 0..j { not (members[j] < members[i]) }
  }

  members.dedup()
  prove every j in 0..members.size {
    every i in 0..j { not (members[j] < members[i]) }
  }

  proof same_members_sorted(members, as_set(given), (a, b) => a < b)

  texts = members.map(fields => write_fields(fields))
  all = List<Size>.filled_by(texts.size, at => Size(at))
  proof texts_are_written(texts, all, as_set(given))
  hash_texts(texts, all)
}

spec fn joined_texts(texts: [Text], chosen: [Size]) -> [u8] {
  chosen.flat_map(at => if texts.get(at) is some(text) { text.bytes } else { [] })
}

// Hashes the chosen texts one after another, and returns that in hex.
fn hash_texts(texts: [Text], chosen: [Size]) -> Text {
  proved require every at in chosen { at < texts.size }
  spec hash_of_all = hash_of_text(joined_texts(texts, chosen))
  claim result == codec.hex_of(hash_of_all)
  claim result.size == 64 and every digit in result.bytes { digit is '0'..='9' | 'a'..='f' }

  var hash = Sha256.new()
  for done, at in chosen {
    invariant hash.digest_after(joined_texts(texts, chosen[done..])) == hash_of_all

    spec was = hash
    hash.add(texts[at])
    proof hash.digest_after_add(was, texts[at], joined_texts(texts, chosen[done + 1..]))
  }

  proof codec.hex_digits_match_bytes(hash_of_all)
  codec.hex(hash.digest())
}

// A set's text doesn't depend on the order or the number of its frames.
pub proof fn same_frames_same_text(a: [List<Field>], b: [List<Field>]) {
  require has_same_letters(a, b)
  claim set_text(a) == set_text(b)

  same_members_sorted(as_set(a), as_set(b), (x, y) => x < y)
}
