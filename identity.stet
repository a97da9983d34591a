// Says when two frames agree, and writes a frame as the text that's hashed. Users store keys, so a
// change to that text would split every group that they have.
//
// What identifies a frame comes in two shapes, and two frames agree just when either is equal.
// - `Fields` is for finding a loop and putting frames in order, since it copies no text, and its
//   order is the one that "first" means.
// - The text from `write_frame` is for hashing, and for folding the frames that are then hashed.
//   Never sort by it, since it starts with a size, and so puts "b" before "ab".

part proofs/identity

import ./rules { Frame }

// Whether two frames have the same fields, apart from those that are left out as noise.
pub spec fn agree(a: Frame, b: Frame, noise_fields: [Text]) -> Bool {
  is_within(a, b, noise_fields) and is_within(b, a, noise_fields)
}

spec fn is_within(part: Frame, whole: Frame, noise_fields: [Text]) -> Bool {
  every name, value in part {
    if counts(name, part, noise_fields) {
      whole.get(name) == value and counts(name, whole, noise_fields)
    }
  }
}

// Whether a frame's field is in the key.
spec fn counts(name: Text, frame: Frame, noise_fields: [Text]) -> Bool {
  not noise_fields.has(name) or every other, _ in frame { noise_fields.has(other) }
}

// A field's name and its value.
pub type Field = (Text, Text)

// The fields of a frame that are in the key, in order of name.
pub spec fn key_fields(frame: Frame, noise_fields: [Text]) -> [Field] {
  opaque

  claim every (name, value) in result {
    frame.get(name) == value and counts(name, frame, noise_fields)
  }

  claim every name, value in frame {
    if counts(name, frame, noise_fields) { result.has((name, value)) }
  }

  claim result.strictly_sorted((a, b) => a < b)

  frame.entry_list()
    .filter(entry => counts(entry.key, frame, noise_fields))
    .map(entry => (entry.key, entry.value))
    .sorted()
}

// The text that's hashed for a frame that has these fields.
pub spec fn written(fields: [Field]) -> [u8] {
  fields.flat_map(field => sized(field.0) + sized(field.1)) + ";"
}

spec fn sized(text: [u8]) -> [u8] { signed_decimal(text.size) + ":" + text }

// A frame's `key_fields`, borrowed from it. Frames agree if these are equal, and `<` on these says
// which of two frames comes first.
pub type Fields = List<(Str, Str)>

pub fn find_key_fields(frame: Frame, noise_fields: [Text]) -> Fields {
  claim result == key_fields(frame, noise_fields)

  // Without its noise, a frame that has nothing else would look like every other such frame.
  is_all_noise = frame.all((name, _) => noise_fields.has(name))

  var fields: Fields = []
  for name, value in frame {
    invariant every (done, _) in fields { not _rest.has(done) }
    invariant every done, its_value in frame {
      if not _rest.has(done) and counts(done, frame, noise_fields) { fields.has((done, its_value)) }
    }

    invariant every j in 0..fields.size {
      every i in 0..j { fields[i].0 != fields[j].0 }
    }

    if is_all_noise or not noise_fields.has(name) { fields.push((name, value)) }
  }

  prove every field in key_fields(frame, noise_fields) { fields.has(field) }
  fields.sort()
  prove every field in key_fields(frame, noise_fields) { fields.has(field) }
  proof same_members_sorted(fields, key_fields(frame, noise_fields), (a, b) => a < b)
  fields
}

// Returns the text that's hashed for a frame.
pub fn write_frame(frame: Frame, noise_fields: [Text]) -> Text {
  claim result == written(key_fields(frame, noise_fields))

  write_fields(find_key_fields(frame, noise_fields))
}

// Each name and value follows its size, so no text in a field can pass for the end of a field or a
// frame.
pub fn write_fields(fields: [(Str, Str)]) -> Text {
  claim result == written(fields)

  var text = ""
  for (name, value) in fields { text.add("{name.size}:{name}{value.size}:{value}") }

  text + ";"
}

// The order in which a frame was given its fields doesn't matter, and no field is lost but noise.
pub proof fn same_fields_exactly_when_agreeing(a: Frame, b: Frame, noise_fields: [Text]) {
  claim (key_fields(a, noise_fields) == key_fields(b, noise_fields)) == agree(a, b, noise_fields)

  if agree(a, b, noise_fields) {
    same_members_sorted(key_fields(a, noise_fields), key_fields(b, noise_fields), (x, y) => x < y)
  }
}

// Whatever follows it, a frame's text can only be read in one way.
pub proof fn a_frame_reads_back(a: [Field], after_a: [u8], b: [Field], after_b: [u8]) {
  require written(a) + after_a == written(b) + after_b
  claim a == b, after_a == after_b
  decreases a.size

  starts_with_a_digit(a)
  starts_with_a_digit(b)
  if a.first() is some(x) and b.first() is some(y) {
    rest_a = written(a[1..]) + after_a
    rest_b = written(b[1..]) + after_b
    a_text_reads_back(x.0, sized(x.1) + rest_a, y.0, sized(y.1) + rest_b)
    a_text_reads_back(x.1, rest_a, y.1, rest_b)
    a_frame_reads_back(a[1..], after_a, b[1..], after_b)
  }
}
