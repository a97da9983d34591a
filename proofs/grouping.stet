// The lemmas behind the claims of `digest` and `digest_set`.

part of grouping

proof fn texts_are_written(texts: [Text], chosen: [Size], frames: [List<Field>]) {
  require chosen.size == frames.size
  require every i, at in chosen { at < texts.size and texts[at] == written(frames[i]) }
  claim joined_texts(texts, chosen) == frames.flat_map(fields => written(fields))
  decreases chosen.size

  if not chosen.is_empty() { texts_are_written(texts, chosen[1..], frames[1..]) }
}

// What's chosen from the frames' texts, from the error up, is what a plain folding leaves of the
// nearest frames.
proof fn the_nearest_are_chosen(
  frames: [List<Field>],
  texts: [Text],
  folded: [Size],
  chosen: [Size],
  depth: Size,
) {
  spec upward = frames.reversed()
  spec wanted = if 0 < depth < texts.size { folded.first_items(depth) } else { folded }

  require texts.size == frames.size, every at, text in texts { text == written(upward[at]) }
  require (every at in folded { at < texts.size }), every at in chosen { at < texts.size }
  require folded.map(at => texts[at]) == plain_fold(texts)
  require chosen.map(at => texts[at]) == wanted.map(at => texts[at])

  claim chosen.map(at => upward[at]).reversed() == plain_fold(nearest(frames, depth))

  prove every i in 0..texts.size {
    every j in 0..texts.size {
      if texts[i] == texts[j] { upward[i] == upward[j] }
    }
  } by {
    a_frame_reads_back(upward[i], [], upward[j], [])
  }

  renaming_changes_nothing(upward, texts, folded)
  direction_changes_nothing(frames)
  the_nearest_are_folded(frames, depth)

  // Equal texts are of equal frames, so it doesn't matter which copies were chosen.
  prove chosen.map(at => upward[at]) == wanted.map(at => upward[at])
  prove folded.map(at => upward[at]).reversed() == plain_fold(frames)
  if 0 < depth < texts.size {
    prove wanted.map(at => upward[at]).reversed() == plain_fold(frames).last_items(depth)
  }
}

// Folding the nearest frames again leaves them as they are, and short chains lose none.
proof fn the_nearest_are_folded(frames: [List<Field>], depth: Size) {
  claim depth == 0 or plain_fold(nearest(frames, depth)) == nearest(frames, depth)
  claim if frames.size <= depth { plain_fold(nearest(frames, depth)) == plain_fold(frames) }

  folded = plain_fold(frames)
  fold_a_stretch([], frames, [])
  folding_shortens(frames)
  stretch_is_folded(folded, max(folded.size - depth, 0), folded.size)
}
