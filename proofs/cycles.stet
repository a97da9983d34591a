// The lemmas behind `a_cycle_has_one_key_and_culprit` and `two_turns_are_enough`. They work out an
// overflow's key and blame from just its entry and its cycle.

part of proved

spec fn fields_of(frames: [Judged]) -> [List<Field>] { frames.map(frame => frame.fields) }

spec fn unignored(frames: [Judged]) -> [Judged] { frames.filter(frame => frame.mark != :ignored) }

spec fn owned(frames: [Judged]) -> [Judged] { frames.filter(frame => frame.mark == :owned) }

spec fn stays(entry: [Judged], at: Int) -> Bool {
  0 <= at < entry.size
    and entry[at].mark != :ignored
    and every below in at..entry.size { entry[below].mark != :boundary }
}

spec fn judged_at(frames: [Judged], positions: [Int]) -> [Judged] {
  positions.map(at => frames.get(at) else Judged { mark: none, fields: [] })
}

// The frames of an entry that remain.
spec fn staying(entry: [Judged]) -> [Judged] {
  opaque
  judged_at(entry, range_list(0, entry.size).filter(at => stays(entry, at)))
}

spec fn blame_for(entry: [Judged], cycle: [Judged]) -> List<Field>? {
  opaque

  if has_boundary(cycle) { return none }
  if not owned(cycle).is_empty() { return as_set(fields_of(owned(cycle))).first() }
  if owned(staying(entry)).last() is some(lowest) { return lowest.fields }
  if not unignored(cycle).is_empty() { return as_set(fields_of(unignored(cycle))).first() }
  if staying(entry).last() is some(lowest) { lowest.fields } else { none }
}

spec fn key_for(entry: [Judged], cycle: [Judged], key_depth: Size) -> [u8] {
  opaque

  blamed = blame_for(entry, cycle)
    else return "fallback-loop-" + codec.hex_of(hash_of_text(set_text(fields_of(cycle))))
  if unignored(cycle).is_empty() {
    codec.hex_of(hash_of_text(key_text(nearest(fields_of(staying(entry)), key_depth))))
  } else {
    "loop-" + codec.hex_of(hash_of_text(set_text(fields_of(unignored(cycle)) + [blamed])))
  }
}

proof fn an_owned_cycle_ignores_its_entry(
  a: [Judged],
  b: [Judged],
  cycle: [Judged],
  key_depth: Size,
) {
  require any frame in cycle { frame.mark == :owned }
  claim blame_for(a, cycle) == blame_for(b, cycle),
    key_for(a, cycle, key_depth) == key_for(b, cycle, key_depth)

  prove not owned(cycle).is_empty() and not unignored(cycle).is_empty()
}

spec fn are_marks_of(marks: [Marking?], frames: [Judged]) -> Bool {
  marks.size == frames.size and every at in 0..frames.size { marks[at]?.mark == frames[at].mark }
}

spec fn core_of(frames: [Judged], marks: [Marking?]) -> [Int] {
  loop_copies(fields_of(frames)).filter(at => remains(marks, at))
}

// Where the copies of loop frames begin, if they're one run that ends at the bottom.
spec fn loop_start(frames: [Judged]) -> Int {
  bottom_start(frames.size) - loop_copies(fields_of(frames)).size
}

// Whether the loop that's found is this cycle, only its frames lie between the entry and the
// bottom, and the bottom has a boundary just if the cycle does.
spec fn loops_on(frames: [Judged], entry: [Judged], cycle: [Judged]) -> Bool {
  start = loop_start(frames)
  end = bottom_start(frames.size)
  entry.size <= start < end
    and entry.is_prefix_of(frames)
    and loop_copies(fields_of(frames)) == range_list(start, end)
    and has_same_letters(frames[start..end], cycle)
    and (every at in entry.size..end { cycle.has(frames[at]) })
    and has_boundary(cycle) == any at in end..frames.size { frames[at].mark == :boundary }
}

proof fn the_middle_is_the_loop(frames: [Judged], entry: [Judged], cycle: [Judged]) {
  require overflows(frames, entry, cycle)
  claim loops_on(frames, entry, cycle)

  fields = fields_of(frames)
  start = middle_start(frames.size)
  end = bottom_start(frames.size)
  prove every at in start..end { is_in_top_and_bottom(fields, at) }
  prove loop_copies(fields) == range_list(start, end)
  prove has_same_letters(frames[start..end], cycle)
}

proof fn two_turns_are_the_loop(frames: [Judged], cycle: [Judged]) {
  require only_circles(frames, cycle), not has_boundary(cycle)
  claim loops_on(frames, [], cycle)

  fields = fields_of(frames)
  start = middle_start(frames.size)
  end = bottom_start(frames.size)
  middle = range_list(start, end)
  copies = middle.filter(at => is_in_top_and_bottom(fields, at))
  prove every at in 0..frames.size { cycle.has(frames[at]) } by {
    only_its_frames(frames, cycle, at)
  }

  prove repeats_up_to(fields, cycle.size, max(2 * cycle.size, end + 1))
  prove opens_with_a_cycle(fields)
  if copies.size < middle.size {
    prove has_same_letters(frames[..end], cycle)
  } else {
    prove is_in_top_and_bottom(fields, start)

    // The middle's first frame is in the top too, so each part is at least as long as a turn.
    prove cycle.size <= start
    a_turn_has_every_frame(frames, cycle, start)
  }
}

proof fn only_its_frames(frames: [Judged], cycle: [Judged], at: Int) {
  require only_circles(frames, cycle), 0 <= at < frames.size
  claim cycle.has(frames[at])
  decreases at

  if at >= cycle.size { only_its_frames(frames, cycle, at - cycle.size) }
}

proof fn a_turn_has_every_frame(frames: [Judged], cycle: [Judged], start: Int) {
  require only_circles(frames, cycle), 0 <= start <= frames.size - cycle.size
  claim every frame in cycle { frames[start..start + cycle.size].has(frame) }
  decreases start

  if start > 0 { a_turn_has_every_frame(frames, cycle, start - 1) }
}

proof fn a_boundary_keeps_nothing(
  frames: [Judged],
  marks: [Marking?],
  entry: [Judged],
  cycle: [Judged],
) {
  require loops_on(frames, entry, cycle), are_marks_of(marks, frames), has_boundary(cycle)
  claim kept_positions(marks).is_empty()
}

proof fn what_is_kept(frames: [Judged], marks: [Marking?], entry: [Judged], cycle: [Judged]) {
  require loops_on(frames, entry, cycle), are_marks_of(marks, frames), not has_boundary(cycle)

  spec run = frames[entry.size..bottom_start(frames.size)]
  claim judged_at(frames, kept_positions(marks)) == staying(entry) + unignored(run)
  claim has_same_letters(judged_at(frames, core_of(frames, marks)), unignored(cycle))

  start = loop_start(frames)
  end = bottom_start(frames.size)
  prove every at in 0..entry.size { remains(marks, at) == stays(entry, at) }
  above = range_list(0, entry.size).filter(at => stays(entry, at))
  prove range_list(0, entry.size).filter(at => remains(marks, at)) == above
  prove range_list(0, end) == range_list(0, entry.size) + range_list(entry.size, end)
  unfold staying(entry)
  what_remains_of_a_run(frames, marks, entry.size, end)
  what_remains_of_a_run(frames, marks, start, end)
  same_unignored(frames[start..end], cycle)
}

proof fn what_remains_of_a_run(frames: [Judged], marks: [Marking?], start: Int, end: Int) {
  require 0 <= start <= end <= frames.size
  require every at in start..end { remains(marks, at) == (frames[at].mark != :ignored) }
  claim judged_at(frames, range_list(start, end).filter(at => remains(marks, at)))
    == unignored(frames[start..end])
  decreases end - start

  if start < end { what_remains_of_a_run(frames, marks, start, end - 1) }
}

spec fn are_within(positions: [Int], size: Int) -> Bool {
  every at in positions { 0 <= at < size }
}

proof fn the_owned_ones(frames: [Judged], marks: [Marking?], positions: [Int]) {
  require are_marks_of(marks, frames), are_within(positions, frames.size)
  claim judged_at(frames, owned_among(marks, positions)) == owned(judged_at(frames, positions))
  decreases positions.size

  if not positions.is_empty() {
    the_owned_ones(frames, marks, positions[..positions.size - 1])
  }
}

proof fn same_unignored(a: [Judged], b: [Judged]) {
  require has_same_letters(a, b)
  claim has_same_letters(unignored(a), unignored(b))
}

proof fn same_fields(a: [Judged], b: [Judged]) {
  require has_same_letters(a, b)
  claim has_same_letters(fields_of(a), fields_of(b))
}

proof fn the_first_one(frames: [Judged], positions: [Int], first: Int, others: [Judged]) {
  require are_within(positions, frames.size), is_first(first, fields_of(frames), positions)
  require has_same_letters(judged_at(frames, positions), others)
  claim 0 <= first < frames.size and as_set(fields_of(others)).first() == frames[first].fields

  same_fields(judged_at(frames, positions), others)
  set = as_set(fields_of(others))
  prove set.has(frames[first].fields)
}

proof fn blamed_in_a_core(
  frames: [Judged],
  marks: [Marking?],
  entry: [Judged],
  cycle: [Judged],
  blamed: Int,
) {
  require loops_on(frames, entry, cycle), are_marks_of(marks, frames), not has_boundary(cycle)
  require not unignored(cycle).is_empty()
  require is_loop_culprit(
    blamed,
    fields_of(frames),
    marks,
    kept_positions(marks),
    core_of(frames, marks),
  )
  claim 0 <= blamed < frames.size and blame_for(entry, cycle) == frames[blamed].fields

  kept = kept_positions(marks)
  core = core_of(frames, marks)
  run = frames[entry.size..bottom_start(frames.size)]
  what_is_kept(frames, marks, entry, cycle)
  the_owned_ones(frames, marks, core)
  the_owned_ones(frames, marks, kept)
  prove has_same_letters(owned(judged_at(frames, core)), owned(cycle))
  unfold blame_for(entry, cycle)
  if not owned(cycle).is_empty() {
    prove owned(judged_at(frames, core)).has(owned(cycle)[0])
    the_first_one(frames, owned_among(marks, core), blamed, owned(cycle))
  } else {
    prove every frame in cycle { frame.mark != :owned }
    prove owned(judged_at(frames, core)).is_empty()
    prove every frame in run { frame.mark != :owned }
    prove owned(unignored(run)).is_empty()
    prove owned(judged_at(frames, kept)) == owned(staying(entry))
    if owned(staying(entry)).is_empty() { the_first_one(frames, core, blamed, unignored(cycle)) }
  }
}

proof fn lowest_copies_are_the_same_frames(frames: [Judged], listed: [Size], positions: [Int]) {
  require are_within(positions, frames.size),
    are_lowest_copies(listed, fields_of(frames), positions)
  claim are_within(listed, frames.size)
  claim has_same_letters(
    fields_of(judged_at(frames, listed)),
    fields_of(judged_at(frames, positions)),
  )
}

proof fn copies_are_the_same_frames(frames: [Judged], positions: [Int], wanted: [Int]) {
  require are_within(positions, frames.size), every at in wanted { positions.has(at) }

  spec copies = copies_among(fields_of(frames), positions, wanted)
  claim are_within(copies, frames.size)
  claim has_same_letters(fields_of(judged_at(frames, copies)), fields_of(judged_at(frames, wanted)))

  prove every at in wanted { copies.has(at) }
}

proof fn keyed_by_a_core(
  frames: [Judged],
  marks: [Marking?],
  entry: [Judged],
  cycle: [Judged],
  blamed: Int,
  listed: [Size],
) {
  require loops_on(frames, entry, cycle), are_marks_of(marks, frames), not has_boundary(cycle)

  spec kept = kept_positions(marks)
  spec core = core_of(frames, marks)
  spec copies = copies_among(fields_of(frames), kept, core + [blamed])

  require 0 <= blamed < frames.size, is_loop_culprit(blamed, fields_of(frames), marks, kept, core)
  require are_lowest_copies(listed, fields_of(frames), copies)

  claim has_same_letters(
    fields_of(judged_at(frames, listed)),
    fields_of(unignored(cycle)) + [frames[blamed].fields],
  )

  prove every at in core { kept.has(at) }
  copies_are_the_same_frames(frames, kept, core + [blamed])
  lowest_copies_are_the_same_frames(frames, listed, copies)
  what_is_kept(frames, marks, entry, cycle)
  same_fields(judged_at(frames, core), unignored(cycle))
  prove judged_at(frames, core + [blamed]) == judged_at(frames, core) + [frames[blamed]]
  prove fields_of(judged_at(frames, core + [blamed]))
    == fields_of(judged_at(frames, core)) + [frames[blamed].fields]
}

proof fn judged_fields_at(chain: [Frame], positions: [Int], rules: [Rule], noise_fields: [Text]) {
  claim fields_at(chain, positions, noise_fields)
    == fields_of(judged_at(judged(chain, rules, noise_fields), positions))
}

proof fn reported_by_its_cycle(
  chain: [Frame],
  entry: [Judged],
  cycle: [Judged],
  rules: [Rule],
  noise_fields: [Text],
  key_depth: Size,
) {
  spec frames = judged(chain, rules, noise_fields)

  require are_local(rules), loops_on(frames, entry, cycle)

  spec found = analyze_overflow(chain, rules, noise_fields, key_depth)
  spec report = found.report
  claim report.key == key_for(entry, cycle, key_depth)
  claim blamed_fields(chain, report, noise_fields) == blame_for(entry, cycle)

  marks = report.marks
  prove every at in 0..chain.size { marks[at]?.mark == frames[at].mark } by {
    marked_locally(chain, marks, rules, at)
  }

  prove fields_of(frames) == chain.map(frame => key_fields(frame, noise_fields))
  kept = kept_positions(marks)
  core = core_of(frames, marks)
  copies = loop_copies(fields_of(frames))
  listed = fields_at(chain, report.key_frames, noise_fields)
  run = frames[entry.size..bottom_start(frames.size)]
  judged_fields_at(chain, report.key_frames, rules, noise_fields)
  prove judged_at(frames, copies) == frames[loop_start(frames)..bottom_start(frames.size)]
  if has_boundary(cycle) {
    a_boundary_keeps_nothing(frames, marks, entry, cycle)
  } else {
    what_is_kept(frames, marks, entry, cycle)
  }

  unfold key_for(entry, cycle, key_depth)
  if kept.is_empty() {
    prove blame_for(entry, cycle) is none by { unfold blame_for(entry, cycle) }
    lowest_copies_are_the_same_frames(frames, report.key_frames, copies)
    same_fields(judged_at(frames, copies), cycle)
    same_frames_same_text(listed, fields_of(cycle))
  } else if unignored(cycle).is_empty() {
    prove core.is_empty()
    prove unignored(run).is_empty()
    prove judged_at(frames, kept) == staying(entry)
    the_owned_ones(frames, marks, kept)
    judged_fields_at(chain, kept, rules, noise_fields)
    prove owned(cycle).is_empty()
    unfold blame_for(entry, cycle)
  } else {
    prove judged_at(frames, core).has(unignored(cycle)[0])
    prove report.culprit is not none
    if report.culprit is some(blamed) {
      blamed_in_a_core(frames, marks, entry, cycle, blamed)
      keyed_by_a_core(frames, marks, entry, cycle, blamed, report.key_frames)
      same_frames_same_text(listed, fields_of(unignored(cycle)) + [frames[blamed].fields])
    }
  }
}
