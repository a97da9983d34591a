// The lemmas behind `a_cycle_has_one_key_and_culprit`. They work out an overflow's key and blame
// from just its entry and its cycle.

part of proved

spec fn fields_of(frames: [Judged]) -> [List<Field>] { frames.map(frame => frame.fields) }

spec fn unignored(frames: [Judged]) -> [Judged] { frames.filter(frame => frame.mark != :ignored) }

spec fn owned(frames: [Judged]) -> [Judged] { frames.filter(frame => frame.mark == :owned) }

spec fn stays(entry: [Judged], at: Int) -> Bool {
  0 <= at < entry.size
    and entry[at].mark != :ignored
    and every below in at..entry.size { entry[below].mark != :boundary }
}

spec fn judged_at(frames: [Judged], positions: [Int]) -> [Judged] {
  positions.map(at => frames.get(at) else Judged { mark: none, fields: [] })
}

// The frames of an entry that remain.
spec fn staying(entry: [Judged]) -> [Judged] {
  opaque
  judged_at(entry, range_list(0, entry.size).filter(at => stays(entry, at)))
}

spec fn blame_for(entry: [Judged], cycle: [Judged]) -> List<Field>? {
  opaque

  if has_boundary(cycle) { return none }
  if not owned(cycle).is_empty() { return as_set(fields_of(owned(cycle))).first() }
  if owned(staying(entry)).last() is some(lowest) { return lowest.fields }
  if not unignored(cycle).is_empty() { return as_set(fields_of(unignored(cycle))).first() }
  if staying(entry).last() is some(lowest) { lowest.fields } else { none }
}

spec fn key_for(entry: [Judged], cycle: [Judged], key_depth: Size) -> [u8] {
  opaque

  blamed = blame_for(entry, cycle)
    else return "fallback-loop-" + codec.hex_of(hash_of_text(set_text(fields_of(cycle))))
  if unignored(cycle).is_empty() {
    codec.hex_of(hash_of_text(key_text(nearest(fields_of(staying(entry)), key_depth))))
  } else {
    "loop-" + codec.hex_of(hash_of_text(set_text(fields_of(unignored(cycle)) + [blamed])))
  }
}

proof fn an_owned_cycle_ignores_its_entry(
  a: [Judged],
  b: [Judged],
  cycle: [Judged],
  key_depth: Size,
) {
  require any frame in cycle { frame.mark == :owned }
  claim blame_for(a, cycle) == blame_for(b, cycle),
    key_for(a, cycle, key_depth) == key_for(b, cycle, key_depth)

  prove not owned(cycle).is_empty() and not unignored(cycle).is_empty()
}

spec fn are_marks_of(marks: [Marking?], frames: [Judged]) -> Bool {
  marks.size == frames.size and every at in 0..frames.size { marks[at]?.mark == frames[at].mark }
}

spec fn core_of(frames: [Judged], marks: [Marking?]) -> [Int] {
  loop_copies(fields_of(frames)).filter(at => remains(marks, at))
}

proof fn the_middle_is_the_loop(frames: [Judged], entry: [Judged], cycle: [Judged]) {
  require overflows(frames, entry, cycle)

  spec fields = fields_of(frames)
  spec middle = range_list(frames.size / 3, frames.size - frames.size / 3)
  claim loop_copies(fields) == middle, not middle.is_empty()
  claim has_same_letters(judged_at(frames, middle), cycle)

  third = frames.size / 3
  end = frames.size - third
  prove every at in third..end { is_in_top_and_bottom(fields, at) }

  prove judged_at(frames, middle) == frames[third..end]
}

proof fn a_boundary_keeps_nothing(
  frames: [Judged],
  marks: [Marking?],
  entry: [Judged],
  cycle: [Judged],
) {
  require overflows(frames, entry, cycle), are_marks_of(marks, frames), has_boundary(cycle)
  claim kept_positions(marks).is_empty()
}

proof fn what_is_kept(frames: [Judged], marks: [Marking?], entry: [Judged], cycle: [Judged]) {
  require overflows(frames, entry, cycle), are_marks_of(marks, frames), not has_boundary(cycle)

  spec run = frames[entry.size..frames.size - frames.size / 3]
  claim judged_at(frames, kept_positions(marks)) == staying(entry) + unignored(run)
  claim has_same_letters(judged_at(frames, core_of(frames, marks)), unignored(cycle))

  third = frames.size / 3
  end = frames.size - third
  prove every at in 0..entry.size { remains(marks, at) == stays(entry, at) }
  above = range_list(0, entry.size).filter(at => stays(entry, at))
  below = range_list(entry.size, end).filter(at => remains(marks, at))
  prove range_list(0, entry.size).filter(at => remains(marks, at)) == above
  prove range_list(0, end) == range_list(0, entry.size) + range_list(entry.size, end)
  prove kept_positions(marks) == above + below
  unfold staying(entry)
  what_remains_of_a_run(frames, marks, entry.size, end)
  what_remains_of_a_run(frames, marks, third, end)
  the_middle_is_the_loop(frames, entry, cycle)
  prove judged_at(frames, core_of(frames, marks)) == unignored(frames[third..end])
  prove has_same_letters(frames[third..end], cycle)
  same_unignored(frames[third..end], cycle)
}

proof fn what_remains_of_a_run(frames: [Judged], marks: [Marking?], start: Int, end: Int) {
  require 0 <= start <= end <= frames.size
  require every at in start..end { remains(marks, at) == (frames[at].mark != :ignored) }
  claim judged_at(frames, range_list(start, end).filter(at => remains(marks, at)))
    == unignored(frames[start..end])
  decreases end - start

  if start < end { what_remains_of_a_run(frames, marks, start, end - 1) }
}

spec fn are_within(positions: [Int], size: Int) -> Bool {
  every at in positions { 0 <= at < size }
}

proof fn the_owned_ones(frames: [Judged], marks: [Marking?], positions: [Int]) {
  require are_marks_of(marks, frames), are_within(positions, frames.size)
  claim judged_at(frames, owned_among(marks, positions)) == owned(judged_at(frames, positions))
  decreases positions.size

  if not positions.is_empty() {
    the_owned_ones(frames, marks, positions[..positions.size - 1])
  }
}

proof fn same_unignored(a: [Judged], b: [Judged]) {
  require has_same_letters(a, b)
  claim has_same_letters(unignored(a), unignored(b))
}

proof fn same_fields(a: [Judged], b: [Judged]) {
  require has_same_letters(a, b)
  claim has_same_letters(fields_of(a), fields_of(b))
}

proof fn the_first_one(frames: [Judged], positions: [Int], first: Int, others: [Judged]) {
  require are_within(positions, frames.size), is_first(first, fields_of(frames), positions)
  require has_same_letters(judged_at(frames, positions), others)
  claim 0 <= first < frames.size and as_set(fields_of(others)).first() == frames[first].fields

  same_fields(judged_at(frames, positions), others)
  set = as_set(fields_of(others))
  prove set.has(frames[first].fields)
}

proof fn blamed_in_a_core(
  frames: [Judged],
  marks: [Marking?],
  entry: [Judged],
  cycle: [Judged],
  blamed: Int,
) {
  require overflows(frames, entry, cycle), are_marks_of(marks, frames), not has_boundary(cycle)
  require not unignored(cycle).is_empty()
  require is_loop_culprit(
    blamed,
    fields_of(frames),
    marks,
    kept_positions(marks),
    core_of(frames, marks),
  )
  claim 0 <= blamed < frames.size and blame_for(entry, cycle) == frames[blamed].fields

  kept = kept_positions(marks)
  core = core_of(frames, marks)
  run = frames[entry.size..frames.size - frames.size / 3]
  what_is_kept(frames, marks, entry, cycle)
  the_owned_ones(frames, marks, core)
  the_owned_ones(frames, marks, kept)
  prove has_same_letters(owned(judged_at(frames, core)), owned(cycle))
  unfold blame_for(entry, cycle)
  if not owned(cycle).is_empty() {
    prove owned(judged_at(frames, core)).has(owned(cycle)[0])
    the_first_one(frames, owned_among(marks, core), blamed, owned(cycle))
  } else {
    prove every frame in cycle { frame.mark != :owned }
    prove owned(judged_at(frames, core)).is_empty()
    prove every frame in run { frame.mark != :owned }
    prove owned(unignored(run)).is_empty()
    prove owned(judged_at(frames, kept)) == owned(staying(entry))
    if owned(staying(entry)).is_empty() { the_first_one(frames, core, blamed, unignored(cycle)) }
  }
}

proof fn lowest_copies_are_the_same_frames(frames: [Judged], listed: [Size], positions: [Int]) {
  require are_within(positions, frames.size),
    are_lowest_copies(listed, fields_of(frames), positions)
  claim are_within(listed, frames.size)
  claim has_same_letters(
    fields_of(judged_at(frames, listed)),
    fields_of(judged_at(frames, positions)),
  )
}

proof fn copies_are_the_same_frames(frames: [Judged], positions: [Int], wanted: [Int]) {
  require are_within(positions, frames.size), every at in wanted { positions.has(at) }

  spec copies = copies_among(fields_of(frames), positions, wanted)
  claim are_within(copies, frames.size)
  claim has_same_letters(fields_of(judged_at(frames, copies)), fields_of(judged_at(frames, wanted)))

  prove every at in wanted { copies.has(at) }
}

proof fn keyed_by_a_core(
  frames: [Judged],
  marks: [Marking?],
  entry: [Judged],
  cycle: [Judged],
  blamed: Int,
  listed: [Size],
) {
  require overflows(frames, entry, cycle), are_marks_of(marks, frames), not has_boundary(cycle)

  spec kept = kept_positions(marks)
  spec core = core_of(frames, marks)
  spec copies = copies_among(fields_of(frames), kept, core + [blamed])

  require 0 <= blamed < frames.size, is_loop_culprit(blamed, fields_of(frames), marks, kept, core)
  require are_lowest_copies(listed, fields_of(frames), copies)

  claim has_same_letters(
    fields_of(judged_at(frames, listed)),
    fields_of(unignored(cycle)) + [frames[blamed].fields],
  )

  the_middle_is_the_loop(frames, entry, cycle)
  prove every at in core { kept.has(at) }
  prove kept.has(blamed)
  copies_are_the_same_frames(frames, kept, core + [blamed])
  lowest_copies_are_the_same_frames(frames, listed, copies)
  what_is_kept(frames, marks, entry, cycle)
  same_fields(judged_at(frames, core), unignored(cycle))
  prove judged_at(frames, core + [blamed]) == judged_at(frames, core) + [frames[blamed]]
  prove fields_of(judged_at(frames, core + [blamed]))
    == fields_of(judged_at(frames, core)) + [frames[blamed].fields]
}

proof fn judged_fields_at(chain: [Frame], positions: [Int], rules: [Rule], noise_fields: [Text]) {
  claim fields_at(chain, positions, noise_fields)
    == fields_of(judged_at(judged(chain, rules, noise_fields), positions))
}

proof fn reported_by_its_cycle(
  chain: [Frame],
  entry: [Judged],
  cycle: [Judged],
  rules: [Rule],
  noise_fields: [Text],
  key_depth: Size,
) {
  spec frames = judged(chain, rules, noise_fields)

  require are_local(rules), overflows(frames, entry, cycle)

  spec found = analyze_overflow(chain, rules, noise_fields, key_depth)
  spec report = found.report
  claim report.key == key_for(entry, cycle, key_depth)
  claim blamed_fields(chain, report, noise_fields) == blame_for(entry, cycle)

  marks = report.marks
  prove every at in 0..chain.size { marks[at]?.mark == frames[at].mark } by {
    marked_locally(chain, marks, rules, at)
  }

  prove fields_of(frames) == chain.map(frame => key_fields(frame, noise_fields))
  kept = kept_positions(marks)
  core = core_of(frames, marks)
  copies = loop_copies(fields_of(frames))
  listed = fields_at(chain, report.key_frames, noise_fields)
  run = frames[entry.size..frames.size - frames.size / 3]
  judged_fields_at(chain, report.key_frames, rules, noise_fields)
  the_middle_is_the_loop(frames, entry, cycle)
  if has_boundary(cycle) {
    a_boundary_keeps_nothing(frames, marks, entry, cycle)
  } else {
    what_is_kept(frames, marks, entry, cycle)
  }

  unfold key_for(entry, cycle, key_depth)
  if kept.is_empty() {
    prove blame_for(entry, cycle) is none by { unfold blame_for(entry, cycle) }
    lowest_copies_are_the_same_frames(frames, report.key_frames, copies)
    same_fields(judged_at(frames, copies), cycle)
    same_frames_same_text(listed, fields_of(cycle))
  } else if unignored(cycle).is_empty() {
    prove core.is_empty()
    prove unignored(run).is_empty()
    prove judged_at(frames, kept) == staying(entry)
    the_owned_ones(frames, marks, kept)
    judged_fields_at(chain, kept, rules, noise_fields)
    prove owned(cycle).is_empty()
    unfold blame_for(entry, cycle)
  } else {
    prove judged_at(frames, core).has(unignored(cycle)[0])
    prove report.culprit is not none
    if report.culprit is some(blamed) {
      blamed_in_a_core(frames, marks, entry, cycle, blamed)
      keyed_by_a_core(frames, marks, entry, cycle, blamed, report.key_frames)
      same_frames_same_text(listed, fields_of(unignored(cycle)) + [frames[blamed].fields])
    }
  }
}
