// Checks `analyze_overflow` on drawn chains, against a slow model of "Overflows in detail" in
// README.md and against rules 10 and 11 in NOTES.md.
import codec
import random
import sha256

import blame { Frame, Mark, Overflow, Report, Rule, Target }

import ../helpers { calls, named, rule_for }

// These sort differently by their bytes than by their sizes, or by the text that's hashed.
const functions: List<Text> = ["b", "ab", "a", "é", "Z"]
const noise_fields: List<Text> = ["line"]

fn draw_function(edit rng: random.Rng) -> Text { functions[rng.below(functions.size)] }

// Some frames have a second field in the key, and some have nothing but noise.
fn draw_frame(edit rng: random.Rng) -> Frame {
  var frame = Map<Text, Text>.of_pairs([("line", "{rng.below(2)}")])
  if rng.below(8) == 0 { frame["module"] = draw_function(edit rng) }
  if rng.below(12) > 0 { frame["function"] = draw_function(edit rng) }
  frame
}

fn draw_frames(edit rng: random.Rng, count: Int) -> List<Frame> {
  List.filled_by(count, _ => draw_frame(edit rng))
}

fn draw_mark(edit rng: random.Rng) -> Mark {
  match rng.below(8) {
    0 => :boundary
    1..=3 => :ignored
    else => :owned
  }
}

fn draw_local_rule(edit rng: random.Rng) -> Rule {
  var rule =
    rule_for(if rng.below(6) == 0 { "*" } else { draw_function(edit rng) }, draw_mark(edit rng))
  if rng.below(4) == 0 { rule.frame.push(:equals("line", "0")) }
  rule
}

fn draw_any_rule(edit rng: random.Rng) -> Rule {
  var rule = draw_local_rule(edit rng)
  if rng.below(4) == 0 { rule.frame_above = named(draw_function(edit rng)) }
  if rng.below(4) == 0 { rule.frame_below = named(draw_function(edit rng)) }
  if rng.below(4) == 0 { rule.target = Target.all[rng.below(Target.all.size)] }
  rule
}

// A cycle between a few other frames, with some of its frames replaced or at another line.
fn draw_rough_overflow(edit rng: random.Rng) -> List<Frame> {
  var chain = draw_frames(edit rng, rng.below(5))
  cycle = draw_frames(edit rng, 1 + rng.below(4))
  for at in 0..rng.below(25) {
    var frame = if rng.below(6) == 0 { draw_frame(edit rng) } else { cycle[at % cycle.size] }
    if rng.below(4) == 0 { frame["line"] = "{rng.below(2)}" }
    chain.push(frame)
  }

  chain + draw_frames(edit rng, rng.below(3))
}

// From one to three turns of a cycle that may have a frame twice, at any lines, and a few others.
fn draw_short_overflow(edit rng: random.Rng) -> List<Frame> {
  cycle = draw_frames(edit rng, 1 + rng.below(7))
  var chain = List<Frame>()
  for at in 0..cycle.size + rng.below(2 * cycle.size + 1) {
    var frame = cycle[at % cycle.size]
    if rng.below(4) == 0 { frame["line"] = "{rng.below(2)}" }
    chain.push(frame)
  }

  chain + draw_frames(edit rng, rng.below(4))
}

// The names and values that go into the key, in turn and in order of name.
fn texts_of(frame: Frame) -> List<Text> {
  names = frame.keys().filter(name => name != "line" or frame.size == 1).sorted()
  names.flat_map(name => [name, frame[name]].list())
}

// No drawn text has a zero byte, so with one after each, their bytes compare as the lists do.
fn spelled(frame: Frame) -> Text { texts_of(frame).map(text => "{text}\0").join("") }

fn is_among(chain: [Frame], positions: [Size], at: Size) -> Bool {
  positions.any(other => spelled(chain[other]) == spelled(chain[at]))
}

fn lowest_of_each(chain: [Frame], positions: [Size]) -> List<Size> {
  positions.filter(at => not is_among(chain, positions.filter(other => other > at), at))
}

fn by_fields(chain: [Frame], positions: [Size]) -> List<Size> {
  lowest_of_each(chain, positions).sorted_by(at => spelled(chain[at]))
}

fn hash_of_set(chain: [Frame], positions: [Size]) -> Text {
  var text = ""
  for at in by_fields(chain, Set.of(positions).keys()) {
    for part in texts_of(chain[at]) { text.add("{part.size}:{part}") }
    text.add(";")
  }

  codec.hex(sha256.sha256(text))
}

// The stretch that the chain repeats for two whole turns and into its bottom, if there is one.
fn opening_cycle(chain: [Frame], all: [Size], bottom: [Size]) -> List<Size>? {
  first_in_bottom = try bottom.first()
  spellings = chain.map(frame => spelled(frame))
  for turn in 1..=chain.size / 2 {
    repeated = spellings[..turn].repeat(chain.size)
    size = max(2 * turn, first_in_bottom + 1)
    if spellings[..size] == repeated[..size] { return all.first_items(turn) }
  }

  none
}

fn model(chain: [Frame], rules: [Rule], key_depth: Size) -> Overflow {
  ordinary = blame.analyze(chain, rules, noise_fields)
  all = List<Size>.filled_by(chain.size, at => Size(at))
  top = all.first_items(chain.size / 3)
  bottom = all.last_items(chain.size / 3)
  middle = all.filter(at => not top.has(at) and not bottom.has(at))
  var copies = middle.filter(at => is_among(chain, top, at) and is_among(chain, bottom, at))
  if copies != middle and opening_cycle(chain, all, bottom) is some(stretch) {
    copies = (top + middle).filter(at => is_among(chain, stretch, at))
  } else if copies.size <= middle.size - copies.size {
    return Overflow {
      loop_frames: [],
      report: blame.analyze(chain, rules, noise_fields, key_depth),
    }
  }

  loop_frames = lowest_of_each(chain, copies)
  kept = all.filter(at => {
    not bottom.has(at)
      and ordinary.marks[at]?.mark != :ignored
      and ordinary.marks[at..].all(marking => marking?.mark != :boundary)
  })

  owned = kept.filter(at => ordinary.marks[at]?.mark == :owned)
  core = copies.filter(at => kept.has(at))
  var report = copy ordinary
  report.is_fallback = kept.is_empty()
  if not core.is_empty() {
    owned_core = by_fields(chain, core.filter(at => owned.has(at)))
    culprit = (owned_core + owned.reversed() + by_fields(chain, core))[0]
    report.culprit = culprit
    report.key = "loop-{hash_of_set(chain, core + [culprit])}"
    report.key_frames =
      lowest_of_each(chain, kept).filter(at => is_among(chain, core + [culprit], at))
  } else if not kept.is_empty() {
    alone = blame.analyze(kept.map(at => chain[at]), [], noise_fields, key_depth)
    report.culprit = owned.last() else kept.last()
    report.key = alone.key
    report.key_frames = alone.key_frames.map(at => kept[at])
  } else {
    report.culprit = none
    report.key = "fallback-loop-{hash_of_set(chain, copies)}"
    report.key_frames = loop_frames
  }

  Overflow { loop_frames, report }
}

// Draws a chain and rules, and checks what's found against the model at several key depths.
// Returns what's found without one.
fn check_drawn(seed: u64, is_short: Bool = false) -> Overflow {
  var rng = random.new(seed)
  chain = if is_short { draw_short_overflow(edit rng) } else { draw_rough_overflow(edit rng) }
  rules = List.filled_by(rng.below(6), _ => draw_any_rule(edit rng))
  found = blame.analyze_overflow(chain, rules, noise_fields)
  expect found == model(chain, rules, 0)
  for key_depth in 1..=3 {
    expect blame.analyze_overflow(chain, rules, noise_fields, key_depth)
      == model(chain, rules, key_depth)
  }

  found
}

test "under any rules, the report is the model's" (seed: u64) { _ = check_drawn(seed) }

test "under any rules, a short chain's report is the model's" (seed: u64) {
  _ = check_drawn(seed, is_short: true)
}

test "every chain of up to twelve frames from two has the model's report" {
  for size in 0..=12 {
    for code in 0..1 << size {
      chain = calls(List.filled_by(size, at => functions[(code >> at) % 2]).join(" "))
      expect blame.analyze_overflow(chain, [], noise_fields) == model(chain, [], 0)
    }
  }
}

test "the drawn chains reach every kind of report" {
  var counts = Map<Text, Int>()
  for seed in 0..1000 {
    found = check_drawn(u64(seed))
    prefix = found.report.key[..found.report.key.size - 64]
    counts.increment(if found.loop_frames.is_empty() { "no loop" } else { "{prefix}hash" })
  }

  for kind in ["no loop", "loop-hash", "hash", "fallback-loop-hash"] { expect counts[kind] >= 20 }
}

// Enters the cycle anywhere, goes deep enough for each part to hold a turn, and stops anywhere.
fn draw_overflow(
  edit rng: random.Rng,
  entry: [Frame],
  cycle: [Frame],
  rules: [Rule],
) -> List<Frame> {
  helpers = draw_frames(edit rng, rng.below(4))
    .filter(frame => blame.analyze([frame], rules).boundary is none)
  start = rng.below(cycle.size)
  depth = 3 * (cycle.size + max(entry.size, helpers.size)) + rng.below(30)
  entry + List.filled_by(depth, at => cycle[(start + at) % cycle.size]) + helpers
}

// The key and the frame blamed, at each key depth from 0 to 3.
fn keys_and_blamed(chain: [Frame], rules: [Rule]) -> List<(Text, Text?)> {
  List.filled_by(4, key_depth => {
    report = blame.analyze_overflow(chain, rules, noise_fields, key_depth).report
    (report.key, report.culprit.map(at => spelled(chain[at])))
  })
}

test "under local rules, a cycle's depth and ends change neither the key nor the blame" (
  seed: u64,
) {
  var rng = random.new(seed)
  rules = List.filled_by(rng.below(6), _ => draw_local_rule(edit rng))
  cycle = draw_frames(edit rng, 1 + rng.below(5))
  entry = draw_frames(edit rng, rng.below(5))
  expected = keys_and_blamed(draw_overflow(edit rng, entry, cycle, rules), rules)
  expect keys_and_blamed(draw_overflow(edit rng, entry, cycle, rules), rules) == expected

  if blame.analyze(cycle, rules).marks.any(marking => marking?.mark == :owned) {
    other_entry = draw_frames(edit rng, rng.below(5))
    expect keys_and_blamed(draw_overflow(edit rng, other_entry, cycle, rules), rules) == expected
  }
}

// Up to eight frames, of which no two agree and none is a boundary.
fn draw_different_frames(edit rng: random.Rng, rules: [Rule]) -> List<Frame> {
  var frames = List<Frame>()
  for frame in draw_frames(edit rng, 1 + rng.below(8)) {
    is_new = frames.all(other => spelled(other) != spelled(frame))
    if is_new and blame.analyze([frame], rules).boundary is none { frames.push(frame) }
  }

  frames
}

test "under local rules, two turns of a cycle get the key and the blame of many" (seed: u64) {
  var rng = random.new(seed)
  rules = List.filled_by(rng.below(6), _ => draw_local_rule(edit rng))
  cycle = draw_different_frames(edit rng, rules)
  long = cycle.repeat(20)
  expected = keys_and_blamed(long, rules)
  for start in 0..cycle.size {
    for size in max(3, 2 * cycle.size)..=3 * cycle.size + 2 {
      expect keys_and_blamed(long[start..start + size], rules) == expected
    }
  }
}
