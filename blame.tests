import ./helpers { calls, named, ordinary_key, rule_for, with_lines }

// A frame's name says how it's marked.
fn rules_by_name() -> List<Rule> {
  [rule_for("my*", :owned), rule_for("noise*", :ignored), rule_for("|", :boundary)]
}

fn report_on(functions: Str) -> Report { analyze(calls(functions), rules_by_name()) }

fn blamed(functions: Str) -> Size? { report_on(functions).culprit }

test blamed {
  "my1 lib my2 lib noise" => 2
  "my lib lib"            => 0
  "lib1 lib2 noise"       => 1
  "my my my"              => 2
  "my1 | my2 lib"         => 2
  "my1 | my2 | lib noise" => 4
  "my | noise"            => none
  "my |"                  => none
  "noise noise"           => none
  ""                      => none
}

test "the lowest boundary is the one that's reported" {
  expect report_on("a | b | c").boundary == 3
  expect report_on("a b").boundary is none
}

test "a later rule can take a boundary away, or bring an ignored frame back" {
  chain = calls("my | noise lib")
  expect analyze(chain, rules_by_name()).culprit == 3
  expect analyze(chain, rules_by_name() + [rule_for("|", :ignored)]).culprit == 0
  expect analyze(chain, rules_by_name() + [rule_for("noise", :owned)]).culprit == 2
}

test "a later, broader rule removes a boundary, unless the boundary's rule goes last" {
  chain = calls("main serve save log")
  rules = [rule_for("serve", :boundary), rule_for("log", :owned, :all_above)]
  removed = analyze(chain, rules)
  expect removed.boundary is none and removed.key_frames == [0, 1, 2, 3] and removed.culprit == 2

  swapped = analyze(chain, rules.reversed())
  expect swapped.boundary == 1 and swapped.key_frames == [2, 3] and swapped.culprit == 2
}

test "a frame above a boundary still shows the rule that marked it" {
  expect report_on("my | lib").marks
    == [Marking { mark: :owned, rule: 0 }, Marking { mark: :boundary, rule: 2 }, none]
}

// This is what `printf '8:function1:a;8:function1:b;' | sha256sum` prints.
const hash_of_a_b = "52a9d34efbbadfa51ab4bb1edcac6989693bc29cb8acfa5355828eaebc27eda4"

test "a key depends only on the frames that remain" {
  functions = each("a b", "noise a noise b noise", "my | x | a b", "a a b a noise b")
  expect ordinary_key(functions, rules_by_name()) == hash_of_a_b
}

test "whether a frame is owned doesn't change the key" {
  expect analyze(calls("a b"), [rule_for("a", :owned)]).key == hash_of_a_b
}

test "a report lists the frames in its key" {
  report = report_on("main | my walk visit noise walk visit leaf")
  expect report.key_frames == [2, 6, 7, 8] and not report.is_fallback
}

test "the culprit may be a copy that isn't among the key frames" {
  rules = [Rule { frame: named("my"), frame_above: named("main"), mark: :owned }]
  report = analyze(calls("main my my lib"), rules)
  expect report.culprit == 1 and report.key_frames == [0, 2, 3]
  expect report.key == ordinary_key("main my lib")
}

test "a cycle that ends partway has each frame's lowest copy listed, but not its whole last turn" {
  expect report_on("main a b c a b c a").key_frames == [0, 1, 5, 6, 7]
}

test "rules see the noise fields that the key leaves out" {
  chain = with_lines("a b c")
  report = analyze(chain, [Rule { frame: [:equals("line", "2")], mark: :ignored }], ["line"])
  expect report.key == hash_of_a_b and report.culprit == 1
}

test "a chain whose frames are all discarded gets a flagged key of its own" {
  chains = ["", "noise1", "noise2", "noise1 noise2", "a | noise1", "b | noise1", "a |"]
  reports = chains.map(chain => report_on(chain))
  expect reports.all(report => report.is_fallback and report.culprit is none)
  expect Set.of(reports.map(report => report.key)).size == chains.size
}

test "a fallback key folds repeats too, and is never an ordinary key" {
  report = analyze(calls("a b a b"), [rule_for("*", :ignored)])
  expect report.key == "fallback-{hash_of_a_b}" and report.key_frames == [2, 3]
}

test "the empty chain gets one fallback key from both analyses, at any key depth" {
  key_depth: Size = each(0, 3)
  report = Report {
    key: "fallback-e3b0c44298fc1c149afbf4c8996fb92427ae41e4649b934ca495991b7852b855",
    is_fallback: true,
    key_frames: [],
    culprit: none,
    boundary: none,
    marks: [],
  }

  expect analyze([], [], key_depth: key_depth) == report
  expect analyze_overflow([], [], key_depth: key_depth) == Overflow { loop_frames: [], report }
}

type Name = my1 | my2 | lib1 | lib2 | noise1 | noise2

fn chain_of(names: [Name]) -> List<Frame> { calls(names.map(name => name.name).join(" ")) }

test "deeper recursion changes neither the key nor the function that's blamed" (
  before: List<Name>,
  stretch: List<Name>,
  after: List<Name>,
) {
  shallow = chain_of(before + stretch + after)
  deep = chain_of(before + stretch + stretch + stretch + after)
  once = analyze(shallow, rules_by_name())
  thrice = analyze(deep, rules_by_name())
  expect once.key == thrice.key
  expect once.culprit.map(at => shallow[at]) == thrice.culprit.map(at => deep[at])
}

test "the key's frames are enough to make the same key" (names: List<Name>) {
  chain = chain_of(names)
  report = analyze(chain, rules_by_name())
  expect analyze(report.key_frames.map(at => chain[at]), rules_by_name()).key == report.key
}

test "the key's frames include the lowest copy of each frame that remains" (names: List<Name>) {
  report = analyze(chain_of(names), rules_by_name())
  for name in names.filter(name => name is not :noise1 | :noise2) {
    expect names.find_last_where(other => other == name) is some(lowest)
      and report.key_frames.has(lowest)
  }
}
