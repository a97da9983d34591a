import ./helpers { calls }
import ./identity { find_key_fields }

fn frame(fields: [(Text, Text)]) -> Frame { Map.of_pairs(fields) }

fn hash_of(chain: [Frame], noise_fields: [Text] = []) -> Text {
  digest(chain, List<Size>.filled_by(chain.size, at => Size(at)), noise_fields).hex
}

// This is what `printf '8:function4:main;8:function3:pay6:module4:shop;' | sha256sum` prints.
test "the hash is the same in every version" {
  chain = calls("main") + [frame([("module", "shop"), ("function", "pay")])]
  expect hash_of(chain) == "7d82777709a5ff80efa28db3defc75d28b5ce36d882468157b8ed2e4d7365d54"
}

test "the order of a frame's fields doesn't matter, but the order of frames does" {
  expect hash_of([frame([("a", "1"), ("b", "2")])]) == hash_of([frame([("b", "2"), ("a", "1")])])
  expect hash_of(calls("a b")) != hash_of(calls("b a"))
}

test "text can't pass for the end of a name, a value or a frame" {
  chains: List<List<Frame>> = [
    [],
    [frame([])],
    [frame([("", "")])],
    [frame([("a", "bc")])],
    [frame([("ab", "c")])],
    [frame([("a", "b")])],
    [frame([("a", "b"), ("c", "")])],
    [frame([("a", "b"), ("c", "d")])],
    [frame([("a", "b1:c1:d")])],
    [frame([("a", "b")]), frame([("c", "d")])],
    [frame([("a", "b;1:c1:d")])],
  ]

  expect Set.of(chains.map(chain => hash_of(chain))).size == chains.size
}

test "two frames hash alike exactly when they have the same fields" (a: Frame, b: Frame) {
  expect (hash_of([a]) == hash_of([b])) == (a == b)
}

fn walk_at(line: Str) -> Frame { frame([("function", "walk"), ("line", line)]) }

test "a noise field doesn't tell frames apart, or keep them from folding" {
  expect hash_of([walk_at("1"), walk_at("2")], ["line"]) == hash_of(calls("walk"))
  expect hash_of([walk_at("1")]) != hash_of([walk_at("2")])
}

test "a frame with nothing but noise is told apart by that" {
  expect hash_of([frame([("address", "1")])], ["address"])
    != hash_of([frame([("address", "2")])], ["address"])
}

test "the copies nearest the error are the ones that are listed" {
  expect digest(calls("main a b x a b end"), [0, 1, 2, 4, 5, 6], []).frames == [0, 4, 5, 6]
}

fn hash_of_set(functions: Str) -> Text {
  chain = calls(functions)
  frames = chain.map(frame => find_key_fields(frame, []))
  digest_set(frames, List<Size>.filled_by(chain.size, at => Size(at)))
}

// This is what `printf '8:function2:ab;8:function1:b;' | sha256sum` prints.
test "a set's hash is the same in every version, whatever its frames' order or number" {
  expect hash_of_set(each("ab b", "b ab", "b b ab b"))
    == "e6b8abf8e1762eb69b4dab1275d72a9da74871972767cffd17838a16ee370421"
}
