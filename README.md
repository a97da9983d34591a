# blame
A Stet package that finds the frame to blame in an error's chain of calls, inclusions or handoffs,
and gives the error a grouping key that ignores plumbing and the depth of recursion.

Add it to your project with `stet add PATH/TO/THIS/FOLDER local/blame`.

```stet
import local/blame { Frame, Rule }

const rules: List<Rule> = [
  Rule { name: "our code", frame: [:like("module", "shop.*")], mark: :owned },
  Rule { name: "plumbing", frame: [:equals("module", "runtime")], mark: :ignored },
]

fn frame(module: Str, function: Str, line: Str) -> Frame {
  Map.of_pairs([("module", module), ("function", function), ("line", line)])
}

fn main() {
  // The outermost frame comes first, and the one where the error arose comes last.
  chain = [
    frame("runtime", "start", "3"),
    frame("shop.cart", "price", "40"),
    frame("shop.cart", "price", "44"),
    frame("db", "query", "210"),
  ]

  report = blame.analyze(chain, rules, noise_fields: ["line"])
  Console.print(report.key)  // The same for any number of `price` frames, at any lines.
  Console.print("{report.key_frames}")  // [2, 3]
  if report.culprit is some(at) { Console.print(chain[at]["function"]) }  // price
  if report.marks[0] is some(marking) { Console.print(rules[marking.rule].name) }  // plumbing
}
```

demo/main.stet is a longer example, with a boundary, a neighbor and fallback keys.

## Rules
A frame is a map of named fields, and its callers are *above* it. Rules are applied in order, and a
later mark replaces an earlier one.

| A rule's field | What it says |
|-|-|
| `frame` | Conditions that a frame has to meet. With none, every frame matches. |
| `frame_above`, `frame_below` | Conditions for the next frame up or down, which then has to exist. |
| `target` | What to mark: `:frame` (the default), `:all_above` or `:all_below`. The last two leave out the frame that matched. |
| `mark` | `:owned` is preferred for blame. `:ignored` discards the frame. `:boundary` discards it and everything above it. |
| `name` | An optional label, for your own messages. |

A condition is `:equals(field, text)`, `:like(field, pattern)`, `:unlike(field, pattern)` or
`:missing(field)`. In a pattern, `*` matches any text, `?` matches one character, and `\` makes the
next one literal, so double the ones in a Windows path. Case matters.

## The report
| Field | What it holds |
|-|-|
| `key` | A SHA-256 of the frames that remain, without their noise fields, and with repeats folded. |
| `is_fallback` | True if no frame remains. The key is then made from the whole chain, and begins with `fallback-`. |
| `key_frames` | The positions of the frames in the key. |
| `culprit` | The position of the lowest owned frame that remains, or else of the lowest that remains, or none. |
| `boundary` | The position of the lowest boundary, or none. |
| `marks` | For each frame, its mark and the position of the last rule that marked it, or none. |

Repeats may be of any length, and may be nested or overlap. Two chains share a key if repeating and
unrepeating stretches can turn the remaining frames of one into those of the other, and otherwise
they don't. So `a b a b c` is grouped with `a b c`, but `a b a c` isn't.

Which frames remain is up to your rules. A rule is *local* if it tests no neighbor and marks only
the frame that it matches. If all of yours are, the depth of a recursion never changes the key.
Others can leave different frames at different depths: a rule that ignores `w` just below `main`
leaves `main x` of `main w x`, but `main w x` of `main w w x`.

At worst, the time grows with the chain's length times the number of different frames in it. With
ten rules, a million frames take about a second if only a few hundred are different. But 50,000
different frames that all come back once take 2.3 seconds, and twice as many take four times as
long. Limit the length of a chain from a stranger.

## What's proved and what's tested
Proved of every call of `analyze`, by the claims in blame.stet:
- It ends and doesn't panic, though it can still run out of memory.
- Each frame has the mark of the last rule that reached it, and the report names that rule. That
  covers conditions, neighbors and targets, but takes a pattern's meaning from Stet's `glob`.
- An ignored frame is never blamed, and nor is a boundary or a frame above one.
- The culprit and the boundary are the ones that the table describes, so there's a culprit whenever
  a frame remains.
- The flag and the `fallback-` prefix appear exactly when no frame remains.
- The key is the hash of the remaining frames, or else of the whole chain, without their noise and
  folded to their one shortest form. So it depends on nothing else, such as the machine or the
  order of a frame's fields.
- `key_frames` lists the frames that were hashed, in order. None is a discarded one, unless the key
  is a fallback.

Proved of any two calls with the same noise fields, in proved.stet:
- Chains whose remaining frames differ only by repeats and noise get the same key, whatever the
  rules. If nothing remains of either, the same goes for their whole chains.
- No other chains get the same key, unless two different texts have the same SHA-256.
- Under local rules, another copy of a stretch never changes the key, and an ignored frame can only
  change a fallback key.
- If no rule tests a noise field, chains that differ only in noise get the same marks and key. A
  frame that has nothing but noise fields is the exception, since they then stay in the key.

The proofs rely on what Stet's libraries claim, and those tie the hash to the SHA-256 standard for
under 2^60 bytes. The lemmas are in proofs/, and a reader can skip them.

Only tested:
- What `*`, `?` and `\` match in a pattern. Short patterns are all compared with a plain model.
- Under rules that aren't local, five identical copies of a stretch get the same key as any more.
- `key_frames` has the lowest copy of each frame, and not just an agreeing one.
- Stored keys stay valid. The proofs would follow a change to both the hashed text and its
  definition, so fixed samples of that text and of keys guard it.
- Long chains finish in time, including drawn ones that have a few different frames and hardly fold.
  No limit on time or memory is proved, and the times above were measured by hand.
