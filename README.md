# blame
A Stet package that finds the frame to blame in an error's chain of calls, inclusions or handoffs,
and gives the error a grouping key that ignores plumbing and the depth of recursion.

Add it to your project with `stet add PATH/TO/THIS/FOLDER local/blame`.

```stet
import local/blame { Frame, Rule }

const rules: List<Rule> = [
  Rule { name: "our code", frame: [:like("module", "shop.*")], mark: :owned },
  Rule { name: "plumbing", frame: [:equals("module", "runtime")], mark: :ignored },
]

fn frame(module: Str, function: Str, line: Str) -> Frame {
  Map.of_pairs([("module", module), ("function", function), ("line", line)])
}

fn main() {
  // The outermost frame comes first, and the one where the error arose comes last.
  chain = [
    frame("runtime", "start", "3"),
    frame("shop.cart", "price", "40"),
    frame("shop.cart", "price", "44"),
    frame("db", "query", "210"),
  ]

  report = blame.analyze(chain, rules, noise_fields: ["line"])
  Console.print(report.key)  // The same for any number of `price` frames, at any lines.
  Console.print("{report.key_frames}")  // [2, 3]
  if report.culprit is some(at) { Console.print(chain[at]["function"]) }  // price
  if report.marks[0] is some(marking) { Console.print(rules[marking.rule].name) }  // plumbing
}
```

demo/main.stet is a longer example, with a boundary, a neighbor and fallback keys.

## Rules
A frame is a map of named fields, and its callers are *above* it. Rules are applied in order, and a
later mark replaces an earlier one.

| A rule's field | What it says |
|-|-|
| `frame` | Conditions that a frame has to meet. With none, every frame matches. |
| `frame_above`, `frame_below` | Conditions for the next frame up or down, which then has to exist. |
| `target` | What to mark: `:frame` (the default), `:all_above` or `:all_below`. The last two leave out the frame that matched. |
| `mark` | `:owned` is preferred for blame. `:ignored` discards the frame. `:boundary` discards it and everything above it. |
| `name` | An optional label, for your own messages. |

A condition is `:equals(field, text)`, `:like(field, pattern)`, `:unlike(field, pattern)` or
`:missing(field)`. In a pattern, `*` matches any text, `?` matches one character, and `\` makes the
next one literal, so double the ones in a Windows path. Case matters.

## The report
| Field | What it holds |
|-|-|
| `key` | A SHA-256 of the frames that remain, without their noise fields, and with repeats folded. |
| `is_fallback` | True if no frame remains. The key is then made from the whole chain, and begins with `fallback-`. |
| `key_frames` | The positions of the frames in the key. |
| `culprit` | The position of the lowest owned frame that remains, or else of the lowest that remains, or none. |
| `boundary` | The position of the lowest boundary, or none. |
| `marks` | For each frame, its mark and the position of the last rule that marked it, or none. |

Repeats may be of any length, and may be nested or overlap. Two chains share a key if repeating and
unrepeating stretches can turn the remaining frames of one into those of the other, and otherwise
they don't. So `a b a b c` is grouped with `a b c`, but `a b a c` isn't.

A million frames take about a second with ten rules, if no recursive stretch has more than a few
hundred different frames. At worst the time grows with the square of the chain's length: 50,000
different frames that all come back take 3.5 seconds. Limit the length of a chain from a stranger.

## What's proved and what's tested
Proved, for every call that returns:
- An ignored frame is never blamed, and nor is a boundary or a frame above one.
- The culprit is the one that the table describes, so there's one whenever a frame remains.
- Each frame has the mark of the last rule that reached it, and the report names that rule. Whether
  a rule's conditions match a frame and its neighbors is only tested.
- The flag and the `fallback-` prefix appear exactly when no frame remains. Otherwise `key_frames`
  lists no discarded frame.

Only tested:
- Repeats don't change the key. That's proved of a slow, plain definition of folding (repeats.stet).
  The real one is compared with it on generated chains and on all short ones, and finds exactly the
  published number of distinct folded chains of up to four different frames (332,380).
- The key depends on just the remaining frames' fields, tells different chains apart (fallback keys
  too), and matches fixed samples, so that stored keys stay valid.
- `boundary` is the lowest one, and a chain of a million frames gets the right key.

Some indexes, mostly in the folding, are checked at run time. No input is known to fail them.
