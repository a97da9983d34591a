# blame
A Stet package that finds the frame to blame in an error's chain of calls, inclusions or handoffs,
and gives the error a grouping key that ignores plumbing and the depth of recursion.

Add it to your project with `stet add PATH/TO/THIS/FOLDER local/blame`.

```stet
import local/blame { Frame, Rule }

const rules: List<Rule> = [
  Rule { name: "our code", frame: [:like("module", "shop.*")], mark: :owned },
  Rule { name: "plumbing", frame: [:equals("module", "runtime")], mark: :ignored },
]

fn frame(module: Str, function: Str, line: Str) -> Frame {
  Map.of_pairs([("module", module), ("function", function), ("line", line)])
}

fn main() {
  // The outermost frame comes first, and the one where the error arose comes last.
  chain = [
    frame("runtime", "start", "3"),
    frame("shop.cart", "price", "40"),
    frame("shop.cart", "price", "44"),
    frame("db", "query", "210"),
  ]

  report = blame.analyze(chain, rules, noise_fields: ["line"])
  Console.print(report.key)  // The same for any number of `price` frames, at any lines.
  Console.print("{report.key_frames}")  // [2, 3]
  if report.culprit is some(at) { Console.print(chain[at]["function"]) }  // price
  if report.marks[0] is some(marking) { Console.print(rules[marking.rule].name) }  // plumbing
}
```

demo/main.stet is a longer example, with a boundary, a neighbor and fallback keys.

## Rules
A frame is a map of named fields, and its callers are *above* it. Rules are applied in order, and a
later mark replaces an earlier one.

| A rule's field | What it says |
|-|-|
| `frame` | Conditions that a frame has to meet. With none, every frame matches. |
| `frame_above`, `frame_below` | Conditions for the next frame up or down, which then has to exist. |
| `target` | What to mark: `:frame` (the default), `:all_above` or `:all_below`. The last two leave out the frame that matched. |
| `mark` | `:owned` is preferred for blame. `:ignored` discards the frame. `:boundary` discards it and everything above it. |
| `name` | An optional label, for your own messages. |

A condition is `:equals(field, text)`, `:like(field, pattern)`, `:unlike(field, pattern)` or
`:missing(field)`. In a pattern, `*` matches any text, `?` matches one character, and `\` makes the
next one literal, so double the ones in a Windows path. Case matters.

## The report
| Field | What it holds |
|-|-|
| `key` | A SHA-256 of the frames that remain, without their noise fields, and with repeats folded. A key depth keeps only the nearest of them. |
| `is_fallback` | True if no frame remains. The key is then made from the whole chain, and begins with `fallback-`. |
| `key_frames` | The positions of the frames in the key. |
| `culprit` | The position of the lowest owned frame that remains, or else of the lowest that remains, or none. |
| `boundary` | The position of the lowest boundary, or none. |
| `marks` | For each frame, its mark and the position of the last rule that marked it, or none. |

Repeats may be of any length, and may be nested or overlap. Two chains share a key if repeating and
unrepeating stretches can turn the remaining frames of one into those of the other, and otherwise
they don't, unless you give a key depth. So `a b a b c` is grouped with `a b c`, but `a b a c`
isn't.

Which frames remain is up to your rules. A rule is *local* if it tests no neighbor and marks only
the frame that it matches. If all of yours are, the depth of a recursion never changes the key.
Others can leave different frames at different depths: a rule that ignores `w` just below `main`
leaves `main x` of `main w x`, but `main w x` of `main w w x`.

At worst, the time grows with the chain's length times the number of different frames in it. With
ten rules, a million frames take about a second if only a few hundred are different. But 50,000
different frames that all come back once take 2.3 seconds, and twice as many take four times as
long. Limit the length of a chain from a stranger.

## Key depth
One bug gets a key for every way in. To group it by the frames that are nearest the error, give
either analysis a `key_depth`, which is a whole number. The default is 0, which leaves none out.

```stet
import local/blame { Frame }

fn calls(functions: Str) -> List<Frame> {
  functions.words().map(function => Map<Text, Text>.of_pairs([("function", function)]))
}

fn main() {
  web = blame.analyze(calls("main web cart total tax"), [], key_depth: 2)
  Console.print("{web.key_frames}")  // [3, 4]

  cron = blame.analyze(calls("cron invoice total tax"), [], key_depth: 2)
  Console.print("{cron.key == web.key}")  // true

  // A recursion doesn't use up the depth.
  deep = blame.analyze(calls("cron invoice total tax tax tax"), [], key_depth: 2)
  Console.print("{deep.key == web.key}")  // true
}
```

With a depth of N, the key is the one that the N nearest remaining frames get as a chain of their
own. Discarded frames don't count toward N, and nor do repeats, which are folded first. `key_frames`
lists just the frames in the key, by their positions in the whole chain. If N or fewer frames
remain, the depth changes nothing.

The marks, the boundary and the culprit never depend on the depth, so the culprit may be above the
key's frames. Nor does a fallback key, or an overflow's loop or `loop-` key.

**A small depth lumps together the callers of a library, unless a rule ignores that library.** At
depth 2, `main save query send` shares a key with `main load query send`. If `query` and `send` are
ignored, their keys differ.

The whole chain is still folded, so a depth saves no time, and one that's nearly as long as the
chain can double it.

## Stack overflows
An overflow stops wherever room runs out, often in a helper, and its chain may be cut at the top, so
`analyze` gives one runaway recursion many keys. If you know that an error was an overflow, call
`analyze_overflow`. It takes the same inputs, and groups the error by its loop.

```stet
import local/blame { Frame, Rule }

const rules: List<Rule> = [Rule { mark: :owned }]

fn calls(functions: Str) -> List<Frame> {
  functions.words().map(function => Map<Text, Text>.of_pairs([("function", function)]))
}

fn main() {
  found = blame.analyze_overflow(calls("main a b c a b c a b c a b c"), rules)
  Console.print("{found.loop_frames}")  // [6, 7, 8]
  if found.report.culprit is some(at) { Console.print("{at}") }  // 7, which is an `a`

  // This one was cut at the top, and stopped in a helper.
  cut = blame.analyze_overflow(calls("c a b c a b c a b c a b log"), rules)
  Console.print("{cut.report.key == found.report.key}")  // true
}
```

Of a chain's n frames, discarded ones included, the *top* is the first n/3, rounded down, the
*bottom* is as many at the end, and the *middle* is the rest. A *loop frame* has a copy in all three
parts, apart from noise. There's a loop only if copies of loop frames fill more than half of the
middle. `loop_frames` then has the position of each one's lowest middle copy, in order. With no loop
it's empty, and `report` is the one that `analyze` gives.

With a loop, `report` still has the same marks and boundary. A frame is *kept* if it remains and
isn't in the bottom, though a boundary there still discards everything above it. The *core* is the
kept middle copies of loop frames. The first row that applies gives the rest of the report:

| If | `culprit` | `key` | `key_frames` |
|-|-|-|-|
| There's a core | Its first owned frame, or else the lowest owned frame that's kept, or else its first frame | `loop-` and a SHA-256 of the set of the core's frames and the culprit | The lowest kept copy of each, in order |
| Other frames are kept, as when your code calls into an ignored loop | As from `analyze` at the same key depth, if only the kept frames remained | Likewise | Likewise |
| Nothing is kept, so `is_fallback` is true | None | `fallback-loop-` and a SHA-256 of the set of loop frames | `loop_frames` |

"First" goes by the fields that are in the key, in order of name. Names and values are compared in
turn, by bytes, and a text or list that starts a longer one comes first. Among frames that agree,
it's the lowest.

There are two limits:
- A loop that doesn't reach all three parts isn't found, as when it's entered a third of the way
  down the chain.
- The same frames looping in another order share a key, so `a b c` is grouped with `a c b`.

With ten rules, a million frames take about a second if there's a core or nothing is kept, however
many are different. Otherwise the frames are folded, so what's said above of the time applies.

## What's proved and what's tested
Proved of every call of `analyze`, by the claims in blame.stet:
- It ends and doesn't panic, though it can still run out of memory.
- Each frame has the mark of the last rule that reached it, and the report names that rule. That
  covers conditions, neighbors and targets, but takes a pattern's meaning from Stet's `glob`.
- An ignored frame is never blamed, and nor is a boundary or a frame above one.
- The culprit and the boundary are the ones that the table describes, so there's a culprit whenever
  a frame remains.
- The flag and the `fallback-` prefix appear exactly when no frame remains.
- The key is the hash of the remaining frames, or else of the whole chain, without their noise and
  folded to their one shortest form. With a key depth of N, it's the hash of that form's last N
  frames, unless it's a fallback. So it depends on nothing else, such as the machine or the order of
  a frame's fields.
- `key_frames` lists the frames that were hashed, in order. None is a discarded one, unless the key
  is a fallback.

Proved of any two calls of `analyze` with the same noise fields and key depth, in proved.stet:
- Chains whose remaining frames differ only by repeats and noise get the same key, whatever the
  rules. If nothing remains of either, the same goes for their whole chains.
- No other chains get the same key, unless two different texts have the same SHA-256. With a key
  depth, that covers only the frames in the key.
- Under local rules, another copy of a stretch never changes the key, and an ignored frame can only
  change a fallback key.
- If no rule tests a noise field, chains that differ only in noise get the same marks and key. A
  frame that has nothing but noise fields is the exception, since they then stay in the key.

Proved of `analyze_overflow`, in the same two files:
- It ends and doesn't panic, though it can still run out of memory.
- Its marks and boundary are those of `analyze`, and with no loop, so is its whole report.
- An ignored frame is never blamed, and nor is a boundary or a frame above one. There's a culprit
  unless the report is a fallback.
- The loop, the culprit, the key and the key frames are the ones described above, except that in the
  table's second row, which copies are listed is only tested. "First" is Stet's `<` on the fields.
- With the same noise fields and key depth, two overflows only share a key if their key frames are
  the same set, unless two different texts have the same SHA-256.
- Suppose that the rules are local, each part holds a whole turn of a cycle, the middle holds
  nothing else, and no boundary follows the cycle. Then neither its depth nor where it stopped
  changes the key or the frame blamed. If it has an owned frame, nor does where it was entered or
  cut. The turns have to be marked alike, which matters only if a rule tests a noise field.

Proved of a key depth, in proved.stet:
- In either analysis, it never changes the culprit, the marks, the boundary or the loop's list, or
  anything in a report whose key is a fallback or a `loop-` key.
- In `analyze`, it changes nothing if it covers all the frames that remain. Any key but a fallback
  is the one that the nearest frames, after folding, get as a chain of their own.
- With the same noise fields, two calls of `analyze` only share a key if their key frames agree,
  even at different depths, unless two different texts have the same SHA-256.

The proofs rely on what Stet's libraries claim, and those tie the hash to the SHA-256 standard for
under 2^60 bytes. The lemmas are in proofs/, and a reader can skip them.

Only tested:
- What `*`, `?` and `\` match in a pattern. Short patterns are all compared with a plain model.
- Under rules that aren't local, five identical copies of a stretch get the same key as any more.
- Where frames are folded, `key_frames` has the lowest copy of each, and not just an agreeing one.
- At a key depth of N, the key frames are among the last N that remain, wherever those alone give
  the same key. Drawn chains are compared with a plain model at several depths.
- `<` orders fields by their bytes, as "first" needs. Drawn overflows are also compared with a
  plain model.
- Stored keys stay valid. The proofs would follow a change to both the hashed text and its
  definition, so fixed samples of that text and of keys guard it.
- Long chains finish in time, including drawn ones that have a few different frames and hardly fold.
  No limit on time or memory is proved, and the times above were measured by hand.
