# blame
A Stet package that finds the frame to blame in an error's chain of calls, inclusions or handoffs,
and gives the error a grouping key that ignores plumbing and the depth of recursion.

Add it to your project with `stet add PATH/TO/THIS/FOLDER local/blame`.

```stet
import local/blame { Frame, Rule }

const rules: List<Rule> = [
  Rule { name: "our code", frame: [:like("module", "shop.*")], mark: :owned },
  Rule { name: "plumbing", frame: [:equals("module", "runtime")], mark: :ignored },
]

fn frame(module: Str, function: Str, line: Str) -> Frame {
  Map.of_pairs([("module", module), ("function", function), ("line", line)])
}

fn main() {
  // The outermost frame comes first, and the one where the error arose comes last.
  chain = [
    frame("runtime", "start", "3"),
    frame("shop.cart", "price", "40"),
    frame("shop.cart", "price", "44"),
    frame("db", "query", "210"),
  ]

  report = blame.analyze(chain, rules, noise_fields: ["line"])
  Console.print(report.key)  // The same for any number of `price` frames, at any lines.
  Console.print("{report.key_frames}")  // [2, 3]
  if report.culprit is some(at) { Console.print(chain[at]["function"]) }  // price
  if report.marks[0] is some(marking) { Console.print(rules[marking.rule].name) }  // plumbing
}
```

demo/main.stet is a longer example, with a boundary, a neighbor and fallback keys.

## Rules
A frame is a map of named fields, and its callers are *above* it. Rules are applied in order, and a
later mark replaces an earlier one.

| A rule's field | What it says |
|-|-|
| `frame` | Conditions that a frame has to meet. With none, every frame matches. |
| `frame_above`, `frame_below` | Conditions for the next frame up or down, which then has to exist. |
| `target` | What to mark: `:frame` (the default), `:all_above` or `:all_below`. The last two leave out the frame that matched. |
| `mark` | `:owned` is preferred for blame. `:ignored` discards the frame. `:boundary` discards it and everything above it. |
| `name` | An optional label, for your own messages. |

A condition is `:equals(field, text)`, `:like(field, pattern)`, `:unlike(field, pattern)` or
`:missing(field)`. In a pattern, `*` matches any text, `?` matches one character, and `\` makes the
next one literal, so double the ones in a Windows path. Case matters.

## The report
| Field | What it holds |
|-|-|
| `key` | A SHA-256 of the frames that remain, without their noise fields, and with repeats folded. A key depth keeps only the nearest of them. |
| `is_fallback` | True if no frame remains. The key is then made from the whole chain, and begins with `fallback-`. |
| `key_frames` | The positions of the frames in the key. |
| `culprit` | The position of the lowest owned frame that remains, or else of the lowest that remains, or none. |
| `boundary` | The position of the lowest boundary, or none. |
| `marks` | For each frame, its mark and the position of the last rule that marked it, or none. |

Repeats may be of any length, and may be nested or overlap. Two chains share a key if repeating and
unrepeating stretches can turn the remaining frames of one into those of the other, and otherwise
they don't, unless you give a key depth. So `a b a b c` is grouped with `a b c`, but `a b a c`
isn't.

Which frames remain is up to your rules. A rule is *local* if it tests no neighbor and marks only
the frame that it matches. Others can leave different frames at different depths of a recursion: a
rule that ignores `w` just below `main` leaves `main x` of `main w x`, but `main w x` of
`main w w x`. If all of your rules are local, the depth can change the key in only two ways:
- **A rule tests a noise field.** One that ignores line 20 leaves no `walk` of a recursion that's
  only at line 20, but leaves one of a deeper recursion that's also at line 10.
- **A frame has only noise, which varies with the depth.** Such a frame keeps its noise in the key.
  So if `?` has just an address and a frame number that counts up from the error, `? walk db` and
  `? walk walk db` get different keys. Ignoring such a frame avoids that, as
  `Rule { frame: [:missing("function")], mark: :ignored }` does. A fallback key still includes it.

At worst, the time grows with the chain's length times the number of different frames in it. With
ten rules, a million frames take about a second if only a few hundred are different. But 50,000
different frames that all come back once take 2.3 seconds, and twice as many take four times as
long. Limit the length of a chain from a stranger.

## Key depth
One bug gets a key for every way in. To group it by the frames that are nearest the error, give
either analysis a `key_depth`, which is a `Size`: a whole number from 0 to 2^56. **To ask for no
limit, pass 0,** which is the default. A number outside that range, such as -1 or the largest Int,
panics in your program before the call begins. So check one that you compute with `Size.of`, which
returns none for those.

```stet
import local/blame { Frame }

fn calls(functions: Str) -> List<Frame> {
  functions.words().map(function => Map<Text, Text>.of_pairs([("function", function)]))
}

fn main() {
  web = blame.analyze(calls("main web cart total tax"), [], key_depth: 2)
  Console.print("{web.key_frames}")  // [3, 4]

  cron = blame.analyze(calls("cron invoice total tax"), [], key_depth: 2)
  Console.print("{cron.key == web.key}")  // true

  // A recursion doesn't use up the depth.
  deep = blame.analyze(calls("cron invoice total tax tax tax"), [], key_depth: 2)
  Console.print("{deep.key == web.key}")  // true
}
```

With a depth of N, the key is the one that the N nearest remaining frames get as a chain of their
own. Discarded frames don't count toward N, and nor do repeats, which are folded first. `key_frames`
lists just the frames in the key, by their positions in the whole chain. If N or fewer frames
remain, the depth changes nothing.

The marks, the boundary and the culprit never depend on the depth, so the culprit may be above the
key's frames. Nor does a fallback key, or an overflow's loop or `loop-` key.

**A small depth lumps together the callers of a library, unless a rule ignores that library.** At
depth 2, `main save query send` shares a key with `main load query send`. If `query` and `send` are
ignored, their keys differ.

The whole chain is still folded, so a depth saves no time. The nearest frames are then folded up to
twice more, so a depth that's nearly as long as the chain can take about three times as long as
none. 50,000 different frames followed by the same in reverse take 2 seconds with no depth, and 6 at
depth 99,998.

## Stack overflows
An overflow stops wherever room runs out, often in a helper, and its chain may be cut at the top, so
`analyze` gives one runaway recursion many keys. If you know that an error was an overflow, call
`analyze_overflow`. It takes the same inputs, and groups the error by its loop.

```stet
import local/blame { Frame, Rule }

const rules: List<Rule> = [Rule { mark: :owned }]

fn calls(functions: Str) -> List<Frame> {
  functions.words().map(function => Map<Text, Text>.of_pairs([("function", function)]))
}

fn main() {
  found = blame.analyze_overflow(calls("main a b c a b c a b c a b c"), rules)
  Console.print("{found.loop_frames}")  // [6, 7, 8]
  if found.report.culprit is some(at) { Console.print("{at}") }  // 7, which is an `a`

  // This one was cut at the top, and stopped in a helper.
  cut = blame.analyze_overflow(calls("c a b c a b c a b c a b log"), rules)
  Console.print("{cut.report.key == found.report.key}")  // true
}
```

Of a chain's n frames, discarded ones included, the *top* is the first n/3, rounded down, the
*bottom* is as many at the end, and the *middle* is the rest. A *loop frame* has a copy in all three
parts, apart from noise, and there's a loop if copies of those fill more than half of the middle.

A chain that was cut short may have no room for a whole turn in each part. It *opens with a cycle*
if, from its first frame, it repeats one stretch exactly, apart from noise, for at least two whole
turns, and at least through the bottom's first frame. Discarded frames count, and a chain of under
three frames has no bottom. If a chain opens with a cycle, and the frames of all three parts don't
fill its whole middle, then it has a loop whose frames are all those of the stretch. Their copies in
the top then count as middle copies. So `a b c d a b c d a b` is grouped with any longer run of
`a b c d`.

`loop_frames` has the position of each loop frame's lowest middle copy, in order. With no loop it's
empty, and `report` is the one that `analyze` gives.

With a loop, `report` still has the same marks and boundary. A frame is *kept* if it remains and
isn't in the bottom, though a boundary there still discards everything above it. The *core* is the
kept middle copies of loop frames. The first row that applies gives the rest of the report:

| If | `culprit` | `key` | `key_frames` |
|-|-|-|-|
| There's a core | Its first owned frame, or else the lowest owned frame that's kept, or else its first frame | `loop-` and a SHA-256 of the set of the core's frames and the culprit | The lowest kept copy of each, in order |
| Other frames are kept, as when your code calls into an ignored loop | As from `analyze` at the same key depth, if only the kept frames remained | Likewise | Likewise |
| Nothing is kept, so `is_fallback` is true | None | `fallback-loop-` and a SHA-256 of the set of loop frames | `loop_frames` |

"First" goes by the fields that are in the key, in order of name. Names and values are compared in
turn, by bytes, and a text or list that starts a longer one comes first. Among frames that agree,
it's the lowest.

These are its limits:
- A loop that doesn't reach all three parts isn't found, as when it's entered a third of the way
  down the chain.
- Two turns are enough for a chain that holds only a cycle of different frames, with no boundary.
  Other chains with under three turns can still split, or have part of their loop reported as the
  loop. `main a b c d a b c d a` has no loop, and the loop of `a a a e a a a a a e a a` is just `a`.
- The same frames looping in another order share a key, so `a b c` is grouped with `a c b`.
- **Overflows that have a loop and differ only in the bottom share a key, and nothing flags it,**
  unless that changes the loop or the marks. 700 calls of `walk` and then 300 of `save` are grouped
  with 700 of `walk` and 300 of `load`. Both blame `walk`, even if `save` or `load` ran away, since
  the chain can't show which did.
- A `fallback-loop-` key ignores everything outside the loop. If the loop `x y` is ignored, an
  overflow that stops in your `save` shares a key with one that stops in your `load`. If a frame of
  the loop is a boundary, so do overflows that entered it from different callers.

The time to find the loop grows only with the chain's length. With ten rules, a million frames take
under two seconds if there's a core or nothing is kept, however many are different. Otherwise the
frames are folded, so what's said above of the time applies.

## What's proved and what's tested
The claims are in blame.stet and proved.stet. A reader can skip their lemmas, in proofs/. Three
limits apply throughout:
- Where two calls are compared, they have the same noise fields. They have the same key depth too,
  except where a line says otherwise.
- Keys are only kept apart as long as no two different texts have the same SHA-256.
- A frame that has nothing but noise fields keeps them, so there they don't count as noise.

Proved of both analyses:
- A call ends and doesn't panic, though it can still run out of memory. Keeping a key depth within
  its range is up to the caller.
- Each frame has the mark of the last rule that reached it, and the report names that rule. That
  covers conditions, neighbors and targets. What a pattern matches is only tested.
- The boundary that's reported is the lowest one.
- An ignored frame is never blamed, and nor is a boundary or a frame above one.
- There's a culprit unless the report is a fallback, and only a fallback has a discarded frame in
  its key.
- A key depth never changes the culprit, the marks, the boundary or the loop's list. It changes
  nothing in a report with a fallback or `loop-` key.

Proved of `analyze`:
- The culprit is the lowest owned frame that remains, or else the lowest that remains.
- The flag and the `fallback-` prefix appear exactly when no frame remains.
- The key is the hash of the remaining frames, without their noise and with repeats folded. A
  fallback uses the whole chain in that way. It doesn't depend on the machine, or on the order of a
  frame's fields.
- With a key depth of N, any key but a fallback is the one that the last N folded frames would get
  as a chain of their own. If N or fewer frames remain, the depth changes nothing.
- `key_frames` lists the frames that were hashed, in order.

Proved of how `analyze` groups errors:
- Chains whose remaining frames differ only by repeats and noise get the same key, whatever the
  rules. If nothing remains of either, the same goes for their whole chains.
- Without a key depth, no other chains share a key.
- At any key depths, even different ones, chains only share a key if their key frames agree. But
  ending in the same N frames isn't always enough, since the whole chain is folded first. At depth
  3, `x a b a` and `b a b a` get different keys.
- Under local rules, repeating a stretch exactly, with no change to any other frame, never changes
  the key. Other line or frame numbers can, if a rule tests them or a frame has only noise.
- Under local rules, an ignored frame can only change a fallback key.
- If no rule tests a noise field, chains that differ only in noise get the same marks and key.

Proved of `analyze_overflow`:
- With no loop, its report is that of `analyze`.
- The loop, the culprit, the key and the key frames are as "Stack overflows" describes. Which copies
  are listed in its table's second row is only tested, and so is that "first" goes by bytes.
- Two overflows only share a key if their key frames are the same set.
- Neither a cycle's depth nor where it stopped changes the key or the frame blamed. If the cycle has
  an owned frame, nor does where it was entered or cut. That needs all of these:
  - The rules are local, and mark each turn of the cycle alike, as they do if none tests noise.
  - The top, the middle and the bottom each hold a whole turn, and the middle holds nothing else.
  - No boundary follows the cycle.
- A chain of three or more frames that holds only a cycle of different frames, for at least two
  whole turns, gets the key and the blamed frame that a long one gets. The cycle has to have no
  boundary, and the rules have to be local and mark each turn alike.

The proofs rely on what Stet's libraries claim, and those tie the hash to the SHA-256 standard for
under 2^60 bytes.

Only tested:
- What `*`, `?` and `\` match in a pattern. Short patterns are all compared with a plain model.
- Under rules that aren't local, five identical copies of a stretch get the same key as any more.
- Under local rules that test no noise and ignore the frames that have only noise, a recursion that
  renumbers every frame changes no key but a fallback one.
- Where frames are folded, `key_frames` has the lowest copy of each, and not just an agreeing one.
- At a key depth of N, the key frames are among the last N that remain, wherever those alone give
  the same key. Drawn chains are compared with a plain model at several depths.
- "First" compares fields by their bytes. The proofs take that order from Stet's `<`. Drawn
  overflows are also compared with a plain model.
- Stored keys stay valid. The proofs would follow a change to both the hashed text and its
  definition, so fixed samples of that text and of keys guard it.
- Long chains finish in time, including drawn ones that have a few different frames and hardly fold,
  and ones that nearly open with a cycle at many lengths of turn. No limit on a call's time or
  memory is proved, and the times above were measured by hand.
