# blame
This is a Stet package for programs that collect errors. An error comes with a chain of calls,
inclusions or handoffs, and most of that chain is plumbing. You give the package the chain and a few
rules. It picks the frame to blame, and gives the error a *key*, which you can store to group it
with others of its kind. The key ignores plumbing, details such as line numbers, and how deep a
recursion went.

## A first example
This program blames the shop's own code for a query that failed.

```stet
import local/blame { Frame, Rule }

const rules: List<Rule> = [
  Rule { name: "our code", frame: [:like("module", "shop.*")], mark: :owned },
  Rule { name: "plumbing", frame: [:equals("module", "runtime")], mark: :ignored },
]

fn frame(module: Str, function: Str, line: Str) -> Frame {
  Map.of_pairs([("module", module), ("function", function), ("line", line)])
}

fn main() {
  // The outermost frame comes first, and the one where the error arose comes last.
  chain = [
    frame("runtime", "start", "3"),
    frame("shop.cart", "price", "40"),
    frame("shop.cart", "price", "44"),
    frame("db", "query", "210"),
  ]

  report = blame.analyze(chain, rules, noise_fields: ["line"])
  if report.culprit is some(at) { Console.print("Blame {chain[at]["function"]}.") }
  Console.print("The key starts with {report.key.first_bytes(8)}.")
  Console.print("It's made from frames {report.key_frames}.")
  if report.marks[0] is some(marking) { Console.print("Frame 0 is {rules[marking.rule].name}.") }
}
```

To run it, make a project with `stet new shop tool empty`, and save the program as
shop/src/main.stet. Then run these commands in shop:

```sh
stet add PATH/TO/THIS/FOLDER local/blame
stet run
```

It prints the lines below. The key would be the same for any number of `price` frames, at any lines.

```text
Blame price.
The key starts with 2ebab5df.
It's made from frames [2, 3].
Frame 0 is plumbing.
```

For a longer example, with a boundary, a neighbor and fallback keys, run `stet run demo/main.stet`
in this folder. The next four sections cover everyday use. After them come
[what's proved and what's tested](#whats-proved-and-whats-tested), and then the fine print, with all
the [limits](#limits). Read those before you store keys.

## Writing rules
A *frame* is a map of named fields, and its callers are *above* it. A rule matches some frames and
gives a mark to them, or to all that are above or below them. Here and below, `a b c` stands for a
chain of three frames whose functions are `a`, `b` and `c`.

| A rule's field | What it says |
|-|-|
| `frame` | A frame has to meet all of these conditions. With none, every frame matches. |
| `frame_above`, `frame_below` | The next frame up or down has to exist, and to meet these conditions. |
| `target` | The rule marks the `:frame` that matched, which is the default, or else `:all_above` or `:all_below` it. The last two leave out that frame. |
| `mark` | An `:owned` frame is preferred for blame. An `:ignored` one is discarded. A `:boundary` is discarded along with everything above it. |
| `name` | This is an optional label, for your own messages. |

A condition is `:equals(field, text)`, `:like(field, pattern)`, `:unlike(field, pattern)` or
`:missing(field)`. In a pattern, `*` matches any text, `?` matches one character, and `\` makes the
next one literal, so double the ones in a Windows path. A `\` that ends a pattern matches a literal
one. Case matters.

Rules are applied in order, and a later mark replaces an earlier one. **So a later, broader rule
removes a boundary, and boundary rules usually go last.** If one rule makes `serve` a boundary and a
later one owns all above `log`, then `main serve save log` has no boundary.

A rule is *local* if it tests no neighbor and marks only the frame that it matches. Prefer those,
since other rules can [tell depths of recursion apart](#a-recursions-depth-can-split-a-group).

The frames that aren't discarded *remain*. With `serve` as a boundary, only `lib` remains of
`mine serve lib`, so it's blamed even if `mine` is owned. That chain shares a key with
`other serve lib`.

## Reading the report
`analyze` returns a report, whose positions count from 0.

| Field | What it holds |
|-|-|
| `culprit` | This is the position of the lowest owned frame that remains, or else of the lowest that remains. It's none if no frame remains. |
| `key` | This is a SHA-256 of the frames that remain, without their noise and with repeats folded. |
| `key_frames` | These are the positions of the frames in the key. |
| `is_fallback` | This is true if no frame remains. The key then begins with `fallback-`, and is made from the whole chain, including ignored frames and boundaries. |
| `boundary` | This is the position of the lowest boundary, or none. |
| `marks` | Each frame has its mark here, with the position of the last rule that marked it, or none. |

*Noise* is the fields that you list in `noise_fields`, such as a line number. Rules can test them,
but the key leaves them out, and two frames *agree* if their other fields are the same. A frame that
has nothing but noise, such as a bare address, keeps it, or it would agree with every other such
frame.

*Folding* takes out repeats, which may be of any length, and may be nested or overlap. Two chains
share a key if repeating and unrepeating stretches can turn the remaining frames of one into those
of the other. Otherwise they don't, unless you give a key depth. So `a b a b c` is grouped with
`a b c`, but `a b a c` isn't.

## Key depth
One bug gets a key for every way in. To group it by the frames that are nearest the error, give a
`key_depth`. The default is 0, which asks for no limit.

```stet
import local/blame { Frame }

fn calls(functions: Str) -> List<Frame> {
  functions.words().map(function => Map<Text, Text>.of_pairs([("function", function)]))
}

fn main() {
  web = blame.analyze(calls("main web cart total tax"), [], key_depth: 2)
  Console.print("{web.key_frames}")  // [3, 4]

  cron = blame.analyze(calls("cron invoice total tax"), [], key_depth: 2)
  Console.print("{cron.key == web.key}")  // true

  // A recursion doesn't use up the depth.
  deep = blame.analyze(calls("cron invoice total tax tax tax"), [], key_depth: 2)
  Console.print("{deep.key == web.key}")  // true
}
```

With a depth of N, the key is the one that the N nearest remaining frames get as a chain of their
own. Discarded frames don't count toward N, and nor do repeats, which are folded first. `key_frames`
lists just the frames in the key, by their positions in the whole chain. If N or fewer frames
remain, the depth changes nothing.

The marks, the boundary and the culprit never depend on the depth, so the culprit may be above the
key's frames. Nor does a fallback key, or an overflow's loop or `loop-` key.

## Stack overflows
An overflow stops wherever room runs out, often in a helper, and its chain may be cut at the top, so
`analyze` gives one runaway recursion many keys. If you know that an error was an overflow, call
`analyze_overflow`. It takes the same inputs, including a key depth, and groups the error by its
loop.

```stet
import local/blame { Frame, Rule }

const rules: List<Rule> = [Rule { mark: :owned }]

fn calls(functions: Str) -> List<Frame> {
  functions.words().map(function => Map<Text, Text>.of_pairs([("function", function)]))
}

fn main() {
  found = blame.analyze_overflow(calls("main a b c a b c a b c a b c"), rules)
  Console.print("{found.loop_frames}")  // [6, 7, 8]
  if found.report.culprit is some(at) { Console.print("{at}") }  // 7, which is an `a`

  // This one was cut at the top, and stopped in a helper.
  cut = blame.analyze_overflow(calls("c a b c a b c a b c a b log"), rules)
  Console.print("{cut.report.key == found.report.key}")  // true
}
```

`loop_frames` has the position of one copy of each frame of the loop, and `report` has the same
fields as before. Its key usually begins with `loop-`. With no loop, `loop_frames` is empty, and
`report` is the one that `analyze` gives. [Overflows in detail](#overflows-in-detail) has the exact
rules.

## What's proved and what's tested
What's proved holds for every input, and what's tested has only been tried on some. In short, the
marks, the blame and the grouping are proved, while what a pattern matches and how long a call takes
are only tested. The claims are in blame.stet and proved.stet, and a reader can skip their lemmas,
in proofs/.

Four conditions apply throughout:
- Where two calls are compared, they have the same noise fields. They have the same key depth too,
  except where a line says otherwise.
- Keys are only kept apart as long as no two different texts have the same SHA-256.
- A frame that has nothing but noise fields keeps them, so there they don't count as noise.
- The proofs rely on what Stet's libraries claim, and those tie the hash to the SHA-256 standard for
  under 2^60 bytes.

### Proved of both analyses
- A call ends and doesn't panic, though it can still run out of memory. Keeping a key depth within
  its range is up to the caller.
- Each frame has the mark of the last rule that reached it, and the report names that rule. That
  covers conditions, neighbors and targets. What a pattern matches is only tested.
- The boundary that's reported is the lowest one.
- An ignored frame is never blamed, and nor is a boundary or a frame above one.
- There's a culprit unless the report is a fallback, and only a fallback has a discarded frame in
  its key.
- A key depth never changes the culprit, the marks, the boundary or the loop's list. It changes
  nothing in a report with a fallback or `loop-` key.

### Proved of `analyze`
- The culprit is the lowest owned frame that remains, or else the lowest that remains.
- The flag and the `fallback-` prefix appear exactly when no frame remains.
- The key is the hash of the remaining frames, without their noise and with repeats folded. A
  fallback uses the whole chain in that way. It doesn't depend on the machine, or on the order of a
  frame's fields.
- With a key depth of N, any key but a fallback is the one that the last N folded frames would get
  as a chain of their own. If N or fewer frames remain, the depth changes nothing.
- `key_frames` lists the frames that were hashed, in order.

### Proved of how `analyze` groups errors
- Chains whose remaining frames differ only by repeats and noise get the same key, whatever the
  rules. If nothing remains of either, the same goes for their whole chains.
- Without a key depth, no other chains share a key.
- At any key depths, even different ones, chains only share a key if their key frames agree.
- Under local rules, repeating a stretch exactly, with no change to any other frame, never changes
  the key. Other line or frame numbers can, if a rule tests them or a frame has only noise.
- Under local rules, an ignored frame can only change a fallback key.
- If no rule tests a noise field, chains that differ only in noise get the same marks and key.

### Proved of `analyze_overflow`
- With no loop, its report is that of `analyze`.
- The loop, the culprit, the key and the key frames are as "Overflows in detail" describes. Which
  copies are listed in its second case is only tested, and so is that "first" goes by bytes.
- Two overflows only share a key if their key frames are the same set.
- Neither a cycle's depth nor where it stopped changes the key or the frame blamed. If the cycle has
  an owned frame, nor does where it was entered or cut. That needs all of these:
  - The rules are local, and mark each turn of the cycle alike, as they do if none tests noise.
  - The top, the middle and the bottom each hold a whole turn, and the middle holds nothing else.
  - No boundary follows the cycle.
- A chain of three or more frames that holds only a cycle of different frames, for at least two
  whole turns, gets the key and the blamed frame that a long one gets. The cycle has to have no
  boundary, and the rules have to be local and mark each turn alike.

### Only tested
- `*`, `?` and `\` match as "Writing rules" says. Short patterns are all compared with a plain
  model.
- Under rules that aren't local, five identical copies of a stretch get the same key as any more.
- Under local rules that test no noise and ignore the frames that have only noise, a recursion that
  renumbers every frame changes no key but a fallback one.
- Where frames are folded, `key_frames` has the lowest copy of each, and not just an agreeing one.
- At a key depth of N, the key frames are among the last N that remain, wherever those alone give
  the same key. Drawn chains are compared with a plain model at several depths.
- "First" compares fields by their bytes. The proofs take that order from Stet's `<`. Drawn
  overflows are also compared with a plain model.
- Stored keys stay valid. The proofs would follow a change to both the hashed text and its
  definition, so fixed samples of that text and of keys guard it.
- Long chains finish in time, including drawn ones that have a few different frames and hardly fold,
  and ones that nearly open with a cycle at many lengths of turn. No limit on a call's time or
  memory is proved, and the times under "Limits" were measured by hand.

## Overflows in detail
### How a loop is found
Of a chain's n frames, discarded ones included, the *top* is the first n/3, rounded down, the
*bottom* is as many at the end, and the *middle* is the rest. A *loop frame* has a copy in all three
parts, apart from noise, and there's a loop if copies of those fill more than half of the middle.

A chain that was cut short may have no room for a whole turn in each part. It *opens with a cycle*
if, from its first frame, it repeats one stretch exactly, apart from noise, for at least two whole
turns, and at least through the bottom's first frame. Discarded frames count, and a chain of under
three frames has no bottom, so it never does. If a chain opens with a cycle, and the frames of all
three parts don't fill its whole middle, then it has a loop whose frames are all those of the
stretch. Their copies in the top then count as middle copies, here and below. So
`a b c d a b c d a b` is grouped with any longer run of `a b c d`.

`loop_frames` has the position of each loop frame's lowest middle copy, in order.

### How a loop is reported
With a loop, `report` has the marks and the boundary that `analyze` gives. A frame is *kept* if it
remains and isn't in the bottom, though a boundary there still discards everything above it. The
*core* is the kept middle copies of loop frames. The first case that applies gives the rest of the
report:
1. **There's a core.** The culprit is its first owned frame, or else the lowest owned frame that's
   kept, or else its first frame. The key is `loop-` and a SHA-256 of the set of the core's frames
   and the culprit. `key_frames` has the lowest kept copy of each of those, in order.
2. **Other frames are kept,** as when your code calls into an ignored loop. The culprit, the key and
   `key_frames` are those that `analyze` would give at the same key depth, if only the kept frames
   remained.
3. **Nothing is kept.** Then `is_fallback` is true, and there's no culprit. The key is
   `fallback-loop-` and a SHA-256 of the set of loop frames, and `key_frames` is `loop_frames`.

"First" goes by the fields that are in the key, in order of name. Names and values are compared in
turn, by bytes, and a text or list that starts a longer one comes first. Among frames that agree,
it's the lowest.

## Limits
### A recursion's depth can split a group
Rules see a chain before its repeats are folded. So those that aren't local can leave different
frames at different depths of a recursion. A rule that ignores `w` just below `main` leaves `main x`
of `main w x`, but `main w x` of `main w w x`. If all of your rules are local, the depth can change
the key in only two ways:
- **A rule tests a noise field.** One that ignores line 20 leaves no `walk` of a recursion that's
  only at line 20, but leaves one of a deeper recursion that's also at line 10.
- **A frame has only noise, which varies with the depth.** Such a frame keeps its noise in the key.
  So if `?` has just an address and a frame number that counts up from the error, `? walk db` and
  `? walk walk db` get different keys. Ignoring such a frame avoids that, as
  `Rule { frame: [:missing("function")], mark: :ignored }` does. A fallback key still includes it.

### Limits of a key depth
- A key depth is a `Size`, which is a whole number from 0 to 2^56. **To ask for no limit, pass 0.**
  A number outside that range, such as -1 or the largest Int, panics in your program before the call
  begins. So check one that you compute with `Size.of`, which returns none for those.
- **A small depth lumps together the callers of a library, unless a rule ignores that library.** At
  depth 2, `main save query send` shares a key with `main load query send`. If `query` and `send`
  are ignored, their keys differ.
- Ending in the same N frames isn't always enough to share a key, since the whole chain is folded
  first. At depth 3, `x a b a` is keyed by `a b a`, but `b a b a` is keyed by `b a`.

### Limits of an overflow's loop
- A loop that doesn't reach all three parts isn't found, as when it's entered a third of the way
  down the chain.
- Two turns are enough for a chain that holds only a cycle of different frames, with no boundary.
  Other chains with under three turns can still split, or have part of their loop reported as the
  loop. `main a b c d a b c d a` has no loop, and the loop of `a a a e a a a a a e a a` is just `a`.
- The same frames looping in another order share a key, so `a b c` is grouped with `a c b`.
- **Overflows that have a loop and differ only in the bottom share a key, and nothing flags it,**
  unless that changes the loop or the marks. 700 calls of `walk` and then 300 of `save` are grouped
  with 700 of `walk` and 300 of `load`. Both blame `walk`, even if `save` or `load` ran away, since
  the chain can't show which did.
- A `fallback-loop-` key ignores everything outside the loop. If the loop `x y` is ignored, an
  overflow that stops in your `save` shares a key with one that stops in your `load`. If a frame of
  the loop is a boundary, so do overflows that entered it from different callers.

### Time
- At worst, the time of `analyze` grows with the chain's length times the number of different frames
  in it. With ten rules, a million frames take about a second if only a few hundred are different.
  But 50,000 different frames that all come back once take 2.3 seconds, and twice as many take four
  times as long. **Limit the length of a chain from a stranger.**
- A key depth doesn't save that time, since the whole chain is still folded. The nearest frames are
  then folded once more, so a depth that's nearly as long as the chain can take about twice as long
  as none. 50,000 different frames followed by the same in reverse take 2 seconds with no depth, and
  4 at depth 99,998.
- The time to find a loop grows only with the chain's length. With ten rules, an overflow of a
  million frames takes under two seconds if there's a core or nothing is kept, however many are
  different. Otherwise the frames are folded, so the times above apply.

## Changing the package
Start at blame.stet, which has all that a user can call. NOTES.md has the rules that must always
hold, and a few more that a user could notice. AGENTS.md says how things are named, and where each
kind of test goes. To check a change, run `stet prove --thorough` and then
`stet test --thorough --scripts`.
