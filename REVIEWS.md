# Reviews

## 2027-01-09, of a3dc524
**No bug was found.** Below, each word is a frame whose only field is `function`, and `walk@20` also
has `line` 20.

### What was tried
All of it went through built callers, which aren't committed.
- 150,000 drawn chains and rule lists, through both analyses at depths from 0 to 2^56, against a
  separate model of README.md and NOTES.md. They had empty frames and names, frames of only noise,
  NUL, emoji, ties, and values that look like the hashed text. Every report agreed.
- With no depth, those reports equal the ones from before the key depth (9f2df51). In the 56,190
  where the last N frames alone give the same key, the key frames are the ticket's too.
- Five copies of a stretch against six to twelve, under any rules and depth (50,000 pairs), and
  300,000 patterns against regular expressions. None differed.
- A million frames that are the same, different, cyclic, random or unfoldable, at small and large
  depths. With ten rules, each took 0.3 to 1.3 s. A field of a megabyte and a frame of 100,000
  fields were quick too.
- README.md's three examples, in a project that added the package, and the demo.

### For the owner to decide
1. **At a key depth, errors with the same last N frames can get different keys.** This is the open
   question in NOTES.md. The ticket would group each of these pairs, and the package splits it:
   - At depth 2, `cart total tax tax` and `cart quote tax tax`. That's the price of grouping the
     first with `cart total tax`.
   - At depth 3, `main page wrap view wrap` and `main view wrap view wrap`. The second has key
     frames [0, 3, 4], so `main` is in its key, and each entry point gets its own group again.
   - At depth 4, `a b c b a b c` and `x b c b a b c`, though neither has an adjacent repeat.

   It only happens when a frame occurs twice among the last N. Decide before storing such keys.
2. **Under local rules, a recursion's depth can change `analyze`'s key if a rule tests noise.** With
   `line` as noise and a rule that ignores line 20, `main walk@20 db` and `main walk@10 walk@20 db`
   get different keys. Rule 1 in NOTES.md says "never", though it also lets tested noise change a
   key. The proof covers identical copies. You accepted this limit for rule 10. Should rule 1 say it?
3. **An overflow can lump together errors that `analyze` keeps apart** (rule 13). With `x` and `y`
   ignored and `save` and `load` owned, `(x y)×9 save` and `(x y)×9 load` share a flagged fallback,
   and nothing is blamed. With `serve` as a boundary, so do `serve save (x serve)×9` and
   `serve load (x serve)×9`.
4. **A depth that isn't from 0 to 2^56 panics in the caller,** as -1 or the largest Int does, if
   it's meant as "no limit". That would hide the error being handled. README.md says only "a whole
   number".

The other limits that were tried behaved as described, with one exception. README.md says that a
depth near the chain's length can double the time, and it can triple it. 50,000 different frames
followed by the same in reverse take 1.7 s with no depth, and 5.3 s at depth 99,998.

## 2027-01-09, of 2273764
**No bug was found.** This review looked where the one above didn't, and uses its notation. That
one's four points are still open.

### What was tried
All of it went through built callers in a project that added the package. They aren't committed.
- All 797,160 chains of up to 12 frames from `a b c`. Removing an adjacent repeat never changed a
  key, and there were just the 159 keys that theory predicts. Those of up to 9 frames were also run
  at depths 1 to 8. Chains that share a key with no depth shared one at each, and the culprit never
  moved.
- Real Python overflows: nine runaway recursions, such as `deepcopy`, `json`, `tomllib` and a log
  handler that logs, each with 48 choices of entry depth and stack limit. Each recursion got one
  key, whether its chains were whole or cut to their last 100 or 30 frames.
- The same keys on any machine (rule 7). 30,000 drawn cases got equal reports from native,
  JavaScript and WebAssembly builds, with text that sorts differently in UTF-8 and UTF-16. Python's
  SHA-256 of the key frames gave every key.
- Time: a million frames of 100 to 500 kinds, zigzagging, shuffled or skewed, took 0.5 to 1.1 s with
  ten rules. Frames shaped to upset a weak hash, 10,000 rules, 1,000 noise fields and patterns with
  1,000 wildcards each took under a second.
- 64 tasks that call it at once, and `stet release`.

### For the owner to decide
Each of these follows NOTES.md, but could surprise a user, and nothing in the report flags it.
1. **A cycle that's longer than a third of the chain can get a key for each place that it stops.**
   Cut to 14 frames, the cycle `a b c d e` gets five `loop-` keys, each made from four of its
   frames. Cut to 100, a cycle of 33 gets one key, and a cycle of 35 gets 35. Cut to 10 frames, as
   V8 does by default, four of the nine real recursions got from two to six keys. Rule 10 leaves
   this case out, but README.md's "two limits" don't say that part of a loop may be reported as the
   loop.
2. **A deep recursion that would have ended can take the blame for a runaway below it** (rules 12
   and 13). With every frame owned, `walk×700 save×300` and `walk×700 load×300` both blame `walk`,
   and share the `loop-` key of `walk×1000`. `analyze` keeps them apart, and blames `save` and
   `load`.
3. **A frame that has only noise can make a key depend on a recursion's depth, even with no rules.**
   Give each frame a `number`, counted up from the error as a debugger does, and make `number` and
   `address` noise. If `?` has only those two fields, `? walk db` and `? walk walk db` get different
   keys, since `?` keeps its number. Rule 1 lets such noise change a key, but it and README.md also
   say that here a recursion's depth never does. Ignoring `?` by a rule avoids it.
4. **A later rule that ignores a boundary removes the boundary** (rule 5), so ignoring more can
   bring frames back. Make `serve` a boundary, then ignore `s*`, and own `web` and `cron`.
   `web serve query` blames `web`, and doesn't share a key with `cron serve query`. Boundary rules
   have to come after any broad rule that also matches them.
