# Reviews

## 2027-01-09, of a3dc524
**No bug was found.** Below, each word is a frame whose only field is `function`, and `walk@20` also
has `line` 20.

### What was tried
All of it went through built callers, which aren't committed.
- 150,000 drawn chains and rule lists, through both analyses at depths from 0 to 2^56, against a
  separate model of README.md and NOTES.md. They had empty frames and names, frames of only noise,
  NUL, emoji, ties, and values that look like the hashed text. Every report agreed.
- With no depth, those reports equal the ones from before the key depth (9f2df51). In the 56,190
  where the last N frames alone give the same key, the key frames are the ticket's too.
- Five copies of a stretch against six to twelve, under any rules and depth (50,000 pairs), and
  300,000 patterns against regular expressions. None differed.
- A million frames that are the same, different, cyclic, random or unfoldable, at small and large
  depths. With ten rules, each took 0.3 to 1.3 s. A field of a megabyte and a frame of 100,000
  fields were quick too.
- README.md's three examples, in a project that added the package, and the demo.

### For the owner to decide
1. **At a key depth, errors with the same last N frames can get different keys.** This is the open
   question in NOTES.md. The ticket would group each of these pairs, and the package splits it:
   - At depth 2, `cart total tax tax` and `cart quote tax tax`. That's the price of grouping the
     first with `cart total tax`.
   - At depth 3, `main page wrap view wrap` and `main view wrap view wrap`. The second has key
     frames [0, 3, 4], so `main` is in its key, and each entry point gets its own group again.
   - At depth 4, `a b c b a b c` and `x b c b a b c`, though neither has an adjacent repeat.

   It only happens when a frame occurs twice among the last N. Decide before storing such keys.
2. **Under local rules, a recursion's depth can change `analyze`'s key if a rule tests noise.** With
   `line` as noise and a rule that ignores line 20, `main walk@20 db` and `main walk@10 walk@20 db`
   get different keys. Rule 1 in NOTES.md says "never", though it also lets tested noise change a
   key. The proof covers identical copies. You accepted this limit for rule 10. Should rule 1 say it?
3. **An overflow can lump together errors that `analyze` keeps apart** (rule 13). With `x` and `y`
   ignored and `save` and `load` owned, `(x y)×9 save` and `(x y)×9 load` share a flagged fallback,
   and nothing is blamed. With `serve` as a boundary, so do `serve save (x serve)×9` and
   `serve load (x serve)×9`.
4. **A depth that isn't from 0 to 2^56 panics in the caller,** as -1 or the largest Int does, if
   it's meant as "no limit". That would hide the error being handled. README.md says only "a whole
   number".

The other limits that were tried behaved as described, with one exception. README.md says that a
depth near the chain's length can double the time, and it can triple it. 50,000 different frames
followed by the same in reverse take 1.7 s with no depth, and 5.3 s at depth 99,998.
