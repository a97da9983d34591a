# Notes

## Open questions about the spec
None.

## Decided by the owner
The owner has accepted these answers. They describe `analyze`, and also `analyze_overflow`
except where the rules for a loop say otherwise.
- **A boundary** that's nearest the error ends the relevant part of the chain. It and everything
  above it are left out of the key and aren't blamed, even if nothing remains below it. So with `|`
  as a boundary, `mine | lib` blames `lib`, and shares a key with `other | lib`.
- **"Above"** means a frame's callers. A chain is listed from the outermost frame down to the one
  where the error arose.
- **The culprit** is the remaining owned frame that's nearest the error. If none is owned, it's the
  remaining frame that's nearest the error.
- **Two frames agree** when they have the same fields, apart from those that the user names as
  noise, such as a line number.
- **Rules see a chain before its repeats are folded,** so some can tell depths of recursion apart.
- **Part of a turn of a cycle isn't a repeat.** So `analyze` gives three keys to chains that stop at
  different points of the cycle `a b c`.
- **A fallback key leaves out no plumbing.** It has the ignored frames and the boundaries, so one
  more ignored frame can change it.
- **No chain is refused or cut for its length,** though one in which tens of thousands of different
  frames come back takes seconds or more.
- **The rule that "last affected" a frame that a boundary cuts off** is still the last rule that
  marked that frame, if any did. The report names the boundary separately.
- **Rule 10 covers only turns that are marked alike.** A local rule that tests a noise field can
  ignore a frame in one turn and not in the next, and how deep the cycle went can then change a key.
- **A key depth doesn't count a recursion's repeats** (rule 14). At depth 2, `cart total tax` and
  `cart total tax tax` are both keyed by `total tax`.

## Rules that must always hold
Rules 1, 2, 4 and 6 bind `analyze`, and `analyze_overflow` where it finds no loop. Where it finds
one, rules 10 to 13 and 17 take their place. Rules 3, 5, 7, 8, 9 and 14 to 16 always bind both.

1. Errors land in the same group if their remaining frames agree apart from noise and repeats,
   whatever the rules are. Where no frame remains, their whole chains are compared in that way.
   - A rule is *local* if it tests no neighbor and marks only the frame that it matches. If all my
     rules are local and the other frames stay as they are, repeating a stretch exactly never
     changes the key, and an ignored frame only changes a fallback key.
   - A deeper recursion can have other noise too. Under local rules, that changes the key in only
     two ways: a rule tests noise, or a frame that has only noise holds something that varies, such
     as a frame number. Ignoring such a frame avoids the second, except in a fallback key.
   - Other rules can leave different frames at different depths. Even so, five identical copies of
     a stretch get the same key as any greater number.
   - Noise fields never change the key, unless a rule tests them or a frame has nothing else.
2. Errors whose remaining frames differ by more than noise and repeats land in different groups.
   With a key depth, that covers only the frames in the key.
3. A frame that I ignored is never blamed, and nor is a boundary or anything above one.
4. If any frame remains, one is blamed, and it's one of mine if any of mine remain.
5. A later rule overrides an earlier one, and I'm told the last rule that marked each frame.
6. If my rules discard everything, I'm told so, and unrelated chains still get different keys.
7. A key that I stored still names the same group tomorrow, on any machine.
8. No chain or rule makes the package panic, which would hide the error that I was handling.
9. If a chain has few different frames, its time grows only with its length, in any arrangement.
   The time to find a loop does so however many are different.
10. Suppose that my rules are local, each part of an overflow holds a whole turn of a cycle, the
    middle holds nothing else, the turns are marked alike, and no boundary follows the cycle. Then
    neither its depth nor where it stopped changes the key or the frame blamed. If it has an owned
    frame, nor does where it was entered or cut.
11. Overflows whose keys are made from different sets of frames land in different groups.
12. An overflow's marks and boundary are those of `analyze`, and with no loop, so is all the rest.
    - Of n frames, discarded ones included, the *top* is the first n/3, rounded down, the *bottom*
      is as many at the end, and the *middle* is the rest.
    - A chain *opens with a cycle* if, from its first frame, it repeats one stretch exactly, apart
      from noise, for at least two whole turns, and at least through the bottom's first frame.
      Discarded frames count. A chain of under three frames has no bottom, so it never does.
    - If it opens with a cycle, and the frames that have a copy in all three parts don't fill the
      whole middle, then there's a loop. Its *loop frames* are all those of the stretch, and their
      copies in the top count as middle copies, here and in rule 13.
    - Otherwise a loop frame has a copy in all three parts, and there's a loop only if copies of
      loop frames fill more than half of the middle.
    - I'm told each loop frame's lowest middle copy, in order.
13. With a loop, a frame is *kept* if it remains and isn't in the bottom, and the *core* is the kept
    middle copies of loop frames.
    - If there's a core, its first owned frame is blamed, or else the lowest owned frame that's
      kept, or else its first frame. The `loop-` key is made from the set of the core's frames and
      the culprit, and the key frames are the lowest kept copy of each.
    - Otherwise, if any frame is kept, the key, key frames and culprit are those of `analyze`, as if
      only the kept frames remained.
    - Otherwise the report is a flagged fallback with no culprit. The `fallback-loop-` key is made
      from the set of loop frames, and the key frames are the loop's list.
    - "First" compares the fields that go into the key, in order of name: names and values in turn,
      by bytes, with a text or list before a longer one that it starts. Of copies, it's the lowest.
14. With a *key depth* of N, an ordinary key is made from the last N of the frames that remain, or
    are kept, once their repeats are folded. It's the key that those get as a chain of their own.
    - If the last N before folding get that same key, the key frames are the ones that they'd list.
      Otherwise they're the last N of the key frames that are listed without a depth.
    - With a depth of 0, which is the default, or if N or fewer frames remain, nothing is left out.
15. A key depth never changes which frame is blamed, the marks, the boundary or the loop's list, nor
    a fallback or `loop-` key or its key frames.
16. At any key depth, errors whose keys are made from different sets of frames land in different
    groups.
17. Take a cycle of different frames, with no boundary, under local rules that mark its turns alike.
    Any chain of three or more frames that holds only that cycle, for at least two whole turns, gets
    the key and the blamed frame that a long one gets.

## Other rules that a user would notice
- A frame that has nothing but noise fields, such as a bare address, keeps them in the key, since it
  would otherwise agree with every other such frame. Ignore it by a rule to leave it out. If it's
  above a loop and holds a frame number, it differs at each depth, and so can an overflow's key.
- Conditions see the chain as it was given, so an ignored frame is still a neighbor. A rule that
  ignores `w` just below `main` leaves `main x` of `main w x`, but `main w x` of `main w w x`.
- Whether a frame is owned affects blame. It only affects a `loop-` key, by way of a culprit that
  isn't one of the core's frames.
- A `loop-` key doesn't say which of its frames was blamed, so an owned `save` above the loop `x y`
  shares a key with the loop `save x y`.
- An overflow in an ignored loop has an ordinary key. So `save` shares a group with its other
  errors, whichever ignored loop it called.
- A few chains with no adjacent repeat still fold. `a b c b a b c` is grouped with `a b c`, because
  repeating stretches can turn either one into `a b a b c b a b c`.
- If copies of a frame are marked differently, the culprit may be a copy that isn't in `key_frames`.
- The whole chain is folded before a key depth applies, so higher frames decide what's a repeat. At
  depth 3, `x a b a` is keyed by `a b a`, but `b a b a` by `b a`. Nor does a depth save any time.
- A key doesn't say what its depth was. `main total tax` at depth 2 shares a group with `total tax`
  at none.
- An empty chain gets a fallback key, which is the same for all empty chains.
