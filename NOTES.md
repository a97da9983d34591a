# Notes

## Open questions about the spec
None.

## Rules that must always hold
These bind both analyses, except that rules 1, 4 and 6 don't bind an overflow that has a loop.
README.md defines their terms, and says how a loop is found and reported and how a key depth works.
The tests cite these rules by number.

1. Errors land in the same group if their remaining frames agree apart from noise and repeats,
   whatever the rules are. Where no frame remains, their whole chains are compared in that way.
   - If all my rules are local and the other frames stay as they are, repeating a stretch exactly
     never changes the key, and an ignored frame only changes a fallback key.
   - A deeper recursion can have other noise too. Under local rules, that changes the key in only
     two ways: a rule tests noise, or a frame that has only noise holds something that varies, such
     as a frame number. Ignoring such a frame avoids the second, except in a fallback key.
   - Other rules can leave different frames at different depths. Even so, five identical copies of
     a stretch get the same key as any greater number.
   - Noise fields never change the key, unless a rule tests them or a frame has nothing else.
2. Errors whose keys are made from different sets of frames land in different groups, at any key
   depth. Unless they're overflows that have a loop, so do errors whose remaining frames differ in
   any other way than by noise and repeats. With a key depth, that covers only the key's frames.
3. A frame that I ignored is never blamed, and nor is a boundary or anything above one.
4. If any frame remains, one is blamed, and it's one of mine if any of mine remain.
5. A later rule overrides an earlier one, and I'm told the last rule that marked each frame.
6. If my rules discard everything, I'm told so, and unrelated chains still get different keys.
7. A key that I stored still names the same group tomorrow, on any machine.
8. No chain or rule makes the package panic, which would hide the error that I was handling.
9. If a chain has few different frames, its time grows only with its length, in any arrangement.
   The time to find a loop does so however many are different.
10. Under local rules that mark a cycle's turns alike, neither how deep an overflow went nor where
    it stopped changes the key or the frame blamed. If the cycle has an owned frame, nor does where
    it was entered or cut. That holds among chains of these two kinds:
    - Each part of the chain holds a whole turn, the middle holds nothing else, and no boundary
      follows the cycle.
    - The chain has three or more frames and holds only the cycle, for at least two whole turns, and
      the cycle is of different frames and has no boundary. It gets what a long one gets.
11. A key depth never changes which frame is blamed, the marks, the boundary or the loop's list, nor
    a fallback or `loop-` key or its key frames.

## Other rules that a user would notice
- An ignored frame is still a neighbor, since conditions see the chain as it was given.
- A frame that a boundary cuts off still shows the last rule that marked it, if any did.
- If copies of a frame are marked differently, the culprit may be a copy that isn't in `key_frames`.
- Part of a turn of a cycle isn't a repeat, so `analyze` gives three keys to chains that stop at
  different points of the cycle `a b c`.
- A few chains with no adjacent repeat still fold. `a b c b a b c` is grouped with `a b c`, because
  repeating stretches can turn either one into `a b a b c b a b c`.
- No chain is refused or cut for its length.
- An empty chain gets a fallback key, which is the same for all empty chains.
- At a key depth of N, if the last N frames before folding get the same key, the key frames are the
  ones that they'd list. Otherwise they're the last N of those that are listed without a depth.
- A key doesn't say what its depth was. `main total tax` at depth 2 shares a group with `total tax`
  at none.
- Whether a frame is owned affects blame. It only affects a `loop-` key, by way of a culprit that
  isn't one of the core's frames.
- A `loop-` key doesn't say which of its frames was blamed, so an owned `save` above the loop `x y`
  shares a key with the loop `save x y`.
- An overflow in an ignored loop has an ordinary key. So `save` shares a group with its other
  errors, whichever ignored loop it called.
- An overflow's key can change with its depth if a local rule tests noise and so marks its turns
  differently, or if a frame above the loop has only noise and holds a frame number.
