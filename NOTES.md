# Notes

## Open questions about the spec
- **What does a boundary do?** The spec only names the mark. Here, the boundary nearest the error
  ends the relevant part of the chain: it and everything above it are left out of the key, and
  aren't blamed. That holds even if nothing remains below it, since blaming `main` for every error
  inside a framework would lump them together. Such a chain gets the fallback key. With `|` as a
  boundary, `mine | lib` therefore blames `lib`, and shares a key with `other | lib`. The
  alternative is to blame an owned frame above the boundary when there's none below it.
- **Which way is "above"?** Here, a chain is listed from the outermost frame down to the one where
  the error arose, so a frame's callers are above it.
- **Which frame is the culprit?** Here, it's the remaining owned frame that's nearest the error. If
  none is owned, it's the remaining frame that's nearest the error.
- **When do two frames "agree"?** Here, when they have the same fields, apart from those that the
  user names as noise, such as a line number.
- **Should rules see a chain before or after its repeats are folded?** Here it's before, in the
  order that the spec lists them. So some rules can tell depths of recursion apart (rule 1).
  Folding first would end that, but a rule's neighbors wouldn't always be the ones in the chain.
- **Is part of a turn of a cycle a repeat?** Here it isn't, so stack overflows that stop at
  different points of the cycle `a b c` land in three groups. Dropping the unfinished turn would
  make that one, but would also merge separate errors in `a` and in `c`, and change stored keys.
- **Should a fallback key leave out any plumbing?** Here, it has the ignored frames and the
  boundaries, so one more ignored frame can change it. Leaving some out would split fewer groups,
  but could lump together unrelated chains, which may have nothing else to tell them apart.
- **Should a very long chain be refused or cut?** Here, none is, and one in which tens of thousands
  of different frames come back takes seconds or more. A limit would need a failure for callers to
  handle, or else keys that ignore part of a chain.
- **Which rule "last affected" a frame that a boundary cuts off?** Here, it's still the last rule
  that marked that frame, if any did. The report names the boundary separately.

## Rules that must always hold
1. Errors land in the same group if their remaining frames agree apart from noise and repeats,
   whatever the rules are. Where no frame remains, their whole chains are compared in that way.
   - A rule is *local* if it tests no neighbor and marks only the frame that it matches. If all my
     rules are local, the depth of a recursion never changes the key, and an ignored frame only
     changes a fallback key.
   - Other rules can leave different frames at different depths. Even so, five identical copies of
     a stretch get the same key as any greater number.
   - Noise fields never change the key, unless a rule tests them or a frame has nothing else.
2. Errors whose remaining frames differ by more than noise and repeats land in different groups.
3. A frame that I ignored is never blamed, and nor is a boundary or anything above one.
4. If any frame remains, one is blamed, and it's one of mine if any of mine remain.
5. A later rule overrides an earlier one, and I'm told the last rule that marked each frame.
6. If my rules discard everything, I'm told so, and unrelated chains still get different keys.
7. A key that I stored still names the same group tomorrow, on any machine.
8. No chain or rule makes the package panic, which would hide the error that I was handling.
9. If a chain has few different frames, its time grows only with its length, in any arrangement.

## Other rules that a user would notice
- A frame that has nothing but noise fields, such as a bare address, keeps them in the key, since it
  would otherwise agree with every other such frame. Ignore it by a rule to leave it out.
- Conditions see the chain as it was given, so an ignored frame is still a neighbor. A rule that
  ignores `w` just below `main` leaves `main x` of `main w x`, but `main w x` of `main w w x`.
- Whether a frame is owned affects blame, and never the key.
- A few chains with no adjacent repeat still fold. `a b c b a b c` is grouped with `a b c`, because
  repeating stretches can turn either one into `a b a b c b a b c`.
- If copies of a frame are marked differently, the culprit may be a copy that isn't in `key_frames`.
- An empty chain gets a fallback key, which is the same for all empty chains.
