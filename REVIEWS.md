# Reviews

## 2027-01-07, at 4c70fba
**No bug found.** Moves below are typed one to a line.

### What I tried
- 1,500 matches of the built program (4,222 duels, 50,807 turns), with players that swim at random,
  explore, or chase the marks, and sometimes quit. I compared the pictures, marks, ripples, scores,
  carried charts, paths, near misses and replay frames with a model of my own. The computer's moves
  and map weren't modelled. The one difference is harmless: a fish that's tagged in the beat when it
  swims at rock isn't told "Rock stops you."
- 12,000 seeds (22,236 duels) with a player that keeps still, pushes at rock or repeats a routine.
  None panicked or stalled. The longest duel had 216 turns, and each match took under a second.
- The edges of `--seed` and `--first-to`; CRLF, tabs, NULs, bad UTF-8 and no last newline; odd answers
  at the list of duels; replaying a duel with no turns; Ctrl-D at a terminal; unreadable input, full
  output, and the game piped into itself.

### For the owner to decide
NOTES.md names each of these gaps, so they aren't bugs, but they can mislead a player.
1. **The `?` marks often miss the cell where the ripple began,** since they count unfelt rock as
   water. That happened to 23% of newly marked ripples in a first duel (1,582 of 6,957), and 11% in
   later ones. The help says that marks go by felt rock, but not that they can all be wrong.
   - `--seed 882`, with `ee e`, marks L6, L7 and L8. The ripple began at M7.
   - `--seed 1166`, with `g ww ee ww`, reports a strong ripple, "hard 4-6 cells off", and marks
     nothing, with no word on why. It began at H8. About 1 ripple in 250 has no cell to mark.
   - In a first duel, 72% of newly marked ripples had a mark on rock that hadn't been felt.

   Going by the true pool would give rock away. Is this the trade that you want?
2. **A mark can be too far off for the ripple to have arrived.** `--seed 405`, with `ww g`, marks A4,
   12 cells from I6, in turn 2, when no ripple has gone more than 6. About 9% of newly marked ripples
   had such a mark. The ticket asks only for strength and direction.
3. **A fish can pass within your range unfelt,** since you feel around only as the turn ends. With
   `--seed 528` and `g ww g g`, the replay says "you came within 2 cells of its tail at E4, without
   feeling it", though the help says that a glide "feels 2 cells".
