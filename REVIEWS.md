# Reviews

## 2027-01-07, at 4c70fba
**No bug found.** Moves below are typed one to a line.

### What I tried
- 1,500 matches of the built program (4,222 duels, 50,807 turns), with players that swim at random,
  explore, or chase the marks, and sometimes quit. I compared the pictures, marks, ripples, scores,
  carried charts, paths, near misses and replay frames with a model of my own. The computer's moves
  and map weren't modelled. The one difference is harmless: a fish that's tagged in the beat when it
  swims at rock isn't told "Rock stops you."
- 12,000 seeds (22,236 duels) with a player that keeps still, pushes at rock or repeats a routine.
  None panicked or stalled. The longest duel had 216 turns, and each match took under a second.
- The edges of `--seed` and `--first-to`; CRLF, tabs, NULs, bad UTF-8 and no last newline; odd answers
  at the list of duels; replaying a duel with no turns; Ctrl-D at a terminal; unreadable input, full
  output, and the game piped into itself.

### For the owner to decide
NOTES.md names each of these gaps, so they aren't bugs, but they can mislead a player.
1. **The `?` marks often miss the cell where the ripple began,** since they count unfelt rock as
   water. That happened to 23% of newly marked ripples in a first duel (1,582 of 6,957), and 11% in
   later ones. The help says that marks go by felt rock, but not that they can all be wrong.
   - `--seed 882`, with `ee e`, marks L6, L7 and L8. The ripple began at M7.
   - `--seed 1166`, with `g ww ee ww`, reports a strong ripple, "hard 4-6 cells off", and marks
     nothing, with no word on why. It began at H8. About 1 ripple in 250 has no cell to mark.
   - In a first duel, 72% of newly marked ripples had a mark on rock that hadn't been felt.

   Going by the true pool would give rock away. Is this the trade that you want?
2. **A mark can be too far off for the ripple to have arrived.** `--seed 405`, with `ww g`, marks A4,
   12 cells from I6, in turn 2, when no ripple has gone more than 6. About 9% of newly marked ripples
   had such a mark. The ticket asks only for strength and direction.
3. **A fish can pass within your range unfelt,** since you feel around only as the turn ends. With
   `--seed 528` and `g ww g g`, the replay says "you came within 2 cells of its tail at E4, without
   feeling it", though the help says that a glide "feels 2 cells".

## 2027-01-08, at b69b014
**No bug found.** I looked mostly at what the last review left out: the computer's map and moves.

### What I tried
- 45,220 duels (961,498 turns) through a caller of my own, with charts carried between duels. Its
  players swim to a hiding place and then lie still, push at rock, turn to and fro or ambush, or else
  see the computer's next move and flee, shadow it or try to fool its map. The map always added up to
  1, gave nothing to known rock, agreed with each sighting and never ruled out the true cell. Nothing
  panicked, and every duel with a player that hid ended within 181 turns.
- The pool and first starting places of all 1,000,000 seeds that the game picks from. Every search
  ended, within 13 ms, with 24 cells of rock.
- A duel of 20,000 turns in the built program, with its whole replay. It took 22 s and 54 MB, and no
  line was wider than 79 columns.
- 500 random matches, compared with a build from before the marks (193fcd6). Only the marks and the
  help differ. In the same matches, typing words for letters, `help` or empty lines changed nothing in
  play, and duel 1's replay was the same twice over, and the same as its seed's single duel.
- A match played through pipes, answering each question only after it had been printed.

### For the owner to decide
Nothing in the spec or the notes rules these out, so I don't count them as bugs. The last review's
three questions are still open too.
1. **The computer sometimes passes up a sure win.** It had just felt the player's tail beside its
   head, with its own tail out of reach, and didn't tag, in 87 of 8,030 such turns. With `--seed 394`,
   `s s` and nine `w`, the replay's turn 10 has it at I7, 100% sure of me, with my tail at I6. In turn
   11 it swims west. No note says that it may. Should it always take a sure tag?
2. **Its map can put me on its own tail, where the replay hides the guess.** With `--seed 1001`,
   `w w n` and six `ee`, it keeps still in turn 9 and gives 41% to I6, where its tail is, and 16% to
   my true cell. Its `x` covers I6 in "Where it thought you were", so I read the 41% through my caller.
   More than 20% was hidden like this in about 1 turn in 640.
3. **Its map can be very sure and wrong,** as NOTES.md warns. With `--seed 32499`, `s s s n`, six of
   `ss nn` and then `ss`, it "gave 0% to O9", which is really 3e-23, though I'd made a stroke in every
   turn. Given a full chart, the least in 9,000 such duels was 3e-5. This only helps the player.
