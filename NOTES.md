# Notes

## Open questions
SPEC.md is a brief, so these were decided here.
- **Do the fish know the rocks?** Taken as no. Each knows the pool's size and its own place, and
  learns the rocks by swimming near them. That goes for the computer too.
- **Does a ripple ever die out?** Taken as no, since every stroke tells the other fish something.
  It weakens to "faint", and stays so until it arrives.
- **When is a duel over?** At the first tag, or when the player quits. There's no turn limit.

## Rules that must always hold
1. A ripple arrives after exactly the time that its shortest water path requires.
2. Neither a ripple nor a fish ever passes through rock.
3. A still or gliding fish makes no ripples, and each stroke makes one, which is felt once.
4. The computer steers only by what it has felt.
5. I sense my surroundings only by swimming, and I'm never shown what my fish hasn't felt.
6. The same seed and the same moves give the same duel, in a pool where I can reach all the water.
7. The replay shows where both fish really went, and leaves out no near miss.
