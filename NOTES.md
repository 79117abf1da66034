# Notes

## Rules that must always hold
1. A ripple arrives after exactly the time that its shortest water path requires.
2. Neither a ripple nor a fish ever passes through rock.
3. A still or gliding fish makes no ripples, and each stroke makes one, which is felt once.
4. You sense your surroundings only by swimming, and nothing that you're shown in play tells you
   what your fish hasn't felt. A replay shows everything, so there's none until the duel, or the
   whole match, is over.
5. The `?` marks are just the cells that fit the last ripple in your list, by your chart as it is
   now. A cell fits if a soft or a hard stroke there could have reached the place where you felt that
   ripple by then, with its strength and direction, whether or not the other fish could have made it.
6. The computer steers only by what it has felt.
7. The computer never passes up a sure tag. If it has felt you in the turn just ended, your tail is
   beside its head, and its tail isn't beside your head, it tags you in the next turn.
8. The computer's map never has the two fish sharing a cell, whatever move it has made.
9. All the water is connected, with no dead end or pocket. Wherever a fish lies, the other can get to
   its tail.
10. The same seed and moves give the same duel or match.
11. The replay shows where both fish really went, and leaves out no near miss.
12. Each fish carries only its chart into a match's next duel. That has exactly the water and rock
    that it has felt, even in the turn of a tag, and gains only the two cells where the fish now lies.
13. The score is always the count of duels that each fish has won, and the match is won exactly when
    one count reaches the number after `--first-to`.

## Other rules
These are the ones that neither SPEC.md nor README.md gives.

### The pool
- The pool is 15 cells by 9, and its edge counts as rock. Paths go north, east, south and west, and
  never diagonally.
- Each fish starts out knowing the pool's size and its own place.

### Swimming
- A fish's tail is in the cell that its head last left. It may turn right round.
- A turn has three beats. In each, the ripples spread by a cell, and then a fish that's still moving
  swims a cell. So a hard stroke takes two beats, and a soft stroke or a glide takes the first.
- A fish tags by swimming at the cell where the other's tail is as that beat begins. A near miss is
  measured from its head, after each beat.
- Rock stops a fish and ends its glide. So does a bump, which is swimming at the other's head, or at
  the same cell as the other. A fish that's bumped swims on.
- A stroke that's blocked still makes its ripple, and still feels around.
- A glide with no speed left is the same as keeping still. Keeping still ends a glide.

### Feeling
- A fish that feels either end of the other learns both.
- A fish feels ripples with its head, even while it's still, and never feels its own.
- A ripple is felt from the sides on which its shortest paths enter the cell: "north-east" if from
  both north and east. Of two opposite sides, north or west wins.
- A ripple is violent, strong, clear, weak or faint. Within 3 cells, a hard stroke's is violent and a
  soft one's is clear. Each 3 cells more take off a grade, down to faint. It never dies out.

### The computer
- In each duel, its map starts evenly spread over the ways that the rules of a start let you lie, with
  neither your head nor your tail on rock that it knows.
- It treats rock that it hasn't felt as water, so its map may be confidently wrong.
- When it finds itself going in circles, it goes for the likeliest tail, however long the way round.
  So staying in one place is never safe for long.

### Duels and matches
- A duel ends at the first tag, or when you quit, and has a replay either way. There's no limit on its
  turns, or on the number of duels in a match.
- A match's duel 1 is the duel that the seed gives alone. Each later duel starts at once, in places
  that are drawn by the same rules as the first.

### Typing and printing
- The end of the input counts as `quit`. At every question, `q` is short for `quit`, and case and
  outer spaces don't matter.
- Neither `help` nor a line that isn't a move, even an empty one, uses up a turn. The question is
  asked again, without the picture or its line that no cell fits.
- A mark replaces a cell's first character, and your `@` and `o` cover it.
- The line that ends a won match gives the winner's points first.
- In the list of duels, "you left" gives the turn that you were being asked for.
- The list and its question come back after a replay's last turn, or a `quit` within it. A line that
  is neither a listed number nor `quit` repeats only the question.
