# Notes

## Open questions
None.

## Rules that must always hold
1. A ripple arrives after exactly the time that its shortest water path requires.
2. Neither a ripple nor a fish ever passes through rock.
3. A still or gliding fish makes no ripples, and each stroke makes one, which is felt once.
4. The computer steers only by what it has felt.
5. I sense my surroundings only by swimming, and I'm never shown what my fish hasn't felt.
   A replay shows everything, so there's none until the duel, or the whole match, is over.
6. The same seed and moves give the same duel or match, in a pool where I can reach all the water.
7. The replay shows where both fish really went, and leaves out no near miss.
8. The pool has no dead end or pocket. Wherever a fish lies, the other can get to its tail.
9. Each fish carries into a match's next duel exactly the water and rock that it has felt.
10. The score is always the count of duels that each fish has won, and the match is won exactly when
    one count reaches the number after `--first-to`.
11. The `?` marks always belong to the last ripple in my list, and are measured from where I felt it.
    None is farther off than that ripple could have come. Neither they nor the line that says that
    no cell fits tell me anything that my fish hasn't felt.
12. Marks change nothing in play: the same seed and moves give the same duel or match as without them.
13. The computer never passes up a sure tag. If it has felt me in the turn just ended, my tail is
    beside its head, and its tail isn't beside my head, it tags me in the next turn.
14. The computer's map never has the two fish sharing a cell, whatever move it has made.

## Other rules
- The pool is 15 cells by 9, with 24 of rock. No two cells are more than 30 apart by water. Its
  edge counts as rock.
- Each fish knows the pool's size and its own place, and learns the rocks only by swimming near them.
- A duel ends at the first tag, or when the player quits. There's no turn limit, so an even chase
  can last for hundreds of turns.
- The fish start at rest, with their heads at least 9 cells apart in columns plus rows. The computer
  knows that much.
- A fish's tail is in the cell that its head last left. It may turn right round.
- Paths go north, east, south and west, and never diagonally.
- A turn has three beats. In each, the ripples spread by a cell, and then a fish that's still moving
  swims a cell. So a hard stroke takes two beats, and a soft stroke or a glide takes the first.
- A fish tags by swimming at the cell where the other's tail is as that beat begins.
- Rock stops a fish and ends its glide. So does swimming at the other's head, or at the same cell as
  the other. A fish that's bumped swims on, and both feel each other.
- A stroke that's blocked still makes its ripple, and still feels around.
- A glide with no speed left is the same as keeping still. Keeping still ends a glide.
- A fish feels around it at the end of the turn, once both have moved, so it can miss a fish that
  passes by. If it feels either end of the other, it learns both.
- A fish feels ripples with its head, even while it's still, and never feels its own.
- A ripple is felt from the sides on which its shortest paths enter the cell: "north-east" if from
  both north and east. Of two opposite sides, north or west wins.
- A ripple is violent, strong, clear, weak or faint. Within 3 cells, a hard stroke's is violent and a
  soft one's is clear. Each 3 cells more take off a grade, down to faint. It never dies out.
- A cell is marked if a soft or a hard stroke there would be felt with my last ripple's strength and
  direction, and it's within 3 × T cells by water, where T is that ripple's turn in my list. That
  goes by my chart as it is now, so rock that I feel later can move the marks. It doesn't ask whether
  the other fish could have been there.
- A mark is a `?` in place of a cell's first character. Rock that I've felt isn't marked, and my `@`
  and `o` cover a mark. Unknown cells count as water, so a mark may lie on rock that I haven't felt.
- The line that says that no cell fits is printed under each picture for as long as that's so. Like
  the picture, it isn't repeated after `help` or a line that isn't a move.
- Nothing is marked before a duel's first ripple, or if I've felt the other fish in the last
  ripple's turn or since.
- A near miss is a turn in which a head is within 2 cells of water of the other's tail after some
  beat, and that fish doesn't tag.
- The computer treats rock that it hasn't felt as water, so its map may be confidently wrong.
- When the computer finds itself going in circles, it goes for the likeliest tail, however long the
  way round. So staying in one place is never safe for long.
- The end of the input counts as `quit`. The replay is shown after a quit too.
- A line that isn't a move, even an empty one, doesn't use up a turn.

## Other rules of a match
- Duel 1 is the duel that the seed gives alone. There's no limit on the number of duels.
- Each later duel starts at once, in places that are drawn by the same rules as the first, and that
  depend only on the seed and the duel's number. Neither fish is told the other's.
- A new duel has no ripples on their way, no list of ripples and no sighting. Its turns count from 1.
- A chart includes what was felt in the turn of a tag. Between duels it gains only the two cells
  where its fish now lies.
- The computer keeps nothing but its chart. Its map starts evenly spread over the ways that I could
  lie at the start, with neither my head nor my tail on rock that it knows.
- The line that ends a won match gives the winner's points first.
- In the list of duels, "you left" gives the turn that I was being asked for.
- The list and its question come back after a replay's last turn, or a `quit` within it. A line that
  is neither a listed number nor `quit` repeats only the question.
- At that question, as at the others, `q` is short for `quit`, and case and outer spaces don't matter.
