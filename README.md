# Tag in the Dark Pool

A duel between blind cave fish, for the terminal. You and a computer fish hunt each other's tails
in a dark pool. Swimming is the only way to feel the rocks, and every stroke sends a ripple that
tells the other fish something. Afterwards, a replay shows both paths, the near misses, and where
the computer thought you were.

    stet build
    tmp/main               # a random pool
    tmp/main --seed 7      # the same pool each time
    tmp/main --first-to 3  # a match in one pool

It reads and prints whole lines, and needs a terminal that shows UTF-8 in 80 columns.

## How to play
Swim at the other fish's tail to win. You both move at once, and if you both tag, it's a draw.

| Type | Move | Goes | Feels around you | Ripple |
|-|-|-|-|-|
| `nn` `ee` `ss` `ww` | hard stroke | 2 cells, and gives two glides | 1 cell | loud |
| `n` `e` `s` `w` | soft stroke | 1 cell, and gives one glide | 2 cells | quiet |
| `g` | glide | 1 cell straight on | 2 cells | none |
| `x` | keep still | nowhere | nothing | none |

You feel around only as the turn ends, so a fish can slip past unfelt. Words work too, as in
`hard north`, and there are `help` and `quit`.

A ripple starts where the stroke began, and spreads three cells a turn, going around rock. You feel
only the side that it comes from and its strength, so a soft stroke nearby feels just like a hard
one farther off. Try a hard stroke and two glides: you'll be four cells from what your ripple says.

Your picture has a `?` on each cell where the last ripple in your list may have begun, though the
fish may have swum on since. For a ripple that you felt in a duel's turn T, no mark is more than
3 × T cells off by water. Feeling the other fish clears the marks, until a later turn brings a ripple.

The marks go by the rock that you've felt so far, and count the unknown as water. So they can move
as you explore, and rock that you haven't felt can make every mark wrong. If it leaves no cell that
fits, even under your `@` or `o`, this line comes between the picture and the question:

    No cell fits the last ripple. Rock that you haven't felt was in its way.

## Matches
With `--first-to N`, from 1 to 9, you play duels in one pool until a fish has won N of them. A draw
scores for neither. Each duel starts in fresh places, but both fish keep their charts of water and
rock, so exploring pays. `quit` ends the whole match.

A replay gives the pool away, so there's none until the match is over. Then you get a list of the
duels, and can replay any of them by typing its number.

## What's proved
- **Ripples are on time, and go only through water.** A ripple starts where its stroke began, and
  spreads three cells a turn, unless a tag cuts the turn short. The other fish feels it just when it
  has gone the length of the shortest water path to that fish's head.
- **A still or gliding fish makes no ripples.** A stroke makes one, and none is lost or felt twice.
- **The computer steers only by what it has felt.** It starts with its own place, some random
  numbers and, in a match, its chart from the duel before. After that, it's told only what its own
  fish does and feels.
- **The computer never passes up a sure tag.** If it felt you in the turn just ended, your tail is
  beside its head, and its tail isn't beside your head, it wins in the next turn, whatever you do.
- **Its map never has the two fish sharing a cell.** At the start and after every turn, it gives no
  chance to your head or tail being where its own head or tail is.
- **As a turn ends, each fish feels just the water, rock and other fish in its move's range,** as the
  table gives it, and nothing behind rock. So a fish can pass by unfelt in the middle of a turn. Two
  fish also feel each other after a bump or a tag, and neither of those is ever made up.
- **You're given what your own fish felt,** and your chart gains just that.
- **The `?` cells are just those that fit your last ripple, going by your chart.** They're measured
  from where you felt it, round the rock that you've felt, and are never on that rock. For a ripple
  felt in turn T, none is more than 3 × T cells off. There are none before a duel's first ripple, or
  if you've felt the other fish in that ripple's turn or since. They can miss the cell where the
  ripple really began. They're sure to include it if your chart has all the rock, and the ripple's
  direction, strength and turn were reported rightly, which is only tested.
- **No fish is ever in rock,** or in the same cell as the other, and none jumps a cell. A fish that
  tags wins, or draws if both do.
- **The pool has nowhere to hide a tail.** Whichever cell a head blocks, the rest of the water is
  still connected. With no fish in the way, the swim between two cells of water is at most 30 cells.
- **Each duel starts afresh,** with no ripples on their way. The fish are in water and at rest, with
  their heads at least 9 apart, in columns plus rows. A match keeps its pool, and a later duel's
  starting places depend only on that pool, the seed and the duel's number.
- **The record for the replay is true.** It has each turn as it was played, the computer's map of
  where you might be, and where your ripples that it had yet to feel had got to.
- **Every near miss in the record is found,** once and at its closest, and none is made up. A near
  miss is a turn in which a fish comes within 2 cells of the other's tail, by water, and doesn't tag.
- **Each fish carries just its chart into the next duel.** In every turn, even that of a tag, a chart
  gains just what its fish felt. Between duels it loses nothing, and gains only the two cells where
  the fish now lies. Your turn count, list of ripples and last sighting are cleared.
- **The score is the count of recorded duels that each fish has won,** and the match is won exactly
  when one count reaches N. It's over just then, or when you leave, and no duel is recorded after that.
- **In a match, no replay is started until the match is over,** and no duel is played after one.

These rules share three gaps, which are only tested:
- **Joining the steps up.** Each step is proved, but not that the program passes every turn to your
  chart, carries that chart into the next duel, numbers each duel rightly and scores it once, or gives
  the right record to the replay and the search for near misses.
- **What you see.** Drawing the chart, the marks and the replay isn't proved, nor is any of the text.
- **That the game never crashes or hangs.** For example, pools and starting places are drawn at
  random until they pass checks. It's proved that the checks are enough, but not that the search ends.

## What's only tested
- A ripple's direction and strength, and the order of the ripples in one turn, which decides the one
  that's marked. These are compared with a separate model, in random duels.
- How far each move goes, and that a fish hits rock, bumps or tags whenever it should. These are
  compared with a separate model, for each pair of moves at close quarters.
- That the same seed and moves give the same duel or match, and that a pool has 24 cells of rock.
- That the computer's map doesn't rule out the truth, and that it hunts well. In random pools, it
  has to tag a fish that stays in the best hiding place.
- That in a later duel its map starts evenly spread over where you could be, and never gives a
  chance to rock that it knows.
- All that's typed and printed. In random duels, your picture is compared with the true pool, its
  marks and the line that no cell fits with a separate model, the help's ranges with what you feel,
  and the replay's paths and near misses with the true tracks. Until the duel, or the whole match,
  is over, the program prints only the score, the verdicts and what comes from your own fish's
  starting places and reports.
