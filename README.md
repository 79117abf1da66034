# Tag in the Dark Pool

A duel between blind cave fish, for the terminal. You and a computer fish hunt each other's tails
in a dark pool. Swimming is the only way to feel the rocks, and every stroke sends a ripple that
tells the other fish something. Afterwards, a replay shows both paths, the near misses, and where
the computer thought you were.

    stet build
    tmp/main              # a random pool
    tmp/main --seed 7     # the same pool each time

It reads and prints whole lines, and needs a terminal that shows UTF-8 in 80 columns.

## How to play
Swim at the other fish's tail to win. You both move at once, and if you both tag, it's a draw.

| Type | Move | Goes | Feels around you | Ripple |
|-|-|-|-|-|
| `nn` `ee` `ss` `ww` | hard stroke | 2 cells, and gives two glides | 1 cell | loud |
| `n` `e` `s` `w` | soft stroke | 1 cell, and gives one glide | 2 cells | quiet |
| `g` | glide | 1 cell straight on | 2 cells | none |
| `x` | keep still | nowhere | nothing | none |

Words work too, as in `hard north`, and there are `help` and `quit`.

A ripple starts where the stroke began, and spreads three cells a turn, going around rock. You feel
only the side that it comes from and its strength, so a soft stroke nearby feels just like a hard
one farther off. Try a hard stroke and two glides: you'll be four cells from what your ripple says.

## What's proved
- **Ripples are on time, and go only through water.** A ripple is felt when its age equals the
  shortest water path to the fish's head, and one that's overdue is never left unfelt.
- **A still or gliding fish makes no ripples.** A stroke makes one, and none is lost or felt twice.
- **The computer steers only by what it has felt.** Its move, and all that it remembers, follow from
  its earlier state and its own fish's report of the turn.
- **A fish feels no water, rock or other fish beyond its reach,** or behind rock, unless the two
  fish touch. One that keeps still feels no water or rock at all.
- **No fish is ever in rock,** or in the same cell as the other.
- **The list of near misses** leaves none out, and makes none up.

## What's only tested
- Where a ripple starts, that it ages by three cells a turn, and its direction and strength. These
  are compared with a separate model, in random duels.
- How far each move goes and feels, and who wins.
- That a seed always gives the same duel, in a pool whose water is all connected.
- That the computer's map doesn't rule out the truth, and that it hunts well.
- All that's typed and printed, including the pictures of the replay.

That the fish start in water, and apart, is checked at run time.
