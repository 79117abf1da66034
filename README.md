# Tag in the Dark Pool

A duel between blind cave fish, for the terminal. You and a computer fish hunt each other's tails
in a dark pool. Swimming is the only way to feel the rocks, and every stroke sends a ripple that
tells the other fish something. Afterwards, a replay shows both paths, the near misses, and where
the computer thought you were.

    stet build
    tmp/main              # a random pool
    tmp/main --seed 7     # the same pool each time

It reads and prints whole lines, and needs a terminal that shows UTF-8 in 80 columns.

## How to play
Swim at the other fish's tail to win. You both move at once, and if you both tag, it's a draw.

| Type | Move | Goes | Feels around you | Ripple |
|-|-|-|-|-|
| `nn` `ee` `ss` `ww` | hard stroke | 2 cells, and gives two glides | 1 cell | loud |
| `n` `e` `s` `w` | soft stroke | 1 cell, and gives one glide | 2 cells | quiet |
| `g` | glide | 1 cell straight on | 2 cells | none |
| `x` | keep still | nowhere | nothing | none |

Words work too, as in `hard north`, and there are `help` and `quit`.

A ripple starts where the stroke began, and spreads three cells a turn, going around rock. You feel
only the side that it comes from and its strength, so a soft stroke nearby feels just like a hard
one farther off. Try a hard stroke and two glides: you'll be four cells from what your ripple says.

## What's proved
- **Ripples are on time, and go only through water.** A ripple starts where its stroke began, and
  ages by three cells a turn unless a tag cuts the turn short. It's felt when its age equals the
  shortest water path to the other fish's head, and one that's overdue is never left unfelt. Its
  direction and strength are only tested.
- **A still or gliding fish makes no ripples.** A stroke makes one, and none is lost or felt twice.
- **The computer steers only by what it has felt.** It starts with its own place and some random
  numbers. Its move, and all that it remembers, follow from its earlier state and its own fish's
  report of the turn.
- **Each fish feels just the water, rock and other fish that are within its move's range,** as the
  table gives it, and nothing behind rock. It also feels a fish that it has touched, and a touch
  only counts if one swam at the other, or both at the same cell of water. That each bump is noticed
  is only tested.
- **You're given your own fish's report,** and your chart gains just what that report has. Drawing
  the chart and putting the report in words are only tested.
- **No fish is ever in rock,** or in the same cell as the other, and none moves more than a cell in
  a beat. A fish that tags wins, or draws if both do.
- **No tail can be hidden.** Whichever cell a head blocks, the rest of the water is still connected.
  With nothing in the way, no two cells are more than 30 apart. The fish start in water, at rest and
  at least 9 cells apart. This is checked for every cave, by drawing again until it holds. The proof
  is that the checks are enough, and it's only tested that a cave is found.
- **The replay is given the truth:** each turn as it was played, the computer's map, and the crests
  of your ripples that it has yet to feel. Drawing them is only tested.
- **The list of near misses** leaves none out, makes none up, and has each once, at its closest.
  Marking and describing them is only tested.

These proofs are about calls that return. That the game never panics or hangs is only tested.

## What's only tested
- A ripple's direction and strength. These are compared with a separate model, in random duels.
- How far each move goes, and that a fish is stopped, or tags, whenever it should. These are compared
  with a separate model, for each pair of moves at close quarters.
- That the same seed and moves give the same duel, and that a pool has 24 cells of rock.
- That the computer's map doesn't rule out the truth, and that it hunts well. In random pools, it
  has to tag a fish that stays in the best hiding place.
- All that's typed and printed. In random duels, your picture is compared with the true pool, and
  the replay's paths and near misses with the true tracks. Until the duel is over, the program
  prints only what comes from your own reports.
