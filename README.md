# Tag in the Dark Pool

A duel between blind cave fish, for the terminal. You and a computer fish hunt each other's tails
in a dark pool. Swimming is the only way to feel the rocks, and every stroke sends a ripple that
tells the other fish something. Afterwards, a replay shows both paths, the near misses, and where
the computer thought you were.

    stet build
    tmp/main               # a random pool
    tmp/main --seed 7      # the same pool each time
    tmp/main --first-to 3  # a match in one pool

It reads and prints whole lines, and needs a terminal that shows UTF-8 in 80 columns.

## How to play
Swim at the other fish's tail to win. You both move at once, and if you both tag, it's a draw.

| Type | Move | Goes | Feels around you | Ripple |
|-|-|-|-|-|
| `nn` `ee` `ss` `ww` | hard stroke | 2 cells, and gives two glides | 1 cell | loud |
| `n` `e` `s` `w` | soft stroke | 1 cell, and gives one glide | 2 cells | quiet |
| `g` | glide | 1 cell straight on | 2 cells | none |
| `x` | keep still | nowhere | nothing | none |

Words work too, as in `hard north`, and there are `help` and `quit`.

A ripple starts where the stroke began, and spreads three cells a turn, going around rock. You feel
only the side that it comes from and its strength, so a soft stroke nearby feels just like a hard
one farther off. Try a hard stroke and two glides: you'll be four cells from what your ripple says.

Your picture has a `?` on each cell where the last ripple in your list may have begun, though the
fish may have swum on since. The marks go by the rock that you've felt so far, and count the unknown
as water. So they can move as you explore, and can miss the true cell if rock that you haven't felt
was in the ripple's way. Feeling the other fish clears them, until a later turn brings a ripple.

## Matches
With `--first-to N`, from 1 to 9, you play duels in one pool until a fish has won N of them. A draw
scores for neither. Each duel starts in fresh places, but both fish keep their charts of water and
rock, so exploring pays. `quit` ends the whole match.

A replay gives the pool away, so there's none until the match is over. Then you get a list of the
duels, and can replay any of them by typing its number.

## What's proved
- **Ripples are on time, and go only through water.** A ripple starts where its stroke began, and
  ages by three cells a turn unless a tag cuts the turn short. It's felt when its age equals the
  shortest water path to the other fish's head, and one that's overdue is never left unfelt. Its
  direction and strength are only tested.
- **A still or gliding fish makes no ripples.** A stroke makes one, and none is lost or felt twice.
- **The computer steers only by what it has felt.** It starts with its own place, some random
  numbers and, in a match, its chart from the duel before. Its move, and all that it remembers,
  follow from its earlier state and its own fish's report of the turn.
- **Each fish feels just the water, rock and other fish that are within its move's range,** as the
  table gives it, and nothing behind rock. It also feels a fish that it has touched, and a touch
  only counts if one swam at the other, or both at the same cell of water. That each bump is noticed
  is only tested.
- **You're given your own fish's report,** and your chart gains just what that report has. Drawing
  the chart and putting the report in words are only tested.
- **The cells to mark are just those where your last ripple may have begun,** measured from where
  you felt it, by the shortest paths round the rock on your chart. That rock is never among them.
  There are none before a duel's first ripple, or if you've felt the other fish in that ripple's turn
  or since. If your chart has all the rock, they include the cell where the ripple really began.
  Drawing them is only tested, as are the strength and direction that a given path makes you feel.
- **No fish is ever in rock,** or in the same cell as the other, and none moves more than a cell in
  a beat. A fish that tags wins, or draws if both do.
- **No tail can be hidden.** Whichever cell a head blocks, the rest of the water is still connected.
  With nothing in the way, no two cells are more than 30 apart. The fish start in water, at rest and
  at least 9 cells apart. This is checked for every cave, by drawing again until it holds. The proof
  is that the checks are enough, and it's only tested that a cave is found.
- **The replay is given the truth:** each turn as it was played, the computer's map, and the crests
  of your ripples that it has yet to feel. Drawing them is only tested.
- **The list of near misses** leaves none out, makes none up, and has each once, at its closest.
  Marking and describing them is only tested.
- **Each fish carries just its chart into the next duel.** In every turn, even that of a tag, a chart
  gains just what its fish's report has. Between duels it loses nothing, and gains only the two cells
  where the fish now lies. Your turn count, list of ripples and last sighting are cleared.
- **A later duel starts afresh in the same pool,** with no ripples on their way. The fish are in
  water, at rest and at least 9 apart, in places that follow from the pool, the seed and the duel's
  number alone. It's only tested that such places are found.
- **The score is the count of recorded duels that each fish has won,** and the match is won exactly
  when one count reaches N. It's over just then, or when you leave, and no duel is recorded after that.
- **In a match, no replay is started until the match is over,** and no duel is played after one.

The proofs about a match cover each of its steps. That the program takes those steps for each duel,
recording it once and handing on your logbook and the right number, is only tested.

These proofs are about calls that return. That the game never panics or hangs is only tested.

## What's only tested
- A ripple's direction and strength. These are compared with a separate model, in random duels.
- How far each move goes, and that a fish is stopped, or tags, whenever it should. These are compared
  with a separate model, for each pair of moves at close quarters.
- That the same seed and moves give the same duel or match, and that a pool has 24 cells of rock.
- That the computer's map doesn't rule out the truth, and that it hunts well. In random pools, it
  has to tag a fish that stays in the best hiding place.
- That in a later duel its map starts evenly spread over where you could be, and never gives a
  chance to rock that it knows.
- All that's typed and printed. In random duels, your picture is compared with the true pool, its
  marks with a separate model, and the replay's paths and near misses with the true tracks. Until
  the duel, or the whole match, is over, the program prints only the score, the verdicts and what
  comes from your own fish's starting places and reports.
