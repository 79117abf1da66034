# Tag in the Dark Pool

This is a game of hunting by feel, for one player at a terminal. You and the computer are blind cave
fish, each after the other's tail in a dark pool. Swimming is the only way to feel the rocks, and
every stroke sends a ripple that tells the other fish something. Afterwards, a replay shows both
paths, the near misses, and where the computer thought you were.

## Building and running
Build it with Stet, in this folder. It needs a terminal that shows UTF-8 in 80 columns.

    stet build
    tmp/main               # a random pool
    tmp/main --seed 7      # the same pool each time
    tmp/main --first-to 3  # a match in one pool

## A first duel
Run `tmp/main --seed 147`, and type `ee`, `w` and `g`, one to a line. Those are a hard stroke east, a
soft stroke west and a glide. After the third, the game prints this:

    You glide west.
    A clear ripple from the east: soft 1-3 cells off, or hard 7-9 cells off.

       A B C D E F G H I J K L M N O
      ┌──────────────────────────────┐  You're at D5, facing west.
    1 │░░░░░░░░░░░░░░░░░░░░░░░░░░░░░░│  You're at rest.
    2 │░░░░░░░░░░░░░░░░░░░░░░░░░░░░░░│
    3 │░░░░░░· · ░░░░░░░░░░░░░░░░░░░░│  Turn  At  Ripple   From
    4 │░░░░· · · · ░░░░░░░░░░░░░░░░░░│     3  D5  clear    east
    5 │░░██· @ o ? ? ░░░░░░?░?░?░░░░░│
    6 │░░░░· ██? ? ░░░░░░?░?░?░░░░░░░│
    7 │░░░░░░░░? ░░░░░░?░?░?░░░░░░░░░│
    8 │░░░░░░░░░░░░░░?░?░?░░░░░░░░░░░│
    9 │░░░░░░░░░░░░?░?░?░░░░░░░░░░░░░│
      └──────────────────────────────┘
    Turn 4. Your move? (n e s w, nn ee ss ww, g, x, help)

You're the `@`, and `o` is your tail. You've felt water at each `·` and rock at each `██`, and `░░`
is unknown. The other fish may have made its stroke at any `?`. Type `e`, and you'll feel its tail
beside you. Type `e` again, and you've won:

    You make a soft stroke east. You nip a tail!
    You feel the other fish! Its head is at F4, and its tail at F5.

    TAG! You caught its tail. You win.

Both paths and the near misses follow. Type `all` to replay every turn, or `quit` to leave.

## How to play
Swim at the other fish's tail to win. You both move at once, and if you both tag, it's a draw.

| Type | Move | Goes | Feels around you | Ripple |
|-|-|-|-|-|
| `nn` `ee` `ss` `ww` | hard stroke | 2 cells, and gives two glides | 1 cell | loud |
| `n` `e` `s` `w` | soft stroke | 1 cell, and gives one glide | 2 cells | quiet |
| `g` | glide | 1 cell straight on | 2 cells | none |
| `x` | keep still | nowhere | nothing | none |

You feel around only as the turn ends, so a fish can slip past unfelt. Words work too, as in
`hard north`, and there are `help` and `quit`.

A ripple starts where the stroke began, and spreads three cells a turn, going around rock. You feel
only the side that it comes from and its strength, so a soft stroke nearby feels just like a hard
one farther off. Try a hard stroke and two glides: you'll be four cells from what your ripple says.

Your picture has a `?` on each cell where the last ripple in your list may have begun, though the
fish may have swum on since. For a ripple that you felt in a duel's turn T, no mark is more than
3 × T cells off by water. Feeling the other fish clears the marks, until a later turn brings a ripple.

The marks go by the rock that you've felt so far, and count the unknown as water. So they can move
as you explore, and rock that you haven't felt can make every mark wrong. If it leaves no cell that
fits, even under your `@` or `o`, this line comes between the picture and the question:

    No cell fits the last ripple. Rock that you haven't felt was in its way.

## Matches
With `--first-to N`, from 1 to 9, you play duels in one pool until a fish has won N of them. A draw
scores for neither. Each duel starts in fresh places, but both fish keep their charts of water and
rock, so exploring pays. `quit` ends the whole match.

A replay gives the pool away, so there's none until the match is over. Then you get a list of the
duels, and can replay any of them by typing its number.

## What's proved, and what's only tested
`stet prove` checks the proofs, and `stet test --scripts` runs the tests. NOTES.md has the finer rules.

### Ripples
- **Proved:** A stroke makes one ripple, and a still or gliding fish makes none. It spreads three
  cells a turn, unless a tag cuts the turn short. It's felt once, just when it has gone the shortest
  water path from where the stroke began to the other fish's head.
- **Only tested:** Its direction and strength are right, and so is the order of one turn's ripples,
  which decides the one that's marked.

### Swimming and feeling
- **Proved:** No fish enters rock, jumps a cell or shares one with the other. A fish that tags wins,
  or draws if both do. As a turn ends, each feels just what's in its move's range, and nothing behind
  rock. The two also feel each other after a bump or a tag, and neither of those is made up. You're
  given what your own fish felt, and each fish's chart gains just what it felt.
- **Only tested:** Each move goes as far as it should, and hits rock, bumps or tags whenever it should.

### The marks
- **Proved:** They're just the cells that fit your last ripple by your chart, never on felt rock or
  over 3 × T cells off, and feeling the other fish clears them. They can miss where the ripple began,
  but not if your chart has all the rock and the ripple was reported rightly.
- **Only tested:** A ripple's direction, strength and turn are reported rightly.

### The computer
- **Proved:** It steers only by its own place, its chart, random numbers and what its fish does and
  feels. Its map never has the two fish sharing a cell. If it felt you in the turn just ended, your
  tail is beside its head, and its tail isn't beside your head, it wins next turn whatever you do.
- **Only tested:** It hunts well, even for a fish in the best hiding place. Its map starts evenly
  spread, gives no chance to rock that it knows, and doesn't rule out the truth.

### The pool
- **Proved:** Whichever cell a head blocks, the rest of the water is connected, so no tail can hide.
  With no fish in the way, no two cells of water are over 30 apart. A duel starts with no ripples, and
  with the fish at rest in water, their heads at least 9 apart in columns plus rows.
- **Only tested:** A pool has 24 cells of rock, and the same seed and moves give the same duel or match.

### Replays and matches
- **Proved:** The replay's record has each turn as it was played, with the computer's map and your
  ripples that it had yet to feel. Every near miss in it is found, once and at its closest, and none
  is made up. A near miss is a turn in which a fish comes within 2 cells of the other's tail, by
  water, and doesn't tag.
- **Proved:** A match keeps its pool, and a later duel's places depend only on that, the seed and the
  duel's number. Each fish carries over just its chart, so your turn count, ripples and last sighting
  are cleared. The score counts the recorded wins. The match ends just when a count reaches N or you
  leave, and no duel is recorded after that. No replay starts before then, and no duel is played
  after a replay.

### Three gaps in all of these proofs
- Each step is proved, but joining them up is only tested. That covers passing every turn to your
  chart, carrying it into the next duel, numbering each duel and scoring it once, and giving the
  right record to the replay and the search for near misses.
- All that's typed and printed is only tested. That covers the pictures, their marks, the line that no
  cell fits, the help and the replay, and that nothing printed in play gives away what you haven't felt.
- That the game never crashes or hangs is only tested. For example, pools and starting places are
  drawn at random until they pass checks, and it isn't proved that the search ends.
