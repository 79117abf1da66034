// What the player is told at the start, and on typing "help".

pub const help = """
  You and another blind fish hunt each other's tails. Swim at its tail to win.
  You both move at once. Type a move, and press Enter:

    nn ee ss ww   hard stroke   2 cells, loud    feels 1 cell around you
    n  e  s  w    soft stroke   1 cell, quiet    feels 2 cells
    g             glide         1 cell, silent   feels 2 cells
    x             keep still    silent           feels only ripples

  You feel around only as the turn ends, so a fish can slip past unfelt.
  A hard stroke gives you two glides, and a soft stroke gives one.
  Each stroke sends a ripple from where you began it. It spreads 3 cells a turn,
  going around rock, so it tells where a fish was, and not where it is.
  You feel the side that it arrives on, and rock can bend it from any other.
  Only in open water is "north" straight up your column, and "north-east"
  anywhere up and right.

    @o you, and your tail   Xx the other fish   ██ rock   ·  water   ░░ unknown

  A ? marks each cell where the latest ripple may have begun, going by the rock
  that you've felt. The other fish may have swum on since.
  Rock that you haven't felt can make every mark wrong.

  Words work too, as in "hard north". There are also "help" and "quit".
  Start with --first-to N, from 1 to 9, for a match in one pool. A tag scores a
  point, both fish keep their charts between duels, and replays come at the end.
  """
