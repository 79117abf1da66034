import ./duel { Duel }
import ./fish { Move }
import ./grid { cell_count }
import ./helpers { at, pool_with_rocks }

// The player swims east and turns south, while the computer passes on its way west and north.
fn sample(turns: Size) -> Replay {
  cave = Cave {
    pool: pool_with_rocks("C2 C3"),
    player: Fish { head: at("B1"), heading: :east },
    computer: Fish { head: at("I4"), heading: :west },
  }

  moves: List<(Move, Move)> = [
    (:stroke(:hard, :east), :stroke(:hard, :west)),
    (:stroke(:soft, :south), :glide),
    (:glide, :stroke(:hard, :north)),
    (:still, :stroke(:soft, :west)),
  ]

  var duel = Duel(cave), history = List<PlayedTurn>()
  for (player, computer) in moves.first_items(turns) {
    turn = duel.play(player, computer)
    var map = List.filled(cell_count, 0.0)
    for (name, chance) in [("A1", 0.004), ("B1", 0.006), ("C1", 0.03), ("D1", 0.06), ("E1", 0.9)] {
      map[at(name)] = chance
    }

    history.push(PlayedTurn { turn, map, crests: duel.computer.inbound.crests() })
  }

  Replay { cave, history }
}

test "the summary has both paths, and marks and lists each near miss" {
  lines = sample(4).summary()
  expect lines[3..7].join("\n") == """
    1 │· S───┐ · · · · · · · · · · · │  1 │· · · · · · · · · · · · · · · │
    2 │· · ██! · · · · · · · · · · · │  2 │· · ██· X─! · · · · · · · · · │
    3 │· · ██@ · · · · · · · · · · · │  3 │· · ██· · ! · · · · · · · · · │
    4 │· · · · · · · · · · · · · · · │  4 │· · · · · └─────S · · · · · · │
    """
  expect lines[15..].join("\n") == """
    Near misses:
      Turn 3: you came within 2 cells of its tail at F3.
      Turn 3: it came within 2 cells of your tail at D2, without feeling it.
      Turn 4: it came within 1 cell of your tail at D2.
    """
}

test "a duel that was given up at once has nothing but the two starts" {
  text = sample(0).summary().join("\n")
  expect text.contains("1 │· @ ·") and text.contains("· X ·") and text.ends_with("no near misses.")
}

test "a frame has the fish, the player's ripples and the computer's map" {
  lines = sample(4).frame(0)
  expect lines[0] == "Turn 1 of 4. You: hard east. It: hard west."
  expect lines[4..8].join("\n") == """
    1 │· · o @ ~~· · · · · · · · · · │  1 │  ..::++##                    │
    2 │· · ██~~· · · · · · · · · · · │  2 │                              │
    3 │~~· ██· · · · · · · · · · · · │  3 │                              │
    4 │· ~~· · · · X x · · · · · · · │  4 │            X x               │
    """
  expect lines.last() == "It gave 6% to D1, where you were."
  expect sample(4).frame(3).last() == "Near miss: it came within 1 cell of your tail at D2."
}
