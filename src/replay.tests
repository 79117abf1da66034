import ./duel { Duel }
import ./fish { Move }
import ./grid { cell_count }
import ./helpers { at, pool_with_rocks }

// The player swims east and turns south, while the computer passes on its way west and north.
fn sample(turns: Size) -> Replay {
  cave = Cave {
    pool: pool_with_rocks("C2 C3"),
    player: Fish { head: at("B1"), heading: :east },
    computer: Fish { head: at("I4"), heading: :west },
  }

  moves: List<(Move, Move)> = [
    (:stroke(:hard, :east), :stroke(:hard, :west)),
    (:stroke(:soft, :south), :glide),
    (:glide, :stroke(:hard, :north)),
    (:still, :stroke(:soft, :west)),
  ]

  var duel = Duel(cave), history = List<PlayedTurn>()
  for (player, computer) in moves.first_items(turns) {
    history.push(PlayedTurn {
      turn: duel.play(player, computer),
      map: List.filled(cell_count, 0.0),
    })
  }

  Replay { cave, history }
}

test "the summary has both paths, and marks and lists each near miss" {
  lines = sample(4).summary()
  expect lines[3..7].join("\n") == """
    1 │· S───┐ · · · · · · · · · · · │  1 │· · · · · · · · · · · · · · · │
    2 │· · ██! · · · · · · · · · · · │  2 │· · ██· X─! · · · · · · · · · │
    3 │· · ██@ · · · · · · · · · · · │  3 │· · ██· · ! · · · · · · · · · │
    4 │· · · · · · · · · · · · · · · │  4 │· · · · · └─────S · · · · · · │
    """
  expect lines[15..].join("\n") == """
    Near misses:
      Turn 3: you came within 2 cells of its tail at F3.
      Turn 3: it came within 2 cells of your tail at D2, without feeling it.
      Turn 4: it came within 1 cell of your tail at D2.
    """
}

test "a duel that was given up at once has nothing but the two starts" {
  text = sample(0).summary().join("\n")
  expect text.contains("1 │· @ ·") and text.contains("· X ·") and text.ends_with("no near misses.")
}
