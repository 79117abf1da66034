import ./cave { Cave }
import ./duel { Duel }
import ./fish { Fish, Move }
import ./helpers { at, pool_with_rocks }

// The computer lies still with its head at F5 and its tail at E5.
fn misses_of(player: Fish, moves: [Move], rocks: Str = "") -> List<NearMiss> {
  pool = pool_with_rocks(rocks)
  var duel = Duel(Cave { pool, player, computer: Fish { head: at("F5"), heading: :east } })
  near_misses(pool, moves.map(move => duel.play(move, :still)))
}

test "a near miss in the middle of a hard stroke is found" {
  expect misses_of(Fish { head: at("D3"), heading: :east }, [:still, :stroke(:hard, :east)])
    == [NearMiss { turn: 1, hunter: :player, head: at("E3"), tail: at("E5"), gap: 2 }]
}

test "rock between the fish means that it wasn't near" {
  expect misses_of(Fish { head: at("D3"), heading: :east }, [:stroke(:hard, :east)], "E4") == []
}

test "a tag isn't a miss" {
  expect misses_of(Fish { head: at("C5"), heading: :east }, [:stroke(:hard, :east)]) == []
}

test "both fish can miss in one turn, and each miss is at its closest" {
  expect misses_of(Fish { head: at("G4"), heading: :west }, [:stroke(:hard, :west)]) == [
    NearMiss { turn: 0, hunter: :player, head: at("E4"), tail: at("E5"), gap: 1 },
    NearMiss { turn: 0, hunter: :computer, head: at("F5"), tail: at("F4"), gap: 1 },
  ]
}
