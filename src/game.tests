import ./fish { Fish, all_moves }
import ./helpers { at, pool_with_rocks }

fn played(take game: Game, moves: [Move]) -> Game {
  for move in moves {
    if game.ending() is none { _ = game.play(move) }
  }

  game
}

type Moves = List<Move> where it.size <= 8

test "the same seed and moves give the same duel" (seed: Seed, moves: Moves) {
  set_time_limit(120s)
  expect played(Game(seed), moves).history == played(Game(seed), moves).history
}

test "until it feels a difference, the computer does the same in two different caves" {
  computer = Fish { head: at("B5"), heading: :east }
  north = Cave {
    pool: pool_with_rocks("L2 L3"),
    player: Fish { head: at("O1"), heading: :east },
    computer,
  }

  south = Cave {
    pool: pool_with_rocks("N7"),
    player: Fish { head: at("M9"), heading: :west },
    computer,
  }

  whims = random.new(each(1..=3))
  one = played(Game.in_cave(north, whims), [:still, :glide, :still, :stroke(:soft, :south)]).history
  other = played(Game.in_cave(south, whims), [:glide, :still, :glide, :still]).history
  expect one.map(played => played.turn.computer) == other.map(played => played.turn.computer)
  expect one.map(played => played.map) == other.map(played => played.map)
}
