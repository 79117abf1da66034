import ./cave { Cave }
import ./duel { Duel, Ending }
import ./helpers { at, pool_with_rocks }

// How a duel ends within this many turns, if the player's moves come from `pick`.
fn hunt(cave: Cave, seed: Int, turns: Int, pick: fn() -> Move) -> Ending? {
  var duel = Duel(cave), hunter = Hunter(cave.computer, random.new(seed))
  for _ in 0..turns {
    turn = duel.play(pick(), hunter.choose())
    if turn.ending is not none { return turn.ending }
    hunter.learn(turn.computer)
  }

  none
}

test "it tags a tail that it has just felt" {
  player = Fish { head: at("E3"), heading: :north }
  computer = Fish { head: at("C4"), heading: :east }
  var duel = Duel(Cave { pool: Pool {}, player, computer })
  var hunter = Hunter(computer, random.new(each(1..=5)))
  hunter.learn(duel.play(:still, :stroke(:soft, :east)).computer)
  expect duel.play(:still, hunter.choose()).ending == :computer_tags
}

// An earlier computer pushed at the fish's head here for ever. It may take a while, since the
// only way round takes its own tail past that head.
test "it goes round a head that's in the way" {
  set_time_limit(120s)
  player = Fish { head: at("B2"), heading: :south }
  computer = Fish { head: at("B4"), heading: :north }
  var duel = Duel(Cave { pool: pool_with_rocks("C1 C2 C3"), player, computer })
  var hunter = Hunter(computer, random.new(each(1..=5)))
  var turn = duel.play(:still, :stroke(:soft, :north))
  for _ in 0..80 {
    if turn.ending is not none { break }
    hunter.learn(turn.computer)
    turn = duel.play(:still, hunter.choose())
  }

  expect turn.ending == :computer_tags
}

test "it soon catches a fish that swims at random" {
  set_time_limit(120s)
  var rng = random.new(0), wins = 0
  for seed in 0..12 {
    if hunt(Cave(u64(seed)), seed, 30, () => all_moves[rng.below(10)]) == :computer_tags {
      wins += 1
    }
  }

  expect wins >= 10
}

test "it searches out a fish that never moves" {
  set_time_limit(120s)
  seed = each(0, 1, 2, 95, 110)
  expect hunt(Cave(u64(seed)), seed, 100, () => Move.still) == :computer_tags
}

// In this cave, which used to be seed 95's, an earlier computer lay in a far corner for ever.
test "it leaves a far corner to search" {
  set_time_limit(120s)
  cave = Cave {
    pool: pool_with_rocks(
      "C1 D1 H1 I1 C2 D2 H2 I2 C3 D3 E3 H3 C4 D4 E4 E5 N5 O5 E6 F6 G6 H6 I7 I8"
    ),
    player: Fish { head: at("G8"), heading: :west },
    computer: Fish { head: at("J1"), heading: :west },
  }

  expect hunt(cave, 95, 100, () => Move.still) == :computer_tags
}
