import ./cave { Cave, min_starting_distance, resting_places }
import ./duel { Duel, Ending }
import ./fish { Momentum }
import ./helpers { Routine, at, plain_distances, pool_with_rocks, random_move, still_report }

// How a duel ends within this many turns, if the player's moves come from `pick`.
fn hunt(cave: Cave, seed: Int, turns: Int, pick: fn() -> Move) -> Ending? {
  var duel = Duel(cave), hunter = Hunter(cave.computer, random.new(seed))
  for _ in 0..turns {
    turn = duel.play(pick(), hunter.choose())
    if turn.ending is not none { return turn.ending }
    hunter.learn(turn.computer)
  }

  none
}

test "it tags a tail that it has just felt" {
  player = Fish { head: at("E3"), heading: :north }
  computer = Fish { head: at("C4"), heading: :east }
  var duel = Duel(Cave { pool: Pool {}, player, computer })
  var hunter = Hunter(computer, random.new(each(1..=5)))
  hunter.learn(duel.play(:still, :stroke(:soft, :east)).computer)
  expect duel.play(:still, hunter.choose()).ending == :computer_tags
}

// Its track decides how much chance there is in its choice, and its plan which moves it weighs.
test "it never passes up a sure tag, whatever its track and its plan" (
  seed: u32,
  momentum: Momentum,
) {
  set_time_limit(120s)
  var rng = random.new(seed)
  places = resting_places(Pool {})
  computer = Fish { ..places[rng.below(places.size)], momentum }
  for player in places {
    is_sure = player.is_clear_of(computer)
      and open_distance(computer.head, player.tail()) == 1
      and open_distance(player.head, computer.tail()) > 1
    if not is_sure { continue }

    var hunter = Hunter(computer, random.new(rng.below(1000)))
    hunter.track = List.filled(rng.below(track_length), computer.head)
    hunter.plan = :weigh_the_odds(rng.below(turns_of_patience))
    hunter.learn(still_report(computer, other: Sighting.of_fish(player)))

    move = hunter.choose()
    for reply in all_moves {
      var duel = Duel(Cave { pool: Pool {}, player, computer })
      expect duel.play(reply, move).ending == :computer_tags
    }
  }
}

// The straight way to the tail is through the fish's head, where the computer mustn't push for
// ever. It may take a while, since the only way round takes its own tail past that head.
test "it goes round a head that's in the way" {
  set_time_limit(120s)
  player = Fish { head: at("B2"), heading: :south }
  computer = Fish { head: at("B4"), heading: :north }
  var duel = Duel(Cave { pool: pool_with_rocks("C1 C2 C3"), player, computer })
  var hunter = Hunter(computer, random.new(each(1..=5)))
  var turn = duel.play(:still, :stroke(:soft, :north))
  for _ in 0..80 {
    if turn.ending is not none { break }
    hunter.learn(turn.computer)
    turn = duel.play(:still, hunter.choose())
  }

  expect turn.ending == :computer_tags
}

test "it soon catches a fish that swims at random" {
  set_time_limit(120s)
  var rng = random.new(0), wins = 0
  for seed in 0..12 {
    if hunt(Cave(u64(seed)), seed, 30, () => random_move(edit rng)) == :computer_tags { wins += 1 }
  }

  expect wins >= 10
}

test "it searches out a fish that never moves" {
  set_time_limit(120s)
  seed = each(0, 1, 2, 95, 110)
  expect hunt(Cave(u64(seed)), seed, 100, () => Move.still) == :computer_tags
}

// Rock walls the computer off from a silent fish, so nothing draws it out. It mustn't lie in a
// corner for ever.
test "it leaves a far corner to search" {
  set_time_limit(120s)
  cave = Cave {
    pool: pool_with_rocks(
      "C1 D1 H1 I1 C2 D2 H2 I2 C3 D3 E3 H3 C4 D4 E4 E5 N5 O5 E6 F6 G6 H6 I7 I8"
    ),
    player: Fish { head: at("G8"), heading: :west },
    computer: Fish { head: at("J1"), heading: :west },
  }

  expect hunt(cave, 95, 100, () => Move.still) == :computer_tags
}

// Several times what any hunt below should take, so that only a stall can use it up.
const ample_turns = 300

// The longest swim that there is to this fish's tail, with its head in the way.
fn longest_way_round(pool: Pool, fish: Fish) -> Int {
  plain_distances(pool.with_rock_at(fish.head), fish.tail()).values().max() else panic("no water")
}

test "it tags a fish that stays in the pool's best hiding place, silent or not" (
  seed: u32,
  choice: u8,
) {
  set_time_limit(120s)
  cave = Cave(seed)
  player = resting_places(cave.pool)
      .filter(fish => open_distance(fish.head, cave.computer.head) >= min_starting_distance)
      .max_by(fish => longest_way_round(cave.pool, fish))
    else panic("a cave has a start")
  stays = all_moves.filter(move => swum(cave.pool, player.begin(move)).fish == player)
  move = stays[choice % stays.size]
  expect hunt(Cave { ..cave, player }, seed, ample_turns, () => move) == :computer_tags
}

test "a duel with a fish that repeats a few moves has an end" (seed: u32, routine: Routine) {
  set_time_limit(120s)
  var turn = 0
  ending = hunt(Cave(seed), seed, ample_turns, () => {
    turn += 1
    routine[turn % routine.size]
  })

  expect ending is not none
}
