import ./fish { Fish }
import ./grid { Cell, cell_name }
import ./helpers { Moves, Routine, at, played, pool_with_rocks, random_move, typed }
import ./pool { Pool }

test "the same seed and moves give the same duel" (seed: Seed, moves: Moves) {
  set_time_limit(120s)
  expect played(Game(seed), moves).replay.history == played(Game(seed), moves).replay.history
}

test "a game is played in its seed's cave" (seed: Seed) {
  expect Game(seed).replay.cave == Cave(seed)
}

test "until it feels a difference, the computer does the same in two different caves" {
  computer = Fish { head: at("B5"), heading: :east }
  north = Cave {
    pool: pool_with_rocks("L2 L3"),
    player: Fish { head: at("O1"), heading: :east },
    computer,
  }

  south = Cave {
    pool: pool_with_rocks("N7"),
    player: Fish { head: at("M9"), heading: :west },
    computer,
  }

  whims = random.new(each(1..=3))
  one = played(Game.in_cave(north, whims), [
    :still,
    :glide,
    :still,
    :stroke(:soft, :south),
  ]).replay.history
  other = played(Game.in_cave(south, whims), [:glide, :still, :glide, :still]).replay.history
  expect one.map(played => played.turn.computer) == other.map(played => played.turn.computer)
  expect one.map(played => played.map) == other.map(played => played.map)
}

// The computer is 22 cells from the player, so nothing reaches it in the first few turns.
fn far_apart() -> Game {
  cave = Cave {
    pool: Pool {},
    player: Fish { head: at("A1"), heading: :west },
    computer: Fish { head: at("O9"), heading: :east },
  }

  Game.in_cave(cave, random.new(1))
}

test "the crests are those of the player's ripples, and not the computer's" {
  history = played(far_apart(), [:still, :stroke(:soft, :south), :glide]).replay.history
  expect history.any(played => played.turn.computer.move is :stroke(_, _))
  expect history.map(played => played.crests.map(cell_name).join(" "))
    == ["", "D1 C2 B3 A4", "G1 F2 E3 D4 C5 B6 A7"]
}

test "a still player is told of the computer's ripples, and the computer of none" {
  var game = far_apart(), felt = 0
  while game.ending() is none and game.replay.history.size < 30 and felt < 2 {
    report = game.play(:still)
    turn = game.replay.history[game.replay.history.size - 1].turn
    expect report == turn.player and turn.computer.feelings == []
    felt += report.feelings.size
  }

  expect felt >= 2
}

// Each of these soon leaves the player in one place, with a long way round its head to its tail.
test "the computer takes the long way round to a tail" {
  set_time_limit(120s)
  (seed, move) = each(
    (113, Move.stroke(:soft, :north)),
    (27, Move.stroke(:soft, :north)),
    (321, Move.stroke(:hard, :west)),
    (113, Move.still),
  )
  expect played(Game(u64(seed)), List.filled(100, move)).ending() == :computer_tags
}

// In each of these, the computer's way to the tail is through the cell that the player swims at.
test "the computer doesn't push at one cell for ever" {
  set_time_limit(120s)
  (seed, move) = each((1348, Move.stroke(:soft, :north)), (798, Move.stroke(:hard, :west)))
  expect played(Game(u64(seed)), List.filled(100, move)).ending() is not none
}

test "the next duel's places don't depend on how this one went" (seed: Seed, moves: Moves) {
  set_time_limit(120s)
  next = played(Game(seed), moves).next(seed, 2)
  expect next.replay.cave == Game(seed).next(seed, 2).replay.cave
    and next.replay.cave.pool == Cave(seed).pool
}

test "ripples that were on their way are gone in the next duel" {
  game = played(Game(204), typed("n n s s"))
  expect game.ending() == :computer_tags
  expect [game.duel.player, game.duel.computer].all(side => not side.inbound.ripples.is_empty())

  next = game.next(204, 2)
  expect [next.duel.player, next.duel.computer].all(side => side.inbound.ripples.is_empty())
}

test "the computer keeps just what it has felt, and gives no chance to rock that it knows" (
  seed: Seed,
) {
  set_time_limit(120s)
  var game = Game(seed), rng = random.new(seed), felt = Set<Cell>()
  pool = game.replay.cave.pool
  for number in 2..=5 {
    felt.extend([game.replay.cave.computer.head, game.replay.cave.computer.tail()])
    for cell, terrain in game.hunter.belief.chart.terrain {
      expect terrain
        == if not felt.has(cell) { :unknown } else if pool.is_water[cell] { :water } else { :rock }
    }

    game = played(game, List.filled_by(12, _ => random_move(edit rng)))
    for past in game.replay.history {
      around = past.turn.computer.surroundings
      felt.extend(around.water + around.rock)
      if around.other is some(other) { felt.extend([other.head, other.tail]) }
      expect felt.all(cell => pool.is_water[cell] or past.map[cell] == 0.0)
      expect past.map[past.turn.player.fish.head] > 0.0
    }

    game = game.next(seed, number)
  }
}

test "in a long match, the computer's map never gives a chance to rock that it has felt" {
  set_time_limit(120s)
  var game = played(Game(204), typed("n n s s")), rock = Set<Cell>()
  for number in 2..=9 {
    for past in game.replay.history { rock.extend(past.turn.computer.surroundings.rock) }
    game = played(game.next(204, number), List.filled(100, Move.still))
    expect game.ending() == :computer_tags
    expect game.replay.history.all(past => rock.all(cell => past.map[cell] == 0.0))
  }

  expect rock.size > 12
}

// 300 turns are several times what a hunt should take, so that only a stall can use them up.
test "a chart from earlier duels doesn't make the computer stall" (seed: u32, routine: Routine) {
  set_time_limit(120s)
  var game = Game(seed)
  for number in 2..=5 {
    game = played(game, List.filled_by(300, turn => routine[turn % routine.size]))
    expect game.ending() is not none
    game = game.next(seed, number)
  }
}

test "after keeping still, the computer's map has nothing where its own fish lies" {
  last = played(Game(1001), typed("w w n ee ee ee ee ee ee")).replay.history[8]
  Report { move, fish, .. } = last.turn.computer
  expect move == :still and fish.head == at("I7") and fish.tail() == at("I6")
  expect last.map[at("I6")] == 0.0 and last.map[at("I7")] == 0.0
}
