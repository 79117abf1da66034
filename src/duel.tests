import ./cave { resting_places }
import ./fish { all_moves }
import ./grid { Direction, open_distance }
import ./helpers {
  at, duel_between, model_side, model_strength, plain_distances, pool_with_rocks, random_turns,
}
import ./ripples { Strength }
import ./seeds { Seed }

test "a ripple from nine cells away is felt in the third turn, and only then" {
  var duel =
    duel_between(Fish { head: at("B5"), heading: :east }, Fish { head: at("K5"), heading: :west })
  expect duel.play(:stroke(:hard, :north), :still).computer.feelings == []
  expect duel.play(:glide, :still).computer.feelings == []
  expect duel.play(:glide, :still).computer.feelings
    == [Feeling { at: at("K5"), from: :west, strength: :clear }]
  for _ in 0..10 { expect duel.play(:still, :still).computer.feelings == [] }
}

test "a stroke into rock still makes a ripple" {
  var duel = duel_between(
    Fish { head: at("B5"), heading: :east },
    Fish { head: at("E5"), heading: :west },
    "B4",
  )
  turn = duel.play(:stroke(:soft, :north), :still)
  expect turn.player.obstacle == :rock and turn.computer.feelings.size == 1
}

test "a tag ends the turn at once, even halfway through a hard stroke" {
  chaser = Fish { head: at("C6"), heading: :north }
  prey = Fish { head: at("D5"), heading: :east }
  var duel = duel_between(chaser, prey)
  turn = duel.play(:stroke(:hard, :north), :still)
  expect turn.ending == :player_tags and turn.beats.size == 1

  duel = duel_between(prey, chaser)
  expect duel.play(:still, :stroke(:soft, :north)).ending == :computer_tags
}

test "a tail that has moved on by the second beat isn't caught" {
  chaser = Fish { head: at("C7"), heading: :north }
  prey = Fish { head: at("D5"), heading: :east }
  var duel = duel_between(chaser, prey)
  expect duel.play(:stroke(:hard, :north), :stroke(:soft, :east)).ending is none

  duel = duel_between(chaser, prey)
  expect duel.play(:stroke(:hard, :north), :still).ending == :player_tags
}

test "two fish can tag each other at once" {
  var duel =
    duel_between(Fish { head: at("C6"), heading: :west }, Fish { head: at("D5"), heading: :east })
  expect duel.play(:stroke(:soft, :north), :stroke(:soft, :south)).ending == :both_tag
}

test "a still fish feels the fish that bumps it" {
  var duel =
    duel_between(Fish { head: at("B5"), heading: :east }, Fish { head: at("D5"), heading: :west })
  turn = duel.play(:stroke(:hard, :east), :still)
  expect turn.player.obstacle == :head and turn.computer.surroundings.other?.head == at("C5")
}

// What one fish should feel in each turn, worked out afterwards from the other's strokes and its
// own track. Each track has the start, and then the head's cell after every beat.
fn model_feelings(
  pool: Pool,
  moves: [Move],
  track: [Int],
  listener_track: [Int],
) -> List<List<(Int, Int, Int, Strength)>> {
  var felt = List.filled(moves.size, List<(Int, Int, Int, Strength)>())
  for turn, move in moves {
    :stroke(stroke, _) = move else continue
    distances = plain_distances(pool, track[3 * turn])
    for beat in 3 * turn + 1..listener_track.size {
      age = beat - 3 * turn
      cell = [listener_track[beat - 1], listener_track[beat]].first_where(
        head => distances[head] <= age
      ) else continue
      expect distances[cell] == age
      (dx, dy) = model_side(distances, cell)
      felt[(beat - 1) / 3].push((cell, dx, dy, model_strength(stroke, age)))
      break
    }
  }

  felt
}

fn feelings_in(reports: [Report]) -> List<List<(Int, Int, Int, Strength)>> {
  reports.map(
    report => report.feelings.map(felt => (Int(felt.at), felt.from.dx, felt.from.dy, felt.strength))
  )
}

test "in a random duel, each fish feels just what a plain model says" (seed: Seed) {
  cave = Cave(seed)
  turns = random_turns(cave, seed, 40)
  beats = [Positions { player: cave.player, computer: cave.computer }]
    + turns.flat_map(turn => turn.beats)
  (player_track, computer_track) =
    (beats.map(beat => Int(beat.player.head)), beats.map(beat => Int(beat.computer.head)))
  (player, computer) = (turns.map(turn => turn.player), turns.map(turn => turn.computer))
  expect feelings_in(computer)
    == model_feelings(cave.pool, player.map(report => report.move), player_track, computer_track)
  expect feelings_in(player)
    == model_feelings(cave.pool, computer.map(report => report.move), computer_track, player_track)
}

test "a hard stroke feels one cell around, and a soft stroke or a glide feels two" {
  var duel =
    duel_between(Fish { head: at("C5"), heading: :east }, Fish { head: at("O1"), heading: :east })
  moves: List<Move> = [:stroke(:hard, :east), :glide, :stroke(:soft, :east), :glide, :glide]
  expect moves.map(move => duel.play(move, :still).player.surroundings.water.size)
    == [5, 13, 13, 13, 0]
}

test "the computer feels no farther than the player does" {
  var duel =
    duel_between(Fish { head: at("O1"), heading: :east }, Fish { head: at("C5"), heading: :east })
  moves: List<Move> = [:stroke(:hard, :east), :glide, :stroke(:soft, :east), :glide, :glide]
  expect moves.map(move => duel.play(:still, move).computer.surroundings.water.size)
    == [5, 13, 13, 13, 0]
}

test "hitting rock isn't a touch, for either fish" {
  var duel =
    duel_between(Fish { head: at("A1"), heading: :west }, Fish { head: at("O1"), heading: :east })
  into_rock = Move.stroke(:soft, :north)
  (player, computer) = each((into_rock, Move.still), (Move.still, into_rock))
  turn = duel.play(player, computer)
  expect turn.player.obstacle == :rock or turn.computer.obstacle == :rock
  expect turn.player.surroundings.other is none and turn.computer.surroundings.other is none
}

// A fish in the plain model of NOTES.md's rules for swimming. A spot is a column and a row.
type Spot = (Int, Int)
data Body { head: Spot, tail: Spot, glides: Int }
data Swum { body: Body, step: Spot, cells: Int, obstacle: Obstacle? = none }

fn body_of(fish: Fish) -> Body {
  (head, tail) = (fish.head, fish.tail())
  Body { head: (head % 15, head / 15), tail: (tail % 15, tail / 15), glides: fish.momentum }
}

fn model_start(body: Body, move: Move) -> Swum {
  onward = (body.head.0 - body.tail.0, body.head.1 - body.tail.1)
  (step, cells, glides) = match move {
    :stroke(:hard, way) => ((way.dx, way.dy), 2, 2)
    :stroke(:soft, way) => ((way.dx, way.dy), 1, 1)
    :glide => (onward, min(body.glides, 1), max(body.glides - 1, 0))
    :still => (onward, 0, 0)
  }

  Swum { body: Body { ..body, glides }, step, cells }
}

fn model_aim(swum: Swum) -> Spot? {
  if swum.cells == 0 { return none }
  (swum.body.head.0 + swum.step.0, swum.body.head.1 + swum.step.1)
}

fn model_beat(pool: Pool, own: Swum, other: Swum) -> Swum {
  (x, y) = model_aim(own) else return own
  is_water = 0 <= x < 15 and 0 <= y < 9 and pool.is_water[y * 15 + x]
  stopped = Swum { ..own, body: Body { ..own.body, glides: 0 }, cells: 0 }
  if (x, y) == other.body.tail { return Swum { ..stopped, obstacle: :tail } }
  if is_water and ((x, y) == other.body.head or (x, y) == model_aim(other)) {
    return Swum { ..stopped, obstacle: :head }
  }

  if model_aim(other) == own.body.tail { return own }
  if not is_water { return Swum { ..stopped, obstacle: :rock } }
  Swum { ..own, body: Body { ..own.body, head: (x, y), tail: own.body.head }, cells: own.cells - 1 }
}

fn expect_the_models_turn(cave: Cave, player_move: Move, computer_move: Move) {
  var one = model_start(body_of(cave.player), player_move)
  var other = model_start(body_of(cave.computer), computer_move)
  var beats = List<(Body, Body)>()
  while beats.size < 3 and one.obstacle != :tail and other.obstacle != :tail {
    (one, other) = (model_beat(cave.pool, one, other), model_beat(cave.pool, other, one))
    beats.push((one.body, other.body))
  }

  var duel = Duel(cave)
  turn = duel.play(player_move, computer_move)
  expect turn.beats.map(beat => (body_of(beat.player), body_of(beat.computer))) == beats
  expect (turn.player.obstacle, turn.computer.obstacle) == (one.obstacle, other.obstacle)
}

// Random duels seldom bring the fish together, so this tries each way that they can meet.
test "at close quarters, each pair of moves goes as a plain model says" {
  set_time_limit(120s)
  pool = pool_with_rocks("D2")
  player = Fish { head: at("C2"), heading: each(Direction.east, :south), momentum: 2 }
  for place in resting_places(pool) {
    if open_distance(place.head, player.head) > 4 or not place.is_clear_of(player) { continue }
    cave = Cave { pool, player, computer: Fish { ..place, momentum: 1 } }
    for player_move in all_moves {
      for computer_move in all_moves { expect_the_models_turn(cave, player_move, computer_move) }
    }
  }
}
