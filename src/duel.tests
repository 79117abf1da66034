import random
import ./cave { Seed }
import ./fish { Stroke, all_moves }
import ./helpers { at, plain_distances, pool_with_rocks }
import ./ripples { Strength }

fn duel_between(player: Fish, computer: Fish, rocks: Str = "") -> Duel {
  Duel(Cave { pool: pool_with_rocks(rocks), player, computer })
}

test "a ripple from nine cells away is felt in the third turn, and only then" {
  var duel =
    duel_between(Fish { head: at("B5"), heading: :east }, Fish { head: at("K5"), heading: :west })
  expect duel.play(:stroke(:hard, :north), :still).computer.feelings == []
  expect duel.play(:glide, :still).computer.feelings == []
  expect duel.play(:glide, :still).computer.feelings
    == [Feeling { at: at("K5"), from: :west, strength: :clear }]
  for _ in 0..10 { expect duel.play(:still, :still).computer.feelings == [] }
}

test "a stroke into rock still makes a ripple" {
  var duel = duel_between(
    Fish { head: at("B5"), heading: :east },
    Fish { head: at("E5"), heading: :west },
    "B4",
  )
  turn = duel.play(:stroke(:soft, :north), :still)
  expect turn.player.obstacle == :rock and turn.computer.feelings.size == 1
}

test "a tag ends the turn at once, even halfway through a hard stroke" {
  chaser = Fish { head: at("C6"), heading: :north }
  prey = Fish { head: at("D5"), heading: :east }
  var duel = duel_between(chaser, prey)
  turn = duel.play(:stroke(:hard, :north), :still)
  expect turn.ending == :player_tags and turn.beats.size == 1

  duel = duel_between(prey, chaser)
  expect duel.play(:still, :stroke(:soft, :north)).ending == :computer_tags
}

test "a tail that has moved on by the second beat isn't caught" {
  chaser = Fish { head: at("C7"), heading: :north }
  prey = Fish { head: at("D5"), heading: :east }
  var duel = duel_between(chaser, prey)
  expect duel.play(:stroke(:hard, :north), :stroke(:soft, :east)).ending is none

  duel = duel_between(chaser, prey)
  expect duel.play(:stroke(:hard, :north), :still).ending == :player_tags
}

test "two fish can tag each other at once" {
  var duel =
    duel_between(Fish { head: at("C6"), heading: :west }, Fish { head: at("D5"), heading: :east })
  expect duel.play(:stroke(:soft, :north), :stroke(:soft, :south)).ending == :both_tag
}

test "a still fish feels the fish that bumps it" {
  var duel =
    duel_between(Fish { head: at("B5"), heading: :east }, Fish { head: at("D5"), heading: :west })
  turn = duel.play(:stroke(:hard, :east), :still)
  expect turn.player.obstacle == :head and turn.computer.surroundings.other?.head == at("C5")
}

// What one fish should feel in each turn, worked out afterwards from the other's strokes and its
// own track. Each track has the start, and then the head's cell after every beat.
fn model_feelings(
  pool: Pool,
  moves: [Move],
  track: [Int],
  listener_track: [Int],
) -> List<List<(Int, Int, Int, Strength)>> {
  var felt = List.filled(moves.size, List<(Int, Int, Int, Strength)>())
  for turn, move in moves {
    :stroke(stroke, _) = move else continue
    distances = plain_distances(pool, track[3 * turn])
    for beat in 3 * turn + 1..listener_track.size {
      age = beat - 3 * turn
      cell = [listener_track[beat - 1], listener_track[beat]].first_where(
        head => distances[head] <= age
      ) else continue
      expect distances[cell] == age
      (dx, dy) = model_side(distances, cell)
      felt[(beat - 1) / 3].push((cell, dx, dy, model_strength(stroke, age)))
      break
    }
  }

  felt
}

fn model_side(distances: Map<Int, Int>, cell: Int) -> (Int, Int) {
  var dx = 0, dy = 0
  for step in [1, -1] {
    if 0 <= cell % 15 + step < 15 and distances.get(cell + step) == distances[cell] - 1 {
      dx = step
    }

    if distances.get(cell + 15 * step) == distances[cell] - 1 { dy = step }
  }

  (dx, dy)
}

fn model_strength(stroke: Stroke, distance: Int) -> Strength {
  Strength.all[max((if stroke is :hard { 5 } else { 3 }) - distance.ceil_div(3), 0)]
}

fn feelings_in(reports: [Report]) -> List<List<(Int, Int, Int, Strength)>> {
  reports.map(
    report => report.feelings.map(felt => (Int(felt.at), felt.from.dx, felt.from.dy, felt.strength))
  )
}

test "in a random duel, each fish feels just what a plain model says" (seed: Seed) {
  cave = Cave(seed)
  var duel = Duel(cave), rng = random.new(seed), turns = List<Turn>()
  while turns.size < 40 and turns.last()?.ending is none {
    turns.push(duel.play(all_moves[rng.below(10)], all_moves[rng.below(10)]))
  }

  beats = [Positions { player: cave.player, computer: cave.computer }]
    + turns.flat_map(turn => turn.beats)
  (player_track, computer_track) =
    (beats.map(beat => Int(beat.player.head)), beats.map(beat => Int(beat.computer.head)))
  (player, computer) = (turns.map(turn => turn.player), turns.map(turn => turn.computer))
  expect feelings_in(computer)
    == model_feelings(cave.pool, player.map(report => report.move), player_track, computer_track)
  expect feelings_in(player)
    == model_feelings(cave.pool, computer.map(report => report.move), computer_track, player_track)
}

test "a hard stroke feels one cell around, and a soft stroke or a glide feels two" {
  var duel =
    duel_between(Fish { head: at("C5"), heading: :east }, Fish { head: at("O1"), heading: :east })
  moves: List<Move> = [:stroke(:hard, :east), :glide, :stroke(:soft, :east), :glide, :glide]
  expect moves.map(move => duel.play(move, :still).player.surroundings.water.size)
    == [5, 13, 13, 13, 0]
}

test "the computer feels no farther than the player does" {
  var duel =
    duel_between(Fish { head: at("O1"), heading: :east }, Fish { head: at("C5"), heading: :east })
  moves: List<Move> = [:stroke(:hard, :east), :glide, :stroke(:soft, :east), :glide, :glide]
  expect moves.map(move => duel.play(:still, move).computer.surroundings.water.size)
    == [5, 13, 13, 13, 0]
}

test "hitting rock isn't a touch, for either fish" {
  var duel =
    duel_between(Fish { head: at("A1"), heading: :west }, Fish { head: at("O1"), heading: :east })
  into_rock = Move.stroke(:soft, :north)
  (player, computer) = each((into_rock, Move.still), (Move.still, into_rock))
  turn = duel.play(player, computer)
  expect turn.player.obstacle == :rock or turn.computer.obstacle == :rock
  expect turn.player.surroundings.other is none and turn.computer.surroundings.other is none
}
