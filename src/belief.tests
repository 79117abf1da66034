import random
import ./cave { Cave }
import ./duel { Duel }
import ./grid { column, row }
import ./helpers { at, pool_with_rocks, random_move, still_report }
import ./seeds { Seed }
import ./senses { feel_around }

const listener = Fish { head: at("B5"), heading: :east }

// What a computer at B5 that keeps still believes, after the player has made these moves.
fn belief_after(player: Fish, moves: [Move]) -> Belief {
  var duel = Duel(Cave { pool: Pool {}, player, computer: listener }), belief = Belief(listener)
  for move in moves { belief.learn(duel.play(move, :still).computer) }
  belief
}

fn chance_of(belief: Belief, holds: fn(Cell) -> Bool) -> F64 {
  belief.guesses().filter(guess => holds(guess.fish.head)).sum(guess => guess.chance)
}

test "at first the other fish may be anywhere that's far enough away" {
  map = Belief(listener).map()
  expect map[at("J5")] == 0.0 and map[at("K5")] > 0.0 and map[at("K5")] == map[at("M2")]
}

test "in a later duel, the map starts even over the starts that aren't on rock that it knows" {
  // It has felt the rock at L5 and M4, and not that at O9.
  earlier = Fish { head: at("M5"), heading: :west }
  surroundings = feel_around(pool_with_rocks("L5 M4 O9"), earlier.head, 2, listener, false)
  var known = Chart(earlier)
  known.learn(Report { move: :glide, fish: earlier, obstacle: none, feelings: [], surroundings })

  rock = [at("L5"), at("M4")]
  starts = Belief(listener).guesses().map(guess => guess.fish)
  expected = starts.filter(fish => not rock.has(fish.head) and not rock.has(fish.tail()))
  belief = Belief(listener, known)
  expect starts.size - expected.size == 16
  expect belief.guesses() == expected.map(fish => Guess { fish, chance: 1.0 / F64(expected.size) })

  // From the first turn, it doesn't expect the other fish to swim at that rock.
  expect belief.move_chance(at("M5"), :stroke(:soft, :west))
    < belief.move_chance(at("M5"), :stroke(:soft, :east))
}

test "one ripple draws the map to the side and the distance that it came from" {
  player = Fish { head: at("H2"), heading: :west }
  heard = belief_after(player, [:stroke(:hard, :west), :still, :still, :still, :still])
  unheard = belief_after(player, [:still, :still, :still, :still, :still])
  expect chance_of(heard, cell => row(cell) < 4) > 0.7
  expect chance_of(heard, cell => column(cell) < 9)
    > 2.0 * chance_of(unheard, cell => column(cell) < 9)
}

test "it remembers enough turns for a ripple that has come 30 cells" {
  belief = belief_after(Fish { head: at("O1"), heading: :east }, List.filled(12, Move.still))
  expect belief.reports.size * 3 >= 30
}

test "a fish that makes no stroke gives nothing away" {
  north = belief_after(Fish { head: at("M1"), heading: :west }, [:still, :glide, :still, :glide])
  south = belief_after(Fish { head: at("K9"), heading: :east }, [:glide, :still, :still, :still])
  expect north.map() == south.map()
}

test "when nothing that it believed fits, it starts again from what it feels" {
  var belief = Belief(listener)
  other = Sighting { head: at("C5"), tail: at("D5") }
  belief.learn(Report { ..still_report(listener, [], other), obstacle: :head })
  expect belief.map()[at("C5")] > 0.999
}

// The chance that a map gave to the truth, and the logarithm that the map itself expected of that.
data Forecast { truth: F64, expected_log: F64 }

fn forecasts_in_random_duel(seed: Seed, turns: Int) -> List<Forecast> {
  cave = Cave(seed)
  var duel = Duel(cave), belief = Belief(cave.computer), rng = random.new(seed)
  var forecasts = List<Forecast>()
  for _ in 0..turns {
    turn = duel.play(random_move(edit rng), random_move(edit rng))
    if turn.ending is not none { break }
    belief.learn(turn.computer)
    map = belief.map()
    expect (map.sum() - 1.0).abs() < 1e-9
    for cell, chance in map {
      if belief.chart.terrain[cell] is :rock { expect chance == 0.0 }
    }

    own = [duel.computer.fish.head, duel.computer.fish.tail()]
    expect own.all(cell => map[cell] == 0.0)
    expect belief.guesses()
      .all(guess => not own.has(guess.fish.head) and not own.has(guess.fish.tail()))

    expected_log = map.sum(chance => if chance > 0.0 { chance * chance.ln() } else { 0.0 })
    forecasts.push(Forecast { truth: map[duel.player.fish.head], expected_log })
  }

  forecasts
}

test "the map adds up to 1, keeps the fish apart, and never rules out the truth" (seed: Seed) {
  set_time_limit(120s)
  expect forecasts_in_random_duel(seed, 14).all(forecast => forecast.truth > 0.0)
}

test "the map is twice as good as a blind guess, and about as good as it thinks it is" {
  set_time_limit(120s)
  forecasts =
    List.filled_by(40, seed => forecasts_in_random_duel(u64(seed), 20)).flat_map(duel => duel)
  actual = forecasts.sum(forecast => forecast.truth.ln()) / F64(forecasts.size)
  expected = forecasts.sum(forecast => forecast.expected_log) / F64(forecasts.size)
  expect actual.exp() > 2.0 / 111.0
  expect (actual - expected).abs() < 0.15
}
