// What the tests of several modules share.
import random
import ./cave { Cave }
import ./commands
import ./duel { Duel, Turn }
import ./fish { Fish, Move, Stroke, all_moves }
import ./game { Game }
import ./grid { Cell, width }
import ./pool { Pool }
import ./ripples { Feeling, Strength }
import ./seeds { Seed }
import ./senses { Report, Sighting, Surroundings }

// The cell with a name such as "C4".
pub fn at(name: Str) -> Cell { Int(name[1] - '1') * width + Int(name[0] - 'A') }

// Open water, apart from the named cells.
pub fn pool_with_rocks(names: Str) -> Pool {
  var pool = Pool {}
  for name in names.words() { pool.is_water[at(name)] = false }
  pool
}

// A breadth-first search that shares no code with the game. Unreachable cells are left out.
pub fn plain_distances(pool: Pool, from: Int) -> Map<Int, Int> {
  var distances = Map.of_pairs([(from, 0)]), queue: List<Int> = [from], done = 0
  while done < queue.size {
    cell = queue[done]
    done += 1
    for (dx, dy) in [(0, -1), (0, 1), (-1, 0), (1, 0)] {
      (x, y) = (cell % 15 + dx, cell / 15 + dy)
      next = y * 15 + x
      if 0 <= x < 15 and 0 <= y < 9 and pool.is_water[next] and not distances.has(next) {
        distances[next] = distances[cell] + 1
        queue.push(next)
      }
    }
  }

  distances
}

// The side from which a ripple with these distances is felt in a cell, as (dx, dy).
pub fn model_side(distances: Map<Int, Int>, cell: Int) -> (Int, Int) {
  var dx = 0, dy = 0
  for step in [1, -1] {
    if 0 <= cell % 15 + step < 15 and distances.get(cell + step) == distances[cell] - 1 {
      dx = step
    }

    if distances.get(cell + 15 * step) == distances[cell] - 1 { dy = step }
  }

  (dx, dy)
}

pub fn model_strength(stroke: Stroke, distance: Int) -> Strength {
  Strength.all[max((if stroke is :hard { 5 } else { 3 }) - distance.ceil_div(3), 0)]
}

pub fn duel_between(player: Fish, computer: Fish, rocks: Str = "") -> Duel {
  Duel(Cave { pool: pool_with_rocks(rocks), player, computer })
}

// The report of a fish that has kept still, and so has felt neither water nor rock.
pub fn still_report(
  fish: Fish,
  take feelings: List<Feeling> = [],
  other: Sighting? = none,
) -> Report {
  surroundings = Surroundings { water: [], rock: [], other }
  Report { move: :still, fish, obstacle: none, feelings, surroundings }
}

// The player's moves in a short duel.
pub type Moves = List<Move> where it.size <= 8

// A few moves that the player makes over and over.
pub type Routine = List<Move> where 1 <= it.size <= 4

// The moves for words such as "ee w g".
pub fn typed(words: Str) -> List<Move> {
  words.words().map(word => {
    some(:move(move)) = commands.parse(word) else panic("that's a move")
    move
  })
}

pub fn random_move(edit rng: random.Rng) -> Move { all_moves[rng.below(all_moves.size)] }

// The game after the player has made these moves, or as many as come before a tag.
pub fn played(take game: Game, moves: [Move]) -> Game {
  for move in moves {
    if game.ending() is none { _ = game.play(move) }
  }

  game
}

// The turns of a duel in which both fish swim at random.
pub fn random_turns(cave: Cave, seed: Seed, most: Int) -> List<Turn> {
  var duel = Duel(cave), rng = random.new(seed), turns = List<Turn>()
  while turns.size < most and turns.last()?.ending is none {
    turns.push(duel.play(random_move(edit rng), random_move(edit rng)))
  }

  turns
}

// The two characters that a picture has for a cell. `left` is the column where the picture begins.
pub fn tile_in(picture: [Text], cell: Int, left: Int = 0) -> Text {
  (line, start) = (picture[2 + cell / 15].char_list(), left + 3 + 2 * (cell % 15))
  "{line[start]}{line[start + 1]}"
}
