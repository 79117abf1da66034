// The pool and the starting places that a seed stands for.
import random
import ./fish { Fish }
import ./grid { Cell, Direction, cell_count, neighbor, open_distance, opposite }
import ./pool { Pool, has_path, is_one_body, paths_meet }
import ./seeds { Seed, stream_for }

const rock_count = 24
pub const min_starting_distance = 9

// No two cells are farther apart by water than this.
pub const longest_path = 30

const longest_ridge = 4

pub data Cave { pool: Pool, player: Fish, computer: Fish }

// The fish start in water, at rest and well apart.
pub spec fn is_a_fair_start(cave: Cave) -> Bool {
  cave.player.is_in_water(cave.pool)
    and cave.computer.is_in_water(cave.pool)
    and cave.player.momentum == 0
    and cave.computer.momentum == 0
    and open_distance(cave.player.head, cave.computer.head) >= 9
    and cave.player.is_clear_of(cave.computer)
}

pub fn Cave.new(seed: Seed) -> Cave uses nothing {
  // A fish can get from any water to any other in 30 steps.
  claim every from: Cell {
    every to: Cell {
      if result.pool.is_water[from] and result.pool.is_water[to] {
        has_path(result.pool, from, to, 30)
      }
    }
  }

  // No tail can be hidden: whichever cell a head blocks, there's a way round it.
  claim every head: Cell { is_one_body(result.pool.with_rock_at(head)) }

  claim is_a_fair_start(result)

  var rng = stream_for(:cave, seed, duel_number: 1)
  var pool = rocky_pool(edit rng)
  while has_a_pocket(pool) or has_too_long_a_path(pool) { pool = rocky_pool(edit rng) }
  Cave.in_pool(pool, edit rng)
}

// The same pool, with the fish in the places that the seed gives for a later duel of a match.
pub fn Cave.for_duel(pool: Pool, seed: Seed, number: Size) -> Cave uses nothing {
  claim result.pool == pool and is_a_fair_start(result)

  var rng = stream_for(:cave, seed, number)
  Cave.in_pool(pool, edit rng)
}

// Draws a starting place for each fish.
fn Cave.in_pool(pool: Pool, edit rng: random.Rng) -> Cave {
  claim result.pool == pool and is_a_fair_start(result)

  places = resting_places(pool)
  loop {
    player = places[rng.below(places.size)]
    computer = places[rng.below(places.size)]
    if open_distance(player.head, computer.head) >= min_starting_distance {
      return Cave { pool, player, computer }
    }
  }
}

fn rocky_pool(edit rng: random.Rng) -> Pool {
  claim is_one_body(result)

  var pool = Pool {}, rocks = 0
  while rocks < rock_count {
    invariant rocks == 0 or is_one_body(pool)

    var proposed = pool
    add_ridge(edit proposed, min(2 + rng.below(longest_ridge - 1), rock_count - rocks), edit rng)
    if is_good_for_a_chase(proposed) {
      pool = proposed
      rocks = pool.is_water.count(is_water => not is_water)
    }
  }

  pool
}

// Lays a line of rock, which may bend, run off the edge or cross rock that's there already.
fn add_ridge(edit pool: Pool, length: Int, edit rng: random.Rng) {
  var cell: Cell = rng.below(cell_count), direction = Direction.all[rng.below(4)]
  for _ in 0..length {
    pool.is_water[cell] = false
    if rng.below(4) == 0 { direction = Direction.all[rng.below(4)] }
    cell = neighbor(cell, direction) else return
  }
}

// All the water is connected, and each cell of it has two exits. That still allows a pocket.
fn is_good_for_a_chase(pool: Pool) -> Bool {
  claim if result { is_one_body(pool) }

  // `has_a_pocket` would find a dead end too, but only in a finished pool, which is then drawn
  // again. This refuses just the one ridge. So without it, seeds would give other pools than they
  // do.
  for cell in 0..cell_count {
    exits = Direction.all.count(way => pool.water_beside(cell, way) is not none)
    if pool.is_water[cell] and exits < 2 { return false }
  }

  is_connected(pool)
}

// Whether a fish's head could plug the only way to some of the water, and so hide its tail there.
fn has_a_pocket(pool: Pool) -> Bool {
  claim result or every plug: Cell { is_one_body(pool.with_rock_at(plug)) }

  for plug in 0..cell_count {
    if not is_connected(pool.with_rock_at(plug)) { return true }
  }

  false
}

fn is_connected(pool: Pool) -> Bool {
  claim if result { is_one_body(pool) }

  first = pool.is_water.find(true) else return true
  distances = pool.distances_from(first)
  for cell in 0..cell_count {
    if pool.is_water[cell] and distances[cell] is none { return false }
  }

  proof paths_meet(pool, first, distances)
  true
}

fn has_too_long_a_path(pool: Pool) -> Bool {
  claim result or every from: Cell {
    every to: Cell {
      every steps: Int {
        if has_path(pool, from, to, steps) { has_path(pool, from, to, longest_path) }
      }
    }
  }

  for cell in 0..cell_count {
    if pool.distances_from(cell).any(distance => distance is some(steps) and steps > longest_path) {
      return true
    }
  }

  false
}

// Every way that a fish can lie still in this pool.
pub fn resting_places(pool: Pool) -> List<Fish> {
  claim every fish in result { fish.is_in_water(pool) and fish.momentum == 0 }

  var places = List<Fish>()
  for head in 0..cell_count {
    for heading in Direction.all {
      if pool.is_water[head] and pool.water_beside(head, opposite(heading)) is not none {
        places.push(Fish { head, heading })
      }
    }
  }

  places
}
