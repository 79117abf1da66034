// The pool and the starting places that a seed stands for.
import random
import ./fish { Fish }
import ./grid { Cell, Direction, cell_count, neighbor, open_distance, opposite }
import ./pool { Pool }

pub type Seed = u64

const rock_count = 24
pub const min_starting_distance = 9

// No two cells are farther apart by water than this.
pub const longest_path = 30

const longest_ridge = 4

pub data Cave { pool: Pool, player: Fish, computer: Fish }

pub fn Cave.new(seed: Seed) -> Cave {
  var rng = random.stream(seed, 0)
  var pool = rocky_pool(edit rng)
  while has_a_pocket(pool) or has_too_long_a_path(pool) { pool = rocky_pool(edit rng) }
  places = resting_places(pool)
  loop {
    player = places[rng.below(places.size)]
    computer = places[rng.below(places.size)]
    if open_distance(player.head, computer.head) >= min_starting_distance {
      return Cave { pool, player, computer }
    }
  }
}

fn rocky_pool(edit rng: random.Rng) -> Pool {
  var pool = Pool {}, rocks = 0
  while rocks < rock_count {
    var proposed = pool
    add_ridge(edit proposed, min(2 + rng.below(longest_ridge - 1), rock_count - rocks), edit rng)
    if is_good_for_a_chase(proposed) {
      pool = proposed
      rocks = pool.is_water.count(is_water => not is_water)
    }
  }

  pool
}

// Lays a line of rock, which may bend, run off the edge or cross rock that's there already.
fn add_ridge(edit pool: Pool, length: Int, edit rng: random.Rng) {
  var cell: Cell = rng.below(cell_count), direction = Direction.all[rng.below(4)]
  for _ in 0..length {
    pool.is_water[cell] = false
    if rng.below(4) == 0 { direction = Direction.all[rng.below(4)] }
    cell = neighbor(cell, direction) else return
  }
}

// All the water is connected, and each cell of it has two exits. That still allows a pocket.
fn is_good_for_a_chase(pool: Pool) -> Bool {
  for cell in 0..cell_count {
    exits = Direction.all.count(way => pool.water_beside(cell, way) is not none)
    if pool.is_water[cell] and exits < 2 { return false }
  }

  is_connected(pool)
}

// Whether a fish's head could plug the only way to some of the water, and so hide its tail there.
fn has_a_pocket(pool: Pool) -> Bool {
  for plug in 0..cell_count {
    if not is_connected(pool.with_rock_at(plug)) { return true }
  }

  false
}

fn is_connected(pool: Pool) -> Bool {
  first = pool.is_water.find(true) else return true
  distances = pool.distances_from(first)
  for cell in 0..cell_count {
    if pool.is_water[cell] and distances[cell] is none { return false }
  }

  true
}

fn has_too_long_a_path(pool: Pool) -> Bool {
  for cell in 0..cell_count {
    if pool.distances_from(cell).any(distance => distance is some(steps) and steps > longest_path) {
      return true
    }
  }

  false
}

// Every way that a fish can lie still in this pool.
pub fn resting_places(pool: Pool) -> List<Fish> {
  var places = List<Fish>()
  for head in 0..cell_count {
    for heading in Direction.all {
      if pool.is_water[head] and pool.water_beside(head, opposite(heading)) is not none {
        places.push(Fish { head, heading })
      }
    }
  }

  places
}
