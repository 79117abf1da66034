// Rock and water, and the shortest ways through the water.
import ./grid { Cell, Direction, cell_count, neighbor, opposite }

part proofs/pool

pub data Pool { is_water: [Bool; cell_count] = [true; cell_count] }

// The next cell in this direction, unless rock or the edge of the pool is in the way.
pub fn Pool.water_beside(self, cell: Cell, direction: Direction) -> Cell? {
  next = try neighbor(cell, direction)
  if @is_water[next] { next } else { none }
}

pub fn Pool.with_rock_at(self, cell: Cell) -> Pool {
  claim every other: Cell {
    result.is_water[other] == (@is_water[other] and other != cell)
  }

  var pool = self
  pool.is_water[cell] = false
  pool
}

// There's a path of at most this many steps, on which every cell is water. The rules about ripples
// and senses are stated in these terms.
pub spec fn has_path(pool: Pool, from: Cell, to: Cell, steps: Int) -> Bool {
  decreases steps

  if steps < 0 or not pool.is_water[to] { return false }
  if to == from { return true }
  steps > 0 and any side: Direction {
    neighbor(to, side) is some(before) and has_path(pool, from, before, steps - 1)
  }
}

// The shortest water path has exactly this many steps.
pub spec fn is_shortest(pool: Pool, from: Cell, to: Cell, steps: Int) -> Bool {
  has_path(pool, from, to, steps) and not has_path(pool, from, to, steps - 1)
}

// There's a water path between any two cells of water.
pub spec fn is_one_body(pool: Pool) -> Bool {
  every from: Cell {
    every to: Cell {
      if pool.is_water[from] and pool.is_water[to] {
        any steps: Int { has_path(pool, from, to, steps) }
      }
    }
  }
}

// For each cell, the steps in the shortest water path to it, or none if there's no such path.
pub type Distances = [Size?; cell_count]

pub spec fn are_shortest(distances: Distances, pool: Pool, from: Cell) -> Bool {
  every cell: Cell {
    every steps: Int {
      has_path(pool, from, cell, steps) == (distances[cell] is some(least) and least <= steps)
    }
  }
}

// Floods the pool from one cell, a ring at a time.
pub fn Pool.distances_from(self, from: Cell) -> Distances {
  claim are_shortest(result, self, from)

  var distances: Distances = [none; cell_count]
  if not @is_water[from] { return distances }

  distances[from] = 0
  var radius: Size = 0
  loop {
    invariant is_flooded(distances, self, from, radius)

    has_grown = add_ring(self, edit distances, radius)
    if not has_grown {
      proof flood_is_over(distances, self, from, radius)
      return distances
    }

    radius += 1
  }
}

// Marks the unmarked water that touches the ring at this radius, and returns whether there was any.
fn add_ring(pool: Pool, edit distances: Distances, radius: Size) -> Bool {
  claim has_new_ring(old distances, distances, pool, radius)
  claim result or distances == old distances

  inner = copy distances
  var has_grown = false
  for cell in 0..cell_count {
    if pool.is_water[cell] and inner[cell] is none and touches_ring(inner, cell, radius) {
      distances[cell] = radius + 1
      has_grown = true
    }
  }

  has_grown
}

fn touches_ring(distances: Distances, cell: Cell, radius: Size) -> Bool {
  Direction.all.any(side => neighbor(cell, side) is some(next) and distances[next] == radius)
}
