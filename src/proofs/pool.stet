// Why flooding the pool finds the shortest paths.
part of pool

// The distances are right as far as this radius, and nothing beyond it is marked.
spec fn is_flooded(distances: Distances, pool: Pool, from: Cell, radius: Int) -> Bool {
  every cell: Cell {
    match distances[cell] {
      some(steps) => steps <= radius and is_shortest(pool, from, cell, steps)
      none => not has_path(pool, from, cell, radius)
    }
  }
}

spec fn has_new_ring(before: Distances, after: Distances, pool: Pool, radius: Size) -> Bool {
  every cell in 0..cell_count {
    if pool.is_water[cell] and before[cell] is none and touches_ring(before, cell, radius) {
      after[cell] is some(steps) and steps == radius + 1
    } else {
      after[cell] == before[cell]
    }
  }
}

proof fn starts_in_water(pool: Pool, from: Cell, to: Cell, steps: Int) {
  about has_path(pool, from, to, steps)
  claim if has_path(pool, from, to, steps) { pool.is_water[from] }

  decreases steps

  if steps > 0 {
    prove every before: Cell {
      if has_path(pool, from, before, steps - 1) { pool.is_water[from] }
    } by {
      starts_in_water(pool, from, before, steps - 1)
    }
  }
}

proof fn more_steps_suffice(pool: Pool, from: Cell, to: Cell, steps: Int, more: Int) {
  about has_path(pool, from, to, steps), has_path(pool, from, to, more)
  claim if steps <= more and has_path(pool, from, to, steps) { has_path(pool, from, to, more) }

  decreases steps

  if 0 < steps <= more {
    prove every before: Cell {
      if has_path(pool, from, before, steps - 1) { has_path(pool, from, before, more - 1) }
    } by {
      more_steps_suffice(pool, from, before, steps - 1, more - 1)
    }
  }
}

proof fn no_further(pool: Pool, from: Cell, to: Cell, radius: Size, steps: Int) {
  require every cell: Cell {
    if has_path(pool, from, cell, radius + 1) { has_path(pool, from, cell, radius) }
  }

  claim if has_path(pool, from, to, steps) { has_path(pool, from, to, radius) }
  decreases steps

  if steps > radius {
    prove every before: Cell {
      if has_path(pool, from, before, steps - 1) { has_path(pool, from, before, radius) }
    } by {
      no_further(pool, from, before, radius, steps - 1)
    }
  }
}

proof fn flood_is_over(distances: Distances, pool: Pool, from: Cell, radius: Size) {
  require is_flooded(distances, pool, from, radius), is_flooded(distances, pool, from, radius + 1)
  claim are_shortest(distances, pool, from)

  prove every cell: Cell {
    every steps: Int {
      if has_path(pool, from, cell, steps) { has_path(pool, from, cell, radius) }
    }
  } by {
    no_further(pool, from, cell, radius, steps)
  }
}
