// Why flooding the pool finds the shortest paths, and shows that its water is all connected.
part of pool

// The distances are right as far as this radius, and nothing beyond it is marked.
spec fn is_flooded(distances: Distances, pool: Pool, from: Cell, radius: Int) -> Bool {
  every cell: Cell {
    match distances[cell] {
      some(steps) => steps <= radius and is_shortest(pool, from, cell, steps)
      none => not has_path(pool, from, cell, radius)
    }
  }
}

spec fn has_new_ring(before: Distances, after: Distances, pool: Pool, radius: Size) -> Bool {
  every cell in 0..cell_count {
    if pool.is_water[cell] and before[cell] is none and touches_ring(before, cell, radius) {
      after[cell] is some(steps) and steps == radius + 1
    } else {
      after[cell] == before[cell]
    }
  }
}

proof fn starts_in_water(pool: Pool, from: Cell, to: Cell, steps: Int) {
  about has_path(pool, from, to, steps)
  claim if has_path(pool, from, to, steps) { pool.is_water[from] }

  decreases steps

  if steps > 0 {
    prove every before: Cell {
      if has_path(pool, from, before, steps - 1) { pool.is_water[from] }
    } by {
      starts_in_water(pool, from, before, steps - 1)
    }
  }
}

proof fn more_steps_suffice(pool: Pool, from: Cell, to: Cell, steps: Int, more: Int) {
  about has_path(pool, from, to, steps), has_path(pool, from, to, more)
  claim if steps <= more and has_path(pool, from, to, steps) { has_path(pool, from, to, more) }

  decreases steps

  if 0 < steps <= more {
    prove every before: Cell {
      if has_path(pool, from, before, steps - 1) { has_path(pool, from, before, more - 1) }
    } by {
      more_steps_suffice(pool, from, before, steps - 1, more - 1)
    }
  }
}

proof fn no_further(pool: Pool, from: Cell, to: Cell, radius: Size, steps: Int) {
  require every cell: Cell {
    if has_path(pool, from, cell, radius + 1) { has_path(pool, from, cell, radius) }
  }

  claim if has_path(pool, from, to, steps) { has_path(pool, from, to, radius) }
  decreases steps

  if steps > radius {
    prove every before: Cell {
      if has_path(pool, from, before, steps - 1) { has_path(pool, from, before, radius) }
    } by {
      no_further(pool, from, before, radius, steps - 1)
    }
  }
}

proof fn flood_is_over(distances: Distances, pool: Pool, from: Cell, radius: Size) {
  require is_flooded(distances, pool, from, radius), is_flooded(distances, pool, from, radius + 1)
  claim are_shortest(distances, pool, from)

  prove every cell: Cell {
    every steps: Int {
      if has_path(pool, from, cell, steps) { has_path(pool, from, cell, radius) }
    }
  } by {
    no_further(pool, from, cell, radius, steps)
  }
}

proof fn paths_join(pool: Pool, from: Cell, via: Cell, to: Cell, first: Int, second: Int) {
  require has_path(pool, from, via, first), has_path(pool, via, to, second)
  claim has_path(pool, from, to, first + second)
  decreases second

  if to != via {
    prove every before: Cell {
      if has_path(pool, via, before, second - 1) {
        has_path(pool, from, before, first + second - 1)
      }
    } by {
      paths_join(pool, from, via, before, first, second - 1)
    }
  }
}

proof fn path_reverses(pool: Pool, from: Cell, to: Cell, steps: Int) {
  require has_path(pool, from, to, steps)
  claim has_path(pool, to, from, steps)
  decreases steps

  if to != from {
    prove every side: Direction {
      if neighbor(to, side) is some(before) and has_path(pool, from, before, steps - 1) {
        has_path(pool, to, from, steps)
      }
    } by {
      if neighbor(to, side) is some(before) and has_path(pool, from, before, steps - 1) {
        path_reverses(pool, from, before, steps - 1)
        paths_join(pool, to, before, from, 1, steps - 1)
      }
    }
  }
}

pub proof fn paths_reverse(pool: Pool) {
  claim every from: Cell {
    every to: Cell {
      every steps: Int {
        if has_path(pool, from, to, steps) { has_path(pool, to, from, steps) }
      }
    }
  } by {
    path_reverses(pool, from, to, steps)
  }
}

// If one flood reaches all the water, any two cells are joined by way of where it began.
pub proof fn paths_meet(pool: Pool, hub: Cell, distances: Distances) {
  require are_shortest(distances, pool, hub)
  require every cell: Cell {
    if pool.is_water[cell] { distances[cell] is not none }
  }

  claim is_one_body(pool)

  prove every from: Cell {
    every to: Cell {
      if distances[from] is some(back) and distances[to] is some(out) {
        has_path(pool, from, to, back + out)
      }
    }
  } by {
    if distances[from] is some(back) and distances[to] is some(out) {
      path_reverses(pool, hub, from, back)
      paths_join(pool, from, hub, to, back, out)
    }
  }
}
