import ./helpers { plain_distances, pool_with_rocks }

test "a seed always gives the same cave, and the next seed another" (seed: u32) {
  expect Cave(seed) == Cave(seed)
  expect Cave(seed).pool != Cave(u64(seed) + 1).pool
}

test "the fish start apart, at rest, and can reach all the water" (seed: Seed) {
  Cave { pool, player, computer } = Cave(seed)
  expect player.is_in_water(pool) and computer.is_in_water(pool)
  expect player.momentum == 0 and computer.momentum == 0

  distances = plain_distances(pool, player.head)
  expect distances.size == 135 - 24
  expect distances[computer.head] >= 9
}

test "there are no dead ends" (seed: Seed) {
  places = resting_places(Cave(seed).pool)
  expect places.all(place => places.count(other => other.head == place.head) >= 2)
}

test "no ripple has more than 30 cells to go" (seed: Seed) {
  pool = Cave(seed).pool
  for cell, is_water in pool.is_water {
    if is_water {
      expect plain_distances(pool, cell).all((_, steps) => steps <= 30)
    }
  }
}

test "a winding pool has too long a path" {
  expect has_too_long_a_path(
    pool_with_rocks("C1 C2 C3 C4 C5 C6 C7 C8 F2 F3 F4 F5 F6 F7 F8 F9 I1 I2 I3 I4 I5 I6 I7 I8")
  )
}
