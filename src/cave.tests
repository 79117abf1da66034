import ./helpers { plain_distances }

test "a seed always gives the same cave, and the next seed another" (seed: u32) {
  expect Cave(seed) == Cave(seed)
  expect Cave(seed).pool != Cave(u64(seed) + 1).pool
}

test "the fish start apart, at rest, and can reach all the water" (seed: Seed) {
  Cave { pool, player, computer } = Cave(seed)
  expect player.is_in_water(pool) and computer.is_in_water(pool)
  expect player.momentum == 0 and computer.momentum == 0

  distances = plain_distances(pool, player.head)
  expect distances.size == 135 - 24
  expect distances[computer.head] >= 9
}

test "there are no dead ends" (seed: Seed) {
  places = resting_places(Cave(seed).pool)
  expect places.all(place => places.count(other => other.head == place.head) >= 2)
}
