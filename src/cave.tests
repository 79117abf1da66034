import ./helpers { at, plain_distances, pool_with_rocks }

test "a seed always gives the same cave, and the next seed another" (seed: u32) {
  expect Cave(seed) == Cave(seed)
  expect Cave(seed).pool != Cave(u64(seed) + 1).pool
}

// Players keep seeds to play again, so a change to how caves are drawn mustn't change this one.
test "seed 2 gives this very cave" {
  expect Cave(2) == Cave {
    pool: pool_with_rocks(
      "K1 K2 M2 N2 G3 H3 A4 C4 F4 G4 H4 C5 M5 C6 H6 M6 C7 H7 B8 C8 F8 F9 J9 K9"
    ),
    player: Fish { head: at("B2"), heading: :south },
    computer: Fish { head: at("K5"), heading: :south },
  }
}

test "the fish start apart, at rest, and can reach all the water" (seed: Seed) {
  Cave { pool, player, computer } = Cave(seed)
  expect player.is_in_water(pool) and computer.is_in_water(pool)
  expect player.momentum == 0 and computer.momentum == 0

  distances = plain_distances(pool, player.head)
  expect distances.size == 135 - 24
  expect distances[computer.head] >= 9
}

test "the places for later duels keep the rules of a start, and vary" (seed: Seed) {
  pool = Cave(seed).pool
  caves = List.filled_by(20, at => Cave.for_duel(pool, seed, at + 2))
  for cave in caves {
    expect cave.pool == pool and open_distance(cave.player.head, cave.computer.head) >= 9
    expect [cave.player, cave.computer].all(fish => fish.is_in_water(pool) and fish.momentum == 0)
  }

  expect Set.of(caves.map(cave => cave.player.head)).size > 5
  expect Set.of(caves.map(cave => cave.computer.head)).size > 5
}

test "there are no dead ends" (seed: Seed) {
  places = resting_places(Cave(seed).pool)
  expect places.all(place => places.count(other => other.head == place.head) >= 2)
}

// Whether every tail can be reached from all the water, without going through that fish's head.
fn has_no_hiding_place(pool: Pool) -> Bool {
  resting_places(pool).all(fish => {
    var blocked = pool
    blocked.is_water[fish.head] = false
    plain_distances(blocked, fish.tail()).size == 135 - 24 - 1
  })
}

test "wherever a fish lies, the other can get to its tail" (seed: Seed) {
  set_time_limit(120s)
  expect has_no_hiding_place(Cave(seed).pool)
}

test "a seed whose first pool has a pocket is given another" {
  var rng = stream_for(:cave, 110, duel_number: 1)
  expect has_a_pocket(rocky_pool(edit rng))
  expect has_no_hiding_place(Cave(110).pool)
}

test "a pocket is found, though each of its cells has two exits" {
  // A head at O8 plugs all the water to its north.
  pool = pool_with_rocks("E1 K1 L1 I2 K2 L2 G3 H3 I3 M3 I4 M4 M5 N5 L6 M6 N6 L7 M7 N7 C8 F8 G8 C9")
  expect is_good_for_a_chase(pool) and has_a_pocket(pool) and not has_no_hiding_place(pool)
}

test "no ripple has more than 30 cells to go" (seed: Seed) {
  pool = Cave(seed).pool
  for cell, is_water in pool.is_water {
    if is_water {
      expect plain_distances(pool, cell).all((_, steps) => steps <= 30)
    }
  }
}

test "a winding pool has too long a path" {
  expect has_too_long_a_path(
    pool_with_rocks("C1 C2 C3 C4 C5 C6 C7 C8 F2 F3 F4 F5 F6 F7 F8 F9 I1 I2 I3 I4 I5 I6 I7 I8")
  )
}
