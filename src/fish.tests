import ./helpers { at, pool_with_rocks }

fn after(fish: Fish, moves: [Move], pool: Pool = Pool {}) -> Swimmer {
  var swimmer = fish.begin(:still)
  for move in moves {
    swimmer = swimmer.fish.begin(move).advanced(pool).advanced(pool)
  }

  swimmer
}

const start = Fish { head: at("C5"), heading: :east }

test "a hard stroke goes two cells, and carries the fish through two glides" {
  hard = Move.stroke(:hard, :east)
  expect after(start, [hard]).fish.head == at("E5")
  expect after(start, [hard, :glide, :glide]).fish.head == at("G5")
  expect after(start, [hard, :glide, :glide, :glide]).fish.head == at("G5")
}

test "a soft stroke goes one cell, and carries the fish through one glide" {
  soft = Move.stroke(:soft, :north)
  expect after(start, [soft]).fish.head == at("C4")
  expect after(start, [soft]).fish.tail() == at("C5")
  expect after(start, [soft, :glide, :glide]).fish.head == at("C3")
}

test "keeping still ends a glide" {
  expect after(start, [:stroke(:hard, :east), :still, :glide]).fish.head == at("E5")
}

test "rock and the edge of the pool stop a fish dead" {
  blocked = after(start, [:stroke(:hard, :east)], pool_with_rocks("E5"))
  expect blocked.fish == Fish { head: at("D5"), heading: :east, momentum: 0 }
  expect blocked.obstacle == :rock
  expect after(start, [:stroke(:hard, :west), :glide]).obstacle == :rock
}

test "fish that meet head on both stop" {
  other = Fish { head: at(each("D5", "E5")), heading: :west }
  (one, two) =
    swim_beat(Pool {}, start.begin(:stroke(:hard, :east)), other.begin(:stroke(:soft, :west)))
  expect one.fish == start and two.fish == other
  expect one.obstacle == :head and two.obstacle == :head
}

test "a fish can't be pinned by bumping its head" {
  prey = Fish { head: at("D5"), heading: :north }
  (one, other) =
    swim_beat(Pool {}, start.begin(:stroke(:soft, :east)), prey.begin(:stroke(:soft, :north)))
  expect one.obstacle == :head and one.fish == start
  expect other.obstacle is none and other.fish.head == at("D4")
  expect one.has_touched and other.has_touched
}

test "swimming at a tail tags it, whatever the other fish does" {
  prey = Fish { head: at("D4"), heading: :north }
  (one, other) = swim_beat(Pool {}, start.begin(:stroke(:soft, :east)), prey.begin(each(all_moves)))
  expect one.has_tagged() and not other.has_tagged()
}

test "two fish that swim at the same rock don't bump each other" {
  other = Fish { head: at("E5"), heading: :west }
  (one, two) = swim_beat(
    pool_with_rocks("D5"),
    start.begin(:stroke(:soft, :east)),
    other.begin(:stroke(:soft, :west)),
  )
  expect one.obstacle == :rock and two.obstacle == :rock
}
