import ./helpers { at, pool_with_rocks }

fn after(fish: Fish, moves: [Move], pool: Pool = Pool {}) -> Swimmer {
  var swimmer = fish.begin(:still)
  for move in moves {
    swimmer = swimmer.fish.begin(move).advanced(pool).advanced(pool)
  }

  swimmer
}

const start = Fish { head: at("C5"), heading: :east }

test "a hard stroke goes two cells, and carries the fish through two glides" {
  hard = Move.stroke(:hard, :east)
  expect after(start, [hard]).fish.head == at("E5")
  expect after(start, [hard, :glide, :glide]).fish.head == at("G5")
  expect after(start, [hard, :glide, :glide, :glide]).fish.head == at("G5")
}

test "a soft stroke goes one cell, and carries the fish through one glide" {
  soft = Move.stroke(:soft, :north)
  expect after(start, [soft]).fish.head == at("C4")
  expect after(start, [soft]).fish.tail() == at("C5")
  expect after(start, [soft, :glide, :glide]).fish.head == at("C3")
}

test "keeping still ends a glide" {
  expect after(start, [:stroke(:hard, :east), :still, :glide]).fish.head == at("E5")
}

test "rock and the edge of the pool stop a fish dead" {
  blocked = after(start, [:stroke(:hard, :east)], pool_with_rocks("E5"))
  expect blocked.fish == Fish { head: at("D5"), heading: :east, momentum: 0 }
  expect blocked.obstacle == :rock
  expect after(start, [:stroke(:hard, :west), :glide]).obstacle == :rock
}

test "fish that meet head on both stop" {
  other = Fish { head: at(each("D5", "E5")), heading: :west }
  (one, two) =
    swim_beat(Pool {}, start.begin(:stroke(:hard, :east)), other.begin(:stroke(:soft, :west)))
  expect one.fish == start and two.fish == other
  expect one.obstacle == :fish and two.obstacle == :fish
}

test "swimming at a head catches the tail only if that fish moves on" {
  prey = Fish { head: at("D5"), heading: :north }
  lunge = start.begin(:stroke(:soft, :east))
  (hunter, fled) = swim_beat(Pool {}, lunge, prey.begin(:stroke(:soft, :north)))
  expect hunter.fish.tags(fled.fish) and not fled.fish.tags(hunter.fish)

  (bumped, stayed) = swim_beat(Pool {}, lunge, prey.begin(:still))
  expect bumped.obstacle == :fish and not bumped.fish.tags(stayed.fish)
}
