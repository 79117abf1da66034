import ./helpers { at, pool_with_rocks }

test "in open water, a path's length is its columns plus its rows" {
  distances = Pool {}.distances_from(at("A1"))
  expect distances[at("A1")] == 0
  expect distances[at("O1")] == 14
  expect distances[at("A2")] == 1
  expect distances[at("O9")] == 22
}

test "a path goes around rock" {
  distances = pool_with_rocks("C1 C2 C3").distances_from(at("B1"))
  expect distances[at("C1")] is none
  expect distances[at("D1")] == 8
}

test "no path slips between rocks that touch at a corner" {
  distances = pool_with_rocks("B1 A2").distances_from(at("A1"))
  expect distances.count(distance => distance is not none) == 1
}
