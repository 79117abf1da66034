import ./grid { cell_name }
import ./helpers { at, pool_with_rocks }

const far_fish = Fish { head: at("O9"), heading: :east }

fn names(cells: [Cell]) -> Text { cells.map(cell_name).join(" ") }

test "a fish feels the near side of rock, and nothing behind it" {
  felt = feel_around(pool_with_rocks("B1 B2 C1"), at("A1"), 3, far_fish, false)
  expect names(felt.water) == "A1 A2 A3 B3 A4"
  expect names(felt.rock) == "B1 B2"
  expect felt.other is none
}

test "the other fish is felt by either end, but not through rock" {
  other = Fish { head: at("D1"), heading: :east, momentum: 2 }
  expect feel_around(Pool {}, at("A1"), 2, other, false).other
    == Sighting { head: at("D1"), tail: at("C1") }
  expect feel_around(pool_with_rocks("B1"), at("A1"), 3, other, false).other is none
}

test "a fish that doesn't swim feels nothing around it, unless it's bumped" {
  range = reach(each(Move.still, Move.glide), has_momentum: false)
  other = Fish { head: at("B1"), heading: :west }
  pool = pool_with_rocks("A2")
  expect feel_around(pool, at("A1"), range, other, false)
    == Surroundings { water: [], rock: [], other: none }
  expect feel_around(pool, at("A1"), range, other, true).other is not none
}

test "a chart keeps what was felt in earlier turns" {
  pool = pool_with_rocks("A3 H1")
  var chart = Chart(Fish { head: at("B1"), heading: :east })
  for head in [at("A2"), at("G1")] {
    surroundings = feel_around(pool, head, 2, far_fish, false)
    fish = Fish { head, heading: :west }
    chart.learn(Report { move: :glide, fish, obstacle: none, feelings: [], surroundings })
  }

  expect chart.terrain[at("A3")] == :rock and chart.terrain[at("H1")] == :rock
  expect chart.terrain[at("C2")] == :water and chart.terrain[at("I1")] == :unknown
}
