import ./cave { Cave }
import ./grid { cell_name }
import ./helpers { at, pool_with_rocks }
import ./seeds { Seed }

// The beat on which a fish that keeps still feels one stroke, and what it feels.
fn wait_for(pool: Pool, stroke: Stroke, origin: Str, listener: Str) -> (Int, Bearing, Strength)? {
  var inbound = Inbound(pool, at(listener))
  inbound.add(at(origin), stroke)
  for beat in 1..=135 {
    if inbound.spread(at(listener)) is [arrival] {
      return (beat, arrival.feeling().from, arrival.feeling().strength)
    }
  }

  none
}

test "in open water, a ripple comes from the side of the stroke" {
  expect wait_for(Pool {}, :hard, "H2", "H5") == (3, :north, :violent)
  expect wait_for(Pool {}, :hard, "K4", "H5") == (4, :north_east, :strong)
  expect wait_for(Pool {}, :hard, "O5", "H5") == (7, :east, :clear)
  expect wait_for(Pool {}, :hard, "O9", "H5") == (11, :south_east, :weak)
  expect wait_for(Pool {}, :soft, "H6", "H5") == (1, :south, :clear)
  expect wait_for(Pool {}, :soft, "E8", "H5") == (6, :south_west, :weak)
  expect wait_for(Pool {}, :soft, "A5", "H5") == (7, :west, :faint)
  expect wait_for(Pool {}, :hard, "A1", "O9") == (22, :north_west, :faint)
}

test "a ripple that goes around rock is later, weaker and from the side of the gap" {
  expect wait_for(pool_with_rocks("C1 C2 C3"), :hard, "B1", "D1") == (8, :south, :clear)
}

test "a ripple that comes round both sides of a rock is felt from the north or the west" {
  expect wait_for(pool_with_rocks("C5"), :soft, "B5", "D5") == (4, :north, :weak)
  expect wait_for(pool_with_rocks("C5"), :soft, "C4", "C6") == (4, :west, :weak)
}

test "no ripple gets through a wall" {
  expect wait_for(pool_with_rocks("B1 A2"), :hard, "A1", "B2") is none
}

test "a fish that swims at a ripple can't slip through it" {
  var inbound = Inbound(Pool {}, at("C1"))
  inbound.add(at("A1"), :soft)
  expect inbound.spread(at("B1")).map(arrival => arrival.at) == [at("B1")]
  expect inbound.ripples.is_empty()
}

fn origins_of(rocks: Str, listener: Str, from: Bearing, felt: Strength) -> Text {
  feeling = Feeling { at: at(listener), from, strength: felt }
  feeling.origins(pool_with_rocks(rocks), cell_count).map(cell_name).join(" ")
}

test origins_of {
  "", "A5", :east, :clear         => "B5 C5 D5 H5 I5 J5"
  "", "A5", :north_east, :violent => "B3 B4 C4"
  "", "A5", :north, :faint        => ""
  "B1 A2", "C1", :west, :violent  => ""
  "C5", "D5", :north, :strong     => "B1 C1 D1 A2 B2 C2 A3 B3 A4 A5 B5"
  "C5", "D5", :south, :strong     => "A6 A7 B7 A8 B8 C8 B9 C9 D9"
}

test "a ripple's origins are just the cells from which a real one is felt that way" (seed: Seed) {
  cave = Cave(seed)
  listener = cave.player.head
  var sources = Map<(Bearing, Strength), List<Cell>>()
  for origin, is_water in cave.pool.is_water {
    if not is_water or origin == listener { continue }
    for stroke in Stroke.all {
      (_, from, felt) = wait_for(cave.pool, stroke, cell_name(origin), cell_name(listener))
        else panic("a cave's water is connected")
      sources.get_or_insert((from, felt), []).push_unique(origin)
    }
  }

  for from in Bearing.all {
    for felt in Strength.all {
      feeling = Feeling { at: listener, from, strength: felt }
      expect feeling.origins(cave.pool, cell_count) == (sources.get((from, felt)) else [])
    }
  }
}
