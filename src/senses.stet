// What a fish learns in a turn. The screen and the computer are given nothing else.
import ./fish { Fish, Move, Obstacle }
import ./grid { Cell, Direction, cell_count, neighbor }
import ./pool { Distances, Pool, has_path }
import ./ripples { Feeling }

// How far through the water a fish feels at the end of its move, given the momentum that it had.
// A hard stroke churns the water too much to feel far.
pub table reach(move: Move, has_momentum: Bool) -> Size {
  :stroke(:hard, _) | _     => 1
  :stroke(:soft, _) | _     => 2
  :glide            | true  => 2
  :glide            | false => 0
  :still            | _     => 0
}

// Where the other fish lies. Its momentum can't be felt.
pub data Sighting { head: Cell, tail: Cell }

pub fn Sighting.of_fish(fish: Fish) -> Sighting { Sighting { head: fish.head, tail: fish.tail() } }

pub data Surroundings { water: List<Cell>, rock: List<Cell>, other: Sighting? }

pub data Report {
  move: Move,
  fish: Fish,
  obstacle: Obstacle?,
  feelings: List<Feeling>,
  surroundings: Surroundings,
}

spec fn is_in_reach(pool: Pool, head: Cell, cell: Cell, range: Int) -> Bool {
  range > 0 and has_path(pool, head, cell, range)
}

spec fn is_rock_in_reach(pool: Pool, head: Cell, cell: Cell, range: Int) -> Bool {
  not pool.is_water[cell] and any side: Direction {
    neighbor(cell, side) is some(face) and has_path(pool, head, face, range - 1)
  }
}

// A fish feels just the water that's in reach and the rock at that water's side, and so nothing
// behind rock.
pub spec fn has_terrain_in_reach(felt: Surroundings, pool: Pool, head: Cell, range: Int) -> Bool {
  every cell: Cell {
    felt.water.has(cell) == is_in_reach(pool, head, cell, range)
      and felt.rock.has(cell) == is_rock_in_reach(pool, head, cell, range)
  }
}

// It feels the other fish just when they've touched, or that fish's head or tail is in reach.
pub spec fn has_fish_in_reach(
  felt: Surroundings,
  pool: Pool,
  head: Cell,
  range: Int,
  other: Fish,
  has_touched: Bool,
) -> Bool {
  is_felt = has_touched
    or is_in_reach(pool, head, other.head, range)
    or is_in_reach(pool, head, other.tail(), range)
  match felt.other {
    some(seen) => is_felt and seen.head == other.head and seen.tail == other.tail()
    none => not is_felt
  }
}

// What a fish with its head here feels. Two fish that have touched always feel each other.
pub fn feel_around(
  pool: Pool,
  head: Cell,
  range: Size,
  other: Fish,
  has_touched: Bool,
) -> Surroundings {
  claim has_terrain_in_reach(result, pool, head, range)
  claim has_fish_in_reach(result, pool, head, range, other, has_touched)

  distances = pool.distances_from(head)
  var water = List<Cell>(), rock = List<Cell>()
  for cell in 0..cell_count {
    invariant every done: Cell {
      water.has(done) == (done < cell and is_in_reach(pool, head, done, range))
    }

    invariant every done: Cell {
      rock.has(done) == (done < cell and is_rock_in_reach(pool, head, done, range))
    }

    if range > 0 and is_within(distances, cell, range) { water.push(cell) }
    if not pool.is_water[cell] and has_face_within(distances, cell, range - 1) { rock.push(cell) }
  }

  is_near = range > 0
    and (is_within(distances, other.head, range) or is_within(distances, other.tail(), range))
  Surroundings {
    water,
    rock,
    other: if has_touched or is_near { Sighting.of_fish(other) } else { none },
  }
}

fn is_within(distances: Distances, cell: Cell, range: Int) -> Bool {
  distances[cell] is some(steps) and steps <= range
}

fn has_face_within(distances: Distances, rock: Cell, range: Int) -> Bool {
  Direction.all.any(
    side => neighbor(rock, side) is some(face) and is_within(distances, face, range)
  )
}

pub type Terrain = unknown | water | rock

// What one fish remembers of the pool.
pub type Chart { pub readonly terrain: [Terrain; cell_count] = [:unknown; cell_count] }

pub const blank_chart = Chart {}

claim every cell: Cell { blank_chart.terrain[cell] == :unknown }

// As a duel starts, a chart keeps what was known, and gains just the cells where its fish lies.
pub spec fn is_carried_over(chart: Chart, known: Chart, fish: Fish) -> Bool {
  every cell: Cell {
    chart.terrain[cell]
      == if cell == fish.head or cell == fish.tail() { :water } else { known.terrain[cell] }
  }
}

pub fn Chart.new(fish: Fish, known: Chart = blank_chart) -> Chart {
  claim is_carried_over(result, known, fish)

  var chart = known
  chart.terrain[fish.head] = :water
  chart.terrain[fish.tail()] = :water
  chart
}

spec fn terrain_felt(felt: Surroundings, cell: Cell) -> Terrain? {
  if felt.other is some(other) and (cell == other.head or cell == other.tail) { return :water }
  if felt.rock.has(cell) { :rock } else if felt.water.has(cell) { :water } else { none }
}

// A chart gains just what was felt, and forgets nothing else.
pub spec fn has_learned(chart: Chart, before: Chart, report: Report) -> Bool {
  every cell: Cell {
    chart.terrain[cell] == (terrain_felt(report.surroundings, cell) else before.terrain[cell])
  }
}

pub fn Chart.learn(edit self, report: Report) {
  claim has_learned(self, old self, report)

  for cell in report.surroundings.water { @terrain[cell] = :water }
  for cell in report.surroundings.rock { @terrain[cell] = :rock }
  if report.surroundings.other is some(other) {
    @terrain[other.head] = :water
    @terrain[other.tail] = :water
  }
}

// The pool as it would be if all that hasn't been felt were water.
pub fn Chart.open_pool(self) -> Pool {
  claim every cell: Cell { result.is_water[cell] == (@terrain[cell] != :rock) }

  var pool = Pool {}
  for cell, terrain in @terrain { pool.is_water[cell] = terrain != :rock }
  pool
}
