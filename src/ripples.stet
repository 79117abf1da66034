// How a stroke's ripple spreads, and what the other fish feels of it.
import ./fish { Stroke }
import ./grid { Cell, Direction, cell_count, neighbor }
import ./pool { Distances, Pool, are_shortest, has_path, is_shortest, paths_reverse }

// A ripple spreads one cell in each beat.
pub const beats_per_turn = 3

pub type Strength = faint | weak | clear | strong | violent

// A ripple weakens by one grade for each turn that it travels, until it's faint.
pub table strength(stroke: Stroke, distance: Size) -> Strength {
  :hard | 0..=3   => :violent
  :hard | 4..=6   => :strong
  :hard | 7..=9   => :clear
  :hard | 10..=12 => :weak
  :soft | 0..=3   => :clear
  :soft | 4..=6   => :weak
  _     | _       => :faint
}

pub table Bearing | dx: Int | dy: Int | text: Str {
  north           | 0       | -1      | "north"
  north_east      | 1       | -1      | "north-east"
  east            | 1       | 0       | "east"
  south_east      | 1       | 1       | "south-east"
  south           | 0       | 1       | "south"
  south_west      | -1      | 1       | "south-west"
  west            | -1      | 0       | "west"
  north_west      | -1      | -1      | "north-west"
}

// Where a ripple is felt from, given the sides on which it enters a cell. If it comes round a rock
// on two opposite sides at once, the north or the west wins.
fn bearing(enters_on: fn(Direction) -> Bool) -> Bearing? {
  dx = if enters_on(:west) { -1 } else if enters_on(:east) { 1 } else { 0 }
  dy = if enters_on(:north) { -1 } else if enters_on(:south) { 1 } else { 0 }
  Bearing.all.first_where(point => point.dx == dx and point.dy == dy)
}

fn enters(distances: Distances, cell: Cell, side: Direction) -> Bool {
  neighbor(cell, side) is some(before)
    and distances[before] is some(nearer)
    and distances[cell] == nearer + 1
}

// All that a fish learns from a ripple. `at` is where its own head was.
pub data Feeling { at: Cell, from: Bearing, strength: Strength }

// Its age is in beats.
pub data Ripple { origin: Cell, stroke: Stroke, age: Size, distances: Distances }

pub fn Ripple.is_at(self, cell: Cell) -> Bool { @distances[cell] == @age }

pub data Arrival { ripple: Ripple, at: Cell }

pub fn Arrival.feeling(self) -> Feeling {
  claim result.at == @at

  from = bearing(side => enters(@ripple.distances, @at, side))
    else panic("an arriving ripple comes from some side")
  Feeling { at: @at, from, strength: strength(@ripple.stroke, @ripple.age) }
}

// The ripples that are on their way to one fish, oldest first. `listener` is that fish's head.
pub type Inbound {
  pub readonly pool: Pool,
  pub readonly listener: Cell,
  pub readonly ripples: List<Ripple>,
}
  claim @pool.is_water[@listener]
  claim every ripple in @ripples { are_shortest(ripple.distances, @pool, ripple.origin) }

  // No ripple is late: none that's still on its way has had the time to reach the fish.
  claim every ripple in @ripples { not has_path(@pool, ripple.origin, @listener, ripple.age) }

pub fn Inbound.new(pool: Pool, listener: Cell) -> Inbound {
  proved require pool.is_water[listener]

  Inbound { pool, listener, ripples: [] }
}

pub fn Inbound.add(edit self, origin: Cell, stroke: Stroke) {
  proved require origin != @listener
  claim @ripples
    == old @ripples + [Ripple { origin, stroke, age: 0, distances: @pool.distances_from(origin) }]

  @ripples.push(Ripple { origin, stroke, age: 0, distances: @pool.distances_from(origin) })
}

// What's arrived and what remains are the ripples that there were before, each a beat older.
pub spec fn are_a_beat_older(before: [Ripple], arrivals: [Arrival], remaining: [Ripple]) -> Bool {
  (every arrival in arrivals {
    any ripple in before { is_a_beat_older(arrival.ripple, ripple) }
  })
    and (every later in remaining {
      any ripple in before { is_a_beat_older(later, ripple) }
    })
    and every ripple in before {
      (any arrival in arrivals { is_a_beat_older(arrival.ripple, ripple) })
        or any later in remaining { is_a_beat_older(later, ripple) }
    }
}

spec fn is_a_beat_older(later: Ripple, ripple: Ripple) -> Bool {
  later.origin == ripple.origin and later.stroke == ripple.stroke and later.age == ripple.age + 1
}

// One beat: each ripple spreads by a cell, and then the fish's head moves to `next`, which may be
// where it is. It can meet a ripple in either cell, so it can't swim through one without feeling
// it.
pub fn Inbound.spread(edit self, next: Cell) -> List<Arrival> {
  proved require next == @listener
    or any way: Direction { @pool.water_beside(@listener, way) == next }

  // A ripple arrives where the fish is, at the age of its shortest water path to there.
  claim every arrival in result {
    is_shortest(@pool, arrival.ripple.origin, arrival.at, arrival.ripple.age)
      and (arrival.at == old @listener or arrival.at == next)
  }

  // Each ripple is a beat older, and has either arrived or is still on its way.
  claim is_permutation(result.map(arrival => arrival.ripple) + @ripples, (old @ripples).map(older))
  claim are_a_beat_older(old @ripples, result, @ripples)
  claim @listener == next

  var arrivals = List<Arrival>(), remaining = List<Ripple>()
  for at, waiting in @ripples {
    invariant is_permutation(
      arrivals.map(arrival => arrival.ripple) + remaining,
      @ripples[..at].map(older),
    )
    invariant are_a_beat_older(@ripples[..at], arrivals, remaining)

    ripple = older(waiting)
    if ripple.is_at(@listener) {
      arrivals.push(Arrival { ripple, at: @listener })
    } else if ripple.is_at(next) {
      arrivals.push(Arrival { ripple, at: next })
    } else {
      remaining.push(ripple)
    }
  }

  (@ripples, @listener) = (remaining, next)
  arrivals
}

// The cells that one of these ripples has just reached.
pub fn Inbound.crests(self) -> List<Cell> {
  claim every cell: Cell {
    result.has(cell)
      == any ripple in @ripples { is_shortest(@pool, ripple.origin, cell, ripple.age) }
  }

  var cells = List<Cell>()
  for cell in 0..cell_count {
    if @ripples.any(ripple => ripple.is_at(cell)) { cells.push(cell) }
  }

  cells
}

fn older(ripple: Ripple) -> Ripple { Ripple { ..ripple, age: ripple.age + 1 } }

// For each cell, the side on which a ripple from there would be felt at `listener`.
pub fn bearings_at(pool: Pool, listener: Cell, distances: Distances) -> List<Bearing?> {
  proved require are_shortest(distances, pool, listener)
  claim result.size == cell_count
  claim every origin: Cell {
    if distances[origin] is some(steps) {
      result[origin] == bearing_of_paths(pool, origin, listener, steps)
    }
  }

  proof paths_reverse(pool)
  from_side = Direction.all.map(side => {
    pool.water_beside(listener, side).map(beside => pool.distances_from(beside))
  })

  prove every origin: Cell {
    every side: Direction {
      if distances[origin] is some(steps) {
        (from_side[Int(side)] is some(nearer)
            and nearer[origin] is some(fewer)
            and steps == fewer + 1)
          == (neighbor(listener, side) is some(before)
            and has_path(pool, origin, before, steps - 1))
      }
    }
  }

  List.filled_by(cell_count, origin => bearing(side => {
    from_side[Int(side)] is some(nearer)
      and nearer[origin] is some(steps)
      and distances[origin] == steps + 1
  }))
}

// A soft or a hard stroke at `origin` sends a ripple whose shortest water paths reach the cell
// where this one was felt, with its strength and from its side, in no more than `farthest` steps.
pub spec fn may_have_begun_at(pool: Pool, origin: Cell, felt: Feeling, farthest: Int) -> Bool {
  any steps: Size {
    is_shortest(pool, origin, felt.at, steps)
      and steps <= farthest
      and (strength(:soft, steps) == felt.strength or strength(:hard, steps) == felt.strength)
      and bearing_of_paths(pool, origin, felt.at, steps) == felt.from
  }
}

spec fn bearing_of_paths(pool: Pool, from: Cell, to: Cell, steps: Int) -> Bearing? {
  bearing(side => neighbor(to, side) is some(before) and has_path(pool, from, before, steps - 1))
}

// The cells, up to `farthest` off by water, from which a soft or a hard stroke would be felt like
// this, in this pool.
pub fn Feeling.origins(self, pool: Pool, farthest: Int) -> List<Cell> {
  claim every cell: Cell {
    result.has(cell) == may_have_begun_at(pool, cell, self, farthest)
  }

  // Paths are as long either way, so there's no need to flood the pool from each origin.
  proof paths_reverse(pool)
  distances = pool.distances_from(@at)
  bearings = bearings_at(pool, @at, distances)
  var cells = List<Cell>()
  for origin in 0..cell_count {
    invariant every done: Cell {
      cells.has(done) == (done < origin and may_have_begun_at(pool, done, self, farthest))
    }

    is_in_range = distances[origin] is some(distance)
      and distance <= farthest
      and Stroke.all.any(stroke => strength(stroke, distance) == @strength)
    if is_in_range and bearings[origin] == @from { cells.push(origin) }
  }

  cells
}

// In the pool that a ripple really crossed, the cell where it began is never ruled out.
pub proof fn true_origin_is_found(pool: Pool, arrival: Arrival, farthest: Int) {
  require are_shortest(arrival.ripple.distances, pool, arrival.ripple.origin)
  require arrival.ripple.is_at(arrival.at), arrival.ripple.age <= farthest
  claim if arrival.feeling() returns felt {
    may_have_begun_at(pool, arrival.ripple.origin, felt, farthest)
  }

  Ripple { origin, age, distances, .. } = arrival.ripple
  prove is_shortest(pool, origin, arrival.at, age)
}
