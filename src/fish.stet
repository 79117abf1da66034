// How fish swim, bump and tag.
import ./grid { Cell, Direction, neighbor, opposite }
import ./pool { Pool }

pub const max_momentum = 2

// How many turns a fish can still glide for.
pub type Momentum = Int where 0 <= it <= max_momentum

// A fish is two cells long. Its tail is in the cell that its head last left.
pub data Fish { head: Cell, heading: Direction, momentum: Momentum = 0 }
  where neighbor(head, opposite(heading)) is not none

pub fn Fish.tail(self) -> Cell {
  claim neighbor(result, @heading) == @head

  neighbor(@head, opposite(@heading)) else panic("a fish's tail is in the pool")
}

pub fn Fish.is_in_water(self, pool: Pool) -> Bool {
  pool.is_water[@head] and pool.is_water[@tail()]
}

pub fn Fish.is_clear_of(self, other: Fish) -> Bool {
  [@head, @tail()].all(cell => cell != other.head and cell != other.tail())
}

pub table Stroke | cells: Size | momentum: Momentum {
  hard           | 2           | 2
  soft           | 1           | 1
}

pub type Move = stroke(Stroke, Direction) | glide | still

pub const all_moves: List<Move> = Stroke.all.flat_map(
  stroke => Direction.all.map(way => Move.stroke(stroke, way))
) + [:glide, :still]

// What can stop a fish. To meet the other's `head` is a bump, and to meet its `tail` is a tag.
pub type Obstacle = rock | head | tail

// A fish partway through its move.
pub data Swimmer {
  fish: Fish,
  direction: Direction,
  cells_left: Size,
  obstacle: Obstacle? = none,
  has_touched: Bool = false,
}

pub fn Fish.begin(self, move: Move) -> Swimmer {
  (direction, cells_left, momentum) = match move {
    :stroke(stroke, way) => (way, Int(stroke.cells), Int(stroke.momentum))
    :glide if @momentum > 0 => (@heading, 1, @momentum - 1)
    :glide | :still => (@heading, 0, 0)
  }

  Swimmer { fish: Fish { ..self, momentum }, direction, cells_left }
}

pub fn Swimmer.has_tagged(self) -> Bool { @obstacle is some(:tail) }

// The cell that it swims at in this beat, if it's moving.
pub fn Swimmer.target(self) -> Cell? {
  if @cells_left == 0 { none } else { neighbor(@fish.head, @direction) }
}

pub fn Swimmer.stopped_by(self, obstacle: Obstacle) -> Swimmer {
  Swimmer { ..self, fish: Fish { ..@fish, momentum: 0 }, cells_left: 0, obstacle }
}

// One beat of swimming, with no other fish near.
pub fn Swimmer.advanced(self, pool: Pool) -> Swimmer {
  if @cells_left == 0 { return self }
  head = pool.water_beside(@fish.head, @direction) else return @stopped_by(:rock)
  Swimmer { ..self, fish: Fish { ..@fish, head, heading: @direction }, cells_left: @cells_left - 1 }
}

// What part of the other fish it runs into in this beat. Two heads that make for one cell bump.
fn Swimmer.meets(self, pool: Pool, other: Swimmer) -> Obstacle? {
  cell = try @target()
  if cell == other.fish.tail() { return :tail }
  if cell == other.fish.head or (pool.is_water[cell] and cell == other.target()) {
    :head
  } else {
    none
  }
}

// A fish that's tagged doesn't get away, but one that's bumped swims on.
fn Swimmer.after_beat(self, pool: Pool, other: Swimmer) -> Swimmer {
  (meets, is_met) = (@meets(pool, other), other.meets(pool, self))
  next = if meets is some(part) {
    @stopped_by(part)
  } else if is_met is some(:tail) {
    self
  } else {
    @advanced(pool)
  }

  Swimmer { ..next, has_touched: @has_touched or meets is not none or is_met is not none }
}

// The fish is where it was, or has moved one cell and left its tail where its head had been.
pub spec fn is_one_beat_on(before: Fish, after: Fish) -> Bool {
  (after.head == before.head and after.heading == before.heading)
    or (neighbor(before.head, after.heading) == after.head and after.tail() == before.head)
}

// One beat of swimming for both fish at once.
pub fn swim_beat(pool: Pool, one: Swimmer, other: Swimmer) -> (Swimmer, Swimmer) {
  // No fish jumps, enters rock or comes to share a cell with the other.
  claim is_one_beat_on(one.fish, result.0.fish) and is_one_beat_on(other.fish, result.1.fish)
  claim if one.fish.is_in_water(pool) { result.0.fish.is_in_water(pool) }
  claim if other.fish.is_in_water(pool) { result.1.fish.is_in_water(pool) }
  claim if one.fish.is_clear_of(other.fish) { result.0.fish.is_clear_of(result.1.fish) }

  // A fish tags just when it swims at the cell where the other's tail is.
  claim if not one.has_tagged() { result.0.has_tagged() == (one.target() == other.fish.tail()) }

  (one.after_beat(pool, other), other.after_beat(pool, one))
}

// Neither fish has an advantage from being the first.
pub proof fn swimming_is_fair(pool: Pool, one: Swimmer, other: Swimmer) {
  claim swim_beat(pool, one, other).0 == swim_beat(pool, other, one).1
}
