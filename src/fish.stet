// How fish swim, bump and tag.
import ./grid { Cell, Direction, neighbor, opposite }
import ./pool { Pool }

// How many turns a fish can still glide for.
pub type Momentum = Int where 0 <= it <= 2

// A fish is two cells long. Its tail is in the cell that its head last left.
pub data Fish { head: Cell, heading: Direction, momentum: Momentum = 0 }
  where neighbor(head, opposite(heading)) is not none

pub fn Fish.tail(self) -> Cell {
  neighbor(@head, opposite(@heading)) else panic("a fish's tail is in the pool")
}

pub fn Fish.is_in_water(self, pool: Pool) -> Bool {
  pool.is_water[@head] and pool.is_water[@tail()]
}

pub fn Fish.tags(self, other: Fish) -> Bool { @head == other.tail() }

pub table Stroke | cells: Size | momentum: Momentum {
  hard           | 2           | 2
  soft           | 1           | 1
}

pub type Move = stroke(Stroke, Direction) | glide | still

pub const all_moves: List<Move> = Stroke.all.flat_map(
  stroke => Direction.all.map(way => Move.stroke(stroke, way))
) + [:glide, :still]

pub type Obstacle = rock | fish

// A fish partway through its move.
pub data Swimmer { fish: Fish, direction: Direction, cells_left: Size, obstacle: Obstacle? = none }

pub fn Fish.begin(self, move: Move) -> Swimmer {
  (direction, cells_left, momentum) = match move {
    :stroke(stroke, way) => (way, Int(stroke.cells), Int(stroke.momentum))
    :glide if @momentum > 0 => (@heading, 1, @momentum - 1)
    :glide | :still => (@heading, 0, 0)
  }

  Swimmer { fish: Fish { ..self, momentum }, direction, cells_left }
}

// Where its head will be after this beat, if the other fish isn't in the way.
fn Swimmer.target(self, pool: Pool) -> Cell {
  if @cells_left == 0 { return @fish.head }
  pool.water_beside(@fish.head, @direction) else @fish.head
}

pub fn Swimmer.stopped_by(self, obstacle: Obstacle) -> Swimmer {
  Swimmer { ..self, fish: Fish { ..@fish, momentum: 0 }, cells_left: 0, obstacle }
}

// One beat of swimming, with no other fish near.
pub fn Swimmer.advanced(self, pool: Pool) -> Swimmer {
  if @cells_left == 0 { return self }
  head = pool.water_beside(@fish.head, @direction) else return @stopped_by(:rock)
  Swimmer { ..self, fish: Fish { ..@fish, head, heading: @direction }, cells_left: @cells_left - 1 }
}

// Two heads can't share a cell, or pass through each other.
fn collide(pool: Pool, one: Swimmer, other: Swimmer) -> Bool {
  one.target(pool) == other.target(pool)
    or (one.target(pool) == other.fish.head and other.target(pool) == one.fish.head)
}

// The fish is where it was, or has moved one cell and left its tail where its head had been.
pub spec fn is_one_beat_on(before: Fish, after: Fish) -> Bool {
  (after.head == before.head and after.heading == before.heading)
    or (neighbor(before.head, after.heading) == after.head and after.tail() == before.head)
}

// One beat of swimming for both fish at once.
pub fn swim_beat(pool: Pool, one: Swimmer, other: Swimmer) -> (Swimmer, Swimmer) {
  // No fish jumps, enters rock or ends up with its head in the same cell as the other's.
  claim is_one_beat_on(one.fish, result.0.fish) and is_one_beat_on(other.fish, result.1.fish)
  claim if one.fish.is_in_water(pool) { result.0.fish.is_in_water(pool) }
  claim if other.fish.is_in_water(pool) { result.1.fish.is_in_water(pool) }
  claim if one.fish.head != other.fish.head { result.0.fish.head != result.1.fish.head }

  if collide(pool, one, other) { return (one.stopped_by(:fish), other.stopped_by(:fish)) }
  (one.advanced(pool), other.advanced(pool))
}

// Neither fish has an advantage from being the first.
pub proof fn swimming_is_fair(pool: Pool, one: Swimmer, other: Swimmer) {
  claim swim_beat(pool, one, other).0 == swim_beat(pool, other, one).1
}
