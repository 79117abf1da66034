// Why a turn's reports are true to what happened in its beats.
part of duel

// How both swimmers stand after this many beats of a turn, given how they began it.
spec fn are_mid_turn(
  pool: Pool,
  starts: (Swimmer, Swimmer),
  now: (Swimmer, Swimmer),
  beats: Int,
) -> Bool {
  opaque

  is_mid_turn(pool, starts.0, now.0, starts.1, now.1, beats)
    and is_mid_turn(pool, starts.1, now.1, starts.0, now.0, beats)
}

spec fn is_mid_turn(
  pool: Pool,
  start: Swimmer,
  own: Swimmer,
  other_start: Swimmer,
  other: Swimmer,
  beats: Int,
) -> Bool {
  own.direction == start.direction
    and start.cells_left <= 2
    and (beats > 0 or own.fish.head == start.fish.head)
    and (own.cells_left == 0 or own.cells_left == start.cells_left - beats or other.has_tagged())
    and own.has_touched == (is_a_fish(own.obstacle) or is_a_fish(other.obstacle))
    and (own.obstacle is none or (own.cells_left == 0 and start.cells_left > 0))
    and faces_its_obstacle(pool, own, other_start, other)
}

spec fn faces_its_obstacle(pool: Pool, own: Swimmer, other_start: Swimmer, other: Swimmer) -> Bool {
  obstacle = own.obstacle else return true
  cell = neighbor(own.fish.head, own.direction) else return obstacle is :rock
  match obstacle {
    :rock => not pool.is_water[cell]
    :tail => cell == other.fish.tail()
    :head => pool.is_water[cell]
      and (cell == other_start.fish.head
        or (other.cells_left == 0 and lies_at_or_faces(other, cell)))
  }
}

spec fn lies_at_or_faces(swimmer: Swimmer, cell: Cell) -> Bool {
  cell == swimmer.fish.head
    or cell == swimmer.fish.tail()
    or (is_a_fish(swimmer.obstacle) and cell == neighbor(swimmer.fish.head, swimmer.direction))
}

proof fn one_more_beat(
  pool: Pool,
  starts: (Swimmer, Swimmer),
  now: (Swimmer, Swimmer),
  beats: Size,
) {
  require are_mid_turn(pool, starts, now, beats)
  require not now.0.has_tagged(), not now.1.has_tagged()
  require now.0.fish.is_in_water(pool), now.1.fish.is_in_water(pool)
  claim are_mid_turn(pool, starts, swim_beat(pool, now.0, now.1), beats + 1)
}

proof fn one_more_spread(
  before: Progress,
  head: Cell,
  arrivals: [Arrival],
  feelings: [Feeling],
  remaining: [Ripple],
) {
  require are_a_beat_older(before.inbound.ripples, arrivals, remaining)
  require every arrival in arrivals {
    is_shortest(before.inbound.pool, arrival.ripple.origin, arrival.at, arrival.ripple.age)
      and (arrival.at == before.swimmer.fish.head or arrival.at == head)
  }

  require feelings.size == before.feelings.size + arrivals.size
  require feelings[..before.feelings.size] == before.feelings
  require every at in 0..arrivals.size { feelings[before.feelings.size + at].at == arrivals[at].at }
  claim keep_time(before.inbound.pool, before.sent, before.track + [head], feelings, remaining)
}
