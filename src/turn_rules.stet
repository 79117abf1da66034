// The terms in which a turn's claims are stated.
part of duel

spec fn Duel.positions(self) -> Positions {
  Positions { player: @player.fish, computer: @computer.fish }
}

spec fn is_a_swim(pool: Pool, start: Positions, beats: [Positions]) -> Bool {
  every at in 0..beats.size {
    is_a_beat(pool, if at == 0 { start } else { beats[at - 1] }, beats[at])
  }
}

spec fn is_a_beat(pool: Pool, before: Positions, after: Positions) -> Bool {
  is_one_beat_on(before.player, after.player)
    and is_one_beat_on(before.computer, after.computer)
    and after.player.is_in_water(pool)
    and after.computer.is_in_water(pool)
    and after.player.is_clear_of(after.computer)
}

// How a duel ends in a turn's first beat, if it does.
spec fn ending_at_once(start: Positions, player_move: Move, computer_move: Move) -> Ending? {
  ending_of(
    start.player.begin(player_move).target() == start.computer.tail(),
    start.computer.begin(computer_move).target() == start.player.tail(),
  )
}

spec fn ripples_made(move: Move) -> Int {
  if move is :stroke(_, _) { 1 } else { 0 }
}

// A ripple as a turn begins.
spec data Sent { origin: Cell, stroke: Stroke, age: Int }

spec fn as_sent(ripple: Ripple) -> Sent {
  Sent { origin: ripple.origin, stroke: ripple.stroke, age: ripple.age }
}

// The ripples that are heading for a fish once the other has begun its move.
spec fn sent_to(side: Side, other: Fish, move: Move) -> [Sent] {
  earlier = side.inbound.ripples.map(ripple => as_sent(ripple))
  if move is :stroke(stroke, _) {
    earlier + [Sent { origin: other.head, stroke, age: 0 }]
  } else {
    earlier
  }
}

// Each ripple is felt on time or is still on its way, and nothing else is either. `track` has the
// listener's head at the start of the turn, and after each beat.
spec fn keep_time(
  pool: Pool,
  sent: [Sent],
  track: [Cell],
  feelings: [Feeling],
  remaining: [Ripple],
) -> Bool {
  opaque

  beats = track.size - 1
  (every feeling in feelings {
    any ripple in sent { is_felt(pool, feeling, ripple, track) }
  })
    and (every later in remaining {
      any ripple in sent { is_older(later, ripple, beats) }
    })
    and every ripple in sent {
      (any feeling in feelings { is_felt(pool, feeling, ripple, track) })
        or any later in remaining { is_older(later, ripple, beats) }
    }
}

spec fn is_older(later: Ripple, ripple: Sent, beats: Int) -> Bool {
  later.origin == ripple.origin
    and later.stroke == ripple.stroke
    and later.age == ripple.age + beats
}

spec fn is_felt(pool: Pool, feeling: Feeling, ripple: Sent, track: [Cell]) -> Bool {
  any beat in 1..track.size {
    is_felt_in_beat(pool, feeling, ripple.origin, ripple.age + beat, track[beat - 1], track[beat])
  }
}

spec fn is_felt_in_beat(
  pool: Pool,
  feeling: Feeling,
  origin: Cell,
  age: Int,
  from: Cell,
  to: Cell,
) -> Bool {
  (feeling.at == from or feeling.at == to) and is_shortest(pool, origin, feeling.at, age)
}

// How far a move feels, as README.md gives it. `start` is the fish before the move.
spec fn range_of(start: Fish, move: Move) -> Int {
  match move {
    :stroke(stroke, _) => if stroke is :hard { 1 } else { 2 }
    :glide => if start.momentum > 0 { 2 } else { 0 }
    :still => 0
  }
}

spec fn is_a_fish(obstacle: Obstacle?) -> Bool { obstacle is some(:head | :tail) }

spec fn feels_rightly(pool: Pool, start: Fish, own: Report, other: Report) -> Bool {
  range = range_of(start, own.move)
  has_touched = is_a_fish(own.obstacle) or is_a_fish(other.obstacle)
  has_terrain_in_reach(own.surroundings, pool, own.fish.head, range)
    and has_fish_in_reach(own.surroundings, pool, own.fish.head, range, other.fish, has_touched)
}

// The cell that a fish would have swum into next.
spec fn cell_ahead(start: Fish, report: Report) -> Cell? {
  neighbor(report.fish.head, if report.move is :stroke(_, way) { way } else { start.heading })
}

// A bumped fish may have swum on, so its head may have left the cell where the two met.
spec fn stops_rightly(
  pool: Pool,
  start: Fish,
  own: Report,
  other_start: Fish,
  other: Report,
) -> Bool {
  obstacle = own.obstacle else return true
  if range_of(start, own.move) == 0 { return false }
  cell = cell_ahead(start, own) else return obstacle is :rock
  match obstacle {
    :rock => not pool.is_water[cell]
    :tail => cell == other.fish.tail()
    :head => pool.is_water[cell]
      and (cell == other_start.head
        or cell == other.fish.head
        or cell == other.fish.tail()
        or (is_a_fish(other.obstacle) and cell == cell_ahead(other_start, other)))
  }
}
