// The moments when one fish's head came close to the other's tail, and didn't tag it.
import ./duel { Positions, Turn, Who }
import ./fish { Fish }
import ./grid { Cell }
import ./pool { Pool, has_path, is_shortest }

// In cells of water, so that two fish with a wall between them don't count.
const near_distance = 2

// `turn` is an index, and `head` and `tail` are where they were at their closest in that turn.
pub data NearMiss { turn: Size, hunter: Who, head: Cell, tail: Cell, gap: Size }

// The hunter's head, and the other fish's tail.
fn head_and_tail(beat: Positions, hunter: Who) -> (Cell, Cell) {
  match hunter {
    :player => (beat.player.head, beat.computer.tail())
    :computer => (beat.computer.head, beat.player.tail())
  }
}

// The specs don't use `head_and_tail` or `Turn.report_of`, so that a slip there can't pass as
// right.
spec fn hunter_and_prey(beat: Positions, hunter: Who) -> (Fish, Fish) {
  if hunter is :player { (beat.player, beat.computer) } else { (beat.computer, beat.player) }
}

spec fn is_within(pool: Pool, beat: Positions, hunter: Who, steps: Int) -> Bool {
  (fish, prey) = hunter_and_prey(beat, hunter)
  has_path(pool, fish.head, prey.tail(), steps)
}

spec fn nearly_tags(pool: Pool, turn: Turn, hunter: Who) -> Bool {
  obstacle = if hunter is :player { turn.player.obstacle } else { turn.computer.obstacle }
  obstacle != :tail and any beat in turn.beats { is_within(pool, beat, hunter, 2) }
}

// Its cells and its gap are those of one of the turn's beats, and no beat was closer.
spec fn is_at_its_closest(pool: Pool, turn: Turn, miss: NearMiss) -> Bool {
  is_shortest(pool, miss.head, miss.tail, miss.gap)
    and (any beat in turn.beats { has_its_cells(beat, miss) })
    and every beat in turn.beats { not is_within(pool, beat, miss.hunter, miss.gap - 1) }
}

spec fn has_its_cells(beat: Positions, miss: NearMiss) -> Bool {
  (fish, prey) = hunter_and_prey(beat, miss.hunter)
  miss.head == fish.head and miss.tail == prey.tail()
}

spec fn rank(miss: NearMiss) -> Int { 2 * miss.turn + Int(miss.hunter) }

// In the order that they happened, with at most one for each fish in each turn.
pub fn near_misses(pool: Pool, turns: [Turn]) -> List<NearMiss> {
  // No near miss is left out, and none is made up.
  claim every at in 0..turns.size {
    every hunter: Who {
      if nearly_tags(pool, turns[at], hunter) {
        any miss in result { miss.turn == at and miss.hunter == hunter }
      }
    }
  }

  claim every miss in result {
    miss.turn < turns.size
      and nearly_tags(pool, turns[miss.turn], miss.hunter)
      and is_at_its_closest(pool, turns[miss.turn], miss)
  }

  // None is listed twice.
  claim every at in 1..result.size { rank(result[at - 1]) < rank(result[at]) }

  var misses = List<NearMiss>()
  for at, turn in turns {
    if closest(pool, at, turn, :player) is some(miss) { misses.push(miss) }
    if closest(pool, at, turn, :computer) is some(miss) { misses.push(miss) }
  }

  misses
}

fn closest(pool: Pool, at: Size, turn: Turn, hunter: Who) -> NearMiss? {
  claim (result is not none) == nearly_tags(pool, turn, hunter)
  claim if result is some(miss) {
    miss.turn == at and miss.hunter == hunter and is_at_its_closest(pool, turn, miss)
  }

  if turn.report_of(hunter).obstacle == :tail { return none }
  var best: NearMiss? = none
  for beat in turn.beats {
    (head, tail) = head_and_tail(beat, hunter)
    gap = pool.distances_from(head)[tail] else continue
    if gap < (best?.gap else near_distance + 1) {
      best = NearMiss { turn: at, hunter, head, tail, gap }
    }
  }

  best
}
