// The computer's probability map of where the other fish is. It's worked out from reports alone.
//
// A ripple is old news, so it can't just be laid over the present map. But every stroke is felt in
// the end, and in the order that they were made, since a ripple outruns a fish. So each new ripple
// is from the first stroke that isn't yet accounted for, and we go back over the last few turns to
// find when and where that may have been.
import ./cave { longest_path, min_starting_distance, resting_places }
import ./fish { Fish, Move, Stroke, max_momentum }
import ./grid { Cell, Direction, cell_count, open_distance }
import ./pool { Distances, Pool }
import ./ripples { Bearing, Feeling, bearings_at, beats_per_turn, strength }
import ./senses { Chart, Report, Sighting, blank_chart }

// No ripple is older than this when it arrives.
const turns_remembered = longest_path.ceil_div(beats_per_turn)

// The chance that a fish is stopped short by something that isn't on our chart.
const surprise_chance = 0.03

// How much less often a fish swims at rock than at water.
const clumsiness = 0.15

// A total that's less than this counts as nothing. Scaling up by much more, turn after turn, could
// overflow the oldest weights.
const negligible = 1e-20

// The other fish's strokes are taken to be hard as often as soft. When it makes no stroke, it's
// likelier to glide than to keep still.
const share_of_each_stroke = 0.5
const share_of_glides = 0.7
const share_of_keeping_still = 0.3

// `stroke_rate` is a running average, of a high rate for each turn that brings a ripple and a low
// one for each turn that doesn't.
const rate_with_a_ripple = 0.9
const rate_in_silence = 0.1
const weight_of_this_turn = 0.15
const weight_of_earlier_turns = 0.85

const heading_count = Direction.all.size
const momentum_count = max_momentum + 1

// Every way that a fish can lie in open water, with each momentum that it can have.
const poses: List<Fish> = resting_places(Pool {})
  .flat_map(fish => List.filled_by(momentum_count, momentum => Fish { ..fish, momentum }))

// A weight for each pose, at its `slot`.
type Weights = List<F64>

fn slot(fish: Fish) -> Int {
  (fish.head * heading_count + Int(fish.heading)) * momentum_count + fish.momentum
}

fn no_weights() -> Weights {
  List.filled(cell_count * heading_count * momentum_count, 0.0)
}

fn even_weights(is_possible: fn(Fish) -> Bool) -> Weights {
  claim every fish: Fish { is_possible(fish) or result.get(slot(fish)) == 0.0 }

  var weights = no_weights()
  for fish in poses {
    invariant every other: Fish { is_possible(other) or weights.get(slot(other)) == 0.0 }

    if is_possible(fish) { weights[slot(fish)] = 1.0 }
  }

  weights
}

// No pose that shares a cell with this fish has any weight.
spec fn leave_room_for(weights: Weights, own: Fish) -> Bool {
  every fish in poses { fish.is_clear_of(own) or weights.get(slot(fish)) == 0.0 }
}

pub data Guess { fish: Fish, chance: F64 }

pub type Belief {
  pub readonly chart: Chart,
  way_chances: List<List<F64>>,

  // The last few turns, oldest first.
  reports: List<Report>,

  // Where the other fish was before each of those turns, and after the last one, supposing that
  // it had by then made just the strokes that we've felt.
  settled: List<Weights>,

  // Where it is now. These add up to 1.
  chances: Weights,

  // How often it has been making strokes lately.
  stroke_rate: F64 = 0.5,
}
  claim @settled.size == @reports.size + 1

// `known` is what it has felt of this pool in earlier duels.
pub fn Belief.new(own: Fish, known: Chart = blank_chart) -> Belief {
  claim every guess in result.guesses() { guess.fish.is_clear_of(own) }

  chart = Chart(own, known)
  pool = chart.open_pool()
  start = even_weights(fish => {
    fish.momentum == 0
      and fish.is_in_water(pool)
      and open_distance(fish.head, own.head) >= min_starting_distance
  })

  way_chances = way_chances_in(pool)
  var belief = Belief { chart, way_chances, reports: [], settled: [start], chances: start }
  belief.normalize()
  belief
}

// The settled weights after the last turn.
fn Belief.last_settled(self) -> read Weights { @settled[@reports.size] }

pub fn Belief.guesses(self) -> List<Guess> {
  poses
    .map(fish => Guess { fish, chance: @chances[slot(fish)] })
    .filter(guess => guess.chance > 0.0)
}

// For each cell, the chance that the other fish's head is there.
pub fn Belief.map(self) -> List<F64> {
  claim every cell: Cell {
    result.get(cell) == 0.0 or any guess in @guesses() { guess.fish.head == cell }
  }

  var map = List.filled(cell_count, 0.0)
  for guess in @guesses() { map[guess.fish.head] += guess.chance }
  map
}

// How likely the other fish is to make this move, if its head is in this cell.
pub fn Belief.move_chance(self, head: Cell, move: Move) -> F64 {
  match move {
    :stroke(_, way) => @stroke_rate * share_of_each_stroke * @way_chances[head][Int(way)]
    :glide => (1.0 - @stroke_rate) * share_of_glides
    :still => (1.0 - @stroke_rate) * share_of_keeping_still
  }
}

// For each cell, how a fish's strokes from there are shared among the four directions.
fn way_chances_in(pool: Pool) -> List<List<F64>> {
  List.filled_by(cell_count, cell => {
    weights =
      Direction.all.map(way => if pool.water_beside(cell, way) is none { clumsiness } else { 1.0 })
    weights.map(weight => weight / weights.sum())
  })
}

pub fn Belief.learn(edit self, report: Report) {
  // Whatever move it has made, no guess has the two fish sharing a cell.
  claim every guess in @guesses() { guess.fish.is_clear_of(report.fish) }

  @chart.learn(report)
  rate_now = if report.feelings.is_empty() { rate_in_silence } else { rate_with_a_ripple }
  @stroke_rate = weight_of_earlier_turns * @stroke_rate + weight_of_this_turn * rate_now
  pool = @chart.open_pool()
  @way_chances = way_chances_in(pool)

  @settled.push(@after_coasting(pool, report, @last_settled()))
  @reports.push(report)
  if @reports.size > turns_remembered {
    @reports.remove(0)
    @settled.remove(0)
  }

  for feeling in report.feelings {
    invariant @reports.last() == report and leave_room_for(@last_settled(), report.fish)

    @account_for(pool, feeling)
  }

  @chances = @with_unfelt_strokes(pool, report.fish.head)
  if @chances.sum() < negligible { @start_again(pool) }
  @normalize()
}

// Moves `settled` on by the stroke that made this ripple.
fn Belief.account_for(edit self, pool: Pool, feeling: Feeling) {
  claim if @reports.last() is some(last) { leave_room_for(@last_settled(), last.fish) }

  distances = pool.distances_from(feeling.at)
  bearings = bearings_at(pool, feeling.at, distances)
  var settled: List<Weights> = [no_weights()]
  for turn, report in @reports {
    // The ripple of a stroke in that turn has come this far, or up to two cells less.
    farthest = beats_per_turn * (@reports.size - turn)
    settled.push(@after_turn(pool, report, settled[turn], @settled[turn], (origin, stroke) => {
      distance = distances[origin] else return 0.0
      if distance > farthest or strength(stroke, farthest) != feeling.strength { return 0.0 }
      detour_chance(farthest - beats_per_turn + 1 - distance)
        * bearing_fit(bearings[origin], feeling.from)
    }))
  }

  @settled = settled
}

// Where the fish is now, allowing for strokes whose ripples are still on their way.
fn Belief.with_unfelt_strokes(self, pool: Pool, own_head: Cell) -> Weights {
  claim if @reports.last() is some(last) and leave_room_for(@last_settled(), last.fish) {
    leave_room_for(result, last.fish)
  }

  distances = pool.distances_from(own_head)
  var unfelt = no_weights()
  for turn, report in @reports {
    invariant turn == 0 or leave_room_for(unfelt, @reports[turn - 1].fish)

    farthest = beats_per_turn * (@reports.size - turn)
    unfelt = @after_turn(pool, report, unfelt, added(unfelt, @settled[turn]), (origin, _) => {
      distances[origin].map(distance => detour_chance(farthest + 1 - distance)) else 0.0
    })
  }

  added(unfelt, @last_settled())
}

// Where the fish may be after a turn in which it made no stroke, but glided or kept still.
fn Belief.after_coasting(self, pool: Pool, report: Report, coasting: Weights) -> Weights {
  @after_turn(pool, report, coasting, stroking: no_weights(), fit: (_, _) => 0.0)
}

// Where the fish may be after a turn in which it either coasted from `coasting`, or made a stroke
// from `stroking`. `fit` says how well a stroke from a cell agrees with the ripples that we've
// felt.
fn Belief.after_turn(
  self,
  pool: Pool,
  report: Report,
  coasting: Weights,
  stroking: Weights,
  fit: fn(Cell, Stroke) -> F64,
) -> Weights {
  claim leave_room_for(result, report.fish)

  var weights = no_weights()
  for fish in poses {
    for move in [Move.glide, :still] {
      add_move(edit weights, pool, fish, move, coasting[slot(fish)] * @move_chance(fish.head, move))
    }

    if stroking[slot(fish)] == 0.0 { continue }
    for stroke in Stroke.all {
      weight = stroking[slot(fish)] * fit(fish.head, stroke)
      for way in Direction.all {
        move = Move.stroke(stroke, way)
        add_move(edit weights, pool, fish, move, weight * @move_chance(fish.head, move))
      }
    }
  }

  for at, fish in poses {
    invariant every done in poses[..at] {
      done.is_clear_of(report.fish) or weights.get(slot(done)) == 0.0
    }

    if weights[slot(fish)] != 0.0 and not could_be(fish, pool, report) { weights[slot(fish)] = 0.0 }
  }

  weights
}

// Shares a weight among the poses that a move may end in.
fn add_move(edit weights: Weights, pool: Pool, fish: Fish, move: Move, weight: F64) {
  if weight == 0.0 { return }
  var swimmer = fish.begin(move), left = weight
  while swimmer.cells_left > 0 {
    weights[slot(swimmer.stopped_by(:rock).fish)] += left * surprise_chance
    left *= 1.0 - surprise_chance
    swimmer = swimmer.advanced(pool)
  }

  weights[slot(swimmer.fish)] += left
}

// Whether the other fish could have lain like this at the end of the reported turn.
pub fn could_be(fish: Fish, pool: Pool, report: Report) -> Bool {
  // A still fish feels no water, so what it felt doesn't always rule out its own cells.
  if not fish.is_clear_of(report.fish) { return false }
  around = report.surroundings
  if around.other is some(sighting) { return sighting == Sighting.of_fish(fish) }
  fish.is_in_water(pool) and not around.water.has(fish.head) and not around.water.has(fish.tail())
}

// The chance that rocks we haven't felt make a path at least this many cells longer.
fn detour_chance(extra_cells: Int) -> F64 {
  if extra_cells <= 0 { return 1.0 }
  match extra_cells {
    1..=2 => 0.25
    3..=4 => 0.05
    5..=6 => 0.01
    else => 0.001
  }
}

// Rocks that we haven't felt can bend a ripple, usually by no more than one point of the compass.
fn bearing_fit(expected: Bearing?, felt: Bearing) -> F64 {
  point = expected else return 0.0
  match (point.dx - felt.dx).abs() + (point.dy - felt.dy).abs() {
    0 => 1.0
    1 => 0.2
    else => 0.02
  }
}

// Nothing that we believed fits any more, so this keeps only what was felt nearby.
fn Belief.start_again(edit self, pool: Pool) {
  claim if @reports.last() is some(last) { leave_room_for(@chances, last.fish) }

  @settled = [even_weights(fish => fish.is_in_water(pool))]
  for turn, report in @reports {
    invariant @settled.size == turn + 1
    invariant turn == 0 or leave_room_for(@settled[turn], @reports[turn - 1].fish)

    @settled.push(even_weights(fish => could_be(fish, pool, report)))
  }

  @chances = @last_settled()
}

fn Belief.normalize(edit self) {
  claim @chances.size == old @chances.size
  claim every at, chance in old @chances {
    if chance == 0.0 { not (@chances[at] > 0.0) }
  }

  total = @chances.sum()
  for edit chance in @chances { chance /= total }
  for edit weights in @settled {
    for edit weight in weights { weight /= total }
  }
}

fn added(one: Weights, other: Weights) -> Weights {
  List.filled_by(one.size, at => one[at] + other[at])
}
