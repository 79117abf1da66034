// The computer fish. It's never given the pool or the duel: just where it starts, its reports, and
// the chart that it made in earlier duels.
import random
import ./belief { Belief, Guess, could_be }
import ./fish { Fish, Move, Swimmer, all_moves, swim_beat }
import ./grid { Cell, Direction, neighbor, open_distance }
import ./pool { Pool }
import ./senses { Chart, Report, Sighting, blank_chart, has_learned, reach }

// What the computer cares about, on a scale where winning the duel is worth 1.
const worth_of_closeness = 0.4
const worth_of_finding = 0.15
const cost_of_a_hard_stroke = 0.015
const cost_of_a_soft_stroke = 0.008
const cost_of_a_bump = 0.05
const cost_of_a_draw = 0.4

// A head that ends the turn beside a tail can tag it in the next, if its owner has noticed.
const worth_of_a_threat = 0.6

// Closeness to a tail is worth this much less for each cell of water in between.
const falloff = 0.85

// Two fish whose heads are farther apart than this can't threaten each other in one turn.
const striking_distance = 6

// A guess that's this likely is worth planning a way round the other fish for.
const firm_chance = 0.05

// Up to this share of a move's score is chance.
const whim = 0.2

// When it knows where the other fish is, each time that it has lately come back to a cell makes it
// shun that cell, and adds chance to every score. That breaks up a standoff or a tight chase.
const cost_of_a_visit = 0.1
const restlessness = 0.2

// It lurks for a few turns at most, even when every way looks as bad as another.
const boredom = 0.004
const track_length = 16

// Scores look one turn ahead, so they never favor a long way round. Once it has gone by them for
// this many turns, and has this many revisits in its track, it goes for its likeliest guess.
const turns_of_patience = 6
const revisits_when_circling = 6

type Plan = weigh_the_odds(turns: Size) | go_for(prey: Fish)

// `sighting` is where it felt the other fish in the last turn, if it did. `track` has the cells
// where its head ended the last few turns.
pub type Hunter {
  pub readonly belief: Belief,
  pub readonly fish: Fish,
  pub readonly sighting: Sighting? = none,
  track: List<Cell>,
  plan: Plan = :weigh_the_odds(0),
  rng: random.Rng,
}

pub fn Hunter.new(fish: Fish, take rng: random.Rng, known: Chart = blank_chart) -> Hunter {
  Hunter { belief: Belief(fish, known), fish, track: [], rng }
}

pub fn Hunter.learn(edit self, report: Report) {
  claim @fish == report.fish and @sighting == report.surroundings.other
  claim has_learned(@belief.chart, old @belief.chart, report)
  claim every guess in @belief.guesses() { guess.fish.is_clear_of(@fish) }

  @fish = report.fish
  @sighting = report.surroundings.other
  @belief.learn(report)
  @track.push(report.fish.head)
  if @track.size > track_length { @track.remove(0) }
  @plan = @plan_after(report)
}

fn Hunter.plan_after(self, report: Report) -> Plan {
  pool = @belief.chart.open_pool()
  match @plan {
    :weigh_the_odds(turns)
        if turns + 1 >= turns_of_patience and @revisits() >= revisits_when_circling => {
      likeliest = @belief.guesses().max_by(guess => guess.chance) else panic("there's a guess")
      :go_for(likeliest.fish)
    }
    :weigh_the_odds(turns) => :weigh_the_odds(turns + 1)

    // It gives up after a bump too, or the two fish could push at one cell for ever.
    :go_for(prey)
      if could_be(prey, pool, report)
        and report.obstacle != :head
        and not @moves_toward(pool, prey).is_empty() => :go_for(prey)
    :go_for(_) => :weigh_the_odds(0)
  }
}

fn Hunter.revisits(self) -> Int { @track.size - Set.of(@track).size }

pub fn Hunter.choose(edit self) -> Move {
  // It swims at a tail that it has just felt beside its head, if its own tail is out of reach.
  claim if @sighting is some(prey)
      and open_distance(@fish.head, prey.tail) == 1
      and open_distance(prey.head, @fish.tail()) != 1 {
    @fish.begin(result).target() == prey.tail
  }

  // Chance and plans can outweigh a tag's score, so a sure tag overrules a move that misses it.
  move = @preferred_move()
  way = @way_to_a_sure_tag() else return move
  if @fish.begin(move).target() == neighbor(@fish.head, way) { move } else { :stroke(:soft, way) }
}

// A tag in a turn's first beat can't be dodged, and only a head beside our tail can match it.
fn Hunter.way_to_a_sure_tag(self) -> Direction? {
  prey = try @sighting
  if threatens(prey.head, @fish.tail()) { return none }
  Direction.all.first_where(way => neighbor(@fish.head, way) == prey.tail)
}

// Of the moves that its plan allows, the one that scores best once chance is added.
fn Hunter.preferred_move(edit self) -> Move {
  pool = @belief.chart.open_pool()
  guesses = @belief.guesses()
  moves = @moves_in_plan(pool)
  scores = @with_whims(moves.map(move => @score(pool, guesses, move)), guesses)
  moves[scores.find_max_by(score => score) else panic("there's always a move")]
}

fn Hunter.moves_in_plan(self, pool: Pool) -> List<Move> {
  onward = if @plan is :go_for(prey) { @moves_toward(pool, prey) } else { [] }
  if onward.is_empty() { all_moves } else { onward }
}

// Adds some chance to each score.
fn Hunter.with_whims(edit self, take scores: List<F64>, guesses: [Guess]) -> List<F64> {
  certainty = guesses.filter(guess => guess.chance >= firm_chance).sum(guess => guess.chance)
  jitter = restlessness * certainty * F64(@revisits())
  for edit score in scores { score += (score.abs() * whim + jitter) * @rng.float() }
  scores
}

// The moves that shorten the way round a fish's head to its tail. A wrong guess may have no way.
fn Hunter.moves_toward(self, pool: Pool, prey: Fish) -> List<Move> {
  blocked = pool.with_rock_at(prey.head)
  distances = blocked.distances_from(prey.tail())
  steps_now = distances[@fish.head] else return []
  all_moves.filter(
    move => distances[swum(blocked, @fish.begin(move)).fish.head] is some(steps)
      and steps < steps_now
  )
}

fn Hunter.score(self, pool: Pool, guesses: [Guess], move: Move) -> F64 {
  alone = swum(pool, @fish.begin(move))
  distances = pool.distances_from(alone.fish.head)
  range = reach(move, @fish.momentum > 0)

  var score = -noise_cost(move) - if alone.obstacle is none { 0.0 } else { cost_of_a_bump }
  score -= boredom * @visits(alone.fish.head)
  for guess in guesses {
    prey = guess.fish
    var worth = @strike_worth(pool, move, prey)
    worth += if guess.chance < firm_chance {
      closeness(distances[prey.tail()])
    } else {
      @stalking_worth(pool, move, prey)
    }

    if range > 0 and distances[prey.head] is some(steps) and steps <= range {
      worth += worth_of_finding
    }

    score += guess.chance * worth
  }

  score
}

fn Hunter.visits(self, cell: Cell) -> F64 { F64(@track.count(visited => visited == cell)) }

fn swum(pool: Pool, start: Swimmer) -> Swimmer {
  var swimmer = start
  while swimmer.cells_left > 0 { swimmer = swimmer.advanced(pool) }
  swimmer
}

table noise_cost(move: Move) -> F64 {
  :stroke(:hard, _) => cost_of_a_hard_stroke
  :stroke(:soft, _) => cost_of_a_soft_stroke
  :glide or :still  => 0.0
}

fn closeness(steps_to_tail: Size?) -> F64 {
  steps = steps_to_tail else return 0.0
  worth_of_closeness * falloff.powi(max(steps, 1))
}

// How well this move closes in on a fish's tail, with that fish's head in the way like a rock.
fn Hunter.stalking_worth(self, pool: Pool, move: Move, prey: Fish) -> F64 {
  blocked = pool.with_rock_at(prey.head)
  head = swum(blocked, @fish.begin(move)).fish.head
  closeness(blocked.distances_from(head)[prey.tail()]) - cost_of_a_visit * @visits(head)
}

// What this move is worth against a fish that lies there, over all the moves that it may make.
fn Hunter.strike_worth(self, pool: Pool, move: Move, prey: Fish) -> F64 {
  if open_distance(@fish.head, prey.head) > striking_distance { return 0.0 }
  all_moves.sum(reply => {
    @belief.move_chance(prey.head, reply) * outcome(pool, @fish.begin(move), prey.begin(reply))
  })
}

fn outcome(pool: Pool, own_start: Swimmer, other_start: Swimmer) -> F64 {
  var own = own_start, other = other_start
  while own.cells_left > 0 or other.cells_left > 0 {
    (own, other) = swim_beat(pool, own, other)
    if own.has_tagged() or other.has_tagged() {
      return worth_of_tags(own.has_tagged(), other.has_tagged())
    }
  }

  worth_of_a_threat * worth_of_tags(
    threatens(own.fish.head, other.fish.tail()),
    threatens(other.fish.head, own.fish.tail()),
  ) - if own.obstacle is some(:head) { cost_of_a_bump } else { 0.0 }
}

fn threatens(head: Cell, tail: Cell) -> Bool { open_distance(head, tail) == 1 }

table worth_of_tags(ours: Bool, theirs: Bool) -> F64 {
  true  | false => 1.0
  false | true  => -1.0
  true  | true  => -cost_of_a_draw
  false | false => 0.0
}
