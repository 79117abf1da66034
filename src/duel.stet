// The true state of a duel, which neither fish can see, and the playing of one turn.
import ./cave { Cave }
import ./fish { Fish, Move, Obstacle, Stroke, Swimmer, is_one_beat_on, swim_beat }
import ./grid { Cell, neighbor }
import ./pool { Pool, is_shortest }
import ./ripples { Arrival, Feeling, Inbound, Ripple, are_a_beat_older, beats_per_turn }
import ./senses { Report, feel_around, has_fish_in_reach, has_terrain_in_reach, reach }

part turn_rules, proofs/duel

pub type Who = player | computer

pub type Ending = player_tags | computer_tags | both_tag

pub data Positions { player: Fish, computer: Fish }

pub fn Positions.fish_of(self, who: Who) -> Fish {
  match who {
    :player => @player
    :computer => @computer
  }
}

pub table ending_of(player_tags: Bool, computer_tags: Bool) -> Ending? {
  true  | true  => :both_tag
  true  | false => :player_tags
  false | true  => :computer_tags
  false | false => none
}

// `beats` has where the fish were after each beat. A tag cuts the turn short.
pub data Turn { player: Report, computer: Report, beats: List<Positions>, ending: Ending? }

pub fn Turn.report_of(self, who: Who) -> Report {
  match who {
    :player => @player
    :computer => @computer
  }
}

// One fish, and the other's ripples that it has yet to feel.
pub type Side { pub readonly fish: Fish, pub readonly inbound: Inbound }
  claim @inbound.listener == @fish.head and @fish.is_in_water(@inbound.pool)

pub type Duel { pub readonly pool: Pool, pub readonly player: Side, pub readonly computer: Side }
  claim @player.inbound.pool == @pool and @computer.inbound.pool == @pool
  claim @player.fish.is_clear_of(@computer.fish)

  // Neither fish is ever in rock.
  claim @player.fish.is_in_water(@pool) and @computer.fish.is_in_water(@pool)

pub fn Duel.new(cave: Cave) -> Duel {
  require cave.player.is_in_water(cave.pool), cave.computer.is_in_water(cave.pool)
  require cave.player.is_clear_of(cave.computer)

  // Each fish starts in its own place in the cave's pool, and the water is calm.
  claim result.pool == cave.pool
  claim result.player.fish == cave.player and result.computer.fish == cave.computer
  claim result.player.inbound.ripples.is_empty() and result.computer.inbound.ripples.is_empty()

  Duel {
    pool: cave.pool,
    player: Side { fish: cave.player, inbound: Inbound(cave.pool, cave.player.head) },
    computer: Side { fish: cave.computer, inbound: Inbound(cave.pool, cave.computer.head) },
  }
}

// Both fish move at once.
pub fn Duel.play(edit self, player_move: Move, computer_move: Move) -> Turn {
  // A stroke makes one ripple, and a glide or keeping still makes none. A ripple is either felt,
  // once, or is still on its way.
  claim result.computer.feelings.size + @computer.inbound.ripples.size
    == old @computer.inbound.ripples.size + ripples_made(player_move)
  claim result.player.feelings.size + @player.inbound.ripples.size
    == old @player.inbound.ripples.size + ripples_made(computer_move)

  // A ripple starts where its stroke began, ages with each beat, and is felt by the other fish's
  // head in the beat when its age is the shortest water path to there.
  claim keep_time(
    @pool,
    sent_to(old @player, old @computer.fish, computer_move),
    [old @player.fish.head] + result.beats.map(beat => beat.player.head),
    result.player.feelings,
    @player.inbound.ripples,
  )
  claim keep_time(
    @pool,
    sent_to(old @computer, old @player.fish, player_move),
    [old @computer.fish.head] + result.beats.map(beat => beat.computer.head),
    result.computer.feelings,
    @computer.inbound.ripples,
  )

  // Each fish feels just what's within its move's range, and the other fish if they've touched.
  claim feels_rightly(@pool, old @player.fish, result.player, result.computer)
  claim feels_rightly(@pool, old @computer.fish, result.computer, result.player)

  // A fish is only stopped by what it really swam at, so a touch is never made up.
  claim stops_rightly(@pool, old @player.fish, result.player, old @computer.fish, result.computer)
  claim stops_rightly(@pool, old @computer.fish, result.computer, old @player.fish, result.player)

  // A fish that tags wins, or draws if the other tags too.
  claim (result.ending is some(:player_tags | :both_tag)) == (result.player.obstacle == :tail)
  claim (result.ending is some(:computer_tags | :both_tag)) == (result.computer.obstacle == :tail)

  // If either fish starts its move by swimming at the other's tail, just those that do so tag.
  claim if ending_at_once(old @positions(), player_move, computer_move) is some(at_once) {
    result.ending == at_once
  }

  // The beats lead from where the fish were to where they are, a cell at a time and through water.
  claim is_a_swim(@pool, old @positions(), result.beats) and result.beats.last() == @positions()
  claim result.beats.size == 3 or (result.beats.size < 3 and result.ending is not none)

  claim result.player.fish == @player.fish and result.computer.fish == @computer.fish
  claim @pool == old @pool
  claim result.player.move == player_move and result.computer.move == computer_move

  var player = Progress(@player, player_move, @computer.fish, computer_move)
  var computer = Progress(@computer, computer_move, @player.fish, player_move)
  var beats = List<Positions>(), ending: Ending? = none
  spec starts = (player.swimmer, computer.swimmer)
  while beats.size < beats_per_turn and ending is none {
    invariant are_mid_turn(@pool, starts, (player.swimmer, computer.swimmer), beats.size)
    invariant player.feelings.size + player.inbound.ripples.size
      == @player.inbound.ripples.size + ripples_made(computer_move)
    invariant computer.feelings.size + computer.inbound.ripples.size
      == @computer.inbound.ripples.size + ripples_made(player_move)
    invariant is_a_swim(@pool, @positions(), beats)
    invariant beats.is_empty()
      or beats.last() == Positions { player: player.swimmer.fish, computer: computer.swimmer.fish }
    invariant not beats.is_empty() or (player.swimmer, computer.swimmer) == starts
    invariant player.sent == sent_to(@player, @computer.fish, computer_move)
    invariant computer.sent == sent_to(@computer, @player.fish, player_move)
    invariant player.track == [@player.fish.head] + beats.map(beat => beat.player.head)
    invariant computer.track == [@computer.fish.head] + beats.map(beat => beat.computer.head)
    invariant ending == ending_of(player.swimmer.has_tagged(), computer.swimmer.has_tagged())
    invariant if ending_at_once(@positions(), player_move, computer_move) is some(at_once) {
      beats.is_empty() or ending == at_once
    }

    proof one_more_beat(@pool, starts, (player.swimmer, computer.swimmer), beats.size)
    (one, other) = swim_beat(@pool, player.swimmer, computer.swimmer)
    player.advance(one)
    computer.advance(other)
    beats.push(Positions { player: one.fish, computer: other.fish })
    ending = ending_of(one.has_tagged(), other.has_tagged())
  }

  turn = Turn {
    player: player.report(computer.swimmer.fish),
    computer: computer.report(player.swimmer.fish),
    beats,
    ending,
  }

  (@player, @computer) = (player.side(), computer.side())
  turn
}

// A side during a turn.
type Progress {
  move: Move,
  range: Size,
  swimmer: Swimmer,
  inbound: Inbound,
  feelings: List<Feeling>,
  sent: ProofOnly<List<Sent>>,
  track: ProofOnly<List<Cell>>,
}
  claim @inbound.listener == @swimmer.fish.head and @swimmer.fish.is_in_water(@inbound.pool)
  claim @track.last() == @swimmer.fish.head
  claim keep_time(@inbound.pool, @sent, @track, @feelings, @inbound.ripples)

// Both fish have begun their moves, so a stroke by the other has sent a ripple this way.
fn Progress.new(side: Side, move: Move, other: Fish, other_move: Move) -> Progress {
  proved require other.head != side.fish.head

  var inbound = side.inbound
  if other_move is :stroke(stroke, _) { inbound.add(other.head, stroke) }
  Progress {
    move,
    range: reach(move, side.fish.momentum > 0),
    swimmer: side.fish.begin(move),
    inbound,
    feelings: [],
    sent: proof_only(sent_to(side, other, other_move)),
    track: proof_only([side.fish.head]),
  }
}

fn Progress.advance(edit self, next: Swimmer) {
  proved require is_one_beat_on(@swimmer.fish, next.fish) and next.fish.is_in_water(@inbound.pool)
  claim @feelings.size + @inbound.ripples.size == old @feelings.size + old @inbound.ripples.size
  claim @swimmer == next and @track == old @track + [next.fish.head]

  spec before = self
  arrivals = @inbound.spread(next.fish.head)
  @swimmer = next
  @feelings += arrivals.map(arrival => arrival.feeling())
  @track = proof_only(@track + [next.fish.head])
  proof one_more_spread(before, next.fish.head, arrivals, @feelings, @inbound.ripples)
}

fn Progress.report(self, other: Fish) -> Report {
  Swimmer { fish, obstacle, has_touched, .. } = @swimmer
  surroundings = feel_around(@inbound.pool, fish.head, @range, other, has_touched)
  Report { move: @move, fish, obstacle, feelings: @feelings, surroundings }
}

fn Progress.side(self) -> Side { Side { fish: @swimmer.fish, inbound: @inbound } }
