// A duel against the computer, which records its replay as it goes.
import random
import ./cave { Cave, is_a_fair_start }
import ./duel { Duel, Ending, Turn }
import ./fish { Move }
import ./grid { open_distance }
import ./hunter { Hunter }
import ./replay { PlayedTurn, Replay }
import ./seeds { Seed, stream_for }
import ./senses { Chart, Report, Sighting, blank_chart, has_learned, is_carried_over }

pub type Game { pub readonly replay: Replay, duel: Duel, hunter: Hunter }
  // The computer knows where its fish is, and where the player is if it has just felt that fish.
  claim @hunter.fish == @duel.computer.fish
  claim if @replay.history.last()?.turn.computer.surroundings.other is not none {
    @hunter.sighting == Sighting.of_fish(@duel.player.fish)
  }

pub fn Game.new(seed: Seed) -> Game uses nothing {
  // The duel is in the seed's cave, of which the computer is told only its own place.
  claim result.replay.cave == Cave(seed)
    and result.replay.history.is_empty()
    and result.duel == Duel(result.replay.cave)
  claim identical(
    result.hunter,
    Hunter(result.replay.cave.computer, stream_for(:whims, seed, duel_number: 1)),
  )

  Game.in_cave(Cave(seed), stream_for(:whims, seed, duel_number: 1))
}

// `known` is the computer's chart from earlier duels in this pool.
pub fn Game.in_cave(cave: Cave, take whims: random.Rng, known: Chart = blank_chart) -> Game {
  // The computer starts out knowing only that chart and its own place.
  claim identical(result.hunter, Hunter(cave.computer, old whims, known))

  // The duel starts where the replay will say that it did.
  claim result.replay.cave == cave
    and result.replay.history.is_empty()
    and result.duel == Duel(cave)

  hunter = Hunter(cave.computer, whims, known)
  Game { replay: Replay { cave, history: [] }, duel: Duel(cave), hunter }
}

// The duel with this number in a match, which follows this one in the same pool.
pub fn Game.next(self, seed: Seed, number: Size) -> Game uses nothing {
  // The places depend on nothing that was played, and no ripple or turn is left over.
  claim result.replay.cave == Cave.for_duel(@replay.cave.pool, seed, number)
  claim result.replay.cave.pool == @replay.cave.pool and is_a_fair_start(result.replay.cave)
  claim result.replay.history.is_empty() and result.duel == Duel(result.replay.cave)

  // The computer keeps its chart and nothing else, and is told only its own place.
  claim is_carried_over(
    result.hunter.belief.chart, @hunter.belief.chart, result.replay.cave.computer,
  )
  claim identical(
    result.hunter,
    Hunter(result.replay.cave.computer, stream_for(:whims, seed, number), @hunter.belief.chart),
  )

  cave = Cave.for_duel(@replay.cave.pool, seed, number)
  Game.in_cave(cave, stream_for(:whims, seed, number), @hunter.belief.chart)
}

pub fn Game.ending(self) -> Ending? { @replay.ending() }

// The computer felt the player in the last turn, the player's tail is beside its head, and its tail
// isn't beside the player's head.
spec fn Game.has_a_sure_tag(self) -> Bool {
  (player, computer) = (@duel.player.fish, @duel.computer.fish)
  @replay.history.last()?.turn.computer.surroundings.other is not none
    and open_distance(computer.head, player.tail()) == 1
    and open_distance(player.head, computer.tail()) != 1
}

// Returns what the player's fish felt.
pub fn Game.play(edit self, move: Move) -> Report uses nothing {
  require @ending() is none

  // One turn of the duel is played, with the player's move, and the player gets its own report.
  claim @replay.history.last() is some(played)
    and (@duel, played.turn) == after_turn(old @duel, move, played.turn.computer.move)
    and result == played.turn.player

  // The replay is given that turn, the computer's map, and the ripples that are heading for the
  // computer. Nothing that it had is changed.
  claim @replay.history.last() is some(played)
    and identical(@replay.history, old @replay.history + [played])
    and identical(played.map, @hunter.belief.map())
    and played.crests == @duel.computer.inbound.crests()
  claim @replay.cave == old @replay.cave

  // The computer steers only by what it has felt. Its move, and its state afterwards, follow from
  // its state before and its own report, and not from the pool, the player or the player's move.
  claim @replay.history.last() is some(played)
    and played.turn.computer.move == choice_of(old @hunter)
    and identical(@hunter, after_feeling(old @hunter, played.turn.computer))

  // Its chart gains just what it felt, even in the turn of a tag.
  claim @replay.history.last() is some(played)
    and has_learned(@hunter.belief.chart, old @hunter.belief.chart, played.turn.computer)

  // Its map never has the player in a cell where its own fish really lies.
  claim every guess in @hunter.belief.guesses() { guess.fish.is_clear_of(@duel.computer.fish) }

  // The computer never passes up a sure tag, whatever move the player makes.
  claim if (old self).has_a_sure_tag() { @ending() == :computer_tags }

  turn = @duel.play(move, @hunter.choose())
  @hunter.learn(turn.computer)
  @replay.history.push(PlayedTurn {
    turn,
    map: @hunter.belief.map(),
    crests: @duel.computer.inbound.crests(),
  })

  turn.player
}

// The next three serve only the claims of `Game.play`. A claim can't call a method that edits its
// value, so each makes the call on a copy.
fn after_turn(take duel: Duel, player_move: Move, computer_move: Move) -> (Duel, Turn) {
  turn = duel.play(player_move, computer_move)
  (duel, turn)
}

fn choice_of(take hunter: Hunter) -> Move { hunter.choose() }

fn after_feeling(take hunter: Hunter, report: Report) -> Hunter {
  // The move isn't needed here, but choosing it uses up random numbers, as in the real turn.
  _ = hunter.choose()
  hunter.learn(report)
  hunter
}
