// A duel against the computer, with the history that the replay needs.
import random
import ./cave { Cave, Seed }
import ./duel { Duel, Ending, Turn }
import ./fish { Move }
import ./grid { Cell }
import ./hunter { Hunter }
import ./senses { Report }

// How things stood after a turn: the computer's probability map of the player's head, and where
// the player's ripples had got to.
pub data PlayedTurn { turn: Turn, map: List<F64>, crests: List<Cell> }

pub type Game {
  pub readonly cave: Cave,
  pub readonly history: List<PlayedTurn>,
  duel: Duel,
  hunter: Hunter,
}

pub fn Game.new(seed: Seed) -> Game { Game.in_cave(Cave(seed), random.stream(seed, 1)) }

pub fn Game.in_cave(cave: Cave, take whims: random.Rng) -> Game {
  Game { cave, history: [], duel: Duel(cave), hunter: Hunter(cave.computer, whims) }
}

pub fn Game.ending(self) -> Ending? { @history.last()?.turn.ending }

// Returns what the player's fish felt.
pub fn Game.play(edit self, move: Move) -> Report {
  require @ending() is none

  // The computer steers only by what it has felt. Its move, and its state afterwards, follow from
  // its state before and its own report, and not from the pool, the player or the player's move.
  claim @history.last() is some(played)
    and played.turn.computer.move == choice_of(old @hunter)
    and identical(@hunter, after_feeling(old @hunter, played.turn.computer))

  turn = @duel.play(move, @hunter.choose())
  @hunter.learn(turn.computer)
  @history.push(PlayedTurn {
    turn,
    map: @hunter.belief.map(),
    crests: @duel.computer.inbound.crests(),
  })

  turn.player
}

fn choice_of(take hunter: Hunter) -> Move { hunter.choose() }

fn after_feeling(take hunter: Hunter, report: Report) -> Hunter {
  _ = hunter.choose()
  hunter.learn(report)
  hunter
}
