// How one seed gives all the random numbers of a duel or a match.
import random

pub type Seed = u64

// What a stream is for: the cave's rock and starting places, or the chance in the computer's moves.
pub table Purpose | offset: Int {
  cave            | 0
  whims           | 1
}

// Each duel has its own stream for each purpose, so nothing that was played earlier can change what
// it draws. Duels count from 1, and a single duel is duel 1.
pub fn stream_for(purpose: Purpose, seed: Seed, duel_number: Size) -> random.Rng {
  // Players keep seeds to play again, so the streams are never renumbered.
  claim identical(
    result,
    random.stream(seed, 2 * duel_number - if purpose is :cave { 2 } else { 1 }),
  )

  random.stream(seed, Purpose.all.size * (duel_number - 1) + purpose.offset)
}
