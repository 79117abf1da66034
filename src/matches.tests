import ./game { Game }
import ./helpers { played, typed }

// A duel that the player has won, lost, drawn or left.
fn duel_with(letter: u8) -> Replay {
  (seed, moves) = match letter {
    'w' => (147, "ee w g e e")
    'l' => (204, "n n s s")
    'd' => (75, "w g ww s")
    else => (147, "ee w")
  }

  played(Game(u64(seed)), typed(moves)).replay
}

fn match_after(first_to: Target, letters: Str) -> Match {
  var contest = Match(first_to)
  for letter in letters.bytes { contest.record(duel_with(letter)) }
  contest
}

test "a tag scores for the fish that made it, and a draw for neither" {
  (first_to, duels, line) = each(
    (1, "", "Duel 1. You 0, it 0. First to 1."),
    (1, "ddd", "Duel 4. You 0, it 0. First to 1."),
    (3, "l", "Duel 2. You 0, it 1. First to 3."),
    (3, "wdlw", "Duel 5. You 2, it 1. First to 3."),
    (2, "wld", "Duel 4. You 1, it 1. First to 2."),
  )
  contest = match_after(first_to, duels)
  expect contest.score_line() == line and not contest.is_over()
}

test "a match is over when a fish has enough points, or the player leaves" {
  (first_to, duels, verdict) = each(
    (1, "dw", "You win the match, 1 to 0."),
    (3, "wlwdw", "You win the match, 3 to 1."),
    (3, "llwl", "The other fish wins the match, 3 to 1."),
    (3, "lwlq", "The match is unfinished: you 1, it 2."),
    (1, "q", "The match is unfinished: you 0, it 0."),
  )
  contest = match_after(first_to, duels)
  expect contest.verdict() == verdict and contest.is_over()
}

test "the list says how each duel ended, and in which turn" {
  expect match_after(3, "lwdq").list().join("\n") == """
    Duel 1: it tagged you in turn 4.
    Duel 2: you tagged it in turn 5.
    Duel 3: a draw in turn 4.
    Duel 4: you left in turn 3.
    """
}
