// The score of a match, which is several duels in one pool.
import ./duel { Ending, Who }
import ./replay { Replay }

// The points that win a match.
pub type Target = Int where 1 <= it <= 9

// `duels` has those that are over. If the player left the last of them, it has no ending.
pub type Match { pub readonly first_to: Target, pub readonly duels: List<Replay> }
  // Play stops as soon as one fish has enough points.
  claim duels_won(@duels, :player_tags) <= @first_to
  claim duels_won(@duels, :computer_tags) <= @first_to
  claim duels_won(@duels, :player_tags) + duels_won(@duels, :computer_tags) < 2 * @first_to

spec fn duels_won(duels: [Replay], tag: Ending) -> Int {
  duels.count(duel => duel.history.last() is some(played) and played.turn.ending == tag)
}

pub fn Match.new(first_to: Target) -> Match {
  claim result.first_to == first_to and result.duels.is_empty()

  Match { first_to, duels: [] }
}

// Adds a duel that has ended in a tag, or that the player has left.
pub fn Match.record(edit self, take duel: Replay) {
  proved require not @is_over()
  claim identical(@duels, old @duels + [old duel])
  claim @first_to == old @first_to

  @duels.push(duel)
}

// The number of the duel that comes after those that are over.
pub fn Match.duel_number(self) -> Size { @duels.size + 1 }

// The player's points, and the computer's.
fn Match.score(self) -> (Int, Int) {
  claim result == (duels_won(@duels, :player_tags), duels_won(@duels, :computer_tags))

  (
    @duels.count(duel => duel.ending() == :player_tags),
    @duels.count(duel => duel.ending() == :computer_tags),
  )
}

fn Match.winner(self) -> Who? {
  claim (result == :player) == (duels_won(@duels, :player_tags) == @first_to)
  claim (result == :computer) == (duels_won(@duels, :computer_tags) == @first_to)

  (yours, its) = @score()
  if yours == @first_to { :player } else if its == @first_to { :computer } else { none }
}

pub fn Match.is_over(self) -> Bool {
  // It goes on, through any number of draws, until a fish has enough points or the player leaves.
  claim result
    == (duels_won(@duels, :player_tags) == @first_to
      or duels_won(@duels, :computer_tags) == @first_to
      or (@duels.last() is some(duel) and duel.history.last()?.turn.ending is none))

  @winner() is not none or (@duels.last() is some(duel) and duel.ending() is none)
}

pub fn Match.score_line(self) -> Text {
  (yours, its) = @score()
  "Duel {@duel_number()}. You {yours}, it {its}. First to {@first_to}."
}

pub fn Match.verdict(self) -> Text {
  (yours, its) = @score()
  match @winner() {
    some(:player) => "You win the match, {yours} to {its}."
    some(:computer) => "The other fish wins the match, {its} to {yours}."
    none => "The match is unfinished: you {yours}, it {its}."
  }
}

// How each duel ended.
pub fn Match.list(self) -> List<Text> {
  List.filled_by(@duels.size, at => "Duel {at + 1}: {describe(@duels[at])}.")
}

fn describe(duel: Replay) -> Text {
  turns = duel.history.size
  match duel.ending() {
    some(:player_tags) => "you tagged it in turn {turns}"
    some(:computer_tags) => "it tagged you in turn {turns}"
    some(:both_tag) => "a draw in turn {turns}"
    none => "you left in turn {turns + 1}"
  }
}
