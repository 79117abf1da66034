import ./cave { Cave }
import ./fish { Fish, Move }
import ./grid { open_distance }
import ./helpers { at, duel_between, random_turns }
import ./pool { Pool }
import ./ripples { Bearing }
import ./seeds { Seed }

const player = Fish { head: at("B2"), heading: :east }

// How many cells the help's table says that a move feels.
fn promised_range(move: Move) -> Int {
  name = if move is :stroke(stroke, _) { "{stroke.name} stroke" } else { "glide" }
  row = help.lines().first_where(line => line.contains("  {name}  ")) else panic("it has a row")
  row.cut_text("feels ").1?.words().first()?.to_int() else panic("a row has a range")
}

test "the help says what a mark means, within 80 columns" {
  expect help.contains("? marks each cell where the latest ripple may have begun")
  expect help.contains("may have swum on since")
  expect help.lines().all(line => line.char_count() <= 80)
}

test "the help doesn't promise that a ripple from the north began to the north" {
  // The computer is south-east of the player, behind a wall that's only open at its north end.
  computer = Fish { head: at("D3"), heading: :north }
  var duel = duel_between(player, computer, "C2 C3 C4 C5 C6 C7 C8 C9")
  _ = duel.play(:still, :stroke(:soft, :east))
  expect duel.play(:still, :still).player.feelings.map(feeling => feeling.from) == [Bearing.north]
  expect help.lines().all(line => not line.contains("straight up") or line.contains("open water"))
}

// The fish start close together, so that they often pass each other.
test "the player feels the other fish whenever the help says that it will" (seed: Seed) {
  cave = Cave { pool: Pool {}, player, computer: Fish { head: at("E3"), heading: :west } }
  beats_felt = if help.contains("only as the turn ends") { 1 } else { 3 }
  for turn in random_turns(cave, seed, 10) {
    if turn.player.surroundings.water.is_empty() { continue }
    for beat in turn.beats.last_items(beats_felt) {
      (head, other) = (beat.player.head, beat.computer)
      gap = min(open_distance(head, other.head), open_distance(head, other.tail()))
      expect gap > promised_range(turn.player.move) or turn.player.surroundings.other is not none
    }
  }
}
