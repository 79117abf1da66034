import ./duel { Duel }
import ./fish { Fish, Move }
import ./grid { cell_count }
import ./helpers { at, plain_distances, pool_with_rocks, random_turns, tile_in }
import ./pool { Pool }
import ./seeds { Seed }

// The player swims east and turns south, while the computer passes on its way west and north.
fn sample(turns: Size) -> Replay {
  cave = Cave {
    pool: pool_with_rocks("C2 C3"),
    player: Fish { head: at("B1"), heading: :east },
    computer: Fish { head: at("I4"), heading: :west },
  }

  moves: List<(Move, Move)> = [
    (:stroke(:hard, :east), :stroke(:hard, :west)),
    (:stroke(:soft, :south), :glide),
    (:glide, :stroke(:hard, :north)),
    (:still, :stroke(:soft, :west)),
  ]

  var duel = Duel(cave), history = List<PlayedTurn>()
  for (player, computer) in moves.first_items(turns) {
    turn = duel.play(player, computer)
    var map = List.filled(cell_count, 0.0)
    for (name, chance) in [("A1", 0.004), ("B1", 0.006), ("C1", 0.03), ("D1", 0.06), ("E1", 0.9)] {
      map[at(name)] = chance
    }

    history.push(PlayedTurn { turn, map, crests: duel.computer.inbound.crests() })
  }

  Replay { cave, history }
}

test "the summary has both paths, and marks and lists each near miss" {
  lines = sample(4).summary()
  expect lines[3..7].join("\n") == """
    1 │· S───┐ · · · · · · · · · · · │  1 │· · · · · · · · · · · · · · · │
    2 │· · ██! · · · · · · · · · · · │  2 │· · ██· X─! · · · · · · · · · │
    3 │· · ██@ · · · · · · · · · · · │  3 │· · ██· · ! · · · · · · · · · │
    4 │· · · · · · · · · · · · · · · │  4 │· · · · · └─────S · · · · · · │
    """
  expect lines[15..].join("\n") == """
    Near misses:
      Turn 3: you came within 2 cells of its tail at F3.
      Turn 3: it came within 2 cells of your tail at D2, without feeling it.
      Turn 4: it came within 1 cell of your tail at D2.
    """
}

test "a duel that was given up at once has nothing but the two starts" {
  text = sample(0).summary().join("\n")
  expect text.contains("1 │· @ ·") and text.contains("· X ·") and text.ends_with("no near misses.")
}

test "a frame has the fish, the player's ripples and the computer's map" {
  lines = sample(4).frame(0)
  expect lines[0] == "Turn 1 of 4. You: hard east. It: hard west."
  expect lines[4..8].join("\n") == """
    1 │· · o @ ~~· · · · · · · · · · │  1 │  ..::++##                    │
    2 │· · ██~~· · · · · · · · · · · │  2 │                              │
    3 │~~· ██· · · · · · · · · · · · │  3 │                              │
    4 │· ~~· · · · X x · · · · · · · │  4 │            X x               │
    """
  expect lines.last() == "It gave 6% to D1, where you were."
  expect sample(4).frame(3).last() == "Near miss: it came within 1 cell of your tail at D2."
}

test "a frame names both moves, and each near miss of its turn" {
  replay = sample(4)
  expect [1, 2, 3].map(turn => replay.frame(turn)[0]) == [
    "Turn 2 of 4. You: soft south. It: glide.",
    "Turn 3 of 4. You: glide. It: hard north.",
    "Turn 4 of 4. You: still. It: soft west.",
  ]
  expect replay.frame(2).last_items(2) == [
    "Near miss: you came within 2 cells of its tail at F3.",
    "Near miss: it came within 2 cells of your tail at D2, without feeling it.",
  ]
}

// The second picture of a pair begins in this column.
const right = 36

fn random_replay(seed: Seed) -> Replay {
  cave = Cave(seed)
  history = random_turns(cave, seed, 40)
    .map(turn => PlayedTurn { turn, map: List.filled(cell_count, 0.0), crests: [] })
  Replay { cave, history }
}

// Each cell of water has its mark, or else the piece of line that the track makes there.
fn expect_path(picture: [Text], left: Int, pool: Pool, track: [Int], marks: Map<Int, Text>) {
  // Each piece's place here is the sum of its arms: 1 for north, 2 east, 4 south and 8 west.
  pieces = "·╵╶└╷│┌├╴┘─┴┐┤┬┼".char_list()
  for cell, is_water in pool.is_water {
    var arms = 0
    for (step, arm) in [(-15, 1), (1, 2), (15, 4), (-1, 8)] {
      if has_link(track, cell, cell + step) { arms += arm }
    }

    mark = marks.get(cell) else "{pieces[arms]}"
    tile = if not is_water { "██" } else { "{mark}{if (arms & 2) == 2 { "─" } else { " " }}" }
    expect tile_in(picture, cell, left) == tile
  }
}

fn has_link(track: [Int], one: Int, other: Int) -> Bool {
  for beat in 1..track.size {
    link = (track[beat - 1], track[beat])
    if link == (one, other) or link == (other, one) { return true }
  }

  false
}

test "the summary of a random duel draws each step of both fish, and has each near miss" (
  seed: Seed,
) {
  set_time_limit(120s)
  replay = random_replay(seed)
  var tracks: List<List<Int>> = [[replay.cave.player.head], [replay.cave.computer.head]]
  var marks = List.filled(2, Map<Int, Text>()), listed = List<Text>()
  for number, played in replay.history {
    beats = played.turn.beats.map(beat => [beat.player, beat.computer])
    for hunter, report in [played.turn.player, played.turn.computer] {
      for fish in beats { tracks[hunter].push(fish[hunter].head) }
      gaps = beats.map(
        fish => plain_distances(replay.cave.pool, fish[hunter].head)[fish[1 - hunter].tail()]
      )
      closest = gaps.find_min_by(gap => gap) else panic("a turn has a beat")
      if gaps[closest] > 2 or report.obstacle == :tail { continue }
      marks[hunter][beats[closest][hunter].head] = "!"
      marks[1 - hunter][beats[closest][1 - hunter].tail()] = "!"
      listed.push("  Turn {number + 1}: {["you", "it"][hunter]} came within {gaps[closest]} cell")
    }
  }

  lines = replay.summary()
  for who, track in tracks {
    marks[who][track[0]] = "S"
    marks[who][track[track.size - 1]] = ["@", "X"][who]
    expect_path(lines[1..], who * right, replay.cave.pool, track, marks[who])
  }

  printed = lines.filter(line => line.starts_with("  Turn "))
  expect printed.size == listed.size
  for index, start in listed { expect printed[index].starts_with(start) }
}

test "each frame of a random duel has both fish where its last beat left them" (seed: Seed) {
  set_time_limit(120s)
  replay = random_replay(seed)
  for number, played in replay.history {
    Positions { player, computer } = played.turn.beats[played.turn.beats.size - 1]
    lines = replay.frame(number)
    for (cell, tile) in [
      (player.head, "@ "),
      (player.tail(), "o "),
      (computer.head, "X "),
      (computer.tail(), "x "),
    ] {
      expect tile_in(lines[2..], cell) == tile
    }

    expect lines.filter(line => line.starts_with("It felt")) == played.turn.computer.feelings.map(
      felt => "It felt a {felt.strength.name} ripple from the {felt.from.text}."
    )
  }
}
