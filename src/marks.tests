// Which cells are marked. screen.tests compares the marks that are drawn with a model.
import ./cave { Cave }
import ./fish { Move }
import ./grid { cell_count, cell_name }
import ./helpers { at, duel_between, random_turns, still_report }
import ./seeds { Seed }
import ./senses { Surroundings }

const player = Fish { head: at("B2"), heading: :east }
const computer = Fish { head: at("F2"), heading: :west }

fn marked_cells(logbook: Logbook) -> Text { (logbook.marks() else []).map(cell_name).join(" ") }

test "a sighting in a ripple's turn, or since, clears the marks until a later turn's ripple" {
  ripple = Feeling { at: at("B2"), from: :east, strength: :strong }
  other = Sighting { head: at("B3"), tail: at("B4") }
  var logbook = Logbook(player)
  for (report, marked) in [
    (still_report(player, [ripple], other), ""),
    (still_report(player), ""),
    (still_report(player, [ripple]), "F2 G2 H2"),
    (still_report(player), "F2 G2 H2"),
    (still_report(player, [], other), ""),
    (still_report(player, [ripple]), "F2 G2 H2"),
  ] {
    logbook.learn(report)
    expect marked_cells(logbook) == marked
  }
}

test "rock moves the marks only once it's been felt" {
  var logbook = Logbook(player)
  var duel = duel_between(player, computer, "E2")

  // The rock bends F2's ripple, so that it's felt from the north-east.
  for move in [Move.stroke(:hard, :south), :still] { logbook.learn(duel.play(:still, move).player) }
  expect marked_cells(logbook) == "E1 F1 G1"

  logbook.learn(duel.play(:stroke(:soft, :east), :still).player)
  expect marked_cells(logbook) == "E1 F1 G1 F2"
}

test "with all the rock on the chart, the cell where a ripple began is always marked" (seed: Seed) {
  set_time_limit(120s)
  cave = Cave(seed)
  rock = List.filled_by(cell_count, cell => Cell(cell)).filter(cell => not cave.pool.is_water[cell])
  var logbook = Logbook(cave.player)
  logbook.chart.learn(Report {
    ..still_report(player),
    surroundings: Surroundings { water: [], rock, other: none },
  })

  // Strokes are felt in the order that they were made.
  var head = cave.computer.head, origins = List<Cell>()
  for turn in random_turns(cave, seed, 12) {
    if turn.computer.move is :stroke(_, _) { origins.push(head) }
    head = turn.computer.fish.head
    logbook.learn(turn.player)
    if not turn.player.feelings.is_empty() and turn.player.surroundings.other is none {
      expect logbook.marks() is some(cells) and cells.has(origins[logbook.ripples.size - 1])
    }
  }
}
