import ./cave { Cave }
import ./fish { Fish, Move, Stroke }
import ./grid { open_distance }
import ./helpers {
  at, duel_between, model_side, model_strength, plain_distances, random_turns, still_report,
  tile_in,
}
import ./pool { Pool }
import ./ripples { Bearing, Feeling, Strength }
import ./seeds { Seed }
import ./senses { Report, Sighting }

const player = Fish { head: at("B2"), heading: :east }
const computer = Fish { head: at("F2"), heading: :west }

// --- Helpers: a model of the picture

// A move's range by README.md's table, and the steps to each cell of water within it.
fn model_water(pool: Pool, before: Fish, report: Report) -> (Int, Map<Int, Int>) {
  range = match report.move {
    :stroke(:hard, _) => 1
    :stroke(:soft, _) => 2
    :glide => if before.momentum > 0 { 2 } else { 0 }
    :still => 0
  }

  var near = plain_distances(pool, report.fish.head)
  near.retain((_, steps) => range > 0 and steps <= range)
  (range, near)
}

fn may_have_begun(pool: Pool, origin: Int, turn: Int, ripple: Feeling) -> Bool {
  if not pool.is_water[origin] { return false }
  distances = plain_distances(pool, origin)
  distances.get(ripple.at) is some(steps)
    and steps <= 3 * turn
    and model_side(distances, ripple.at) == (ripple.from.dx, ripple.from.dy)
    and Stroke.all.any(stroke => model_strength(stroke, steps) == ripple.strength)
}

fn own_tiles(fish: Fish) -> Map<Int, Text> {
  Map.of_pairs([(Int(fish.head), "@ "), (fish.tail(), "o ")])
}

// `fish_tiles` has the cells where a fish is drawn. `ripple` is the one that should be marked, with
// the turn in which it was felt.
fn check_picture(
  logbook: Logbook,
  pool: Pool,
  known: Set<Int>,
  fish_tiles: Map<Int, Text>,
  ripple: (Int, Feeling)?,
) {
  lines = picture(logbook)
  var charted = Pool {}
  for cell in known { charted.is_water[cell] = pool.is_water[cell] }
  var has_a_mark = false
  for cell, is_water in pool.is_water {
    terrain = if not known.has(cell) { "░░" } else if is_water { "· " } else { "██" }
    is_marked = ripple is some((turn, felt)) and may_have_begun(charted, cell, turn, felt)
    tile = if is_marked { "?{terrain.char_list()[1]}" } else { terrain }
    expect tile_in(lines, cell) == (fish_tiles.get(cell) else tile)
    if is_marked { has_a_mark = true }
  }

  // A ripple to mark always gets either a mark, which a fish may cover, or a line that says why
  // not.
  warning = "No cell fits the last ripple. Rock that you haven't felt was in its way."
  expect lines[12..].join("\n") == if ripple is none or has_a_mark { "" } else { warning }
}

// Checks each picture of a random duel against `known`, the cells that the fish has felt.
fn check_random_duel(cave: Cave, seed: Seed, edit logbook: Logbook, edit known: Set<Int>) {
  var fish = cave.player, ripple: (Int, Feeling)? = none
  known.extend([Int(fish.head), fish.tail()])
  check_picture(logbook, cave.pool, known, own_tiles(fish), ripple)
  for index, turn in random_turns(cave, seed, 30) {
    (range, near) = model_water(cave.pool, fish, turn.player)
    fish = turn.player.fish
    known.extend(near.keys())
    for cell in 0..135 {
      is_beside = near.any((face, steps) => steps < range and open_distance(face, cell) == 1)
      if is_beside { known.add(cell) }
    }

    other = turn.computer.fish
    has_touched = [turn.player, turn.computer].any(side => side.obstacle is some(:head | :tail))
    is_felt = has_touched or near.has(other.head) or near.has(other.tail())
    var fish_tiles = own_tiles(fish)
    if turn.player.feelings.last() is some(felt) { ripple = (index + 1, felt) }
    if is_felt {
      (fish_tiles[other.head], fish_tiles[other.tail()]) = ("X ", "x ")
      ripple = none
      known.extend([other.head, other.tail()])
    }

    logbook.learn(turn.player)
    check_picture(logbook, cave.pool, known, fish_tiles, ripple)
  }
}

// --- The picture and its marks

test "the picture has only what the fish has felt, and the other fish only while it's felt" {
  var duel = duel_between(player, computer, "C3 H1"), logbook = Logbook(player)
  logbook.learn(duel.play(:stroke(:soft, :east), :stroke(:soft, :west)).player)
  expect picture(logbook).first_items(7).join("\n") == """
       A B C D E F G H I J K L M N O
      ┌──────────────────────────────┐  You're at C2, facing east.
    1 │░░· · · ░░░░░░░░░░░░░░░░░░░░░░│  You have 1 glide left.
    2 │· o @ · X x ░░░░░░░░░░░░░░░░░░│  You felt it at E2 in turn 1.
    3 │░░· ██· ░░░░░░░░░░░░░░░░░░░░░░│
    4 │░░░░░░░░░░░░░░░░░░░░░░░░░░░░░░│  Turn  At  Ripple   From
    5 │░░░░░░░░░░░░░░░░░░░░░░░░░░░░░░│     1  C2  clear    east
    """

  logbook.learn(duel.play(:still, :still).player)
  expect picture(logbook)[3].starts_with("2 │· o @ · · · ░░")
}

test "in random duels in one pool, the picture has all that the fish has felt, and no more" (
  seed: Seed,
) {
  set_time_limit(120s)
  first = Cave(seed)
  var logbook = Logbook(first.player), known = Set<Int>()
  check_random_duel(first, seed, edit logbook, edit known)
  for number in 2..=3 {
    cave = Cave.for_duel(first.pool, seed, number)
    logbook = logbook.next(cave.player)
    expect panel(logbook) == panel(Logbook(cave.player))
    expect prompt(logbook).starts_with("Turn 1.")
    check_random_duel(cave, seed +% u64(number), edit logbook, edit known)
  }
}

// Random duels seldom have a ripple that no cell fits, so this tries each kind, near a corner. Some
// of those at C2 fit only the cells where the fish lies.
test "any ripple gets marks or a warning, until the other fish is felt" {
  set_time_limit(120s)
  felt = Feeling { at: at(each("B2", "C2")), from: each(Bearing.all), strength: each(Strength.all) }
  turn = each(1, 3)
  var logbook = Logbook(player), known = Set.of(own_tiles(player).keys()), tiles = own_tiles(player)
  for _ in 1..turn { logbook.learn(still_report(player)) }
  for report in [still_report(player, [felt]), still_report(player)] {
    logbook.learn(report)
    check_picture(logbook, Pool {}, known, tiles, (turn, felt))
  }

  logbook.learn(still_report(player, [], Sighting { head: at("B3"), tail: at("B4") }))
  (tiles[at("B3")], tiles[at("B4")]) = ("X ", "x ")
  check_picture(logbook, Pool {}, known, tiles, none)
}

// --- The panel

test "the panel has the latest five ripples and the last sighting, as they were felt" {
  var logbook = Logbook(player)
  logbook.learn(still_report(player, [], Sighting { head: at("C2"), tail: at("D2") }))
  for cell in ["A1", "B1", "C1"] {
    logbook.learn(still_report(player, [
      Feeling { at: at(cell), from: :east, strength: :weak },
      Feeling { at: at(cell), from: :south, strength: :faint },
    ]))
  }

  expect panel(logbook)[1..].join("\n") == """
    You're at B2, facing east.
    You're at rest.
    You felt it at C2 in turn 1.

    Turn  At  Ripple   From
       2  A1  faint    south
       3  B1  weak     east
       3  B1  faint    south
       4  C1  weak     east
       4  C1  faint    south
    """
}
