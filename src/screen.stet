// What the player is shown during a duel. Like the computer, it's given only reports.
import ./fish { Fish }
import ./grid { Cell, cell_name }
import ./picture { beside, dark_tile, draw, rock_tile, water_tile }
import ./pool { has_path }
import ./ripples { Feeling, beats_per_turn, may_have_begun_at }
import ./senses { Chart, Report, Sighting, has_learned, is_carried_over }

const ripples_listed = 5

const no_fit_warning = "No cell fits the last ripple. Rock that you haven't felt was in its way."

// All that the player's fish has felt.
pub type Logbook {
  chart: Chart,
  fish: Fish,
  turns: Size = 0,
  ripples: List<(Size, Feeling)> = [],
  last_sighting: (Size, Sighting)? = none,
}
  claim if @ripples.last() is some((turn, _)) { turn <= @turns }
  claim if @last_sighting is some((turn, _)) { turn <= @turns }

// The last ripple in the list and its turn, if that's later than any sighting's.
spec fn Logbook.ripple_to_mark(self) -> (Size, Feeling)? {
  match (@ripples.last(), @last_sighting) {
    (some(ripple), none) => ripple
    (some((turn, felt)), some((sighting_turn, _))) if turn > sighting_turn => (turn, felt)
    else => none
  }
}

pub fn Logbook.new(fish: Fish) -> Logbook {
  claim result.turns == 0 and result.ripple_to_mark() is none

  Logbook { chart: Chart(fish), fish }
}

// The logbook for a match's next duel, in which the fish starts here.
pub fn Logbook.next(self, fish: Fish) -> Logbook {
  // Only the chart is kept.
  claim is_carried_over(result.chart, @chart, fish) and result.fish == fish
  claim result.turns == 0 and result.ripples.is_empty() and result.last_sighting is none

  Logbook { chart: Chart(fish, @chart), fish }
}

pub fn Logbook.learn(edit self, report: Report) {
  claim has_learned(@chart, old @chart, report)
  claim @turns == old @turns + 1

  // Feeling the other fish clears the marks. Otherwise only a newer ripple replaces the marked one.
  claim if report.surroundings.other is not none {
    @ripple_to_mark() is none
  } else if report.feelings.last() is some(felt) {
    @ripple_to_mark() == (@turns, felt)
  } else {
    @ripple_to_mark() == (old self).ripple_to_mark()
  }

  @turns += 1
  @fish = report.fish
  @chart.learn(report)
  for feeling in report.feelings { @ripples.push((@turns, feeling)) }
  if report.surroundings.other is some(sighting) { @last_sighting = (@turns, sighting) }
}

pub fn Logbook.picture(self) -> List<Text> {
  marks = @marks()
  var lines = beside(draw(cell => @tile(cell, is_marked: marks?.has(cell) else false)), @panel())
  if marks is some([]) { lines.push(no_fit_warning) }
  lines
}

pub fn Logbook.prompt(self) -> Text {
  "Turn {@turns + 1}. Your move? (n e s w, nn ee ss ww, g, x, help)"
}

// Where the latest ripple may have begun, or none if there's no ripple since the last sighting.
// This goes by the chart, since the true pool would give away rock that the fish hasn't felt. So
// the list can be empty.
fn Logbook.marks(self) -> List<Cell>? {
  claim (result is none) == (@ripple_to_mark() is none)
  claim if result is some(cells) and @ripple_to_mark() is some((turn, felt)) {
    every cell: Cell {
      cells.has(cell) == may_have_begun_at(@chart.open_pool(), cell, felt, 3 * turn)
    }
  }

  claim if result is some(cells) {
    every cell in cells { @chart.terrain[cell] != :rock }
  }

  // No mark is farther off than a ripple could have come by the turn in which it was felt.
  claim if result is some(cells) and @ripples.last() is some((turn, felt)) {
    every cell in cells { has_path(@chart.open_pool(), cell, felt.at, 3 * turn) }
  }

  (ripple_turn, feeling) = try @ripples.last()
  if @last_sighting is some((turn, _)) and turn >= ripple_turn { return none }
  feeling.origins(@chart.open_pool(), farthest: beats_per_turn * ripple_turn)
}

fn Logbook.tile(self, cell: Cell, is_marked: Bool) -> Text {
  if cell == @fish.head { return "@ " }
  if cell == @fish.tail() { return "o " }
  if @last_sighting is some((turn, other)) and turn == @turns {
    if cell == other.head { return "X " }
    if cell == other.tail { return "x " }
  }

  match @chart.terrain[cell] {
    :unknown => if is_marked { "?░" } else { dark_tile }
    :water => if is_marked { "? " } else { water_tile }
    :rock => rock_tile
  }
}

fn Logbook.panel(self) -> List<Text> {
  var lines: List<Text> = ["", "You're at {cell_name(@fish.head)}, facing {@fish.heading.name}."]
  lines.push(
    if @fish.momentum == 0 {
      "You're at rest."
    } else {
      "You have {Int(@fish.momentum).with_noun("glide", "glides")} left."
    }
  )
  if @last_sighting is some((turn, other)) {
    lines.push("You felt it at {cell_name(other.head)} in turn {turn}.")
  }

  if not @ripples.is_empty() { lines += ["", "Turn  At  Ripple   From"] }
  for (turn, feeling) in @ripples.last_items(ripples_listed) {
    lines.push(
      "{"{turn}".pad_start(4)}  {cell_name(feeling.at)}  {feeling.strength.name.pad_end(7)}  {feeling.from.text}"
    )
  }

  lines
}
