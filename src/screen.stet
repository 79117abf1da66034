// What the player is shown before each move. It's all drawn from the logbook.
import ./grid { Cell, cell_name }
import ./logbook { Logbook, LoggedRipple }
import ./picture {
  beside, computer_head_tile, computer_tail_tile, dark_tile, draw, marked_dark_tile,
  marked_water_tile, player_head_tile, player_tail_tile, rock_tile, water_tile,
}

const ripples_listed = 5

const no_fit_warning = "No cell fits the last ripple. Rock that you haven't felt was in its way."

pub fn picture(logbook: Logbook) -> List<Text> {
  marks = logbook.marks()
  var lines = beside(
    draw(cell => tile(logbook, cell, is_marked: marks?.has(cell) else false)),
    panel(logbook),
  )
  if marks is some([]) { lines.push(no_fit_warning) }
  lines
}

pub fn prompt(logbook: Logbook) -> Text {
  "Turn {logbook.turns + 1}. Your move? (n e s w, nn ee ss ww, g, x, help)"
}

fn tile(logbook: Logbook, cell: Cell, is_marked: Bool) -> Text {
  if cell == logbook.fish.head { return player_head_tile }
  if cell == logbook.fish.tail() { return player_tail_tile }
  if logbook.last_sighting is some(sighting) and sighting.turn == logbook.turns {
    if cell == sighting.other.head { return computer_head_tile }
    if cell == sighting.other.tail { return computer_tail_tile }
  }

  match logbook.chart.terrain[cell] {
    :unknown => if is_marked { marked_dark_tile } else { dark_tile }
    :water => if is_marked { marked_water_tile } else { water_tile }
    :rock => rock_tile
  }
}

fn panel(logbook: Logbook) -> List<Text> {
  var lines: List<Text> = [
    "",
    "You're at {cell_name(logbook.fish.head)}, facing {logbook.fish.heading.name}.",
  ]
  lines.push(
    if logbook.fish.momentum == 0 {
      "You're at rest."
    } else {
      "You have {Int(logbook.fish.momentum).with_noun("glide", "glides")} left."
    }
  )
  if logbook.last_sighting is some(sighting) {
    lines.push("You felt it at {cell_name(sighting.other.head)} in turn {sighting.turn}.")
  }

  if not logbook.ripples.is_empty() { lines += ["", "Turn  At  Ripple   From"] }
  for LoggedRipple { turn, feeling } in logbook.ripples.last_items(ripples_listed) {
    lines.push(
      "{"{turn}".pad_start(4)}  {cell_name(feeling.at)}  {feeling.strength.name.pad_end(7)}  {feeling.from.text}"
    )
  }

  lines
}
