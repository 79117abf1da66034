// Which cells get a `?`, to show where the last ripple may have begun.
part of logbook

// The last ripple in the list, if its turn is later than any sighting's.
spec fn Logbook.ripple_to_mark(self) -> LoggedRipple? {
  match (@ripples.last(), @last_sighting) {
    (some(ripple), none) => ripple
    (some(ripple), some(sighting)) if ripple.turn > sighting.turn => ripple
    else => none
  }
}

// Where the latest ripple may have begun, or none if there's no ripple since the last sighting.
// This goes by the chart, since the true pool would give away rock that the fish hasn't felt. So
// the list can be empty.
pub fn Logbook.marks(self) -> List<Cell>? {
  claim (result is none) == (@ripple_to_mark() is none)
  claim if result is some(cells) and @ripple_to_mark() is some(ripple) {
    every cell: Cell {
      cells.has(cell)
        == may_have_begun_at(@chart.open_pool(), cell, ripple.feeling, 3 * ripple.turn)
    }
  }

  claim if result is some(cells) {
    every cell in cells { @chart.terrain[cell] != :rock }
  }

  // No mark is farther off than a ripple could have come by the turn in which it was felt.
  claim if result is some(cells) and @ripples.last() is some(ripple) {
    every cell in cells {
      has_path(@chart.open_pool(), cell, ripple.feeling.at, 3 * ripple.turn)
    }
  }

  ripple = try @ripples.last()
  if @last_sighting is some(sighting) and sighting.turn >= ripple.turn { return none }
  ripple.feeling.origins(@chart.open_pool(), farthest: beats_per_turn * ripple.turn)
}
