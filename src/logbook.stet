// The player's memory of a duel. Like the computer, it's given only reports.
import ./fish { Fish }
import ./grid { Cell }
import ./pool { has_path }
import ./ripples { Feeling, beats_per_turn, may_have_begun_at }
import ./senses { Chart, Report, Sighting, has_learned, is_carried_over }

part marks

// In both kinds of entry, `turn` is the one in which it was felt, counted from 1.
pub data LoggedRipple { turn: Size, feeling: Feeling }
pub data LoggedSighting { turn: Size, other: Sighting }

// All that the player's fish has felt.
pub type Logbook {
  pub readonly chart: Chart,
  pub readonly fish: Fish,
  pub readonly turns: Size = 0,
  pub readonly ripples: List<LoggedRipple> = [],
  pub readonly last_sighting: LoggedSighting? = none,
}
  claim if @ripples.last() is some(ripple) { ripple.turn <= @turns }
  claim if @last_sighting is some(sighting) { sighting.turn <= @turns }

pub fn Logbook.new(fish: Fish) -> Logbook {
  claim result.turns == 0 and result.ripple_to_mark() is none

  Logbook { chart: Chart(fish), fish }
}

// The logbook for a match's next duel, in which the fish starts here.
pub fn Logbook.next(self, fish: Fish) -> Logbook {
  // Only the chart is kept.
  claim is_carried_over(result.chart, @chart, fish) and result.fish == fish
  claim result.turns == 0 and result.ripples.is_empty() and result.last_sighting is none

  Logbook { chart: Chart(fish, @chart), fish }
}

pub fn Logbook.learn(edit self, report: Report) {
  claim has_learned(@chart, old @chart, report)
  claim @turns == old @turns + 1

  // Feeling the other fish clears the marks. Otherwise only a newer ripple replaces the marked one.
  claim if report.surroundings.other is not none {
    @ripple_to_mark() is none
  } else if report.feelings.last() is some(feeling) {
    @ripple_to_mark() == LoggedRipple { turn: @turns, feeling }
  } else {
    @ripple_to_mark() == (old self).ripple_to_mark()
  }

  @turns += 1
  @fish = report.fish
  @chart.learn(report)
  for feeling in report.feelings { @ripples.push(LoggedRipple { turn: @turns, feeling }) }
  if report.surroundings.other is some(other) {
    @last_sighting = LoggedSighting { turn: @turns, other }
  }
}
