// A turn in words, from what the player's fish felt of it.
import ./fish { Obstacle, Stroke }
import ./grid { cell_count, cell_name }
import ./ripples { Strength, strength }
import ./senses { Report }

pub fn narrate(report: Report) -> List<Text> {
  var lines: List<Text> = [describe_move(report)]
  if report.obstacle is some(obstacle) { lines[0].add(" {obstacle_text(obstacle)}") }
  for feeling in report.feelings {
    lines.push(
      "A {feeling.strength.name} ripple from the {feeling.from.text}: {causes(feeling.strength)}."
    )
  }

  if report.surroundings.other is some(other) {
    lines.push(
      "You feel the other fish! Its head is at {cell_name(other.head)}, and its tail at {cell_name(other.tail)}."
    )
  }

  lines
}

fn describe_move(report: Report) -> Text {
  match report.move {
    :stroke(stroke, way) => "You make a {stroke.name} stroke {way.name}."
    :glide if has_lain_still(report) => "With no speed to glide on, you lie still."
    :glide => "You glide {report.fish.heading.name}."
    :still => "You keep still."
  }
}

// The report's momentum can't tell this, since there's none left after a last glide either. But a
// fish that swims always feels the water that its own head is in, and one that lies still feels
// none.
fn has_lain_still(report: Report) -> Bool { report.surroundings.water.is_empty() }

table obstacle_text(obstacle: Obstacle) -> Str {
  :rock => "Rock stops you."
  :head => "You bump into the other fish."
  :tail => "You nip a tail!"
}

// The strokes that a ripple of this strength may have come from.
fn causes(felt: Strength) -> Text {
  [Stroke.soft, :hard].filter_map(stroke => cause(stroke, felt)).join(", or ")
}

fn cause(stroke: Stroke, felt: Strength) -> Text? {
  distances =
    List.filled_by(cell_count, at => at + 1).filter(distance => strength(stroke, distance) == felt)
  (nearest, farthest) = (try distances.first(), try distances.last())
  "{stroke.name} {nearest}{if farthest == cell_count { "+" } else { "-{farthest}" }} cells off"
}
