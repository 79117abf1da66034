// Drawing the pool in lines of text.
import ./grid { Cell, column_letter, height, width }

// Each tile is two columns wide, so that the cells look square.
pub const rock_tile = "██"
pub const water_tile = "· "
pub const dark_tile = "░░"
pub const marked_water_tile = "? "
pub const marked_dark_tile = "?░"
pub const crest_tile = "~~"
pub const player_head_tile = "@ "
pub const player_tail_tile = "o "
pub const computer_head_tile = "X "
pub const computer_tail_tile = "x "

// The pool with its columns and rows labelled. Every line has the same width.
pub fn draw(tile: fn(Cell) -> Text) -> List<Text> {
  var letters = "   "
  for x in 0..width { letters.add("{column_letter(x)} ") }
  var lines: List<Text> = [letters + " ", "  ┌{"──".repeat(width)}┐"]
  for y in 0..height {
    var line = "{y + 1} │"
    for x in 0..width { line.add(tile(y * width + x)) }
    lines.push(line + "│")
  }

  lines + ["  └{"──".repeat(width)}┘"]
}

// Two blocks of lines, side by side.
pub fn beside(left: [Text], right: [Text]) -> List<Text> {
  left_width = left.map(line => line.char_count()).max() else 0
  List.filled_by(max(left.size, right.size), at => {
    start = left.get(at) else ""
    "{start}{" ".repeat(left_width - start.char_count() + 2)}{right.get(at) else ""}".trim_end()
  })
}

expect beside(["a", "┌─┐"], ["1", "", "3"]) == ["a    1", "┌─┐", "     3"]
